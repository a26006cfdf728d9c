import ./example { complaint_after }

test "a location needs sensors that the site has" {
  expect complaint_after(`"sensors": ["basement"]`, `"sensors": []`).contains("1 to 24 sensors")
  expect complaint_after(`"sensors": ["basement"]`, `"sensors": ["cellar"]`)
    .contains("every sensor")
}

test "resting can't be a task" {
  expect complaint_after(`"survey"`, `"rest"`).contains("can't include")
}

test "a location's shelters need capacities" {
  expect complaint_after(`"deck-cabin": 25`, `"deck-tent": 25`).contains("every shelter")
}
