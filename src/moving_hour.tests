// The hour of a rested crew that then did these spells. A spell with no allowance is a rest.
fn after(spells: [(Minutes, Allowance?)]) -> Hour {
  var hour: Hour = List.filled(60, Strain(0))
  for (minutes, allowance) in spells {
    hour = advanced(hour, if allowance is some(n) { strain_of(n) } else { 0 }, minutes)
  }

  hour
}

test "in steady heat, a crew works and rests just as the table says" {
  for allowance in 1..=60 {
    var hour = after([])
    for _ in 0..3 {
      expect work_minutes(hour, allowance) == allowance
      hour = advanced(hour, strain_of(allowance), allowance)
      expect rest_minutes(hour, allowance) == 60 - allowance
      hour = advanced(hour, 0, 60 - allowance)
    }
  }
}

test "work in one place counts in another, by its weight" {
  // Ten of the deck's fifteen minutes leave a third of the hour.
  expect work_minutes(after([(10, 15)]), 15) == 5
  expect work_minutes(after([(10, 15)]), 60) == 20
  expect work_minutes(after([(30, 60)]), 30) == 15
}

test "work leaves the moving hour a minute at a time" {
  expect work_minutes(after([(15, 15), (44, none)]), 15) == 0
  expect rest_minutes(after([(15, 15), (44, none)]), 15) == 1
  expect work_minutes(after([(15, 15), (45, none)]), 15) == 15
}

test "a minute of work where none is allowed stops a crew until it has left the hour" {
  expect work_minutes(after([(1, 0)]), 60) == 0
  expect rest_minutes(after([(1, 0)]), 60) == 60
}

test "a crew that has overrun doesn't start while its hardest minute is still leaving the hour" {
  overrun = after([(1, 15), (59, 60)])
  expect work_minutes(overrun, 60) == 0
  expect rest_minutes(overrun, 60) == 1
}
