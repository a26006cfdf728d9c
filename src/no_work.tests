import ./example { complaint_after, moment }

fn covers(hours: NoWorkHours, local: Str) -> Bool { hours.covers(moment(local).ms()) }

test "the midday break covers its hours in Dubai's time, on each day of its season" {
  hours = example.site().no_work_hours
  expect covers(hours, "2027-{each("06-15", "07-31", "09-15")} {each("12:30:00", "14:59:59")}")
  expect not covers(hours, "2027-07-01 {each("12:29:59", "15:00:00", "00:00:00")}")
  expect not covers(hours, "2027-{each("06-14", "09-16", "01-01")} 13:00:00")
}

test "hours can run past midnight, and a season past New Year" {
  hours = json.decode<NoWorkHours>("""
    \{"utc_offset_minutes": 240, "periods": [
      \{"from": "10:00", "until": "10:01"},
      \{"from": "22:00", "until": "02:00",
        "first_day": \{"month": 12, "day": 30}, "last_day": \{"month": 2, "day": 29}}
    ]}
    """)
  for local in [
    "2027-12-30 22:00:00",
    "2028-01-01 01:59:59",
    "2028-03-01 01:00:00",
    "9000-05-05 10:00:30",
  ] {
    expect covers(hours, local)
  }

  for local in [
    "2027-12-30 01:00:00",
    "2028-01-01 02:00:00",
    "2028-03-01 22:00:00",
    "9000-05-05 10:01:00",
  ] {
    expect not covers(hours, local)
  }
}

test "only whole minutes before the break are open" {
  hours = example.site().no_work_hours
  expect hours.open_minutes(moment("2027-07-01 12:20:00"), 45) == 10
  expect hours.open_minutes(moment("2027-07-01 12:20:01"), 45) == 9
  expect hours.open_minutes(moment("2027-07-01 14:59:59"), 45) == 0
  expect hours.open_minutes(moment("2027-07-01 15:00:00"), 45) == 45
}

test "hours that are unclear are refused" {
  expect complaint_after("15:00", "12:30").contains("can't end")
  expect complaint_after("15:00", "15:00:30").contains("whole minute")
  expect complaint_after(`"month": 9, "day": 15`, `"month": 9, "day": 31`)
    .contains("day of the year")
}
