// The hour of a rested crew that then did these spells. A spell with no allowance is a rest.
fn after(spells: [(Minutes, Allowance?)]) -> Hour {
  var hour: Hour = List.filled(60, Slot.steady(0))
  for (minutes, allowance) in spells {
    hour = advanced(hour, if allowance is some(n) { strain_of(n) } else { 0 }, minutes)
  }

  hour
}

test "in steady heat, a crew works and rests just as the table says" {
  for allowance in 1..=60 {
    var hour = after([])
    for _ in 0..3 {
      expect work_minutes(hour, allowance) == allowance
      hour = advanced(hour, strain_of(allowance), allowance)
      expect rest_minutes(hour, allowance) == 60 - allowance
      hour = advanced(hour, 0, 60 - allowance)
    }
  }
}

test "work in one place counts in another, by its weight" {
  // Ten of the deck's fifteen minutes leave a third of the hour.
  expect work_minutes(after([(10, 15)]), 15) == 5
  expect work_minutes(after([(10, 15)]), 60) == 20
  expect work_minutes(after([(30, 60)]), 30) == 15
}

test "work leaves the moving hour a minute at a time" {
  expect work_minutes(after([(15, 15), (44, none)]), 15) == 0
  expect rest_minutes(after([(15, 15), (44, none)]), 15) == 1
  expect work_minutes(after([(15, 15), (45, none)]), 15) == 15
}

test "a minute of work where none is allowed stops a crew until it has left the hour" {
  expect work_minutes(after([(1, 0)]), 60) == 0
  expect rest_minutes(after([(1, 0)]), 60) == 60
}

test "a crew that has overrun doesn't start while its hardest minute is still leaving the hour" {
  overrun = after([(1, 15), (59, 60)])
  expect work_minutes(overrun, 60) == 0
  expect rest_minutes(overrun, 60) == 1
}

test "an hour that ends between two whole minutes counts" {
  // It's full, and its hardest ten seconds only leave after lighter work has overfilled it.
  var hour = after([(5, 6), (25, none)])
  hour[0].early = Span { strain: strain_of(1), from: 20_000, until: 30_000 }
  expect (percent_used(hour), work_minutes(hour, 60), rest_minutes(hour, 60)) == (100, 0, 20)
}

test "a millisecond of forbidden work stops a crew, and shows as over 100%" {
  (minute, from) = each((0, 0), (0, 59_999), (1, 0))
  var hour = after([])
  hour[minute].late = Span { strain: strain_of(0), from, until: from + 1 }
  expect (percent_used(hour), work_minutes(hour, 60)) == (101, 0)
  expect rest_minutes(hour, 60) == minute + 1
}

test "each minute of forbidden work shows as 100%" {
  expect percent_used(after([(1, 0)])) == 101
  expect percent_used(after([(15, 30), (2, 0)])) == 250
  expect percent_used(after([(60, 0)])) == 6_000
}
