import ./example { moment }

// Weighs a report that's sent at 10:00, when the deck is at 31° and the basement at 24°.
fn weighed(activity: Str, server_clock: Str = "10:00:00") -> Hour {
  report =
    parse_report(example.report(moment("2027-07-01 10:00:00"), "basement", "rebar", activity))
  now = minute_of(moment("2027-07-01 {server_clock}"))
  report.weigh(example.site(), now, (location, _) => if location.sensors.has("basement") {
    24.0
  } else {
    31.0
  })
}

fn minutes(count: Size, strain: Strain) -> List<Strain> { List.filled(count, strain) }

test "each minute is weighted by the task and place of its own spell" {
  expect weighed(
    "06:00:00 rebar basement, 09:10:00 rest, 09:30:00 rebar deck, 09:55:00 concrete deck"
  )
    == minutes(10, strain_of(60))
      + minutes(20, 0)
      + minutes(25, strain_of(30))
      + minutes(5, strain_of(15))
}

test "a spell that doesn't begin on the minute counts for as long as it lasted" {
  expect weighed("08:00:00 rest, 09:30:40 rebar deck, 09:45:40 rest").count(it => it > 0) == 15
}

test "of two spells that begin together, the second counts" {
  expect weighed("08:00:00 rest, 08:00:00 rebar deck") == minutes(60, strain_of(30))
}

test "a handheld's clock may be a little fast" {
  expect weighed("09:00:00 rebar deck", server_clock: "09:59:30") == minutes(60, strain_of(30))
}

test "activity that leaves the hour in doubt is refused" {
  expect weighed(
    each(
      "",
      "09:00:01 rest",
      "08:00:00 rest, 09:30:00 rebar deck, 09:20:00 rest",
      "08:00:00 rebar deck, 10:00:01 rest",
      "08:00:00 rebar",
    )
  ) fails Refusal { error: :bad_activity, .. }
  expect weighed("08:00:00 juggling deck") fails Refusal { error: :unknown_task, .. }
  expect weighed("08:00:00 rebar moon") fails Refusal { error: :unknown_location, .. }
}

test "activity from before the moving hour isn't looked up" {
  expect weighed("06:00:00 juggling moon, 09:00:00 rest") == minutes(60, 0)
}
