import ./example { moment }
import ./moving_hour { Strain }

// Weighs a report that's sent at 10:00, when the deck is at 31° and the basement at 24°. Returns
// how much of the budget each minute uses.
fn weighed(activity: Str, sent_at: Str = "10:00:00") -> List<i128> {
  report =
    parse_report(example.report(moment("2027-07-01 {sent_at}"), "basement", "rebar", activity))
  exposure = report.weigh(Exposure(), example.site(), (location, _) => {
    if location.sensors.has("basement") { 24.0 } else { 31.0 }
  })

  exposure.hour_before(report.sent_at).map(slot => slot.used_from(0))
}

fn minutes(count: Size, strain: Strain) -> List<i128> { List.filled(count, strain * minute_ms) }

test "each minute is weighted by the task and place of its own spell" {
  expect weighed(
    "06:00:00 rebar basement, 09:10:00 rest, 09:30:00 rebar deck, 09:55:00 concrete deck"
  )
    == minutes(10, strain_of(60))
      + minutes(20, 0)
      + minutes(25, strain_of(30))
      + minutes(5, strain_of(15))
}

test "a spell that doesn't begin on the minute counts for as long as it lasted" {
  activity = "08:00:00 rest, 09:30:40 rebar deck, 09:45:40 rest"
  expect weighed(activity, sent_at: each("10:00:00", "10:00:40")).sum()
    == 15 * minute_ms * strain_of(30)
}

test "work isn't hidden by resting as each minute ends" {
  spells = List.filled_by(60, i => "09:{i.zero_pad(2)}:00 rebar deck, 09:{i.zero_pad(2)}:59 rest")
  expect weighed(spells.join(", ")) == List.filled(60, 59_000 * strain_of(30))
}

test "a minute on the clock counts at its hardest, and so does a pause within it" {
  expect weighed(
    "08:00:00 rest, 09:30:10 rebar basement, 09:30:20 rest, 09:30:45 concrete deck, 09:30:50 rest"
  ).sum() == 40_000 * strain_of(15)
}

test "work that's only about to begin doesn't count" {
  expect weighed("08:00:00 rest, 10:00:30 digging deck", sent_at: "10:00:30") == minutes(60, 0)
}

test "of two spells that begin together, the second counts" {
  expect weighed("08:00:00 rest, 08:00:00 rebar deck") == minutes(60, strain_of(30))
}

test "the hour ends when the report was sent, by the handheld's own clock" {
  expect weighed("09:00:30 rebar deck", sent_at: "10:00:30") == minutes(60, strain_of(30))
}

test "activity that leaves the hour in doubt is refused" {
  expect weighed(
    each(
      "",
      "09:00:01 rest",
      "08:00:00 rest, 09:30:00 rebar deck, 09:20:00 rest",
      "08:00:00 rebar deck, 10:00:01 rest",
      "08:00:00 rebar",
    )
  ) fails Refusal { error: :bad_activity, .. }
  expect weighed("08:00:00 juggling deck") fails Refusal { error: :unknown_task, .. }
  expect weighed("08:00:00 rebar moon") fails Refusal { error: :unknown_location, .. }
}

test "activity from before the moving hour isn't looked up" {
  expect weighed("06:00:00 juggling moon, 09:00:00 rest") == minutes(60, 0)
}
