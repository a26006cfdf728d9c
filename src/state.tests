import ./exposure { Effort }
import ./units { Workers, minute_of }

test "a change that erases exposure is refused" {
  var before = State {}, exposure = Exposure(), tx = saved_state.fake_tx("", Moment.epoch())
  minute = minute_of(tx.now) - each(61, 60, 1, 0, -1)
  effort = Effort { strain: 5, first_ms: 10, last_ms: 20 }
  exposure.add(minute, effort)
  before.exposures.put("steel-1", exposure)

  var after = copy before
  if each(true, false) {
    after.exposures.remove("steel-1")
  } else {
    var less = Exposure()
    lesser: Effort? = each(
      none,
      some(Effort { ..effort, strain: 4 }),
      some(Effort { ..effort, first_ms: 11 }),
      some(Effort { ..effort, last_ms: 19 }),
    )
    if lesser is some(it) { less.add(minute, it) }
    after.exposures.put("steel-1", less)
  }

  saved_state.run_rules(before, after, edit tx)
  expect tx.broken_rule is not none
}

// Whether the rules let a second crew into a cabin for 12, where 8 rest from 1000 to 2000.
fn may_book(shelter: Name, workers: Workers, from: Millis, until: Millis) -> Bool {
  var before = State {}, tx = saved_state.fake_tx("", Moment.epoch())
  first = Booking {
    shelter: "cabin",
    stay: Stay { workers: 8, from: 1_000, until: 2_000 },
    capacity: 12,
  }

  before.bookings.put("steel-1", first)

  var after = copy before
  after.bookings.put("steel-2", Booking { ..first, shelter, stay: Stay { workers, from, until } })
  saved_state.run_rules(before, after, edit tx)
  tx.broken_rule is none
}

test may_book {
  "cabin", 4, 1_000, 2_000    => true
  "cabin", 5, 1_000, 2_000    => false
  "cabin", 5, 0, 1_000        => true
  "cabin", 5, 0, 1_001        => false
  "cabin", 5, 1_999, 3_000    => false
  "cabin", 12, 2_000, 3_000   => true
  "cabin", 13, 2_000, 3_000   => false
  "canteen", 12, 1_000, 2_000 => true
}
