import ./exposure { Effort }

test "a change that erases exposure is refused" {
  var before = State {}, exposure = Exposure(), tx = saved_state.fake_tx("", Moment.epoch())
  minute = minute_of(tx.now) - each(61, 60, 1, 0, -1)
  effort = Effort { strain: 5, first_ms: 10, last_ms: 20 }
  exposure.add(minute, effort)
  before.exposures.put("steel-1", exposure)

  var after = copy before
  if each(true, false) {
    after.exposures.remove("steel-1")
  } else {
    var less = Exposure()
    lesser: Effort? = each(
      none,
      some(Effort { ..effort, strain: 4 }),
      some(Effort { ..effort, first_ms: 11 }),
      some(Effort { ..effort, last_ms: 19 }),
    )
    if lesser is some(it) { less.add(minute, it) }
    after.exposures.put("steel-1", less)
  }

  saved_state.run_rules(before, after, edit tx)
  expect tx.broken_rule is not none
}
