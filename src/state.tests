import ./moving_hour { Strain }

test "a change that erases exposure is refused" {
  var before = State {}, exposure = Exposure(), tx = saved_state.fake_tx("", Moment.epoch())
  _ = exposure.merge(minute_of(tx.now), List.filled(60, Strain(5)))
  before.exposures.put("steel-1", exposure)

  var after = copy before
  if each(true, false) {
    after.exposures.remove("steel-1")
  } else {
    after.exposures.put("steel-1", Exposure())
  }

  saved_state.run_rules(before, after, edit tx)
  expect tx.broken_rule is not none
}
