fn effort(strain: Strain, first_ms: MsOfMinute = 0, last_ms: MsOfMinute = 59_999) -> Effort {
  Effort { strain, first_ms, last_ms }
}

fn Exposure.add_hour(edit self, until: Minute, strain: Strain) {
  for minute in until - 60..until { @add(minute, effort(strain)) }
}

fn at(minute: Minute, ms: Int = 0) -> Moment { Moment.from_ms(minute * minute_ms + ms) }

fn steady(strain: Strain) -> Hour { List.filled(60, strain) }

test "a later report can raise a minute's strain, but not lower it" {
  var exposure = Exposure()
  exposure.add_hour(100, 5)
  expect exposure.hour_before(at(100)) == steady(5)
  exposure.add_hour(110, 1)
  expect exposure.hour_before(at(110)) == moving_hour.advanced(steady(5), 1, 10)
  exposure.add_hour(110, 9)
  expect exposure.hour_before(at(110)) == steady(9)
}

test "two reports of different parts of a minute both count" {
  var exposure = Exposure()
  exposure.add(99, effort(5, 0, 10_000))
  exposure.add(99, effort(3, 50_000))
  expect exposure.hour_before(at(100, 30_000))[58..] == [5, 5]
}

test "a minute of the hour counts if any instant of it was worked" {
  var exposure = Exposure()
  exposure.add(99, effort(5, 20_000, 39_999))
  expect exposure.hour_before(at(100, 20_000))[58..] == [0, 5]
  expect exposure.hour_before(at(100, each(20_001, 39_999)))[58..] == [5, 5]
  expect exposure.hour_before(at(100, 40_000))[58..] == [5, 0]
}

test "strain is forgotten once it has left the moving hour, even by a slow handheld's clock" {
  var exposure = Exposure()
  exposure.add_hour(100, 5)
  exposure.forget_old_work(at(160))
  expect exposure.hour_before(at(159)).sum() == 5
  expect exposure.hour_before(at(160)) == steady(0)
  exposure.forget_old_work(at(161))
  expect exposure.efforts.is_empty()
}

test "exposure that was saved in whole minutes is kept" {
  saved = ExposureV1 { strains: Map.of_pairs([(98, Strain(0)), (99, Strain(5))]) }
  expect saved.upgraded().efforts == Map.of_pairs([(99, effort(5))])
}
