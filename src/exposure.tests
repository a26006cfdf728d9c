fn effort(strain: Strain, first_ms: MsOfMinute = 0, last_ms: MsOfMinute = 59_999) -> Effort {
  Effort { strain, first_ms, last_ms }
}

fn Exposure.add_hour(edit self, until: Minute, strain: Strain) {
  for minute in until - 60..until { @add(minute, effort(strain)) }
}

fn at(minute: Minute, ms: Int = 0) -> Moment { Moment.from_ms(minute * minute_ms + ms) }

fn steady(strain: Strain) -> Hour { List.filled(60, Slot.steady(strain)) }

fn by_minute(hour: Hour) -> List<i128> { hour.map(slot => slot.used_from(0)) }

test "a later report can raise a minute's strain, but not lower it" {
  var exposure = Exposure()
  exposure.add_hour(100, 5)
  expect by_minute(exposure.hour_before(at(100))) == by_minute(steady(5))
  exposure.add_hour(110, 1)
  expect by_minute(exposure.hour_before(at(110)))
    == by_minute(moving_hour.advanced(steady(5), 1, 10))
  exposure.add_hour(110, 9)
  expect by_minute(exposure.hour_before(at(110))) == by_minute(steady(9))
}

test "two reports of different parts of a minute both count" {
  var exposure = Exposure()
  exposure.add(99, effort(5, 0, 10_000))
  exposure.add(99, effort(3, 50_000))
  expect by_minute(exposure.hour_before(at(100, 30_000)))[58..] == [5 * 30_000, 5 * 30_000]
}

// How many milliseconds of the work from 99:20 to 99:40 are in the hour that ends at this time.
fn counted_ms(minute: Minute, ms: Int) -> i128 {
  var exposure = Exposure()
  exposure.add(99, effort(1, 20_000, 39_999))
  by_minute(exposure.hour_before(at(minute, ms))).sum()
}

test counted_ms {
  99, 20_000  => 0
  99, 20_001  => 1
  99, 40_000  => 20_000
  100, 30_000 => 20_000
  159, 20_000 => 20_000
  159, 20_001 => 19_999
  159, 39_999 => 1
  159, 40_000 => 0
}

test "strain is forgotten once it has left the moving hour, even by a slow handheld's clock" {
  var exposure = Exposure()
  exposure.add_hour(100, 5)
  exposure.forget_old_work(at(160))
  expect by_minute(exposure.hour_before(at(159))).sum() == 5 * minute_ms
  expect by_minute(exposure.hour_before(at(160))) == by_minute(steady(0))
  exposure.forget_old_work(at(161))
  expect exposure.efforts.is_empty()
}

test "exposure that was saved in whole minutes is kept" {
  saved = ExposureV1 { strains: Map.of_pairs([(98, StrainV1(0)), (99, StrainV1(120_000))]) }
  expect saved.upgraded().efforts == Map.of_pairs([(99, effort(strain_of(30)))])
}

test "a strain that was saved rounded gets its allowance's exact share" {
  for allowance in 0..=60 {
    strain = if allowance == 0 { 3_600_001 } else { 3_600_000 / allowance }
    expect EffortV1 { strain, first_ms: 1, last_ms: 2 }.upgraded()
      == effort(strain_of(allowance), 1, 2)
  }
}
