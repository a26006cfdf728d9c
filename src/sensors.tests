fn at(minute: Minute) -> Moment { Moment.epoch() + 1m * minute }

fn log_of(readings: [(Minute, Wbgt?)]) -> SensorLog {
  var log = SensorLog()
  for (minute, reading) in readings {
    log.record(at(minute), if reading is some(wbgt) { :good(wbgt) } else { :fault })
  }

  log
}

test "a minute keeps its hottest reading, and any fault" {
  expect log_of([(5, 30.0), (5, 31.5), (5, none), (5, 29.0)]).samples
    == [Sample { minute: 5, wbgt: 31.5, has_reading: true, has_fault: true }]
}

test "a fault carries the last reading forward" {
  expect log_of([(5, 33.0), (6, none)]).samples[1]
    == Sample { minute: 6, wbgt: 33.0, has_reading: false, has_fault: true }
}

test "a new reading replaces one that was carried forward, even in the minute of the fault" {
  expect log_of([(5, 33.0), (6, none), (6, 24.0)]).last_reading(at(6)) == 24.0
}

test "samples from the future are dropped when the clock is set back" {
  expect log_of([(5, 30.0), (500, 20.0), (6, 31.0)]).samples.map(it => it.minute) == [5, 6]
}

test "a log keeps the last hour, and no more" {
  var log = SensorLog()
  for minute in 0..=200 { log.record(at(minute), :good(30.0)) }
  expect log.samples.size == 62 and log.samples[0].minute == 139
}

const fallback: Fallback = Fallback { wbgt: 31.5, max_age_minutes: 5, coolest_credible_wbgt: 5.0 }

// The heat that work counts at, from one second of a minute until another.
fn SensorLog.heat_of(self, minute: Minute, from: Int, until: Int) -> Wbgt {
  work = PartOfMinute { minute, first_ms: 1_000 * from, last_ms: 1_000 * until - 1 }
  @heat_during(work, at(minute + 1), fallback)
}

test "a location is as hot as its hottest sensor was at the time" {
  sent: List<List<(Minute, Wbgt?)>> = [[(0, 26.0), (2, 30.0)], [(0, 28.0), (3, 27.0)]]
  (minute, wbgt): (Minute, Wbgt) = each((0, 28.0), (1, 28.0), (2, 30.0), (3, 30.0))
  so_far = sent.map(readings => log_of(readings.filter(it => it.0 <= minute)))
  expect heat(so_far, at(minute), fallback) == wbgt
  expect sent.map(readings => log_of(readings).heat_of(minute, 0, 60)).max() == wbgt
}

test "one sensor that's silent, faulty or unheard of brings the fallback" {
  working = log_of([(10, 24.0)])
  expect heat([working, log_of([(5, 25.0)])], at(10), fallback) == 25.0
  expect heat([working, log_of([(4, 25.0)])], at(10), fallback) == 31.5
  expect heat([working, log_of([(9, 25.0), (10, none)])], at(10), fallback) == 31.5
  expect heat([working, log_of([(11, 25.0)])], at(10), fallback) == 31.5
  expect heat([working, SensorLog()], at(10), fallback) == 31.5
}

test "a failure never makes a place seem cooler" {
  expect heat([log_of([(0, 34.0)])], at(10_000), fallback) == 34.0
  expect heat([log_of([(0, 34.0), (1, none), (2, none)])], at(2), fallback) == 34.0
}

test "a hot reading counts for work until a cooler one arrives, even through a fault" {
  var log = log_of([(0, 40.0), (1, none)])
  log.record(at(1) + 30s, :good(24.0))
  expect log.heat_of(1, 29, 31) == 40.0 and log.heat_of(1, 30, 31) == 31.5
}

test "what a reading replaced is kept for as long as a report can name it, and no longer" {
  var log = log_of([(0, 40.0)])
  for minute in 1..=62 {
    for second in 30..40 { log.record(at(minute) + 1s * second, :good(24.0)) }
  }

  expect log.heat_of(1, 0, 1) == 40.0
  log.record(at(63) + 30s, :good(24.0))
  expect log.stretches.size == 62
}

test "a cool reading after the clock is set back doesn't cool the work before it" {
  var log = log_of([(0, 24.0), (2, 40.0)])
  log.record(at(1) + 30s, :good(24.0))
  expect log.heat_of(1, 10, 20) == 40.0 and log.heat_of(2, 0, 10) == 40.0
  expect log.heat_of(1, 30, 60) == 24.0 and log.heat_of(3, 0, 10) == 24.0
}

test "a sensor is trusted again once it has a minute without a fault" {
  expect heat([log_of([(0, none), (0, 24.0)])], at(0), fallback) == 31.5
  expect heat([log_of([(0, none), (1, 24.0)])], at(1), fallback) == 24.0
}
