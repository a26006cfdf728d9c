fn log_of(readings: [(Minute, Wbgt?)]) -> SensorLog {
  var log = SensorLog()
  for (minute, reading) in readings { log.record(minute, reading) }
  log
}

test "a minute keeps its hottest reading, and any fault" {
  expect log_of([(5, 30.0), (5, 31.5), (5, none), (5, 29.0)]).samples
    == [Sample { minute: 5, wbgt: 31.5, has_fault: true }]
}

test "a fault carries the last reading forward" {
  expect log_of([(5, 33.0), (6, none)]).samples[1]
    == Sample { minute: 6, wbgt: 33.0, has_fault: true }
}

test "samples from the future are dropped when the clock is set back" {
  expect log_of([(5, 30.0), (500, 20.0), (6, 31.0)]).samples.map(it => it.minute) == [5, 6]
}

test "a log keeps the last hour, and no more" {
  var log = SensorLog()
  for minute in 0..=200 { log.record(minute, 30.0) }
  expect log.samples.size == 62 and log.samples[0].minute == 139
}
