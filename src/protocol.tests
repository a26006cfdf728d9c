import ./example
import ./readings { Reading }
import ./sensors { SensorLog }
import ./tables { Fallback }
import ./units { max_wbgt }

fn taken_as(wbgt: Str, limit: Wbgt? = none, coolest: Wbgt = 5.0) -> Reading {
  parse_measurement("\{\"wbgt\":{wbgt}}").judged(Fallback {
    wbgt: 31.5,
    max_age_minutes: 5,
    coolest_credible_wbgt: coolest,
    hottest_credible_wbgt: limit,
  })
}

test "a reading is rounded up, and anything but a credible number is a fault" {
  limit: Wbgt? = each(none, some(45.0))
  expect taken_as("31.2", limit) == :good(31.2)
  expect taken_as("31.201", limit) == :good(31.3)
  expect taken_as(each("4.9", "-1e99", "-1e999", "null", `"hot"`, `"85"`, `"NaN"`), limit) == :fault
  expect parse_measurement(`{}`).judged(example.site().tables.fallback) == :fault
}

test "a reading in tenths of a degree is read exactly" {
  for tenths in -500..=1_000 {
    expect taken_as("{Wbgt.units(tenths)}", coolest: -50.0) == :good(Wbgt.units(tenths))
  }
}

test "a reading is too hot if it's above the limit once it's rounded, however large it is" {
  expect taken_as(each("44.91", "45"), 45.0) == :good(45.0)
  expect taken_as(each("45.01", "85", "1e99", "1e308", "1e999"), 45.0) == :too_hot(45.0)
}

test "with no limit, a reading is believed unless it's too large to hold" {
  expect taken_as("85") == :good(85.0)
  expect taken_as(each("1e99", "1e999")) == :too_hot(max_wbgt)
}

// These digits are on both sides of the largest Wbgt, F32 and F64.
test "a larger number never makes a place count as cooler, whatever its size" {
  limit: Wbgt? = each(none, some(45.0))
  var before: Wbgt = 10.0
  for exponent in 1..=400 {
    for digits in [
      "1", "1.79", "1.8", "3.4028235", "3.5", "9.223372036854774", "9.22337203685478",
    ] {
      var log = SensorLog()
      log.record(Moment.epoch(), taken_as("{digits}e{exponent}", limit))
      heat = sensors.heat([log], Moment.epoch(), example.site().tables.fallback)
      expect heat >= before
      before = heat
    }
  }
}
