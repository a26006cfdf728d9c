import json
import ./example
import ./exposure { Effort }
import ./tables { Tables }
import ./units { Workers, hour_ms, minute_of }

test "a change that erases exposure is refused" {
  var before = State {}, exposure = Exposure(), tx = saved_state.fake_tx("", Moment.epoch())
  minute = minute_of(tx.now) - each(61, 60, 1, 0, -1)
  effort = Effort { strain: 5, first_ms: 10, last_ms: 20 }
  exposure.add(minute, effort)
  before.exposures.put("steel-1", exposure)

  var after = copy before
  if each(true, false) {
    after.exposures.remove("steel-1")
  } else {
    var less = Exposure()
    lesser: Effort? = each(
      none,
      some(Effort { ..effort, strain: 4 }),
      some(Effort { ..effort, first_ms: 11 }),
      some(Effort { ..effort, last_ms: 19 }),
    )
    if lesser is some(it) { less.add(minute, it) }
    after.exposures.put("steel-1", less)
  }

  saved_state.run_rules(before, after, edit tx)
  expect tx.broken_rule is not none
}

// Whether the rules let a second crew into a cabin for 12, where 8 rest from 1000 to 2000.
fn may_book(shelter: Name, workers: Workers, from: Millis, until: Millis) -> Bool {
  var before = State {}, tx = saved_state.fake_tx("", Moment.epoch())
  first = Booking {
    shelter: "cabin",
    stay: Stay { workers: 8, from: 1_000, until: 2_000 },
    capacity: 12,
  }

  before.bookings.put("steel-1", first)

  var after = copy before
  after.bookings.put("steel-2", Booking { ..first, shelter, stay: Stay { workers, from, until } })
  saved_state.run_rules(before, after, edit tx)
  tx.broken_rule is none
}

test may_book {
  "cabin", 4, 1_000, 2_000    => true
  "cabin", 5, 1_000, 2_000    => false
  "cabin", 5, 0, 1_000        => true
  "cabin", 5, 0, 1_001        => false
  "cabin", 5, 1_999, 3_000    => false
  "cabin", 12, 2_000, 3_000   => true
  "cabin", 13, 2_000, 3_000   => false
  "canteen", 12, 1_000, 2_000 => true
}

// ## Asking again

type TablePeriod = Int where 1 <= it < 60
type Elapsed = Int where 0 <= it <= hour_ms
type Gaps = List<Elapsed> where it.size <= 6

// No sensor reports, so the heat is always the fallback's.
fn steady_site(period: TablePeriod) -> Site {
  columns = List.filled(4, period)
  steady = json.decode_strict<Tables>("""
    \{"days_to_acclimatize": 7,
      "rows": [\{"up_to_wbgt": 25, "accustomed": [60, 60, 60, 60], "newcomers": [60, 60, 60, 60]},
        \{"up_to_wbgt": 35, "accustomed": {columns}, "newcomers": {columns}}],
      "fallback": \{"wbgt": 30, "max_age_minutes": 5, "coolest_credible_wbgt": 5}}
    """)

  Site { ..example.site(), tables: steady }
}

fn site_clock(time: Moment) -> Text { "{time + 4h}"[11..].trim_suffix("Z") }

// The crew works three periods, and rests as it's told. It asks again after each of these gaps, or
// when its advice runs out if that's sooner.
fn keep_to_advice(period: TablePeriod, start_ms: Elapsed, gaps: Gaps) {
  site = steady_site(period)
  var state = State(), spells = "00:00:00 rest"
  var now = example.moment("2027-07-01 06:00:00") + 1ms * start_ms
  for _ in 0..3 {
    began = now
    spells.add(", {site_clock(now)} rebar deck")
    var stop = now, rest_minutes = 0
    for gap_ms in [0] + gaps {
      now = min(now + 1ms * gap_ms, stop)
      report = activity.parse_report(example.report(now, "deck", "rebar", spells))
      advice = state.advise(site, "steel-1", report, now)
      stop = now + 1m * advice.work_minutes
      rest_minutes = advice.rest_minutes
      expect 1m * (period - 1) < stop - began <= 1m * period
      expect advice.exposure_percent <= 100
    }

    expect rest_minutes == 60 - period
    spells.add(", {site_clock(stop)} rest")
    now = stop + 1m * rest_minutes
  }
}

test "asking again in steady heat costs less than a minute, and gains nothing" (
  period: TablePeriod,
  start_ms: Elapsed,
  gaps: Gaps,
) {
  keep_to_advice(period, start_ms, gaps)
}

test "a millisecond of work counts, whatever the table's period" {
  for period in 1..60 { keep_to_advice(period, 0, [1]) }
}

// ## Reporting late

// Times are in ticks, so that words and work often begin together, and on the minute.
const tick = 5s

type Ticks = Int where 0 <= it <= 30
type MaxAge = Int where 0 <= it <= 2
type Word = cool | warm | hot | too_hot | fault
type Words = List<(Ticks, Word)> where it.size <= 8

table Word.reading(self) -> Reading {
  :cool    => :good(24.0)
  :warm    => :good(29.0)
  :hot     => :good(40.0)
  :too_hot => :too_hot(45.0)
  :fault   => :fault
}

// Each word comes that long after the one before, and the report that long after the work. The
// clock is set back by `step` just as the work begins.
test "work never counts as cooler than the server said it was, whenever it's reported" (
  words: Words,
  max_age: MaxAge,
  begins: Ticks,
  lasts: Ticks,
  delay: Ticks,
  step: Ticks,
) {
  site = json.decode_strict<Site>(
    example.site_file.utf8_lossy().replace(`"max_age_minutes": 5`, "\"max_age_minutes\": {max_age}")
  )
  var heard = List<(Int, Reading)>()
  for (gap, word) in words { heard.push(((heard.last()?.0 else 0) + gap, word.reading())) }

  var state = State(), said = List<(Moment, Wbgt)>(), now = example.moment("2027-07-01 09:00:00")
  from = now + tick * (begins - step)
  until = from + tick * lasts
  for ticks in 0..=begins + lasts + delay {
    if ticks > 0 { now += tick }
    if ticks == begins { now = from }
    state.note_set_back(site, now)
    for (at, reading) in heard {
      if at == ticks { state.record_reading("basement", reading, now) }
    }

    if begins <= ticks < begins + lasts {
      for time in [now, now + tick - 1ms] {
        said.push((time, state.recall_message(site, "basement", time).wbgt))
      }
    }
  }

  spells = "06:00:00 rest, {site_clock(from)} rebar basement, {site_clock(until)} rest"
  report = activity.parse_report(example.report(now, "basement", "rebar", spells))
  _ = state.advise(site, "steel-1", report, now)
  for (time, wbgt) in said {
    allowed = site.tables.allowance(Conditions { wbgt, workload: :moderate, days_in_heat: 30 })
    ms = time.ms().floor_mod(minute_ms)
    effort = Effort { strain: moving_hour.strain_of(allowed), first_ms: ms, last_ms: ms }
    expect state.exposure("steel-1").includes(minute_of(time), effort)
  }
}

// ## Recalls

// Earlier builds saved advice with no period.
test "advice that was saved before there were recalls is never recalled" {
  site = example.site()
  now = example.moment("2027-07-01 09:00:00")
  var state = State()
  report = activity.parse_report(example.report(now, "deck", "rebar", "06:00:00 rest"))
  expect state.advise(site, "steel-1", report, now).work_minutes == 30

  state.take_reading(site, "deck-east", :good(33.0), now + 1s)
  expect state.standing_recall("steel-1", now + 1s) is none
  expect state.places_to_recall(site, now + 1s).is_empty()
}
