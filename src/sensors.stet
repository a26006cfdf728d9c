// What each sensor has reported, minute by minute, and how hot that makes a location.
part sensors/lemmas, sensors/set_back

import server/store
import ./readings { Measurement, Reading }
import ./tables { Fallback }
import ./units {
  Minute, MsOfMinute, PartOfMinute, Wbgt, end_so_far, max_minutes_ahead, max_minutes_back,
  minute_ms, minute_of,
}

// A sample is at least a minute after the one before, so this many reach back to the one that was
// in force in the earliest minute that a report can name.
const max_samples = max_minutes_back + 1

// `wbgt` is the minute's hottest reading. If it had none, it's the last reading before its faults.
data Sample {
  minute: Minute,
  wbgt: Wbgt?,
  has_reading: Bool,
  has_fault: Bool,
  last_ms: MsOfMinute = 0,  // when the sensor was last heard. Older rows didn't save this.
}

// A sample is only from a later minute if the clock has been set back, and then there's no telling
// how old it is.
fn Sample.has_failed(self, minute: Minute, ms: MsOfMinute, fallback: Fallback) -> Bool {
  silent_ms = (i128(minute) - @minute) * minute_ms + ms - @last_ms
  @has_fault
    or @wbgt is none
    or @minute > minute
    or silent_ms > i128(fallback.max_age_minutes) * minute_ms
}

// A failed sensor still counts as its last reading if that was hotter than the fallback. Otherwise
// its failure would let a crew work longer.
fn Sample.heat(self, minute: Minute, ms: MsOfMinute, fallback: Fallback) -> Wbgt {
  last = @wbgt else return fallback.wbgt
  if @has_failed(minute, ms, fallback) { max(last, fallback.wbgt) } else { last }
}

// What a sensor counted as from the start of a minute until `last_ms`, where its samples no longer
// show that. Work that was done meanwhile may not have been reported yet. It's either a sample that
// a later word replaced, or the fault that came of setting the clock back.
data Stretch { sample: Sample, minute: Minute, last_ms: MsOfMinute }

fn Stretch.overlaps(self, work: PartOfMinute) -> Bool {
  @minute == work.minute and work.first_ms <= @last_ms
}

// A silence only grows, so it's hottest at the last instant that they share.
fn Stretch.heat_during(self, work: PartOfMinute, fallback: Fallback) -> Wbgt {
  @sample.heat(@minute, min(work.last_ms, @last_ms), fallback)
}

pub type SensorLog {
  samples: List<Sample> = [],
  stretches: List<Stretch> = [],
  was_too_hot: Bool = false,  // whether the last word was above the limit, for `is_copy_a_fault`
}

pub SensorLog is store.Row { stretches as "replaced" }

pub fn SensorLog.new() -> SensorLog {
  claim result.is_well_formed() and result.samples.is_empty()

  SensorLog {}
}

// Its samples are in order, and each has a reading or a fault. Every log is like this: `new` makes
// one, `record` keeps it so, and `note_set_back`, the only other way to change it, leaves the
// samples alone.
pub spec fn SensorLog.is_well_formed(self) -> Bool {
  every later in 0..@samples.size {
    every earlier in 0..later { @samples[earlier].minute < @samples[later].minute }
  } and every sample in @samples { sample.has_fault or sample.wbgt is not none }
}

// These go by the order in which things were heard, whatever the clock has done since.
pub spec fn SensorLog.last_wbgt(self) -> Wbgt? { @samples.last()?.wbgt }

pub spec fn SensorLog.last_read_at_least(self, wbgt: Wbgt) -> Bool {
  @last_wbgt() is some(last) and last >= wbgt
}

pub spec fn SensorLog.ends_in_fault(self) -> Bool {
  @samples.last() is some(sample) and sample.has_fault
}

pub fn SensorLog.record(edit self, now: Moment, reading: Reading) {
  claim if reading.wbgt() is some(wbgt) { @last_reading(now) is some(last) and last >= wbgt }
  claim if reading.is_fault() {
    @sample_at(minute_of(now)) is some(sample) and sample.has_fault
  }

  // Nothing clears a fault within its minute, and a good reading in a later minute does.
  claim if (old @samples).last() is some(before) and before.minute == minute_of(now) {
    if before.has_fault { @ends_in_fault() }
  }

  claim if not reading.is_fault()
      and every sample in old @samples { sample.minute < minute_of(now) } {
    not @ends_in_fault()
  }

  claim @was_too_hot == (reading is :too_hot(_))

  // A fault doesn't displace the last reading.
  claim if reading is :fault { @last_reading(now) == (old @samples).last()?.wbgt }

  // No minute that a report could still name is changed.
  claim if (old self).is_well_formed() {
    @is_well_formed() and every past in minute_of(now) - 61..minute_of(now) {
      @sample_at(past) == (old self).sample_at(past)
    }
  }

  minute = minute_of(now)
  last_wbgt = @samples.last()?.wbgt
  @stretches.retain(it => minute - max_minutes_back <= it.minute <= minute + max_minutes_ahead)

  // A minute's sample keeps its faults and its hottest reading, so only its first reading can hide
  // what stood before.
  if @set_back_fault(now) is some(fault) {
    @end_set_back(fault, now)
  } else if reading is not :fault and not @has_reading_in(minute) {
    if @standing_before(now) is some(standing) { @stretches.push(standing) }
  }

  @add_sample(now, reading, last_wbgt)
  @was_too_hot = reading is :too_hot(_)
}

fn SensorLog.has_reading_in(self, minute: Minute) -> Bool {
  @samples.last() is some(latest) and latest.minute == minute and latest.has_reading
}

// Adds a word to its minute's sample. A fault carries `last_wbgt` forward.
fn SensorLog.add_sample(edit self, now: Moment, reading: Reading, last_wbgt: Wbgt?) {
  minute = minute_of(now)
  last_ms = now.ms().floor_mod(minute_ms)
  if edit @samples.last() is some(latest) and latest.minute == minute {
    latest.last_ms = last_ms
    if reading.is_fault() { latest.has_fault = true }
    match reading.wbgt() {
      some(wbgt) => {
        latest.wbgt = if latest.has_reading and latest.wbgt is some(earlier) {
          max(wbgt, earlier)
        } else {
          wbgt
        }

        latest.has_reading = true
      }
      none => latest.wbgt = last_wbgt
    }

    return
  }

  wbgt = reading.wbgt() else last_wbgt
  @samples.push(Sample {
    minute,
    wbgt,
    has_reading: reading.wbgt() is not none,
    has_fault: reading.is_fault(),
    last_ms,
  })

  proof if @is_well_formed() and @samples.size > max_samples {
    @spans_its_samples(@samples.size - 2)
  }

  if @samples.size > max_samples { _ = @samples.remove(0) }
}

// What the samples show for the part of this minute that's over. It's none in its first instant.
fn SensorLog.standing_before(self, now: Moment) -> Stretch? {
  minute = minute_of(now)
  last_ms = try MsOfMinute.of(now.ms().floor_mod(minute_ms) - 1)
  unheard = Sample { minute, wbgt: none, has_reading: false, has_fault: true }
  Stretch { sample: @sample_at(minute) else unheard, minute, last_ms }
}

// The `as_fault` for a copy of the sensor's last word, which a restart with another site file may
// have come between. The hottest that's believed goes by when the word first arrived, and the
// coolest by the site file as it is now.
pub fn SensorLog.is_copy_a_fault(self, sent: Measurement, fallback: Fallback) -> Bool {
  match sent {
    :degrees(wbgt) => @was_too_hot or wbgt < fallback.coolest_credible_wbgt
    :too_large | :fault => true
  }
}

// ## The heat now, which goes by the last sample

// A sensor is only trusted on the strength of a recent reading, with no fault since.
spec fn is_trusted_on(last: Sample?, time: Moment, fallback: Fallback) -> Bool {
  last is some(sample)
    and sample.minute <= minute_of(time)
    and time.ms() - (sample.minute * minute_ms + sample.last_ms)
      <= fallback.max_age_minutes * minute_ms
    and sample.wbgt is not none
    and not sample.has_fault
}

// Whether a sensor whose last sample is this gives grounds for taking a place to be that hot.
spec fn reaches(last: Sample?, wbgt: Wbgt, time: Moment, fallback: Fallback) -> Bool {
  (last?.wbgt is some(reading) and reading >= wbgt)
    or (not is_trusted_on(last, time, fallback) and fallback.wbgt >= wbgt)
}

fn heat_from(last: Sample?, time: Moment, fallback: Fallback) -> Wbgt {
  claim every wbgt: Wbgt { reaches(last, wbgt, time, fallback) == (result >= wbgt) }

  sample = last else return fallback.wbgt
  sample.heat(minute_of(time), time.ms().floor_mod(minute_ms), fallback)
}

pub spec fn SensorLog.is_trusted(self, now: Moment, fallback: Fallback) -> Bool {
  is_trusted_on(@samples.last(), now, fallback)
}

pub spec fn SensorLog.reaches(self, wbgt: Wbgt, now: Moment, fallback: Fallback) -> Bool {
  reaches(@samples.last(), wbgt, now, fallback)
}

pub fn SensorLog.has_failed(self, now: Moment, fallback: Fallback) -> Bool {
  claim result == not @is_trusted(now, fallback)

  sample = @samples.last() else return true
  sample.has_failed(minute_of(now), now.ms().floor_mod(minute_ms), fallback)
}

// The first instant at which it will have been silent for too long, if no more is heard.
pub fn SensorLog.silent_from(self, fallback: Fallback) -> Moment? {
  sample = try @samples.last()
  Moment.epoch() + 1m * sample.minute + 1ms * sample.last_ms + 1m * fallback.max_age_minutes + 1ms
}

// The heat at a location that has these sensors, which is the hottest of them.
pub fn heat(nearby: [SensorLog], now: Moment, fallback: Fallback) -> Wbgt {
  require nearby.size > 0

  claim every log in nearby {
    if not log.is_trusted(now, fallback) { result >= fallback.wbgt }
  }

  claim every log in nearby {
    if log.last_wbgt() is some(last) { result >= last }
  }

  claim any log in nearby { log.reaches(result, now, fallback) }

  var hottest = heat_from(nearby[0].samples.last(), now, fallback)
  for log in nearby {
    hottest = max(hottest, heat_from(log.samples.last(), now, fallback))
  }

  hottest
}

// ## The heat of past work

fn SensorLog.sample_at(self, minute: Minute) -> Sample? {
  @samples.last_where(sample => sample.minute <= minute)
}

pub fn SensorLog.last_reading(self, time: Moment) -> Wbgt? { @sample_at(minute_of(time))?.wbgt }

// The heat that work counts at. That's how its minute ended, or what stood during it if that's
// more.
pub fn SensorLog.heat_during(self, work: PartOfMinute, now: Moment, fallback: Fallback) -> Wbgt {
  claim every wbgt: Wbgt {
    (result >= wbgt) == @reaches_during(wbgt, work, now, fallback)
  }

  // Work goes by its minute's sample, unless a fast handheld has put it in the future. If the
  // minute isn't over, it also goes by the heat now. Those only differ if the clock has been set
  // back.
  has_begun = (work.minute, work.first_ms) < (minute_of(now), now.ms().floor_mod(minute_ms))
  sample = if has_begun { @sample_at(work.minute) } else { @samples.last() }
  var hottest = heat_from(sample, end_so_far(work.minute, now), fallback)
  if work.minute == minute_of(now) {
    hottest = max(hottest, heat_from(@samples.last(), now, fallback))
  }

  // If no silence at all is allowed, there was one between any two readings.
  if fallback.max_age_minutes == 0 { hottest = max(hottest, fallback.wbgt) }
  spec at_the_end = hottest
  for done, it in @stretches {
    invariant every wbgt: Wbgt {
      (hottest >= wbgt)
        == (at_the_end >= wbgt or any seen in @stretches[..done] {
          seen.overlaps(work) and seen.heat_during(work, fallback) >= wbgt
        })
    }

    if it.overlaps(work) { hottest = max(hottest, it.heat_during(work, fallback)) }
  }

  hottest
}

spec fn SensorLog.reaches_during(
  self,
  wbgt: Wbgt,
  work: PartOfMinute,
  now: Moment,
  fallback: Fallback,
) -> Bool {
  (work.minute >= minute_of(now) and @reaches(wbgt, now, fallback))
    or (work.minute * minute_ms + work.first_ms < now.ms()
      and reaches(@sample_at(work.minute), wbgt, end_so_far(work.minute, now), fallback))
    or (fallback.max_age_minutes == 0 and fallback.wbgt >= wbgt)
    or any it in @stretches { it.overlaps(work) and it.heat_during(work, fallback) >= wbgt }
}
