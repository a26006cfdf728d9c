// Proves that nothing a sensor sends makes a place, or work that was done there, count as cooler,
// and that a copy is taken as the first was. The server runs none of this.
part of sensors

// Whether it's in a minute that a report could name.
spec fn is_recent(work: PartOfMinute, now: Moment) -> Bool {
  0 <= minute_of(now) - 61 <= work.minute <= minute_of(now) + 1
}

// Whether the samples give grounds for taking a time that's past to have been at least this hot.
spec fn SensorLog.reached(self, wbgt: Wbgt, time: Moment, fallback: Fallback) -> Bool {
  reaches(@sample_at(minute_of(time)), wbgt, time, fallback)
}

// The same for the whole log, with its stretches.
pub spec fn SensorLog.remembers(self, wbgt: Wbgt, time: Moment, fallback: Fallback) -> Bool {
  ms = time.ms().floor_mod(minute_ms)
  @reached(wbgt, time, fallback)
    or (fallback.max_age_minutes == 0 and fallback.wbgt >= wbgt)
    or any it in @stretches {
      it.minute == minute_of(time)
        and ms <= it.last_ms
        and it.sample.heat(it.minute, ms, fallback) >= wbgt
    }
}

// It has failed if the other has, and it makes up for any reading that the other has.
spec fn is_no_cooler(last: Sample?, other: Sample?, time: Moment, fallback: Fallback) -> Bool {
  (is_trusted_on(other, time, fallback) or not is_trusted_on(last, time, fallback))
    and if other?.wbgt is some(reading) { reaches(last, reading, time, fallback) }
}

pub spec fn SensorLog.is_no_cooler_than(
  self,
  other: SensorLog,
  now: Moment,
  fallback: Fallback,
) -> Bool {
  is_no_cooler(@samples.last(), other.samples.last(), now, fallback)
}

// The same for any time. One that's before the present minute goes by its own minute's sample.
spec fn SensorLog.is_no_cooler_at(
  self,
  other: SensorLog,
  time: Moment,
  now: Moment,
  fallback: Fallback,
) -> Bool {
  minute = minute_of(time)
  if minute >= minute_of(now) { return @is_no_cooler_than(other, time, fallback) }
  is_no_cooler(@sample_at(minute), other.sample_at(minute), time, fallback)
}

proof fn SensorLog.spans_its_samples(self, count: Int) {
  require @is_well_formed(), 0 <= count < @samples.size

  claim @samples[@samples.size - 1].minute - @samples[@samples.size - 1 - count].minute >= count

  if count > 0 { @spans_its_samples(count - 1) }
}

// Work counts at no less than any instant of it is remembered to have been.
pub proof fn work_is_no_cooler_than_remembered(
  log: SensorLog,
  work: PartOfMinute,
  now: Moment,
  wbgt: Wbgt,
  time: Moment,
  fallback: Fallback,
) {
  require log.is_well_formed(), 0 <= now.ms() - 61 * minute_ms <= time.ms() < now.ms()
  require work.has(time.ms()), log.remembers(wbgt, time, fallback)

  claim log.heat_during(work, now, fallback) >= wbgt
}

// Whatever is heard, and whatever the clock has done, no earlier instant of the hour gets cooler.
pub fn no_word_cools_the_past(
  edit log: SensorLog,
  reading: Reading,
  now: Moment,
  wbgt: Wbgt,
  time: Moment,
  fallback: Fallback,
) -> ProofOnly<Bool> {
  proved require log.is_well_formed() and now.ms() - 61 * minute_ms <= time.ms() < now.ms()
  proved require log.remembers(wbgt, time, fallback)

  claim result

  spec before = log
  log.record(now, reading)
  prove if minute_of(time) < minute_of(now) and before.reached(wbgt, time, fallback) {
    log.reached(wbgt, time, fallback)
  }

  // In the present minute, the sample that stood is either kept as it was, or only added to.
  proof if minute_of(time) == minute_of(now)
      and before.reached(wbgt, time, fallback)
      and before.standing_before(now) is some(standing) {
    has_reading = standing.sample.minute == minute_of(now) and standing.sample.has_reading
    if before.set_back_fault(now) is not none or (reading is not :fault and not has_reading) {
      prove log.stretches.has(standing)
      prove standing.sample.heat(standing.minute, time.ms().floor_mod(minute_ms), fallback) >= wbgt
      prove log.remembers(wbgt, time, fallback)
    } else {
      prove before.sample_at(minute_of(now)) == before.samples.last()
      prove log.reached(wbgt, time, fallback)
        or (fallback.max_age_minutes == 0 and fallback.wbgt >= wbgt)
    }
  }

  proof_only(log.remembers(wbgt, time, fallback))
}

// A fault never makes any instant of the hour count as cooler.
pub fn a_fault_is_no_cooler(
  edit log: SensorLog,
  now: Moment,
  time: Moment,
  work: PartOfMinute,
  fallback: Fallback,
) -> ProofOnly<Bool> {
  proved require log.is_well_formed() and now - 61m <= time <= now

  claim result

  before = copy log
  log.record(now, :fault)
  end = end_so_far(work.minute, now)
  worked = before.heat_during(work, now, fallback)
  prove if is_recent(work, now) { log.is_no_cooler_at(before, end, now, fallback) }
  prove before.reaches_during(worked, work, now, fallback)
  prove if is_recent(work, now)
      and before.set_back_fault(now) is some(fault)
      and fault.overlaps(work) {
    log.reaches(fault.heat_during(work, fallback), now, fallback)
  }

  prove if is_recent(work, now) { log.reaches_during(worked, work, now, fallback) }
  proof_only(
    log.is_no_cooler_at(before, time, now, fallback)
      and (not is_recent(work, now) or log.heat_during(work, now, fallback) >= worked)
  )
}

// Nor does a hotter reading, on whichever side of the limit the two are.
pub fn a_hotter_reading_is_no_cooler(
  log: SensorLog,
  cooler: Wbgt,
  hotter: Wbgt,
  now: Moment,
  time: Moment,
  work: PartOfMinute,
  fallback: Fallback,
) -> ProofOnly<Bool> {
  proved require fallback.coolest_credible_wbgt <= cooler <= hotter
  proved require log.is_well_formed() and now - 61m <= time

  claim result

  var cool = copy log, hot = copy log
  cool.record(now, Reading.of(cooler, fallback))
  hot.record(now, Reading.of(hotter, fallback))
  end = end_so_far(work.minute, now)
  prove if is_recent(work, now) { hot.is_no_cooler_at(cool, end, now, fallback) }
  worked = cool.heat_during(work, now, fallback)
  prove hot.stretches == cool.stretches
  prove cool.set_back_fault(now) is none
  prove if is_recent(work, now) { hot.reaches_during(worked, work, now, fallback) }
  proof_only(
    hot.is_no_cooler_at(cool, time, now, fallback)
      and (not is_recent(work, now) or hot.heat_during(work, now, fallback) >= worked)
  )
}

// Whatever has become of the limit, a copy gets the first reply, unless the coolest that's believed
// has changed.
pub fn a_copy_is_taken_as_it_was(
  edit log: SensorLog,
  sent: Measurement,
  now: Moment,
  first: Fallback,
  later: Fallback,
) -> ProofOnly<Bool> {
  proved require later.coolest_credible_wbgt == first.coolest_credible_wbgt

  claim result

  reading = sent.judged(first)
  log.record(now, reading)
  proof_only(log.is_copy_a_fault(sent, later) == reading.is_fault())
}
