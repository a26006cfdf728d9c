// What a sensor's log does when the clock is set back to before the minute of its last sample.
//
// The sensor has then failed, as `Sample.has_failed` says, and keeps its last reading. Its samples
// won't show that afterward, so the fault is kept as a stretch, for work that's reported later.
// - While the sensor isn't heard, watching.stet has `note_set_back` keep it for each whole minute.
//   The samples are left alone, so they're trusted again if the clock catches up with them.
// - If it's heard first, `record` has `end_set_back` cut that minute's fault short.
part of sensors

// The fault for all of the present minute, or none if the clock hasn't been set back.
fn SensorLog.set_back_fault(self, now: Moment) -> Stretch? {
  latest = try @samples.last()
  minute = minute_of(now)
  if latest.minute <= minute { return none }
  Stretch { sample: Sample { ..latest, has_fault: true }, minute, last_ms: minute_ms - 1 }
}

pub fn SensorLog.has_unnoted_set_back(self, now: Moment) -> Bool {
  @set_back_fault(now) is some(fault) and not @stretches.has(fault)
}

pub fn SensorLog.note_set_back(edit self, now: Moment) {
  claim @samples == old @samples
  claim every it in old @stretches { it.minute < minute_of(now) - 61 or @stretches.has(it) }

  fault = @set_back_fault(now) else return
  @stretches.retain(it => it.minute >= fault.minute - max_minutes_back)
  @stretches.push_unique(fault)
}

// Makes way for a word that has just arrived.
fn SensorLog.end_set_back(edit self, fault: Stretch, now: Moment) {
  @stretches.retain(it => it != fault)

  // A fast handheld may still name the minute of the last sample, which is about to be dropped.
  if @samples.last() is some(latest) and latest.minute <= fault.minute + max_minutes_ahead {
    @stretches.push(Stretch { sample: latest, minute: latest.minute, last_ms: minute_ms - 1 })
  }

  // The minute so far has both the fault, and what stood when the clock first went through it.
  if @standing_before(now) is some(standing) {
    @stretches.push(standing)
    @stretches.push(Stretch { ..fault, last_ms: standing.last_ms })
  }

  // Samples from the future would later pass for fresh ones.
  @samples.retain(sample => sample.minute <= fault.minute)
}
