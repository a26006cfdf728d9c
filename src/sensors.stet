// What each sensor has reported, minute by minute.
import server/store
import ./units { Minute, Wbgt }

// A sample is at least a minute after the one before, so this many cover the present minute, the
// hour before it, and the reading that was in force when that hour began.
const max_samples = 62

// `wbgt` is the minute's hottest reading. If it had only faults, it's the last reading before them.
data Sample { minute: Minute, wbgt: Wbgt?, has_fault: Bool }

pub type SensorLog { samples: List<Sample> = [] }
pub SensorLog is store.Row

pub fn SensorLog.new() -> SensorLog { SensorLog {} }

// Records a reading, or a fault if there's none.
pub fn SensorLog.record(edit self, now: Minute, reading: Wbgt?) {
  // If the clock was set back, samples from the future would later pass for fresh ones.
  @samples.retain(sample => sample.minute <= now)

  if edit @samples.last() is some(latest) and latest.minute == now {
    match reading {
      some(wbgt) => latest.wbgt = max(wbgt, latest.wbgt else wbgt)
      none => latest.has_fault = true
    }

    return
  }

  wbgt = reading else @samples.last()?.wbgt
  @samples.push(Sample { minute: now, wbgt, has_fault: reading is none })
  if @samples.size > max_samples { _ = @samples.remove(0) }
}
