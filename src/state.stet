// The saved data, and the changes that requests make to it.
import server/saved_state
import server/store
import ./protocol { Refusal }
import ./sensors { SensorLog }
import ./signing { Role }
import ./units { Name, Wbgt, minute_of }

// How far a request's time may be from the server's.
const max_clock_error = 60s

// Only names in the site file get rows, so the tables need no quotas.
pub type State {
  last_sent_at: store.Table<(Text, Text), Moment> = store.Table(),  // by role and name
  sensor_logs: store.Table<Text, SensorLog> = store.Table(),
}

pub State is store.Tables

pub const database = saved_state.Database<State>.new()

pub State is saved_state.Stored {
  fn rules(_before: State, _after: State, edit _tx: saved_state.Tx) {}
}

// Refuses a request that's stale, or older than one that its device has already had accepted. The
// latest may be repeated, since its reply may have been lost.
pub fn State.admit(edit self, role: Role, name: Name, sent_at: Moment, now: Moment) fails Refusal {
  if not (now - max_clock_error <= sent_at <= now + max_clock_error) {
    fail Refusal { error: :wrong_clock, detail: "the server's time is {now}" }
  }

  // A time far in the future was saved before the clock was set back. It mustn't lock a device out.
  if @last_sent_at.get((role.name, name)) is some(last)
      and sent_at < last <= now + max_clock_error {
    fail Refusal { error: :superseded, detail: "a later request has been answered" }
  }

  @last_sent_at.put((role.name, name), sent_at)
}

pub fn State.record_reading(edit self, sensor: Name, reading: Wbgt?, now: Moment) {
  var log = @sensor_logs.get(sensor) else SensorLog()
  log.record(minute_of(now), reading)
  @sensor_logs.put(sensor, log)
}
