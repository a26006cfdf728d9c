// The saved data, and the changes that requests make to it.
import server/saved_state
import server/store
import ./sensors { SensorLog }
import ./units { Name, Wbgt, minute_of }

// Only names in the site file get rows, so the tables need no quotas.
pub type State { sensor_logs: store.Table<Text, SensorLog> = store.Table() }
pub State is store.Tables

pub const database = saved_state.Database<State>.new()

pub State is saved_state.Stored {
  fn rules(_before: State, _after: State, edit _tx: saved_state.Tx) {}
}

pub fn State.record_reading(edit self, sensor: Name, reading: Wbgt?, now: Moment) {
  var log = @sensor_logs.get(sensor) else SensorLog()
  log.record(minute_of(now), reading)
  @sensor_logs.put(sensor, log)
}
