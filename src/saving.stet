// What the server does when it can't save.
//
// It then can't make recalls, so it mustn't answer a check-in with `no_recall`. Saving the check-in
// isn't proof enough, since a disk that's nearly full can have room for that, but not for a hot
// reading and its recalls. So:
// 1. Whoever catches a failed save calls `note_failure`, which puts the disk in doubt.
// 2. While it's in doubt, each new check-in is saved with ballast, which is larger than any reading
//    with its recalls. If that doesn't fit, the check-in is refused, and its crew stops.
// 3. The first that does fit ends the doubt, and the one after it drops the ballast.
import error
import server/saved_state
import ./state { State }

// The most that a reading saves for its sensor, and for each period that it recalls.
const max_sensor_bytes = 8_192
const max_period_bytes = 1_200

pub shared port Saves = Failures { add, doubt, settle }

pub type Failures { count: Int = 0, settled: Int = 0 }

pub fn Failures.new() -> Failures { Failures {} }

fn Failures.add(edit self) { @count += 1 }

// The number of the latest failure, unless it has been settled.
fn Failures.doubt(self) -> Int? {
  if @count > @settled { @count } else { none }
}

// A later failure may have come meanwhile, and stays in doubt.
fn Failures.settle(edit self, doubt: Int) { @settled = max(@settled, doubt) }

pub fn note_failure(unsaved: LogLine, failure: error.Error) {
  Log.line("can't save {unsaved}: {failure}")
  Saves.add()
}

// One check-in's test of the disk. It only speaks for the failures that came before it was made.
pub type DiskTest { doubt: Int? }

pub fn DiskTest.new() -> DiskTest { DiskTest { doubt: Saves.doubt() } }

// Call this in the change that saves a fresh check-in. A copy saves nothing, so it tests nothing.
pub fn DiskTest.set_ballast(self, edit state: State, edit tx: saved_state.Tx) {
  if @doubt is none {
    for id in state.ballast.all().keys() { state.ballast.remove(id) }
  } else {
    // With a new id, it's written in full even if earlier ballast is still there.
    size = max_sensor_bytes + max_period_bytes * state.period_count()
    state.ballast.insert(tx.new_id(), List.filled(size, u8(1)))
  }
}

// Call this once that change has been saved.
pub fn DiskTest.pass(self) {
  if @doubt is some(failure) { Saves.settle(failure) }
}
