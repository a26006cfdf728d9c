// Remembers that a save has failed, until a check-in has shown that the server can save again.
//
// A disk that's nearly full can have room for a check-in, but not for a hot reading and its
// recalls. So `no_recall` can't be trusted just because its check-in was saved.

pub shared port Saves = Failures { note_failure, doubt, settle }

pub type Failures { count: Int = 0, settled: Int = 0 }

pub fn Failures.new() -> Failures { Failures {} }

fn Failures.note_failure(edit self) { @count += 1 }

// The number of the latest failure, unless it has been settled.
fn Failures.doubt(self) -> Int? {
  if @count > @settled { @count } else { none }
}

// A later failure may have come meanwhile, and stays in doubt.
fn Failures.settle(edit self, doubt: Int) { @settled = max(@settled, doubt) }
