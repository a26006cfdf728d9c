// The strain that a crew has built up. It belongs to the crew, and knows nothing of locations.
import server/store
import ./moving_hour { Hour, Strain }
import ./units { Minute }

pub type Exposure { strains: Map<Minute, Strain> = Map() }
pub Exposure is store.Row

pub fn Exposure.new() -> Exposure { Exposure {} }

pub fn Exposure.strain_at(self, minute: Minute) -> Strain { @strains.get(minute) else 0 }

// Merges in a report of the hour before `now`, and returns that hour as it now stands. Each minute
// keeps the most strain that any report has given it.
pub fn Exposure.merge(edit self, now: Minute, reported: Hour) -> Hour {
  // Nothing is erased until it has left the moving hour.
  claim every minute: Minute {
    if minute >= now - 60 { @strain_at(minute) >= (old self).strain_at(minute) }
  }

  claim every i in 0..60 {
    result[i] == max(reported[i], (old self).strain_at(now - 60 + i))
  }

  claim every i in 0..60 { @strain_at(now - 60 + i) == result[i] }

  first = now - 60
  hour: Hour = List.filled_by(60, i => max(reported[i], @strain_at(first + i)))
  @strains.retain((minute, _) => minute >= first)
  for i, strain in hour {
    invariant every done in 0..i { @strain_at(first + done) == hour[done] }
    invariant every minute: Minute {
      if minute >= first + i { @strain_at(minute) == (old self).strain_at(minute) }
    }

    @strains[first + i] = strain
  }

  hour
}
