// Finds the nearest shelter with room for a crew's break.
import server/store
import ./units { Millis, Minute, Name, Workers }

// A shelter, as seen from one location.
pub data Shelter { name: Name, capacity: Size, walk_metres: Size }

// The times are the server's. `until` is the first instant after the break.
pub data Stay { workers: Workers, from: Millis, until: Millis }

pub Stay is store.Row {
  version = 2
  fn upgrade(take old: StayV1) -> Stay { old.upgraded() }
}

// The first version rounded both times down to the minute.
data StayV1 { workers: Workers, from: Minute, until: Minute }
pub StayV1 is store.Row

fn StayV1.upgraded(self) -> Stay {
  Stay {
    workers: @workers,
    from: (Moment.epoch() + 1m * @from).ms(),
    until: (Moment.epoch() + 1m * @until + 1m).ms(),
  }
}

// `capacity` is the shelter's when the place was booked, since a rule on the saved data can't see
// the site file. It's 0 in rows that are older than that rule.
pub data Booking { shelter: Name, stay: Stay, capacity: Size = 0 }

fn Stay.workers_at(self, time_ms: Int) -> Int {
  if @from <= time_ms < @until { @workers } else { 0 }
}

pub spec fn Booking.workers_in(self, shelter: Name, time_ms: Int) -> Int {
  if @shelter == shelter and @stay.from <= time_ms < @stay.until { @stay.workers } else { 0 }
}

pub spec fn occupancy(bookings: [Booking], shelter: Name, time_ms: Int) -> Int {
  bookings.sum(booking => booking.workers_in(shelter, time_ms))
}

// The whole crew fits at every instant of its break.
pub spec fn fits(shelter: Shelter, bookings: [Booking], stay: Stay) -> Bool {
  every time_ms in stay.from..stay.until {
    occupancy(bookings, shelter.name, time_ms) + stay.workers <= shelter.capacity
  }
}

fn Shelter.has_room(self, bookings: [Booking], stay: Stay) -> Bool {
  claim result == fits(self, bookings, stay)

  holds_at_most(bookings, @name, stay, @capacity - stay.workers)
}

// Whether the bookings never put more than `limit` workers in the shelter during that stay.
pub fn holds_at_most(bookings: [Booking], shelter: Name, stay: Stay, limit: Int) -> Bool {
  claim result
    == every time_ms in stay.from..stay.until { occupancy(bookings, shelter, time_ms) <= limit }

  if stay.from >= stay.until { return true }

  // There's often room even if everyone came at once.
  here = bookings.filter(
    it => it.shelter == shelter and it.stay.from < stay.until and it.stay.until > stay.from
  )
  everyone = here.sum(it => i128(it.stay.workers))
  if everyone <= limit { return true }

  // A shelter only gets fuller when a crew arrives, so those are the instants to look at.
  arrivals = here.filter(it => it.stay.from > stay.from).map(it => it.stay.from) + [stay.from]
  for time_ms in arrivals {
    taken = here.sum(booking => booking.stay.workers_at(time_ms))
    prove taken == occupancy(bookings, shelter, time_ms)
    if taken > limit { return false }
  }

  prove every time_ms in arrivals { occupancy(bookings, shelter, time_ms) <= limit }

  prove every time_ms in stay.from..stay.until {
    occupancy(bookings, shelter, time_ms) <= limit
  } by {
    fullest_on_arrival(bookings, shelter, limit, stay.from, time_ms)
  }

  true
}

proof fn fullest_on_arrival(
  bookings: [Booking],
  shelter: Name,
  limit: Int,
  from: Int,
  time_ms: Int,
) {
  require from <= time_ms, occupancy(bookings, shelter, from) <= limit
  require every it in bookings {
    if it.shelter == shelter and from < it.stay.from <= time_ms and it.stay.from < it.stay.until {
      occupancy(bookings, shelter, it.stay.from) <= limit
    }
  }

  claim occupancy(bookings, shelter, time_ms) <= limit
  decreases time_ms - from

  if time_ms == from { return }
  fullest_on_arrival(bookings, shelter, limit, from, time_ms - 1)
}

// `bookings` are the other crews'. Of two shelters that are as near, the first is chosen.
pub fn nearest_with_room(shelters: [Shelter], bookings: [Booking], stay: Stay) -> Shelter? {
  claim if result is some(chosen) { shelters.has(chosen) and fits(chosen, bookings, stay) }
  claim every other in shelters {
    if fits(other, bookings, stay) {
      result is some(chosen) and chosen.walk_metres <= other.walk_metres
    }
  }

  shelters
    .filter(shelter => shelter.has_room(bookings, stay))
    .min_by(shelter => shelter.walk_metres)
}

// Brings the start of a stay that fits forward, as far as there's room, but not before `soonest`.
pub fn Shelter.earliest_stay(self, bookings: [Booking], latest: Stay, soonest: Millis) -> Stay {
  proved require soonest <= latest.from <= latest.until and fits(self, bookings, latest)

  claim result == Stay { ..latest, from: result.from } and soonest <= result.from <= latest.from
  claim fits(self, bookings, result)
  claim every from in soonest..result.from { not fits(self, bookings, Stay { ..latest, from }) }

  // Usually there's no wait, and the search can be skipped.
  if @has_room(bookings, Stay { ..latest, from: soonest, until: latest.from }) {
    return Stay { ..latest, from: soonest }
  }

  var low = soonest, high = latest.from
  while low < high {
    invariant soonest <= low <= high <= latest.from

    // It fits from `high` on.
    invariant fits(self, bookings, Stay { ..latest, from: high })

    // It doesn't fit from any instant before `low`.
    invariant every from in soonest..low { not fits(self, bookings, Stay { ..latest, from }) }

    middle = low + (high - low) / 2
    if @has_room(bookings, Stay { ..latest, from: middle, until: high }) {
      high = middle
    } else {
      low = middle + 1
    }
  }

  Stay { ..latest, from: high }
}

// How long this booking and that stay have in common. It's negative if there's a gap between them.
pub fn Booking.overlap_ms(self, stay: Stay) -> Int {
  min(@stay.until, stay.until) - max(@stay.from, stay.from)
}
