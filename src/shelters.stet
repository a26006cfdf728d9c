// Finds the nearest shelter with room for a crew's break.
import server/store
import ./units { Millis, Minute, Name, Workers }

// A shelter, as seen from one location.
pub data Shelter { name: Name, capacity: Size, walk_metres: Size }

// The times are the server's. `until` is the first instant after the break.
pub data Stay { workers: Workers, from: Millis, until: Millis }

pub Stay is store.Row {
  version = 2
  fn upgrade(take old: StayV1) -> Stay { old.upgraded() }
}

// The first version rounded both times down to the minute.
data StayV1 { workers: Workers, from: Minute, until: Minute }
pub StayV1 is store.Row

fn StayV1.upgraded(self) -> Stay {
  Stay {
    workers: @workers,
    from: (Moment.epoch() + 1m * @from).ms(),
    until: (Moment.epoch() + 1m * @until + 1m).ms(),
  }
}

pub data Booking { shelter: Name, stay: Stay }

fn Stay.workers_at(self, time_ms: Int) -> Int {
  if @from <= time_ms < @until { @workers } else { 0 }
}

spec fn occupancy(bookings: [Booking], shelter: Name, time_ms: Int) -> Int {
  bookings.sum(booking => {
    if booking.shelter == shelter and booking.stay.from <= time_ms < booking.stay.until {
      booking.stay.workers
    } else {
      0
    }
  })
}

// The whole crew fits at every instant of its break.
spec fn fits(shelter: Shelter, bookings: [Booking], stay: Stay) -> Bool {
  every time_ms in stay.from..stay.until {
    occupancy(bookings, shelter.name, time_ms) + stay.workers <= shelter.capacity
  }
}

// A shelter only gets fuller when a crew arrives, so those are the instants to look at.
fn Shelter.has_room(self, bookings: [Booking], stay: Stay) -> Bool {
  claim result == fits(self, bookings, stay)

  if stay.from >= stay.until { return true }
  here = bookings.filter(it => it.shelter == @name and it.stay.until > stay.from)
  arrivals = here.map(it => it.stay.from).filter(time_ms => stay.from < time_ms < stay.until)
  for time_ms in arrivals + [stay.from] {
    taken = here.sum(booking => booking.stay.workers_at(time_ms))
    prove taken == occupancy(bookings, @name, time_ms)
    if taken > @capacity - stay.workers { return false }
  }

  prove every time_ms in stay.from..stay.until {
    occupancy(bookings, @name, time_ms) + stay.workers <= @capacity
  } by {
    fullest_on_arrival(bookings, @name, @capacity - stay.workers, stay.from, time_ms)
  }

  true
}

proof fn fullest_on_arrival(
  bookings: [Booking],
  shelter: Name,
  limit: Int,
  from: Int,
  time_ms: Int,
) {
  require from <= time_ms, occupancy(bookings, shelter, from) <= limit
  require every it in bookings {
    if it.shelter == shelter and from < it.stay.from <= time_ms and it.stay.from < it.stay.until {
      occupancy(bookings, shelter, it.stay.from) <= limit
    }
  }

  claim occupancy(bookings, shelter, time_ms) <= limit
  decreases time_ms - from

  if time_ms == from { return }
  fullest_on_arrival(bookings, shelter, limit, from, time_ms - 1)
  if not bookings.any(
    it => it.shelter == shelter and it.stay.from == time_ms and time_ms < it.stay.until
  ) {
    prove occupancy(bookings, shelter, time_ms) <= occupancy(bookings, shelter, time_ms - 1)
  }
}

// `bookings` are the other crews'. Of two shelters that are as near, the first is chosen.
pub fn nearest_with_room(shelters: [Shelter], bookings: [Booking], stay: Stay) -> Shelter? {
  claim if result is some(chosen) { shelters.has(chosen) and fits(chosen, bookings, stay) }
  claim every other in shelters {
    if fits(other, bookings, stay) {
      result is some(chosen) and chosen.walk_metres <= other.walk_metres
    }
  }

  shelters
    .filter(shelter => shelter.has_room(bookings, stay))
    .min_by(shelter => shelter.walk_metres)
}

// Whether this booking has a place for the whole crew, for all of that stay.
pub fn Booking.covers(self, stay: Stay) -> Bool {
  @stay.workers >= stay.workers and @stay.from <= stay.from and stay.until <= @stay.until
}
