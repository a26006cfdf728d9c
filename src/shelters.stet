// Finds the nearest shelter with room for a crew's break.
import ./units { Minute, Name, Workers }

// A shelter, as seen from one location.
pub data Shelter { name: Name, capacity: Size, walk_metres: Size }

// `until` is the first minute after the break.
pub data Stay { workers: Workers, from: Minute, until: Minute }

pub data Booking { shelter: Name, stay: Stay }

fn Stay.workers_in(self, minute: Minute) -> Int {
  if @from <= minute < @until { @workers } else { 0 }
}

spec fn occupancy(bookings: [Booking], shelter: Name, minute: Minute) -> Int {
  bookings.sum(booking => {
    if booking.shelter == shelter and booking.stay.from <= minute < booking.stay.until {
      booking.stay.workers
    } else {
      0
    }
  })
}

// The whole crew fits in every minute of its break.
spec fn fits(shelter: Shelter, bookings: [Booking], stay: Stay) -> Bool {
  every minute in stay.from..stay.until {
    occupancy(bookings, shelter.name, minute) + stay.workers <= shelter.capacity
  }
}

fn Shelter.has_room(self, bookings: [Booking], stay: Stay) -> Bool {
  claim result == fits(self, bookings, stay)

  here = bookings.filter(booking => booking.shelter == @name)
  for minute in stay.from..stay.until {
    taken = here.sum(booking => booking.stay.workers_in(minute))
    prove taken == occupancy(bookings, @name, minute)
    if taken > @capacity - stay.workers { return false }
  }

  true
}

// `bookings` are the other crews'. Of two shelters that are as near, the first is chosen.
pub fn nearest_with_room(shelters: [Shelter], bookings: [Booking], stay: Stay) -> Shelter? {
  claim if result is some(chosen) { shelters.has(chosen) and fits(chosen, bookings, stay) }
  claim every other in shelters {
    if fits(other, bookings, stay) {
      result is some(chosen) and chosen.walk_metres <= other.walk_metres
    }
  }

  shelters
    .filter(shelter => shelter.has_room(bookings, stay))
    .min_by(shelter => shelter.walk_metres)
}

// Whether this booking has a place for the whole crew as that break begins.
pub fn Booking.covers_start_of(self, stay: Stay) -> Bool {
  @stay.workers_in(stay.from) >= stay.workers
}
