// Saves each crew's place in a shelter. shelters.stet has the rule that chooses it.
part of state

// How many workers are booked into a shelter at one instant.
spec fn State.occupancy(self, shelter: Name, time_ms: Int) -> Int {
  @bookings.entries().sum(entry => entry.1.workers_in(shelter, time_ms))
}

// Whether the other crews' bookings leave room in a shelter for all of this stay.
spec fn State.has_room(self, site: Site, shelter: Name, crew: Name, stay: Stay) -> Bool {
  site.shelter_capacity.get(shelter) is some(capacity) and every time_ms in stay.from..stay.until {
    own = if @bookings.row(crew) is some(it) { it.workers_in(shelter, time_ms) } else { 0 }
    @occupancy(shelter, time_ms) - own + stay.workers <= capacity
  }
}

spec fn State.holds(self, crew: Name, booking: Booking) -> Bool {
  @bookings.row(crew) is some(held)
    and held.shelter == booking.shelter
    and held.stay == booking.stay
}

fn State.all_bookings(self) -> List<Booking> {
  claim every shelter: Name {
    every time_ms: Int {
      shelters.occupancy(result, shelter, time_ms) == @occupancy(shelter, time_ms)
    }
  }

  @bookings.all().values()
}

// Replaces the crew's booking with the one that shelters.stet chooses, if it has a break due.
fn State.rebook(
  edit self,
  site: Site,
  location: Location,
  crew: Name,
  stay: Stay,
  break_ms: Millis,
) -> Booking? {
  proved require stay.from <= break_ms
  proved require stay.until == break_ms or stay.until >= break_ms + minute_ms

  claim @bookings.differs_only_at(old @bookings, crew) and @bookings.row(crew) == result
  claim identical(self, State { ..old self, bookings: @bookings })
  claim if result is some(booking) {
    site.shelter_capacity.get(booking.shelter) == booking.capacity
      and every time_ms in booking.stay.from..booking.stay.until {
        @occupancy(booking.shelter, time_ms) <= booking.capacity
      }
  }

  claim if result is some(booking) { has_a_minute(booking, Stay { ..stay, from: break_ms }) }
  claim if result is some(booking) {
    (location.metres_to_shelter.has(booking.shelter) and is_after_short_wait(booking.stay, stay))
      or (old self).holds(crew, booking)
  }

  claim every name, walk in location.metres_to_shelter {
    every from in stay.from..=min(stay.from + 60_000, stay.until - minute_ms) {
      if stay.until > break_ms and (old self).has_room(site, name, crew, Stay { ..stay, from }) {
        result is some(booking)
          and is_after_short_wait(booking.stay, stay)
          and location.metres_to_shelter.get(booking.shelter) is some(chosen)
          and chosen <= walk
          and (booking.shelter != name or booking.stay.from <= from)
      }
    }
  }

  claim if (old @bookings).row(crew) is some(before)
      and has_a_minute(before, Stay { ..stay, from: break_ms })
      and (old self).has_room(site, before.shelter, crew, before.stay) {
    result is not none
  }

  held = @bookings.get(crew)
  @bookings.remove(crew)
  if stay.until == break_ms { return none }

  others = @all_bookings()
  prove every name: Name {
    every wanted: Stay {
      (old self).has_room(site, name, crew, wanted) == shelters.has_room(site, name, others, wanted)
    }
  }

  booking = try shelters.choose(site, location, others, held, stay, break_ms)
  @bookings.put(crew, booking)
  booking
}
