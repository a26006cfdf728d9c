// Chooses the shelter for a crew's break, and how long its place is held.
import server/store
import ./activity { Report }
import ./moving_hour { Minutes }
import ./planning { RestMinutes }
import ./protocol { Place }
import ./site { Location, Site }
import ./units { Millis, Minute, Name, Workers, minute_ms }

// How long into its break a crew may be asked to wait for a new place.
const max_wait_ms = 60_000

// A shelter, as seen from one location.
data Shelter { name: Name, capacity: Size, walk_metres: Size }

// The times are the server's. `until` is the first instant after the break.
pub data Stay { workers: Workers, from: Millis, until: Millis }

pub Stay is store.Row {
  version = 2
  fn upgrade(take old: StayV1) -> Stay { old.upgraded() }
}

// The first version rounded both times down to the minute.
data StayV1 { workers: Workers, from: Minute, until: Minute }
pub StayV1 is store.Row

fn StayV1.upgraded(self) -> Stay {
  Stay {
    workers: @workers,
    from: (Moment.epoch() + 1m * @from).ms(),
    until: (Moment.epoch() + 1m * @until + 1m).ms(),
  }
}

// `capacity` is the shelter's when the place was booked, since a rule on the saved data can't see
// the site file. It's 0 in rows that are older than that rule.
pub data Booking { shelter: Name, stay: Stay, capacity: Size = 0 }

// ## Choosing a place

// The crew counts its work from `sent_at`, so if the request was delayed, it stops sooner.
pub fn planned_stay(
  report: Report,
  now: Moment,
  work_minutes: Minutes,
  rest_minutes: RestMinutes,
) -> Stay {
  work_ms = work_minutes * minute_ms
  from = max(min(report.sent_at, now).ms() + work_ms, now.ms())
  until = now.ms() + work_ms + rest_minutes * minute_ms
  Stay { workers: report.workers, from, until }
}

// It's all of the wanted stay, but for up to 60 seconds at the start.
pub spec fn is_after_short_wait(booked: Stay, wanted: Stay) -> Bool {
  booked.workers == wanted.workers
    and wanted.from <= booked.from <= wanted.from + 60_000
    and booked.until == wanted.until
}

// A crew gets the nearest shelter that has room for its stay, even after a short wait. If none has,
// it keeps the place that it `held`, if that's for any minute of the break, which begins at
// `break_ms`. `others` are the other crews' bookings.
pub fn choose(
  site: Site,
  location: Location,
  others: [Booking],
  held: Booking?,
  stay: Stay,
  break_ms: Millis,
) -> Booking? {
  proved require stay.from <= break_ms and stay.until >= break_ms + minute_ms

  spec rest = Stay { ..stay, from: break_ms }
  claim if result is some(booking) {
    site.shelter_capacity.get(booking.shelter) == booking.capacity
      and has_room(site, booking.shelter, others, booking.stay)
      and has_a_minute(booking, rest)
  }

  claim if result is some(booking) {
    (location.metres_to_shelter.has(booking.shelter) and is_after_short_wait(booking.stay, stay))
      or (held is some(it) and it.shelter == booking.shelter and it.stay == booking.stay)
  }

  claim every name, walk in location.metres_to_shelter {
    every from in stay.from..=min(stay.from + 60_000, stay.until - minute_ms) {
      if has_room(site, name, others, Stay { ..stay, from }) {
        result is some(booking)
          and is_after_short_wait(booking.stay, stay)
          and location.metres_to_shelter.get(booking.shelter) is some(chosen)
          and chosen <= walk
          and (booking.shelter != name or booking.stay.from <= from)
      }
    }
  }

  claim if held is some(it)
      and has_a_minute(it, rest)
      and has_room(site, it.shelter, others, it.stay) {
    result is not none
  }

  latest = Stay { ..stay, from: min(stay.from + max_wait_ms, stay.until - minute_ms) }
  nearby = within_reach(site, location)

  // A shelter that has room after any wait has it after the longest.
  prove every shelter in nearby {
    every from in stay.from..=latest.from {
      if has_room(site, shelter.name, others, Stay { ..stay, from }) {
        fits(shelter, others, Stay { ..stay, from }) and fits(shelter, others, latest)
      }
    }
  }

  shelter = nearest_with_room(nearby, others, latest)
    else return kept_place(site, try held, others, Stay { ..stay, from: break_ms })
  Booking {
    shelter: shelter.name,
    stay: shelter.earliest_stay(others, latest, stay.from),
    capacity: shelter.capacity,
  }
}

fn within_reach(site: Site, location: Location) -> List<Shelter> {
  // They're the location's own, with the site file's capacities and walks.
  claim every shelter in result {
    site.shelter_capacity.get(shelter.name) == shelter.capacity
      and location.metres_to_shelter.get(shelter.name) == shelter.walk_metres
  }

  claim every name, _ in location.metres_to_shelter {
    any shelter in result { shelter.name == name }
  }

  location.metres_to_shelter.map((name, walk_metres) => {
    capacity =
      site.shelter_capacity.get(name) else panic("the site has every shelter that a location names")
    Shelter { name, capacity, walk_metres }
  })
}

// Of two shelters that are as near, the first is chosen.
fn nearest_with_room(shelters: [Shelter], bookings: [Booking], stay: Stay) -> Shelter? {
  claim if result is some(chosen) { shelters.has(chosen) and fits(chosen, bookings, stay) }
  claim every other in shelters {
    if fits(other, bookings, stay) {
      result is some(chosen) and chosen.walk_metres <= other.walk_metres
    }
  }

  shelters
    .filter(shelter => shelter.has_room(bookings, stay))
    .min_by(shelter => shelter.walk_metres)
}

// Brings the start of a stay that fits forward, as far as there's room, but not before `soonest`.
fn Shelter.earliest_stay(self, bookings: [Booking], latest: Stay, soonest: Millis) -> Stay {
  proved require soonest <= latest.from <= latest.until and fits(self, bookings, latest)

  claim result == Stay { ..latest, from: result.from } and soonest <= result.from <= latest.from
  claim fits(self, bookings, result)
  claim every from in soonest..result.from { not fits(self, bookings, Stay { ..latest, from }) }

  // Usually there's no wait, and the search can be skipped.
  if @has_room(bookings, Stay { ..latest, from: soonest, until: latest.from }) {
    return Stay { ..latest, from: soonest }
  }

  var low = soonest, high = latest.from
  while low < high {
    invariant soonest <= low <= high <= latest.from

    // It fits from `high` on.
    invariant fits(self, bookings, Stay { ..latest, from: high })

    // It doesn't fit from any instant before `low`.
    invariant every from in soonest..low { not fits(self, bookings, Stay { ..latest, from }) }

    middle = low + (high - low) / 2
    if @has_room(bookings, Stay { ..latest, from: middle, until: high }) {
      high = middle
    } else {
      low = middle + 1
    }
  }

  Stay { ..latest, from: high }
}

// The site file may have changed since the place was booked, so it's checked again.
fn kept_place(site: Site, held: Booking, others: [Booking], rest: Stay) -> Booking? {
  capacity = try site.shelter_capacity.get(held.shelter)
  still_fits = holds_at_most(others, held.shelter, held.stay, capacity - held.stay.workers)
  if still_fits and has_a_minute(held, rest) { Booking { ..held, capacity } } else { none }
}

// Whether the booking has a place for the whole crew, for at least a minute of its break.
pub fn has_a_minute(booking: Booking, rest: Stay) -> Bool {
  booking.stay.workers >= rest.workers and booking.overlap_ms(rest) >= minute_ms
}

// How long this booking and that stay have in common. It's negative if there's a gap between them.
fn Booking.overlap_ms(self, stay: Stay) -> Int {
  min(@stay.until, stay.until) - max(@stay.from, stay.from)
}

// What a crew that wanted this stay is told of its booking.
pub fn Booking.place(self, wanted: Stay, break_ms: Millis) -> Place {
  Place {
    name: @shelter,
    wait_seconds: if @stay.from > wanted.from {
      (@stay.from - wanted.from).ceil_div(1_000)
    } else {
      none
    },
    minutes: @overlap_ms(Stay { ..wanted, from: break_ms }) / minute_ms,
  }
}

// ## Whether there's room

fn Stay.workers_at(self, time_ms: Int) -> Int {
  if @from <= time_ms < @until { @workers } else { 0 }
}

pub spec fn Booking.workers_in(self, shelter: Name, time_ms: Int) -> Int {
  if @shelter == shelter and @stay.from <= time_ms < @stay.until { @stay.workers } else { 0 }
}

pub spec fn occupancy(bookings: [Booking], shelter: Name, time_ms: Int) -> Int {
  bookings.sum(booking => booking.workers_in(shelter, time_ms))
}

// The whole crew fits at every instant of its break.
spec fn fits(shelter: Shelter, bookings: [Booking], stay: Stay) -> Bool {
  every time_ms in stay.from..stay.until {
    occupancy(bookings, shelter.name, time_ms) + stay.workers <= shelter.capacity
  }
}

// The same for a shelter's name, by its capacity in the site file.
pub spec fn has_room(site: Site, shelter: Name, bookings: [Booking], stay: Stay) -> Bool {
  site.shelter_capacity.get(shelter) is some(capacity) and every time_ms in stay.from..stay.until {
    occupancy(bookings, shelter, time_ms) + stay.workers <= capacity
  }
}

fn Shelter.has_room(self, bookings: [Booking], stay: Stay) -> Bool {
  claim result == fits(self, bookings, stay)

  holds_at_most(bookings, @name, stay, @capacity - stay.workers)
}

// Whether the bookings never put more than `limit` workers in the shelter during that stay.
pub fn holds_at_most(bookings: [Booking], shelter: Name, stay: Stay, limit: Int) -> Bool {
  claim result
    == every time_ms in stay.from..stay.until { occupancy(bookings, shelter, time_ms) <= limit }

  if stay.from >= stay.until { return true }

  // There's often room even if everyone came at once.
  here = bookings.filter(
    it => it.shelter == shelter and it.stay.from < stay.until and it.stay.until > stay.from
  )
  everyone = here.sum(it => i128(it.stay.workers))
  if everyone <= limit { return true }

  // A shelter only gets fuller when a crew arrives, so those are the instants to look at.
  arrivals = here.filter(it => it.stay.from > stay.from).map(it => it.stay.from) + [stay.from]
  for time_ms in arrivals {
    taken = here.sum(booking => booking.stay.workers_at(time_ms))
    prove taken == occupancy(bookings, shelter, time_ms)
    if taken > limit { return false }
  }

  prove every time_ms in arrivals { occupancy(bookings, shelter, time_ms) <= limit }

  prove every time_ms in stay.from..stay.until {
    occupancy(bookings, shelter, time_ms) <= limit
  } by {
    fullest_on_arrival(bookings, shelter, limit, stay.from, time_ms)
  }

  true
}

proof fn fullest_on_arrival(
  bookings: [Booking],
  shelter: Name,
  limit: Int,
  from: Int,
  time_ms: Int,
) {
  require from <= time_ms, occupancy(bookings, shelter, from) <= limit
  require every it in bookings {
    if it.shelter == shelter and from < it.stay.from <= time_ms and it.stay.from < it.stay.until {
      occupancy(bookings, shelter, it.stay.from) <= limit
    }
  }

  claim occupancy(bookings, shelter, time_ms) <= limit
  decreases time_ms - from

  if time_ms == from { return }
  fullest_on_arrival(bookings, shelter, limit, from, time_ms - 1)
}
