// The saved data, and the changes that requests make to it.
import server/saved_state
import server/store
import ./activity { Report }
import ./exposure { Exposure }
import ./moving_hour { budget }
import ./planning
import ./protocol { Advice, Place, Refusal }
import ./sensors { SensorLog }
import ./shelters { Booking, Shelter, Stay }
import ./signing { Role }
import ./site { Location, Site }
import ./tables { Conditions }
import ./units { Millis, Minute, Name, Wbgt, minute_ms, minute_of }

// How far a request's time may be from the server's.
const max_clock_error = 60s

// Only names in the site file get rows, so the tables need no quotas.
pub type State {
  last_sent_at: store.Table<(Text, Text), Moment> = store.Table(),  // by role and name
  sensor_logs: store.Table<Text, SensorLog> = store.Table(),
  exposures: store.Table<Text, Exposure> = store.Table(),
  bookings: store.Table<Text, Booking> = store.Table(),  // by crew
}

pub State is store.Tables

pub const database = saved_state.Database<State>.new()

pub fn State.new() -> State { State {} }

pub State is saved_state.Stored {
  // This runs after every change, and nothing is saved if a rule is broken.
  fn rules(before: State, after: State, edit tx: saved_state.Tx) {
    is_kept = after.exposures.all_changes(before.exposures, (_, was, became) => {
      (became else Exposure()).keeps(was else Exposure(), tx.now)
    })

    keeps_exposure = tx.keeps_rule("exposure in the moving hour is never erased", is_kept)
    proved require keeps_exposure

    has_room = after.bookings.all_changes(before.bookings, (_, _, became) => {
      booking = became else return true
      shelters.holds_at_most(after.all_bookings(), booking.shelter, booking.stay, booking.capacity)
    })

    keeps_capacity = tx.keeps_rule("a shelter is never booked beyond its capacity", has_room)
    proved require keeps_capacity
  }
}

// Refuses a request that's stale, or older than one that its device has already had accepted. The
// latest may be repeated, since its reply may have been lost.
pub fn State.admit(edit self, role: Role, name: Name, sent_at: Moment, now: Moment) fails Refusal {
  spec latest = (old @last_sent_at).row((role.name, name)) else sent_at
  claim succeeds
    == (now - 60s <= sent_at <= now + 60s and (sent_at >= latest or latest > now + 60s))
  claim if succeeds { @last_sent_at.row((role.name, name)) == sent_at }
  claim @last_sent_at.differs_only_at(old @last_sent_at, (role.name, name))
  claim identical(self, State { ..old self, last_sent_at: @last_sent_at })

  if not (now - max_clock_error <= sent_at <= now + max_clock_error) {
    fail Refusal { error: :wrong_clock, detail: "the server's time is {now}" }
  }

  // A time far in the future was saved before the clock was set back. It mustn't lock a device out.
  if @last_sent_at.get((role.name, name)) is some(last)
      and sent_at < last <= now + max_clock_error {
    fail Refusal { error: :superseded, detail: "a later request has been answered" }
  }

  @last_sent_at.put((role.name, name), sent_at)
}

// ## Sensors

fn State.sensor_log(self, sensor: Name) -> SensorLog { @sensor_logs.get(sensor) else SensorLog() }

pub fn State.record_reading(edit self, sensor: Name, reading: Wbgt?, now: Moment) {
  var log = @sensor_log(sensor)
  log.record(minute_of(now), reading)
  @sensor_logs.put(sensor, log)
}

fn State.heat(self, site: Site, location: Location, minute: Minute) -> Wbgt {
  sensors.heat(location.sensors.map(sensor => @sensor_log(sensor)), minute, site.tables.fallback)
}

// ## Crews

// Adds a report to the crew's exposure, plans its next break, and books a shelter for it.
pub fn State.advise(edit self, site: Site, crew: Name, report: Report, now: Moment) -> Advice
    fails Refusal {
  minute = minute_of(now)
  location = activity.find_location(site, report.location)
  conditions = Conditions {
    wbgt: @heat(site, location, minute),
    workload: activity.find_workload(site, report.task),
    days_in_heat: report.days_in_heat,
  }

  // The work is counted from `sent_at`, so that's where the moving hour ends. A fast handheld may
  // name a minute that the sensors haven't reached.
  known = @exposures.get(crew) else Exposure()
  var exposure = report.weigh(known, site, (place, then) => @heat(site, place, min(then, minute)))
  hour = exposure.hour_before(report.sent_at)
  exposure.forget_old_work(now)
  @exposures.put(crew, exposure)

  plan = planning.plan(site, hour, conditions, now)

  // The crew counts its work from `sent_at`, so if the request was delayed, it stops sooner.
  work_ms = plan.work_minutes * minute_ms
  break_ms = now.ms() + work_ms
  stay = Stay {
    workers: report.workers,
    from: min(break_ms, max(report.sent_at.ms() + work_ms, now.ms())),
    until: break_ms + plan.rest_minutes * minute_ms,
  }

  booking = @rebook(site, location, crew, stay, break_ms)

  Advice {
    work_minutes: plan.work_minutes,
    rest_minutes: plan.rest_minutes,
    reason: plan.reason,
    shelter: booking.map(it => Place {
      name: it.shelter,
      minutes: (min(it.stay.until, stay.until) - break_ms) / minute_ms,
    }),
    wbgt: conditions.wbgt,
    failed_sensors: location.sensors.filter(
      sensor => @sensor_log(sensor).has_failed(minute, site.tables.fallback)
    ),
    exposure_percent: (100 * hour.sum()).ceil_div(budget),
  }
}

// ## Shelters

// How many workers are booked into a shelter at one instant.
spec fn State.occupancy(self, shelter: Name, time_ms: Int) -> Int {
  @bookings.entries().sum(entry => entry.1.workers_in(shelter, time_ms))
}

fn State.all_bookings(self) -> List<Booking> {
  claim every shelter: Name {
    every time_ms: Int {
      shelters.occupancy(result, shelter, time_ms) == @occupancy(shelter, time_ms)
    }
  }

  bookings = @bookings.all().values()
  prove identical(bookings, @bookings.entries().map(entry => entry.1))
  bookings
}

// Replaces the crew's booking. If nowhere has room for the whole break, it keeps a place that it
// already holds for its first minute, since it may be sitting there.
fn State.rebook(
  edit self,
  site: Site,
  location: Location,
  crew: Name,
  stay: Stay,
  break_ms: Millis,
) -> Booking? {
  claim @bookings.differs_only_at(old @bookings, crew) and @bookings.row(crew) == result
  claim identical(self, State { ..old self, bookings: @bookings })
  claim if result is some(booking) {
    site.shelter_capacity.get(booking.shelter) == booking.capacity
      and every time_ms in booking.stay.from..booking.stay.until {
        @occupancy(booking.shelter, time_ms) <= booking.capacity
      }
  }

  held = @bookings.get(crew)
  @bookings.remove(crew)
  if stay.until == break_ms { return none }

  others = @all_bookings()
  first_minute = Stay { ..stay, until: break_ms + minute_ms }
  booking = match shelters.nearest_with_room(site.shelters_near(location), others, stay) {
    some(shelter) => Booking { shelter: shelter.name, stay, capacity: shelter.capacity }
    none => try kept_place(site, try held, others, first_minute)
  }

  @bookings.put(crew, booking)
  booking
}

// The site file may have changed since the place was booked, so it's checked again.
fn kept_place(site: Site, held: Booking, others: [Booking], needed: Stay) -> Booking? {
  capacity = try site.shelter_capacity.get(held.shelter)
  has_room = shelters.holds_at_most(others, held.shelter, held.stay, capacity - held.stay.workers)
  if has_room and held.covers(needed) { Booking { ..held, capacity } } else { none }
}
