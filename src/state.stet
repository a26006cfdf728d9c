// The saved data, and the changes that requests make to it.
part harder, recalling

import net
import server/saved_state
import server/store
import ./activity { Report }
import ./exposure { Exposure }
import ./moving_hour { Minutes }
import ./planning { Plan, RestMinutes }
import ./protocol { Advice, Place, Recall, RecallList, RecalledCrew, Refusal, Skip }
import ./recalls { Period, Recalled }
import ./sensors { Part, Reading, SensorLog }
import ./shelters { Booking, Stay, has_a_minute, is_after_short_wait, planned_stay }
import ./signing { Mac, Role }
import ./site { Location, Site }
import ./tables { Conditions }
import ./units { Millis, Name, Wbgt, minute_ms }

// How far a request's time may be from the server's.
const max_clock_error = 60s

// How many of a device's requests may share a `sent_at`. That's over one a second, even if its
// clock only counts minutes.
const max_ties = 64

// How many crews an officer is told of at once, which keeps the reply within one packet.
const max_listed_crews = 8

// Only names in the site file get rows, so the tables need no quotas.
pub type State {
  last_sent_at: store.Table<(Text, Text), Moment> = store.Table(),  // by role and name
  last_macs: store.Table<(Text, Text), List<Mac>> = store.Table(),  // of the requests sent then
  sensor_logs: store.Table<Text, SensorLog> = store.Table(),
  exposures: store.Table<Text, Exposure> = store.Table(),
  bookings: store.Table<Text, Booking> = store.Table(),  // by crew
  last_advice: store.Table<Text, Advice> = store.Table(),
  periods: store.Table<Text, Period, store.InMemory, PeriodIndexes> = store.Table(),  // by crew
  addresses: store.Table<Text, net.Peer, store.Unsaved> = store.Table(),              // by crew
  ballast: store.Table<Text, List<u8>> = store.Table(),
}

pub State is store.Tables

pub const database = saved_state.Database<State>.new()

pub fn State.new() -> State { State {} }

pub State is saved_state.Stored {
  // This runs after every change, and nothing is saved if a rule is broken.
  fn rules(before: State, after: State, edit tx: saved_state.Tx) {
    is_kept = after.exposures.all_changes(before.exposures, (_, was, became) => {
      (became else Exposure()).keeps(was else Exposure(), tx.now)
    })

    keeps_exposure = tx.keeps_rule("exposure in the moving hour is never erased", is_kept)
    proved require keeps_exposure

    has_room = after.bookings.all_changes(before.bookings, (_, _, became) => {
      booking = became else return true
      shelters.holds_at_most(after.all_bookings(), booking.shelter, booking.stay, booking.capacity)
    })

    keeps_capacity = tx.keeps_rule("a shelter is never booked beyond its capacity", has_room)
    proved require keeps_capacity
  }
}

pub type Admission = fresh | repeat

// Refuses a request that's stale, or older than one that its device has already had accepted. The
// latest may be repeated, since its reply may have been lost, but it mustn't be acted on again.
pub fn State.admit(
  edit self,
  role: Role,
  name: Name,
  mac: Mac,
  sent_at: Moment,
  now: Moment,
) -> Admission fails Refusal {
  spec latest = (old @last_sent_at).row((role.name, name)) else sent_at
  spec tied = (old self).accepted_at(role, name, sent_at)
  claim succeeds
    == (now - 60s <= sent_at <= now + 60s
      and (sent_at >= latest or latest > now + 60s)
      and (tied.last() == mac or (not tied.has(mac) and tied.size < 64)))

  // A request is only fresh once, and nothing else changes anything.
  claim if succeeds { (result is :fresh) == not tied.has(mac) }
  claim if succeeds and result is :fresh {
    @last_sent_at.row((role.name, name)) == sent_at
      and @accepted_at(role, name, sent_at) == tied + [mac]
  } else {
    identical(self, old self)
  }

  claim @last_sent_at.differs_only_at(old @last_sent_at, (role.name, name))
    and @last_macs.differs_only_at(old @last_macs, (role.name, name))
  claim identical(self, State { ..old self, last_sent_at: @last_sent_at, last_macs: @last_macs })

  if not (now - max_clock_error <= sent_at <= now + max_clock_error) {
    fail Refusal { error: :wrong_clock, detail: "the server's time is {now}" }
  }

  macs = @accepted_at(role, name, sent_at)
  if macs.last() == mac { return :repeat }

  // A time far in the future was saved before the clock was set back. It mustn't lock a device out.
  last = @last_sent_at.get((role.name, name)) else sent_at
  if sent_at < last <= now + max_clock_error or macs.has(mac) {
    fail Refusal { error: :superseded, detail: "a later request has been answered" }
  }

  if macs.size >= max_ties {
    fail Refusal { error: :superseded, detail: "too many requests have that sent_at" }
  }

  @last_sent_at.put((role.name, name), sent_at)
  @last_macs.put((role.name, name), macs + [mac])
  :fresh
}

// The device's accepted requests that were sent at this time, in order, if it's the latest time.
fn State.accepted_at(self, role: Role, name: Name, sent_at: Moment) -> List<Mac> {
  if @last_sent_at.get((role.name, name)) != sent_at { return [] }
  @last_macs.get((role.name, name)) else []
}

// Makes this change larger than any reading with its recalls, so that it's only saved if one could
// be. A sensor's rows take under 8 KB, and a recalled period under 1,200 bytes.
pub fn State.add_ballast(edit self, new_id: Str) {
  @ballast.insert(new_id, List.filled(8_192 + 1_200 * @periods.size(), u8(1)))
}

pub fn State.drop_ballast(edit self) {
  for id in @ballast.all().keys() { @ballast.remove(id) }
}

// ## Sensors

fn State.sensor_log(self, sensor: Name) -> SensorLog { @sensor_logs.get(sensor) else SensorLog() }

pub fn State.was_too_hot(self, sensor: Name) -> Bool { @sensor_log(sensor).was_too_hot }

pub fn State.record_reading(edit self, sensor: Name, reading: Reading, now: Moment) {
  // It counts at once.
  claim if reading.wbgt() is some(wbgt) {
    @sensor_log(sensor).last_reading(now) is some(last) and last >= wbgt
  }

  claim if reading.is_fault() {
    every fallback: tables.Fallback { not @sensor_log(sensor).is_trusted(now, fallback) }
  }

  // Whatever the clock has done, it's the sensor's last word, and a fault keeps its last reading.
  claim if reading.is_fault() { @sensor_log(sensor).ends_in_fault() }
  claim match reading.wbgt() {
    some(wbgt) => @sensor_log(sensor).last_read_at_least(wbgt)
    none => every wbgt: Wbgt {
      if (old self).sensor_log(sensor).last_read_at_least(wbgt) {
        @sensor_log(sensor).last_read_at_least(wbgt)
      }
    }
  }

  // If no more is heard, trust ends just when the silence is longer than the tables allow.
  claim every fallback: tables.Fallback {
    every later: Moment {
      if later >= now {
        @sensor_log(sensor).is_trusted(later, fallback)
          == (@sensor_log(sensor).is_trusted(now, fallback)
            and later.ms() - now.ms() <= fallback.max_age_minutes * minute_ms)
      }
    }
  }

  // It changes nothing but that sensor's log.
  claim @sensor_logs.differs_only_at(old @sensor_logs, sensor)
  claim identical(self, State { ..old self, sensor_logs: @sensor_logs })

  var log = @sensor_log(sensor)
  log.record(now, reading)
  @sensor_logs.put(sensor, log)
}

pub fn State.has_unnoted_set_back(self, site: Site, now: Moment) -> Bool {
  site.sensors.any(sensor => @sensor_log(sensor).has_unnoted_set_back(now))
}

// Saves which sensors have failed because the clock was set back, for work that's reported later.
pub fn State.note_set_back(edit self, site: Site, now: Moment) {
  claim identical(self, State { ..old self, sensor_logs: @sensor_logs })

  for sensor in site.sensors {
    var log = @sensor_log(sensor)
    if not log.has_unnoted_set_back(now) { continue }
    log.note_set_back(now)
    @sensor_logs.put(sensor, log)
  }
}

// How hot a location is now.
fn State.heat(self, site: Site, location: Location, now: Moment) -> Wbgt {
  spec fallback = site.tables.fallback
  claim every sensor in location.sensors {
    log = @sensor_log(sensor)
    (log.is_trusted(now, fallback) or result >= fallback.wbgt)
      and if log.last_wbgt() is some(last) { result >= last }
  }

  claim any sensor in location.sensors { @sensor_log(sensor).reaches(result, now, fallback) }

  sensors.heat(location.sensors.map(sensor => @sensor_log(sensor)), now, site.tables.fallback)
}

// The heat that work at a location counts at, which is the most that any of its sensors gives.
fn State.heat_during(self, site: Site, location: Location, work: Part, now: Moment) -> Wbgt {
  claim every sensor in location.sensors {
    result >= @sensor_log(sensor).heat_during(work, now, site.tables.fallback)
  }

  claim any sensor in location.sensors {
    result == @sensor_log(sensor).heat_during(work, now, site.tables.fallback)
  }

  heats =
    location.sensors.map(sensor => @sensor_log(sensor).heat_during(work, now, site.tables.fallback))
  heats.max() else panic("a location has a sensor")
}

fn State.failed_sensors(self, site: Site, location: Location, now: Moment) -> List<Name> {
  // A sensor there is named if its last word was a fault, however long ago.
  claim every sensor in location.sensors {
    if @sensor_log(sensor).ends_in_fault() { result.has(sensor) }
  }

  location.sensors.filter(sensor => @sensor_log(sensor).has_failed(now, site.tables.fallback))
}

// ## Crews

fn State.exposure(self, crew: Name) -> Exposure { @exposures.get(crew) else Exposure() }

// Whether the exposure has all of the report's work, weighted by these sensors' readings.
spec fn State.weighs_into(
  self,
  exposure: Exposure,
  site: Site,
  report: Report,
  now: Moment,
) -> Bool {
  report.is_recorded_in(exposure, site, (place, work) => @heat_during(site, place, work, now))
}

// The crew's exposure once the report has been added.
fn State.exposure_after(self, site: Site, crew: Name, report: Report, now: Moment) -> Exposure
    fails Refusal {
  claim if report.has_known_work(site) { succeeds }
  claim if succeeds {
    result.keeps(@exposure(crew), now) and @weighs_into(result, site, report, now)
  }

  claim every other: Exposure {
    if other.keeps(@exposure(crew), now) and @weighs_into(other, site, report, now) {
      succeeds and other.includes_all(result)
    }
  }

  var known = @exposure(crew)
  known.forget_old_work(now)
  report.weigh(known, site, (place, work) => @heat_during(site, place, work, now))
}

// Adds a report to the crew's exposure, plans its next break, and books a shelter for it.
pub fn State.advise(edit self, site: Site, crew: Name, report: Report, now: Moment) -> Advice
    fails Refusal {
  // It's refused only for a place or a task that the site doesn't have, and then nothing changes.
  claim succeeds
    == (site.locations.has(report.location)
      and site.tasks.has(report.task)
      and (old self).exposure_after(site, crew, report, now) returns _)
  claim if site.locations.has(report.location)
      and site.tasks.has(report.task)
      and report.has_known_work(site) {
    succeeds
  }

  claim if fails { identical(self, old self) }

  // It changes nothing but that crew's rows, and its advice is saved for a repeat of the report.
  claim if succeeds { @last_advice.row(crew) == result }
  claim @exposures.differs_only_at(old @exposures, crew)
    and @bookings.differs_only_at(old @bookings, crew)
    and @last_advice.differs_only_at(old @last_advice, crew)
  claim identical(self, State {
    ..old self,
    exposures: @exposures,
    bookings: @bookings,
    last_advice: @last_advice,
  })

  // The reply has the plan for the heat there and the exposure that's saved, by the server's clock.
  claim if succeeds {
    location = site.locations[report.location]
    conditions = Conditions {
      wbgt: result.wbgt,
      workload: site.tasks[report.task],
      days_in_heat: report.days_in_heat,
    }

    identical(@exposure(crew), (old self).exposure_after(site, crew, report, now))
      and result.wbgt == (old self).heat(site, location, now)
      and planning.plan(site, @exposure(crew).hour_before(report.sent_at), conditions, now)
        == Plan {
          work_minutes: result.work_minutes,
          rest_minutes: result.rest_minutes,
          reason: result.reason,
        }
  }

  // No instant of the work is in no-work hours.
  claim if succeeds {
    every time_ms in now.ms()..now.ms() + result.work_minutes * minute_ms {
      not site.no_work_hours.covers(time_ms)
    }
  }

  // If a sensor there has failed, the work is no longer than the fallback allows.
  claim if succeeds {
    fallback = site.tables.fallback
    every sensor in site.locations[report.location].sensors {
      (old self).sensor_log(sensor).is_trusted(now, fallback)
        or result.work_minutes <= site.tables.allowance(Conditions {
          wbgt: fallback.wbgt,
          workload: site.tasks[report.task],
          days_in_heat: report.days_in_heat,
        })
    }
  }

  // Whatever the clock has done, the heat allows for the last word of each sensor there.
  claim if succeeds {
    every sensor in site.locations[report.location].sensors {
      log = (old self).sensor_log(sensor)
      (not log.ends_in_fault() or result.wbgt >= site.tables.fallback.wbgt) and every wbgt: Wbgt {
        if log.last_read_at_least(wbgt) { result.wbgt >= wbgt }
      }
    }
  }

  // A sensor there whose last word was a fault is named.
  claim if succeeds {
    every sensor in site.locations[report.location].sensors {
      if (old self).sensor_log(sensor).ends_in_fault() { result.failed_sensors.has(sensor) }
    }
  }

  // A place is saved for the whole crew, from and for as long as the reply says, and isn't
  // overfilled. A crew that waits as it's told is never early, and less than a second late.
  claim if succeeds and result.shelter is some(place) {
    stay = planned_stay(report, now, result.work_minutes, result.rest_minutes)
    break_ms = now.ms() + result.work_minutes * minute_ms
    1 <= place.minutes <= result.rest_minutes
      and @bookings.row(crew) is some(booking)
      and booking.shelter == place.name
      and booking.stay.workers >= report.workers
      and place.minutes
        == (min(booking.stay.until, stay.until) - max(booking.stay.from, break_ms)) / minute_ms
      and match place.wait_seconds {
        none => booking.stay.from <= stay.from
        some(wait) => wait > 0 and 0 <= stay.from + 1_000 * wait - booking.stay.from < 1_000
      }
      and site.shelter_capacity.get(place.name) is some(capacity)
      and every time_ms in booking.stay.from..booking.stay.until {
        @occupancy(place.name, time_ms) <= capacity
      }
  }

  // It holds just its break in a shelter within reach, or else what it held before, or nothing.
  claim if succeeds {
    stay = planned_stay(report, now, result.work_minutes, result.rest_minutes)
    match @bookings.row(crew) {
      none => result.shelter is none
      some(booking) => result.shelter is not none
        and ((site.locations[report.location].metres_to_shelter.has(booking.shelter)
            and is_after_short_wait(booking.stay, stay))
          or (old self).holds(crew, booking))
    }
  }

  // If a shelter within reach has room from at most 60 seconds into the break until its end, for a
  // minute or more, the crew's is no farther. If that's the one, its place begins no later.
  claim if succeeds and result.rest_minutes > 0 {
    walks = site.locations[report.location].metres_to_shelter
    stay = planned_stay(report, now, result.work_minutes, result.rest_minutes)
    every name, walk in walks {
      every from in stay.from..=min(stay.from + 60_000, stay.until - minute_ms) {
        if (old self).has_room(site, name, crew, Stay { ..stay, from }) {
          @bookings.row(crew) is some(booking)
            and is_after_short_wait(booking.stay, stay)
            and walks.get(booking.shelter) is some(chosen)
            and chosen <= walk
            and (booking.shelter != name or booking.stay.from <= from)
        }
      }
    }
  }

  // Asking again never leaves a crew with nowhere, if it held a place for a minute of this break.
  claim if succeeds and (old @bookings).row(crew) is some(held) {
    break_ms = now.ms() + result.work_minutes * minute_ms
    until = break_ms + result.rest_minutes * minute_ms
    if held.stay.workers >= report.workers
        and min(held.stay.until, until) - max(held.stay.from, break_ms) >= minute_ms
        and (old self).has_room(site, held.shelter, crew, held.stay) {
      result.shelter is not none
    }
  }

  location = activity.find_location(site, report.location)
  conditions = Conditions {
    wbgt: @heat(site, location, now),
    workload: activity.find_workload(site, report.task),
    days_in_heat: report.days_in_heat,
  }

  // The work is counted from `sent_at`, so that's where the moving hour ends.
  exposure = @exposure_after(site, crew, report, now)
  hour = exposure.hour_before(report.sent_at)
  @exposures.put(crew, exposure)

  plan = planning.plan(site, hour, conditions, now)
  proof if conditions.wbgt >= site.tables.fallback.wbgt {
    tables.harder_is_allowed_no_more(
      site.tables,
      Conditions { ..conditions, wbgt: site.tables.fallback.wbgt },
      conditions,
    )
  }

  stay = planned_stay(report, now, plan.work_minutes, plan.rest_minutes)
  break_ms = now.ms() + plan.work_minutes * minute_ms
  booking = @rebook(site, location, crew, stay, break_ms)

  advice = Advice {
    work_minutes: plan.work_minutes,
    rest_minutes: plan.rest_minutes,
    reason: plan.reason,
    shelter: booking.map(it => it.place(stay, break_ms)),
    wbgt: conditions.wbgt,
    failed_sensors: @failed_sensors(site, location, now),
    exposure_percent: moving_hour.percent_used(hour),
  }

  @last_advice.put(crew, advice)
  advice
}

// The crew may act on the reply to any copy of its report, so they all have to be the same.
pub fn State.repeat_advice(self, crew: Name) -> Advice {
  claim @last_advice.row(crew) == result

  @last_advice.get(crew) else panic("a report is saved along with its advice")
}

// ## Shelters

// How many workers are booked into a shelter at one instant.
spec fn State.occupancy(self, shelter: Name, time_ms: Int) -> Int {
  @bookings.entries().sum(entry => entry.1.workers_in(shelter, time_ms))
}

// Whether the other crews' bookings leave room in a shelter for all of this stay.
spec fn State.has_room(self, site: Site, shelter: Name, crew: Name, stay: Stay) -> Bool {
  site.shelter_capacity.get(shelter) is some(capacity) and every time_ms in stay.from..stay.until {
    own = if @bookings.row(crew) is some(it) { it.workers_in(shelter, time_ms) } else { 0 }
    @occupancy(shelter, time_ms) - own + stay.workers <= capacity
  }
}

spec fn State.holds(self, crew: Name, booking: Booking) -> Bool {
  @bookings.row(crew) is some(held)
    and held.shelter == booking.shelter
    and held.stay == booking.stay
}

fn State.all_bookings(self) -> List<Booking> {
  claim every shelter: Name {
    every time_ms: Int {
      shelters.occupancy(result, shelter, time_ms) == @occupancy(shelter, time_ms)
    }
  }

  @bookings.all().values()
}

// Replaces the crew's booking with the one that shelters.stet chooses, if it has a break due.
fn State.rebook(
  edit self,
  site: Site,
  location: Location,
  crew: Name,
  stay: Stay,
  break_ms: Millis,
) -> Booking? {
  proved require stay.from <= break_ms
  proved require stay.until == break_ms or stay.until >= break_ms + minute_ms

  claim @bookings.differs_only_at(old @bookings, crew) and @bookings.row(crew) == result
  claim identical(self, State { ..old self, bookings: @bookings })
  claim if result is some(booking) {
    site.shelter_capacity.get(booking.shelter) == booking.capacity
      and every time_ms in booking.stay.from..booking.stay.until {
        @occupancy(booking.shelter, time_ms) <= booking.capacity
      }
  }

  claim if result is some(booking) { has_a_minute(booking, Stay { ..stay, from: break_ms }) }
  claim if result is some(booking) {
    (location.metres_to_shelter.has(booking.shelter) and is_after_short_wait(booking.stay, stay))
      or (old self).holds(crew, booking)
  }

  claim every name, walk in location.metres_to_shelter {
    every from in stay.from..=min(stay.from + 60_000, stay.until - minute_ms) {
      if stay.until > break_ms and (old self).has_room(site, name, crew, Stay { ..stay, from }) {
        result is some(booking)
          and is_after_short_wait(booking.stay, stay)
          and location.metres_to_shelter.get(booking.shelter) is some(chosen)
          and chosen <= walk
          and (booking.shelter != name or booking.stay.from <= from)
      }
    }
  }

  claim if (old @bookings).row(crew) is some(before)
      and has_a_minute(before, Stay { ..stay, from: break_ms })
      and (old self).has_room(site, before.shelter, crew, before.stay) {
    result is not none
  }

  held = @bookings.get(crew)
  @bookings.remove(crew)
  if stay.until == break_ms { return none }

  others = @all_bookings()
  prove every name: Name {
    every wanted: Stay {
      (old self).has_room(site, name, crew, wanted) == shelters.has_room(site, name, others, wanted)
    }
  }

  booking = try shelters.choose(site, location, others, held, stay, break_ms)
  @bookings.put(crew, booking)
  booking
}
