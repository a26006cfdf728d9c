// Works out the advice for a crew's report, from its exposure and the heat.
part of state

fn State.exposure(self, crew: Name) -> Exposure { @exposures.get(crew) else Exposure() }

// Whether the exposure has all of the report's work, weighted by these sensors' readings.
spec fn State.weighs_into(
  self,
  exposure: Exposure,
  site: Site,
  report: Report,
  now: Moment,
) -> Bool {
  report.is_recorded_in(exposure, site, (place, work) => @heat_during(site, place, work, now))
}

// The crew's exposure once the report has been added.
fn State.exposure_after(self, site: Site, crew: Name, report: Report, now: Moment) -> Exposure
    fails Refusal {
  claim if report.has_known_work(site) { succeeds }
  claim if succeeds {
    result.keeps(@exposure(crew), now) and @weighs_into(result, site, report, now)
  }

  claim every other: Exposure {
    if other.keeps(@exposure(crew), now) and @weighs_into(other, site, report, now) {
      succeeds and other.includes_all(result)
    }
  }

  var known = @exposure(crew)
  known.forget_old_work(now)
  report.weigh(known, site, (place, work) => @heat_during(site, place, work, now))
}

// Adds a report to the crew's exposure, plans its next break, and books a shelter for it.
pub fn State.advise(edit self, site: Site, crew: Name, report: Report, now: Moment) -> Advice
    fails Refusal {
  // It's refused only for a place or a task that the site doesn't have, and then nothing changes.
  claim succeeds
    == (site.locations.has(report.location)
      and site.tasks.has(report.task)
      and (old self).exposure_after(site, crew, report, now) returns _)
  claim if site.locations.has(report.location)
      and site.tasks.has(report.task)
      and report.has_known_work(site) {
    succeeds
  }

  claim if fails { identical(self, old self) }

  // It changes nothing but that crew's rows, and its advice is saved for a repeat of the report.
  claim if succeeds { @last_advice.row(crew) == result }
  claim @exposures.differs_only_at(old @exposures, crew)
    and @bookings.differs_only_at(old @bookings, crew)
    and @last_advice.differs_only_at(old @last_advice, crew)
  claim identical(self, State {
    ..old self,
    exposures: @exposures,
    bookings: @bookings,
    last_advice: @last_advice,
  })

  // The reply has the plan for the heat there and the exposure that's saved, by the server's clock.
  claim if succeeds {
    location = site.locations[report.location]
    conditions = Conditions {
      wbgt: result.wbgt,
      workload: site.tasks[report.task],
      days_in_heat: report.days_in_heat,
    }

    identical(@exposure(crew), (old self).exposure_after(site, crew, report, now))
      and result.wbgt == (old self).heat(site, location, now)
      and planning.plan(site, @exposure(crew).hour_before(report.sent_at), conditions, now)
        == Plan {
          work_minutes: result.work_minutes,
          rest_minutes: result.rest_minutes,
          reason: result.reason,
        }
  }

  // No instant of the work is in no-work hours.
  claim if succeeds {
    every time_ms in now.ms()..now.ms() + result.work_minutes * minute_ms {
      not site.no_work_hours.covers(time_ms)
    }
  }

  // If a sensor there has failed, the work is no longer than the fallback allows.
  claim if succeeds {
    fallback = site.tables.fallback
    every sensor in site.locations[report.location].sensors {
      (old self).sensor_log(sensor).is_trusted(now, fallback)
        or result.work_minutes <= site.tables.allowance(Conditions {
          wbgt: fallback.wbgt,
          workload: site.tasks[report.task],
          days_in_heat: report.days_in_heat,
        })
    }
  }

  // Whatever the clock has done, the heat allows for the last word of each sensor there.
  claim if succeeds {
    every sensor in site.locations[report.location].sensors {
      log = (old self).sensor_log(sensor)
      (not log.ends_in_fault() or result.wbgt >= site.tables.fallback.wbgt) and every wbgt: Wbgt {
        if log.last_read_at_least(wbgt) { result.wbgt >= wbgt }
      }
    }
  }

  // A sensor there whose last word was a fault is named.
  claim if succeeds {
    every sensor in site.locations[report.location].sensors {
      if (old self).sensor_log(sensor).ends_in_fault() { result.failed_sensors.has(sensor) }
    }
  }

  // A place is saved for the whole crew, from and for as long as the reply says, and isn't
  // overfilled. A crew that waits as it's told is never early, and less than a second late.
  claim if succeeds and result.shelter is some(place) {
    stay = planned_stay(report, now, result.work_minutes, result.rest_minutes)
    break_ms = now.ms() + result.work_minutes * minute_ms
    1 <= place.minutes <= result.rest_minutes
      and @bookings.row(crew) is some(booking)
      and booking.shelter == place.name
      and booking.stay.workers >= report.workers
      and place.minutes
        == (min(booking.stay.until, stay.until) - max(booking.stay.from, break_ms)) / minute_ms
      and match place.wait_seconds {
        none => booking.stay.from <= stay.from
        some(wait) => wait > 0 and 0 <= stay.from + 1_000 * wait - booking.stay.from < 1_000
      }
      and site.shelter_capacity.get(place.name) is some(capacity)
      and every time_ms in booking.stay.from..booking.stay.until {
        @occupancy(place.name, time_ms) <= capacity
      }
  }

  // It holds just its break in a shelter within reach, or else what it held before, or nothing.
  claim if succeeds {
    stay = planned_stay(report, now, result.work_minutes, result.rest_minutes)
    match @bookings.row(crew) {
      none => result.shelter is none
      some(booking) => result.shelter is not none
        and ((site.locations[report.location].metres_to_shelter.has(booking.shelter)
            and is_after_short_wait(booking.stay, stay))
          or (old self).holds(crew, booking))
    }
  }

  // If a shelter within reach has room from at most 60 seconds into the break until its end, for a
  // minute or more, the crew's is no farther. If that's the one, its place begins no later.
  claim if succeeds and result.rest_minutes > 0 {
    walks = site.locations[report.location].metres_to_shelter
    stay = planned_stay(report, now, result.work_minutes, result.rest_minutes)
    every name, walk in walks {
      every from in stay.from..=min(stay.from + 60_000, stay.until - minute_ms) {
        if (old self).has_room(site, name, crew, Stay { ..stay, from }) {
          @bookings.row(crew) is some(booking)
            and is_after_short_wait(booking.stay, stay)
            and walks.get(booking.shelter) is some(chosen)
            and chosen <= walk
            and (booking.shelter != name or booking.stay.from <= from)
        }
      }
    }
  }

  // Asking again never leaves a crew with nowhere, if it held a place for a minute of this break.
  claim if succeeds and (old @bookings).row(crew) is some(held) {
    break_ms = now.ms() + result.work_minutes * minute_ms
    until = break_ms + result.rest_minutes * minute_ms
    if held.stay.workers >= report.workers
        and min(held.stay.until, until) - max(held.stay.from, break_ms) >= minute_ms
        and (old self).has_room(site, held.shelter, crew, held.stay) {
      result.shelter is not none
    }
  }

  location = activity.find_location(site, report.location)
  conditions = Conditions {
    wbgt: @heat(site, location, now),
    workload: activity.find_workload(site, report.task),
    days_in_heat: report.days_in_heat,
  }

  // The work is counted from `sent_at`, so that's where the moving hour ends.
  exposure = @exposure_after(site, crew, report, now)
  hour = exposure.hour_before(report.sent_at)
  @exposures.put(crew, exposure)

  plan = planning.plan(site, hour, conditions, now)
  proof if conditions.wbgt >= site.tables.fallback.wbgt {
    tables.harder_is_allowed_no_more(
      site.tables,
      Conditions { ..conditions, wbgt: site.tables.fallback.wbgt },
      conditions,
    )
  }

  stay = planned_stay(report, now, plan.work_minutes, plan.rest_minutes)
  break_ms = now.ms() + plan.work_minutes * minute_ms
  booking = @rebook(site, location, crew, stay, break_ms)

  advice = Advice {
    work_minutes: plan.work_minutes,
    rest_minutes: plan.rest_minutes,
    reason: plan.reason,
    shelter: booking.map(it => it.place(stay, break_ms)),
    wbgt: conditions.wbgt,
    failed_sensors: @failed_sensors(site, location, now),
    exposure_percent: moving_hour.percent_used(hour),
  }

  @last_advice.put(crew, advice)
  advice
}

// The crew may act on the reply to any copy of its report, so they all have to be the same.
pub fn State.repeat_advice(self, crew: Name) -> Advice {
  claim @last_advice.row(crew) == result

  @last_advice.get(crew) else panic("a report is saved along with its advice")
}
