// Plans a crew's next working period, and the break that follows it.
import ./moving_hour { Hour, Minutes, advanced, fits, strain_of }
import ./no_work
import ./site { Site }
import ./tables { Conditions }
import ./units { minute_ms }

// Only no-work hours that run on for a day or more can make a break longer than this.
const max_rest_minutes = 24 * 60

pub type RestMinutes = Int where 0 <= it <= max_rest_minutes

// Why the crew has to stop.
pub type Reason = no_work_hours | too_hot | exposure | no_break_due

pub data Plan { work_minutes: Minutes, rest_minutes: RestMinutes, reason: Reason }

pub fn plan(site: Site, hour: Hour, conditions: Conditions, now: Moment) -> Plan {
  spec allowed = site.tables.allowance(conditions)
  spec worked = result.work_minutes
  spec stop = now.ms() + worked * minute_ms

  // The work keeps to the table, the moving hour and the no-work hours.
  claim worked <= allowed
  claim every worked_ms in 0..=worked * minute_ms {
    if worked > 0 { fits(hour, strain_of(allowed), worked_ms) }
  } by {
    moving_hour.fits_throughout(hour, strain_of(allowed), worked, worked_ms)
  }

  claim every time_ms in now.ms()..stop { not site.no_work_hours.covers(time_ms) }

  // It's only cut short for one of those.
  claim worked == site.no_work_hours.open_minutes(now, moving_hour.work_minutes(hour, allowed))

  // The rest is long enough for the work that came before it, and doesn't end in no-work hours.
  claim result.rest_minutes
    >= moving_hour.rest_minutes(advanced(hour, strain_of(allowed), worked), allowed)
  claim result.rest_minutes == max_rest_minutes
    or site.no_work_hours.allows_minute(stop + result.rest_minutes * minute_ms)

  allowance = site.tables.allowance(conditions)
  work_minutes = site.no_work_hours.open_minutes(now, moving_hour.work_minutes(hour, allowance))
  stop_ms = now.ms() + work_minutes * minute_ms

  // If it's too hot to work at all, no rest is long enough, so the crew sits out the whole hour.
  var rest_minutes: RestMinutes = if allowance == 0 {
    60
  } else {
    moving_hour.rest_minutes(advanced(hour, strain_of(allowance), work_minutes), allowance)
  }

  while rest_minutes < max_rest_minutes
      and not site.no_work_hours.allows_minute(stop_ms + rest_minutes * minute_ms) {
    rest_minutes += 1
  }

  reason: Reason = if not site.no_work_hours.allows_minute(stop_ms) {
    :no_work_hours
  } else if allowance == 0 {
    :too_hot
  } else if rest_minutes > 0 {
    :exposure
  } else {
    :no_break_due
  }

  Plan { work_minutes, rest_minutes, reason }
}

// Hotter conditions, heavier work, newer workers or a harder hour never give a longer period.
pub proof fn harder_never_gets_longer(
  site: Site,
  easier_hour: Hour,
  easier: Conditions,
  harder_hour: Hour,
  harder: Conditions,
  now: Moment,
) {
  require harder.is_no_easier_than(easier), moving_hour.is_no_easier(harder_hour, easier_hour)

  claim plan(site, harder_hour, harder, now).work_minutes
    <= plan(site, easier_hour, easier, now).work_minutes

  // The tables allow no more minutes.
  tables.harder_is_allowed_no_more(site.tables, easier, harder)

  // So no more fit in the moving hour.
  moving_hour.harder_never_works_longer(
    easier_hour,
    site.tables.allowance(easier),
    harder_hour,
    site.tables.allowance(harder),
  )

  // No-work hours stop both periods at the same time.
  no_work.fewer_wanted_never_opens_more(
    site.no_work_hours,
    now,
    moving_hour.work_minutes(harder_hour, site.tables.allowance(harder)),
    moving_hour.work_minutes(easier_hour, site.tables.allowance(easier)),
  )
}
