// The hours in which nobody may work, such as the summer's midday break.
import json { Json }
import time
import ./moving_hour { Minutes }
import ./units { Millis, Minute, minute_ms }

const day_minutes = 24 * 60
const leap_year = 2000
const calendar_cycle_days = 146_097  // The calendar repeats every 400 years.

data DayOfYear { month: time.Month, day: time.Day }
  where day <= time.days_in_month(leap_year, month), "must be a day of the year"

type ClockTime = time.TimeOfDay where it.second == 0 and it.ms == 0, "must be a whole minute"

// A stretch of no-work hours, on each day of a season. The hours may run past midnight, and the
// season past New Year. It includes both of its days.
data Stoppage {
  from: ClockTime,
  until: ClockTime,
  first_day: DayOfYear = DayOfYear { month: 1, day: 1 },
  last_day: DayOfYear = DayOfYear { month: 12, day: 31 },
} where from != until, "can't end at the time that it begins"

// `periods` is the site file's word for them.
pub type NoWorkHours { utc_offset_minutes: time.Offset, periods: List<Stoppage> }
pub NoWorkHours is Json

fn Stoppage.is_in_season(self, day_number: Int) -> Bool {
  date = time.Date.from_day_number(day_number.floor_mod(calendar_cycle_days))
  today = (date.month, date.day)
  first = (@first_day.month, @first_day.day)
  last = (@last_day.month, @last_day.day)
  if first <= last { first <= today and today <= last } else { first <= today or today <= last }
}

// Hours that run past midnight belong to the day on which they began.
fn Stoppage.covers(self, local: Minute) -> Bool {
  from = @from.hour * 60 + @from.minute
  length = (@until.hour * 60 + @until.minute - from).floor_mod(day_minutes)
  (local - from).floor_mod(day_minutes) < length
    and @is_in_season((local - from).floor_div(day_minutes))
}

// `time_ms` is in milliseconds since 1970.
pub fn NoWorkHours.covers(self, time_ms: Int) -> Bool {
  local = time_ms.floor_div(minute_ms) + @utc_offset_minutes
  @periods.any(stoppage => stoppage.covers(local))
}

// Whether a whole minute's work can begin at this time.
pub fn NoWorkHours.allows_minute(self, start_ms: Millis) -> Bool {
  claim result == every time_ms in start_ms..start_ms + minute_ms { not @covers(time_ms) }

  not @covers(start_ms) and not @covers(start_ms + minute_ms - 1)
}

// How many of the wanted minutes can be worked before no-work hours begin.
pub fn NoWorkHours.open_minutes(self, start: Moment, wanted: Minutes) -> Minutes {
  claim result <= wanted
  claim every time_ms in start.ms()..start.ms() + result * minute_ms { not @covers(time_ms) }
  claim every minutes in 0..result { @allows_minute(start.ms() + minutes * minute_ms) }
  claim result == wanted or not @allows_minute(start.ms() + result * minute_ms)

  for minutes in 0..wanted {
    if not @allows_minute(start.ms() + minutes * minute_ms) { return minutes }
  }

  wanted
}

pub proof fn fewer_wanted_never_opens_more(
  hours: NoWorkHours,
  now: Moment,
  fewer: Minutes,
  more: Minutes,
) {
  require fewer <= more

  claim hours.open_minutes(now, fewer) <= hours.open_minutes(now, more)
}
