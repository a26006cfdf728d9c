// The names and quantities that every module shares.

// The name of something in the site file, such as a sensor or a crew.
pub type Name = Text where is_name(it), "must be 1 to 32 lower-case letters, digits or hyphens"

fn is_name(text: Str) -> Bool {
  1 <= text.size <= 32 and text.bytes.all(c => c is 'a'..='z' | '0'..='9' | '-')
}

// A wet-bulb globe temperature in °C, which allows for humidity, sun and wind.
pub type Wbgt = Decimal(1)

pub const max_wbgt: Wbgt = Wbgt.units(Int.max_value())

// The size of a crew.
pub type Workers = Int where it >= 1

// A minute on the clock, counted from the start of 1970 in UTC.
pub type Minute = Int

// Milliseconds since 1970, with room for any Moment and long after it.
pub type Millis = Int where -(1 << 60) <= it <= 1 << 60

pub const minute_ms = 60_000
pub const hour_ms = 60 * minute_ms

// Milliseconds since a minute on the clock began.
pub type MsOfMinute = Int where 0 <= it < minute_ms

// Part of one minute on the clock, from its first millisecond to its last.
pub data PartOfMinute { minute: Minute, first_ms: MsOfMinute, last_ms: MsOfMinute }

pub spec fn PartOfMinute.has(self, time_ms: Int) -> Bool {
  time_ms.floor_div(minute_ms) == @minute and @first_ms <= time_ms.floor_mod(minute_ms) <= @last_ms
}

// How far a request's time may be from the server's.
pub const max_clock_error = 60s

// So a report can name the minutes from this many before the server's present one, where a slow
// handheld's hour begins, to this many after it, where a fast one's ends.
pub const max_minutes_back = (1h + max_clock_error).ms().ceil_div(minute_ms)
pub const max_minutes_ahead = max_clock_error.ms().ceil_div(minute_ms)

pub fn minute_of(moment: Moment) -> Minute { moment.ms().floor_div(minute_ms) }

// The last millisecond of a minute on the clock, or the present if that's earlier.
pub fn end_so_far(minute: Minute, now: Moment) -> Moment {
  claim if minute >= 0 { result.ms() == min((minute + 1) * minute_ms - 1, now.ms()) }

  min(Moment.epoch() + 1m * minute + 59_999ms, now)
}
