// Weights work over a moving hour.
//
// Where the tables allow n minutes an hour, a minute of work uses 1/n of the hour's budget, and
// part of a minute uses that part. A crew may work while the hour that ends at each instant is
// within the budget.
import ./tables { Allowance }
import ./units { hour_ms, minute_ms }

// Every allowance from 1 to 60 divides this, so no share of the hour is rounded.
const shares: i128 = 9_690_712_164_777_231_700_912_800

pub const budget: i128 = shares * minute_ms

// How much of the budget one millisecond uses. Rest uses none.
pub type Strain = i128 where 0 <= it <= budget + 1

// Milliseconds since one of the hour's minutes began.
type Offset = Int where 0 <= it <= minute_ms

// Work at one strain. `until` is the first instant after it.
pub data Span { strain: Strain, from: Offset, until: Offset }

pub const no_span: Span = Span { strain: 0, from: 0, until: 0 }

// One minute of the hour. It may overlap two minutes on the clock, and has the work of each.
pub data Slot { early: Span, late: Span }

const max_slot_use: i128 = 2 * minute_ms * (budget + 1)
type SlotUse = i128 where 0 <= it <= max_slot_use

// The last 60 minutes, oldest first.
pub type Hour = List<Slot> where it.size == 60

pub type Minutes = Int where 0 <= it <= 60

// Where no work is allowed, a single millisecond is over the budget.
pub fn strain_of(allowance: Allowance) -> Strain {
  claim if allowance == 0 { result > budget } else { allowance * minute_ms * result == budget }

  if allowance == 0 { budget + 1 } else { shares / allowance }
}

// A minute that's all at one strain.
pub fn Slot.steady(strain: Strain) -> Slot {
  claim every ms in 0..minute_ms { result.strain_at(ms) == strain }

  Slot { early: Span { strain, from: 0, until: minute_ms }, late: no_span }
}

pub spec fn Slot.strain_at(self, ms: Int) -> Int {
  (if @early.from <= ms < @early.until { @early.strain } else { 0 })
    + (if @late.from <= ms < @late.until { @late.strain } else { 0 })
}

fn Span.used_from(self, ms: Offset) -> i128 { @strain * max(@until - max(@from, ms), 0) }

// How much of the budget its work uses from this instant on.
pub fn Slot.used_from(self, ms: Offset) -> SlotUse { @early.used_from(ms) + @late.used_from(ms) }

pub proof fn Slot.adds_each_instant(self, ms: Offset) {
  require ms < minute_ms

  claim @used_from(ms) == @strain_at(ms) + @used_from(ms + 1)
}

// The same for the whole hour, of which this much has left.
pub spec fn used_from(hour: Hour, left_ms: Int) -> Int {
  oldest = left_ms / minute_ms
  if not (0 <= left_ms < hour_ms) { return 0 }
  hour[oldest].used_from(left_ms % minute_ms) + hour[oldest + 1..].sum(slot => slot.used_from(0))
}

// Whether the moving hour is within its budget after this much more work.
pub spec fn fits(hour: Hour, strain: Strain, worked_ms: Int) -> Bool {
  used_from(hour, worked_ms) + worked_ms * strain <= budget
}

// Whether there's room for what's left of this minute, and the new work that has taken its place.
fn Slot.fits(self, strain: Strain, room: i128, ms: Offset) -> Bool {
  @used_from(ms) + ms * strain <= room
}

fn Slot.gives_way(self, strain: Strain, room: i128) -> Bool {
  claim result == every ms in 0..=minute_ms { @fits(strain, room, ms) }

  // The total only stops rising when a span begins to leave, so those are the instants to look at.
  peaks: [Offset; 4] = [0, @early.from, @late.from, minute_ms]
  for ms in peaks {
    if not @fits(strain, room, ms) { return false }
  }

  prove every ms in 0..=minute_ms { @fits(strain, room, ms) } by {
    @peaks_as_a_span_leaves(strain, room, ms)
  }

  true
}

proof fn Slot.peaks_as_a_span_leaves(self, strain: Strain, room: i128, ms: Offset) {
  require @fits(strain, room, 0), @fits(strain, room, minute_ms)
  require @fits(strain, room, @early.from), @fits(strain, room, @late.from)

  claim @fits(strain, room, ms)
  decreases if @strain_at(ms) > strain { ms } else { minute_ms - ms }

  if ms == 0 or ms == minute_ms or ms == @early.from or ms == @late.from { return }
  if @strain_at(ms) > strain {
    @adds_each_instant(ms - 1)
    @peaks_as_a_span_leaves(strain, room, ms - 1)
  } else {
    @adds_each_instant(ms)
    if ms + 1 != @early.from and ms + 1 != @late.from {
      @peaks_as_a_span_leaves(strain, room, ms + 1)
    }
  }
}

// Whether it's within its budget throughout one minute of the work, and at both of its ends.
pub spec fn fits_minute(hour: Hour, strain: Strain, minute: Int) -> Bool {
  every ms in 0..=minute_ms { fits(hour, strain, minute * minute_ms + ms) }
}

fn can_work_minute(hour: Hour, strain: Strain, minute: Minutes) -> Bool {
  require minute < 60

  claim result == fits_minute(hour, strain, minute)

  later = total(hour[minute + 1..])
  room = budget - later - minute * minute_ms * strain
  prove every ms in 0..=minute_ms {
    fits(hour, strain, minute * minute_ms + ms) == hour[minute].fits(strain, room, ms)
  }

  hour[minute].gives_way(strain, room)
}

pub proof fn fits_throughout(hour: Hour, strain: Strain, minutes: Minutes, worked_ms: Int) {
  require minutes > 0, 0 <= worked_ms <= minutes * minute_ms
  require every minute in 0..minutes { fits_minute(hour, strain, minute) }

  claim fits(hour, strain, worked_ms)

  minute = min(worked_ms / minute_ms, minutes - 1)
  ms = worked_ms - minute * minute_ms
  prove fits_minute(hour, strain, minute)
  prove fits(hour, strain, minute * minute_ms + ms)
}

fn total(slots: [Slot]) -> i128 {
  require slots.size <= 60

  claim result == slots.sum(slot => slot.used_from(0))
  claim 0 <= result <= 60 * max_slot_use

  var sum: i128 = 0
  for i, slot in slots {
    invariant sum == slots[..i].sum(it => it.used_from(0)) and 0 <= sum <= i * max_slot_use

    sum += slot.used_from(0)
  }

  sum
}

// How long a crew may work from now, looking an hour ahead at most.
pub fn work_minutes(hour: Hour, allowance: Allowance) -> Minutes {
  // It's the most whole minutes during which no hour ends over the budget.
  claim every minute in 0..result { fits_minute(hour, strain_of(allowance), minute) }
  claim result == 60 or not fits_minute(hour, strain_of(allowance), result)

  // Whatever came before, a working period is never longer than the table's.
  claim result <= allowance

  strain = strain_of(allowance)
  for worked in 0..60 {
    if not can_work_minute(hour, strain, worked) { return worked }
    prove used_from(hour, (worked + 1) * minute_ms) >= 0
  }

  60
}

// The moving hour after some more minutes at this strain.
pub fn advanced(hour: Hour, strain: Strain, minutes: Minutes) -> Hour {
  claim every i in 0..60 {
    result[i] == if i + minutes < 60 { hour[i + minutes] } else { Slot.steady(strain) }
  }

  List.filled_by(60, i => if i + minutes < 60 { hour[i + minutes] } else { Slot.steady(strain) })
}

// The shortest rest after which a crew may work the table's full period.
pub fn rest_minutes(hour: Hour, allowance: Allowance) -> Minutes {
  claim work_minutes(advanced(hour, 0, result), allowance) == allowance
  claim every shorter in 0..result {
    work_minutes(advanced(hour, 0, shorter), allowance) < allowance
  }

  for rested in 0..60 {
    if work_minutes(advanced(hour, 0, rested), allowance) == allowance { return rested }
  }

  60
}

// Forbidden work would show as millions of percent, so a minute of it shows as the whole budget.
fn Span.shown(self) -> i128 {
  Span { ..self, strain: min(@strain, strain_of(1)) }.used_from(0)
}

// How much of the budget is used, rounded up.
pub fn percent_used(hour: Hour) -> Int {
  claim (result > 100) == (used_from(hour, 0) > budget)

  shown = hour.sum(slot => slot.early.shown() + slot.late.shown())
  percent = Int((100 * shown + budget - 1) / budget)
  if total(hour) > budget { max(percent, 101) } else { percent }
}

pub proof fn a_rested_crew_gets_the_full_period(hour: Hour, allowance: Allowance) {
  require every slot in hour { slot.early.strain == 0 and slot.late.strain == 0 }

  claim work_minutes(hour, allowance) == allowance
}

pub spec fn is_no_easier(hour: Hour, other: Hour) -> Bool {
  every left_ms in 0..=hour_ms { used_from(hour, left_ms) >= used_from(other, left_ms) }
}

pub proof fn harder_never_works_longer(
  easier_hour: Hour,
  larger: Allowance,
  harder_hour: Hour,
  smaller: Allowance,
) {
  require is_no_easier(harder_hour, easier_hour), smaller <= larger

  claim work_minutes(harder_hour, smaller) <= work_minutes(easier_hour, larger)

  // The first minute that doesn't fit the easier hour doesn't fit the harder one either.
  worked = work_minutes(easier_hour, larger)
  if work_minutes(harder_hour, smaller) > worked {
    prove fits_minute(harder_hour, strain_of(smaller), worked)
  }
}

// Asking again partway through a period loses less than a minute of it, if the later hour has only
// gained that much of the advised work.
pub proof fn asking_again_loses_under_a_minute(
  hour: Hour,
  later: Hour,
  allowance: Allowance,
  worked_ms: Int,
) {
  require 0 <= worked_ms <= work_minutes(hour, allowance) * minute_ms
  require every left_ms in 0..=hour_ms - worked_ms {
    used_from(later, left_ms)
      <= used_from(hour, worked_ms + left_ms) + worked_ms * strain_of(allowance)
  }

  claim worked_ms + (work_minutes(later, allowance) + 1) * minute_ms
    > work_minutes(hour, allowance) * minute_ms

  // Otherwise the minute that's refused would be within the first period, where every hour fits.
  period = work_minutes(hour, allowance)
  more = work_minutes(later, allowance)
  if worked_ms + (more + 1) * minute_ms <= period * minute_ms {
    prove every ms in 0..=minute_ms {
      fits(later, strain_of(allowance), more * minute_ms + ms)
    } by {
      fits_throughout(hour, strain_of(allowance), period, worked_ms + more * minute_ms + ms)
    }
  }
}
