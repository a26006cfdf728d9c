// Weights work over a moving hour.
//
// Where the tables allow n minutes an hour, a minute of work uses 1/n of the hour's budget. A crew
// may work a minute if the hour before it, and the hour that ends with it, are within that budget.
import ./tables { Allowance }
import ./units { minute_ms }

// This is so large that rounding a share of it loses less than a thousandth of a minute.
pub const budget = 3_600_000

// How much of the budget one minute used. A minute of rest uses none.
pub type Strain = Int where 0 <= it <= budget + 1

// The last 60 minutes, oldest first.
pub type Hour = List<Strain> where it.size == 60

pub type Minutes = Int where 0 <= it <= 60

// Where no work is allowed, a single minute is over the budget.
pub fn strain_of(allowance: Allowance) -> Strain {
  claim allowance * result <= budget < (allowance + 1) * result

  if allowance == 0 { budget + 1 } else { budget / allowance }
}

// Whether the moving hour is within its budget after this many more minutes of work.
pub spec fn fits(hour: Hour, strain: Strain, minutes: Minutes) -> Bool {
  hour[minutes..].sum() + minutes * strain <= budget
}

// The same for the hour that ends at any instant of the work. Part of its oldest minute has left.
pub spec fn fits_at(hour: Hour, strain: Strain, worked_ms: Int) -> Bool {
  oldest = worked_ms / minute_ms
  0 <= oldest < 60
    and hour[oldest..].sum() * minute_ms
        - hour[oldest] * (worked_ms % minute_ms)
        + worked_ms * strain
      <= budget * minute_ms
}

// An hour that ends between two whole minutes uses no more than the fuller of theirs.
pub proof fn fits_between_minutes(hour: Hour, strain: Strain, minutes: Minutes, worked_ms: Int) {
  require 0 <= worked_ms < minutes * minute_ms
  require every worked in 0..=minutes { fits(hour, strain, worked) }

  claim fits_at(hour, strain, worked_ms)

  oldest = worked_ms / minute_ms
  prove fits(hour, strain, oldest) and fits(hour, strain, oldest + 1)
  prove hour[oldest..].sum() == hour[oldest] + hour[oldest + 1..].sum()
}

// How long a crew may work from now, looking an hour ahead at most.
pub fn work_minutes(hour: Hour, allowance: Allowance) -> Minutes {
  claim result == 0 or every minutes in 0..=result { fits(hour, strain_of(allowance), minutes) }
  claim result == 60 or hour.sum() > budget or not fits(hour, strain_of(allowance), result + 1)

  // Whatever came before, a working period is never longer than the table's.
  claim result <= allowance

  if hour.sum() > budget { return 0 }
  strain = strain_of(allowance)
  for worked in 0..60 {
    if hour[worked + 1..].sum() + (worked + 1) * strain > budget { return worked }
  }

  60
}

// The moving hour after some more minutes at this strain.
pub fn advanced(hour: Hour, strain: Strain, minutes: Minutes) -> Hour {
  claim every i in 0..60 {
    result[i] == if i + minutes < 60 { hour[i + minutes] } else { strain }
  }

  List.filled_by(60, i => if i + minutes < 60 { hour[i + minutes] } else { strain })
}

// The shortest rest after which a crew may work the table's full period.
pub fn rest_minutes(hour: Hour, allowance: Allowance) -> Minutes {
  claim work_minutes(advanced(hour, 0, result), allowance) == allowance
  claim every shorter in 0..result {
    work_minutes(advanced(hour, 0, shorter), allowance) < allowance
  }

  for rested in 0..60 {
    if work_minutes(advanced(hour, 0, rested), allowance) == allowance { return rested }
  }

  60
}

pub proof fn a_rested_crew_gets_the_full_period(hour: Hour, allowance: Allowance) {
  require every strain in hour { strain == 0 }

  claim work_minutes(hour, allowance) == allowance
}

pub spec fn is_no_easier(hour: Hour, other: Hour) -> Bool {
  every i in 0..60 { hour[i] >= other[i] }
}

pub proof fn harder_never_works_longer(
  easier_hour: Hour,
  larger: Allowance,
  harder_hour: Hour,
  smaller: Allowance,
) {
  require is_no_easier(harder_hour, easier_hour), smaller <= larger

  claim work_minutes(harder_hour, smaller) <= work_minutes(easier_hour, larger)

  // The first minute that doesn't fit the easier hour doesn't fit the harder one either.
  worked = work_minutes(easier_hour, larger)
  if worked < 60 {
    sums_keep_order(easier_hour[worked + 1..], harder_hour[worked + 1..])
  }
}

proof fn sums_keep_order(low: [Strain], high: [Strain]) {
  require low.size == high.size, every i in 0..low.size { low[i] <= high[i] }

  claim low.sum() <= high.sum()

  if low.size > 0 { sums_keep_order(low[..low.size - 1], high[..high.size - 1]) }
}
