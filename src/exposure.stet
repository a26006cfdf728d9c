// The strain that a crew has built up. It belongs to the crew, and knows nothing of locations.
//
// Its times are those of the crew's handheld, whose clock may be a minute from the server's.
import server/store
import ./moving_hour { Hour, Slot, Span, Strain, no_span, strain_of }
import ./tables { Allowance }
import ./units { Millis, Minute, MsOfMinute, hour_ms, max_minutes_back, minute_ms, minute_of }

// The work in one minute on the clock. All of it, from first to last, counts at its hardest.
pub data Effort { strain: Strain, first_ms: MsOfMinute, last_ms: MsOfMinute }
  where strain > 0 and first_ms <= last_ms

pub Effort is store.Row {
  version = 2
  fn upgrade(take old: EffortV1) -> Effort { old.upgraded() }
}

// The first version saved 3,600,000 divided by the allowance and rounded down, or one more than
// that where no work was allowed.
type StrainV1 = Int where 0 <= it <= 3_600_001

data EffortV1 { strain: StrainV1, first_ms: MsOfMinute, last_ms: MsOfMinute }
  where strain > 0 and first_ms <= last_ms

pub EffortV1 is store.Row

// The old type could hold a strain that's lighter than any allowance gives.
fn EffortV1.upgraded(self) -> Effort {
  strain = strain_of(min(3_600_000 / @strain, 60))
  Effort { strain, first_ms: @first_ms, last_ms: @last_ms }
}

pub type Exposure { efforts: Map<Minute, Effort> = Map() }

pub Exposure is store.Row {
  version = 2
  fn upgrade(take old: ExposureV1) -> Exposure { old.upgraded() }
}

// The first version saved whole minutes.
type ExposureV1 { strains: Map<Minute, StrainV1> = Map() }
pub ExposureV1 is store.Row

fn ExposureV1.upgraded(self) -> Exposure {
  var efforts = Map<Minute, Effort>()
  for minute, strain in @strains {
    if strain > 0 {
      efforts[minute] = EffortV1 { strain, first_ms: 0, last_ms: minute_ms - 1 }.upgraded()
    }
  }

  Exposure { efforts }
}

pub fn Exposure.new() -> Exposure { Exposure {} }

// The strain that's on record for one instant.
pub spec fn Exposure.strain_at(self, time_ms: Int) -> Strain {
  effort = @efforts.get(time_ms.floor_div(minute_ms)) else return 0
  if effort.first_ms <= time_ms.floor_mod(minute_ms) <= effort.last_ms { effort.strain } else { 0 }
}

// Whether it has all of this work, at no less strain.
pub fn Exposure.includes(self, minute: Minute, effort: Effort) -> Bool {
  @efforts.get(minute) is some(known)
    and known.strain >= effort.strain
    and known.first_ms <= effort.first_ms
    and known.last_ms >= effort.last_ms
}

pub spec fn Exposure.includes_all(self, other: Exposure) -> Bool {
  every minute, effort in other.efforts { @includes(minute, effort) }
}

// Whether it has all of the other's work that could still be in the moving hour.
pub fn Exposure.keeps(self, other: Exposure, now: Moment) -> Bool {
  // So no instant of the last 61 minutes has less strain.
  claim if result {
    every time_ms: Int {
      if time_ms >= now.ms() - 61 * minute_ms { @strain_at(time_ms) >= other.strain_at(time_ms) }
    }
  }

  claim result == every minute, effort in other.efforts {
    minute < minute_of(now) - max_minutes_back or @includes(minute, effort)
  }

  first = minute_of(now) - max_minutes_back
  other.efforts.all((minute, effort) => minute < first or @includes(minute, effort))
}

// Adds reported work. Each minute keeps the most that any report has given it.
pub fn Exposure.add(edit self, minute: Minute, effort: Effort) {
  claim @includes(minute, effort) and @includes_all(old self)

  // Nothing else is added: a record that has both of those has all of this one.
  claim every other: Exposure {
    if other.includes(minute, effort) and other.includes_all(old self) { other.includes_all(self) }
  }

  was = @efforts.get(minute) else effort
  @efforts[minute] = Effort {
    strain: max(was.strain, effort.strain),
    first_ms: min(was.first_ms, effort.first_ms),
    last_ms: max(was.last_ms, effort.last_ms),
  }
}

// Adds a spell of work, whose strain may change with each minute on the clock.
pub fn Exposure.add_work(
  edit self,
  from_ms: Millis,
  until_ms: Millis,
  strain: fn(Minute) -> Strain,
) {
  require from_ms < until_ms

  claim @includes_all(old self) and @has_work(from_ms, until_ms, strain)
  claim every other: Exposure {
    if other.includes_all(old self) and other.has_work(from_ms, until_ms, strain) {
      other.includes_all(self)
    }
  }

  for minute in from_ms.floor_div(minute_ms)..until_ms.ceil_div(minute_ms) {
    invariant @includes_all(old self)
      and @has_work(from_ms, min(until_ms, minute * minute_ms), strain)

    // Nothing has been added that the work doesn't call for.
    invariant every other: Exposure {
      if other.includes_all(old self) and other.has_work(from_ms, until_ms, strain) {
        other.includes_all(self)
      }
    }

    start_ms = minute * minute_ms
    hardest = strain(minute)
    if hardest == 0 { continue }
    effort = Effort {
      strain: hardest,
      first_ms: max(from_ms - start_ms, 0),
      last_ms: min(until_ms - start_ms, minute_ms) - 1,
    }

    prove every other: Exposure {
      if other.has_work(from_ms, until_ms, strain) {
        other.strain_at(start_ms + effort.first_ms) >= hardest
          and other.strain_at(start_ms + effort.last_ms) >= hardest
          and other.includes(minute, effort)
      }
    }

    spec before = self
    @add(minute, effort)
    proof @never_has_less_than(before)
  }
}

pub spec fn Exposure.has_work(
  self,
  from_ms: Millis,
  until_ms: Int,
  strain: fn(Minute) -> Strain,
) -> Bool {
  every time_ms: Int {
    if from_ms <= time_ms < until_ms { @strain_at(time_ms) >= strain(time_ms.floor_div(minute_ms)) }
  }
}

pub proof fn Exposure.never_has_less_than(self, other: Exposure) {
  require @includes_all(other)

  claim every time_ms: Int { @strain_at(time_ms) >= other.strain_at(time_ms) }
}

pub fn Exposure.forget_old_work(edit self, now: Moment) {
  claim @keeps(old self, now)
  claim (old self).includes_all(self)

  @efforts.retain((minute, _) => minute >= minute_of(now) - max_minutes_back)
}

// The strain of every millisecond from one instant until another, added up.
pub spec fn Exposure.used(self, from_ms: Int, until_ms: Int) -> Int {
  range_list(from_ms, until_ms).sum(time_ms => @strain_at(time_ms))
}

// The 60 minutes that end at this instant, which needn't begin on the clock's minutes.
pub fn Exposure.hour_before(self, end: Moment) -> Hour {
  // Each millisecond counts once, at its own strain.
  claim every left_ms in 0..=hour_ms {
    moving_hour.used_from(result, left_ms) == @used(end.ms() - hour_ms + left_ms, end.ms())
  } by {
    @counts_each_instant(result, end.ms() - hour_ms, left_ms)
  }

  List.filled_by(60, i => @slot_from(end.ms() - hour_ms + i * minute_ms))
}

proof fn Exposure.counts_each_instant(self, hour: Hour, start_ms: Millis, left_ms: Int) {
  require 0 <= left_ms <= hour_ms
  require every i in 0..60 {
    every ms in 0..minute_ms {
      hour[i].strain_at(ms) == @strain_at(start_ms + i * minute_ms + ms)
    }
  }

  claim moving_hour.used_from(hour, left_ms) == @used(start_ms + left_ms, start_ms + hour_ms)
  decreases hour_ms - left_ms

  if left_ms == hour_ms { return }
  @counts_each_instant(hour, start_ms, left_ms + 1)
  hour[left_ms / minute_ms].adds_each_instant(left_ms % minute_ms)
}

pub proof fn Exposure.has_no_easier_hour(self, other: Exposure, end: Moment) {
  require @includes_all(other)

  claim moving_hour.is_no_easier(@hour_before(end), other.hour_before(end))
}

// A crew that's given a period, and asks again partway through it, loses less than a minute. That's
// if its record has gained only that work, at the strain that it was advised for.
pub proof fn Exposure.asking_again_loses_under_a_minute(
  self,
  later: Exposure,
  began: Moment,
  asked: Moment,
  allowance: Allowance,
) {
  spec period = moving_hour.work_minutes(@hour_before(began), allowance)

  require began.ms() <= asked.ms() <= began.ms() + period * minute_ms
  require every time_ms in asked.ms() - hour_ms..asked.ms() {
    later.strain_at(time_ms)
      <= if time_ms < began.ms() { @strain_at(time_ms) } else { strain_of(allowance) }
  }

  claim asked.ms() + (moving_hour.work_minutes(later.hour_before(asked), allowance) + 1) * minute_ms
    > began.ms() + period * minute_ms

  worked_ms = asked.ms() - began.ms()
  prove every left_ms in 0..=hour_ms - worked_ms {
    moving_hour.used_from(later.hour_before(asked), left_ms)
      <= moving_hour.used_from(@hour_before(began), worked_ms + left_ms)
        + worked_ms * strain_of(allowance)
  } by {
    from_ms = asked.ms() - hour_ms + left_ms
    prove later.used(from_ms, began.ms()) <= @used(from_ms, began.ms())
    sum_bounds(
      range_list(began.ms(), asked.ms()),
      time_ms => later.strain_at(time_ms),
      0,
      strain_of(allowance),
    )
  }

  moving_hour.asking_again_loses_under_a_minute(
    @hour_before(began),
    later.hour_before(asked),
    allowance,
    worked_ms,
  )
}

// The work in the 60 seconds from this instant, which may be in two minutes on the clock.
fn Exposure.slot_from(self, start_ms: Millis) -> Slot {
  claim every ms in 0..minute_ms { result.strain_at(ms) == @strain_at(start_ms + ms) }

  minute = start_ms.floor_div(minute_ms)
  ms = start_ms.floor_mod(minute_ms)
  Slot {
    early: @efforts.get(minute).map(it => it.span(-ms)) else no_span,
    late: @efforts.get(minute + 1).map(it => it.span(minute_ms - ms)) else no_span,
  }
}

// The part of it that's in a slot, if its minute on the clock begins this long after the slot.
fn Effort.span(self, shift_ms: Int) -> Span {
  require -minute_ms <= shift_ms <= minute_ms

  Span {
    strain: @strain,
    from: (@first_ms + shift_ms).clamp(0, minute_ms),
    until: (@last_ms + 1 + shift_ms).clamp(0, minute_ms),
  }
}
