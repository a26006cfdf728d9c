// A foreman's report, and the strain that its activity stands for.
import json { Json }
import ./exposure { Exposure }
import ./moving_hour { Strain, strain_of }
import ./protocol { Refusal }
import ./site { Location, Site, rest_task }
import ./tables { Conditions, Workload }
import ./units { Millis, Minute, Name, PartOfMinute, Wbgt, Workers, hour_ms, minute_ms }

// A spell lasts until the next one begins. A rest needs no location.
data Spell { from: Moment, task: Name, location: Name? }

// `location` and `task` are the work that the crew is doing, or is about to do.
pub data Report is Json {
  sent_at: Moment,
  location: Name,
  task: Name,
  workers: Workers,
  days_in_heat: Size,
  activity: List<Spell>,
}

// A report has to account for the whole moving hour. Taking a gap for a rest would hide work.
pub fn parse_report(body: Str) -> Report fails Refusal {
  report = json.decode_strict<Report>(body) catch e { fail protocol.malformed(e) }
  starts = report.activity.map(spell => spell.from)
  if not starts.is_sorted() or starts.any(start => start > report.sent_at) {
    fail Refusal { error: :bad_activity, detail: "spells must be in order, and none after sent_at" }
  }

  if not starts.any(start => start <= report.sent_at - 1h) {
    fail Refusal { error: :bad_activity, detail: "the activity must go back at least an hour" }
  }

  report
}

pub fn find_location(site: Site, name: Name) -> Location fails Refusal {
  site.locations.get(name) else fail Refusal { error: :unknown_location, detail: name }
}

pub fn find_workload(site: Site, task: Name) -> Workload fails Refusal {
  site.tasks.get(task) else fail Refusal { error: :unknown_task, detail: task }
}

// Whether each spell of work has a task and a place that the site knows.
pub spec fn Report.has_known_work(self, site: Site) -> Bool {
  every spell in @activity {
    spell.task == rest_task
      or (site.tasks.has(spell.task)
        and spell.location is some(place)
        and site.locations.has(place))
  }
}

// Whether the spell was going on at this instant of the hour before the report was sent.
pub spec fn Report.is_during(self, index: Int, time_ms: Int) -> Bool {
  0 <= index < @activity.size
    and @sent_at.ms() - hour_ms <= time_ms < @sent_at.ms()
    and @activity[index].from.ms() <= time_ms
    and (index + 1 == @activity.size or time_ms < @activity[index + 1].from.ms())
}

// The strain of a spell's work in one minute. It's none if the site doesn't know its task or place.
pub spec fn Report.strain_in(
  self,
  index: Int,
  minute: Minute,
  site: Site,
  heat: fn(Location, PartOfMinute) -> Wbgt,
) -> Strain? {
  spell = try @activity.get(index)
  if spell.task == rest_task { return 0 }
  wbgt = heat(try site.locations.get(try spell.location), @part_in(index, minute))
  workload = try site.tasks.get(spell.task)
  strain_of(site.tables.allowance(Conditions { wbgt, workload, days_in_heat: @days_in_heat }))
}

// Whether the exposure has every instant of a spell, at no less than its strain.
pub spec fn Report.has_spell_in(
  self,
  index: Int,
  exposure: Exposure,
  site: Site,
  heat: fn(Location, PartOfMinute) -> Wbgt,
) -> Bool {
  every time_ms: Int {
    if @is_during(index, time_ms) {
      @strain_in(index, time_ms.floor_div(minute_ms), site, heat) is some(strain)
        and exposure.strain_at(time_ms) >= strain
    }
  }
}

pub spec fn Report.is_recorded_in(
  self,
  exposure: Exposure,
  site: Site,
  heat: fn(Location, PartOfMinute) -> Wbgt,
) -> Bool {
  every index in 0..@activity.size { @has_spell_in(index, exposure, site, heat) }
}

// The part of a spell that's in the hour before the report was sent. It may be empty.
fn Report.span(self, index: Size) -> (Millis, Millis) {
  require index < @activity.size

  claim every time_ms: Int {
    @is_during(index, time_ms) == (result.0 <= time_ms < result.1)
  }

  until = @activity.get(index + 1)?.from else @sent_at
  (max(@activity[index].from.ms(), @sent_at.ms() - hour_ms), min(until.ms(), @sent_at.ms()))
}

// The part of a spell that's in one of its minutes on the clock.
fn Report.part_in(self, index: Size, minute: Minute) -> PartOfMinute {
  require index < @activity.size

  claim every time_ms: Int {
    if @is_during(index, time_ms) and time_ms.floor_div(minute_ms) == minute { result.has(time_ms) }
  }

  (from_ms, until_ms) = @span(index)
  last_ms = until_ms - 1
  PartOfMinute {
    minute,
    first_ms: if from_ms.floor_div(minute_ms) == minute { from_ms.floor_mod(minute_ms) } else { 0 },
    last_ms: if last_ms.floor_div(minute_ms) == minute {
      last_ms.floor_mod(minute_ms)
    } else {
      minute_ms - 1
    },
  }
}

// Adds the work of the hour before `sent_at` to what's known. It's weighted, minute by minute, by
// the heat where the crew was at the time.
pub fn Report.weigh(
  self,
  known: Exposure,
  site: Site,
  heat: fn(Location, PartOfMinute) -> Wbgt,
) -> Exposure fails Refusal {
  claim if @has_known_work(site) { succeeds }

  // Nothing that was known is erased, and all of the reported work is added.
  claim if succeeds {
    result.includes_all(known) and @is_recorded_in(result, site, heat)
  }

  // It's the least record of which that's true, and it's only refused if there's none.
  claim every other: Exposure {
    if other.includes_all(known) and @is_recorded_in(other, site, heat) {
      succeeds and other.includes_all(result)
    }
  }

  var exposure = known
  for index, spell in @activity {
    invariant exposure.includes_all(known)
    invariant every done in 0..index { @has_spell_in(done, exposure, site, heat) }
    invariant every other: Exposure {
      if other.includes_all(known) and @is_recorded_in(other, site, heat) {
        other.includes_all(exposure)
      }
    }

    (from_ms, until_ms) = @span(index)
    if spell.task == rest_task or from_ms >= until_ms { continue }

    prove @is_during(index, from_ms)
    place = spell.location
      else fail Refusal { error: :bad_activity, detail: "a spell of work needs a location" }
    location = find_location(site, place)
    workload = find_workload(site, spell.task)
    spec before = exposure
    exposure.add_work(from_ms, until_ms, minute => {
      wbgt = heat(location, @part_in(index, minute))
      strain_of(site.tables.allowance(Conditions { wbgt, workload, days_in_heat: @days_in_heat }))
    })

    proof exposure.never_has_less_than(before)
    prove @has_spell_in(index, exposure, site, heat)
  }

  exposure
}

spec fn is_no_lighter(site: Site, task: Name, other: Name) -> Bool {
  other == rest_task
    or (site.tasks.get(task) is some(this)
      and site.tasks.get(other) is some(that)
      and Int(this) >= Int(that))
}

// It has the same times and places, no lighter tasks, and workers who are no more accustomed.
pub spec fn Report.is_no_easier_than(self, other: Report, site: Site) -> Bool {
  @sent_at == other.sent_at
    and @location == other.location
    and is_no_lighter(site, @task, other.task)
    and @days_in_heat <= other.days_in_heat
    and @activity.size == other.activity.size
    and every i, spell in other.activity {
      @activity[i].from == spell.from
        and is_no_lighter(site, @activity[i].task, spell.task)
        and (spell.task == rest_task or @activity[i].location == spell.location)
    }
}

pub proof fn harder_includes_easier(
  site: Site,
  exposure: Exposure,
  easier: Report,
  cool: fn(Location, PartOfMinute) -> Wbgt,
  harder: Report,
  hot: fn(Location, PartOfMinute) -> Wbgt,
) {
  require harder.is_no_easier_than(easier, site), harder.is_recorded_in(exposure, site, hot)
  require every location: Location {
    every work: PartOfMinute { hot(location, work) >= cool(location, work) }
  }

  claim easier.is_recorded_in(exposure, site, cool)

  prove every a: Conditions {
    every b: Conditions {
      if b.is_no_easier_than(a) {
        strain_of(site.tables.allowance(b)) >= strain_of(site.tables.allowance(a))
      }
    }
  } by {
    tables.harder_is_allowed_no_more(site.tables, a, b)
  }
}
