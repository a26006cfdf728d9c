// A foreman's report, and the strain that its activity stands for.
import json { Json }
import ./moving_hour { Hour, Strain, strain_of }
import ./protocol { Refusal }
import ./site { Location, Site, rest_task }
import ./tables { Conditions, Workload }
import ./units { Minute, Name, Wbgt, Workers, minute_of }

// A spell lasts until the next one begins. A rest needs no location.
data Spell { from: Moment, task: Name, location: Name? }

// `location` and `task` are the work that the crew is doing, or is about to do.
pub data Report is Json {
  sent_at: Moment,
  location: Name,
  task: Name,
  workers: Workers,
  days_in_heat: Size,
  activity: List<Spell>,
}

// A report has to account for the whole moving hour. Taking a gap for a rest would hide work.
pub fn parse_report(body: Str) -> Report fails Refusal {
  report = json.decode_strict<Report>(body) catch e { fail protocol.malformed(e) }
  starts = report.activity.map(spell => spell.from)
  if not starts.is_sorted() or starts.any(start => start > report.sent_at) {
    fail Refusal { error: :bad_activity, detail: "spells must be in order, and none after sent_at" }
  }

  if not starts.any(start => start <= report.sent_at - 1h) {
    fail Refusal { error: :bad_activity, detail: "the activity must go back at least an hour" }
  }

  report
}

pub fn find_location(site: Site, name: Name) -> Location fails Refusal {
  site.locations.get(name) else fail Refusal { error: :unknown_location, detail: name }
}

pub fn find_workload(site: Site, task: Name) -> Workload fails Refusal {
  site.tasks.get(task) else fail Refusal { error: :unknown_task, detail: task }
}

// A minute counts as what the crew was doing when it ended. The first spell also stands for the
// time before it, which matters if the handheld's clock is a little fast.
fn Report.spell_in(self, minute: Minute) -> Spell {
  @activity.last_where(spell => minute_of(spell.from) <= minute) else @activity[0]
}

// Weights each minute of the hour before `now` by the heat where the crew was at the time.
pub fn Report.weigh(self, site: Site, now: Minute, heat: fn(Location, Minute) -> Wbgt) -> Hour
    fails Refusal {
  var strains = List<Strain>()
  for minute in now - 60..now {
    spell = @spell_in(minute)
    if spell.task == rest_task {
      strains.push(0)
      continue
    }

    location = spell.location
      else fail Refusal { error: :bad_activity, detail: "a spell of work needs a location" }
    conditions = Conditions {
      wbgt: heat(find_location(site, location), minute),
      workload: find_workload(site, spell.task),
      days_in_heat: @days_in_heat,
    }

    strains.push(strain_of(site.tables.allowance(conditions)))
  }

  strains
}
