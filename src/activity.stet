// A foreman's report, and the strain that its activity stands for.
import json { Json }
import ./exposure { Effort, Exposure }
import ./moving_hour { strain_of }
import ./protocol { Refusal }
import ./site { Location, Site, rest_task }
import ./tables { Conditions, Workload }
import ./units { Millis, Minute, Name, Wbgt, Workers, hour_ms, minute_ms }

// A spell lasts until the next one begins. A rest needs no location.
data Spell { from: Moment, task: Name, location: Name? }

// `location` and `task` are the work that the crew is doing, or is about to do.
pub data Report is Json {
  sent_at: Moment,
  location: Name,
  task: Name,
  workers: Workers,
  days_in_heat: Size,
  activity: List<Spell>,
}

// A report has to account for the whole moving hour. Taking a gap for a rest would hide work.
pub fn parse_report(body: Str) -> Report fails Refusal {
  report = json.decode_strict<Report>(body) catch e { fail protocol.malformed(e) }
  starts = report.activity.map(spell => spell.from)
  if not starts.is_sorted() or starts.any(start => start > report.sent_at) {
    fail Refusal { error: :bad_activity, detail: "spells must be in order, and none after sent_at" }
  }

  if not starts.any(start => start <= report.sent_at - 1h) {
    fail Refusal { error: :bad_activity, detail: "the activity must go back at least an hour" }
  }

  report
}

pub fn find_location(site: Site, name: Name) -> Location fails Refusal {
  site.locations.get(name) else fail Refusal { error: :unknown_location, detail: name }
}

pub fn find_workload(site: Site, task: Name) -> Workload fails Refusal {
  site.tasks.get(task) else fail Refusal { error: :unknown_task, detail: task }
}

// The part of a spell that's in the hour before the report was sent. It may be empty.
fn Report.span(self, index: Size) -> (Millis, Millis) {
  require index < @activity.size

  until = @activity.get(index + 1)?.from else @sent_at
  (max(@activity[index].from.ms(), @sent_at.ms() - hour_ms), min(until.ms(), @sent_at.ms()))
}

// Adds the work of the hour before `sent_at` to what's known. It's weighted, minute by minute, by
// the heat where the crew was at the time.
pub fn Report.weigh(
  self,
  take known: Exposure,
  site: Site,
  heat: fn(Location, Minute) -> Wbgt,
) -> Exposure fails Refusal {
  // Nothing that was known is erased.
  claim if succeeds { result.includes_all(known) }

  var exposure = known
  for index, spell in @activity {
    (from_ms, until_ms) = @span(index)
    if spell.task == rest_task or from_ms >= until_ms { continue }

    place = spell.location
      else fail Refusal { error: :bad_activity, detail: "a spell of work needs a location" }
    location = find_location(site, place)
    workload = find_workload(site, spell.task)
    for minute in from_ms.floor_div(minute_ms)..until_ms.ceil_div(minute_ms) {
      conditions = Conditions {
        wbgt: heat(location, minute),
        workload,
        days_in_heat: @days_in_heat,
      }

      exposure.add(minute, Effort {
        strain: strain_of(site.tables.allowance(conditions)),
        first_ms: max(from_ms - minute * minute_ms, 0),
        last_ms: min(until_ms - minute * minute_ms, minute_ms) - 1,
      })
    }
  }

  exposure
}
