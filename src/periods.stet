// One crew's working period, and whether it needs a recall. state/recalls.stet saves them.
import ./protocol { Recall }
import ./site { Site }
import ./tables { Allowance, Conditions }
import ./units { Name, Wbgt, Workers }

// The work that a crew's latest report was given. The times are the server's.
pub data Period {
  location: Name,
  task: Name,
  workers: Workers,
  days_in_heat: Size,
  allowance: Allowance,  // what the advice was based on
  until: Moment,         // the first instant after the work
  signature: Text,       // the report's, since a recall is signed as a reply to it
  recalled: Recalled? = none,
}

pub data Recalled { at: Moment, message: Recall }

// How many minutes an hour the tables allow for the period's work, in this heat and at this time.
fn Period.allowance_now(self, site: Site, wbgt: Wbgt, now: Moment) -> Allowance {
  if site.no_work_hours.covers(now.ms()) or not site.locations.has(@location) { return 0 }
  workload = site.tasks.get(@task) else return 0
  site.tables.allowance(Conditions { wbgt, workload, days_in_heat: @days_in_heat })
}

// Whether the crew may be working, and hasn't been recalled.
pub fn Period.is_open(self, now: Moment) -> Bool { @recalled is none and now < @until }

pub fn Period.needs_recall(self, site: Site, wbgt: Wbgt, now: Moment) -> Bool {
  @is_open(now) and @allowance_now(site, wbgt, now) < @allowance
}

// A recall stands until an hour after the period ends, unless a new report replaces the period.
pub fn Period.standing_recall(self, now: Moment) -> Recalled? {
  if now < @until + 1h { @recalled } else { none }
}

// It's only sent unasked while the period lasts.
pub fn Period.recall_to_send(self, now: Moment) -> Recall? {
  if now < @until { @recalled?.message } else { none }
}
