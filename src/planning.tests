import json
import ./example { moment }
import ./units { Wbgt }

// Plans moderate work for a rested, accustomed crew, at a time on a summer's day.
fn plan_at(clock: Str, wbgt: Wbgt, site: Site? = none) -> (Int, Int, Reason) {
  conditions = Conditions { wbgt, workload: :moderate, days_in_heat: 30 }
  now = moment("2027-07-01 {clock}")
  planned =
    plan(site else example.site(), List.filled(60, moving_hour.Slot.steady(0)), conditions, now)
  (planned.work_minutes, planned.rest_minutes, planned.reason)
}

test "a morning's plan follows the table" {
  expect plan_at("08:00:00", 24.0) == (60, 0, :no_break_due)
  expect plan_at("08:00:00", 29.0) == (45, 15, :exposure)
  expect plan_at("08:00:30", 32.0) == (15, 45, :exposure)
  expect plan_at("08:00:00", 33.0) == (0, 60, :too_hot)
}

test "work stops for the midday break, however cool it is" {
  expect plan_at("11:30:00", 20.0) == (60, 150, :no_work_hours)
  expect plan_at("12:20:00", 20.0) == (10, 150, :no_work_hours)
  expect plan_at("12:20:30", 20.0) == (9, 151, :no_work_hours)
  expect plan_at("14:00:00", 20.0) == (0, 60, :no_work_hours)
  expect plan_at("15:00:00", 20.0) == (60, 0, :no_break_due)
}

test "a rest that would end in the midday break lasts through it" {
  expect plan_at("11:29:00", 32.0) == (15, 45, :exposure)
  expect plan_at("11:30:00", 32.0) == (15, 195, :exposure)
  expect plan_at("12:00:00", 33.0) == (0, 180, :too_hot)
}

test "a site that's closed around the clock gives a day's rest at a time" {
  no_work_hours = json.decode<no_work.NoWorkHours>(
    `{"utc_offset_minutes":0,"periods":[{"from":"00:00","until":"12:00"},{"from":"12:00","until":"00:00"}]}`
  )
  expect plan_at("08:00:00", 20.0, Site { ..example.site(), no_work_hours })
    == (0, 1_440, :no_work_hours)
}
