// Plays generated days, to the second, and compares each whole answer with a slow model. The model
// is written from the project's pages, remembers everything, and shares no rule with the server.
import json
import ./activity
import ./example
import ./protocol { Advice, Place, Recall, RecalledCrew }
import ./planning { Reason }
import ./readings { Reading }
import ./site { Site }
import ./state { State }
import ./units { Name, Wbgt }

type Sensor = Int where 0 <= it < 3
type Crew = Int where 0 <= it < 3
type Tenths = Int where 240 <= it <= 335
type HotTenths = Int where 435 <= it <= 465  // These are around the limits that sites have.
type Gap = Int where 1 <= it <= 25
type Seconds = Int where 0 <= it < 60
type Task = Int where 0 <= it < 4
type Spent = Int where 0 <= it <= 70
type CrewSize = Int where 4 <= it <= 13
type ClockError = Int where -60 <= it <= 60

data Work { is_on_deck: Bool, task: Task }

// A spell with no work is a rest.
data Spell { work: Work?, minutes: Spent, seconds: Seconds }

// The crew rested, and then did `earlier` and `lately`. Its clock is `error` seconds fast.
data Question {
  crew: Crew,
  next: Work,
  earlier: Spell,
  lately: Spell,
  workers: CrewSize,
  is_new: Bool,
  error: ClockError,
}

type Step =
  | wait(Gap)
  | pause(Seconds)
  | read_all(deck: Tenths, basement: Tenths)
  | read_one(Sensor, Tenths?)
  | read_hot(Sensor, HotTenths)
  | ask(Question)

const sensor_names: [Name; 3] = ["deck-east", "deck-west", "basement"]
const task_names: [Name; 4] = ["survey", "rebar", "concrete", "digging"]
const shelter_names: [Name; 2] = ["deck-cabin", "ground-canteen"]
const row_tops = [250, 280, 300, 315, 325]

fn Step.readings(self) -> List<(Sensor, Int?)> {
  match self {
    :read_all(deck, basement) => [(0, deck), (1, 240), (2, basement)]
    :read_one(sensor, tenths) => [(sensor, tenths)]
    :read_hot(sensor, tenths) => [(sensor, tenths)]
    :wait(_) | :pause(_) | :ask(_) => []
  }
}

fn Step.seconds(self) -> Int {
  match self {
    :wait(minutes) => 60 * minutes
    :pause(seconds) => seconds
    :read_all(..) | :read_one(..) | :read_hot(..) | :ask(_) => 0
  }
}

// Each spell's work, and its seconds from and until.
fn Question.spells(self, sent_at: Int) -> List<(Work?, Int, Int)> {
  changed = sent_at - 60 * @lately.minutes - @lately.seconds
  began = changed - 60 * @earlier.minutes - @earlier.seconds
  [
    (none, sent_at - 4 * 3_600, began),
    (@earlier.work, began, changed),
    (@lately.work, changed, sent_at),
  ]
}

// ## The sites

type Offset = Int where -720 <= it <= 840
type MinuteOfDay = Int where 0 <= it < 1_440
type Length = Int where 1 <= it <= 150
type Capacity = Int where 8 <= it <= 24
type FallbackTenths = Int where 251 <= it <= 335  // The server refuses one in the first row.
type Walk = Int where 1 <= it <= 3

// What varies between sites. Play begins `opens_for` minutes before the no-work hours.
data Layout {
  utc_offset: Offset,
  closes_at: MinuteOfDay,
  closed_for: Length,
  opens_for: Length,
  has_uneven_table: Bool,
  fallback: FallbackTenths,
  limit: HotTenths?,
  max_age: Gap,
  capacities: [Capacity; 2],
  deck_walks: [Walk?; 2],
  basement_walks: [Walk?; 2],
}

// This describes site.json.
const example_layout: Layout = Layout {
  utc_offset: 240,
  closes_at: 12 * 60 + 30,
  closed_for: 150,
  opens_for: 90,
  has_uneven_table: false,
  fallback: 315,
  limit: 450,
  max_age: 5,
  capacities: [12, 20],
  deck_walks: [1, 2],
  basement_walks: [2, 1],
}

// Each hotter row, each heavier task and a newcomer take one step down the same ladder.
fn Layout.cell(self, row: Int, task: Int, is_new: Bool) -> Int {
  ladder = if @has_uneven_table {
    [60, 50, 48, 36, 25, 18, 9, 1, 0]
  } else {
    [60, 60, 60, 45, 30, 15, 0, 0, 0]
  }

  ladder[row + task + if is_new { 1 } else { 0 }]
}

// Seconds count from a midnight on the site's clock.
fn Layout.first_second(self) -> Int { 60 * (1_440 + @closes_at - @opens_for) }

fn Layout.moment(self, second: Int) -> Moment {
  example.moment("2027-07-01 04:00:00") - 1m * @utc_offset + 1s * second
}

fn clock(minute: Int) -> Text {
  "{(minute / 60 % 24).zero_pad(2)}:{(minute % 60).zero_pad(2)}"
}

fn walks_json(walks: [Walk?; 2]) -> Text {
  [0, 1][..].filter_map(i => walks[i].map(walk => "\"{shelter_names[i]}\": {walk}")).join(", ")
}

fn Layout.site(self) -> Site {
  rows = List.filled_by(row_tops.size, row => {
    """
      \{"up_to_wbgt": {Wbgt.units(row_tops[row])},
        "accustomed": {List.filled_by(4, task => @cell(row, task, false))},
        "newcomers": {List.filled_by(4, task => @cell(row, task, true))}}
      """
  })

  limit = @limit.map(it => "\"hottest_credible_wbgt\": {Wbgt.units(it)},") else ""
  json.decode_strict<Site>("""
    \{"tables": \{"days_to_acclimatize": 7, "rows": [{rows.join(", ")}], "fallback": \{{limit}
        "wbgt": {Wbgt.units(@fallback)}, "max_age_minutes": {@max_age}, "coolest_credible_wbgt": 5}},
      "no_work_hours": \{"utc_offset_minutes": {@utc_offset},
        "periods": [\{"from": "{clock(@closes_at)}", "until": "{clock(@closes_at + @closed_for)}"}]},
      "tasks": \{"survey": "light", "rebar": "moderate", "concrete": "heavy", "digging": "very_heavy"},
      "crews": ["crew-0", "crew-1", "crew-2"],
      "sensors": ["deck-east", "deck-west", "basement"],
      "shelter_capacity": \{"deck-cabin": {@capacities[0]}, "ground-canteen": {@capacities[1]}},
      "locations": \{
        "deck": \{"sensors": ["deck-east", "deck-west"], "metres_to_shelter": \{{walks_json(@deck_walks)}}},
        "basement": \{"sensors": ["basement"], "metres_to_shelter": \{{walks_json(@basement_walks)}}}}}
    """)
}

// ## The server

fn Work.place(self) -> Str {
  if @is_on_deck { "deck" } else { "basement" }
}

fn reading(site: Site, tenths: Int?) -> Reading {
  Reading.of(Wbgt.units(tenths else return :fault), site.tables.fallback)
}

fn Question.body(self, layout: Layout, sent_at: Int) -> Text {
  spells = @spells(sent_at).map(((work, from, _)) => {
    fields = json.object().put("from", layout.moment(from))
    json.decode<json.Tree>(match work {
      some(it) => fields.put("task", task_names[it.task]).put("location", it.place()).finish()
      none => fields.put("task", "rest").finish()
    })
  })

  json.object()
    .put("sent_at", layout.moment(sent_at))
    .put("location", @next.place())
    .put("task", task_names[@next.task])
    .put("workers", @workers)
    .put("days_in_heat", if @is_new { 6 } else { 7 })
    .put("activity", spells)
    .finish()
}

// Returns the advice for each question that isn't superseded. Every reading is `extra_tenths`
// hotter, and the `faulty` sensor follows each of its readings with a fault.
fn play_server(
  site: Site,
  layout: Layout,
  steps: [Step],
  extra_tenths: Int = 0,
  faulty: Sensor? = none,
) -> List<Advice> {
  var state = State(), second = layout.first_second(), answers = List<Advice>()
  for index, step in steps {
    second += step.seconds()
    now = layout.moment(second)
    for (sensor, tenths) in step.readings() {
      state.record_reading(
        sensor_names[sensor],
        reading(site, tenths.map(it => it + extra_tenths)),
        now,
      )
      if faulty == sensor { state.record_reading(sensor_names[sensor], :fault, now) }
    }

    :ask(question) = step else continue
    report = activity.parse_report(question.body(layout, second + question.error))
    _ = state.admit(:crew, "crew-{question.crew}", [u8(index)], report.sent_at, now) catch _ {
      continue
    }

    answers.push(state.advise(site, "crew-{question.crew}", report, now))
  }

  answers
}

// ## The model

const whole_hour = 3_600_000  // Each of the ladders' allowances divides this.

data Heard { second: Int, sensor: Sensor, tenths: Int?, is_fault: Bool }
data Held { shelter: Int, workers: Int, from: Int, until: Int }
data Shift { question: Question, allowed: Int, until: Int, recall: (Int, Recall)? = none }

type Model {
  layout: Layout,
  now: Int,
  extra_ms: Int = 0,  // since that second began
  heard: List<Heard> = [],
  last_sent_at: Map<Crew, Int> = Map(),
  shares: Map<(Crew, Int), Int> = Map(),  // for each second, what a minute of its work would use
  held: Map<Crew, Held> = Map(),
  shifts: Map<Crew, Shift> = Map(),
}

// A reading above the limit is a fault, and the place is still taken to be as hot as the limit.
fn Model.hear(edit self, sensor: Sensor, tenths: Int?) {
  @heard.push(
    if tenths is some(read) and @layout.limit is some(limit) and read > limit {
      Heard { second: @now, sensor, tenths: limit, is_fault: true }
    } else {
      Heard { second: @now, sensor, tenths, is_fault: tenths is none }
    }
  )
}

fn Model.now_ms(self) -> Int { 1_000 * @now + @extra_ms }

// Returns the sensor's heat at that instant, and whether it had failed.
fn Model.sensor(self, sensor: Sensor, time_ms: Int) -> (Int, Bool) {
  heard = @heard.filter(it => it.sensor == sensor and 1_000 * it.second <= time_ms)
  last_good = heard.last_where(it => it.tenths is not none) else return (@layout.fallback, true)
  lately = heard.filter(it => it.second / 60 >= last_good.second / 60)
  hottest = lately.filter_map(it => it.tenths).max() else panic("there's one")
  silent_ms = time_ms - 1_000 * last_good.second
  has_failed = lately.any(it => it.is_fault) or silent_ms > 60_000 * @layout.max_age
  (if has_failed { max(hottest, @layout.fallback) } else { hottest }, has_failed)
}

fn Work.sensors(self) -> List<Sensor> {
  if @is_on_deck { [0, 1] } else { [2] }
}

fn Model.heat(self, work: Work, time_ms: Int) -> Int {
  work.sensors().map(it => @sensor(it, time_ms).0).max() else panic("there's one")
}

fn Model.failed_sensors(self, work: Work) -> List<Name> {
  work.sensors().filter(it => @sensor(it, @now_ms()).1).map(it => sensor_names[it])
}

fn Model.allowed(self, work: Work, is_new: Bool, time_ms: Int) -> Int {
  heat = @heat(work, time_ms)
  row = row_tops[..].count(top => heat > top)
  if row == row_tops.size { 0 } else { @layout.cell(row, work.task, is_new) }
}

fn share(allowed: Int) -> Int {
  if allowed == 0 { whole_hour + 1 } else { whole_hour / allowed }
}

// Whether any of the minute from this second is in no-work hours.
fn Model.is_closed(self, from: Int) -> Bool {
  any second in from..from + 60 {
    (second / 60 - @layout.closes_at).floor_mod(1_440) < @layout.closed_for
  }
}

// Work counts at the heat as its minute ended, and at no less than the heat while it was done. A
// place only cools when a sensor is heard, so that's at its most just before then, or as work ends.
fn Model.remember(edit self, question: Question, sent_at: Int) {
  heard_at = Set.of(@heard.map(it => it.second))
  for (spell, from, until) in question.spells(sent_at) {
    work = spell else continue
    var reported = 0
    first = max(from, sent_at - 3_600)
    for second in first..until {
      if second == first or second % 60 == 0 {
        minute_end_ms = min(second / 60 * 60_000 + 59_999, @now_ms())
        reported = share(@allowed(work, question.is_new, minute_end_ms))
      }

      if second < @now and (second + 1 == until or heard_at.has(second + 1)) {
        reported = max(reported, share(@allowed(work, question.is_new, 1_000 * second + 999)))
      }

      edit known = @shares.get_or_insert((question.crew, second), 0)
      known = max(known, reported)
    }
  }
}

// The crew's last 3,600 seconds. A minute on the clock counts at its hardest, from its first second
// of work to its last.
fn Model.timeline(self, crew: Crew, sent_at: Int) -> List<Int> {
  var timeline = List.filled(3_600, 0)
  start = sent_at - 3_600
  for minute in start / 60..=sent_at / 60 {
    shares = List.filled_by(60, i => @shares.get((crew, 60 * minute + i)) else 0)
    first = shares.find_where(it => it > 0) else continue
    last = shares.find_last_where(it => it > 0) else continue
    hardest = shares.max() else continue
    for second in max(60 * minute + first, start)..min(60 * minute + last + 1, sent_at) {
      timeline[second - start] = hardest
    }
  }

  timeline
}

fn percent(timeline: List<Int>) -> Int {
  used = (100 * timeline.sum(it => min(it, whole_hour))).ceil_div(60 * whole_hour)
  if timeline.has(share(0)) { max(used, 101) } else { used }
}

// Adds a minute of work to the timeline, unless an hour that ends during it would be overrun.
fn try_work(edit timeline: List<Int>, allowed: Int) -> Bool {
  hour = timeline.last_items(3_600)
  var used = hour.sum()
  if allowed == 0 or used > 60 * whole_hour or hour.has(share(0)) { return false }
  for second in 0..60 {
    used += share(allowed) - hour[second]
    if used > 60 * whole_hour { return false }
  }

  timeline.grow_by(60, share(allowed))
  true
}

fn is_recovered(timeline: List<Int>, allowed: Int) -> Bool {
  var trial = copy timeline
  for _ in 0..allowed {
    if not try_work(edit trial, allowed) { return false }
  }

  true
}

fn Model.has_room(self, wanted: Held) -> Bool {
  others = @held.values().filter(it => it.shelter == wanted.shelter)
  every second in wanted.from..wanted.until {
    others.sum(it => if it.from <= second < it.until { it.workers } else { 0 }) + wanted.workers
      <= @layout.capacities[wanted.shelter]
  }
}

fn Model.book(edit self, question: Question, work: Int, rest: Int) -> Place? {
  before = @held.swap_remove(question.crew)
  if rest == 0 { return none }
  stop = @now + 60 * work
  from = max(stop + min(question.error, 0), @now)
  until = stop + 60 * rest
  walks = if question.next.is_on_deck { @layout.deck_walks } else { @layout.basement_walks }
  for shelter in [0, 1][..].filter(it => walks[it] is not none).sorted_by(it => walks[it] else 0) {
    for wait in 0..=60 {
      wanted = Held { shelter, workers: question.workers, from: from + wait, until }
      if until - wanted.from >= 60 and @has_room(wanted) {
        @held[question.crew] = wanted
        return wanted.place(from, stop, until)
      }
    }
  }

  kept = try before
  place = kept.place(from, stop, until)
  if place.minutes == 0 or kept.workers < question.workers { return none }
  @held[question.crew] = kept
  place
}

// The work ends at `stop`, or as early as `from` if the request was delayed.
fn Held.place(self, from: Int, stop: Int, until: Int) -> Place {
  var seconds = 0
  for second in stop..until {
    if @from <= second < @until { seconds += 1 }
  }

  wait_seconds: Int? = if @from > from { @from - from } else { none }
  Place { name: shelter_names[@shelter], wait_seconds, minutes: seconds / 60 }
}

// Whatever the rounding, no hour that ends during the work may have more than the tables allow.
fn Model.expect_no_overrun(self, crew: Crew, sent_at: Int, work: Int, allowed: Int) {
  past = List.filled_by(3_600, i => @shares.get((crew, sent_at - 3_600 + i)) else 0)
  var used = past.sum()
  for second in 0..60 * work {
    used += share(allowed) - past[second]
    expect used <= 60 * whole_hour
  }
}

fn Model.ask(edit self, question: Question) -> Advice? {
  sent_at = @now + question.error
  if sent_at < (@last_sent_at.get(question.crew) else 0) { return none }
  @last_sent_at[question.crew] = sent_at
  @remember(question, sent_at)

  allowed = @allowed(question.next, question.is_new, @now_ms())
  var timeline = @timeline(question.crew, sent_at)
  exposure_percent = percent(timeline)
  var work = 0, rest = if allowed == 0 { 60 } else { 0 }
  while work < 60 and not @is_closed(@now + 60 * work) and try_work(edit timeline, allowed) {
    work += 1
  }

  while not is_recovered(timeline, allowed) {
    timeline.grow_by(60, 0)
    rest += 1
  }

  while @is_closed(@now + 60 * (work + rest)) { rest += 1 }

  @expect_no_overrun(question.crew, sent_at, work, allowed)
  @shifts[question.crew] = Shift { question, allowed, until: @now + 60 * work }
  reason: Reason = if @is_closed(@now + 60 * work) {
    :no_work_hours
  } else if allowed == 0 {
    :too_hot
  } else if rest == 0 {
    :no_break_due
  } else {
    :exposure
  }

  Advice {
    work_minutes: work,
    rest_minutes: rest,
    reason,
    shelter: @book(question, work, rest),
    wbgt: Wbgt.units(@heat(question.next, @now_ms())),
    failed_sensors: @failed_sensors(question.next),
    exposure_percent,
  }
}

fn play_model(layout: Layout, steps: [Step]) -> List<Advice> {
  var model = Model { layout, now: layout.first_second() }, answers = List<Advice>()
  for step in steps {
    model.now += step.seconds()
    for (sensor, tenths) in step.readings() { model.hear(sensor, tenths) }

    if step is :ask(question) and model.ask(question) is some(advice) { answers.push(advice) }
  }

  answers
}

// ## The tests

type Steps = List<Step> where it.size <= 30

test "the server agrees with the model on the example site" (steps: Steps) {
  expect play_server(example.site(), example_layout, steps) == play_model(example_layout, steps)
}

test "the server agrees with the model on other sites" (layout: Layout, steps: Steps) {
  expect play_server(layout.site(), layout, steps) == play_model(layout, steps)
}

// Crews that do the same work, and ask when another's break is about to begin or end.
data Turn {
  crew: Crew,
  worked: Seconds,
  has_worked: Bool,
  workers: CrewSize,
  error: ClockError,
  then: Choice,
}

type Choice = Int where 0 <= it < 4
type Turns = List<Turn> where it.size <= 10

fn Turn.steps(self) -> List<Step> {
  rebar = Work { is_on_deck: true, task: 1 }
  earlier = Spell { work: none, minutes: 0, seconds: 0 }
  lately = Spell { work: rebar, minutes: if @has_worked { 30 } else { 0 }, seconds: @worked }
  question = Question {
    crew: @crew,
    next: rebar,
    earlier,
    lately,
    workers: @workers,
    is_new: false,
    error: @error,
  }

  [:ask(question)] + match @then {
    0 => [:pause(@worked)]
    1 => [:wait(10)]
    2 => [:wait(14), :wait(15), :pause(@worked)]
    else => [:read_all(330, 240)]
  }
}

test "the server agrees with the model when crews take turns" (turns: Turns, canteen: Capacity) {
  layout = Layout { ..example_layout, opens_for: 150, capacities: [13, canteen] }
  steps = turns.flat_map(turn => turn.steps())
  expect play_server(layout.site(), layout, steps) == play_model(layout, steps)
}

test "on a hotter day, the same reports never get a longer working period" (
  steps: Steps,
  extra_tenths: Gap,
) {
  hotter = play_server(example.site(), example_layout, steps, extra_tenths)
  for i, cooler in play_server(example.site(), example_layout, steps) {
    expect hotter[i].work_minutes <= cooler.work_minutes
  }
}

test "with a faulty sensor, the same reports never get a longer working period" (
  layout: Layout,
  steps: Steps,
  faulty: Sensor,
) {
  failed = play_server(layout.site(), layout, steps, faulty: faulty)
  for i, working in play_server(layout.site(), layout, steps) {
    expect failed[i].work_minutes <= working.work_minutes
  }
}

test "a limit changes nobody's work, rest, shelter or exposure" (layout: Layout, steps: Steps) {
  limited = play_server(layout.site(), layout, steps)
  for i, believed in play_server(Layout { ..layout, limit: none }.site(), layout, steps) {
    expect limited[i]
      == Advice { ..believed, wbgt: limited[i].wbgt, failed_sensors: limited[i].failed_sensors }
  }
}

// ## Recalls

// What the officer sees, with what each of those crews would get for a check-in.
type Standing = List<(RecalledCrew, Recall?)>

// The site file that the server is restarted with, just before one of the steps.
data Restart {
  before_step: Gap,
  has_uneven_table: Bool,
  fallback: FallbackTenths,
  limit: HotTenths?,
  closes_in: Length,
}

fn Restart.applied_to(self, layout: Layout, second: Int) -> Layout {
  Layout {
    ..layout,
    has_uneven_table: @has_uneven_table,
    fallback: @fallback,
    limit: @limit,
    closes_at: (second / 60 + @closes_in - 1) % 1_440,
  }
}

// Time passes as it does in watching.stet, but with no wakes other than those that it asks for.
fn State.watch(edit self, site: Site, from: Moment, until: Moment) {
  var now = from
  while now <= until {
    @recall_crews(site, @places_to_recall(site, now), now)
    now = @next_change(site, now)
  }
}

fn server_recalls(first_layout: Layout, steps: [Step], restart: Restart?) -> List<Standing> {
  var layout = first_layout, site = layout.site(), second = layout.first_second()
  var state = State(), seen = List<Standing>()
  for index, step in steps {
    if restart is some(it) and it.before_step == index {
      layout = it.applied_to(layout, second)
      site = layout.site()
    }

    state.watch(site, layout.moment(second), layout.moment(second + step.seconds()))
    second += step.seconds()
    now = layout.moment(second)
    for (sensor, tenths) in step.readings() {
      state.take_reading(site, sensor_names[sensor], reading(site, tenths), now)
    }

    if step is :ask(question) {
      crew: Name = "crew-{question.crew}"
      report = activity.parse_report(question.body(layout, second + question.error))
      if (state.admit(:crew, crew, [u8(index)], report.sent_at, now) is :fresh) catch _ { false } {
        state.begin_period(site, crew, report, "", state.advise(site, crew, report, now), now)
      }
    }

    listed = state.list_recalls(site, 0, now).crews
    seen.push(listed.map(it => (it, state.standing_recall(it.crew, now))))
  }

  seen
}

fn Model.recall_crews(edit self) {
  for crew in @shifts.keys() {
    shift = @shifts[crew]
    if shift.recall is not none or @now >= shift.until { continue }
    work = shift.question.next
    is_closed = @is_closed(@now / 60 * 60)
    allowed = if is_closed { 0 } else { @allowed(work, shift.question.is_new, @now_ms()) }
    if allowed >= shift.allowed { continue }
    recall = Recall {
      wbgt: Wbgt.units(@heat(work, @now_ms())),
      failed_sensors: @failed_sensors(work),
    }

    @shifts[crew].recall = (@now_ms(), recall)
  }
}

// A silence becomes too long just after a second begins, and no-work hours begin on one.
fn Model.pass_second(edit self) {
  @extra_ms = 1
  @recall_crews()
  @extra_ms = 0
  @now += 1
  @recall_crews()
}

fn Model.standing(self) -> Standing {
  var recalls = List<(Int, Crew, Shift, Recall)>()
  for crew, shift in @shifts {
    if shift.recall is some((made_ms, recall)) and @now < shift.until + 3_600 {
      recalls.push((made_ms, crew, shift, recall))
    }
  }

  recalls.sorted_by(it => (it.0, it.1)).map(((made_ms, crew, shift, recall)) => {
    listed = RecalledCrew {
      crew: "crew-{crew}",
      location: shift.question.next.place(),
      workers: shift.question.workers,
      seconds: (1_000 * @now - made_ms) / 1_000,
    }

    (listed, some(recall))
  })
}

fn model_recalls(layout: Layout, steps: [Step], restart: Restart?) -> List<Standing> {
  var model = Model { layout, now: layout.first_second() }, seen = List<Standing>()
  for index, step in steps {
    if restart is some(it) and it.before_step == index {
      model.layout = it.applied_to(model.layout, model.now)
      model.recall_crews()
    }

    for _ in 0..step.seconds() { model.pass_second() }
    for (sensor, tenths) in step.readings() {
      model.hear(sensor, tenths)
      model.recall_crews()
    }

    if step is :ask(question) { _ = model.ask(question) }
    seen.push(model.standing())
  }

  seen
}

// A cool start and rested crews give long periods, and so plenty to recall.
test "the server recalls the crews that the model does, when it does" (
  layout: Layout,
  first_tasks: [Work; 3],
  later: Steps,
  restart: Restart?,
) {
  rested = Spell { work: none, minutes: 0, seconds: 0 }
  var steps: List<Step> = [:read_all(270, 270)]
  for crew in 0..3 {
    steps.push(:ask(Question {
      crew,
      next: first_tasks[crew],
      earlier: rested,
      lately: rested,
      workers: 8,
      is_new: crew == 0,
      error: 0,
    }))
  }

  steps += later
  expect server_recalls(layout, steps, restart) == model_recalls(layout, steps, restart)
}
