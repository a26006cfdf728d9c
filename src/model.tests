// Plays generated days on the example site, and compares each answer with a slow model. The model
// is written from README.md, remembers everything, and calls none of the server's rules.
import time
import ./activity
import ./example
import ./protocol { Advice }
import ./state { State }
import ./units { Name, Wbgt }

type Sensor = Int where 0 <= it < 3
type Crew = Int where 0 <= it < 3
type Tenths = Int where 240 <= it <= 335
type Gap = Int where 1 <= it <= 25
type Task = Int where 0 <= it < 4
type Spent = Int where 0 <= it <= 70
type CrewSize = Int where 4 <= it <= 13

data Work { is_on_deck: Bool, task: Task }

// The crew rested, and then did `past` for the last `spent` minutes.
data Question { crew: Crew, next: Work, past: Work, spent: Spent, workers: CrewSize, is_new: Bool }

type Step =
  | wait(Gap)
  | read_all(deck: Tenths, basement: Tenths)
  | read_one(Sensor, Tenths?)
  | ask(Question)

const sensor_names: [Name; 3] = ["deck-east", "deck-west", "basement"]
const task_names: [Str; 4] = ["survey", "rebar", "concrete", "digging"]
const first_minute = 11 * 60  // Minutes count from the site's midnight.

// ## The server

fn moment(minute: Int) -> Moment { example.moment("2027-07-01 00:00:00") + 1m * minute }

fn Work.place(self) -> Str {
  if @is_on_deck { "deck" } else { "basement" }
}

fn ask_server(edit state: State, question: Question, minute: Int) -> Advice {
  began = time.time_of_day(moment(minute - question.spent) + 4h)
  body = example.report(
    moment(minute),
    question.next.place(),
    task_names[question.next.task],
    "00:00:00 rest, {began} {task_names[question.past.task]} {question.past.place()}",
    question.workers,
    if question.is_new { 6 } else { 7 },
  )
  state.advise(example.site(), "crew-{question.crew}", activity.parse_report(body), moment(minute))
}

// Returns the advice for each question, when every reading is this much hotter.
fn play_server(steps: [Step], extra_tenths: Int = 0) -> List<Advice> {
  var state = State(), minute = first_minute, answers = List<Advice>()
  for step in steps {
    for (sensor, tenths) in step.readings() {
      reading = tenths.map(it => Wbgt.units(it + extra_tenths))
      state.record_reading(sensor_names[sensor], reading, moment(minute))
    }

    if step is :wait(gap) { minute += gap }
    if step is :ask(question) { answers.push(ask_server(edit state, question, minute)) }
  }

  answers
}

fn Step.readings(self) -> List<(Sensor, Tenths?)> {
  match self {
    :read_all(deck, basement) => [(0, deck), (1, 240), (2, basement)]
    :read_one(sensor, tenths) => [(sensor, tenths)]
    :wait(_) | :ask(_) => []
  }
}

// ## The model

const whole_hour = 180  // Each of the example's allowances divides this.

data Heard { minute: Int, sensor: Sensor, tenths: Tenths? }
data Held { shelter: Text, workers: Int, from: Int, until: Int }

type Model {
  now: Int = first_minute,
  heard: List<Heard> = [],
  shares: Map<(Crew, Int), Int> = Map(),  // how much of an hour each minute used
  held: Map<Crew, Held> = Map(),
}

fn Model.sensor_heat(self, sensor: Sensor, minute: Int) -> Int {
  heard = @heard.filter(it => it.sensor == sensor and it.minute <= minute)
  last_good = heard.last_where(it => it.tenths is not none) else return 315
  hottest = heard.filter(it => it.minute == last_good.minute).filter_map(it => it.tenths).max()
    else panic("there's one")
  has_fault = heard.any(it => it.minute >= last_good.minute and it.tenths is none)
  if has_fault or minute - last_good.minute > 5 { max(hottest, 315) } else { hottest }
}

fn Model.allowed(self, work: Work, is_new: Bool, minute: Int) -> Int {
  heat = if work.is_on_deck {
    max(@sensor_heat(0, minute), @sensor_heat(1, minute))
  } else {
    @sensor_heat(2, minute)
  }

  if heat > 325 { return 0 }

  // The example's table loses 15 minutes for each hotter row, each heavier task and a newcomer.
  row = [250, 280, 300, 315][..].count(top => heat > top)
  (90 - 15 * (row + work.task + if is_new { 1 } else { 0 })).clamp(0, 60)
}

fn share(allowed: Int) -> Int {
  if allowed == 0 { whole_hour + 1 } else { whole_hour / allowed }
}

fn is_midday(minute: Int) -> Bool { 12 * 60 + 30 <= minute < 15 * 60 }

// Adds a minute of work to the timeline, unless that would overrun the moving hour.
fn try_work(edit timeline: List<Int>, allowed: Int) -> Bool {
  if timeline.last_items(60).sum() > whole_hour { return false }
  if timeline.last_items(59).sum() + share(allowed) > whole_hour { return false }
  timeline.push(share(allowed))
  true
}

fn is_recovered(timeline: List<Int>, allowed: Int) -> Bool {
  var trial = copy timeline
  for _ in 0..allowed {
    if not try_work(edit trial, allowed) { return false }
  }

  true
}

fn Model.occupancy(self, shelter: Str, minute: Int) -> Int {
  @held.values()
    .filter(it => it.shelter == shelter and it.from <= minute < it.until)
    .sum(it => it.workers)
}

fn Model.book(edit self, question: Question, from: Int, until: Int) -> Text? {
  before = @held.swap_remove(question.crew)
  if from == until { return none }
  var by_distance: List<(Str, Int)> = [("deck-cabin", 12), ("ground-canteen", 20)]
  if not question.next.is_on_deck { by_distance.reverse() }
  for (shelter, capacity) in by_distance {
    if every minute in from..until { @occupancy(shelter, minute) + question.workers <= capacity } {
      @held[question.crew] = Held { shelter, workers: question.workers, from, until }
      return shelter
    }
  }

  kept = try before
  if not (kept.from <= from < kept.until and kept.workers >= question.workers) { return none }
  @held[question.crew] = kept
  kept.shelter
}

// Returns the minutes of work and of rest, and the shelter.
fn Model.ask(edit self, question: Question) -> (Int, Int, Text?) {
  for minute in @now - min(question.spent, 60)..@now {
    reported = share(@allowed(question.past, question.is_new, minute))
    edit known = @shares.get_or_insert((question.crew, minute), 0)
    known = max(known, reported)
  }

  allowed = @allowed(question.next, question.is_new, @now)
  var timeline = List.filled_by(60, i => @shares.get((question.crew, @now - 60 + i)) else 0)
  var work = 0, rest = if allowed == 0 { 60 } else { 0 }
  while work < 60 and not is_midday(@now + work) and try_work(edit timeline, allowed) { work += 1 }
  while not is_recovered(timeline, allowed) or is_midday(@now + work + rest) {
    timeline.push(0)
    rest += 1
  }

  (work, rest, @book(question, @now + work, @now + work + rest))
}

fn play_model(steps: [Step]) -> List<(Int, Int, Text?)> {
  var model = Model {}, answers = List<(Int, Int, Text?)>()
  for step in steps {
    for (sensor, tenths) in step.readings() {
      model.heard.push(Heard { minute: model.now, sensor, tenths })
    }

    if step is :wait(gap) { model.now += gap }
    if step is :ask(question) { answers.push(model.ask(question)) }
  }

  answers
}

// ## The tests

// No run of these can reach midnight.
type Steps = List<Step> where it.size <= 30

test "the server agrees with the model" (steps: Steps) {
  answers = play_server(steps)
    .map(it => (it.work_minutes, it.rest_minutes, it.shelter.map(place => Text(place.name))))
  expect answers == play_model(steps)
}

test "on a hotter day, the same reports never get a longer working period" (
  steps: Steps,
  extra_tenths: Gap,
) {
  hotter = play_server(steps, extra_tenths)
  for i, cooler in play_server(steps) { expect hotter[i].work_minutes <= cooler.work_minutes }
}
