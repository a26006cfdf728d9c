// Begins each crew's period, makes the recalls that are owed, and finds those to send or list.
part of state

// With these, a request needn't look at every crew.
data PeriodIndexes {
  unrecalled: store.Index<Text>,  // by location
  recalled: store.Index<Moment>,  // by the end of the period
}

PeriodIndexes is store.Indexes<Text, Period> {
  fn add_keys(edit self, _crew: Text, period: Period) {
    if period.recalled is none {
      @unrecalled.add(period.location)
    } else {
      @recalled.add(period.until)
    }
  }
}

// Replaces the crew's period with the one that its report has just been given, which ends any
// recall.
pub fn State.begin_period(
  edit self,
  site: Site,
  crew: Name,
  report: Report,
  signature: Str,
  advice: Advice,
  now: Moment,
) {
  // The period is the advice's, from now, for the report's own work. No work makes no period.
  claim match @periods.row(crew) {
    none => advice.work_minutes == 0
    some(period) => advice.work_minutes > 0
      and period.recalled is none
      and period.until == now + 1m * advice.work_minutes
      and (period.location, period.task) == (report.location, report.task)
      and (period.workers, period.days_in_heat) == (report.workers, report.days_in_heat)
      and period.signature == signature
      and site.tasks.get(report.task) is some(workload)
      and period.allowance == site.tables.allowance(Conditions {
        wbgt: advice.wbgt,
        workload,
        days_in_heat: report.days_in_heat,
      })
  }

  claim @periods.differs_only_at(old @periods, crew)
  claim identical(self, State { ..old self, periods: @periods })

  if advice.work_minutes == 0 { return @periods.remove(crew) }
  workload = site.tasks.get(report.task) else panic("advice is only given for the site's tasks")
  conditions = Conditions { wbgt: advice.wbgt, workload, days_in_heat: report.days_in_heat }
  @periods.put(crew, Period {
    location: report.location,
    task: report.task,
    workers: report.workers,
    days_in_heat: report.days_in_heat,
    allowance: site.tables.allowance(conditions),
    until: now + 1m * advice.work_minutes,
    signature,
  })
}

pub fn State.period_count(self) -> Int { @periods.size() }

// What a recall from this place would say now.
fn State.recall_message(self, site: Site, place: Str, now: Moment) -> Recall {
  claim if site.locations.get(place) is some(there) {
    every sensor in there.sensors {
      if @sensor_log(sensor).ends_in_fault() { result.failed_sensors.has(sensor) }
    }
  }

  location = site.locations.get(place)
    else return Recall { wbgt: site.tables.fallback.wbgt, failed_sensors: [] }
  Recall { wbgt: @heat(site, location, now), failed_sensors: @failed_sensors(site, location, now) }
}

// Whether the period lasts, has no recall yet, and is allowed less than its advice was based on.
spec fn State.owes_recall(self, site: Site, period: Period, now: Moment) -> Bool {
  allowed = if site.locations.get(period.location) is some(location)
      and site.tasks.get(period.task) is some(workload)
      and not site.no_work_hours.covers(now.ms()) {
    wbgt = @heat(site, location, now)
    site.tables.allowance(Conditions { wbgt, workload, days_in_heat: period.days_in_heat })
  } else {
    0
  }

  period.recalled is none and now < period.until and allowed < period.allowance
}

// The period once it has any recall that's owed.
spec fn State.reviewed(self, site: Site, period: Period, now: Moment) -> Period {
  if not @owes_recall(site, period, now) { return period }
  message = @recall_message(site, period.location, now)
  Period { ..period, recalled: Recalled { at: now, message } }
}

// Recalls the crews at this place that the tables now allow less.
fn State.recall_from(edit self, site: Site, place: Str, now: Moment) {
  claim identical(self, State { ..old self, periods: @periods })
  claim every crew: Text {
    @periods.row(crew) == (old @periods).row(crew).map(was => {
      if was.location == place { (old self).reviewed(site, was, now) } else { was }
    })
  }

  crews = @periods.all_with_key(it => it.unrecalled, place).keys()
  if crews.is_empty() { return }
  message = @recall_message(site, place, now)
  for done, crew in crews {
    invariant identical(self, State { ..old self, periods: @periods })
    invariant every other: Text {
      @periods.row(other) == (old @periods).row(other).map(was => {
        if crews[..done].has(other) { (old self).reviewed(site, was, now) } else { was }
      })
    }

    if @periods.get(crew) is some(period) and period.needs_recall(site, message.wbgt, now) {
      @periods.put(crew, Period { ..period, recalled: Recalled { at: now, message } })
    }
  }
}

pub fn State.recall_crews(edit self, site: Site, places: [Name], now: Moment) {
  // Each crew at those places gets the recall that it's owed, and nothing else changes.
  claim identical(self, State { ..old self, periods: @periods })
  claim every crew: Text {
    @periods.row(crew) == (old @periods).row(crew).map(was => {
      if places.has(was.location) { (old self).reviewed(site, was, now) } else { was }
    })
  }

  for place in places { @recall_from(site, place, now) }
}

// Records a reading or a fault, and recalls the crews near the sensor that are now allowed less.
pub fn State.take_reading(edit self, site: Site, sensor: Name, reading: Reading, now: Moment) {
  claim identical(self, State { ..old self, sensor_logs: @sensor_logs, periods: @periods })

  // No crew near the sensor is left working on advice that the tables no longer allow.
  claim every crew: Text {
    if @periods.row(crew) is some(period)
        and site.locations.get(period.location) is some(location)
        and location.sensors.has(sensor) {
      not @owes_recall(site, period, now)
    }
  }

  // Whatever the other sensors say, nobody near it is left with more than this reading allows, or
  // than the fallback does after a fault.
  claim every crew: Text {
    if @periods.row(crew) is some(period)
        and period.is_open(now)
        and site.locations.get(period.location) is some(location)
        and location.sensors.has(sensor) {
      wbgt = reading.wbgt() else site.tables.fallback.wbgt
      period.allowance <= match site.tasks.get(period.task) {
        some(workload) =>
          site.tables.allowance(Conditions { wbgt, workload, days_in_heat: period.days_in_heat })
        none => 0
      }
    }
  }

  // A period only changes by getting a recall that was owed, just before the reading or after it.
  claim every crew: Text {
    match (old @periods).row(crew) {
      none => @periods.row(crew) is none
      some(was) => @periods.row(crew) == was
        or @periods.row(crew) == (old self).reviewed(site, was, now)
        or @periods.row(crew) == @reviewed(site, was, now)
    }
  }

  // The reading mustn't hide a silence that hasn't been noticed yet.
  places = site.places_near(sensor)
  @recall_crews(site, places, now)
  @record_reading(sensor, reading, now)
  @recall_crews(site, places, now)

  prove every easier: Conditions {
    every harder: Conditions {
      if harder.is_no_easier_than(easier) {
        site.tables.allowance(harder) <= site.tables.allowance(easier)
      }
    }
  } by {
    tables.harder_is_allowed_no_more(site.tables, easier, harder)
  }
}

// The places where a crew needs a recall, including any that the site file has lost.
pub fn State.places_to_recall(self, site: Site, now: Moment) -> List<Name> {
  claim every crew: Text {
    if @periods.row(crew) is some(period) and @owes_recall(site, period, now) {
      result.has(period.location)
    }
  }

  open = @periods.all().values().filter(period => period.is_open(now))
  Set.of(open.map(period => period.location)).keys().filter(place => @is_owing_at(site, place, now))
}

fn State.is_owing_at(self, site: Site, place: Str, now: Moment) -> Bool {
  claim every crew: Text {
    if @periods.row(crew) is some(period)
        and period.location == place
        and @owes_recall(site, period, now) {
      result
    }
  }

  wbgt = @recall_message(site, place, now).wbgt
  crews = @periods.all_with_key(it => it.unrecalled, place).keys()
  crews.any(crew => @periods.get(crew) is some(period) and period.needs_recall(site, wbgt, now))
}

// The next time that the tables may allow less with no word from a sensor. That's when one has been
// silent for too long, or else the next minute, since no-work hours may begin then.
pub fn State.next_change(self, site: Site, now: Moment) -> Moment {
  var next = now.round_down(1m) + 1m
  for sensor in site.sensors {
    silent_from = @sensor_log(sensor).silent_from(site.tables.fallback) else continue
    if silent_from > now { next = min(next, silent_from) }
  }

  next
}

pub fn State.standing_recall(self, crew: Name, now: Moment) -> Recall? {
  claim result
    == if @periods.row(crew) is some(period) and now < period.until + 1h {
      period.recalled?.message
    } else {
      none
    }

  @periods.get(crew)?.standing_recall(now)?.message
}

// Nobody's exposure, place in a shelter, period or recall is different.
pub spec fn State.has_same_crews_as(self, other: State) -> Bool {
  identical(@exposures, other.exposures)
    and identical(@bookings, other.bookings)
    and identical(@periods, other.periods)
}

// A crew is never recalled for the conditions that it has just been advised on.
pub fn new_advice_stands(
  edit state: State,
  site: Site,
  crew: Name,
  report: Report,
  now: Moment,
) -> ProofOnly<Bool> {
  claim result

  advice = state.advise(site, crew, report, now) catch _ { return proof_only(true) }
  state.begin_period(site, crew, report, "", advice, now)
  period = state.periods.get(crew) else return proof_only(true)
  proof_only(not state.owes_recall(site, period, now))
}

// ## Sending recalls

// Only call this for a fresh request. Anyone can send a copy, from anywhere.
pub fn State.set_address(edit self, crew: Name, address: net.Peer) {
  claim @addresses.row(crew) == address and @addresses.differs_only_at(old @addresses, crew)
  claim identical(self, State { ..old self, addresses: @addresses })

  @addresses.put(crew, address)
}

// A recall to send unasked, as a reply to the report that had this signature.
pub data Call { address: net.Peer, signature: Text, recall: Recall }

pub fn State.call_to(self, crew: Str, now: Moment) -> Call? {
  // It's the crew's own recall, to its own address, and only while its period lasts.
  claim match result {
    some(call) => @periods.row(crew) is some(period)
      and now < period.until
      and period.recalled?.message == call.recall
      and period.signature == call.signature
      and @addresses.row(crew) == call.address
    none => @addresses.row(crew) is none
      or not (@periods.row(crew) is some(period)
        and now < period.until
        and period.recalled is not none)
  }

  period = try @periods.get(crew)
  recall = try period.recall_to_send(now)
  Call { address: try @addresses.get(crew), signature: period.signature, recall }
}

// The recalled crews whose periods haven't ended.
pub fn State.crews_to_call(self, now: Moment) -> List<Text> {
  @periods.all_by(it => it.recalled).after(now).keys()
}

// ## The safety officer

// How many crews an officer is told of at once, which keeps the reply within one packet.
const max_listed_crews = 8

// The recalls that stand for the site's crews, from the oldest, with ties by name.
pub fn State.list_recalls(self, site: Site, skip: Skip, now: Moment) -> RecallList {
  standing = @periods.all().to_list().filter_map(((crew, period)) => {
    recalled = try period.standing_recall(now)
    if not site.crews.has(crew) { return none }

    // If the clock has been set back, the recall may seem to be in the future.
    seconds = max(now - recalled.at, 0s).seconds()
    (
      recalled.at,
      RecalledCrew { crew, location: period.location, workers: period.workers, seconds },
    )
  })

  oldest_first = standing.sorted_by(((at, listed)) => (at, listed.crew[..])).map(it => it.1)
  RecallList {
    total: standing.size,
    crews: oldest_first[min(skip, standing.size)..].first_items(max_listed_crews),
  }
}
