// The changes that begin a crew's period and recall it.
part of state

// With these, a request needn't look at every crew.
data PeriodIndexes {
  unrecalled: store.Index<Text>,  // by location
  recalled: store.Index<Moment>,  // by the end of the period
}

PeriodIndexes is store.Indexes<Text, Period> {
  fn add_keys(edit self, _crew: Text, period: Period) {
    if period.recalled is none {
      @unrecalled.add(period.location)
    } else {
      @recalled.add(period.until)
    }
  }
}

// Replaces the crew's period with the one that its report has just been given, which ends any
// recall.
pub fn State.begin_period(
  edit self,
  site: Site,
  crew: Name,
  report: Report,
  signature: Str,
  advice: Advice,
  now: Moment,
) {
  if advice.work_minutes == 0 { return @periods.remove(crew) }
  workload = site.tasks.get(report.task) else panic("advice is only given for the site's tasks")
  conditions = Conditions { wbgt: advice.wbgt, workload, days_in_heat: report.days_in_heat }
  @periods.put(crew, Period {
    location: report.location,
    task: report.task,
    workers: report.workers,
    days_in_heat: report.days_in_heat,
    allowance: site.tables.allowance(conditions),
    until: now + 1m * advice.work_minutes,
    signature,
  })
}

// What a recall from this place would say now.
fn State.recall_message(self, site: Site, place: Str, now: Moment) -> Recall {
  location = site.locations.get(place)
    else return Recall { wbgt: site.tables.fallback.wbgt, failed_sensors: [] }
  Recall {
    wbgt: @heat(site, location, now, now),
    failed_sensors: @failed_sensors(site, location, now),
  }
}

// Recalls the crews at this place that the tables now allow less.
fn State.recall_from(edit self, site: Site, place: Str, now: Moment) {
  crews = @periods.all_with_key(it => it.unrecalled, place).keys()
  if crews.is_empty() { return }
  message = @recall_message(site, place, now)
  for crew in crews {
    if @periods.get(crew) is some(period) and period.needs_recall(site, message.wbgt, now) {
      @periods.put(crew, Period { ..period, recalled: Recalled { at: now, message } })
    }
  }
}

pub fn State.recall_crews(edit self, site: Site, places: [Name], now: Moment) {
  for place in places { @recall_from(site, place, now) }
}

// Records a reading or a fault, and recalls the crews near the sensor that are now allowed less.
pub fn State.take_reading(edit self, site: Site, sensor: Name, reading: Wbgt?, now: Moment) {
  // The reading mustn't hide a silence that hasn't been noticed yet.
  places = site.places_near(sensor)
  @recall_crews(site, places, now)
  @record_reading(sensor, reading, now)
  @recall_crews(site, places, now)
}

// The places where a crew needs a recall, including any that the site file has lost.
pub fn State.places_to_recall(self, site: Site, now: Moment) -> List<Name> {
  open = @periods.all().values().filter(period => period.is_open(now))
  var places = List<Name>()
  for place, periods in open.group_by(period => period.location) {
    wbgt = @recall_message(site, place, now).wbgt
    if periods.any(period => period.needs_recall(site, wbgt, now)) { places.push(place) }
  }

  places
}

// The next time that the tables may allow less with no word from a sensor. That's when one has been
// silent for too long, or else the next minute, since no-work hours may begin then.
pub fn State.next_change(self, site: Site, now: Moment) -> Moment {
  var next = now.round_down(1m) + 1m
  for sensor in site.sensors {
    silent_from = @sensor_log(sensor).silent_from(site.tables.fallback) else continue
    if silent_from > now { next = min(next, silent_from) }
  }

  next
}

pub fn State.standing_recall(self, crew: Name, now: Moment) -> Recall? {
  @periods.get(crew)?.standing_recall(now)?.message
}

// ## Sending recalls

// Only call this for a fresh request. Anyone can send a copy, from anywhere.
pub fn State.set_address(edit self, crew: Name, address: net.Peer) { @addresses.put(crew, address) }

// A recall to send unasked, as a reply to the report that had this signature.
pub data Call { address: net.Peer, signature: Text, recall: Recall }

pub fn State.call_to(self, crew: Str, now: Moment) -> Call? {
  period = try @periods.get(crew)
  recall = try period.recall_to_send(now)
  Call { address: try @addresses.get(crew), signature: period.signature, recall }
}

// The recalled crews whose periods haven't ended.
pub fn State.crews_to_call(self, now: Moment) -> List<Text> {
  @periods.all_by(it => it.recalled).after(now).keys()
}

// ## The safety officer

// The recalls that stand for the site's crews, from the oldest, with ties by name.
pub fn State.list_recalls(self, site: Site, skip: Skip, now: Moment) -> RecallList {
  standing = @periods.all().to_list().filter_map(((crew, period)) => {
    recalled = try period.standing_recall(now)
    if not site.crews.has(crew) { return none }

    // If the clock has been set back, the recall may seem to be in the future.
    seconds = max(now - recalled.at, 0s).seconds()
    (
      recalled.at,
      RecalledCrew { crew, location: period.location, workers: period.workers, seconds },
    )
  })

  oldest_first = standing.sorted_by(((at, listed)) => (at, listed.crew[..])).map(it => it.1)
  RecallList {
    total: standing.size,
    crews: oldest_first[min(skip, standing.size)..].first_items(max_listed_crews),
  }
}
