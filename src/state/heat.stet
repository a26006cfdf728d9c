// Files what each sensor sends, and works out how hot that makes a location.
part of state

fn State.sensor_log(self, sensor: Name) -> SensorLog { @sensor_logs.get(sensor) else SensorLog() }

pub fn State.record_reading(edit self, sensor: Name, reading: Reading, now: Moment) {
  // It counts at once.
  claim if reading.wbgt() is some(wbgt) {
    @sensor_log(sensor).last_reading(now) is some(last) and last >= wbgt
  }

  claim if reading.is_fault() {
    every fallback: tables.Fallback { not @sensor_log(sensor).is_trusted(now, fallback) }
  }

  // Whatever the clock has done, it's the sensor's last word, and a fault keeps its last reading.
  claim if reading.is_fault() { @sensor_log(sensor).ends_in_fault() }
  claim match reading.wbgt() {
    some(wbgt) => @sensor_log(sensor).last_read_at_least(wbgt)
    none => every wbgt: Wbgt {
      if (old self).sensor_log(sensor).last_read_at_least(wbgt) {
        @sensor_log(sensor).last_read_at_least(wbgt)
      }
    }
  }

  // If no more is heard, trust ends just when the silence is longer than the tables allow.
  claim every fallback: tables.Fallback {
    every later: Moment {
      if later >= now {
        @sensor_log(sensor).is_trusted(later, fallback)
          == (@sensor_log(sensor).is_trusted(now, fallback)
            and later.ms() - now.ms() <= fallback.max_age_minutes * minute_ms)
      }
    }
  }

  // It changes nothing but that sensor's log.
  claim @sensor_logs.differs_only_at(old @sensor_logs, sensor)
  claim identical(self, State { ..old self, sensor_logs: @sensor_logs })

  var log = @sensor_log(sensor)
  log.record(now, reading)
  @sensor_logs.put(sensor, log)
}

pub fn State.is_copy_a_fault(self, site: Site, sensor: Name, sent: Measurement) -> Bool {
  @sensor_log(sensor).is_copy_a_fault(sent, site.tables.fallback)
}

pub fn State.has_unnoted_set_back(self, site: Site, now: Moment) -> Bool {
  site.sensors.any(sensor => @sensor_log(sensor).has_unnoted_set_back(now))
}

// Saves which sensors have failed because the clock was set back, for work that's reported later.
pub fn State.note_set_back(edit self, site: Site, now: Moment) {
  claim identical(self, State { ..old self, sensor_logs: @sensor_logs })

  for sensor in site.sensors {
    var log = @sensor_log(sensor)
    if not log.has_unnoted_set_back(now) { continue }
    log.note_set_back(now)
    @sensor_logs.put(sensor, log)
  }
}

// How hot a location is now.
fn State.heat(self, site: Site, location: Location, now: Moment) -> Wbgt {
  spec fallback = site.tables.fallback
  claim every sensor in location.sensors {
    log = @sensor_log(sensor)
    (log.is_trusted(now, fallback) or result >= fallback.wbgt)
      and if log.last_wbgt() is some(last) { result >= last }
  }

  claim any sensor in location.sensors { @sensor_log(sensor).reaches(result, now, fallback) }

  sensors.heat(location.sensors.map(sensor => @sensor_log(sensor)), now, site.tables.fallback)
}

// The heat that work at a location counts at, which is the most that any of its sensors gives.
fn State.heat_during(
  self,
  site: Site,
  location: Location,
  work: PartOfMinute,
  now: Moment,
) -> Wbgt {
  claim every sensor in location.sensors {
    result >= @sensor_log(sensor).heat_during(work, now, site.tables.fallback)
  }

  claim any sensor in location.sensors {
    result == @sensor_log(sensor).heat_during(work, now, site.tables.fallback)
  }

  heats =
    location.sensors.map(sensor => @sensor_log(sensor).heat_during(work, now, site.tables.fallback))
  heats.max() else panic("a location has a sensor")
}

fn State.failed_sensors(self, site: Site, location: Location, now: Moment) -> List<Name> {
  // A sensor there is named if its last word was a fault, however long ago.
  claim every sensor in location.sensors {
    if @sensor_log(sensor).ends_in_fault() { result.has(sensor) }
  }

  location.sensors.filter(sensor => @sensor_log(sensor).has_failed(now, site.tables.fallback))
}
