// Proves the first rule of the reply itself, by asking for advice in two worlds.
part of state

// No sensor reads cooler now, or is working where the other's has failed, or was cooler during any
// work.
spec fn State.is_no_cooler_than(self, other: State, site: Site, now: Moment) -> Bool {
  fallback = site.tables.fallback
  every sensor: Name {
    (hot, cool) = (@sensor_log(sensor), other.sensor_log(sensor))
    hot.is_no_cooler_than(cool, now, fallback) and every work: PartOfMinute {
      hot.heat_during(work, now, fallback) >= cool.heat_during(work, now, fallback)
    }
  }
}

// Hotter readings now or in the past hour, a failed sensor, heavier work now or in the past hour,
// newer workers and more exposure on record never give a longer working period. The exposure that
// they leave is no less either, so the same goes for every later report.
pub fn harder_never_gets_longer(
  edit easier: State,
  easier_report: Report,
  edit harder: State,
  harder_report: Report,
  site: Site,
  crew: Name,
  now: Moment,
) -> ProofOnly<Bool> {
  proved require harder.is_no_cooler_than(easier, site, now)
  proved require harder_report.is_no_easier_than(easier_report, site)
  proved require harder.exposure(crew).includes_all(easier.exposure(crew))

  claim result

  spec cool = easier
  spec hot = harder
  easier_advice = easier.advise(site, crew, easier_report, now) catch _ { return proof_only(true) }
  harder_advice = harder.advise(site, crew, harder_report, now) catch _ { return proof_only(true) }

  // Every place has been at least as hot.
  prove every location: Location {
    hot.heat(site, location, now) >= cool.heat(site, location, now) and every work: PartOfMinute {
      hot.heat_during(site, location, work, now) >= cool.heat_during(site, location, work, now)
    }
  }

  // So the harder exposure has all of the easier report's work, and the easier has nothing more.
  proof activity.harder_includes_easier(
    site,
    harder.exposure(crew),
    easier_report,
    (place, work) => cool.heat_during(site, place, work, now),
    harder_report,
    (place, work) => hot.heat_during(site, place, work, now),
  )
  prove harder.exposure(crew).keeps(cool.exposure(crew), now)

  // So its moving hour is no easier, and its plan is no longer.
  proof harder.exposure(crew).has_no_easier_hour(easier.exposure(crew), easier_report.sent_at)
  proof planning.harder_never_gets_longer(
    site,
    easier.exposure(crew).hour_before(easier_report.sent_at),
    Conditions {
      wbgt: easier_advice.wbgt,
      workload: site.tasks[easier_report.task],
      days_in_heat: easier_report.days_in_heat,
    },
    harder.exposure(crew).hour_before(harder_report.sent_at),
    Conditions {
      wbgt: harder_advice.wbgt,
      workload: site.tasks[harder_report.task],
      days_in_heat: harder_report.days_in_heat,
    },
    now,
  )

  proof_only(
    harder_advice.work_minutes <= easier_advice.work_minutes
      and harder.exposure(crew).includes_all(easier.exposure(crew))
  )
}
