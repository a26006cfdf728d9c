import ./example { complaint_after }

fn allowance(wbgt: Wbgt, workload: Workload, days_in_heat: Size = 30) -> Allowance {
  example.site().tables.allowance(Conditions { wbgt, workload, days_in_heat })
}

test "a row includes its own temperature" {
  expect allowance(-5.0, :very_heavy) == 45
  expect allowance(30.0, :moderate) == 45
  expect allowance(30.1, :moderate) == 30
  expect allowance(32.5, :light) == 30
  expect allowance(32.6, :light) == 0
}

test "each workload has its column" {
  expect Workload.all.map(workload => allowance(29.0, workload)) == [60, 45, 30, 15]
}

test "a worker is a newcomer for the first seven days" {
  expect allowance(29.0, :heavy, days_in_heat: 6) == 15
  expect allowance(29.0, :heavy, days_in_heat: 7) == 30
}

test "a table that could reward harder conditions is refused" {
  expect complaint_after("[60, 60, 60, 45]", "[60, 60, 45, 60]").contains("heavier work")
  expect complaint_after("[15, 0, 0, 0]", "[30, 15, 5, 0]").contains("newcomers")
  expect complaint_after("[30, 15, 0, 0], ", "[50, 15, 0, 0], ").contains("hotter")
  expect complaint_after(`"newcomers": [60, 60, 45, 30]`, `"newcomers": [60, 40, 40, 30]`)
    .contains("hotter")
  expect complaint_after("31.5", each("30.0", "29.0")).contains("cool to hot")
  expect complaint_after("[60, 60, 60, 45]", "[61, 60, 60, 45]").contains("0 to 60")
}

test "tables with no rows allow no work, whatever the fallback" {
  empty = json.decode_strict<Tables>(
    `{"days_to_acclimatize":7,"rows":[],"fallback":{"wbgt":5,"max_age_minutes":5,"coolest_credible_wbgt":5}}`
  )
  expect empty.allowance(Conditions { wbgt: 5.0, workload: :light, days_in_heat: 30 }) == 0
}
