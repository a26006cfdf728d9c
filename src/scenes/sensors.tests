// What a sensor's reading, fault or silence does to the heat.
import json
import server/scenarios { move_clock, stored_rows }
import ./helpers {
  address_a, ask, ask_at, change_site, check_in_at, gist, no_recall, outcome, period, reading,
  reads, recall, recalls_at, send, set_clock, start_work, steady_morning, with_server,
  work_and_rest,
}

with scenarios

test "a sensor's reading or fault is saved" {
  with_server(() => {
    expect send("sensor basement", reading("24.5")) == `{"status":"recorded","as_fault":false}`
    expect send("sensor deck-east", reading("null")) == `{"status":"recorded","as_fault":true}`
    expect stored_rows("sensor_logs").size == 2
  })
}

// ## Faults and silence

test "a sensor that reports a fault or nonsense brings the fallback" {
  with_server(() => {
    steady_morning()
    expect send("sensor basement", reading(each("null", "-40.0", `"hot"`)))
      .contains(`"as_fault":true`)
    reply = ask("basement", "rebar")
    expect work_and_rest(reply) == (30, 30)
      and reply.contains(`"wbgt":31.5,"failed_sensors":["basement"]`)
  })
}

test "a sensor that goes silent brings the fallback" {
  with_server(() => {
    second = each(0s, 30s, 59s)
    set_clock("09:00:00")
    move_clock(second)
    expect outcome(send("sensor basement", reading("24.0"))) == "recorded"

    set_clock("09:04:59")
    move_clock(second)
    expect work_and_rest(ask("basement", "rebar")) == (60, 0)

    set_clock("09:05:{each("01", "59")}")
    move_clock(second)
    reply = ask("basement", "rebar")
    expect work_and_rest(reply) == (30, 30) and reply.contains(`"failed_sensors":["basement"]`)
  })
}

test "a sensor that sends NaN is refused, and counts as silent" {
  with_server(() => {
    steady_morning()
    set_clock("09:04:00")
    expect outcome(send("sensor basement", reading("NaN"))) == "malformed"
    expect work_and_rest(ask("basement", "rebar")) == (60, 0)
    set_clock("09:05:01")
    expect work_and_rest(ask("basement", "rebar")) == (30, 30)
  })
}

test "a location whose sensor died on a hot reading stays shut until it's reopened" {
  with_server(() => {
    reads("09:00:00", east: "34.0", west: "20.0", basement: "24.0")
    reads("10:00:00", east: "null")
    change_site([])
    expect work_and_rest(ask("deck", "rebar")) == (0, 60)

    set_clock("10:01:00")
    match each("replace", "rename", "remove") {
      "replace" => expect outcome(send("sensor deck-east", reading("24.0"))) == "recorded"
      "rename" => change_site([("deck-east", "deck-east-2")])
      else => change_site([(`["deck-east", "deck-west"]`, `["deck-west"]`)])
    }

    expect work_and_rest(ask("deck", "rebar")) == (30, 30)
  })
}

// ## Readings that are too hot to believe

const no_limit: (Str, Str) = (",\n      \"hottest_credible_wbgt\": 45.0", "")

fn is_taken_as_fault(clock: Str, wbgt: Str) -> Bool {
  set_clock(clock)
  json.parse(send("sensor deck-east", reading(wbgt))).at("as_fault").bool()
}

const shut_by_east = "0/60 too_hot at 45.0, failed: deck-east, to deck-cabin"

test "a reading is a fault if it's above the limit once it's rounded" {
  with_server(() => {
    for i, wbgt in ["44.91", "45.0", "45.01", "85", "4.9"] {
      expect is_taken_as_fault("09:00:0{i}", wbgt) == (i >= 2)
    }
  })
}

test "a reading at the limit is believed" {
  with_server(() => {
    reads("09:00:00", all: "27.5", east: "45.0")
    expect gist(ask("deck", "rebar")) == "0/60 too_hot at 45.0, failed: none, to deck-cabin"
  })
}

// The fallback alone would allow 30 minutes of rebar, and 45 of surveying.
test "a sensor that reads above the limit has failed, and allows no more work than at the limit" {
  with_server(() => {
    reads("09:00:00", all: "27.5", east: each("45.1", "85.0", "1e99", "1e999"))
    expect gist(ask("deck", each("digging", "rebar", "survey"))) == shut_by_east
    expect gist(ask("basement", "concrete", crew: "concrete-1"))
      == "45/15 exposure at 27.5, failed: none, to ground-canteen"
  })
}

test "a sensor that read above the limit has failed until a good reading in a later minute" {
  with_server(() => {
    reads("09:00:00", all: "27.5", east: "85.0")
    expect not is_taken_as_fault("09:00:30", "27.5")
    set_clock("09:00:40")
    expect gist(ask("deck", "digging")) == shut_by_east
    reads("09:01:00", all: "27.5")
    expect gist(ask("deck", "rebar")) == "60/0 no_break_due at 27.5, failed: none, to none"
  })
}

test "silence or another fault doesn't reopen a location after a reading above the limit" {
  with_server(() => {
    reads("09:00:00", all: "27.5", east: "85.0")
    reads("09:01:00", "09:10:00", all: "27.5", east: each("", "null", "4.9"))
    expect gist(ask("deck", "rebar")) == shut_by_east
  })
}

test "work during a reading above the limit weighs as much as it would at the limit" {
  with_server(() => {
    reads("09:00:00", all: "27.5", east: each("45.0", "85.0"))
    reads("09:01:00", all: "27.5")
    expect period(ask_at("09:01:01", "deck", "09:00:00 rebar deck, 09:00:10 rest"))
      == "0/60 at 101%"
  })
}

test "a reading above the limit recalls the crews near it at once" {
  with_server(() => {
    start_work()
    expect work_and_rest(ask("basement", "concrete", crew: "concrete-1")) == (45, 15)
    reads("09:01:00", "09:04:00", all: "27.5")
    reads("09:05:00", all: "27.5", east: "85.0")
    expect recalls_at(address_a, "09:05:00.300", recall("45.0", `"deck-east"`)) == "09:05:00"
    expect check_in_at("09:05:01", "concrete-1") == no_recall
  })
}

test "a reading above the limit recalls a crew that's already working to the fallback" {
  with_server(() => {
    start_work("31.5", (30, 30))
    reads("09:00:20", east: "85.0")
    expect check_in_at("09:00:21") == recall("45.0", `"deck-east"`)
  })
}

test "a reading above the limit is still a fault after a restart" {
  with_server(() => {
    reads("09:00:00", all: "27.5", east: "85.0", west: "33.0")
    set_clock("09:00:20")
    change_site([])
    expect gist(ask_at("09:00:30", "deck")) == shut_by_east
  })
}

test "with no limit, an impossibly hot reading is believed" {
  with_server(() => {
    change_site([no_limit])
    reads("09:00:00", all: "27.5", east: "27.5")
    expect not is_taken_as_fault("09:00:00", "85.0")
    expect gist(ask("deck", "rebar")) == "0/60 too_hot at 85.0, failed: none, to deck-cabin"
  })
}

test "changing or removing the limit doesn't change an earlier reading" {
  with_server(() => {
    reads("09:00:00", all: "27.5", east: "85.0")
    change_site([each(no_limit, ("45.0", "90.0"), ("45.0", "40.0"))])
    expect gist(ask_at("09:00:30", "deck")) == shut_by_east
  })
}

test "adding a limit affects only later readings" {
  with_server(() => {
    change_site([no_limit])
    reads("09:00:00", all: "27.5", east: "85.0")
    change_site([])
    expect gist(ask_at("09:00:30", "deck")) == "0/60 too_hot at 85.0, failed: none, to deck-cabin"
    expect is_taken_as_fault("09:01:00", "85.0")
    expect gist(ask_at("09:01:01", "deck")) == shut_by_east
  })
}

test "a copy of a reading gets the first reply, whatever has become of the limit" {
  with_server(() => {
    limits: List<(Str, Str)> = [no_limit, ("45.0", "45.0"), ("45.0", "90.0")]
    change_site([limits[each(0..3)]])
    reads("09:00:00", east: "99.0")
    body = reading(each("27.5", "85.0", "4.9", "1e99"))
    receipt = send("sensor deck-east", body)
    expect outcome(receipt) == "recorded"

    change_site([limits[each(0..3)]])
    saved = stored_rows()
    expect send("sensor deck-east", body) == receipt and stored_rows() == saved
  })
}

test "a copy of a reading is judged by the present coolest_credible_wbgt, but changes nothing" {
  with_server(() => {
    set_clock("09:00:00")
    body = reading("4.9")
    expect send("sensor basement", body) == `{"status":"recorded","as_fault":true}`

    change_site([(`"coolest_credible_wbgt": 5.0`, `"coolest_credible_wbgt": 4.0`)])
    set_clock("09:00:20")
    expect send("sensor basement", body) == `{"status":"recorded","as_fault":false}`
    expect gist(ask_at("09:00:30", "basement"))
      == "30/30 exposure at 31.5, failed: basement, to ground-canteen"
  })
}

// ## Numbers that are too large to hold

test "with no limit, a number that's too large to hold is a fault that allows no work" {
  with_server(() => {
    change_site([no_limit])
    set_clock("09:00:00")
    body = reading(each("1e18", "3.4028235e38", "1e400"))
    for _ in 0..2 {
      expect send("sensor basement", body).contains(`"as_fault":true`)
    }

    shut = "0/60 too_hot at 922337203685477580.7, failed: basement, to ground-canteen"
    expect gist(ask("basement", "rebar")) == shut
    change_site([no_limit])
    expect gist(ask_at("09:00:30", "basement")) == shut

    reads("09:00:40", basement: "24.0")
    expect gist(ask("basement", "rebar")) == shut
    reads("09:01:00", basement: "24.0")
    expect work_and_rest(ask("basement", "rebar")) == (60, 0)
  })
}

test "with no limit, a number that's too far below zero to hold brings the fallback" {
  with_server(() => {
    change_site([no_limit])
    reads("09:00:00", basement: "-1e400")
    expect gist(ask("basement", "rebar"))
      == "30/30 exposure at 31.5, failed: basement, to ground-canteen"
  })
}
