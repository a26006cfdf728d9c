// These tests run the real main on a simulated network, disk and clock.
import json
import tasks
import server/scenarios {
  checkpoint, move_clock, power_loss, send_sigterm, set_disk_fault, start, stored_rows,
  udp_connect_to, wait, write_bytes,
}
import ./example
import ./scenes/helpers {
  address_a, ask, ask_at, change_site, check_in, check_in_at, exchange, first_report, gist, hmac,
  inquiry, no_recall, now, outcome, period, place, reading, reads, recall, recalls_at, reply_to,
  saved_recall, send, set_clock, shelter, signed, site_key, start_work, steady_morning, today,
  wait_until, west_goes_silent, with_officer, with_server, work_and_rest,
}

with scenarios

// ## Sensors

test "a sensor's reading or fault is saved" {
  with_server(() => {
    expect send("sensor basement", reading("24.5")) == `{"status":"recorded","as_fault":false}`
    expect send("sensor deck-east", reading("null")) == `{"status":"recorded","as_fault":true}`
    expect stored_rows("sensor_logs").size == 2
  })
}

test "a reading that can't be saved isn't confirmed" {
  with_server(() => {
    set_disk_fault(:full)
    expect send("sensor basement", reading("24.5"))
      == `{"status":"refused","error":"unavailable","detail":"the server can't save"}`
  })
}

// ## Crews

test "the deck and the basement get different advice" {
  with_server(() => {
    steady_morning()
    expect work_and_rest(ask("basement", "rebar")) == (60, 0)
    expect work_and_rest(ask("deck", "rebar")) == (30, 30)
    expect work_and_rest(ask("deck", "concrete")) == (15, 45)
    newcomers = example.report(now(), "deck", "rebar", "06:00:00 rest", days_in_heat: 2)
    expect work_and_rest(send("crew steel-1", newcomers)) == (15, 45)
  })
}

test "exposure follows a crew to the basement, even if its handheld forgets and the power fails" {
  with_server(() => {
    steady_morning("09:10:00")
    set_clock("09:10:00")
    expect work_and_rest(ask("deck", "concrete", "06:00:00 rest, 09:00:00 concrete deck"))
      == (5, 45)

    power_loss()
    start([])
    set_clock("09:11:00")
    reply = ask("basement", "survey", "06:00:00 rest")
    expect work_and_rest(reply).0 == 20 and reply.contains(`"exposure_percent":67`)
    expect work_and_rest(ask("basement", "survey", crew: "steel-2")) == (60, 0)
  })
}

test "the seconds that a crew has worked count against its period" {
  with_server(() => {
    steady_morning("09:25:00")
    set_clock("09:29:59")
    expect work_and_rest(ask("deck", "rebar", "06:00:00 rest, 09:00:00 rebar deck")) == (0, 30)
  })
}

test "a crew that keeps to its advice gets the full period again, at whatever second it began" {
  with_server(() => {
    steady_morning("09:55:00")
    set_clock("10:00:40")
    expect work_and_rest(ask("deck", "rebar", "06:00:00 rest, 09:00:40 rebar deck, 09:30:40 rest"))
      == (30, 30)
  })
}

test "past work is weighted by the heat at the time, though it has since cooled" {
  with_server(() => {
    steady_morning("09:10:00")
    reads("09:15:00", east: "22.0", west: "20.0", basement: "22.0")
    expect work_and_rest(ask("deck", "concrete", "06:00:00 rest, 09:00:00 concrete deck"))
      == (0, 45)
  })
}

test "a sensor that reports a fault or nonsense brings the fallback" {
  with_server(() => {
    steady_morning()
    expect send("sensor basement", reading(each("null", "-40.0", `"hot"`)))
      .contains(`"as_fault":true`)
    reply = ask("basement", "rebar")
    expect work_and_rest(reply) == (30, 30)
      and reply.contains(`"wbgt":31.5,"failed_sensors":["basement"]`)
  })
}

test "a sensor that goes silent brings the fallback" {
  with_server(() => {
    second = each(0s, 30s, 59s)
    set_clock("09:00:00")
    move_clock(second)
    expect outcome(send("sensor basement", reading("24.0"))) == "recorded"

    set_clock("09:04:59")
    move_clock(second)
    expect work_and_rest(ask("basement", "rebar")) == (60, 0)

    set_clock("09:05:{each("01", "59")}")
    move_clock(second)
    reply = ask("basement", "rebar")
    expect work_and_rest(reply) == (30, 30) and reply.contains(`"failed_sensors":["basement"]`)
  })
}

test "a sensor that sends NaN is refused, and counts as silent" {
  with_server(() => {
    steady_morning()
    set_clock("09:04:00")
    expect outcome(send("sensor basement", reading("NaN"))) == "malformed"
    expect work_and_rest(ask("basement", "rebar")) == (60, 0)
    set_clock("09:05:01")
    expect work_and_rest(ask("basement", "rebar")) == (30, 30)
  })
}

test "a location whose sensor died on a hot reading stays shut until it's reopened" {
  with_server(() => {
    reads("09:00:00", east: "34.0", west: "20.0", basement: "24.0")
    reads("10:00:00", east: "null")
    change_site([])
    expect work_and_rest(ask("deck", "rebar")) == (0, 60)

    set_clock("10:01:00")
    match each("replace", "rename", "remove") {
      "replace" => expect outcome(send("sensor deck-east", reading("24.0"))) == "recorded"
      "rename" => change_site([("deck-east", "deck-east-2")])
      else => change_site([(`["deck-east", "deck-west"]`, `["deck-west"]`)])
    }

    expect work_and_rest(ask("deck", "rebar")) == (30, 30)
  })
}

test "the midday break applies even in the basement" {
  with_server(() => {
    reads("12:59:50", east: "24.0", west: "20.0", basement: "24.0")
    expect ask("basement", "survey")
      .contains(`"work_minutes":0,"rest_minutes":121,"reason":"no_work_hours"`)
  })
}

test "a season with no last day ends with the year, and one with no first day begins with it" {
  with_server(() => {
    (left_out, closed_day) = each(
      (",\n        \"last_day\": \{\"month\": 9, \"day\": 15}", "2027-12-31"),
      (`"first_day": {"month": 6, "day": 15},`, "2028-01-01"),
    )
    change_site([(left_out, "")])
    for day in ["2027-12-31", "2028-01-01"] {
      move_clock(example.moment("{day} 13:00:00") - now())
      expect outcome(send("sensor basement", reading("24.0"))) == "recorded"
      expect gist(ask("basement", "rebar"))
        .starts_with(if day == closed_day { "0/120 no_work_hours" } else { "60/0 no_break_due" })
    }
  })
}

test "a report that's wrong is refused, and changes nothing" {
  with_server(() => {
    steady_morning()
    expect outcome(ask("moon", "rebar", "06:00:00 digging deck")) == "unknown_location"
    expect outcome(ask("deck", "rest", "06:00:00 digging deck")) == "unknown_task"
    expect outcome(ask("deck", "rebar", "08:30:00 digging deck")) == "bad_activity"
    expect outcome(ask("deck", "rebar", "06:00:00 digging deck", workers: 0)) == "malformed"
    stale = example.report(now() - 2m, "deck", "rebar", "06:00:00 digging deck")
    expect outcome(send("crew steel-1", stale)) == "wrong_clock"
    expect work_and_rest(ask("deck", "rebar")) == (30, 30)
  })
}

// This runs many times, with a crash, a power loss or a bad disk at each step of the first report.
test "whatever fails, work in a report that was answered isn't forgotten" {
  with_server(() => {
    steady_morning()
    reply =
      simulate(() => ask("deck", "rebar", "06:00:00 rest, 08:50:00 rebar deck, 09:00:00 rest"))

    // A fault may have set the clock back, and a device's times mustn't go backward.
    set_clock("09:10:00")
    percent = json.parse(ask("basement", "rebar")).at("exposure_percent").int()
    expect percent == 34 or (percent == 0 and not reply.contains(`"advice"`))
  })
}

// ## Asking again

test "asking again doesn't end a working period" {
  with_server(() => {
    reads("08:00:00", "09:00:00", deck: "31.0")
    activity = "08:00:00 rebar deck, 08:30:00 rest, 09:00:00 rebar deck"
    expect period(ask_at("09:00:00", "deck", activity)) == "30/30 at 100%"
    reads("09:01:00", "09:10:00", deck: "31.0")
    expect period(ask_at("09:10:30", "deck", activity)) == "19/30 at 100%"
    reads("09:11:00", "09:20:00", deck: "31.0")
    expect period(ask_at("09:20:45", "deck", activity)) == "9/30 at 100%"
    reads("09:21:00", "09:29:00", deck: "31.0")
    expect period(ask_at("09:29:30", "deck", activity)) == "0/30 at 100%"
  })
}

test "a crew waits for just the seconds that are over the budget" {
  with_server(() => {
    reads("08:00:00", "09:00:00", deck: "31.0")
    expect period(ask_at("09:00:00", "deck", "08:00:30 rebar deck, 08:30:30 rest", "steel-2"))
      == "0/1 at 100%"

    overran = "08:00:00 rebar deck, 08:30:05 rest"
    expect period(ask_at("09:00:00", "deck", overran)) == "0/1 at 101%"
    expect period(ask_at("09:00:05", "deck", overran)) == "30/30 at 100%"
  })
}

test "ten seconds of forbidden work stop a crew until they have left the moving hour" {
  with_server(() => {
    reads("08:00:00", "08:29:00", deck: "31.0")
    reads("08:30:00", deck: "33.0")
    reads("08:31:00", "08:40:00", deck: "31.0")
    activity = "08:30:00 rebar deck, 08:30:10 rest"
    expect period(ask_at("08:40:00", "deck", activity)) == "0/51 at 101%"
    reads("08:41:00", "09:30:00", deck: "31.0")
    expect period(ask_at("09:30:09", "deck", activity)) == "0/1 at 101%"
    expect period(ask_at("09:30:10", "deck", activity)) == "30/30 at 0%"
  })
}

// ## Whose clock counts

// Asks as a handheld whose clock is this far ahead of the server's.
fn ask_with_clock(error: Duration, location: Str, activity: Str = "06:00:00 rest") -> Text {
  send("crew steel-1", example.report(now() + error, location, "rebar", activity))
}

test "no-work hours begin and end by the server's clock" {
  with_server(() => {
    error = each(-59s, 59s)
    for (clock, minutes) in [("12:19:30", 10), ("12:30:01", 0), ("14:59:30", 0), ("15:00:01", 60)] {
      reads(clock, east: "24.0", west: "20.0", basement: "24.0")
      expect work_and_rest(ask_with_clock(error, "basement")).0 == minutes
    }
  })
}

test "a reading is filed, and grows old, by the server's clock" {
  with_server(() => {
    error = each(-59s, 59s)
    set_clock("09:00:30")
    expect outcome(send("sensor basement", reading("24.0", now() + error))) == "recorded"
    for (clock, minutes) in [("09:00:40", 60), ("09:05:29", 60), ("09:05:31", 30)] {
      set_clock(clock)
      expect work_and_rest(ask_with_clock(error, "basement")).0 == minutes
    }
  })
}

test "setting the clock back doesn't hide a sensor's last reading or fault" {
  with_server(() => {
    steady_morning("09:05:00")
    set_clock("09:10:00")
    (last, wbgt) = each(("34.0", "34.0"), ("null", "31.5"))
    expect outcome(send("sensor basement", reading(last))) == "recorded"

    set_clock(each("09:07:00", "07:00:00"))
    if each(false, true) {
      expect outcome(send("sensor basement", reading("null"))) == "recorded"
    }

    expect ask("basement", "rebar", "05:00:00 rest")
      .contains("\"wbgt\":{wbgt},\"failed_sensors\":[\"basement\"]")

    reads("09:08:00", basement: "24.0")
    expect work_and_rest(ask("basement", "rebar")) == (60, 0)
  })
}

test "how long a crew has worked goes by its handheld's clock" {
  with_server(() => {
    steady_morning("09:20:00")
    set_clock("09:21:00")
    (error, minutes) = each((-59s, 14), (59s, 13))
    expect work_and_rest(ask_with_clock(error, "deck", "06:00:00 rest, 09:05:00 rebar deck")).0
      == minutes
  })
}

test "a fast handheld doesn't make a working sensor seem to have gone silent" {
  with_server(() => {
    steady_morning()
    reads("09:00:55", east: "31.0", west: "20.0", basement: "24.0")
    set_clock("09:05:50")
    expect ask_with_clock(59s, "basement", "06:00:00 rest, 09:00:01 rebar basement")
      .contains(`"exposure_percent":12`)
  })
}

// ## Shelters

test "a reply has the work, the rest and the shelter" {
  with_server(() => {
    steady_morning()
    expect ask("deck", "rebar")
      == `{"status":"advice","work_minutes":30,"rest_minutes":30,"reason":"exposure",`
        + `"shelter":{"name":"deck-cabin","minutes":30},"wbgt":31.0,"failed_sensors":[],"exposure_percent":0}`
  })
}

test "a crew holds one place at a time, and it outlasts a restart" {
  with_server(() => {
    steady_morning()
    for _ in 0..2 { expect shelter(ask("deck", "rebar")) == "deck-cabin" }
    power_loss()
    start([])
    expect shelter(ask("deck", "rebar", crew: "steel-2")) == "ground-canteen"
    expect shelter(ask("deck", "rebar", crew: "concrete-1", workers: 13)) == "none"

    // With no break due, the first crew gives up its place.
    expect shelter(ask("basement", "rebar")) == "none"
    expect shelter(ask("deck", "rebar", crew: "steel-2")) == "deck-cabin"
  })
}

test "a resting crew whose break is extended keeps its place for as long as it was booked" {
  with_server(() => {
    steady_morning()
    activity = "06:00:00 rest, 08:30:00 rebar deck, 09:00:00 rest"
    expect shelter(ask("deck", "rebar", activity)) == "deck-cabin"
    expect shelter(ask("deck", "rebar", crew: "steel-2")) == "deck-cabin"
    expect shelter(ask("deck", "rebar", crew: "concrete-1", workers: 20)) == "ground-canteen"

    reads("09:05:00", east: "34.0", west: "20.0", basement: "24.0")
    expect ask("deck", "rebar", activity)
      .contains(`"rest_minutes":60,"reason":"too_hot","shelter":{"name":"deck-cabin","minutes":25}`)
  })
}

test "a crew doesn't keep its place in a shelter that has since shrunk or gone" {
  with_server(() => {
    steady_morning()
    activity = "06:00:00 rest, 08:30:00 rebar deck, 09:00:00 rest"
    expect shelter(ask("deck", "rebar", activity, workers: 13)) == "ground-canteen"

    if each(true, false) {
      change_site([(`"ground-canteen": 20}`, `"ground-canteen": 12}`)])
    } else {
      change_site([("ground-canteen", "tent"), (`"tent": 20}`, `"tent": 12}`)])
    }

    expect shelter(ask("deck", "rebar", activity, workers: 13)) == "none"
  })
}

test "a kept place is only offered for as long as the break, if its booking is longer" {
  with_server(() => {
    change_site([(`{"deck-cabin": 210, "ground-canteen": 40}`, "\{}")])
    steady_morning()
    reads("09:00:00", east: "34.0", west: "20.0", basement: "32.0")
    expect ask("deck", "rebar").contains(`"shelter":{"name":"deck-cabin","minutes":60}`)

    // The basement has no shelter of its own, and this break ends 20 minutes before the booking.
    expect ask("basement", "survey", "06:00:00 rest, 08:30:00 survey basement, 09:00:00 rest")
      .contains(
        `"work_minutes":10,"rest_minutes":30,"reason":"exposure","shelter":{"name":"deck-cabin","minutes":30}`
      )
  })
}

test "two crews don't overlap in a full shelter, even for a second" {
  with_server(() => {
    steady_morning()
    set_clock("09:00:00")
    expect shelter(ask("deck", "rebar", workers: 12)) == "deck-cabin"

    set_clock("09:00:{each("01", "59")}")
    reply = ask("deck", "rebar", "06:00:00 rest, 08:31:00 rebar deck", crew: "steel-2", workers: 12)
    expect work_and_rest(reply) == (0, 30) and shelter(reply) == "ground-canteen"
  })
}

test "a delayed request's place is held from when the crew will stop" {
  with_server(() => {
    steady_morning()
    set_clock("09:00:10")
    resting = ask("deck", "rebar", "06:00:00 rest, 08:30:10 rebar deck", workers: 12)
    expect work_and_rest(resting) == (0, 30) and shelter(resting) == "deck-cabin"

    // The cabin is free from 09:30:10, and this crew has 30 minutes from when it asked.
    set_clock("09:00:50")
    (delay, expected) = each(
      (30s, `{"name":"deck-cabin","minutes":30}`),
      (45s, `{"name":"deck-cabin","wait_seconds":5,"minutes":30}`),
    )
    delayed = example.report(now() - delay, "deck", "rebar", "06:00:00 rest")
    expect place(send("crew steel-2", delayed)) == expected
  })
}

test "a delayed request isn't kept out by a crew that has already left" {
  with_server(() => {
    steady_morning()
    set_clock("09:00:10")
    expect shelter(ask("deck", "rebar", "06:00:00 rest, 08:30:10 rebar deck", workers: 12))
      == "deck-cabin"

    set_clock("09:30:20")
    delayed = example.report(now() - 30s, "deck", "rebar", "06:00:00 rebar deck")
    expect shelter(send("crew steel-2", delayed)) == "deck-cabin"
  })
}

test "a place isn't kept for less than a minute" {
  with_server(() => {
    steady_morning()
    activity = "06:00:00 rest, 08:30:10 rebar deck, 09:00:10 rest"
    set_clock("09:00:10")
    expect shelter(ask("deck", "rebar", activity, workers: 20)) == "ground-canteen"
    expect shelter(ask("deck", "rebar", crew: "steel-2", workers: 20)) == "ground-canteen"

    reads("09:28:00", east: "34.0", west: "20.0", basement: "24.0")
    set_clock("09:29:09")
    expect ask("deck", "rebar", activity, workers: 20).contains(`"ground-canteen","minutes":1}`)
    set_clock("09:29:11")
    expect shelter(ask("deck", "rebar", activity, workers: 20)) == "none"
  })
}

test "crews that ask at once don't overfill a shelter" {
  with_server(() => {
    steady_morning()
    places = simulate(only: [], () => {
      tasks.map(
        ["steel-1", "steel-2", "concrete-1"],
        crew => shelter(ask("deck", "rebar", crew: crew, workers: 11)),
      )
    })

    expect places.sorted() == ["deck-cabin", "ground-canteen", "none"]
  })
}

// ## Taking turns in a shelter

// At 09:00, steel-2 takes the cabin until 09:30.
fn first_turn() {
  reads("08:30:00", "09:00:00", deck: "31.0")
  reply = ask_at("09:00:00", "deck", "08:30:00 rebar deck", "steel-2")
  expect work_and_rest(reply) == (0, 30) and place(reply) == `{"name":"deck-cabin","minutes":30}`
}

// And steel-1 books it from then until 10:00.
fn both_turns() {
  first_turn()
  reply = ask_at("09:00:00", "deck")
  expect work_and_rest(reply) == (30, 30) and place(reply) == `{"name":"deck-cabin","minutes":30}`
}

test "a crew that asks again waits a few seconds for its place" {
  with_server(() => {
    both_turns()
    reads("09:01:00", "09:10:00", deck: "31.0")
    reply = ask_at("09:10:30", "deck", "09:00:00 rebar deck")
    expect period(reply) == "19/30 at 35%"
    expect place(reply) == `{"name":"deck-cabin","wait_seconds":30,"minutes":29}`

    other = ask_at("09:10:31", "deck", crew: "concrete-1")
    expect work_and_rest(other) == (30, 30)
    expect place(other) == `{"name":"ground-canteen","minutes":30}`
  })
}

test "a crew waits for a nearer shelter for 60 seconds at most" {
  with_server(() => {
    both_turns()
    reads("09:01:00", "09:10:00", deck: "31.0")
    (clock, work, expected) = each(
      ("09:10:00", 19, `{"name":"deck-cabin","wait_seconds":60,"minutes":29}`),
      ("09:10:59", 18, `{"name":"ground-canteen","minutes":30}`),
      ("09:10:59.999", 18, `{"name":"ground-canteen","minutes":30}`),
    )
    reply = ask_at(clock, "deck", "08:59:00 rebar deck")
    expect work_and_rest(reply) == (work, 30) and place(reply) == expected
  })
}

test "a crew that holds no place can wait for one" {
  with_server(() => {
    first_turn()
    reads("09:01:00", "09:29:00", deck: "31.0")
    reply = ask_at("09:29:40", "deck", "08:59:40 rebar deck")
    expect work_and_rest(reply) == (0, 30)
    expect place(reply) == `{"name":"deck-cabin","wait_seconds":20,"minutes":29}`
  })
}

test "a wait is rounded up to a whole second" {
  with_server(() => {
    first_turn()
    reads("09:01:00", "09:29:00", deck: "31.0")
    (clock, began, expected) = each(
      ("09:29:59.999", "08:59:59.999", `{"name":"deck-cabin","wait_seconds":1,"minutes":29}`),
      ("09:30:00", "09:00:00", `{"name":"deck-cabin","minutes":30}`),
    )
    expect place(ask_at(clock, "deck", "{began} rebar deck")) == expected
  })
}

test "a crew doesn't wait for less than a minute in a shelter" {
  with_server(() => {
    first_turn()
    reads("09:01:00", "09:29:00", deck: "31.0")
    reply = ask_at("09:29:40", "deck", "08:30:00 rebar deck, 09:00:00 rest")
    expect work_and_rest(reply) == (0, 1)
    expect place(reply) == `{"name":"ground-canteen","minutes":1}`
  })
}

test "if nowhere has room, a crew keeps a place that begins later in its break" {
  with_server(() => {
    change_site([(`"ground-canteen": 20}`, `"ground-canteen": 0}`)])
    both_turns()
    reads("09:01:00", "09:19:00", deck: "31.0")
    reads("09:20:00", deck: "33.0")
    (workers, expected) =
      each((8, `{"name":"deck-cabin","wait_seconds":600,"minutes":30}`), (9, "none"))
    reply = ask_at("09:20:00", "deck", "09:00:00 rebar deck", workers: workers)
    expect reply.contains(`"work_minutes":0,"rest_minutes":60,"reason":"too_hot"`)
    expect place(reply) == expected
  })
}

test "a crew that's renamed holds its old booking until that ends" {
  with_server(() => {
    reads("09:00:00", basement: "33.0")
    shut = "0/60 too_hot at 33.0, failed: none"
    set_clock("09:00:00")
    expect gist(ask("basement", "rebar", workers: 15)) == "{shut}, to ground-canteen"

    change_site([("steel-1", "steel-9")])
    reads("09:58:00", basement: "33.0")
    set_clock("09:58:59")
    expect gist(ask("basement", "rebar", crew: "steel-9", workers: 15)) == "{shut}, to none"
    set_clock("09:59:00")
    reply = ask("basement", "rebar", crew: "steel-9", workers: 15)
    expect work_and_rest(reply) == (0, 60)
    expect place(reply) == `{"name":"ground-canteen","wait_seconds":60,"minutes":59}`
  })
}

// ## Recalls

test "a copy of a recalled report gets the recall, with the values from when it was made" {
  with_server(() => {
    start_work()
    reads("09:00:10", east: "28.0")
    reads("09:00:11", basement: "33.0")
    expect work_and_rest(send("crew steel-1", first_report())) == (60, 0)

    (wbgt, expected) = each(("33.0", recall("33.0")), ("null", recall("31.5", `"deck-east"`)))
    reads("09:00:20", east: wbgt)
    reads("09:00:21", west: "34.0")

    // At the first address, a repeat of the recall could pass for the reply.
    expect send("crew steel-1", first_report(), from: "c") == expected

    set_clock("09:01:01")
    expect outcome(send("crew steel-1", first_report(), from: "c")) == "wrong_clock"
  })
}

test "a new report ends a recall, so a copy of it gets its advice" {
  with_server(() => {
    start_work()
    reads("09:00:20", east: each("29.0", "33.0"))
    report = example.report(now(), "deck", "rebar", "06:00:00 rest")
    advice = send("crew steel-1", report)
    expect outcome(advice) == "advice" and send("crew steel-1", report) == advice
  })
}

// This runs many times, with a crash, a power loss or a bad disk at each step of the reading.
test "whatever fails, a hot reading is never saved without its recall" {
  with_server(() => {
    start_work()
    receipt = simulate(() => send("sensor deck-east", reading("33.0")))
    is_recorded = stored_rows("sensor_logs").any(row => row.value.contains(`"wbgt":33`))
    expect is_recorded or not receipt.contains(`"recorded"`)

    // If a fault sets the clock back to before the sensors' minute, that recalls the crew first.
    made_ms = json.parse(stored_rows("periods")[0].value).at("recalled").at("at").opt_int()
    if made_ms is some(ms) and ms < today("09:00:00").ms() {
      expect saved_recall("steel-1") == recall("31.5", `"deck-east","deck-west"`)
    } else {
      expect is_recorded == (saved_recall("steel-1") == recall("33.0"))
    }
  })
}

// ## Checking in

test "only the crews that the tables allow less are recalled" {
  with_server(() => {
    start_work()
    set_clock("09:00:00")
    expect work_and_rest(ask("deck", "survey", crew: "steel-2")) == (60, 0)
    expect work_and_rest(ask("basement", "concrete", crew: "concrete-1")) == (45, 15)
    reads("09:01:00", "09:09:00", all: "27.5")
    reads("09:10:00", all: "27.5", east: "29.0")
    expect check_in_at("09:10:01") == recall("29.0")
    for crew in ["steel-2", "concrete-1"] { expect check_in_at("09:10:01", crew) == no_recall }
    expect work_and_rest(ask_at("09:10:02", "deck", "09:00:00 rebar deck")) == (37, 15)

    reads("09:11:00", "09:14:00", all: "27.5", east: "29.0")
    reads("09:15:00", "09:19:00", all: "27.5", east: "30.0")
    for crew in ["steel-1", "steel-2", "concrete-1"] {
      expect check_in_at("09:19:30", crew) == no_recall
    }

    reads("09:20:00", all: "27.5", east: "30.1")
    for crew in ["steel-1", "steel-2"] { expect check_in_at("09:20:01", crew) == recall("30.1") }
    expect check_in_at("09:20:01", "concrete-1") == no_recall
  })
}

test "a crew is only recalled during its period, and keeps its place in the shelter" {
  with_server(() => {
    start_work("31.0", (30, 30))
    reads("09:01:00", "09:29:00", all: "31.0")
    (clock, expected) = each(("09:29:59", recall("33.0")), ("09:30:00", no_recall))
    rows = stored_rows("exposures") + stored_rows("bookings")
    reads(clock, east: "33.0")
    reads("09:30:00", all: "31.0")
    expect check_in_at("09:30:05") == expected
    expect stored_rows("exposures") + stored_rows("bookings") == rows
    if expected == no_recall { return }

    other = ask_at("09:30:10", "deck", "09:00:10 rebar deck, 09:28:10 rest", "steel-2")
    expect work_and_rest(other) == (2, 30) and shelter(other) == "ground-canteen"
  })
}

test "a period counts from when its report first arrived, whatever the handheld's clock says" {
  with_server(() => {
    reads("09:00:00", all: "31.0")
    set_clock("09:00:00")
    report = example.report(now() + each(-30s, 30s), "deck", "rebar", "06:00:00 rest")
    for clock in ["09:00:00", "09:00:20"] {
      set_clock(clock)
      expect work_and_rest(send("crew steel-1", report)) == (30, 30)
    }

    reads("09:01:00", "09:29:00", all: "31.0")
    (clock, expected) = each(("09:29:59", recall("33.0")), ("09:30:01", no_recall))
    reads(clock, east: "33.0")
    expect check_in_at("09:30:05") == expected
  })
}

test "a copy of a check-in is answered as things now stand" {
  with_server(() => {
    start_work()
    body = check_in()
    expect send("crew steel-1", body) == no_recall
    reads("09:00:20", east: "33.0")
    saved = stored_rows()
    expect send("crew steel-1", body) == recall("33.0") and stored_rows() == saved
  })
}

test "a check-in keeps to the rules on clocks and order, and has no other fields" {
  with_server(() => {
    start_work()
    earlier = check_in()
    expect check_in_at("09:00:10") == no_recall
    for body in [earlier, first_report()] {
      expect outcome(send("crew steel-1", body)) == "superseded"
    }

    for value in ["false", "null", "1", `true,"workers":8`, `true,"skip":0`] {
      expect outcome(send("crew steel-1", check_in().replace("true", value))) == "malformed"
    }

    both = example.report(now(), "deck", "rebar", "06:00:00 rest")
      .replace(`"workers"`, `"check_in":true,"workers"`)
    for body in [both, `{"check_in":true}`] {
      expect outcome(send("crew steel-1", body)) == "malformed"
    }

    set_clock("09:01:01")
    expect outcome(send("crew steel-1", earlier)) == "wrong_clock"
    expect check_in_at("09:01:02", "steel-2") == no_recall
  })
}

test "a crew that asks as the heat rises is either advised for that heat or recalled" {
  with_server(() => {
    reads("09:00:00", all: "27.5")
    crews: List<Text> = ["steel-1", "steel-2"]
    (replies, _) = simulate(
      only: [],
      () => tasks.all(
        () => tasks.map(crews, crew => ask("deck", "rebar", crew: crew)),
        () => send("sensor deck-east", reading("31.0")),
      ),
    )

    for i, crew in crews {
      // A recall can overtake the advice that it takes back.
      var advice = replies[i]
      if advice == recall("31.0") {
        advice = write_bytes("crew {crew}", [], 2s).bytes().utf8_lossy()[65..]
        expect work_and_rest(advice) == (60, 0)
      }

      expect (work_and_rest(advice).0, send("crew {crew}", check_in()))
        == if advice.contains(`"wbgt":31.0`) { (30, no_recall) } else { (60, recall("31.0")) }
    }
  })
}

// ## Recalls that no reading sets off

test "a sensor's silence recalls a crew within a second" {
  with_server(() => {
    west_goes_silent()
    wait_until("09:07:00")
    expect saved_recall("steel-1") is none
    wait_until("09:07:01")
    expect saved_recall("steel-1") == recall("31.5", `"deck-west"`)
  })
}

test "a late reading doesn't hide the silence before it" {
  with_server(() => {
    west_goes_silent()
    reads("09:07:00.100", west: "27.5")
    expect check_in_at("09:07:02") == recall("31.5", `"deck-west"`)
  })
}

test "a silence recalls a crew in the last instants of its period, and not after it" {
  with_server(() => {
    start_work("29.0", (45, 15))
    reads("09:01:00", "09:39:00", all: "29.0")
    (last, expected) =
      each(("09:39:59.950", recall("31.5", `"deck-west"`)), ("09:40:00.050", no_recall))
    reads(last, west: "29.0")
    reads("09:41:00", "09:44:00", all: "29.0", west: "")
    wait_until("09:45:05")
    expect send("crew steel-1", check_in()) == expected
  })
}

test "a restart with a changed site file recalls a crew that it allows less" {
  with_server(() => {
    start_work()
    reads("09:01:00", "09:02:00", all: "27.5")
    set_clock("09:02:30")
    (original, edited, expected) = each(
      (`"rebar": "moderate"`, `"rebar": "heavy"`, recall("27.5")),
      (`"rebar": "moderate"`, `"rebar": "light"`, no_recall),
      (`"rebar": "moderate",`, "", recall("27.5")),
      (`"deck": {`, `"roof": {`, recall("31.5")),
      ("deck-west", "deck-north", recall("31.5", `"deck-north"`)),
      (`"days_to_acclimatize": 7`, `"days_to_acclimatize": 31`, recall("27.5")),
      (`"days_to_acclimatize": 7`, `"days_to_acclimatize": 30`, no_recall),
      (`"from": "12:30"`, `"from": "09:00"`, recall("27.5")),
      (`"deck-cabin": 12`, `"deck-cabin": 0`, no_recall),
    )
    change_site([(original, edited)])
    wait(1s)
    expect send("crew steel-1", check_in()) == expected
  })
}

test "no-work hours that were added recall a crew when they begin" {
  with_server(() => {
    start_work()
    change_site([(`"from": "12:30"`, `"from": "09:01"`)])
    expect check_in_at("09:00:59") == no_recall
    wait_until("09:01:01")
    expect send("crew steel-1", check_in()) == recall("27.5")
  })
}

test "a recall that couldn't be saved is made once the disk has room" {
  with_server(() => {
    west_goes_silent()
    set_disk_fault(:full)
    wait_until("09:07:05")
    expect outcome(send("crew steel-1", check_in())) != "no_recall"
    set_disk_fault(:ok)
    wait(1s)
    expect saved_recall("steel-1") == recall("31.5", `"deck-west"`)
  })
}

test "the log says what couldn't be saved" {
  with_server(() => {
    west_goes_silent()
    since = checkpoint()
    set_disk_fault(:full)
    wait_until("09:07:05")
    expect since.was_logged("can't save a recall: ")
    expect outcome(send("crew steel-1", check_in())) == "unavailable"
    expect since.was_logged("can't save a change: ")
    move_clock(-5m)
    wait(5s)
    expect since.was_logged("can't save that the clock was set back: ")
  })
}

test "a new check-in is refused for just as long as the server can't save" {
  with_server(() => {
    start_work("24.0")
    expect check_in_at("09:00:30") == no_recall
    set_disk_fault(each(:full, :error))
    if each(false, true) {
      expect outcome(send("sensor deck-east", reading("40.0"))) == "unavailable"
    }

    for _ in 0..3 {
      wait(30s)
      body = check_in()
      replies = tasks.map(["a", "b"], address => send("crew steel-1", body, from: address))
      expect replies.all(reply => outcome(reply) == "unavailable")
    }

    set_disk_fault(:ok)
    wait(30s)
    for _ in 0..2 { expect send("crew steel-1", check_in()) == no_recall }
    expect stored_rows("ballast").is_empty()
  })
}

// ## Recalls that are sent unasked

test "a recall is sent at once and every 5 seconds, until the crew reports again" {
  with_server(() => {
    start_work()
    reads("09:01:00", "09:02:00", all: "27.5")
    reads("09:03:00", "09:04:00", all: "27.5", east: "28.0")
    expect recalls_at(address_a, "09:05:00") == ""
    reads("09:05:00", all: "27.5", east: "33.0")
    expect recalls_at(address_a, "09:05:12") == "09:05:00 09:05:05 09:05:10"

    reply = ask_at("09:05:12", "deck", "09:00:00 rebar deck")
    expect reply.contains(`"work_minutes":0,"rest_minutes":60,"reason":"too_hot"`)
    expect shelter(reply) == "deck-cabin"
    expect recalls_at(address_a, "09:06:00") == ""
  })
}

test "a recall for a silent sensor is sent, though no device is sending anything" {
  with_server(() => {
    west_goes_silent()
    expect recalls_at(address_a, "09:07:00") == ""
    expect recalls_at(address_a, "09:07:01", recall("31.5", `"deck-west"`)) == "09:07:00"
  })
}

test "a recall for a fault is sent at once" {
  with_server(() => {
    start_work()
    reads("09:01:00", "09:02:00", all: "27.5")
    reads("09:03:00", west: "null")
    expect recalls_at(address_a, "09:03:00.300", recall("31.5", `"deck-west"`)) == "09:03:00"
  })
}

test "a recall follows a check-in to its address, and not a copy of one" {
  with_server(() => {
    start_work()
    set_clock("09:00:10")
    body = check_in()
    expect send("crew steel-1", body, from: "b") == no_recall
    set_clock("09:00:15")
    expect send("crew steel-1", body, from: "c") == no_recall
    reads("09:00:20", east: "33.0")
    expect recalls_at("b", "09:00:26") == "09:00:20 09:00:25"
    expect recalls_at(address_a, "09:00:27") == "" and recalls_at("c", "09:00:28") == ""

    expect send("crew steel-1", check_in(), from: "c") == recall("33.0")
    expect recalls_at("c", "09:00:36") == "09:00:30 09:00:35"
    expect recalls_at("b", "09:00:37") == ""
  })
}

test "a recall doesn't follow a copy of the report, or a request that's refused" {
  with_server(() => {
    start_work()
    reads("09:00:20", east: "33.0")
    expect recalls_at(address_a, "09:00:32") == "09:00:20 09:00:25 09:00:30"
    expect send("crew steel-1", first_report(), from: "c") == recall("33.0")
    welding = example.report(now(), "deck", "welding", "06:00:00 rest")
    expect outcome(send("crew steel-1", welding, from: "c")) == "unknown_task"
    expect recalls_at(address_a, "09:00:41") == "09:00:35 09:00:40"
    expect recalls_at("c", "09:00:42") == ""
  })
}

test "after a restart, sending waits for the crew's next accepted request" {
  with_server(() => {
    start_work()
    reads("09:01:00", "09:02:00", all: "27.5")
    set_clock("09:02:30")
    change_site([])
    reads("09:03:00", "09:04:00", all: "27.5")
    reads("09:05:00", all: "27.5", east: "33.0")
    expect recalls_at(address_a, "09:05:20") == ""
    body = check_in()
    expect send("crew steel-1", body, from: "b") == recall("33.0")
    expect recalls_at("b", "09:05:31") == "09:05:20 09:05:25 09:05:30"

    power_loss()
    start([])
    expect send("crew steel-1", body, from: "b") == recall("33.0")
    expect recalls_at("b", "09:06:00") == "" and recalls_at(address_a, "09:06:01") == ""
  })
}

test "repeats keep time until the period ends, however it has cooled" {
  with_server(() => {
    start_work()
    reads("09:01:00", "09:58:00", all: "27.5")
    reads("09:58:55", east: "33.0")
    expect recalls_at(address_a, "09:59:01") == "09:58:55 09:59:00"
    reads("09:59:01", east: "27.5")
    expect recalls_at(address_a, "10:00:30")
      == List.filled_by(11, i => "09:59:{(5 * i + 5).zero_pad(2)}").join(" ")
  })
}

test "setting the clock back doesn't stop the repeats" {
  with_server(() => {
    start_work()
    reads("09:00:20", east: "33.0")
    expect recalls_at(address_a, "09:00:21") == "09:00:20"
    move_clock(-1h)
    expect recalls_at(address_a, "08:00:31") == "08:00:25 08:00:30"
  })
}

// ## The safety officer

const no_recalls = `{"status":"recalls","total":0,"crews":[]}`

fn officer_asks(clock: Str, fields: Str = "") -> Text {
  set_clock(clock)
  send("officer safety-1", inquiry(fields))
}

// Returns the total and each crew's age, as in "2: c10 120, c01 60".
fn listed(reply: Str) -> Text {
  fields = json.parse(reply)
  crews = fields.at("crews").items().map(it => "{it.at("crew").text()} {it.at("seconds").int()}")
  "{fields.at("total").int()}: {crews.join(", ")}"
}

test "a recall that isn't answered stands until an hour after its period" {
  with_server(() => {
    change_site([with_officer])
    start_work()
    reads("09:01:00", "09:04:00", all: "27.5")
    reads("09:05:00", east: "33.0")
    reads("09:05:00", "09:19:00", all: "27.5")
    welding = example.report(now(), "deck", "welding", "06:00:00 rest")
    expect outcome(send("crew steel-1", welding)) == "unknown_task"
    expect check_in_at("09:20:00") == recall("33.0")

    rows = stored_rows("exposures") + stored_rows("bookings")
    expect officer_asks("09:20:00.500")
      == `{"status":"recalls","total":1,`
        + `"crews":[{"crew":"steel-1","location":"deck","workers":8,"seconds":900}]}`
    expect stored_rows("exposures") + stored_rows("bookings") == rows

    expect listed(officer_asks("10:59:59")) == "1: steel-1 6899"
    expect check_in_at("10:59:59.900") == recall("33.0")
    expect officer_asks("11:00:00") == no_recalls and check_in_at("11:00:00") == no_recall
  })
}

test "the officer sees a recall through restarts, until the crew reports again" {
  with_server(() => {
    change_site([with_officer])
    start_work()
    reads("09:01:00", "09:04:00", all: "27.5")
    set_clock("09:04:59")
    body = inquiry()
    expect send("officer safety-1", body) == no_recalls
    reads("09:05:00", east: "33.0")
    set_clock("09:05:02")
    expect listed(send("officer safety-1", body)) == "1: steel-1 2"

    change_site([with_officer, (`"steel-1", `, "")])
    expect officer_asks("09:05:30") == no_recalls
    change_site([with_officer])
    expect listed(officer_asks("09:06:00")) == "1: steel-1 60"
    expect listed(officer_asks("09:00:00")) == "1: steel-1 0"

    expect work_and_rest(ask_at("09:06:10", "deck", "09:00:00 rebar deck")).0 == 0
    expect officer_asks("09:06:11") == no_recalls
  })
}

test "the officer gets the oldest recalls first, eight at a time" {
  with_server(() => {
    crews = List.filled_by(10, i => "c{(10 - i).zero_pad(2)}")
    change_site([with_officer, (`["steel-1", "steel-2", "concrete-1"]`, json.encode(crews))])
    reads("09:00:00", all: "27.5")
    for crew in crews {
      location = if crew == "c10" { "basement" } else { "deck" }
      expect work_and_rest(ask(location, "rebar", crew: crew)) == (60, 0)
    }

    reads("09:01:00", "09:03:00", all: "27.5")
    reads("09:04:00", all: "27.5", basement: "33.0")
    reads("09:05:00", all: "33.0", west: "27.5")
    expect listed(officer_asks("09:06:00.500"))
      == "10: c10 120, c01 60, c02 60, c03 60, c04 60, c05 60, c06 60, c07 60"
    expect listed(officer_asks("09:06:00.600", `,"skip":8`)) == "10: c08 60, c09 60"
    for skip in [10, 11, Int.max_value()] {
      expect listed(officer_asks("09:06:01", ",\"skip\":{skip}")) == "10: "
    }
  })
}

test "an officer's request keeps to the rules on keys, clocks and order, and has no other fields" {
  with_server(() => {
    expect send("officer safety-1", inquiry()) == ""
    change_site([with_officer])
    for fields in [`"skip":-1`, `"skip":1.5`, `"skip":"1"`, `"skip":null`, `"check_in":true`] {
      expect outcome(officer_asks("09:00:00", ",{fields}")) == "malformed"
    }

    message = "officer safety-1 {inquiry()}"
    forgery = "{hmac(hmac(site_key, "crew steel-1"), message)} {message}"
    expect exchange("stranger", forgery) == ""
    expect outcome(send("crew steel-1", inquiry())) == "malformed"

    earlier = inquiry()
    expect officer_asks("09:00:10") == no_recalls
    expect outcome(send("officer safety-1", earlier)) == "superseded"
    set_clock("09:02:00")
    expect outcome(send("officer safety-1", earlier)) == "wrong_clock"
  })
}

// ## Readings that are too hot to believe

const no_limit: (Str, Str) = (",\n      \"hottest_credible_wbgt\": 45.0", "")

fn is_taken_as_fault(clock: Str, wbgt: Str) -> Bool {
  set_clock(clock)
  json.parse(send("sensor deck-east", reading(wbgt))).at("as_fault").bool()
}

const shut_by_east = "0/60 too_hot at 45.0, failed: deck-east, to deck-cabin"

test "a reading is a fault if it's above the limit once it's rounded" {
  with_server(() => {
    for i, wbgt in ["44.91", "45.0", "45.01", "85", "4.9"] {
      expect is_taken_as_fault("09:00:0{i}", wbgt) == (i >= 2)
    }
  })
}

test "a reading at the limit is believed" {
  with_server(() => {
    reads("09:00:00", all: "27.5", east: "45.0")
    expect gist(ask("deck", "rebar")) == "0/60 too_hot at 45.0, failed: none, to deck-cabin"
  })
}

// The fallback alone would allow 30 minutes of rebar, and 45 of surveying.
test "a sensor that reads above the limit has failed, and allows no more work than at the limit" {
  with_server(() => {
    reads("09:00:00", all: "27.5", east: each("45.1", "85.0", "1e99", "1e999"))
    expect gist(ask("deck", each("digging", "rebar", "survey"))) == shut_by_east
    expect gist(ask("basement", "concrete", crew: "concrete-1"))
      == "45/15 exposure at 27.5, failed: none, to ground-canteen"
  })
}

test "a sensor that read above the limit has failed until a good reading in a later minute" {
  with_server(() => {
    reads("09:00:00", all: "27.5", east: "85.0")
    expect not is_taken_as_fault("09:00:30", "27.5")
    set_clock("09:00:40")
    expect gist(ask("deck", "digging")) == shut_by_east
    reads("09:01:00", all: "27.5")
    expect gist(ask("deck", "rebar")) == "60/0 no_break_due at 27.5, failed: none, to none"
  })
}

test "silence or another fault doesn't reopen a location after a reading above the limit" {
  with_server(() => {
    reads("09:00:00", all: "27.5", east: "85.0")
    reads("09:01:00", "09:10:00", all: "27.5", east: each("", "null", "4.9"))
    expect gist(ask("deck", "rebar")) == shut_by_east
  })
}

test "work during a reading above the limit weighs as much as it would at the limit" {
  with_server(() => {
    reads("09:00:00", all: "27.5", east: each("45.0", "85.0"))
    reads("09:01:00", all: "27.5")
    expect period(ask_at("09:01:01", "deck", "09:00:00 rebar deck, 09:00:10 rest"))
      == "0/60 at 101%"
  })
}

test "a reading above the limit recalls the crews near it at once" {
  with_server(() => {
    start_work()
    expect work_and_rest(ask("basement", "concrete", crew: "concrete-1")) == (45, 15)
    reads("09:01:00", "09:04:00", all: "27.5")
    reads("09:05:00", all: "27.5", east: "85.0")
    expect recalls_at(address_a, "09:05:00.300", recall("45.0", `"deck-east"`)) == "09:05:00"
    expect check_in_at("09:05:01", "concrete-1") == no_recall
  })
}

test "a reading above the limit recalls a crew that's already working to the fallback" {
  with_server(() => {
    start_work("31.5", (30, 30))
    reads("09:00:20", east: "85.0")
    expect check_in_at("09:00:21") == recall("45.0", `"deck-east"`)
  })
}

test "a reading above the limit is still a fault after a restart" {
  with_server(() => {
    reads("09:00:00", all: "27.5", east: "85.0", west: "33.0")
    set_clock("09:00:20")
    change_site([])
    expect gist(ask_at("09:00:30", "deck")) == shut_by_east
  })
}

test "with no limit, an impossibly hot reading is believed" {
  with_server(() => {
    change_site([no_limit])
    reads("09:00:00", all: "27.5", east: "27.5")
    expect not is_taken_as_fault("09:00:00", "85.0")
    expect gist(ask("deck", "rebar")) == "0/60 too_hot at 85.0, failed: none, to deck-cabin"
  })
}

test "changing or removing the limit doesn't change an earlier reading" {
  with_server(() => {
    reads("09:00:00", all: "27.5", east: "85.0")
    change_site([each(no_limit, ("45.0", "90.0"), ("45.0", "40.0"))])
    expect gist(ask_at("09:00:30", "deck")) == shut_by_east
  })
}

test "adding a limit affects only later readings" {
  with_server(() => {
    change_site([no_limit])
    reads("09:00:00", all: "27.5", east: "85.0")
    change_site([])
    expect gist(ask_at("09:00:30", "deck")) == "0/60 too_hot at 85.0, failed: none, to deck-cabin"
    expect is_taken_as_fault("09:01:00", "85.0")
    expect gist(ask_at("09:01:01", "deck")) == shut_by_east
  })
}

test "a copy of a reading gets the first reply, whatever has become of the limit" {
  with_server(() => {
    limits: List<(Str, Str)> = [no_limit, ("45.0", "45.0"), ("45.0", "90.0")]
    change_site([limits[each(0..3)]])
    reads("09:00:00", east: "99.0")
    body = reading(each("27.5", "85.0", "4.9", "1e99"))
    receipt = send("sensor deck-east", body)
    expect outcome(receipt) == "recorded"

    change_site([limits[each(0..3)]])
    saved = stored_rows()
    expect send("sensor deck-east", body) == receipt and stored_rows() == saved
  })
}

test "a copy of a reading is judged by the present coolest_credible_wbgt, but changes nothing" {
  with_server(() => {
    set_clock("09:00:00")
    body = reading("4.9")
    expect send("sensor basement", body) == `{"status":"recorded","as_fault":true}`

    change_site([(`"coolest_credible_wbgt": 5.0`, `"coolest_credible_wbgt": 4.0`)])
    set_clock("09:00:20")
    expect send("sensor basement", body) == `{"status":"recorded","as_fault":false}`
    expect gist(ask_at("09:00:30", "basement"))
      == "30/30 exposure at 31.5, failed: basement, to ground-canteen"
  })
}

// ## Work that's reported late

test "work counts at the reading or fault that stood, though a cooler one came in the same minute" {
  with_server(() => {
    forbidden = "0/60 at 101%"
    (wbgt, expected) =
      each(("40.0", forbidden), ("85.0", forbidden), ("31.0", "58/1 at 3%"), ("null", "58/1 at 3%"))
    reads("08:59:58", basement: "24.0")
    reads("09:00:58", basement: wbgt)
    reads("09:01:58", basement: "24.0")
    if each(false, true) {
      set_clock("09:02:00")
      change_site([])
    }

    reply = ask_at("09:02:01", "basement", "09:01:01 rebar basement, 09:01:55 rest")
    expect period(reply) == expected
    expect reply.contains(`"reason":"exposure"`) and reply.contains(`"wbgt":24.0`)
    expect period(ask_at("09:02:01", "basement", "09:01:59 rebar basement", "steel-2"))
      == "60/0 at 1%"
  })
}

test "work during a silence counts at the fallback, and work on either side of it doesn't" {
  with_server(() => {
    reads("09:00:20", basement: "24.0")
    reads("09:05:50", basement: "24.0")
    reply = ask_at("09:06:00", "basement", "09:05:25 digging basement, 09:05:45 rest")
    expect period(reply) == "0/60 at 101%"
    expect reply.contains(`"reason":"exposure"`) and reply.contains(`"failed_sensors":[]`)

    around = "09:05:00 digging basement, 09:05:20 rest, 09:05:51 digging basement"
    expect period(ask_at("09:06:00", "basement", around, "steel-2")).ends_with(" at 3%")
  })
}

test "work before a sensor's first ever reading counts at the fallback" {
  with_server(() => {
    reads("09:00:30", basement: "24.0")
    reply = ask_at("09:01:00", "basement", "09:00:00 digging basement, 09:00:30 rest")
    expect period(reply) == "0/60 at 101%"
    expect gist(reply) == "0/60 exposure at 24.0, failed: none, to ground-canteen"
    expect period(ask_at("09:01:00", "basement", "09:00:30 rebar basement", "steel-2"))
      == "60/0 at 1%"
  })
}

test "a lower fallback cools work that hasn't been reported, and not work that has" {
  with_server(() => {
    activity = "09:00:00 rebar basement, 09:30:00 rest"
    expect period(ask_at("09:30:00", "basement", activity, "steel-2")) == "0/30 at 100%"

    change_site([(`"wbgt": 31.5`, `"wbgt": 28.0`)])
    expect period(ask_at("09:30:20", "basement", activity)) == "60/0 at 50%"
    expect period(ask_at("09:30:20", "basement", activity, "steel-2")) == "0/30 at 100%"
  })
}

test "work at a location that the site file has lost is refused until it has left the hour" {
  with_server(() => {
    change_site([(`"deck": {`, `"roof": {`)])
    reads("10:09:00", basement: "24.0")
    activity = "09:00:00 rebar deck, 09:10:00 rest"
    expect outcome(ask_at("10:09:59", "basement", activity)) == "unknown_location"
    expect period(ask_at("10:10:00", "basement", activity)) == "60/0 at 0%"
  })
}

// ## Numbers that are too large to hold

test "with no limit, a number that's too large to hold is a fault that allows no work" {
  with_server(() => {
    change_site([no_limit])
    set_clock("09:00:00")
    body = reading(each("1e18", "3.4028235e38", "1e400"))
    for _ in 0..2 {
      expect send("sensor basement", body).contains(`"as_fault":true`)
    }

    shut = "0/60 too_hot at 922337203685477580.7, failed: basement, to ground-canteen"
    expect gist(ask("basement", "rebar")) == shut
    change_site([no_limit])
    expect gist(ask_at("09:00:30", "basement")) == shut

    reads("09:00:40", basement: "24.0")
    expect gist(ask("basement", "rebar")) == shut
    reads("09:01:00", basement: "24.0")
    expect work_and_rest(ask("basement", "rebar")) == (60, 0)
  })
}

test "with no limit, a number that's too far below zero to hold brings the fallback" {
  with_server(() => {
    change_site([no_limit])
    reads("09:00:00", basement: "-1e400")
    expect gist(ask("basement", "rebar"))
      == "30/30 exposure at 31.5, failed: basement, to ground-canteen"
  })
}

// ## Setting the clock back a little

test "no-work hours go by a clock that's set back into them" {
  with_server(() => {
    reads("15:00:05", all: "27.5")
    reply = ask_at("14:59:15", "deck")
    expect work_and_rest(reply).0 == 0 and reply.contains(`"reason":"no_work_hours"`)
  })
}

test "a reading that's on time by a clock that was set back recalls the crews near it" {
  with_server(() => {
    reads("09:00:00", basement: "24.0")
    expect work_and_rest(ask_at("09:02:00", "basement")) == (60, 0)
    set_clock("09:01:10")
    expect outcome(send("sensor basement", reading("40.0", today("09:00:55")))) == "recorded"
    expect write_bytes(address_a, [], 300ms).bytes().ends_with(recall("40.0"))
    expect gist(ask("basement", "rebar", crew: "steel-2")).starts_with("0/60 too_hot at 40.0")
  })
}

test "work after a small step back counts at the reading that stood, however late it's reported" {
  with_server(() => {
    reads("09:00:00", basement: "24.0")
    reads("09:02:00", basement: "40.0")
    set_clock("09:01:10")
    expect gist(ask("basement", "rebar", crew: "steel-2")).starts_with("0/60 too_hot at 40.0")
    wait_until("09:01:40")
    (next_heard, asked) =
      each(("09:01:40", "09:01:45"), ("09:01:40", "09:04:00"), ("09:03:00", "09:04:00"))
    set_clock(next_heard)
    expect outcome(send("sensor basement", reading("24.0", now() + 50s))) == "recorded"
    expect period(ask_at(asked, "basement", "09:01:15 rebar basement, 09:01:35 rest"))
      .ends_with(" at 101%")
    if next_heard == "09:01:40" {
      expect period(ask_at(asked, "basement", "09:01:41 rebar basement, 09:01:44 rest", "steel-2"))
        == "60/0 at 1%"
    }
  })
}

type StepBack = Int where 1 <= it <= 130
type StepsBack = List<StepBack> where 1 <= it.size <= 3

// The midday break has only just ended. Each step is in seconds.
test "after any steps back, no-work hours and every role's 60 seconds go by the new time" (
  steps: StepsBack,
) {
  with_server(() => {
    change_site([with_officer])
    reads("15:00:00", all: "27.5", basement: "")
    expect work_and_rest(ask_at("15:00:00.100", "deck")) == (60, 0)
    for seconds in steps { move_clock(-1s * seconds) }
    wait(600ms)
    expect saved_recall("steel-1") is not none

    // None of these devices has been heard from, so their requests are in order.
    time = now()
    for error in [-60_500ms, 60_500ms, -59_500ms] {
      requests: List<(Str, Text, Str)> = [
        ("crew steel-2", example.report(time + error, "deck", "rebar", "06:00:00 rest"), "advice"),
        ("crew concrete-1", "\{\"sent_at\":\"{time + error}\",\"check_in\":true}", "no_recall"),
        ("officer safety-1", "\{\"sent_at\":\"{time + error}\"}", "recalls"),
        ("sensor basement", reading("24.0", time + error), "recorded"),
      ]
      for (device, body, accepted) in requests {
        move_clock(time - now())
        expect outcome(send(device, body))
          == if error == -59_500ms { accepted } else { "wrong_clock" }
      }
    }

    move_clock(time - now())
    reply = ask("deck", "rebar", crew: "steel-2")
    expect work_and_rest(reply).0 == 0 and reply.contains(`"reason":"no_work_hours"`)
  })
}

// If a request kept the time at which it arrived, it could seem to come before one that overtook
// it.
test "requests that cross a minute together don't look like a clock that was set back" {
  with_server(() => {
    reads("09:00:00", all: "24.0")
    set_clock("09:00:59.{each("990", "999")}")
    crews: List<Text> = ["steel-1", "steel-2", "concrete-1"]
    sensors: List<Text> = ["deck-east", "deck-west"]
    (replies, _) = simulate(
      only: [],
      () => tasks.all(
        () => tasks.map(crews, crew => ask("deck", "rebar", crew: crew)),
        () => tasks.map(sensors, sensor => send("sensor {sensor}", reading("24.0"))),
      ),
    )

    for reply in replies {
      expect gist(reply) == "60/0 no_break_due at 24.0, failed: none, to none"
    }

    for crew in crews { expect send("crew {crew}", check_in()) == no_recall }
  })
}

// ## Strangers

test "a datagram that its device didn't sign gets no reply, and changes nothing" {
  with_server(() => {
    genuine = signed("sensor deck-east", reading("34.5"))
    for_another = "sensor deck-east {reading("24.5")}"
    forgeries: List<Text> = [
      "hello",
      for_another,
      " {for_another}",
      "{hmac(hmac(site_key, "sensor basement"), for_another)} {for_another}",
      genuine.replace(":34.5}", ":24.5}"),
      genuine[2..],
      signed("sensor roof", reading("24.5")),
      signed("crew deck-east", reading("24.5")),
      exchange("recorder", signed("sensor basement", reading("24.5"))),
    ]
    for forgery in forgeries { expect exchange("stranger", forgery) == "" }
    expect exchange("stranger", [0xff, 0x20, 0x20, 0x20]) == ""
    expect stored_rows("sensor_logs").size == 1
  })
}

test "a report whose signature was put in upper case doesn't cost a crew its recall" {
  with_server(() => {
    reads("09:00:00", all: "27.5")
    datagram = signed("crew steel-1", first_report())
    letter = datagram.bytes.find_where(c => c.is_letter()) else panic("it has one")
    end = each(letter + 1, 64)
    expect exchange("stranger", "{datagram[..end].upper_ascii()}{datagram[end..]}") == ""
    expect work_and_rest(send("crew steel-1", first_report())) == (60, 0)
    reads("09:00:20", east: "33.0")
    expect recalls_at(address_a, "09:00:20.300") == "09:00:20"
  })
}

test "in every role, a datagram with a bit flipped gets no reply, and changes nothing" {
  with_server(() => {
    change_site([with_officer])
    wait(1m)  // A new store saves an id of its own soon after it starts.
    set_clock("09:00:00")
    (device, body) = each(
      ("sensor basement", reading("24.0")),
      ("crew steel-1", first_report()),
      ("crew steel-1", check_in()),
      ("officer safety-1", inquiry()),
    )

    // That bit is the one that changes a letter's case.
    datagram = signed(device, body)
    saved = stored_rows()
    for at in 0..66 + device.size {
      var altered = copy datagram.bytes
      altered[at] ^= 0x20
      set_clock("09:00:00")
      expect exchange("stranger", altered) == ""
    }

    expect stored_rows() == saved
    expect json.parse(send(device, body)).at("status").text() != "refused"
  })
}

// Returns a reply of every kind. The same requests can be made again, since it sets the clock.
fn every_reply(key: Str) -> List<Text> {
  sent_at = example.moment("2027-07-01 09:00:00")
  rested = example.report(sent_at, "deck", "rebar", "06:00:00 rest")
  requests: List<(Str, Text)> = [
    ("sensor basement", reading("24.5", sent_at)),
    ("sensor basement", reading("24.5", sent_at - 1s)),
    ("sensor basement", reading("24.5", sent_at - 1h)),
    ("crew steel-1", rested),
    ("crew steel-1", "nonsense"),
    ("crew steel-1", rested.replace("deck", "moon")),
    ("crew steel-1", rested.replace("rebar", "juggling")),
    ("crew steel-1", example.report(sent_at, "deck", "rebar", "")),
  ]

  var replies = List<Text>()
  for (device, body) in requests {
    set_clock("09:00:00")
    replies.push(send(device, body, key))
  }

  set_disk_fault(:full)
  replies.push(send("sensor deck-east", reading("24.5"), key))
  set_disk_fault(:ok)
  replies
}

test "only a reply's signature depends on the keys, and they're never logged" {
  with_server(() => {
    since = checkpoint()
    replies = every_reply(site_key)
    expect replies.map(reply => outcome(reply)).join(" ")
      == "recorded superseded wrong_clock advice malformed unknown_location unknown_task bad_activity unavailable"

    other_key = "fedcba9876543210fedcba9876543210"
    power_loss()
    start(["SITE_KEY={other_key}"])
    expect every_reply(other_key) == replies
    expect send("sensor basement", reading("24.5"), site_key) == ""

    for key in [
      other_key,
      hmac(other_key, "sensor basement"),
      hmac(other_key, "sensor deck-east"),
      hmac(other_key, "crew steel-1"),
    ] {
      expect not since.was_logged(key) and not since.output().contains(key)
    }
  })
}

test "a request needs a time within a minute of the server's" {
  with_server(() => {
    expect outcome(send("sensor basement", `{"wbgt":24.5}`)) == "malformed"
    for error in [-61s, 61s, 24h * 365 * 100] {
      expect outcome(send("sensor basement", reading("24.5", now() + error))) == "wrong_clock"
    }

    for error in [-59s, 59s] {
      expect outcome(send("sensor basement", reading("24.5", now() + error))) == "recorded"
    }
  })
}

test "a request can be repeated until a later one arrives" {
  with_server(() => {
    cool = reading("24.5")
    for _ in 0..2 { expect outcome(send("sensor basement", cool)) == "recorded" }
    expect outcome(send("sensor basement", reading("33.0"))) == "recorded"
    expect outcome(send("sensor basement", cool)) == "superseded"
    expect outcome(send("sensor deck-east", cool)) == "recorded"
  })
}

test "a repeated report doesn't give away the place that the crew was told of" {
  with_server(() => {
    steady_morning()
    expect shelter(ask("deck", "rebar", workers: 12)) == "deck-cabin"
    report = example.report(now(), "deck", "rebar", "06:00:00 rest", workers: 12)
    expect shelter(send("crew steel-2", report)) == "ground-canteen"

    // The cabin comes free, and then a copy of the report arrives, whose reply nobody reads.
    expect shelter(ask("basement", "rebar")) == "none"
    _ = send("crew steel-2", report)
    expect shelter(ask("deck", "rebar", crew: "concrete-1", workers: 20)) == "none"
  })
}

test "a repeated reading doesn't make a dead sensor seem to be working" {
  with_server(() => {
    set_clock("09:00:00")
    last = reading("24.0", now() + 59s)
    expect outcome(send("sensor basement", last)) == "recorded"
    set_clock("09:01:58")
    expect outcome(send("sensor basement", last)) == "recorded"
    set_clock("09:05:01")
    expect work_and_rest(ask("basement", "rebar")) == (30, 30)
  })
}

type Seconds = Int where 0 <= it <= 70
type Choice = Int where 0 <= it < 3

type Traffic =
  | wait(Seconds)
  | read(sensor: Choice, wbgt: Choice)
  | ask(crew: Choice, task: Choice)
  | repeat(back: Choice, in_capitals: Bool)

type Burst = List<Traffic> where it.size <= 12

// The devices' clocks only tick during a wait, so that their requests often share a `sent_at`.
test "a copy of an accepted datagram changes nothing, and only a recall changes its answer" (
  burst: Burst,
) {
  with_server(() => {
    set_clock("09:00:00")
    var sent_at = now(), accepted = List<(Text, Text, Text)>()
    for step in burst {
      (device, body): (Text, Text) = match step {
        :wait(seconds) => {
          move_clock(1s * seconds)
          sent_at = now()
          continue
        }
        :read(sensor, wbgt) => (
          "sensor {["deck-east", "deck-west", "basement"][sensor]}",
          reading(["24.0", "34.0", "null"][wbgt], sent_at),
        )
        :ask(crew, task) => (
          "crew {["steel-1", "steel-2", "concrete-1"][crew]}",
          example.report(sent_at, "deck", ["survey", "rebar", "digging"][task], "06:00:00 rest"),
        )
        :repeat(back, _) => {
          earlier = accepted.get(accepted.size - 1 - back) else continue
          (earlier.0, earlier.1)
        }
      }

      datagram = signed(device, body)

      // A silence may recall a crew. Readings are sent on the second, so none begins during a copy.
      is_copy = accepted.any(it => it.0 == device and it.1 == body)
      wait(now().round_up(1s) - now() + if is_copy { 600ms } else { 0s })
      saved = stored_rows()
      if step is :repeat(_, true) {
        capitals = "{datagram[..64].upper_ascii()}{datagram[64..]}"
        udp_connect_to("stranger", 8090)
        expect write_bytes("stranger", capitals, 100ms).bytes().is_empty()
      }

      reply = reply_to(device, datagram, if is_copy { "copier" } else { device })
      position = accepted.find_where(it => it.0 == device and it.1 == body) else {
        expect outcome(reply) is "advice" | "recorded"
        accepted.push((device, body, reply))
        continue
      }

      expect stored_rows() == saved
      if now() - json.parse(body).at("sent_at").decode<Moment>() > 60s {
        expect outcome(reply) == "wrong_clock"
      } else if accepted[position + 1..].any(it => it.0 == device) {
        expect outcome(reply) == "superseded"
      } else {
        expect reply == (saved_recall(device.trim_prefix("crew ")) else accepted[position].2)
      }
    }
  })
}

test "up to 64 of a device's requests may share a time" {
  with_server(() => {
    sent_at = now()
    for i in 1..=64 {
      expect outcome(send("sensor basement", reading("{i}", sent_at))) == "recorded"
    }

    expect outcome(send("sensor basement", reading("65", sent_at))) == "superseded"
    expect outcome(send("sensor basement", reading("64", sent_at))) == "recorded"
    expect outcome(send("sensor basement", reading("65"))) == "recorded"
  })
}

// Two copies arrive together, so one may be answered while the other is still being saved.
test "whatever fails, the advice for a copy of a report isn't forgotten" {
  with_server(() => {
    steady_morning()
    datagram = signed("crew steel-1", example.report(now(), "deck", "rebar", "06:00:00 rest"))
    replies = simulate(() => tasks.map(["first", "second"], route => exchange(route, datagram)))
    advice = replies.filter(reply => reply.contains(`"advice"`))
    expect advice.all(reply => reply == advice[0])
    expect advice.is_empty() or stored_rows("bookings").size == 1
  })
}

test "setting the clock back doesn't lock a device out" {
  with_server(() => {
    expect outcome(send("sensor basement", reading("24.5"))) == "recorded"
    move_clock(-4h)
    expect outcome(send("sensor basement", reading("24.5"))) == "recorded"
  })
}

// ## Starting and stopping

test "the server doesn't start without a key" {
  with_server(() => {
    since = checkpoint()
    send_sigterm()
    start(["SITE_KEY="])
    expect since.exit_codes() == [0, 2]
  })
}

test "the server doesn't start if a slip has removed the cautious fallback" {
  with_server(() => {
    (original, edited, field) = each(
      (`"wbgt": 31.5`, `"wbgt": 3.1`, "fallback.wbgt"),
      (`"wbgt": 31.5`, `"wbgt": 25.0`, "fallback.wbgt"),
      (`"coolest_credible_wbgt": 5.0`, `"coolest_credible_wbgt": 50.0`, "coolest_credible_wbgt"),
      (`"coolest_credible_wbgt": 5.0`, `"coolest_credible_wbgt": 31.6`, "coolest_credible_wbgt"),
    )
    since = checkpoint()
    change_site([(original, edited)])
    expect since.exit_codes() == [0, 2] and since.was_logged(field)
  })
}

test "the server starts with a fallback that's only just hot enough" {
  with_server(() => {
    change_site([
      each(
        (`"wbgt": 31.5`, `"wbgt": 25.1`),
        (`"coolest_credible_wbgt": 5.0`, `"coolest_credible_wbgt": 31.5`),
      ),
    ])
    expect outcome(ask("deck", "rebar", "00:00:00 rest")) == "advice"
  })
}

test "the server only starts if the limit is above every row, and no lower than the fallback" {
  with_server(() => {
    (fallback, limit, should_start) = each(
      ("31.5", "32.5", false),
      ("31.5", "32.6", true),
      ("34.0", "33.9", false),
      ("34.0", "34.0", true),
      ("31.5", `"hot"`, false),
    )
    since = checkpoint()
    change_site([(`"wbgt": 31.5`, "\"wbgt\": {fallback}"), ("45.0", limit)])
    if should_start {
      expect outcome(ask("deck", "rebar", "00:00:00 rest")) == "advice"
    } else {
      expect since.exit_codes() == [0, 2] and since.was_logged("hottest_credible_wbgt")
    }
  })
}

test "SIGTERM stops the server cleanly" {
  with_server(() => {
    since = checkpoint()
    send_sigterm()
    expect since.exit_codes() == [0]
  })
}
