// How long a crew is told to work and to rest.
import server/scenarios { move_clock, power_loss, start }
import ../example
import ./helpers {
  ask, ask_at, change_site, gist, now, outcome, period, reading, reads, send, set_clock,
  steady_morning, with_server, work_and_rest,
}

with scenarios

test "a reply has the work, the rest and the shelter" {
  with_server(() => {
    steady_morning()
    expect ask("deck", "rebar")
      == `{"status":"advice","work_minutes":30,"rest_minutes":30,"reason":"exposure",`
        + `"shelter":{"name":"deck-cabin","minutes":30},"wbgt":31.0,"failed_sensors":[],"exposure_percent":0}`
  })
}

test "the deck and the basement get different advice" {
  with_server(() => {
    steady_morning()
    expect work_and_rest(ask("basement", "rebar")) == (60, 0)
    expect work_and_rest(ask("deck", "rebar")) == (30, 30)
    expect work_and_rest(ask("deck", "concrete")) == (15, 45)
    newcomers = example.report(now(), "deck", "rebar", "06:00:00 rest", days_in_heat: 2)
    expect work_and_rest(send("crew steel-1", newcomers)) == (15, 45)
  })
}

test "a report that's wrong is refused, and changes nothing" {
  with_server(() => {
    steady_morning()
    expect outcome(ask("moon", "rebar", "06:00:00 digging deck")) == "unknown_location"
    expect outcome(ask("deck", "rest", "06:00:00 digging deck")) == "unknown_task"
    expect outcome(ask("deck", "rebar", "08:30:00 digging deck")) == "bad_activity"
    expect outcome(ask("deck", "rebar", "06:00:00 digging deck", workers: 0)) == "malformed"
    stale = example.report(now() - 2m, "deck", "rebar", "06:00:00 digging deck")
    expect outcome(send("crew steel-1", stale)) == "wrong_clock"
    expect work_and_rest(ask("deck", "rebar")) == (30, 30)
  })
}

// ## The moving hour

test "exposure follows a crew to the basement, even if its handheld forgets and the power fails" {
  with_server(() => {
    steady_morning("09:10:00")
    set_clock("09:10:00")
    expect work_and_rest(ask("deck", "concrete", "06:00:00 rest, 09:00:00 concrete deck"))
      == (5, 45)

    power_loss()
    start([])
    set_clock("09:11:00")
    reply = ask("basement", "survey", "06:00:00 rest")
    expect work_and_rest(reply).0 == 20 and reply.contains(`"exposure_percent":67`)
    expect work_and_rest(ask("basement", "survey", crew: "steel-2")) == (60, 0)
  })
}

test "the seconds that a crew has worked count against its period" {
  with_server(() => {
    steady_morning("09:25:00")
    set_clock("09:29:59")
    expect work_and_rest(ask("deck", "rebar", "06:00:00 rest, 09:00:00 rebar deck")) == (0, 30)
  })
}

test "a crew that keeps to its advice gets the full period again, at whatever second it began" {
  with_server(() => {
    steady_morning("09:55:00")
    set_clock("10:00:40")
    expect work_and_rest(ask("deck", "rebar", "06:00:00 rest, 09:00:40 rebar deck, 09:30:40 rest"))
      == (30, 30)
  })
}

test "asking again doesn't end a working period" {
  with_server(() => {
    reads("08:00:00", "09:00:00", deck: "31.0")
    activity = "08:00:00 rebar deck, 08:30:00 rest, 09:00:00 rebar deck"
    expect period(ask_at("09:00:00", "deck", activity)) == "30/30 at 100%"
    reads("09:01:00", "09:10:00", deck: "31.0")
    expect period(ask_at("09:10:30", "deck", activity)) == "19/30 at 100%"
    reads("09:11:00", "09:20:00", deck: "31.0")
    expect period(ask_at("09:20:45", "deck", activity)) == "9/30 at 100%"
    reads("09:21:00", "09:29:00", deck: "31.0")
    expect period(ask_at("09:29:30", "deck", activity)) == "0/30 at 100%"
  })
}

test "a crew waits for just the seconds that are over the budget" {
  with_server(() => {
    reads("08:00:00", "09:00:00", deck: "31.0")
    expect period(ask_at("09:00:00", "deck", "08:00:30 rebar deck, 08:30:30 rest", "steel-2"))
      == "0/1 at 100%"

    overran = "08:00:00 rebar deck, 08:30:05 rest"
    expect period(ask_at("09:00:00", "deck", overran)) == "0/1 at 101%"
    expect period(ask_at("09:00:05", "deck", overran)) == "30/30 at 100%"
  })
}

test "ten seconds of forbidden work stop a crew until they have left the moving hour" {
  with_server(() => {
    reads("08:00:00", "08:29:00", deck: "31.0")
    reads("08:30:00", deck: "33.0")
    reads("08:31:00", "08:40:00", deck: "31.0")
    activity = "08:30:00 rebar deck, 08:30:10 rest"
    expect period(ask_at("08:40:00", "deck", activity)) == "0/51 at 101%"
    reads("08:41:00", "09:30:00", deck: "31.0")
    expect period(ask_at("09:30:09", "deck", activity)) == "0/1 at 101%"
    expect period(ask_at("09:30:10", "deck", activity)) == "30/30 at 0%"
  })
}

// ## No-work hours

test "the midday break applies even in the basement" {
  with_server(() => {
    reads("12:59:50", east: "24.0", west: "20.0", basement: "24.0")
    expect ask("basement", "survey")
      .contains(`"work_minutes":0,"rest_minutes":121,"reason":"no_work_hours"`)
  })
}

test "a season with no last day ends with the year, and one with no first day begins with it" {
  with_server(() => {
    (left_out, closed_day) = each(
      (",\n        \"last_day\": \{\"month\": 9, \"day\": 15}", "2027-12-31"),
      (`"first_day": {"month": 6, "day": 15},`, "2028-01-01"),
    )
    change_site([(left_out, "")])
    for day in ["2027-12-31", "2028-01-01"] {
      move_clock(example.moment("{day} 13:00:00") - now())
      expect outcome(send("sensor basement", reading("24.0"))) == "recorded"
      expect gist(ask("basement", "rebar"))
        .starts_with(if day == closed_day { "0/120 no_work_hours" } else { "60/0 no_break_due" })
    }
  })
}

// ## The heat of work that's reported late

test "past work is weighted by the heat at the time, though it has since cooled" {
  with_server(() => {
    steady_morning("09:10:00")
    reads("09:15:00", east: "22.0", west: "20.0", basement: "22.0")
    expect work_and_rest(ask("deck", "concrete", "06:00:00 rest, 09:00:00 concrete deck"))
      == (0, 45)
  })
}

test "work counts at the reading or fault that stood, though a cooler one came in the same minute" {
  with_server(() => {
    forbidden = "0/60 at 101%"
    (wbgt, expected) =
      each(("40.0", forbidden), ("85.0", forbidden), ("31.0", "58/1 at 3%"), ("null", "58/1 at 3%"))
    reads("08:59:58", basement: "24.0")
    reads("09:00:58", basement: wbgt)
    reads("09:01:58", basement: "24.0")
    if each(false, true) {
      set_clock("09:02:00")
      change_site([])
    }

    reply = ask_at("09:02:01", "basement", "09:01:01 rebar basement, 09:01:55 rest")
    expect period(reply) == expected
    expect reply.contains(`"reason":"exposure"`) and reply.contains(`"wbgt":24.0`)
    expect period(ask_at("09:02:01", "basement", "09:01:59 rebar basement", "steel-2"))
      == "60/0 at 1%"
  })
}

test "work during a silence counts at the fallback, and work on either side of it doesn't" {
  with_server(() => {
    reads("09:00:20", basement: "24.0")
    reads("09:05:50", basement: "24.0")
    reply = ask_at("09:06:00", "basement", "09:05:25 digging basement, 09:05:45 rest")
    expect period(reply) == "0/60 at 101%"
    expect reply.contains(`"reason":"exposure"`) and reply.contains(`"failed_sensors":[]`)

    around = "09:05:00 digging basement, 09:05:20 rest, 09:05:51 digging basement"
    expect period(ask_at("09:06:00", "basement", around, "steel-2")).ends_with(" at 3%")
  })
}

test "work before a sensor's first ever reading counts at the fallback" {
  with_server(() => {
    reads("09:00:30", basement: "24.0")
    reply = ask_at("09:01:00", "basement", "09:00:00 digging basement, 09:00:30 rest")
    expect period(reply) == "0/60 at 101%"
    expect gist(reply) == "0/60 exposure at 24.0, failed: none, to ground-canteen"
    expect period(ask_at("09:01:00", "basement", "09:00:30 rebar basement", "steel-2"))
      == "60/0 at 1%"
  })
}

test "a lower fallback cools work that hasn't been reported, and not work that has" {
  with_server(() => {
    activity = "09:00:00 rebar basement, 09:30:00 rest"
    expect period(ask_at("09:30:00", "basement", activity, "steel-2")) == "0/30 at 100%"

    change_site([(`"wbgt": 31.5`, `"wbgt": 28.0`)])
    expect period(ask_at("09:30:20", "basement", activity)) == "60/0 at 50%"
    expect period(ask_at("09:30:20", "basement", activity, "steel-2")) == "0/30 at 100%"
  })
}

test "work at a location that the site file has lost is refused until it has left the hour" {
  with_server(() => {
    change_site([(`"deck": {`, `"roof": {`)])
    reads("10:09:00", basement: "24.0")
    activity = "09:00:00 rebar deck, 09:10:00 rest"
    expect outcome(ask_at("10:09:59", "basement", activity)) == "unknown_location"
    expect period(ask_at("10:10:00", "basement", activity)) == "60/0 at 0%"
  })
}
