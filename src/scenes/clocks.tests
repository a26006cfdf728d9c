// Whose clock counts, and what happens when the server's is set back.
import tasks
import server/scenarios { move_clock, wait, write_bytes }
import ../example
import ./helpers {
  address_a, ask, ask_at, change_site, check_in, gist, no_recall, now, outcome, period, reading,
  reads, recall, recalls_at, saved_recall, send, set_clock, start_work, steady_morning, today,
  wait_until, with_officer, with_server, work_and_rest,
}

with scenarios

// ## A device's clock that's wrong

// Asks as a handheld whose clock is this far ahead of the server's.
fn ask_with_clock(error: Duration, location: Str, activity: Str = "06:00:00 rest") -> Text {
  send("crew steel-1", example.report(now() + error, location, "rebar", activity))
}

test "a request needs a time within a minute of the server's" {
  with_server(() => {
    expect outcome(send("sensor basement", `{"wbgt":24.5}`)) == "malformed"
    for error in [-61s, 61s, 24h * 365 * 100] {
      expect outcome(send("sensor basement", reading("24.5", now() + error))) == "wrong_clock"
    }

    for error in [-59s, 59s] {
      expect outcome(send("sensor basement", reading("24.5", now() + error))) == "recorded"
    }
  })
}

test "no-work hours begin and end by the server's clock" {
  with_server(() => {
    error = each(-59s, 59s)
    for (clock, minutes) in [("12:19:30", 10), ("12:30:01", 0), ("14:59:30", 0), ("15:00:01", 60)] {
      reads(clock, east: "24.0", west: "20.0", basement: "24.0")
      expect work_and_rest(ask_with_clock(error, "basement")).0 == minutes
    }
  })
}

test "a reading is filed, and grows old, by the server's clock" {
  with_server(() => {
    error = each(-59s, 59s)
    set_clock("09:00:30")
    expect outcome(send("sensor basement", reading("24.0", now() + error))) == "recorded"
    for (clock, minutes) in [("09:00:40", 60), ("09:05:29", 60), ("09:05:31", 30)] {
      set_clock(clock)
      expect work_and_rest(ask_with_clock(error, "basement")).0 == minutes
    }
  })
}

test "how long a crew has worked goes by its handheld's clock" {
  with_server(() => {
    steady_morning("09:20:00")
    set_clock("09:21:00")
    (error, minutes) = each((-59s, 14), (59s, 13))
    expect work_and_rest(ask_with_clock(error, "deck", "06:00:00 rest, 09:05:00 rebar deck")).0
      == minutes
  })
}

test "a fast handheld doesn't make a working sensor seem to have gone silent" {
  with_server(() => {
    steady_morning()
    reads("09:00:55", east: "31.0", west: "20.0", basement: "24.0")
    set_clock("09:05:50")
    expect ask_with_clock(59s, "basement", "06:00:00 rest, 09:00:01 rebar basement")
      .contains(`"exposure_percent":12`)
  })
}

// ## Setting the clock back

test "no-work hours go by a clock that's set back into them" {
  with_server(() => {
    reads("15:00:05", all: "27.5")
    reply = ask_at("14:59:15", "deck")
    expect work_and_rest(reply).0 == 0 and reply.contains(`"reason":"no_work_hours"`)
  })
}

test "setting the clock back doesn't hide a sensor's last reading or fault" {
  with_server(() => {
    steady_morning("09:05:00")
    set_clock("09:10:00")
    (last, wbgt) = each(("34.0", "34.0"), ("null", "31.5"))
    expect outcome(send("sensor basement", reading(last))) == "recorded"

    set_clock(each("09:07:00", "07:00:00"))
    if each(false, true) {
      expect outcome(send("sensor basement", reading("null"))) == "recorded"
    }

    expect ask("basement", "rebar", "05:00:00 rest")
      .contains("\"wbgt\":{wbgt},\"failed_sensors\":[\"basement\"]")

    reads("09:08:00", basement: "24.0")
    expect work_and_rest(ask("basement", "rebar")) == (60, 0)
  })
}

test "a reading that's on time by a clock that was set back recalls the crews near it" {
  with_server(() => {
    reads("09:00:00", basement: "24.0")
    expect work_and_rest(ask_at("09:02:00", "basement")) == (60, 0)
    set_clock("09:01:10")
    expect outcome(send("sensor basement", reading("40.0", today("09:00:55")))) == "recorded"
    expect write_bytes(address_a, [], 300ms).bytes().ends_with(recall("40.0"))
    expect gist(ask("basement", "rebar", crew: "steel-2")).starts_with("0/60 too_hot at 40.0")
  })
}

test "work after a small step back counts at the reading that stood, however late it's reported" {
  with_server(() => {
    reads("09:00:00", basement: "24.0")
    reads("09:02:00", basement: "40.0")
    set_clock("09:01:10")
    expect gist(ask("basement", "rebar", crew: "steel-2")).starts_with("0/60 too_hot at 40.0")
    wait_until("09:01:40")
    (next_heard, asked) =
      each(("09:01:40", "09:01:45"), ("09:01:40", "09:04:00"), ("09:03:00", "09:04:00"))
    set_clock(next_heard)
    expect outcome(send("sensor basement", reading("24.0", now() + 50s))) == "recorded"
    expect period(ask_at(asked, "basement", "09:01:15 rebar basement, 09:01:35 rest"))
      .ends_with(" at 101%")
    if next_heard == "09:01:40" {
      expect period(ask_at(asked, "basement", "09:01:41 rebar basement, 09:01:44 rest", "steel-2"))
        == "60/0 at 1%"
    }
  })
}

test "setting the clock back doesn't lock a device out" {
  with_server(() => {
    expect outcome(send("sensor basement", reading("24.5"))) == "recorded"
    move_clock(-4h)
    expect outcome(send("sensor basement", reading("24.5"))) == "recorded"
  })
}

test "setting the clock back doesn't stop the repeats" {
  with_server(() => {
    start_work()
    reads("09:00:20", east: "33.0")
    expect recalls_at(address_a, "09:00:21") == "09:00:20"
    move_clock(-1h)
    expect recalls_at(address_a, "08:00:31") == "08:00:25 08:00:30"
  })
}

type StepBack = Int where 1 <= it <= 130
type StepsBack = List<StepBack> where 1 <= it.size <= 3

// The midday break has only just ended. Each step is in seconds.
test "after any steps back, no-work hours and every role's 60 seconds go by the new time" (
  steps: StepsBack,
) {
  with_server(() => {
    change_site([with_officer])
    reads("15:00:00", all: "27.5", basement: "")
    expect work_and_rest(ask_at("15:00:00.100", "deck")) == (60, 0)
    for seconds in steps { move_clock(-1s * seconds) }
    wait(600ms)
    expect saved_recall("steel-1") is not none

    // None of these devices has been heard from, so their requests are in order.
    time = now()
    for error in [-60_500ms, 60_500ms, -59_500ms] {
      requests: List<(Str, Text, Str)> = [
        ("crew steel-2", example.report(time + error, "deck", "rebar", "06:00:00 rest"), "advice"),
        ("crew concrete-1", "\{\"sent_at\":\"{time + error}\",\"check_in\":true}", "no_recall"),
        ("officer safety-1", "\{\"sent_at\":\"{time + error}\"}", "recalls"),
        ("sensor basement", reading("24.0", time + error), "recorded"),
      ]
      for (device, body, accepted) in requests {
        move_clock(time - now())
        expect outcome(send(device, body))
          == if error == -59_500ms { accepted } else { "wrong_clock" }
      }
    }

    move_clock(time - now())
    reply = ask("deck", "rebar", crew: "steel-2")
    expect work_and_rest(reply).0 == 0 and reply.contains(`"reason":"no_work_hours"`)
  })
}

// If a request kept the time at which it arrived, it could seem to come before one that overtook
// it.
test "requests that cross a minute together don't look like a clock that was set back" {
  with_server(() => {
    reads("09:00:00", all: "24.0")
    set_clock("09:00:59.{each("990", "999")}")
    crews: List<Text> = ["steel-1", "steel-2", "concrete-1"]
    sensors: List<Text> = ["deck-east", "deck-west"]
    (replies, _) = simulate(
      only: [],
      () => tasks.all(
        () => tasks.map(crews, crew => ask("deck", "rebar", crew: crew)),
        () => tasks.map(sensors, sensor => send("sensor {sensor}", reading("24.0"))),
      ),
    )

    for reply in replies {
      expect gist(reply) == "60/0 no_break_due at 24.0, failed: none, to none"
    }

    for crew in crews { expect send("crew {crew}", check_in()) == no_recall }
  })
}
