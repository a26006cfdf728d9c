// Which shelter a crew is sent to, and how long its place is held.
import tasks
import server/scenarios { power_loss, start }
import ../example
import ./helpers {
  ask, ask_at, change_site, gist, now, period, place, reads, send, set_clock, shelter,
  steady_morning, with_server, work_and_rest,
}

with scenarios

test "a crew holds one place at a time, and it outlasts a restart" {
  with_server(() => {
    steady_morning()
    for _ in 0..2 { expect shelter(ask("deck", "rebar")) == "deck-cabin" }
    power_loss()
    start([])
    expect shelter(ask("deck", "rebar", crew: "steel-2")) == "ground-canteen"
    expect shelter(ask("deck", "rebar", crew: "concrete-1", workers: 13)) == "none"

    // With no break due, the first crew gives up its place.
    expect shelter(ask("basement", "rebar")) == "none"
    expect shelter(ask("deck", "rebar", crew: "steel-2")) == "deck-cabin"
  })
}

test "a resting crew whose break is extended keeps its place for as long as it was booked" {
  with_server(() => {
    steady_morning()
    activity = "06:00:00 rest, 08:30:00 rebar deck, 09:00:00 rest"
    expect shelter(ask("deck", "rebar", activity)) == "deck-cabin"
    expect shelter(ask("deck", "rebar", crew: "steel-2")) == "deck-cabin"
    expect shelter(ask("deck", "rebar", crew: "concrete-1", workers: 20)) == "ground-canteen"

    reads("09:05:00", east: "34.0", west: "20.0", basement: "24.0")
    expect ask("deck", "rebar", activity)
      .contains(`"rest_minutes":60,"reason":"too_hot","shelter":{"name":"deck-cabin","minutes":25}`)
  })
}

test "a crew doesn't keep its place in a shelter that has since shrunk or gone" {
  with_server(() => {
    steady_morning()
    activity = "06:00:00 rest, 08:30:00 rebar deck, 09:00:00 rest"
    expect shelter(ask("deck", "rebar", activity, workers: 13)) == "ground-canteen"

    if each(true, false) {
      change_site([(`"ground-canteen": 20}`, `"ground-canteen": 12}`)])
    } else {
      change_site([("ground-canteen", "tent"), (`"tent": 20}`, `"tent": 12}`)])
    }

    expect shelter(ask("deck", "rebar", activity, workers: 13)) == "none"
  })
}

test "a kept place is only offered for as long as the break, if its booking is longer" {
  with_server(() => {
    change_site([(`{"deck-cabin": 210, "ground-canteen": 40}`, "\{}")])
    steady_morning()
    reads("09:00:00", east: "34.0", west: "20.0", basement: "32.0")
    expect ask("deck", "rebar").contains(`"shelter":{"name":"deck-cabin","minutes":60}`)

    // The basement has no shelter of its own, and this break ends 20 minutes before the booking.
    expect ask("basement", "survey", "06:00:00 rest, 08:30:00 survey basement, 09:00:00 rest")
      .contains(
        `"work_minutes":10,"rest_minutes":30,"reason":"exposure","shelter":{"name":"deck-cabin","minutes":30}`
      )
  })
}

test "two crews don't overlap in a full shelter, even for a second" {
  with_server(() => {
    steady_morning()
    set_clock("09:00:00")
    expect shelter(ask("deck", "rebar", workers: 12)) == "deck-cabin"

    set_clock("09:00:{each("01", "59")}")
    reply = ask("deck", "rebar", "06:00:00 rest, 08:31:00 rebar deck", crew: "steel-2", workers: 12)
    expect work_and_rest(reply) == (0, 30) and shelter(reply) == "ground-canteen"
  })
}

test "a delayed request's place is held from when the crew will stop" {
  with_server(() => {
    steady_morning()
    set_clock("09:00:10")
    resting = ask("deck", "rebar", "06:00:00 rest, 08:30:10 rebar deck", workers: 12)
    expect work_and_rest(resting) == (0, 30) and shelter(resting) == "deck-cabin"

    // The cabin is free from 09:30:10, and this crew has 30 minutes from when it asked.
    set_clock("09:00:50")
    (delay, expected) = each(
      (30s, `{"name":"deck-cabin","minutes":30}`),
      (45s, `{"name":"deck-cabin","wait_seconds":5,"minutes":30}`),
    )
    delayed = example.report(now() - delay, "deck", "rebar", "06:00:00 rest")
    expect place(send("crew steel-2", delayed)) == expected
  })
}

test "a delayed request isn't kept out by a crew that has already left" {
  with_server(() => {
    steady_morning()
    set_clock("09:00:10")
    expect shelter(ask("deck", "rebar", "06:00:00 rest, 08:30:10 rebar deck", workers: 12))
      == "deck-cabin"

    set_clock("09:30:20")
    delayed = example.report(now() - 30s, "deck", "rebar", "06:00:00 rebar deck")
    expect shelter(send("crew steel-2", delayed)) == "deck-cabin"
  })
}

test "a place isn't kept for less than a minute" {
  with_server(() => {
    steady_morning()
    activity = "06:00:00 rest, 08:30:10 rebar deck, 09:00:10 rest"
    set_clock("09:00:10")
    expect shelter(ask("deck", "rebar", activity, workers: 20)) == "ground-canteen"
    expect shelter(ask("deck", "rebar", crew: "steel-2", workers: 20)) == "ground-canteen"

    reads("09:28:00", east: "34.0", west: "20.0", basement: "24.0")
    set_clock("09:29:09")
    expect ask("deck", "rebar", activity, workers: 20).contains(`"ground-canteen","minutes":1}`)
    set_clock("09:29:11")
    expect shelter(ask("deck", "rebar", activity, workers: 20)) == "none"
  })
}

test "crews that ask at once don't overfill a shelter" {
  with_server(() => {
    steady_morning()
    places = simulate(only: [], () => {
      tasks.map(
        ["steel-1", "steel-2", "concrete-1"],
        crew => shelter(ask("deck", "rebar", crew: crew, workers: 11)),
      )
    })

    expect places.sorted() == ["deck-cabin", "ground-canteen", "none"]
  })
}

test "a crew that's renamed holds its old booking until that ends" {
  with_server(() => {
    reads("09:00:00", basement: "33.0")
    shut = "0/60 too_hot at 33.0, failed: none"
    set_clock("09:00:00")
    expect gist(ask("basement", "rebar", workers: 15)) == "{shut}, to ground-canteen"

    change_site([("steel-1", "steel-9")])
    reads("09:58:00", basement: "33.0")
    set_clock("09:58:59")
    expect gist(ask("basement", "rebar", crew: "steel-9", workers: 15)) == "{shut}, to none"
    set_clock("09:59:00")
    reply = ask("basement", "rebar", crew: "steel-9", workers: 15)
    expect work_and_rest(reply) == (0, 60)
    expect place(reply) == `{"name":"ground-canteen","wait_seconds":60,"minutes":59}`
  })
}

// ## Taking turns in a shelter

// At 09:00, steel-2 takes the cabin until 09:30.
fn first_turn() {
  reads("08:30:00", "09:00:00", deck: "31.0")
  reply = ask_at("09:00:00", "deck", "08:30:00 rebar deck", "steel-2")
  expect work_and_rest(reply) == (0, 30) and place(reply) == `{"name":"deck-cabin","minutes":30}`
}

// And steel-1 books it from then until 10:00.
fn both_turns() {
  first_turn()
  reply = ask_at("09:00:00", "deck")
  expect work_and_rest(reply) == (30, 30) and place(reply) == `{"name":"deck-cabin","minutes":30}`
}

test "a crew that asks again waits a few seconds for its place" {
  with_server(() => {
    both_turns()
    reads("09:01:00", "09:10:00", deck: "31.0")
    reply = ask_at("09:10:30", "deck", "09:00:00 rebar deck")
    expect period(reply) == "19/30 at 35%"
    expect place(reply) == `{"name":"deck-cabin","wait_seconds":30,"minutes":29}`

    other = ask_at("09:10:31", "deck", crew: "concrete-1")
    expect work_and_rest(other) == (30, 30)
    expect place(other) == `{"name":"ground-canteen","minutes":30}`
  })
}

test "a crew waits for a nearer shelter for 60 seconds at most" {
  with_server(() => {
    both_turns()
    reads("09:01:00", "09:10:00", deck: "31.0")
    (clock, work, expected) = each(
      ("09:10:00", 19, `{"name":"deck-cabin","wait_seconds":60,"minutes":29}`),
      ("09:10:59", 18, `{"name":"ground-canteen","minutes":30}`),
      ("09:10:59.999", 18, `{"name":"ground-canteen","minutes":30}`),
    )
    reply = ask_at(clock, "deck", "08:59:00 rebar deck")
    expect work_and_rest(reply) == (work, 30) and place(reply) == expected
  })
}

test "a crew that holds no place can wait for one" {
  with_server(() => {
    first_turn()
    reads("09:01:00", "09:29:00", deck: "31.0")
    reply = ask_at("09:29:40", "deck", "08:59:40 rebar deck")
    expect work_and_rest(reply) == (0, 30)
    expect place(reply) == `{"name":"deck-cabin","wait_seconds":20,"minutes":29}`
  })
}

test "a wait is rounded up to a whole second" {
  with_server(() => {
    first_turn()
    reads("09:01:00", "09:29:00", deck: "31.0")
    (clock, began, expected) = each(
      ("09:29:59.999", "08:59:59.999", `{"name":"deck-cabin","wait_seconds":1,"minutes":29}`),
      ("09:30:00", "09:00:00", `{"name":"deck-cabin","minutes":30}`),
    )
    expect place(ask_at(clock, "deck", "{began} rebar deck")) == expected
  })
}

test "a crew doesn't wait for less than a minute in a shelter" {
  with_server(() => {
    first_turn()
    reads("09:01:00", "09:29:00", deck: "31.0")
    reply = ask_at("09:29:40", "deck", "08:30:00 rebar deck, 09:00:00 rest")
    expect work_and_rest(reply) == (0, 1)
    expect place(reply) == `{"name":"ground-canteen","minutes":1}`
  })
}

test "if nowhere has room, a crew keeps a place that begins later in its break" {
  with_server(() => {
    change_site([(`"ground-canteen": 20}`, `"ground-canteen": 0}`)])
    both_turns()
    reads("09:01:00", "09:19:00", deck: "31.0")
    reads("09:20:00", deck: "33.0")
    (workers, expected) =
      each((8, `{"name":"deck-cabin","wait_seconds":600,"minutes":30}`), (9, "none"))
    reply = ask_at("09:20:00", "deck", "09:00:00 rebar deck", workers: workers)
    expect reply.contains(`"work_minutes":0,"rest_minutes":60,"reason":"too_hot"`)
    expect place(reply) == expected
  })
}
