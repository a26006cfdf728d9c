// When a crew is recalled, and what it gets when it asks.
import tasks
import server/scenarios { stored_rows, wait, write_bytes }
import ../example
import ./helpers {
  ask, ask_at, change_site, check_in, check_in_at, first_report, no_recall, now, outcome, reading,
  reads, recall, saved_recall, send, set_clock, shelter, start_work, wait_until, west_goes_silent,
  with_server, work_and_rest,
}

with scenarios

test "only the crews that the tables allow less are recalled" {
  with_server(() => {
    start_work()
    set_clock("09:00:00")
    expect work_and_rest(ask("deck", "survey", crew: "steel-2")) == (60, 0)
    expect work_and_rest(ask("basement", "concrete", crew: "concrete-1")) == (45, 15)
    reads("09:01:00", "09:09:00", all: "27.5")
    reads("09:10:00", all: "27.5", east: "29.0")
    expect check_in_at("09:10:01") == recall("29.0")
    for crew in ["steel-2", "concrete-1"] { expect check_in_at("09:10:01", crew) == no_recall }
    expect work_and_rest(ask_at("09:10:02", "deck", "09:00:00 rebar deck")) == (37, 15)

    reads("09:11:00", "09:14:00", all: "27.5", east: "29.0")
    reads("09:15:00", "09:19:00", all: "27.5", east: "30.0")
    for crew in ["steel-1", "steel-2", "concrete-1"] {
      expect check_in_at("09:19:30", crew) == no_recall
    }

    reads("09:20:00", all: "27.5", east: "30.1")
    for crew in ["steel-1", "steel-2"] { expect check_in_at("09:20:01", crew) == recall("30.1") }
    expect check_in_at("09:20:01", "concrete-1") == no_recall
  })
}

test "a crew is only recalled during its period, and keeps its place in the shelter" {
  with_server(() => {
    start_work("31.0", (30, 30))
    reads("09:01:00", "09:29:00", all: "31.0")
    (clock, expected) = each(("09:29:59", recall("33.0")), ("09:30:00", no_recall))
    rows = stored_rows("exposures") + stored_rows("bookings")
    reads(clock, east: "33.0")
    reads("09:30:00", all: "31.0")
    expect check_in_at("09:30:05") == expected
    expect stored_rows("exposures") + stored_rows("bookings") == rows
    if expected == no_recall { return }

    other = ask_at("09:30:10", "deck", "09:00:10 rebar deck, 09:28:10 rest", "steel-2")
    expect work_and_rest(other) == (2, 30) and shelter(other) == "ground-canteen"
  })
}

test "a period counts from when its report first arrived, whatever the handheld's clock says" {
  with_server(() => {
    reads("09:00:00", all: "31.0")
    set_clock("09:00:00")
    report = example.report(now() + each(-30s, 30s), "deck", "rebar", "06:00:00 rest")
    for clock in ["09:00:00", "09:00:20"] {
      set_clock(clock)
      expect work_and_rest(send("crew steel-1", report)) == (30, 30)
    }

    reads("09:01:00", "09:29:00", all: "31.0")
    (clock, expected) = each(("09:29:59", recall("33.0")), ("09:30:01", no_recall))
    reads(clock, east: "33.0")
    expect check_in_at("09:30:05") == expected
  })
}

test "a crew that asks as the heat rises is either advised for that heat or recalled" {
  with_server(() => {
    reads("09:00:00", all: "27.5")
    crews: List<Text> = ["steel-1", "steel-2"]
    (replies, _) = simulate(
      only: [],
      () => tasks.all(
        () => tasks.map(crews, crew => ask("deck", "rebar", crew: crew)),
        () => send("sensor deck-east", reading("31.0")),
      ),
    )

    for i, crew in crews {
      // A recall can overtake the advice that it takes back.
      var advice = replies[i]
      if advice == recall("31.0") {
        advice = write_bytes("crew {crew}", [], 2s).bytes().utf8_lossy()[65..]
        expect work_and_rest(advice) == (60, 0)
      }

      expect (work_and_rest(advice).0, send("crew {crew}", check_in()))
        == if advice.contains(`"wbgt":31.0`) { (30, no_recall) } else { (60, recall("31.0")) }
    }
  })
}

// ## Copies and check-ins

test "a copy of a recalled report gets the recall, with the values from when it was made" {
  with_server(() => {
    start_work()
    reads("09:00:10", east: "28.0")
    reads("09:00:11", basement: "33.0")
    expect work_and_rest(send("crew steel-1", first_report())) == (60, 0)

    (wbgt, expected) = each(("33.0", recall("33.0")), ("null", recall("31.5", `"deck-east"`)))
    reads("09:00:20", east: wbgt)
    reads("09:00:21", west: "34.0")

    // At the first address, a repeat of the recall could pass for the reply.
    expect send("crew steel-1", first_report(), from: "c") == expected

    set_clock("09:01:01")
    expect outcome(send("crew steel-1", first_report(), from: "c")) == "wrong_clock"
  })
}

test "a new report ends a recall, so a copy of it gets its advice" {
  with_server(() => {
    start_work()
    reads("09:00:20", east: each("29.0", "33.0"))
    report = example.report(now(), "deck", "rebar", "06:00:00 rest")
    advice = send("crew steel-1", report)
    expect outcome(advice) == "advice" and send("crew steel-1", report) == advice
  })
}

test "a copy of a check-in is answered as things now stand" {
  with_server(() => {
    start_work()
    body = check_in()
    expect send("crew steel-1", body) == no_recall
    reads("09:00:20", east: "33.0")
    saved = stored_rows()
    expect send("crew steel-1", body) == recall("33.0") and stored_rows() == saved
  })
}

test "a check-in keeps to the rules on clocks and order, and has no other fields" {
  with_server(() => {
    start_work()
    earlier = check_in()
    expect check_in_at("09:00:10") == no_recall
    for body in [earlier, first_report()] {
      expect outcome(send("crew steel-1", body)) == "superseded"
    }

    for value in ["false", "null", "1", `true,"workers":8`, `true,"skip":0`] {
      expect outcome(send("crew steel-1", check_in().replace("true", value))) == "malformed"
    }

    both = example.report(now(), "deck", "rebar", "06:00:00 rest")
      .replace(`"workers"`, `"check_in":true,"workers"`)
    for body in [both, `{"check_in":true}`] {
      expect outcome(send("crew steel-1", body)) == "malformed"
    }

    set_clock("09:01:01")
    expect outcome(send("crew steel-1", earlier)) == "wrong_clock"
    expect check_in_at("09:01:02", "steel-2") == no_recall
  })
}

// ## Recalls that no reading sets off

test "a sensor's silence recalls a crew within a second" {
  with_server(() => {
    west_goes_silent()
    wait_until("09:07:00")
    expect saved_recall("steel-1") is none
    wait_until("09:07:01")
    expect saved_recall("steel-1") == recall("31.5", `"deck-west"`)
  })
}

test "a late reading doesn't hide the silence before it" {
  with_server(() => {
    west_goes_silent()
    reads("09:07:00.100", west: "27.5")
    expect check_in_at("09:07:02") == recall("31.5", `"deck-west"`)
  })
}

test "a silence recalls a crew in the last instants of its period, and not after it" {
  with_server(() => {
    start_work("29.0", (45, 15))
    reads("09:01:00", "09:39:00", all: "29.0")
    (last, expected) =
      each(("09:39:59.950", recall("31.5", `"deck-west"`)), ("09:40:00.050", no_recall))
    reads(last, west: "29.0")
    reads("09:41:00", "09:44:00", all: "29.0", west: "")
    wait_until("09:45:05")
    expect send("crew steel-1", check_in()) == expected
  })
}

test "a restart with a changed site file recalls a crew that it allows less" {
  with_server(() => {
    start_work()
    reads("09:01:00", "09:02:00", all: "27.5")
    set_clock("09:02:30")
    (original, edited, expected) = each(
      (`"rebar": "moderate"`, `"rebar": "heavy"`, recall("27.5")),
      (`"rebar": "moderate"`, `"rebar": "light"`, no_recall),
      (`"rebar": "moderate",`, "", recall("27.5")),
      (`"deck": {`, `"roof": {`, recall("31.5")),
      ("deck-west", "deck-north", recall("31.5", `"deck-north"`)),
      (`"days_to_acclimatize": 7`, `"days_to_acclimatize": 31`, recall("27.5")),
      (`"days_to_acclimatize": 7`, `"days_to_acclimatize": 30`, no_recall),
      (`"from": "12:30"`, `"from": "09:00"`, recall("27.5")),
      (`"deck-cabin": 12`, `"deck-cabin": 0`, no_recall),
    )
    change_site([(original, edited)])
    wait(1s)
    expect send("crew steel-1", check_in()) == expected
  })
}

test "no-work hours that were added recall a crew when they begin" {
  with_server(() => {
    start_work()
    change_site([(`"from": "12:30"`, `"from": "09:01"`)])
    expect check_in_at("09:00:59") == no_recall
    wait_until("09:01:01")
    expect send("crew steel-1", check_in()) == recall("27.5")
  })
}
