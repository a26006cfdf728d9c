// The safety officer's list of recalls.
import json
import server/scenarios { stored_rows }
import ../example
import ./helpers {
  ask, ask_at, change_site, check_in_at, exchange, hmac, inquiry, no_recall, now, outcome, reads,
  recall, send, set_clock, site_key, start_work, with_officer, with_server, work_and_rest,
}

with scenarios

const no_recalls = `{"status":"recalls","total":0,"crews":[]}`

fn officer_asks(clock: Str, fields: Str = "") -> Text {
  set_clock(clock)
  send("officer safety-1", inquiry(fields))
}

// Returns the total and each crew's age, as in "2: c10 120, c01 60".
fn listed(reply: Str) -> Text {
  fields = json.parse(reply)
  crews = fields.at("crews").items().map(it => "{it.at("crew").text()} {it.at("seconds").int()}")
  "{fields.at("total").int()}: {crews.join(", ")}"
}

test "a recall that isn't answered stands until an hour after its period" {
  with_server(() => {
    change_site([with_officer])
    start_work()
    reads("09:01:00", "09:04:00", all: "27.5")
    reads("09:05:00", east: "33.0")
    reads("09:05:00", "09:19:00", all: "27.5")
    welding = example.report(now(), "deck", "welding", "06:00:00 rest")
    expect outcome(send("crew steel-1", welding)) == "unknown_task"
    expect check_in_at("09:20:00") == recall("33.0")

    rows = stored_rows("exposures") + stored_rows("bookings")
    expect officer_asks("09:20:00.500")
      == `{"status":"recalls","total":1,`
        + `"crews":[{"crew":"steel-1","location":"deck","workers":8,"seconds":900}]}`
    expect stored_rows("exposures") + stored_rows("bookings") == rows

    expect listed(officer_asks("10:59:59")) == "1: steel-1 6899"
    expect check_in_at("10:59:59.900") == recall("33.0")
    expect officer_asks("11:00:00") == no_recalls and check_in_at("11:00:00") == no_recall
  })
}

test "the officer sees a recall through restarts, until the crew reports again" {
  with_server(() => {
    change_site([with_officer])
    start_work()
    reads("09:01:00", "09:04:00", all: "27.5")
    set_clock("09:04:59")
    body = inquiry()
    expect send("officer safety-1", body) == no_recalls
    reads("09:05:00", east: "33.0")
    set_clock("09:05:02")
    expect listed(send("officer safety-1", body)) == "1: steel-1 2"

    change_site([with_officer, (`"steel-1", `, "")])
    expect officer_asks("09:05:30") == no_recalls
    change_site([with_officer])
    expect listed(officer_asks("09:06:00")) == "1: steel-1 60"
    expect listed(officer_asks("09:00:00")) == "1: steel-1 0"

    expect work_and_rest(ask_at("09:06:10", "deck", "09:00:00 rebar deck")).0 == 0
    expect officer_asks("09:06:11") == no_recalls
  })
}

test "the officer gets the oldest recalls first, eight at a time" {
  with_server(() => {
    crews = List.filled_by(10, i => "c{(10 - i).zero_pad(2)}")
    change_site([with_officer, (`["steel-1", "steel-2", "concrete-1"]`, json.encode(crews))])
    reads("09:00:00", all: "27.5")
    for crew in crews {
      location = if crew == "c10" { "basement" } else { "deck" }
      expect work_and_rest(ask(location, "rebar", crew: crew)) == (60, 0)
    }

    reads("09:01:00", "09:03:00", all: "27.5")
    reads("09:04:00", all: "27.5", basement: "33.0")
    reads("09:05:00", all: "33.0", west: "27.5")
    expect listed(officer_asks("09:06:00.500"))
      == "10: c10 120, c01 60, c02 60, c03 60, c04 60, c05 60, c06 60, c07 60"
    expect listed(officer_asks("09:06:00.600", `,"skip":8`)) == "10: c08 60, c09 60"
    for skip in [10, 11, Int.max_value()] {
      expect listed(officer_asks("09:06:01", ",\"skip\":{skip}")) == "10: "
    }
  })
}

test "an officer's request keeps to the rules on keys, clocks and order, and has no other fields" {
  with_server(() => {
    expect send("officer safety-1", inquiry()) == ""
    change_site([with_officer])
    for fields in [`"skip":-1`, `"skip":1.5`, `"skip":"1"`, `"skip":null`, `"check_in":true`] {
      expect outcome(officer_asks("09:00:00", ",{fields}")) == "malformed"
    }

    message = "officer safety-1 {inquiry()}"
    forgery = "{hmac(hmac(site_key, "crew steel-1"), message)} {message}"
    expect exchange("stranger", forgery) == ""
    expect outcome(send("crew steel-1", inquiry())) == "malformed"

    earlier = inquiry()
    expect officer_asks("09:00:10") == no_recalls
    expect outcome(send("officer safety-1", earlier)) == "superseded"
    set_clock("09:02:00")
    expect outcome(send("officer safety-1", earlier)) == "wrong_clock"
  })
}
