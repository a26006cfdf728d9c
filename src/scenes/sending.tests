// Recalls that are sent unasked.
import server/scenarios { power_loss, start }
import ../example
import ./helpers {
  address_a, ask_at, change_site, check_in, first_report, no_recall, now, outcome, reads, recall,
  recalls_at, send, set_clock, shelter, start_work, west_goes_silent, with_server,
}

with scenarios

test "a recall is sent at once and every 5 seconds, until the crew reports again" {
  with_server(() => {
    start_work()
    reads("09:01:00", "09:02:00", all: "27.5")
    reads("09:03:00", "09:04:00", all: "27.5", east: "28.0")
    expect recalls_at(address_a, "09:05:00") == ""
    reads("09:05:00", all: "27.5", east: "33.0")
    expect recalls_at(address_a, "09:05:12") == "09:05:00 09:05:05 09:05:10"

    reply = ask_at("09:05:12", "deck", "09:00:00 rebar deck")
    expect reply.contains(`"work_minutes":0,"rest_minutes":60,"reason":"too_hot"`)
    expect shelter(reply) == "deck-cabin"
    expect recalls_at(address_a, "09:06:00") == ""
  })
}

test "a recall for a silent sensor is sent, though no device is sending anything" {
  with_server(() => {
    west_goes_silent()
    expect recalls_at(address_a, "09:07:00") == ""
    expect recalls_at(address_a, "09:07:01", recall("31.5", `"deck-west"`)) == "09:07:00"
  })
}

test "a recall for a fault is sent at once" {
  with_server(() => {
    start_work()
    reads("09:01:00", "09:02:00", all: "27.5")
    reads("09:03:00", west: "null")
    expect recalls_at(address_a, "09:03:00.300", recall("31.5", `"deck-west"`)) == "09:03:00"
  })
}

test "a recall follows a check-in to its address, and not a copy of one" {
  with_server(() => {
    start_work()
    set_clock("09:00:10")
    body = check_in()
    expect send("crew steel-1", body, from: "b") == no_recall
    set_clock("09:00:15")
    expect send("crew steel-1", body, from: "c") == no_recall
    reads("09:00:20", east: "33.0")
    expect recalls_at("b", "09:00:26") == "09:00:20 09:00:25"
    expect recalls_at(address_a, "09:00:27") == "" and recalls_at("c", "09:00:28") == ""

    expect send("crew steel-1", check_in(), from: "c") == recall("33.0")
    expect recalls_at("c", "09:00:36") == "09:00:30 09:00:35"
    expect recalls_at("b", "09:00:37") == ""
  })
}

test "a recall doesn't follow a copy of the report, or a request that's refused" {
  with_server(() => {
    start_work()
    reads("09:00:20", east: "33.0")
    expect recalls_at(address_a, "09:00:32") == "09:00:20 09:00:25 09:00:30"
    expect send("crew steel-1", first_report(), from: "c") == recall("33.0")
    welding = example.report(now(), "deck", "welding", "06:00:00 rest")
    expect outcome(send("crew steel-1", welding, from: "c")) == "unknown_task"
    expect recalls_at(address_a, "09:00:41") == "09:00:35 09:00:40"
    expect recalls_at("c", "09:00:42") == ""
  })
}

test "after a restart, sending waits for the crew's next accepted request" {
  with_server(() => {
    start_work()
    reads("09:01:00", "09:02:00", all: "27.5")
    set_clock("09:02:30")
    change_site([])
    reads("09:03:00", "09:04:00", all: "27.5")
    reads("09:05:00", all: "27.5", east: "33.0")
    expect recalls_at(address_a, "09:05:20") == ""
    body = check_in()
    expect send("crew steel-1", body, from: "b") == recall("33.0")
    expect recalls_at("b", "09:05:31") == "09:05:20 09:05:25 09:05:30"

    power_loss()
    start([])
    expect send("crew steel-1", body, from: "b") == recall("33.0")
    expect recalls_at("b", "09:06:00") == "" and recalls_at(address_a, "09:06:01") == ""
  })
}

test "repeats keep time until the period ends, however it has cooled" {
  with_server(() => {
    start_work()
    reads("09:01:00", "09:58:00", all: "27.5")
    reads("09:58:55", east: "33.0")
    expect recalls_at(address_a, "09:59:01") == "09:58:55 09:59:00"
    reads("09:59:01", east: "27.5")
    expect recalls_at(address_a, "10:00:30")
      == List.filled_by(11, i => "09:59:{(5 * i + 5).zero_pad(2)}").join(" ")
  })
}
