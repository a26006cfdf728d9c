// A disk that's full or failing, crashes and power losses.
import json
import tasks
import server/scenarios { checkpoint, move_clock, set_disk_fault, stored_rows, wait }
import ../example
import ./helpers {
  ask, check_in, check_in_at, exchange, no_recall, now, outcome, reading, recall, saved_recall,
  send, set_clock, signed, start_work, steady_morning, today, wait_until, west_goes_silent,
  with_server,
}

with scenarios

// ## When the server can't save

test "a reading that can't be saved isn't confirmed" {
  with_server(() => {
    set_disk_fault(:full)
    expect send("sensor basement", reading("24.5"))
      == `{"status":"refused","error":"unavailable","detail":"the server can't save"}`
  })
}

test "a recall that couldn't be saved is made once the disk has room" {
  with_server(() => {
    west_goes_silent()
    set_disk_fault(:full)
    wait_until("09:07:05")
    expect outcome(send("crew steel-1", check_in())) != "no_recall"
    set_disk_fault(:ok)
    wait(1s)
    expect saved_recall("steel-1") == recall("31.5", `"deck-west"`)
  })
}

test "the log says what couldn't be saved" {
  with_server(() => {
    west_goes_silent()
    since = checkpoint()
    set_disk_fault(:full)
    wait_until("09:07:05")
    expect since.was_logged("can't save a recall: ")
    expect outcome(send("crew steel-1", check_in())) == "unavailable"
    expect since.was_logged("can't save a change: ")
    move_clock(-5m)
    wait(5s)
    expect since.was_logged("can't save that the clock was set back: ")
  })
}

test "a new check-in is refused for just as long as the server can't save" {
  with_server(() => {
    start_work("24.0")
    expect check_in_at("09:00:30") == no_recall
    set_disk_fault(each(:full, :error))
    if each(false, true) {
      expect outcome(send("sensor deck-east", reading("40.0"))) == "unavailable"
    }

    for _ in 0..3 {
      wait(30s)
      body = check_in()
      replies = tasks.map(["a", "b"], address => send("crew steel-1", body, from: address))
      expect replies.all(reply => outcome(reply) == "unavailable")
    }

    set_disk_fault(:ok)
    wait(30s)
    for _ in 0..2 { expect send("crew steel-1", check_in()) == no_recall }
    expect stored_rows("ballast").is_empty()
  })
}

// ## Whatever fails

// This runs many times, with a crash, a power loss or a bad disk at each step of the first report.
test "whatever fails, work in a report that was answered isn't forgotten" {
  with_server(() => {
    steady_morning()
    reply =
      simulate(() => ask("deck", "rebar", "06:00:00 rest, 08:50:00 rebar deck, 09:00:00 rest"))

    // A fault may have set the clock back, and a device's times mustn't go backward.
    set_clock("09:10:00")
    percent = json.parse(ask("basement", "rebar")).at("exposure_percent").int()
    expect percent == 34 or (percent == 0 and not reply.contains(`"advice"`))
  })
}

// This runs many times, with a crash, a power loss or a bad disk at each step of the reading.
test "whatever fails, a hot reading is never saved without its recall" {
  with_server(() => {
    start_work()
    receipt = simulate(() => send("sensor deck-east", reading("33.0")))
    is_recorded = stored_rows("sensor_logs").any(row => row.value.contains(`"wbgt":33`))
    expect is_recorded or not receipt.contains(`"recorded"`)

    // If a fault sets the clock back to before the sensors' minute, that recalls the crew first.
    made_ms = json.parse(stored_rows("periods")[0].value).at("recalled").at("at").opt_int()
    if made_ms is some(ms) and ms < today("09:00:00").ms() {
      expect saved_recall("steel-1") == recall("31.5", `"deck-east","deck-west"`)
    } else {
      expect is_recorded == (saved_recall("steel-1") == recall("33.0"))
    }
  })
}

// Two copies arrive together, so one may be answered while the other is still being saved.
test "whatever fails, the advice for a copy of a report isn't forgotten" {
  with_server(() => {
    steady_morning()
    datagram = signed("crew steel-1", example.report(now(), "deck", "rebar", "06:00:00 rest"))
    replies = simulate(() => tasks.map(["first", "second"], route => exchange(route, datagram)))
    advice = replies.filter(reply => reply.contains(`"advice"`))
    expect advice.all(reply => reply == advice[0])
    expect advice.is_empty() or stored_rows("bookings").size == 1
  })
}
