// What the scenes share. A scene runs the real main on a simulated network, disk and clock.
import codec
import json
import sha256
import server/scenarios {
  checkpoint, move_clock, send_sigterm, start, stored_rows, udp_connect_to, wait, write_bytes,
  write_file,
}
import ../example { site_file }
import ../main

// ## The server and its clock

pub const site_key = "0123456789abcdef0123456789abcdef"

pub fn with_server(scenario: fn()) {
  scenarios.run(
    main.main,
    settings: [
      "SITE_KEY={site_key}",
      "--listen",
      "127.0.0.1:8090",
      "--site",
      "site.json",
      "--data",
      "data",
    ],
    files: [("site.json", site_file)],
    scenario,
  )
}

// Restarts the server with an edited site file.
pub fn change_site(edits: [(Str, Str)]) {
  var text = site_file.utf8_lossy()
  for (original, edited) in edits {
    expect text.contains(original)
    text = text.replace(original, edited)
  }

  send_sigterm()
  write_file("site.json", text)
  start([])
}

// An edit for `change_site`, since the example site has no officers.
pub const with_officer: (Str, Str) = (`"crews":`, `"officers": ["safety-1"], "crews":`)

pub fn now() -> Moment { Moment.from_ms(checkpoint().at) }

// This time on a summer's day.
pub fn today(clock: Str) -> Moment { example.moment("2027-07-01 {clock}") }

pub fn set_clock(clock: Str) { move_clock(today(clock) - now()) }

pub fn wait_until(clock: Str) { wait(today(clock) - now()) }

// ## Datagrams

pub fn hmac(key: Str, text: Str) -> Text { codec.hex(sha256.hmac(key, text).to_send()) }

pub fn signed(device: Str, body: Str, key: Str = site_key) -> Text {
  "{hmac(hmac(key, device), "{device} {body}")} {device} {body}"
}

// Sends a datagram, and returns the reply, which is empty if there wasn't one.
pub fn exchange(device: Str, datagram: [u8]) -> Text {
  udp_connect_to(device, 8090)
  write_bytes(device, datagram, 2s).bytes().utf8_lossy()
}

// Returns the JSON of the reply that's signed for this request, or "" if there's none. Like a real
// device, it passes over any other, such as a late reply to an earlier request.
pub fn reply_to(device: Str, request: Str, address: Str, key: Str = site_key) -> Text {
  var datagram = exchange(address, request)
  loop {
    (signature, some(reply)) = datagram.cut(' ') else return ""
    if signature == hmac(hmac(key, device), "{request[..64]} {reply}") { return reply }
    datagram = write_bytes(address, [], 2s).bytes().utf8_lossy()
  }
}

// Each device has an address of its own, unless it's given another.
pub fn send(device: Str, body: Str, key: Str = site_key, from: Str? = none) -> Text {
  reply_to(device, signed(device, body, key), from else device, key)
}

// ## Requests

pub fn reading(wbgt: Str, sent_at: Moment? = none) -> Text {
  "\{\"sent_at\":\"{sent_at else now()}\",\"wbgt\":{wbgt}}"
}

// The sensors send these at just the first time, and again after each gap until the last. A sensor
// goes by the most exact of its names that's given. It's silent if that has "", or if there's none.
pub fn reads(
  first: Str,
  last: Str? = none,
  all: Str = "",
  deck: Str? = none,
  east: Str? = none,
  west: Str? = none,
  basement: Str? = none,
  gap: Duration = 1m,
) {
  words = [
    ("deck-east", east else deck else all),
    ("deck-west", west else deck else all),
    ("basement", basement else all),
  ]

  var time = today(first)
  while time <= today(last else first) {
    for (sensor, wbgt) in words {
      if wbgt.is_empty() { continue }
      move_clock(time - now())
      expect outcome(send("sensor {sensor}", reading(wbgt, time))) == "recorded"
    }

    time += gap
  }
}

pub fn ask(
  location: Str,
  task: Str,
  activity: Str = "06:00:00 rest",
  crew: Str = "steel-1",
  workers: Int = 8,
) -> Text {
  send("crew {crew}", example.report(now(), location, task, activity, workers))
}

// Asks about rebar at just this time, having rested before the activity.
pub fn ask_at(
  clock: Str,
  location: Str,
  activity: Str = "",
  crew: Str = "steel-1",
  workers: Int = 8,
) -> Text {
  set_clock(clock)
  ask(location, "rebar", "06:00:00 rest, {activity}", crew, workers)
}

// The report that `start_work` sends.
pub fn first_report() -> Text {
  example.report(today("09:00:00"), "deck", "rebar", "06:00:00 rest")
}

pub fn check_in() -> Text { "\{\"sent_at\":\"{now()}\",\"check_in\":true}" }

pub fn check_in_at(clock: Str, crew: Str = "steel-1") -> Text {
  set_clock(clock)
  send("crew {crew}", check_in())
}

pub fn inquiry(fields: Str = "") -> Text { "\{\"sent_at\":\"{now()}\"{fields}}" }

// ## Replies

// Returns a refusal's code, or any other reply's status.
pub fn outcome(reply: Str) -> Text {
  fields = json.parse(reply)
  fields.at("error").opt_text() else fields.at("status").text()
}

pub fn work_and_rest(reply: Str) -> (Int, Int) {
  fields = json.parse(reply)
  (fields.at("work_minutes").int(), fields.at("rest_minutes").int())
}

// Returns a reply's work, rest and exposure, as in "19/30 at 35%".
pub fn period(reply: Str) -> Text {
  (work, rest) = work_and_rest(reply)
  "{work}/{rest} at {json.parse(reply).at("exposure_percent").int()}%"
}

pub fn shelter(reply: Str) -> Text {
  expect outcome(reply) == "advice"
  json.parse(reply).at("shelter").at("name").opt_text() else "none"
}

// Returns the JSON of a reply's shelter, or "none".
pub fn place(reply: Str) -> Text {
  (_, some(rest)) = reply.cut_text(`"shelter":`) else return "none"
  "{rest.cut('}').0}}"
}

// Returns the gist of some advice, as in "0/60 too_hot at 45.0, failed: deck-east, to deck-cabin".
pub fn gist(reply: Str) -> Text {
  fields = json.parse(reply)
  (work, rest) = work_and_rest(reply)
  failed = fields.at("failed_sensors").items().map(it => it.text()).join(" ")
  "{work}/{rest} {fields.at("reason").text()} at {fields.at("wbgt").json()}, "
    + "failed: {if failed.is_empty() { "none" } else { failed }}, to {shelter(reply)}"
}

pub fn recall(wbgt: Str, failed: Str = "") -> Text {
  "\{\"status\":\"recall\",\"wbgt\":{wbgt},\"failed_sensors\":[{failed}]}"
}

pub const no_recall = `{"status":"no_recall"}`

// Returns the recall that's on disk for this crew, as it would be sent.
pub fn saved_recall(crew: Str) -> Text? {
  period = json.parse((try stored_rows("periods").first_where(row => row.key == crew)).value)
  message = period.at("recalled").at("message")
  wbgt = try message.at("wbgt").opt_float()
  failed = message.at("failed_sensors").json()
  recall(wbgt.to_fixed(1), failed.trim_prefix("[").trim_suffix("]"))
}

// Where steel-1 sends from, unless a test gives it another address.
pub const address_a = "crew steel-1"

// Listens at an address until this time, and returns the second at which each datagram came. Each
// has to be this recall, signed as a reply to steel-1's first report.
pub fn recalls_at(address: Str, until: Str, expected: Str = recall("33.0")) -> Text {
  report_signature = signed("crew steel-1", first_report())[..64]
  signature = hmac(hmac(site_key, "crew steel-1"), "{report_signature} {expected}")
  var times = List<Text>()
  while now() < today(until) {
    datagram = write_bytes(address, [], today(until) - now()).bytes().utf8_lossy()
    if datagram.is_empty() { continue }
    expect datagram == "{signature} {expected}"
    times.push("{now() + 4h}"[11..19])
  }

  times.join(" ")
}

// ## Ways to begin a scene

// From 09:00, the deck is at 31° by the hotter of its sensors, and the basement is at 24°.
pub fn steady_morning(last: Str = "09:00:00") {
  reads("09:00:00", last, east: "31.0", west: "20.0", basement: "24.0", gap: 5m)
}

// At 09:00:00 every sensor reads this, and steel-1 sends its first report, about rebar on the deck.
pub fn start_work(wbgt: Str = "27.5", expected: (Int, Int) = (60, 0)) {
  reads("09:00:00", all: wbgt)
  set_clock("09:00:00")
  expect work_and_rest(send("crew steel-1", first_report())) == expected
}

// deck-west's last reading is at 09:02:00, and no device sends anything after 09:06:00.
pub fn west_goes_silent() {
  start_work()
  reads("09:01:00", "09:02:00", all: "27.5")
  reads("09:03:00", "09:06:00", all: "27.5", west: "")
}
