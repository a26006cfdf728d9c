// These tests run the real main on a simulated network, disk and clock.
import codec
import json
import sha256
import ./example { site_file }
import server/scenarios {
  checkpoint, move_clock, send_sigterm, set_disk_fault, start, stored_rows, udp_connect_to,
  write_bytes,
}

with scenarios

const site_key = "0123456789abcdef0123456789abcdef"

fn with_server(scenario: fn()) {
  scenarios.run(
    main,
    settings: [
      "SITE_KEY={site_key}",
      "--listen",
      "127.0.0.1:8090",
      "--site",
      "site.json",
      "--data",
      "data",
    ],
    files: [("site.json", site_file)],
    scenario,
  )
}

// ## Playing a device

fn hmac(key: Str, text: Str) -> Text { codec.hex(sha256.hmac(key, text).to_send()) }

fn signed(device: Str, body: Str) -> Text {
  "{hmac(hmac(site_key, device), "{device} {body}")} {device} {body}"
}

// Sends a datagram, and returns the reply, which is empty if there wasn't one.
fn exchange(device: Str, datagram: [u8]) -> Text {
  udp_connect_to(device, 8090)
  write_bytes(device, datagram, 2s).bytes().utf8_lossy()
}

// Returns the JSON of the reply, having checked its signature.
fn send(device: Str, body: Str) -> Text {
  request = signed(device, body)
  (signature, some(reply)) = exchange(device, request).cut(' ') else return ""
  expect signature == hmac(hmac(site_key, device), "{request[..64]} {reply}")
  reply
}

fn now() -> Moment { Moment.from_ms(checkpoint().at) }

// Returns a refusal's code, or any other reply's status.
fn outcome(reply: Str) -> Text {
  fields = json.parse(reply)
  fields.at("error").opt_text() else fields.at("status").text()
}

fn reading(wbgt: Str, sent_at: Moment? = none) -> Text {
  "\{\"sent_at\":\"{sent_at else now()}\",\"wbgt\":{wbgt}}"
}

// ## Sensors

test "a sensor's reading or fault is saved" {
  with_server(() => {
    expect send("sensor basement", reading("24.5")) == `{"status":"recorded","as_fault":false}`
    expect send("sensor deck-east", reading("null")) == `{"status":"recorded","as_fault":true}`
    expect stored_rows("sensor_logs").size == 2
  })
}

test "a reading that can't be saved isn't confirmed" {
  with_server(() => {
    set_disk_fault(:full)
    expect send("sensor basement", reading("24.5"))
      == `{"status":"refused","error":"unavailable","detail":"the server can't save"}`
  })
}

// ## Strangers

test "a datagram that its device didn't sign gets no reply, and changes nothing" {
  with_server(() => {
    genuine = signed("sensor deck-east", reading("34.5"))
    for_another = "sensor deck-east {reading("24.5")}"
    forgeries: List<Text> = [
      "hello",
      for_another,
      " {for_another}",
      "{hmac(hmac(site_key, "sensor basement"), for_another)} {for_another}",
      genuine.replace(":34.5}", ":24.5}"),
      genuine[2..],
      signed("sensor roof", reading("24.5")),
      signed("crew deck-east", reading("24.5")),
      exchange("recorder", signed("sensor basement", reading("24.5"))),
    ]
    for forgery in forgeries { expect exchange("stranger", forgery) == "" }
    expect exchange("stranger", [0xff, 0x20, 0x20, 0x20]) == ""
    expect stored_rows("sensor_logs").size == 1
  })
}

test "a request needs a time within a minute of the server's" {
  with_server(() => {
    expect outcome(send("sensor basement", `{"wbgt":24.5}`)) == "malformed"
    for error in [-61s, 61s, 24h * 365 * 100] {
      expect outcome(send("sensor basement", reading("24.5", now() + error))) == "wrong_clock"
    }

    for error in [-59s, 59s] {
      expect outcome(send("sensor basement", reading("24.5", now() + error))) == "recorded"
    }
  })
}

test "a request can be repeated until a later one arrives" {
  with_server(() => {
    cool = reading("24.5")
    for _ in 0..2 { expect outcome(send("sensor basement", cool)) == "recorded" }
    expect outcome(send("sensor basement", reading("33.0"))) == "recorded"
    expect outcome(send("sensor basement", cool)) == "superseded"
    expect outcome(send("sensor deck-east", cool)) == "recorded"
  })
}

test "setting the clock back doesn't lock a device out" {
  with_server(() => {
    expect outcome(send("sensor basement", reading("24.5"))) == "recorded"
    move_clock(-4h)
    expect outcome(send("sensor basement", reading("24.5"))) == "recorded"
  })
}

// ## Starting and stopping

test "the server doesn't start without a key" {
  with_server(() => {
    since = checkpoint()
    send_sigterm()
    start(["SITE_KEY="])
    expect since.exit_codes() == [0, 2]
  })
}

test "SIGTERM stops the server cleanly" {
  with_server(() => {
    since = checkpoint()
    send_sigterm()
    expect since.exit_codes() == [0]
  })
}
