// These tests run the real main on a simulated network, disk and clock.
import codec
import sha256
import server/scenarios {
  checkpoint, send_sigterm, set_disk_fault, start, stored_rows, udp_connect_to, write_bytes,
}

with scenarios

const site_file: [u8] = embed "../site.json"
const site_key = "0123456789abcdef0123456789abcdef"

fn with_server(scenario: fn()) {
  scenarios.run(
    main,
    settings: [
      "SITE_KEY={site_key}",
      "--listen",
      "127.0.0.1:8090",
      "--site",
      "site.json",
      "--data",
      "data",
    ],
    files: [("site.json", site_file)],
    scenario,
  )
}

// ## Playing a device

fn hmac(key: Str, text: Str) -> Text { codec.hex(sha256.hmac(key, text).to_send()) }

fn signed(device: Str, body: Str) -> Text {
  "{hmac(hmac(site_key, device), "{device} {body}")} {device} {body}"
}

// Sends a datagram, and returns the reply, which is empty if there wasn't one.
fn exchange(device: Str, datagram: [u8]) -> Text {
  udp_connect_to(device, 8090)
  write_bytes(device, datagram, 2s).bytes().utf8_lossy()
}

// Returns the JSON of the reply, having checked its signature.
fn send(device: Str, body: Str) -> Text {
  request = signed(device, body)
  (signature, some(reply)) = exchange(device, request).cut(' ') else return ""
  expect signature == hmac(hmac(site_key, device), "{request[..64]} {reply}")
  reply
}

// ## Sensors

test "a sensor's reading or fault is saved" {
  with_server(() => {
    expect send("sensor basement", `{"wbgt":24.5}`) == `{"status":"recorded","as_fault":false}`
    expect send("sensor deck-east", `{"wbgt":null}`) == `{"status":"recorded","as_fault":true}`
    expect stored_rows("sensor_logs").size == 2
  })
}

test "a reading that can't be saved isn't confirmed" {
  with_server(() => {
    set_disk_fault(:full)
    expect send("sensor basement", `{"wbgt":24.5}`)
      == `{"status":"refused","error":"unavailable","detail":"the server can't save"}`
  })
}

// ## Strangers

test "a datagram that its device didn't sign gets no reply, and changes nothing" {
  with_server(() => {
    genuine = signed("sensor deck-east", `{"wbgt":34.5}`)
    for_another = `sensor deck-east {"wbgt":24.5}`
    forgeries: List<Text> = [
      "hello",
      for_another,
      " {for_another}",
      "{hmac(hmac(site_key, "sensor basement"), for_another)} {for_another}",
      genuine.replace("34.5", "24.5"),
      genuine[2..],
      signed("sensor roof", `{"wbgt":24.5}`),
      signed("crew deck-east", `{"wbgt":24.5}`),
      exchange("recorder", signed("sensor basement", `{"wbgt":24.5}`)),
    ]
    for forgery in forgeries { expect exchange("stranger", forgery) == "" }
    expect exchange("stranger", [0xff, 0x20, 0x20, 0x20]) == ""
    expect stored_rows("sensor_logs").size == 1
  })
}

// ## Starting and stopping

test "the server doesn't start without a key" {
  with_server(() => {
    since = checkpoint()
    send_sigterm()
    start(["SITE_KEY="])
    expect since.exit_codes() == [0, 2]
  })
}

test "SIGTERM stops the server cleanly" {
  with_server(() => {
    since = checkpoint()
    send_sigterm()
    expect since.exit_codes() == [0]
  })
}
