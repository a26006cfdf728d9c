// These tests run the real main on a simulated network, disk and clock.
import server/scenarios {
  checkpoint, send_sigterm, set_disk_fault, stored_rows, udp_connect_to, write_bytes,
}

with scenarios

const site_file: [u8] = embed "../site.json"
const flags: List<Text> = ["--listen", "127.0.0.1:8090", "--site", "site.json", "--data", "data"]

fn with_server(scenario: fn()) {
  scenarios.run(
    main,
    settings: flags.map(it => it[..]),
    files: [("site.json", site_file)],
    scenario,
  )
}

// Sends a datagram, and returns the reply, which is empty if there wasn't one.
fn exchange(device: Str, datagram: [u8]) -> Text {
  udp_connect_to(device, 8090)
  write_bytes(device, datagram, 2s).bytes().utf8_lossy()
}

test "a sensor's reading or fault is saved" {
  with_server(() => {
    expect exchange("a", `sensor basement {"wbgt":24.5}`)
      == `{"status":"recorded","as_fault":false}`
    expect exchange("a", `sensor deck-east {"wbgt":null}`)
      == `{"status":"recorded","as_fault":true}`
    expect stored_rows("sensor_logs").size == 2
  })
}

test "a reading that can't be saved isn't confirmed" {
  with_server(() => {
    set_disk_fault(:full)
    expect exchange("a", `sensor basement {"wbgt":24.5}`)
      == `{"status":"refused","error":"unavailable","detail":"the server can't save"}`
  })
}

test "a stranger gets no reply" {
  with_server(() => {
    for datagram in [`sensor roof {"wbgt":24.5}`, "sensor basement", "hello"] {
      expect exchange("a", datagram) == ""
    }
  })
}

test "SIGTERM stops the server cleanly" {
  with_server(() => {
    since = checkpoint()
    send_sigterm()
    expect since.exit_codes() == [0]
  })
}
