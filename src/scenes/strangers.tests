// What someone who has no key can and can't do.
import json
import server/scenarios { checkpoint, power_loss, set_disk_fault, start, stored_rows, wait }
import ../example
import ./helpers {
  address_a, change_site, check_in, exchange, first_report, hmac, inquiry, outcome, reading, reads,
  recalls_at, send, set_clock, signed, site_key, with_officer, with_server, work_and_rest,
}

with scenarios

test "a datagram that its device didn't sign gets no reply, and changes nothing" {
  with_server(() => {
    genuine = signed("sensor deck-east", reading("34.5"))
    for_another = "sensor deck-east {reading("24.5")}"
    forgeries: List<Text> = [
      "hello",
      for_another,
      " {for_another}",
      "{hmac(hmac(site_key, "sensor basement"), for_another)} {for_another}",
      genuine.replace(":34.5}", ":24.5}"),
      genuine[2..],
      signed("sensor roof", reading("24.5")),
      signed("crew deck-east", reading("24.5")),
      exchange("recorder", signed("sensor basement", reading("24.5"))),
    ]
    for forgery in forgeries { expect exchange("stranger", forgery) == "" }
    expect exchange("stranger", [0xff, 0x20, 0x20, 0x20]) == ""
    expect stored_rows("sensor_logs").size == 1
  })
}

test "a report whose signature was put in upper case doesn't cost a crew its recall" {
  with_server(() => {
    reads("09:00:00", all: "27.5")
    datagram = signed("crew steel-1", first_report())
    letter = datagram.bytes.find_where(c => c.is_letter()) else panic("it has one")
    end = each(letter + 1, 64)
    expect exchange("stranger", "{datagram[..end].upper_ascii()}{datagram[end..]}") == ""
    expect work_and_rest(send("crew steel-1", first_report())) == (60, 0)
    reads("09:00:20", east: "33.0")
    expect recalls_at(address_a, "09:00:20.300") == "09:00:20"
  })
}

test "in every role, a datagram with a bit flipped gets no reply, and changes nothing" {
  with_server(() => {
    change_site([with_officer])
    wait(1m)  // A new store saves an id of its own soon after it starts.
    set_clock("09:00:00")
    (device, body) = each(
      ("sensor basement", reading("24.0")),
      ("crew steel-1", first_report()),
      ("crew steel-1", check_in()),
      ("officer safety-1", inquiry()),
    )

    // That bit is the one that changes a letter's case.
    datagram = signed(device, body)
    saved = stored_rows()
    for at in 0..66 + device.size {
      var altered = copy datagram.bytes
      altered[at] ^= 0x20
      set_clock("09:00:00")
      expect exchange("stranger", altered) == ""
    }

    expect stored_rows() == saved
    expect json.parse(send(device, body)).at("status").text() != "refused"
  })
}

// Returns a reply of every kind. The same requests can be made again, since it sets the clock.
fn every_reply(key: Str) -> List<Text> {
  sent_at = example.moment("2027-07-01 09:00:00")
  rested = example.report(sent_at, "deck", "rebar", "06:00:00 rest")
  requests: List<(Str, Text)> = [
    ("sensor basement", reading("24.5", sent_at)),
    ("sensor basement", reading("24.5", sent_at - 1s)),
    ("sensor basement", reading("24.5", sent_at - 1h)),
    ("crew steel-1", rested),
    ("crew steel-1", "nonsense"),
    ("crew steel-1", rested.replace("deck", "moon")),
    ("crew steel-1", rested.replace("rebar", "juggling")),
    ("crew steel-1", example.report(sent_at, "deck", "rebar", "")),
  ]

  var replies = List<Text>()
  for (device, body) in requests {
    set_clock("09:00:00")
    replies.push(send(device, body, key))
  }

  set_disk_fault(:full)
  replies.push(send("sensor deck-east", reading("24.5"), key))
  set_disk_fault(:ok)
  replies
}

test "only a reply's signature depends on the keys, and they're never logged" {
  with_server(() => {
    since = checkpoint()
    replies = every_reply(site_key)
    expect replies.map(reply => outcome(reply)).join(" ")
      == "recorded superseded wrong_clock advice malformed unknown_location unknown_task bad_activity unavailable"

    other_key = "fedcba9876543210fedcba9876543210"
    power_loss()
    start(["SITE_KEY={other_key}"])
    expect every_reply(other_key) == replies
    expect send("sensor basement", reading("24.5"), site_key) == ""

    for key in [
      other_key,
      hmac(other_key, "sensor basement"),
      hmac(other_key, "sensor deck-east"),
      hmac(other_key, "crew steel-1"),
    ] {
      expect not since.was_logged(key) and not since.output().contains(key)
    }
  })
}
