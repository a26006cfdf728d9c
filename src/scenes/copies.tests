// Copies of a request, and requests that are out of order.
import json
import server/scenarios { move_clock, stored_rows, udp_connect_to, wait, write_bytes }
import ../example
import ./helpers {
  ask, now, outcome, reading, reply_to, saved_recall, send, set_clock, shelter, signed,
  steady_morning, with_server, work_and_rest,
}

with scenarios

test "a request can be repeated until a later one arrives" {
  with_server(() => {
    cool = reading("24.5")
    for _ in 0..2 { expect outcome(send("sensor basement", cool)) == "recorded" }
    expect outcome(send("sensor basement", reading("33.0"))) == "recorded"
    expect outcome(send("sensor basement", cool)) == "superseded"
    expect outcome(send("sensor deck-east", cool)) == "recorded"
  })
}

test "up to 64 of a device's requests may share a time" {
  with_server(() => {
    sent_at = now()
    for i in 1..=64 {
      expect outcome(send("sensor basement", reading("{i}", sent_at))) == "recorded"
    }

    expect outcome(send("sensor basement", reading("65", sent_at))) == "superseded"
    expect outcome(send("sensor basement", reading("64", sent_at))) == "recorded"
    expect outcome(send("sensor basement", reading("65"))) == "recorded"
  })
}

test "a repeated report doesn't give away the place that the crew was told of" {
  with_server(() => {
    steady_morning()
    expect shelter(ask("deck", "rebar", workers: 12)) == "deck-cabin"
    report = example.report(now(), "deck", "rebar", "06:00:00 rest", workers: 12)
    expect shelter(send("crew steel-2", report)) == "ground-canteen"

    // The cabin comes free, and then a copy of the report arrives, whose reply nobody reads.
    expect shelter(ask("basement", "rebar")) == "none"
    _ = send("crew steel-2", report)
    expect shelter(ask("deck", "rebar", crew: "concrete-1", workers: 20)) == "none"
  })
}

test "a repeated reading doesn't make a dead sensor seem to be working" {
  with_server(() => {
    set_clock("09:00:00")
    last = reading("24.0", now() + 59s)
    expect outcome(send("sensor basement", last)) == "recorded"
    set_clock("09:01:58")
    expect outcome(send("sensor basement", last)) == "recorded"
    set_clock("09:05:01")
    expect work_and_rest(ask("basement", "rebar")) == (30, 30)
  })
}

type Seconds = Int where 0 <= it <= 70
type Choice = Int where 0 <= it < 3

type Traffic =
  | wait(Seconds)
  | read(sensor: Choice, wbgt: Choice)
  | ask(crew: Choice, task: Choice)
  | repeat(back: Choice, in_capitals: Bool)

type Burst = List<Traffic> where it.size <= 12

// The devices' clocks only tick during a wait, so that their requests often share a `sent_at`.
test "a copy of an accepted datagram changes nothing, and only a recall changes its answer" (
  burst: Burst,
) {
  with_server(() => {
    set_clock("09:00:00")
    var sent_at = now(), accepted = List<(Text, Text, Text)>()
    for step in burst {
      (device, body): (Text, Text) = match step {
        :wait(seconds) => {
          move_clock(1s * seconds)
          sent_at = now()
          continue
        }
        :read(sensor, wbgt) => (
          "sensor {["deck-east", "deck-west", "basement"][sensor]}",
          reading(["24.0", "34.0", "null"][wbgt], sent_at),
        )
        :ask(crew, task) => (
          "crew {["steel-1", "steel-2", "concrete-1"][crew]}",
          example.report(sent_at, "deck", ["survey", "rebar", "digging"][task], "06:00:00 rest"),
        )
        :repeat(back, _) => {
          earlier = accepted.get(accepted.size - 1 - back) else continue
          (earlier.0, earlier.1)
        }
      }

      datagram = signed(device, body)

      // A silence may recall a crew. Readings are sent on the second, so none begins during a copy.
      is_copy = accepted.any(it => it.0 == device and it.1 == body)
      wait(now().round_up(1s) - now() + if is_copy { 600ms } else { 0s })
      saved = stored_rows()
      if step is :repeat(_, true) {
        capitals = "{datagram[..64].upper_ascii()}{datagram[64..]}"
        udp_connect_to("stranger", 8090)
        expect write_bytes("stranger", capitals, 100ms).bytes().is_empty()
      }

      reply = reply_to(device, datagram, if is_copy { "copier" } else { device })
      position = accepted.find_where(it => it.0 == device and it.1 == body) else {
        expect outcome(reply) is "advice" | "recorded"
        accepted.push((device, body, reply))
        continue
      }

      expect stored_rows() == saved
      if now() - json.parse(body).at("sent_at").decode<Moment>() > 60s {
        expect outcome(reply) == "wrong_clock"
      } else if accepted[position + 1..].any(it => it.0 == device) {
        expect outcome(reply) == "superseded"
      } else {
        expect reply == (saved_recall(device.trim_prefix("crew ")) else accepted[position].2)
      }
    }
  })
}
