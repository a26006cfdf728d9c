// Sends each recall unasked, at once and then every 5 seconds.
import json
import net
import tasks
import ./protocol { Reply }
import ./signing { Keyring }
import ./state { database }

const repeat_every = 5s

// Each pass looks at every recall, so on a busy server one pass has to serve many wakes.
const min_pause = 20ms

// Wake this after anything that may have made a recall, or given the address for one.
pub const has_news = tasks.Notify.new()

// The latest time that a repeat was due. Going by the last one, and not by when it was really sent,
// stops them from drifting.
fn latest_turn(last_turn: Moment, now: Moment) -> Moment {
  last_turn + (now - last_turn).round_down(repeat_every)
}

// Runs until it's canceled.
pub fn send_recalls(socket: net.Socket, keyring: Keyring) {
  var turns = Map<Text, Moment>()  // by the recalled report's signature
  loop {
    end = has_news.watch(watch => {
      turns = send_due(socket, keyring, turns)
      _ = tasks.sleep(min_pause)
      oldest = turns.values().min() else Clock.now()
      watch.wait((oldest + repeat_every - Clock.now()).clamp(0s, repeat_every))
    })

    if end is :canceled | :malformed { return }
  }
}

// Sends the recalls that are new or have come to their next turn, and returns every one's turn.
fn send_due(
  socket: net.Socket,
  keyring: Keyring,
  last_turns: Map<Text, Moment>,
) -> Map<Text, Moment> {
  var turns = Map<Text, Moment>()
  for crew in database.state().crews_to_call(Clock.now()) {
    // Requests are answered in between, and may end a recall or move it.
    if not tasks.yield_now() { break }
    now = Clock.now()
    call = database.state().call_to(crew, now) else continue
    last_turn = last_turns.get(call.signature)
    turn = latest_turn(last_turn else now, now)
    turns[call.signature] = turn
    if turn == last_turn { continue }
    datagram = keyring.reply_to_crew(crew, call.signature, json.encode(Reply.recall(call.recall)))
    _ = Udp.reply(socket, call.address, datagram)  // If it's lost, there's the next.
  }

  turns
}
