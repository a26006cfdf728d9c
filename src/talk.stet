// Answers one datagram. A reply is only sent once what it confirms is on disk.
import json
import server/rules
import ./protocol { Receipt, Refusal, Reply }
import ./signing { Keyring }
import ./state { database }
import ./units { Name }

// Returns none for a datagram that isn't from one of the site's devices. Its sender's address may
// be forged, so a reply could be used to flood someone else.
pub fn answer(keyring: Keyring, datagram: [u8]) -> Text? {
  request = try keyring.open(datagram)
  request.reply_with(json.encode(answer_sensor(request.name, request.body)))
}

fn answer_sensor(sensor: Name, body: Str) -> Reply {
  reading = protocol.parse_reading(body)
  database.change(rules.no_caller(), (state, tx) => {
    state.record_reading(sensor, reading, tx.now)
  }) catch e {
    Log.line("can't save a change: {e}")
    return :refused(Refusal { error: :unavailable, detail: "the server can't save" })
  }

  :recorded(Receipt { as_fault: reading is none })
}
