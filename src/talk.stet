// Answers one datagram. A reply is only sent once what it confirms is on disk.
import error
import json
import net
import server/rules
import ./activity
import ./change_clock
import ./protocol { Receipt, Refusal, Reply }
import ./saving { DiskTest }
import ./signing { Keyring, Signed }
import ./site { Site }
import ./state { State, database }

// Returns none for a datagram that isn't from one of the site's devices. Its sender's address may
// be forged, so a reply could be used to flood someone else.
pub fn answer(site: Site, keyring: Keyring, datagram: [u8], sender: net.Peer) -> Text? {
  request = try keyring.open(datagram)
  reply: Reply = answer_device(site, request, sender) catch e {
    match e {
      Refusal(refusal) => :refused(refusal)
      error.Error(failure) => {
        saving.note_failure("a change", failure)
        :refused(Refusal { error: :unavailable, detail: "the server can't save" })
      }
    }
  }

  request.reply_with(json.encode(reply))
}

fn answer_device(site: Site, request: Signed, sender: net.Peer) -> Reply {
  match request.role {
    :sensor => answer_sensor(site, request)
    :crew if protocol.is_check_in(request.body) => answer_check_in(request, sender)
    :crew => answer_report(site, request, sender)
    :officer => answer_officer(site, request)
  }
}

fn answer_sensor(site: Site, request: Signed) -> Reply {
  sent_at = protocol.parse_sent_at(request.body)
  measurement = protocol.parse_measurement(request.body)
  reading = measurement.judged(site.tables.fallback)
  as_fault = database.change(rules.no_caller(), (state, tx) => {
    // A reading is filed under the sensor that signed it and the server's time, if it's fresh.
    claim before State.record_reading(_, sensor, filed, time) {
      sensor == request.name
        and filed == reading
        and change_clock.now returned time
        and State.admit(_, request.role, sensor, request.mac, sent_at, time) returned :fresh
    }

    // Its receipt says how it was taken.
    claim if succeeds and State.admit returned :fresh { result == reading.is_fault() }

    // A fresh reading is never confirmed without being filed, along with its recalls.
    claim before State.take_reading(_, given_site, _, _, _) { identical(given_site, site) }
    claim if succeeds {
      State.admit returned :repeat
        or (State.record_reading returned _ and State.take_reading returned _)
    }

    now = change_clock.now(tx)
    match state.admit(request.role, request.name, request.mac, sent_at, now) {
      :fresh => {
        state.take_reading(site, request.name, reading, now)
        reading.is_fault()
      }
      :repeat => state.is_copy_a_fault(site, request.name, measurement)
    }
  })

  :recorded(Receipt { as_fault })
}

fn answer_report(site: Site, request: Signed, sender: net.Peer) -> Reply {
  report = activity.parse_report(request.body)
  database.change(rules.no_caller(), (state, tx) => {
    // Only a fresh report gets new advice, for the crew that signed it and by the server's time.
    claim before State.advise(_, given_site, crew, given_report, time) {
      crew == request.name
        and identical(given_site, site)
        and given_report == report
        and change_clock.now returned time
        and State.admit(_, request.role, crew, request.mac, report.sent_at, time) returned :fresh
    }

    // Advice in a reply is that advice, or the crew's own last advice if the report is a repeat.
    claim if succeeds and result is :advice(given) {
      State.advise returned given
        or (State.admit returned :repeat and State.repeat_advice(_, request.name) returned given)
    }

    // Any other reply is the crew's own recall, which a repeat gets whenever one stands.
    claim if succeeds {
      State.admit returned :fresh or any change_clock.now(_) returned time {
        match state.standing_recall(request.name, time) {
          some(recall) => result == :recall(recall)
          none => result is :advice(_)
        }
      }
    }

    // New advice always begins a period, and nothing else does. A repeat changes nothing.
    claim before State.begin_period(_, given_site, crew, given_report, signature, advice, time) {
      (crew, given_report) == (request.name, report)
        and change_clock.now returned time
        and identical(given_site, site)
        and signature == request.signature
        and State.advise returned advice
    }

    claim if succeeds {
      if State.admit returned :repeat {
        identical(state, old state)
      } else {
        result is :advice(_) and State.begin_period returned _
      }
    }

    now = change_clock.now(tx)
    match state.admit(request.role, request.name, request.mac, report.sent_at, now) {
      :fresh => {
        advice = state.advise(site, request.name, report, now)
        state.begin_period(site, request.name, report, request.signature, advice, now)
        state.set_address(request.name, sender)
        Reply.advice(advice)
      }
      :repeat => match state.standing_recall(request.name, now) {
        some(recall) => Reply.recall(recall)
        none => Reply.advice(state.repeat_advice(request.name))
      }
    }
  })
}

// A crew works on after `no_recall`, so a check-in is only answered if a recall could be saved.
fn answer_check_in(request: Signed, sender: net.Peer) -> Reply {
  check_in = protocol.parse_check_in(request.body)
  disk_test = DiskTest()
  (admission, standing) = database.change(rules.no_caller(), (state, tx) => {
    claim state.has_same_crews_as(old state)
    claim if succeeds {
      any change_clock.now(_) returned time {
        result.1 == state.standing_recall(request.name, time)
      }
    }

    claim if fails or State.admit returned :repeat { identical(state, old state) }

    now = change_clock.now(tx)
    admitted = state.admit(request.role, request.name, request.mac, check_in.sent_at, now)
    if admitted is :fresh {
      state.set_address(request.name, sender)
      disk_test.set_ballast(edit state, edit tx)
    }

    (admitted, state.standing_recall(request.name, now))
  })

  if admission is :fresh { disk_test.pass() }
  if standing is some(recall) { :recall(recall) } else { :no_recall }
}

fn answer_officer(site: Site, request: Signed) -> Reply {
  inquiry = protocol.parse_inquiry(request.body)
  list = database.change(rules.no_caller(), (state, tx) => {
    claim state.has_same_crews_as(old state)
    claim if fails or State.admit returned :repeat { identical(state, old state) }

    now = change_clock.now(tx)
    _ = state.admit(request.role, request.name, request.mac, inquiry.sent_at, now)
    state.list_recalls(site, inquiry.skip, now)
  })

  :recalls(list)
}
