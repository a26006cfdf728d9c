// The saved tables, and the rules that every change must keep. Each part has one kind of change.
part state/admission, state/advice, state/bookings, state/harder, state/heat, state/recalls

import net
import server/saved_state
import server/store
import ./activity { Report }
import ./exposure { Exposure }
import ./moving_hour
import ./periods { Period, Recalled }
import ./planning { Plan }
import ./protocol { Advice, Recall, RecallList, RecalledCrew, Refusal, Skip }
import ./readings { Measurement, Reading }
import ./sensors { SensorLog }
import ./shelters { Booking, Stay, has_a_minute, is_after_short_wait, planned_stay }
import ./signing { Mac, Role }
import ./site { Location, Site }
import ./tables { Conditions }
import ./units { Millis, Name, PartOfMinute, Wbgt, max_clock_error, minute_ms }

// Only names in the site file get rows, so the tables need no quotas.
pub type State {
  last_sent_at: store.Table<(Text, Text), Moment> = store.Table(),  // by role and name
  last_macs: store.Table<(Text, Text), List<Mac>> = store.Table(),  // of the requests sent then
  sensor_logs: store.Table<Text, SensorLog> = store.Table(),
  exposures: store.Table<Text, Exposure> = store.Table(),
  bookings: store.Table<Text, Booking> = store.Table(),  // by crew
  last_advice: store.Table<Text, Advice> = store.Table(),
  periods: store.Table<Text, Period, store.InMemory, PeriodIndexes> = store.Table(),  // by crew
  addresses: store.Table<Text, net.Peer, store.Unsaved> = store.Table(),  // by crew
  pub ballast: store.Table<Text, List<u8>> = store.Table(),  // padding, which saving.stet explains
}

pub State is store.Tables

pub const database = saved_state.Database<State>.new()

pub fn State.new() -> State { State {} }

pub State is saved_state.Stored {
  // This runs after every change, and nothing is saved if a rule is broken.
  fn rules(before: State, after: State, edit tx: saved_state.Tx) {
    is_kept = after.exposures.all_changes(before.exposures, (_, was, became) => {
      (became else Exposure()).keeps(was else Exposure(), tx.now)
    })

    keeps_exposure = tx.keeps_rule("exposure in the moving hour is never erased", is_kept)
    proved require keeps_exposure

    has_room = after.bookings.all_changes(before.bookings, (_, _, became) => {
      booking = became else return true
      shelters.holds_at_most(after.all_bookings(), booking.shelter, booking.stay, booking.capacity)
    })

    keeps_capacity = tx.keeps_rule("a shelter is never booked beyond its capacity", has_room)
    proved require keeps_capacity
  }
}
