// The server's time, as a change to the saved data sees it.
import server/saved_state

// Use this in place of `tx.now`, which stands still if the clock is set back by up to a minute.
// Otherwise the two are the same, so changes are saved in the order of their times.
pub fn now(tx: saved_state.Tx) -> Moment {
  // It's never ahead of the clock, and it's the store's time unless the clock is behind that.
  claim any Clock.now() returned clock {
    result <= clock and result <= tx.now and (result == tx.now or clock - result < 1ms)
  }

  min(tx.now, Clock.now().round_down(1ms))
}
