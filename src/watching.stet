// The work that no request sets off.
import tasks
import server/rules
import ./change_clock
import ./saving
import ./sending
import ./site { Site }
import ./state { database }
import ./units { Name }

// A recall is due within a second, even if the clock is set or a save has to be tried again.
const max_pause = 500ms

// Recalls crews for a sensor's silence, no-work hours or a changed site file, and notes when the
// clock has been set back. It runs until it's canceled.
pub fn watch_periods(site: Site) {
  loop {
    now = Clock.now()
    places = database.state().places_to_recall(site, now)

    // Waking just then catches a change in the last instants of a period.
    next = min(database.state().next_change(site, now), now + max_pause)
    if not places.is_empty() { recall_from(site, places) }
    if database.state().has_unnoted_set_back(site, Clock.now()) { note_set_back(site) }
    if tasks.sleep((next - Clock.now()).clamp(0s, max_pause)) is not :woke { return }
  }
}

fn recall_from(site: Site, places: [Name]) {
  database.change(rules.no_caller(), (state, tx) => {
    tx.allow_when_full()
    state.recall_crews(site, places, change_clock.now(tx))
  }) catch e {
    saving.note_failure("a recall", e)
  }

  sending.has_news.wake_all()
}

fn note_set_back(site: Site) {
  database.change(rules.no_caller(), (state, tx) => {
    state.note_set_back(site, change_clock.now(tx))
  }) catch e {
    saving.note_failure("that the clock was set back", e)
  }
}
