// Works out each saved reading again, in the background, if other rules than today's made it.
import cores
import error
import server/http
import server/rules
import server/store
import ./access { Viewer }
import ./draft { Draft }
import ./scrolling { Event }
import ./state { database, edition_of, Progress, ReaderKey, series_of, State }
import ./strip { Strip }

// Progress is saved after this many readers, so a crash only means looking at those again.
const readers_per_round = 100

pub fn start(edit router: http.Router<Text>) { router.background(() => run()) }

// If this fails, the server logs why and calls it again.
fn run() {
  while database.state().recount_progress() is not :done {
    readers = store.read_state(database.state(), state => next_readers(state))
    for key in readers { recount(key) }

    progress: Progress = if readers.last() is some(key) { :through(key) } else { :done }
    database.change(rules.no_caller(), (state, tx) => {
      state.set_recount_progress(progress)
      if progress is :done {
        tx.log_after_commit("recount: every reading follows today's rules")
      }
    })
  }
}

// A reader who is added behind these was taken in under today's rules, and needs no visit.
fn next_readers(state: State) -> List<ReaderKey> {
  match state.recount_progress() {
    :not_begun => state.readings.all().limit(readers_per_round).keys()
    :through(key) => state.readings.all().after(key).limit(readers_per_round).keys()
    :done => []
  }
}

// Most readings come out as they were. Saving nothing for those keeps this ahead of new readers.
fn recount(key: ReaderKey) {
  viewer = access.admit_recount(series_of(edition_of(key)))
  (events, strip, saved) = store.read_state(database.state(), state => {
    (
      access.known_events(state, viewer, key),
      access.edition(state, viewer, edition_of(key)),
      access.known_reading(state, viewer, key),
    )
  })

  draft = draft_aside(events, strip)
  if saved != draft.reading {
    database.change(rules.no_caller(), (state, _) => mend(edit state, viewer, key, draft))
  }
}

// The first version saved a millisecond's events in another order, so they're merged again.
fn draft_aside(saved: [Event], strip: Strip) -> Frozen<Draft> {
  cores.compute(() => Frozen.of(Draft(scrolling.merge(saved, []), strip)))
    else fail error.unavailable(code: "stopping")
}

// Puts a draft's reading in place of the saved one. That adds no reader, so it has no quota.
fn mend(edit state: State, viewer: Viewer, key: ReaderKey, draft: Draft) {
  known = access.known_events(state, viewer, key)
  events = scrolling.merge(known, [])

  // `State.rules` goes by the saved events themselves, if they're in order.
  proof scrolling.merging_again_changes_nothing(known)
  prove if scrolling.is_merged(known) { identical(known, events) }

  // If the draft is stale, a later post has already saved a reading under today's rules.
  _ = draft.save(edit state, viewer, key, events, max_readers: none)
}
