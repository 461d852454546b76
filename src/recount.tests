import server/private_rows { Private }
import ./reading { Reading }
import ./samples { five_panels, sitting }
import ./state { empty_state }
import ./totals { Totals }

const key: ReaderKey = ("tower", 1, "ko", "r")

// A state with one reader, whose saved reading is the one that `judged` gives.
fn state_with(events: List<Event>, judged: List<Event>) -> State {
  var state = empty_state(), totals = Totals(5)
  saved = Reading(judged, five_panels())
  totals.replace(none, saved)
  state.editions.insert(edition_of(key), Private("tower", five_panels()))
  state.totals.insert(edition_of(key), Private("tower", totals))
  state.events.insert(key, Private("tower", events))
  state.readings.insert(key, Private("tower", saved))
  state
}

test "a draft is saved only if its reader hasn't posted since it was made" {
  draft = Draft(sitting(0, [0]), five_panels())
  has_posted = each(false, true)
  events = if has_posted { draft.events + sitting(9000, [6000]) } else { draft.events }
  var state = state_with(events, judged: if has_posted { events } else { sitting(0, [1000]) })
  viewer = access.admit_recount("tower")
  mend(edit state, viewer, key, draft)
  expect access.known_reading(state, viewer, key) == Reading(events, five_panels())
  expect access.edition_totals(state, viewer, edition_of(key)).readers() == 1
}

test "a recount goes on from where it was saved" {
  var state = state_with(sitting(0, [0]), judged: sitting(0, [0]))
  expect next_readers(state) == [key]
  state.set_recount_progress(:through(("tower", 1, "ko", "q")))
  expect next_readers(state) == [key]
  state.set_recount_progress(:through(key))
  expect next_readers(state) == []
}
