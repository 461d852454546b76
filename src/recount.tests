import ./reading { Reading }
import ./samples { five_panels, sitting }
import ./state { prologue, reader_key, state_with_reader }

const key: ReaderKey = reader_key(prologue, "r")

test "a draft is saved only if its reader hasn't posted since it was made" {
  draft = Draft(sitting(0, [0]), five_panels())
  has_posted = each(false, true)
  events = if has_posted { draft.events + sitting(9000, [6000]) } else { draft.events }
  var state =
    state_with_reader(events, judged: if has_posted { events } else { sitting(0, [1000]) })
  viewer = access.admit_recount("tower")
  mend(edit state, viewer, key, draft)
  expect access.known_reading(state, viewer, key) == Reading(events, five_panels())
  expect access.edition_totals(state, viewer, edition_of(key)).readers() == 1
}

test "a recount goes on from where it was saved" {
  var state = state_with_reader(sitting(0, [0]), judged: sitting(0, [0]))
  expect next_readers(state) == [key]
  state.set_recount_progress(:through(reader_key(prologue, "q")))
  expect next_readers(state) == [key]
  state.set_recount_progress(:through(key))
  expect next_readers(state) == []
}
