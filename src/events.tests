import ./samples { sitting, steady_read }
import ./state { prologue, state_with_prologue }

fn viewer() -> Viewer { access.admit_recount(series_of(prologue)) }

// Saves a post to the prologue, which here has room for two readers.
fn save(edit state: State, reader: Str, posted: [Event]) {
  key = reader_key(prologue, reader)
  draft = draft_for(state, viewer(), key, posted)
  record(edit state, viewer(), key, posted, draft, max_readers: 2)
}

test "a full edition refuses a new reader and saves nothing, but its readers may still resume" {
  var state = state_with_prologue()
  for reader in ["r", "s"] { save(edit state, reader, sitting(0, [0])) }
  expect save(edit state, "t", sitting(0, [0])) fails error.Error { status: 409, .. }

  save(edit state, "r", sitting(9000, [6000]))
  expect access.edition_totals(state, viewer(), prologue).by_furthest == [0, 1, 0, 0, 0, 1]
  expect state.events.size() == 2 and state.readings.size() == 2
}

test "a draft is refused if its reader's events have changed since it was made" {
  var state = state_with_prologue()
  (key, posted) = (reader_key(prologue, "r"), sitting(9000, [6000]))
  stale = draft_for(state, viewer(), key, posted)
  save(edit state, "r", sitting(0, [0]))
  expect record(edit state, viewer(), key, posted, stale) fails error.Error { status: 503, .. }
  expect known_events(state, viewer(), key) == sitting(0, [0])
}

test "a reader has room to read an episode three times, at any rate that a screen runs at" {
  per_second = each(4, 30, 60, 90, 120)
  var state = state_with_prologue()
  for day in 0..3 {
    save(edit state, "r", steady_read(day * 86_400_000, per_second))
  }

  totals = access.edition_totals(state, viewer(), prologue)
  expect totals.finished() == 1
  expect totals.panels.all(panel => panel.reach == 1 and panel.rereads == 2)
}
