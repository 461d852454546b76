import server/saved_state
import ./state { EditionKey, empty_state }
import ./samples { five_panels, sitting, steady_read }
import ./totals { Totals }

// Runs a test on a state that has one edition, which nobody has read.
fn with_edition(run: fn(edit State, Viewer, EditionKey) fails error.Error) {
  var state = empty_state(), tx = saved_state.fake_tx("ann", Moment.epoch())
  series = state.add_series(edit tx, "Tower")
  edition: EditionKey = (series, 1, "ko")
  state.editions.insert(edition, Private(series, five_panels()))
  state.totals.insert(edition, Private(series, Totals(5)))
  viewer = access.admit_member(state, "ann", series, :see_reports)
  run(edit state, viewer, edition)
}

// Here an edition has room for two readers.
fn save(edit state: State, viewer: Viewer, edition: EditionKey, reader: Str, posted: [Event]) {
  draft = draft_for(state, viewer, reader_key(edition, reader), posted)
  record(edit state, viewer, reader_key(edition, reader), posted, draft, max_readers: 2)
}

test "a full edition refuses a new reader and saves nothing, but its readers may still resume" {
  with_edition((state, viewer, edition) => {
    for reader in ["r", "s"] { save(edit state, viewer, edition, reader, sitting(0, [0])) }
    expect save(edit state, viewer, edition, "t", sitting(0, [0])) fails error.Error {
      status: 409,
      ..,
    }

    save(edit state, viewer, edition, "r", sitting(9000, [6000]))
    expect access.edition_totals(state, viewer, edition).by_furthest == [0, 1, 0, 0, 0, 1]
    expect state.events.size() == 2 and state.readings.size() == 2
  })
}

test "a draft is refused if its reader's events have changed since it was made" {
  with_edition((state, viewer, edition) => {
    posted = sitting(9000, [6000])
    stale = draft_for(state, viewer, reader_key(edition, "r"), posted)
    save(edit state, viewer, edition, "r", sitting(0, [0]))
    expect record(edit state, viewer, reader_key(edition, "r"), posted, stale) fails error.Error {
      status: 503,
      ..,
    }

    expect known_events(state, viewer, reader_key(edition, "r")) == sitting(0, [0])
  })
}

test "a reader has room to read an episode three times, at any rate that a screen runs at" {
  per_second = each(4, 30, 60, 90, 120)
  with_edition((state, viewer, edition) => {
    for day in 0..3 {
      save(edit state, viewer, edition, "r", steady_read(day * 86_400_000, per_second))
    }

    totals = access.edition_totals(state, viewer, edition)
    expect totals.finished() == 1
    expect totals.panels.all(panel => panel.reach == 1 and panel.rereads == 2)
  })
}
