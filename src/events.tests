import server/saved_state
import ./state { empty_state }
import ./samples { five_panels, sitting }
import ./totals { Totals }

test "a full edition refuses a new reader and saves nothing, but its readers may still resume" {
  var state = empty_state(), tx = saved_state.fake_tx("ann", Moment.epoch())
  series = state.add_series(edit tx, "Tower")
  edition: EditionKey = (series, 1, "ko")
  state.editions.insert(edition, Private(series, five_panels()))
  state.totals.insert(edition, Private(series, Totals(5)))
  viewer = access.admit_member(state, "ann", series, :see_reports)

  for reader in ["r", "s"] {
    record(edit state, viewer, edition, reader, sitting(0, [0]), max_readers: 2)
  }

  expect record(
    edit state,
    viewer,
    edition,
    "t",
    sitting(0, [0]),
    max_readers: 2,
  ) fails error.Error { status: 409, .. }
  record(edit state, viewer, edition, "r", sitting(9000, [6000]), max_readers: 2)
  expect access.edition_totals(state, viewer, edition).by_furthest == [0, 1, 0, 0, 0, 1]
  expect state.events.size() == 2 and state.readings.size() == 2
}
