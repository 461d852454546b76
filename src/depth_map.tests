import server/saved_state
import ./samples { five_panels, seen }
import ./state { empty_state }
import ./totals { Totals }

test "a reader leaves in the same millisecond in a headcount as in a report" {
  var state = empty_state(), tx = saved_state.fake_tx("ann", Moment.epoch()), totals = Totals(5)
  series = state.add_series(edit tx, "Tower")
  edition: EditionKey = (series, 1, "ko")
  state.editions.insert(edition, Private(series, five_panels()))

  last_seen = Moment.epoch() + 24h
  latest = Reading([seen(last_seen.ms(), 0)], five_panels())
  totals.replace(none, latest)
  state.save_reading((series, 1, "ko", "r"), latest, totals)

  // In the first case, their device's clock runs ahead.
  for (silence, expected) in [(-5m, (1, 0)), (30m - 1ms, (1, 0)), (30m, (0, 1))] {
    headcount = headcount_for(state, "ann", edition, last_seen + silence)
    figures = report_for(state, "ann", edition, last_seen + silence)
    expect (headcount.still_reading, headcount.left) == expected
    expect (figures.still_reading, figures.left) == expected
  }
}
