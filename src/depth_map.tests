import ./samples { seen }
import ./state { prologue, state_with_reader }

test "a reader leaves in the same millisecond in a headcount as in a report" {
  last_seen = Moment.epoch() + 24h
  event = seen(last_seen.ms(), 0)
  state = state_with_reader([event], judged: [event])

  // In the first case, their device's clock runs ahead.
  for (silence, expected) in [(-5m, (1, 0)), (30m - 1ms, (1, 0)), (30m, (0, 1))] {
    headcount = headcount_for(state, "ann", prologue, last_seen + silence)
    figures = report_for(state, "ann", prologue, last_seen + silence)
    expect (headcount.still_reading, headcount.left) == expected
    expect (figures.still_reading, figures.left) == expected
  }
}
