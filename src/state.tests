// These tests break each rule in `State.rules` on purpose. The routes never do, so nothing else
// would notice if a rule were weakened or removed.

// Returns whether the rules let `user_id` make this edit, when Ann has the series "tower".
fn is_allowed(user_id: Str, make_edit: fn(edit State)) -> Bool {
  var before = State {}
  put_series(edit before, "tower", "ann")
  var after = copy before, tx = saved_state.fake_tx(user_id, Moment.epoch())
  make_edit(edit after)
  saved_state.run_rules(before, after, edit tx)
  tx.broken_rule is none
}

fn put_series(edit state: State, id: Str, artist: Str) {
  state.series.put(id, Series { artist, title: "Tower" })
}

test "only its artist changes a series" {
  expect is_allowed("bo", state => put_series(edit state, "moon", "bo"))
  expect not is_allowed("bo", state => put_series(edit state, "moon", "ann"))
  expect not is_allowed("bo", state => put_series(edit state, "tower", "bo"))
}

test "an artist has at most 100 series" {
  expect is_allowed("ann", state => for i in 1..100 { put_series(edit state, "{i}", "ann") })
  expect not is_allowed("ann", state => for i in 1..101 { put_series(edit state, "{i}", "ann") })
}
