// These tests break each rule in `State.rules` on purpose. The routes never do, so nothing else
// would notice if a rule were weakened or removed.
import ./samples { five_panels, reading_of, sitting, totals_of }

// Returns whether the rules let `user_id` make this edit to `state_with_prologue()`.
fn is_allowed(user_id: Str, make_edit: fn(edit State)) -> Bool {
  var before = state_with_prologue()
  before.set_recount_progress(:done)
  var after = copy before, tx = saved_state.fake_tx(user_id, Moment.epoch())
  make_edit(edit after)
  saved_state.run_rules(before, after, edit tx)
  tx.broken_rule is none
}

fn put_series(edit state: State, id: Str, artist: Str) {
  state.series.put(id, Series { artist, title: "Tower" })
}

fn put_edition(edit state: State, episode: Int, owner: Str = "tower") {
  state.editions.put(("tower", episode, "ko"), Private(owner, five_panels()))
}

fn put_reading(edit state: State, reader: Str, reading: Reading) {
  state.readings.put(reader_key(prologue, reader), Private("tower", reading))
}

fn put_totals(edit state: State, episode: Int, readings: [Reading]) {
  state.totals.put(("tower", episode, "ko"), Private("tower", totals_of(readings)))
}

// It has no active time, so the rule about time can't be what refuses a change.
fn empty_reading() -> Reading { reading_of([4500]) }

fn can_save(reading: Reading, counted: [Reading]) -> Bool {
  is_allowed("ann", state => {
    put_reading(edit state, "r", reading)
    put_totals(edit state, 0, counted)
  })
}

test "only its artist changes a series" {
  expect is_allowed("bo", state => put_series(edit state, "moon", "bo"))
  expect not is_allowed("bo", state => put_series(edit state, "moon", "ann"))
  expect not is_allowed("bo", state => put_series(edit state, "tower", "bo"))
}

test "an artist has at most 100 series" {
  expect is_allowed("ann", state => for i in 1..100 { put_series(edit state, "{i}", "ann") })
  expect not is_allowed("ann", state => for i in 1..101 { put_series(edit state, "{i}", "ann") })
}

test "only those who work on a series register its editions" {
  expect is_allowed("ann", state => put_edition(edit state, 1))
  expect not is_allowed("bo", state => put_edition(edit state, 1))
  expect not is_allowed("ann", state => put_edition(edit state, 1, owner: "moon"))
}

test "an edition never changes" {
  wider = Private("tower", Strip { ..five_panels(), width: 900 })
  expect not is_allowed("ann", state => state.editions.put(prologue, wider))
}

test "a series has at most 10,000 editions" {
  expect is_allowed("ann", state => for i in 1..10_000 { put_edition(edit state, i) })
  expect not is_allowed("ann", state => for i in 1..10_001 { put_edition(edit state, i) })
}

test "a series has at most 100 editors" {
  expect is_allowed("ann", state => for i in 0..100 { state.add_editor("tower", "{i}") })
  expect not is_allowed("ann", state => for i in 0..101 { state.add_editor("tower", "{i}") })
}

test "not even its artist adds to a series' events" {
  events = Private("tower", sitting(0, [0]))
  expect not is_allowed("ann", state => state.events.put(reader_key(prologue, "r"), events))
}

test "a reading isn't saved without its totals" {
  with_totals = each(true, false)
  expect with_totals == is_allowed("ann", state => {
    put_reading(edit state, "r", reading_of([0]))
    if with_totals { put_totals(edit state, 0, [reading_of([0])]) }
  })
}

test "the totals follow a reading's reader, reach and furthest panel, and not just its time" {
  expect can_save(reading_of([0]), counted: [reading_of([0])])
  expect not can_save(reading_of([0]), counted: [reading_of([6000])])
  expect not can_save(reading_of([0, 2000, 2000]), counted: [reading_of([2000, 0, 2000])])
  expect not can_save(empty_reading(), counted: [])
  expect not can_save(empty_reading(), counted: [empty_reading(), empty_reading()])
}

test "the totals follow where a reading lingers" {
  lingering = reading_of([0, 0, 1000, 2000, 3000, 6000])
  expect can_save(lingering, counted: [lingering])
  expect not can_save(lingering, counted: [reading.without_lingering(lingering)])
  expect not can_save(reading.without_lingering(lingering), counted: [lingering])
}

test "a reading is only saved along with today's rulebook" {
  expect not is_allowed("ann", state => {
    put_reading(edit state, "r", empty_reading())
    put_totals(edit state, 0, [empty_reading()])
    state.recount = Recount { rulebook: [0], progress: :done }
  })
}

test "saving a reading keeps today's recount where it is, and starts any other's again" {
  is_todays = each(true, false)
  rulebook = if is_todays { reading.rulebook } else { reading.rulebook + [0] }
  var state = State { recount: Recount { rulebook, progress: :done } }
  state.save_reading(reader_key(prologue, "r"), empty_reading(), Totals(5))
  expect state.recount
    == Recount { rulebook: reading.rulebook, progress: if is_todays { :done } else { :not_begun } }
}

test "two readings can't pass for one" {
  expect not is_allowed("ann", state => {
    for reader in ["r", "s"] { put_reading(edit state, reader, empty_reading()) }
    put_totals(edit state, 0, [empty_reading()])
  })
}

test "totals start empty, and move only with a reading" {
  is_empty = each(true, false)
  expect is_empty == is_allowed("ann", state => {
    put_edition(edit state, 1)
    put_totals(edit state, 1, if is_empty { [] } else { [empty_reading()] })
  })

  expect not is_allowed("ann", state => put_totals(edit state, 0, [empty_reading()]))
  expect not is_allowed("ann", state => state.totals.remove(prologue))
}
