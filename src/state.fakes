// The stored data from which the modules' tests start.
import ./samples { five_panels }

pub const prologue: EditionKey = ("tower", 0, "ko")

// Ann's series "tower" has just its prologue, of five panels, which nobody has read.
pub fn state_with_prologue() -> State {
  var state = State {}
  state.series.insert("tower", Series { artist: "ann", title: "Tower" })
  state.editions.insert(prologue, Private("tower", five_panels()))
  state.totals.insert(prologue, Private("tower", Totals(5)))
  state
}

// The same, once the prologue has one reader, "r", whose saved reading is the one that `judged`
// gives.
pub fn state_with_reader(events: List<Event>, judged: [Event]) -> State {
  var state = state_with_prologue()
  (key, saved) = (reader_key(prologue, "r"), Reading(judged, five_panels()))
  state.events.insert(key, Private("tower", events))
  state.save_reading(key, saved, samples.totals_of([saved]))
  state
}
