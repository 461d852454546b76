// The strip and the events that several modules' tests share.
import ./scrolling { Event }
import ./strip { Screen }

// An event from a screen that's as wide as the artwork, and 1,000 pixels tall.
pub fn seen(at_ms: Int, top: Int) -> Event {
  Event { at_ms, screen: Screen { top, width: 800, height: 1000 } }
}

pub fn hidden(at_ms: Int, top: Int) -> Event { Event { ..seen(at_ms, top), is_hidden: true } }

pub table Pause | ms: Int {
  tie   | 0
  frame | 17
  short | 251
  rest  | 2_003
  idle  | 45_000
  away  | 7_200_000
}

pub type Place = Int where -3 <= it <= 25

// A generated reader's next event. There are few pauses and places, so that they often coincide.
pub data Move { pause: Pause, place: Place, is_hidden: Bool }

pub fn events_of(moves: [Move]) -> List<Event> {
  var events = List<Event>(), at_ms = 0
  for move in moves {
    at_ms += move.pause.ms
    events.push(Event { ..seen(at_ms, move.place * 333), is_hidden: move.is_hidden })
  }

  events
}
