// Puts one reader's scrolling events in order, and finds where their screen was at each.
import ./strip { Screen }

// Milliseconds since 1970, by the device's clock.
pub type EventTime = Int where 0 <= it <= 1 << 48

// A hidden event says that the reader closed the episode, or put the app in the background. It has
// no screen if the app reported one with no size.
pub data Event { at_ms: EventTime, screen: Screen?, is_hidden: Bool = false }
  where is_hidden or screen is not none

// Events go by time. Ties are ranked too, so that the order of arrival never matters.
fn Event.rank(self) -> (Int, Bool, Bool, Int, Int, Int, Int) {
  screen = @screen else return (@at_ms, @is_hidden, false, 0, 0, 0, 0)
  (@at_ms, @is_hidden, true, screen.progress(), screen.width, screen.height, screen.top)
}

// Joins a reader's new events to their earlier ones, in order and without repeats.
pub fn merge(earlier: [Event], posted: [Event]) -> List<Event> {
  claim every event in earlier { result.has(event) }
  claim every event in posted { result.has(event) }
  claim every event in result { earlier.has(event) or posted.has(event) }
  claim is_merged(result)

  var events = copy earlier
  events.extend(posted)
  events.sort_by(event => event.rank())
  events.dedup()
  events
}

pub spec fn is_merged(events: [Event]) -> Bool {
  events.strictly_sorted((a, b) => a.rank() < b.rank())
}

// The same events merge into the same list, in whatever order and batches, and however often, they
// arrive.
pub proof fn arrival_is_ignored(a: [Event], a_posted: [Event], b: [Event], b_posted: [Event]) {
  require every event in a + a_posted { (b + b_posted).has(event) }
  require every event in b + b_posted { (a + a_posted).has(event) }
  claim merge(a, a_posted) == merge(b, b_posted)

  same_members_sorted(merge(a, a_posted), merge(b, b_posted), (x, y) => x.rank() < y.rank())
}

pub proof fn merging_again_changes_nothing(events: [Event]) {
  claim if is_merged(events) { merge(events, []) == events }

  if is_merged(events) {
    same_members_sorted(merge(events, []), events, (x, y) => x.rank() < y.rank())
  }
}

// The event that holds in each millisecond, which is the last in rank. The others change nothing.
fn holders(events: [Event]) -> List<Event> {
  proved require is_merged(events)
  claim every event in result { events.has(event) }
  claim result.strictly_sorted((a, b) => a.at_ms < b.at_ms)
  claim every event in events {
    any holder in result { holder.at_ms == event.at_ms }
  }

  claim every holder in result {
    every event in events {
      if event.at_ms == holder.at_ms { outranks(holder, event) }
    }
  }

  var holding = List<Event>()
  holding.reserve(events.size)
  for i, event in events {
    invariant every earlier in events[..i] {
      events.get(i)?.at_ms == earlier.at_ms or holding.any(holder => holder.at_ms == earlier.at_ms)
    }

    invariant every holder in holding {
      every other in events {
        if other.at_ms == holder.at_ms { other.rank() <= holder.rank() }
      }
    }

    if events.get(i + 1)?.at_ms != event.at_ms { holding.push(event) }
  }

  prove every a in holding {
    every b in events {
      if b.rank() <= a.rank() and a.at_ms == b.at_ms { outranks(a, b) }
    }
  } by {
    if a.screen is some(lower) and b.screen is some(upper) { strip.progress_is_exact(upper, lower) }
  }

  holding
}

// A hidden event wins a tie, or else one with a screen, or else the one further down the artwork.
spec fn outranks(a: Event, b: Event) -> Bool {
  if a.is_hidden != b.is_hidden { return a.is_hidden }
  upper = b.screen else return true
  lower = a.screen else return false
  lower.top * upper.width >= upper.top * lower.width
}

// An event that holds, and where the screen was.
pub data PlacedEvent { at_ms: EventTime, screen: Screen, is_hidden: Bool }

// The events that hold. One with no screen is placed where the one before it was. That isn't saved,
// since a late event may yet come between them. With none before it, it has nothing to close.
pub fn timeline(events: [Event]) -> List<PlacedEvent> {
  proved require is_merged(events)
  claim result.strictly_sorted((a, b) => a.at_ms < b.at_ms)
  claim every i in 0..result.size {
    any holder in holders(events) { is_placed_at(holder, result, i) }
  }

  claim every holder in holders(events) {
    if holder.screen is not none or (result.size > 0 and result[0].at_ms < holder.at_ms) {
      any placed in result { placed.at_ms == holder.at_ms }
    }
  }

  var placed = List<PlacedEvent>()
  placed.reserve(events.size)
  for event in holders(events) {
    screen = event.screen else placed.last()?.screen else continue
    placed.push(PlacedEvent { at_ms: event.at_ms, screen, is_hidden: event.is_hidden })
  }

  placed
}

spec fn is_placed_at(event: Event, placed: [PlacedEvent], i: Int) -> Bool {
  require 0 <= i < placed.size

  has_its_screen = if event.screen is some(own) {
    placed[i].screen == own
  } else {
    i > 0 and placed[i].screen == placed[i - 1].screen
  }

  placed[i].at_ms == event.at_ms and placed[i].is_hidden == event.is_hidden and has_its_screen
}

// Whether the screen is still showing at `earlier`'s position, though its height may have changed.
pub fn PlacedEvent.is_at(self, earlier: PlacedEvent) -> Bool {
  not @is_hidden and @screen.top == earlier.screen.top and @screen.width == earlier.screen.width
}
