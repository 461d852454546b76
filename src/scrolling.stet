// Turns one reader's scrolling events into the views that they really looked at.
import ./attention_rules {
  awake_ms, departure, is_fleeting, is_near, is_rest, is_still, keeps_position, looked_ms,
  settled_after_ms, total_awake_ms, total_looked_ms, was_held,
}
import ./strip { Pixels, Screen, View }

// A screen is idle this long after its last move.
pub const idle_after_ms = 30_000

// A move takes a screen's top at least its height over this number from where the last one did.
const moves_per_screen = 10

// After this long without an event, the reader has gone, though they may come back.
pub const gone_after_ms = 30 * 60_000

// A position is part of a flick if it's held for under `rest_ms` and left faster than this speed.
const flick_screens_per_second = 2
const rest_ms = 1_000

// Each of those numbers has to be listed here, so that changing it starts a recount.
pub const thresholds: List<Int> = [
  idle_after_ms,
  moves_per_screen,
  gone_after_ms,
  flick_screens_per_second,
  rest_ms,
]

// Milliseconds since 1970, by the device's clock.
pub type EventTime = Int where 0 <= it <= 1 << 48

// A hidden event says that the reader closed the episode, or put the app in the background. It has
// no screen if the app reported one with no size.
pub data Event { at_ms: EventTime, screen: Screen?, is_hidden: Bool = false }
  where is_hidden or screen is not none

// Events go by time. Ties are ranked too, so that the order of arrival never matters.
fn Event.rank(self) -> (Int, Bool, Bool, Int, Int, Int, Int) {
  screen = @screen else return (@at_ms, @is_hidden, false, 0, 0, 0, 0)
  (@at_ms, @is_hidden, true, screen.progress(), screen.width, screen.height, screen.top)
}

// Joins a reader's new events to their earlier ones, in order and without repeats.
pub fn merge(earlier: [Event], posted: [Event]) -> List<Event> {
  claim every event in earlier { result.has(event) }
  claim every event in posted { result.has(event) }
  claim every event in result { earlier.has(event) or posted.has(event) }
  claim is_merged(result)

  var events = copy earlier
  events.extend(posted)
  events.sort_by(event => event.rank())
  events.dedup()
  events
}

pub spec fn is_merged(events: [Event]) -> Bool {
  events.strictly_sorted((a, b) => a.rank() < b.rank())
}

// The same events merge into the same list, in whatever order and batches, and however often, they
// arrive.
pub proof fn arrival_is_ignored(a: [Event], a_posted: [Event], b: [Event], b_posted: [Event]) {
  require every event in a + a_posted { (b + b_posted).has(event) }
  require every event in b + b_posted { (a + a_posted).has(event) }
  claim merge(a, a_posted) == merge(b, b_posted)

  same_members_sorted(merge(a, a_posted), merge(b, b_posted), (x, y) => x.rank() < y.rank())
}

pub proof fn merging_again_changes_nothing(events: [Event]) {
  claim if is_merged(events) { merge(events, []) == events }

  if is_merged(events) {
    same_members_sorted(merge(events, []), events, (x, y) => x.rank() < y.rank())
  }
}

// The event that holds in each millisecond, which is the last in rank. The others change nothing.
fn holders(events: [Event]) -> List<Event> {
  proved require is_merged(events)
  claim every event in result { events.has(event) }
  claim result.strictly_sorted((a, b) => a.at_ms < b.at_ms)
  claim every event in events {
    any holder in result { holder.at_ms == event.at_ms }
  }

  claim every holder in result {
    every event in events {
      if event.at_ms == holder.at_ms { outranks(holder, event) }
    }
  }

  var holding = List<Event>()
  for i, event in events {
    invariant every earlier in events[..i] {
      events.get(i)?.at_ms == earlier.at_ms or holding.any(holder => holder.at_ms == earlier.at_ms)
    }

    invariant every holder in holding {
      every other in events {
        if other.at_ms == holder.at_ms { other.rank() <= holder.rank() }
      }
    }

    if events.get(i + 1)?.at_ms != event.at_ms { holding.push(event) }
  }

  prove every a in holding {
    every b in events {
      if b.rank() <= a.rank() and a.at_ms == b.at_ms { outranks(a, b) }
    }
  } by {
    if a.screen is some(lower) and b.screen is some(upper) { strip.progress_is_exact(upper, lower) }
  }

  holding
}

// A hidden event wins a tie, or else one with a screen, or else the one further down the artwork.
spec fn outranks(a: Event, b: Event) -> Bool {
  if a.is_hidden != b.is_hidden { return a.is_hidden }
  upper = b.screen else return true
  lower = a.screen else return false
  lower.top * upper.width >= upper.top * lower.width
}

// An event that holds, and where the screen was.
pub data PlacedEvent { at_ms: EventTime, screen: Screen, is_hidden: Bool }

// The events that hold. One with no screen is placed where the one before it was. That isn't saved,
// since a late event may yet come between them. With none before it, it has nothing to close.
pub fn timeline(events: [Event]) -> List<PlacedEvent> {
  proved require is_merged(events)
  claim result.strictly_sorted((a, b) => a.at_ms < b.at_ms)
  claim every i in 0..result.size {
    any holder in holders(events) { is_placed_at(holder, result, i) }
  }

  claim every holder in holders(events) {
    if holder.screen is not none or (result.size > 0 and result[0].at_ms < holder.at_ms) {
      any placed in result { placed.at_ms == holder.at_ms }
    }
  }

  var placed = List<PlacedEvent>()
  for event in holders(events) {
    screen = event.screen else placed.last()?.screen else continue
    placed.push(PlacedEvent { at_ms: event.at_ms, screen, is_hidden: event.is_hidden })
  }

  placed
}

spec fn is_placed_at(event: Event, placed: [PlacedEvent], i: Int) -> Bool {
  require 0 <= i < placed.size

  has_its_screen = if event.screen is some(own) {
    placed[i].screen == own
  } else {
    i > 0 and placed[i].screen == placed[i - 1].screen
  }

  placed[i].at_ms == event.at_ms and placed[i].is_hidden == event.is_hidden and has_its_screen
}

// Whether a screen's top is far enough from `start`'s, on the artwork, to make a move. It doesn't
// go by their views, whose rounding would make a twitch a move on very narrow artwork.
fn has_moved(screen: Screen, start: Screen) -> Bool {
  claim result == not is_near(screen, start)

  distance = (screen.top * start.width - start.top * screen.width).abs()
  distance * moves_per_screen >= start.height * screen.width
}

// Whether the screen is still showing at `earlier`'s position, though its height may have changed.
fn PlacedEvent.is_at(self, earlier: PlacedEvent) -> Bool {
  not @is_hidden and @screen.top == earlier.screen.top and @screen.width == earlier.screen.width
}

// Whether the position that begins at event `first` is known to be no flick. One that's still on
// screen isn't until it's too long to be one. Otherwise the reader's next move could take back a
// read, and with it their finish.
fn is_no_flick(events: [PlacedEvent], first: Size, strip_width: Pixels) -> Bool {
  require first < events.size
  proved require events.strictly_sorted((a, b) => a.at_ms < b.at_ms)
  proved require not events[first].is_hidden and not keeps_position(events, first)
  claim result == not is_fleeting(events, first, strip_width)

  start = events[first]
  for i in first + 1..events.size {
    invariant events[i - 1].is_at(start) and events[i - 1].at_ms - start.at_ms < 1_000
    invariant departure(events, i - 1) == departure(events, first)

    held_ms = events[i].at_ms - start.at_ms
    if held_ms >= rest_ms { return true }
    if not events[i].is_at(start) {
      view = start.screen.view(strip_width)
      moved_by = (events[i].screen.view(strip_width).top - view.top).abs()
      return moved_by * 1_000 <= flick_screens_per_second * (view.bottom - view.top) * held_ms
    }
  }

  false
}

// A time for which the screen kept its position and height, and how long after the last move it
// began.
data Stay { view: View, since_move_ms: Size, held_ms: Size }

// The screen is taken to stay where an event put it until the next one. Nothing is assumed about
// the positions in between, which is why a jump shows none of the panels that it passes. Flicks are
// left out.
fn stays(events: [PlacedEvent], strip_width: Pixels) -> List<Stay> {
  proved require events.strictly_sorted((a, b) => a.at_ms < b.at_ms)
  claim result.sum(stay => stay.awake_ms()) <= total_awake_ms(events)
  claim result.sum(stay => stay.awake_ms()) == total_looked_ms(events, strip_width)
  claim every stay in result { was_held(stay.view, events, strip_width) }

  claim every i in 0..events.size {
    if is_rest(events, i) {
      any stay in result {
        stay.view == events[i].screen.view(strip_width) and stay.awake_ms() >= 1_000
      }
    }
  }

  var last_move = events.first() else return []
  var found = List<Stay>(), since_move_ms = 0, held_ms = 0
  var is_new_position = true, counts = false
  for i in 1..events.size {
    invariant held_ms >= 0 and since_move_ms >= 0
    invariant last_move == attention_rules.last_move(events, i - 1)
    invariant last_move.at_ms <= events[i - 1].at_ms
    invariant i == events.size or (held_ms > 0) == is_still(events, i - 1)
    invariant i == events.size or is_new_position == not keeps_position(events, i - 1)
    invariant is_new_position or counts == not is_fleeting(events, i - 1, strip_width)
    invariant if held_ms > 0 {
      since_move_ms == settled_after_ms(events, i - 1)
        and since_move_ms + held_ms == events[i - 1].at_ms - last_move.at_ms
    }

    invariant found.sum(stay => stay.awake_ms()) + min(held_ms, max(30_000 - since_move_ms, 0))
      <= range_list(0, i - 1).sum(j => awake_ms(events, j))
    invariant i < events.size or held_ms == 0
    invariant range_list(0, i - 1).sum(j => looked_ms(events, j, strip_width))
      == found.sum(stay => stay.awake_ms())
        + if counts { min(held_ms, max(30_000 - since_move_ms, 0)) } else { 0 }
    invariant every j in 0..i - 1 {
      if is_rest(events, j) {
        (i < events.size
            and counts
            and held_ms >= 1_000
            and since_move_ms <= 29_000
            and events[j].screen == events[i - 1].screen)
          or any stay in found {
            stay.view == events[j].screen.view(strip_width) and stay.awake_ms() >= 1_000
          }
      }
    }

    (event, next) = (events[i - 1], events[i])
    if event.is_hidden {
      last_move = next
      continue
    }

    if is_new_position { counts = is_no_flick(events, i - 1, strip_width) }
    if held_ms == 0 { since_move_ms = event.at_ms - last_move.at_ms }

    // A long silence may mean that the app was killed, but not if it's then closed without a move.
    silence_ms = next.at_ms - event.at_ms
    is_far = has_moved(next.screen, last_move.screen)
    has_gone = silence_ms >= gone_after_ms and (is_far or not next.is_hidden)
    if not has_gone { held_ms += silence_ms }
    if is_far or silence_ms >= gone_after_ms { last_move = next }

    is_new_position = has_gone or not next.is_at(event)
    if is_new_position or next.screen.height != event.screen.height or i == events.size - 1 {
      if counts {
        found.push(Stay { view: event.screen.view(strip_width), since_move_ms, held_ms })
      }

      held_ms = 0
    }
  }

  found
}

pub spec fn was_on_screen(view: View, events: [Event], strip_width: Pixels) -> Bool {
  any event in events {
    not event.is_hidden and event.screen is some(screen) and screen.view(strip_width) == view
  }
}

// The part of a stay that came before the screen was idle.
fn Stay.awake_ms(self) -> Size { min(@held_ms, max(idle_after_ms - @since_move_ms, 0)) }

pub type LookTime = Int where 0 < it <= idle_after_ms

// A view that the reader paid attention to, and for how long.
pub data Look { view: View, ms: LookTime }

// Leaves out flicks and idle time.
pub fn looks(events: [Event], strip_width: Pixels) -> List<Look> {
  proved require is_merged(events)
  claim result.sum(look => look.ms) <= total_awake_ms(timeline(events))
  claim result.sum(look => look.ms) == total_looked_ms(timeline(events), strip_width)
  claim every look in result { was_on_screen(look.view, events, strip_width) }
  claim every look in result { was_held(look.view, timeline(events), strip_width) }
  claim every i, event in timeline(events) {
    if is_rest(timeline(events), i) {
      any look in result {
        look.view == event.screen.view(strip_width) and look.ms >= 1_000
      }
    }
  }

  stays(timeline(events), strip_width)
    .filter(stay => stay.awake_ms() > 0)
    .map(stay => Look { view: stay.view, ms: stay.awake_ms() })
}
