// Turns one reader's scrolling events into the views that they really looked at.
import ./attention_rules {
  awake_ms, departure, is_fleeting, is_near, is_rest, is_still, keeps_position, looked_ms,
  settled_after_ms, total_awake_ms, total_looked_ms, was_held,
}
import ./scrolling { Event, PlacedEvent, is_merged, timeline }
import ./strip { Pixels, Screen, View }

// A screen is idle this long after its last move.
pub const idle_after_ms = 30_000

// A move takes a screen's top at least its height over this number from where the last one did.
const moves_per_screen = 10

// After this long without an event, the reader has gone, though they may come back.
pub const gone_after_ms = 30 * 60_000

// A position is part of a flick if it's held for under `rest_ms` and left faster than this speed.
const flick_screens_per_second = 2
const rest_ms = 1_000

// Each of those numbers has to be listed here, so that changing it starts a recount.
pub const thresholds: List<Int> = [
  idle_after_ms,
  moves_per_screen,
  gone_after_ms,
  flick_screens_per_second,
  rest_ms,
]

// Whether a screen's top is far enough from `start`'s, on the artwork, to make a move. It doesn't
// go by their views, whose rounding would make a twitch a move on very narrow artwork.
fn has_moved(screen: Screen, start: Screen) -> Bool {
  claim result == not is_near(screen, start)

  distance = (screen.top * start.width - start.top * screen.width).abs()
  distance * moves_per_screen >= start.height * screen.width
}

// Whether the position that begins at event `first` is known to be no flick. One that's still on
// screen isn't until it's too long to be one. Otherwise the reader's next move could take back a
// read, and with it their finish.
fn is_no_flick(events: [PlacedEvent], first: Size, strip_width: Pixels) -> Bool {
  require first < events.size
  proved require events.strictly_sorted((a, b) => a.at_ms < b.at_ms)
  proved require not events[first].is_hidden and not keeps_position(events, first)
  claim result == not is_fleeting(events, first, strip_width)

  start = events[first]
  for i in first + 1..events.size {
    invariant events[i - 1].is_at(start) and events[i - 1].at_ms - start.at_ms < 1_000
    invariant departure(events, i - 1) == departure(events, first)

    held_ms = events[i].at_ms - start.at_ms
    if held_ms >= rest_ms { return true }
    if not events[i].is_at(start) {
      view = start.screen.view(strip_width)
      moved_by = (events[i].screen.view(strip_width).top - view.top).abs()
      return moved_by * 1_000 <= flick_screens_per_second * (view.bottom - view.top) * held_ms
    }
  }

  false
}

// A time for which the screen kept its position and height, and how long after the last move it
// began.
data Stay { view: View, since_move_ms: Size, held_ms: Size }

// The screen is taken to stay where an event put it until the next one. Nothing is assumed about
// the positions in between, which is why a jump shows none of the panels that it passes. Flicks are
// left out.
fn stays(events: [PlacedEvent], strip_width: Pixels) -> List<Stay> {
  proved require events.strictly_sorted((a, b) => a.at_ms < b.at_ms)
  claim result.sum(stay => stay.awake_ms()) <= total_awake_ms(events)
  claim result.sum(stay => stay.awake_ms()) == total_looked_ms(events, strip_width)
  claim every stay in result { was_held(stay.view, events, strip_width) }

  claim every i in 0..events.size {
    if is_rest(events, i) {
      any stay in result {
        stay.view == events[i].screen.view(strip_width) and stay.awake_ms() >= 1_000
      }
    }
  }

  var last_move = events.first() else return []
  var found = List<Stay>(), since_move_ms = 0, held_ms = 0
  var is_new_position = true, counts = false
  for i in 1..events.size {
    invariant held_ms >= 0 and since_move_ms >= 0
    invariant last_move == attention_rules.last_move(events, i - 1)
    invariant last_move.at_ms <= events[i - 1].at_ms
    invariant i == events.size or (held_ms > 0) == is_still(events, i - 1)
    invariant i == events.size or is_new_position == not keeps_position(events, i - 1)
    invariant is_new_position or counts == not is_fleeting(events, i - 1, strip_width)
    invariant if held_ms > 0 {
      since_move_ms == settled_after_ms(events, i - 1)
        and since_move_ms + held_ms == events[i - 1].at_ms - last_move.at_ms
    }

    invariant found.sum(stay => stay.awake_ms()) + min(held_ms, max(30_000 - since_move_ms, 0))
      <= range_list(0, i - 1).sum(j => awake_ms(events, j))
    invariant i < events.size or held_ms == 0
    invariant range_list(0, i - 1).sum(j => looked_ms(events, j, strip_width))
      == found.sum(stay => stay.awake_ms())
        + if counts { min(held_ms, max(30_000 - since_move_ms, 0)) } else { 0 }
    invariant every j in 0..i - 1 {
      if is_rest(events, j) {
        (i < events.size
            and counts
            and held_ms >= 1_000
            and since_move_ms <= 29_000
            and events[j].screen == events[i - 1].screen)
          or any stay in found {
            stay.view == events[j].screen.view(strip_width) and stay.awake_ms() >= 1_000
          }
      }
    }

    (event, next) = (events[i - 1], events[i])
    if event.is_hidden {
      last_move = next
      continue
    }

    if is_new_position { counts = is_no_flick(events, i - 1, strip_width) }
    if held_ms == 0 { since_move_ms = event.at_ms - last_move.at_ms }

    // A long silence may mean that the app was killed, but not if it's then closed without a move.
    silence_ms = next.at_ms - event.at_ms
    is_far = has_moved(next.screen, last_move.screen)
    has_gone = silence_ms >= gone_after_ms and (is_far or not next.is_hidden)
    if not has_gone { held_ms += silence_ms }
    if is_far or silence_ms >= gone_after_ms { last_move = next }

    is_new_position = has_gone or not next.is_at(event)
    if is_new_position or next.screen.height != event.screen.height or i == events.size - 1 {
      if counts {
        found.push(Stay { view: event.screen.view(strip_width), since_move_ms, held_ms })
      }

      held_ms = 0
    }
  }

  found
}

pub spec fn was_on_screen(view: View, events: [Event], strip_width: Pixels) -> Bool {
  any event in events {
    not event.is_hidden and event.screen is some(screen) and screen.view(strip_width) == view
  }
}

// The part of a stay that came before the screen was idle.
fn Stay.awake_ms(self) -> Size { min(@held_ms, max(idle_after_ms - @since_move_ms, 0)) }

pub type LookTime = Int where 0 < it <= idle_after_ms

// A view that the reader paid attention to, and for how long.
pub data Look { view: View, ms: LookTime }

// Leaves out flicks and idle time.
pub fn looks(events: [Event], strip_width: Pixels) -> List<Look> {
  proved require is_merged(events)
  claim result.sum(look => look.ms) <= total_awake_ms(timeline(events))
  claim result.sum(look => look.ms) == total_looked_ms(timeline(events), strip_width)
  claim every look in result { was_on_screen(look.view, events, strip_width) }
  claim every look in result { was_held(look.view, timeline(events), strip_width) }
  claim every i, event in timeline(events) {
    if is_rest(timeline(events), i) {
      any look in result {
        look.view == event.screen.view(strip_width) and look.ms >= 1_000
      }
    }
  }

  stays(timeline(events), strip_width)
    .filter(stay => stay.awake_ms() > 0)
    .map(stay => Look { view: stay.view, ms: stay.awake_ms() })
}
