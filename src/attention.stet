// Turns one reader's scrolling events into the views that they really looked at.
import ./attention_rules {
  awake_ms, departure, is_fleeting, is_near, is_rest, is_still, keeps_position, looked_ms,
  looked_so_far_ms, total_awake_ms, total_looked_ms, was_held,
}
import ./scrolling { Event, PlacedEvent, is_merged, timeline }
import ./strip { Pixels, Screen, View }

// A screen is idle this long after its last move.
pub const idle_after_ms = 30_000

// A move takes a screen's top at least its height over this number from where the last one did.
const moves_per_screen = 10

// After this long without an event, the reader has gone, though they may come back.
pub const gone_after_ms = 30 * 60_000

// A position is part of a flick if it's held for under `rest_ms` and left faster than this speed.
const flick_screens_per_second = 2
const rest_ms = 1_000

// Each of those numbers has to be listed here, so that changing it starts a recount.
pub const thresholds: List<Int> = [
  idle_after_ms,
  moves_per_screen,
  gone_after_ms,
  flick_screens_per_second,
  rest_ms,
]

pub type LookTime = Int where 0 < it <= idle_after_ms

// A view that the reader paid attention to, and for how long.
pub data Look { view: View, ms: LookTime }

// The screen is taken to stay where an event put it until the next one. Nothing is assumed about
// the positions in between, which is why a jump shows none of the panels that it passes. Flicks and
// idle time are left out.
pub fn looks(events: [Event], strip_width: Pixels) -> List<Look> {
  proved require is_merged(events)
  claim result.sum(look => look.ms) <= total_awake_ms(timeline(events))
  claim result.sum(look => look.ms) == total_looked_ms(timeline(events), strip_width)
  claim every look in result { was_on_screen(look.view, events, strip_width) }
  claim every look in result { was_held(look.view, timeline(events), strip_width) }
  claim every i, event in timeline(events) {
    if is_rest(timeline(events), i) {
      any look in result {
        look.view == event.screen.view(strip_width) and look.ms >= 1_000
      }
    }
  }

  placed = timeline(events)
  times = without_flicks(awake_times(placed), placed, strip_width)
  proof attention_rules.looked_so_far_within_bounds(placed, strip_width)
  join_repeats(times, placed, strip_width)
}

pub spec fn was_on_screen(view: View, events: [Event], strip_width: Pixels) -> Bool {
  any event in events {
    not event.is_hidden and event.screen is some(screen) and screen.view(strip_width) == view
  }
}

// For each event, how long its view showed before the screen was idle.
fn awake_times(events: [PlacedEvent]) -> List<Size> {
  proved require events.strictly_sorted((a, b) => a.at_ms < b.at_ms)
  claim result.size == events.size
  claim every i, ms in result { ms == awake_ms(events, i) }

  var last_move = events.first() else return []
  var times = List.filled(events.size, Size(0))
  for i in 1..events.size {
    invariant last_move == attention_rules.last_move(events, i - 1)

    (event, next) = (events[i - 1], events[i])
    silence_ms = next.at_ms - event.at_ms
    is_far = has_moved(next.screen, last_move.screen)

    // A long silence may mean that the app was killed, but not if it's then closed without a move.
    has_gone = silence_ms >= gone_after_ms and (is_far or not next.is_hidden)
    if not event.is_hidden and not has_gone {
      times[i - 1] = min(silence_ms, max(last_move.at_ms + idle_after_ms - event.at_ms, 0))
    }

    if is_far or event.is_hidden or silence_ms >= gone_after_ms { last_move = next }
  }

  times
}

// Whether a screen's top is far enough from `start`'s, on the artwork, to make a move. It doesn't
// go by their views, whose rounding would make a twitch a move on very narrow artwork.
fn has_moved(screen: Screen, start: Screen) -> Bool {
  claim result == not is_near(screen, start)

  distance = (screen.top * start.width - start.top * screen.width).abs()
  distance * moves_per_screen >= start.height * screen.width
}

// Takes the time away from each event whose position was a flick, or may yet be one.
fn without_flicks(
  take times: List<Size>,
  events: [PlacedEvent],
  strip_width: Pixels,
) -> List<Size> {
  proved require events.strictly_sorted((a, b) => a.at_ms < b.at_ms)
  proved require times.size == events.size and every i, ms in times { ms == awake_ms(events, i) }
  claim result.size == events.size
  claim every i, ms in result { ms == looked_ms(events, i, strip_width) }

  var keeps_time = false
  for i, event in events {
    invariant if keeps_position(events, i) { keeps_time == not is_fleeting(events, i, strip_width) }

    if event.is_hidden { continue }
    if is_new_position(events, i) { keeps_time = is_no_flick(events, i, strip_width) }
    if not keeps_time { times[i] = 0 }
  }

  times
}

// A position ends when the screen leaves it or is hidden, or when the reader has gone.
fn is_new_position(events: [PlacedEvent], i: Size) -> Bool {
  require i < events.size
  proved require events.strictly_sorted((a, b) => a.at_ms < b.at_ms)
  claim result == not keeps_position(events, i)

  earlier = events.get(i - 1) else return true
  earlier.is_hidden
    or not events[i].is_at(earlier)
    or events[i].at_ms - earlier.at_ms >= gone_after_ms
}

// Whether the position that begins at event `first` is known to be no flick. One that's still on
// screen isn't until it's too long to be one. Otherwise the reader's next move could take back a
// read, and with it their finish.
fn is_no_flick(events: [PlacedEvent], first: Size, strip_width: Pixels) -> Bool {
  require first < events.size
  proved require events.strictly_sorted((a, b) => a.at_ms < b.at_ms)
  proved require not events[first].is_hidden and not keeps_position(events, first)
  claim result == not is_fleeting(events, first, strip_width)

  start = events[first]
  for i in first + 1..events.size {
    invariant events[i - 1].is_at(start) and events[i - 1].at_ms - start.at_ms < 1_000
    invariant departure(events, i - 1) == departure(events, first)

    held_ms = events[i].at_ms - start.at_ms
    if held_ms >= rest_ms { return true }
    if not events[i].is_at(start) {
      view = start.screen.view(strip_width)
      moved_by = (events[i].screen.view(strip_width).top - view.top).abs()
      return moved_by * 1_000 <= flick_screens_per_second * (view.bottom - view.top) * held_ms
    }
  }

  false
}

// Makes one look of the events that repeat a position and a height. A look's shares are rounded, so
// otherwise they would depend on how often an app reports a still screen.
fn join_repeats(times: [Size], events: [PlacedEvent], strip_width: Pixels) -> List<Look> {
  proved require events.strictly_sorted((a, b) => a.at_ms < b.at_ms)
  proved require times.size == events.size
  proved require every i, ms in times { ms == looked_ms(events, i, strip_width) }
  claim result.sum(look => look.ms) == total_looked_ms(events, strip_width)
  claim every look in result { was_held(look.view, events, strip_width) }
  claim every i in 0..events.size { is_covered(result, events, i, strip_width) }

  var found = List<Look>(), ms = 0
  for i, event in events {
    invariant ms == 0
      or (ms > 0
        and i < events.size
        and was_held(events[i].screen.view(strip_width), events, strip_width))
    invariant ms
      == if is_still(events, i) { looked_so_far_ms(events, i - 1, strip_width) } else { 0 }
    invariant found.sum(look => look.ms) + ms
      == range_list(0, i).sum(j => looked_ms(events, j, strip_width))
    invariant every j in 0..i {
      is_covered(found, events, j, strip_width)
        or (is_still(events, i)
          and events[j].screen == events[i].screen
          and looked_so_far_ms(events, j, strip_width) <= ms)
    }

    ms += times[i]
    if is_repeated(events, i) { continue }

    // A repeat is never a move, so the joined time always fits in a look.
    prove ms <= idle_after_ms by {
      attention_rules.looked_so_far_within_bounds(events, strip_width)
    }

    if ms > 0 {
      found.push(Look { view: event.screen.view(strip_width), ms })
    }

    ms = 0
  }

  found
}

// Whether the next event only says that the screen is still as event `i` has it.
fn is_repeated(events: [PlacedEvent], i: Size) -> Bool {
  proved require events.strictly_sorted((a, b) => a.at_ms < b.at_ms)
  claim result == is_still(events, i + 1)

  next = events.get(i + 1) else return false
  next.screen.height == events[i].screen.height and not is_new_position(events, i + 1)
}

// Whether one of these looks has all the time that event `i`'s view has got so far.
spec fn is_covered(found: [Look], events: [PlacedEvent], i: Int, strip_width: Pixels) -> Bool {
  require 0 <= i < events.size

  ms = looked_so_far_ms(events, i, strip_width)
  ms <= 0 or any look in found {
    look.view == events[i].screen.view(strip_width) and look.ms >= ms
  }
}
