// What does and doesn't pass for attention, in the terms that claims use. These all take a reader's
// timeline, and spell out README.md's numbers, so that a slip in a constant can't change them too.
import ./scrolling { Event, PlacedEvent, timeline }
import ./strip { Pixels, Screen, View }

// Whether the top of `screen` is less than a tenth of `start`'s height from its top. On the artwork
// each length is over its own screen's width, so this multiplies through by both widths.
pub spec fn is_near(screen: Screen, start: Screen) -> Bool {
  (top, start_top) = (screen.top * start.width, start.top * screen.width)
  tenfold_limit = start.height * screen.width
  10 * start_top - tenfold_limit < 10 * top < 10 * start_top + tenfold_limit
}

// Whether event `i` opened the episode, or came back to it.
pub spec fn is_return(events: [PlacedEvent], i: Int) -> Bool {
  not (0 < i < events.size)
    or events[i - 1].is_hidden
    or events[i].at_ms - events[i - 1].at_ms >= 1_800_000
}

// The last move as of event `i`, which may be that event itself.
pub spec fn last_move(events: [PlacedEvent], i: Int) -> PlacedEvent {
  require 0 <= i < events.size

  if is_return(events, i) { return events[i] }
  earlier = last_move(events, i - 1)
  if is_near(events[i].screen, earlier.screen) { earlier } else { events[i] }
}

pub spec fn is_move(events: [PlacedEvent], i: Int) -> Bool {
  0 <= i < events.size
    and not events[i].is_hidden
    and (is_return(events, i) or not is_near(events[i].screen, last_move(events, i - 1).screen))
}

// The time from event `i` to the next, unless the app was hidden or the reader had gone. A screen
// that's closed near its last move was there all along.
pub spec fn shown_ms(events: [PlacedEvent], i: Int) -> Int {
  event = events.get(i) else return 0
  next = events.get(i + 1) else return 0
  ms = next.at_ms - event.at_ms
  was_there =
    ms < 1_800_000 or (next.is_hidden and is_near(next.screen, last_move(events, i).screen))
  if was_there and not event.is_hidden { ms } else { 0 }
}

// How long the screen has at event `i` until it's idle.
spec fn time_left_ms(events: [PlacedEvent], i: Int) -> Int {
  require 0 <= i < events.size

  if events[i].is_hidden { return 0 }
  max(last_move(events, i).at_ms + 30_000 - events[i].at_ms, 0)
}

// How much of the time that event `i` was shown is within 30 seconds of the last move.
pub spec fn awake_ms(events: [PlacedEvent], i: Int) -> Int {
  if not (0 <= i < events.size) { return 0 }
  min(shown_ms(events, i), time_left_ms(events, i))
}

// Whether event `i` keeps the position of the one before it, at any height.
pub spec fn keeps_position(events: [PlacedEvent], i: Int) -> Bool {
  0 < i < events.size
    and shown_ms(events, i - 1) > 0
    and not events[i].is_hidden
    and events[i].screen.top == events[i - 1].screen.top
    and events[i].screen.width == events[i - 1].screen.width
}

// Whether event `i` only says that the screen is still as it was.
pub spec fn is_still(events: [PlacedEvent], i: Int) -> Bool {
  keeps_position(events, i) and events[i].screen.height == events[i - 1].screen.height
}

// How long after the last move the screen came to be as event `i` has it.
spec fn settled_after_ms(events: [PlacedEvent], i: Int) -> Int {
  require 0 <= i < events.size

  if is_still(events, i) { return settled_after_ms(events, i - 1) }
  events[i].at_ms - last_move(events, i).at_ms
}

// Whether event `i` was shown for a second, on a screen that had at least that long until it idled.
pub spec fn is_rest(events: [PlacedEvent], i: Int) -> Bool {
  0 <= i < events.size and shown_ms(events, i) >= 1_000 and settled_after_ms(events, i) <= 29_000
}

// The event that brought the screen to event `i`'s position.
spec fn arrival(events: [PlacedEvent], i: Int) -> PlacedEvent {
  require 0 <= i < events.size
  claim any j in 0..=i { events[j] == result }

  if keeps_position(events, i) { arrival(events, i - 1) } else { events[i] }
}

// The event that ended that position, unless it's still on screen.
pub spec fn departure(events: [PlacedEvent], i: Int) -> PlacedEvent? {
  require 0 <= i < events.size
  claim if result is some(next) {
    any j in i + 1..events.size { events[j] == next }
  }

  if keeps_position(events, i + 1) { departure(events, i + 1) } else { events.get(i + 1) }
}

// Whether event `i`'s position was held for under a second in all, and left at over two screens a
// second, by its first height.
spec fn is_flicked_past(events: [PlacedEvent], i: Int, strip_width: Pixels) -> Bool {
  if not (0 <= i < events.size) { return false }
  first = arrival(events, i)
  next = departure(events, i) else return false
  view = first.screen.view(strip_width)
  distance = (next.screen.view(strip_width).top - view.top).abs()
  ms = next.at_ms - first.at_ms
  ms < 1_000 and distance * 1_000 > 2 * (view.bottom - view.top) * ms
}

// Whether it was flicked past, or is still on screen and hasn't lasted a second.
pub spec fn is_fleeting(events: [PlacedEvent], i: Int, strip_width: Pixels) -> Bool {
  if not (0 <= i < events.size) { return false }
  so_far_ms = events[events.size - 1].at_ms - arrival(events, i).at_ms
  is_flicked_past(events, i, strip_width) or (departure(events, i) is none and so_far_ms < 1_000)
}

// The time that event `i`'s view gets.
pub spec fn looked_ms(events: [PlacedEvent], i: Int, strip_width: Pixels) -> Int {
  if is_fleeting(events, i, strip_width) { 0 } else { awake_ms(events, i) }
}

// That time, along with what the same view got from the events that event `i` repeats.
pub spec fn looked_so_far_ms(events: [PlacedEvent], i: Int, strip_width: Pixels) -> Int {
  earlier_ms = if is_still(events, i) { looked_so_far_ms(events, i - 1, strip_width) } else { 0 }
  earlier_ms + looked_ms(events, i, strip_width)
}

pub spec fn total_looked_ms(events: [PlacedEvent], strip_width: Pixels) -> Int {
  range_list(0, events.size).sum(i => looked_ms(events, i, strip_width))
}

pub spec fn total_shown_ms(events: [PlacedEvent]) -> Int {
  range_list(0, events.size).sum(i => shown_ms(events, i))
}

pub spec fn total_awake_ms(events: [PlacedEvent]) -> Int {
  range_list(0, events.size).sum(i => awake_ms(events, i))
}

pub spec fn moves(events: [PlacedEvent]) -> Int {
  range_list(0, events.size).count(i => is_move(events, i))
}

// Whether the screen was opened once, and then only twitched or changed its size.
pub spec fn lay_on_a_table(events: [PlacedEvent]) -> Bool {
  every i in 1..events.size {
    events[i].is_hidden
      or (not is_return(events, i) and is_near(events[i].screen, events[0].screen))
  }
}

// Whether a view was ever on screen, other than in what was or may yet be a flick.
pub spec fn was_held(view: View, events: [PlacedEvent], strip_width: Pixels) -> Bool {
  any i, event in events {
    not event.is_hidden
      and event.screen.view(strip_width) == view
      and not is_fleeting(events, i, strip_width)
  }
}

pub proof fn shown_within_span(merged: [Event]) {
  require merged.size > 0 and scrolling.is_merged(merged)
  claim total_shown_ms(timeline(merged)) <= merged[merged.size - 1].at_ms - merged[0].at_ms

  events = timeline(merged)
  prove every event in events {
    merged[0].at_ms <= event.at_ms <= merged[merged.size - 1].at_ms
  }

  prove every n in 0..events.size {
    range_list(0, n).sum(i => shown_ms(events, i)) <= events[n].at_ms - events[0].at_ms
  }
}

// A screen that stays as it is gets 30 seconds at most, and at least one if it rests for that long.
pub proof fn looked_so_far_within_bounds(events: [PlacedEvent], strip_width: Pixels) {
  require events.strictly_sorted((a, b) => a.at_ms < b.at_ms)
  claim every i in 0..events.size { looked_so_far_ms(events, i, strip_width) <= 30_000 }
  claim every i in 0..events.size {
    if is_rest(events, i) { looked_so_far_ms(events, i, strip_width) >= 1_000 }
  }

  prove every i in 0..events.size {
    0 <= settled_after_ms(events, i) <= events[i].at_ms - last_move(events, i).at_ms
  }

  prove every i in 0..events.size {
    if is_still(events, i) {
      last_move(events, i) == last_move(events, i - 1)
        and is_fleeting(events, i, strip_width) == is_fleeting(events, i - 1, strip_width)
    }
  }

  prove every i in 0..events.size {
    if not events[i].is_hidden and not is_fleeting(events, i, strip_width) {
      looked_so_far_ms(events, i, strip_width) + min(settled_after_ms(events, i), 30_000)
        == min(events[i].at_ms + shown_ms(events, i) - last_move(events, i).at_ms, 30_000)
    } else {
      looked_so_far_ms(events, i, strip_width) == 0
    }
  }
}

// From one move to the next, a screen gets 30 seconds at most.
pub proof fn awake_within_moves(events: [PlacedEvent]) {
  require events.strictly_sorted((a, b) => a.at_ms < b.at_ms)
  claim total_awake_ms(events) <= total_shown_ms(events)
  claim total_awake_ms(events) <= 30_000 * moves(events)
  claim if lay_on_a_table(events) { moves(events) <= 1 }

  prove every n in 0..events.size {
    range_list(0, n).sum(i => awake_ms(events, i)) + time_left_ms(events, n)
      <= 30_000 * range_list(0, n + 1).count(i => is_move(events, i))
  }

  prove if lay_on_a_table(events) {
    every n in 0..events.size {
      (events[n].is_hidden or last_move(events, n) == events[0])
        and range_list(0, n + 1).count(i => is_move(events, i)) <= 1
    }
  }
}
