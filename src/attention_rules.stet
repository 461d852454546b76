// What does and doesn't pass for attention, in the terms that claims use. These all take a reader's
// timeline, and spell out README.md's numbers, so that a slip in a constant can't change them too.
import ./scrolling { Event }
import ./strip { Pixels, View }

// The time from event `i` to the next, unless the app was hidden or the reader had gone. A screen
// that's closed where it stood was there all along.
pub spec fn shown_ms(events: [Event], i: Int) -> Int {
  event = events.get(i) else return 0
  next = events.get(i + 1) else return 0
  ms = next.at_ms - event.at_ms
  was_there = ms < 1_800_000 or (next.is_hidden and next.screen == event.screen)
  if was_there and not event.is_hidden { ms } else { 0 }
}

// Whether event `i` only says that the screen is still where it was.
pub spec fn is_still(events: [Event], i: Int) -> Bool {
  0 < i < events.size
    and shown_ms(events, i - 1) > 0
    and not events[i].is_hidden
    and events[i].screen == events[i - 1].screen
}

// Whether event `i` brought a view that was left within a second, at over two screens a second.
pub spec fn is_flicked_past(events: [Event], i: Int, strip_width: Pixels) -> Bool {
  if not (0 <= i < events.size - 1) { return false }
  (view, next) = (events[i].screen.view(strip_width), events[i + 1].screen.view(strip_width))
  ms = events[i + 1].at_ms - events[i].at_ms
  not is_still(events, i)
    and ms < 1_000
    and (next.top - view.top).abs() * 1_000 > 2 * (view.bottom - view.top) * ms
}

pub spec fn total_shown_ms(events: [Event]) -> Int {
  range_list(0, events.size).sum(i => shown_ms(events, i))
}

// How many times the screen moved, or was opened, hidden or come back to.
pub spec fn fresh_views(events: [Event]) -> Int {
  range_list(0, events.size).count(i => not is_still(events, i))
}

// Whether a view was ever on screen, other than in a flick.
pub spec fn was_held(view: View, events: [Event], strip_width: Pixels) -> Bool {
  any i, event in events {
    not event.is_hidden
      and event.screen.view(strip_width) == view
      and not is_flicked_past(events, i, strip_width)
  }
}

pub proof fn shown_within_span(events: [Event]) {
  require events.size > 0 and events.strictly_sorted((a, b) => a.at_ms < b.at_ms)
  claim total_shown_ms(events) <= events[events.size - 1].at_ms - events[0].at_ms

  prove every n in 0..events.size {
    range_list(0, n).sum(i => shown_ms(events, i)) <= events[n].at_ms - events[0].at_ms
  }
}
