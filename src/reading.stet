// One reader's attention to each panel of an edition, over all of their sittings.
import server/store
import ./attention { Look, LookTime }
import ./attention_rules {
  is_fleeting, is_rest, lay_on_a_table, moves, total_awake_ms, total_shown_ms,
}
import ./lingering
import ./scrolling { Event, EventTime, PlacedEvent, timeline }
import ./strip { Depth, Panel, Strip }

// A panel has been read once enough of it has shown for this long in one visit.
const read_after_ms = 300

// Add 1 whenever a change to the code, other than to a threshold, gives any events another reading.
const revision = 3

// What tells today's rules from others. Data that was saved under others is recounted.
pub const rulebook: List<Int> =
  [revision, read_after_ms] + attention.thresholds + lingering.thresholds

// Each read after the first is a reread.
pub data Attention { view_ms: Size, reads: Size, has_lingered: Bool = false }

pub type Reading {
  pub readonly panels: List<Attention>,
  pub readonly active_ms: Size,
  pub readonly last_event_ms: EventTime,
}
  claim @panels.sum(panel => panel.view_ms) == @active_ms
  claim every panel in @panels { panel.reads > 0 or not panel.has_lingered }

pub Reading is store.Row

pub fn Reading.new(events: [Event], strip: Strip) -> Reading {
  require not events.is_empty()
  proved require scrolling.is_merged(events)
  claim result.panels.size == strip.panels.size

  // A panel that no event had on screen gets no time and isn't read, wherever the reader went next.
  claim every i in 0..strip.panels.size {
    if was_never_on_screen(strip.panels[i], events, strip) {
      result.panels[i].reads == 0 and result.panels[i].view_ms == 0
    }
  }

  // Nor does one that only showed in flicks, or at a position that's still showing and may yet be
  // one, whatever the screen's height did meanwhile.
  claim every i in 0..strip.panels.size {
    if was_only_fleeting(strip.panels[i], timeline(events), strip) {
      result.panels[i].reads == 0 and result.panels[i].view_ms == 0
    }
  }

  // Nor is one read because its edge showed, before a jump or after it.
  claim every i in 0..strip.panels.size {
    if was_only_a_sliver(strip.panels[i], events, strip) { result.panels[i].reads == 0 }
  }

  // A panel that they rested on for a second is read, unless the screen was idle by then.
  claim every i in 0..strip.panels.size {
    if was_rested_on(strip.panels[i], timeline(events), strip) {
      result.panels[i].reads > 0 and result.active_ms >= 1_000
    }
  }

  // Nobody lingers on the last panel, or until they've read five.
  claim every i, panel in result.panels {
    if panel.has_lingered {
      i < strip.panels.size - 1 and result.panels.count(it => it.reads > 0) >= 5
    }
  }

  // No moment counts twice, or while the app is hidden.
  claim result.active_ms <= events[events.size - 1].at_ms - events[0].at_ms
  claim result.active_ms <= total_shown_ms(timeline(events))

  // Only the 30 seconds after a move count, so that's all that a phone on the table gets.
  claim result.active_ms <= total_awake_ms(timeline(events))
  claim result.active_ms <= 30_000 * moves(timeline(events))
  claim if lay_on_a_table(timeline(events)) { result.active_ms <= 30_000 }

  claim every event in events { event.at_ms <= result.last_event_ms }
  claim any event in events { event.at_ms == result.last_event_ms }

  proof attention_rules.shown_within_span(events)
  proof attention_rules.awake_within_moves(timeline(events))
  looks = attention.looks(events, strip.width)
  prove every panel in strip.panels {
    every look in looks {
      if look.view.shows(panel) {
        not was_never_on_screen(panel, events, strip)
          and not was_only_fleeting(panel, timeline(events), strip)
      }
    }
  }

  times = view_times(looks, strip.panels)
  reads = strip.panels.map(panel => count_reads(looks, panel))
  lingered = lingering.find(strip, times, reads)
  Reading {
    panels: List.filled_by(times.size, i => {
      Attention { view_ms: times[i], reads: reads[i], has_lingered: lingered[i] }
    }),
    active_ms: looks.sum(look => active_ms(look, strip.panels)),
    last_event_ms: events[events.size - 1].at_ms,
  }
}

// The number of the furthest panel that was read, counting from 1, or 0 if none was.
pub fn Reading.furthest(self) -> Size {
  claim result <= @panels.size
  claim result == 0 or @panels[result - 1].reads > 0
  claim every i in result..@panels.size { @panels[i].reads == 0 }

  if @panels.find_last_where(panel => panel.reads > 0) is some(i) { i + 1 } else { 0 }
}

pub fn Reading.is_finished(self) -> Bool { @panels.last() is some(panel) and panel.reads > 0 }

spec fn was_never_on_screen(panel: Panel, events: [Event], strip: Strip) -> Bool {
  every event in events {
    event.is_hidden or (event.screen is some(screen) and not screen.overlaps(panel, strip.width))
  }
}

spec fn was_only_fleeting(panel: Panel, events: [PlacedEvent], strip: Strip) -> Bool {
  every i, event in events {
    event.is_hidden
      or not event.screen.overlaps(panel, strip.width)
      or is_fleeting(events, i, strip.width)
  }
}

spec fn was_only_a_sliver(panel: Panel, events: [Event], strip: Strip) -> Bool {
  every event in events {
    event.is_hidden
      or (event.screen is some(screen) and screen.view(strip.width).shows_only_a_sliver_of(panel))
  }
}

spec fn was_rested_on(panel: Panel, events: [PlacedEvent], strip: Strip) -> Bool {
  any i, event in events {
    is_rest(events, i) and event.screen.view(strip.width).shows_enough_of(panel)
  }
}

// A look at a gutter, or at the comments below the strip, isn't reading.
fn active_ms(look: Look, panels: [Panel]) -> Size {
  if panels.any(panel => look.view.shows(panel)) { look.ms } else { 0 }
}

// Shares each look among the panels that it shows, by how much of the screen each one takes.
fn view_times(looks: [Look], panels: [Panel]) -> List<Size> {
  claim result.size == panels.size
  claim result.sum() == looks.sum(look => active_ms(look, panels))
  claim every i in 0..panels.size {
    if result[i] > 0 {
      any look in looks { look.view.shows(panels[i]) }
    }
  }

  var times = List.filled(panels.size, Size(0))
  for look in looks {
    heights = panels.map(panel => look.view.visible_height(panel))
    if heights.sum() == 0 { continue }
    for i, ms in share(look.ms, heights) { times[i] += ms }
  }

  times
}

// What's left over from rounding one share is carried to the next, so no millisecond is lost.
fn share(ms: LookTime, heights: [Depth]) -> List<Size> {
  require heights.sum() > 0
  claim result.size == heights.size and result.sum() == ms

  // Each share is less than a millisecond from its exact proportion.
  claim every i in 0..heights.size {
    (result[i] * heights.sum() - ms * heights[i]).abs() < heights.sum()
  }

  whole = heights.sum()
  var shares = List<Size>(), carry = 0
  for done, height in heights {
    invariant 0 <= carry < whole and shares.sum() * whole + carry == ms * heights[..done].sum()

    due = ms * height + carry
    shares.push(due / whole)
    carry = due % whole
  }

  shares
}

// A visit to a panel lasts until the reader looks at a view without it. So neither nudging the
// screen nor resuming in the same place is a reread.
fn count_reads(looks: [Look], panel: Panel) -> Size {
  claim if result > 0 {
    any look in looks { look.view.shows_enough_of(panel) }
  }

  claim if looks.any(look => is_enough_alone(look, panel)) { result > 0 }

  var reads = 0, visit_ms = 0
  for done, look in looks {
    invariant reads > 0 or visit_ms < read_after_ms
    invariant reads > 0 or every earlier in looks[..done] { not is_enough_alone(earlier, panel) }

    if look.view.shows_enough_of(panel) {
      if visit_ms < read_after_ms <= visit_ms + look.ms { reads += 1 }
      visit_ms += look.ms
    } else if not look.view.shows(panel) {
      visit_ms = 0
    }
  }

  reads
}

spec fn is_enough_alone(look: Look, panel: Panel) -> Bool {
  look.view.shows_enough_of(panel) and look.ms >= read_after_ms
}
