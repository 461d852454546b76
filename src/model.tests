// A slow, plain version of the report, written from README.md and NOTES.md. It checks the real
// code, so it mustn't call any of it.
import ./report { DropOff, PanelReport, Report }
import ./scrolling { Event }
import ./slumps { Slump }
import ./standing_out { Run }
import ./strip { Panel, Screen, Strip }

const gone_ms = 1_800_000

fn beats(a: Event, b: Event) -> Bool {
  if a.is_hidden != b.is_hidden { return a.is_hidden }
  x = a.screen else return false
  y = b.screen else return true
  (x.top * y.width, x.width, x.height) > (y.top * x.width, y.width, y.height)
}

// An event that holds, with its own screen or else the latest before it.
data Holder { at_ms: Int, screen: Screen, is_hidden: Bool }

fn timeline(events: [Event]) -> List<Holder> {
  var holding = Map<Int, Event>()
  for event in events {
    if holding.get(event.at_ms) is some(other) and beats(other, event) { continue }
    holding[event.at_ms] = event
  }

  // A first event with no size is like any hidden first event, such as one on this screen.
  var screen = Screen { top: 1234, width: 567, height: 890 }, found = List<Holder>()
  for event in holding.values().sorted_by(it => it.at_ms) {
    screen = event.screen else screen
    found.push(Holder { at_ms: event.at_ms, screen, is_hidden: event.is_hidden })
  }

  found
}

// Whether `event` is a tenth of `start`'s screen or more from it. The artwork's width cancels out.
fn is_far(event: Holder, start: Holder) -> Bool {
  (a, b) = (start.screen, event.screen)
  max(a.top * b.width, b.top * a.width) - min(a.top * b.width, b.top * a.width)
    >= (a.height * b.width).ceil_div(10)
}

// The last move, up to and including the last of these events.
fn last_move(events: [Holder]) -> Holder {
  var found = events[0]
  for i in 1..events.size {
    is_back = events[i - 1].is_hidden or events[i].at_ms - events[i - 1].at_ms >= gone_ms
    if is_back or is_far(events[i], found) { found = events[i] }
  }

  found
}

// The rows of the artwork that were on screen, and the time that they get.
data Look { top: Int, bottom: Int, ms: Int }

fn looks(arrived: [Event], strip: Strip) -> List<Look> {
  events = timeline(arrived)
  var found = List<Look>(), first = 0
  while first < events.size {
    var last = first
    while events.get(last + 1) is some(next) and is_same_position(events[last], next) { last += 1 }
    position = events[first..=last]
    first = last + 1
    start = position[0]
    if start.is_hidden { continue }

    moved = last_move(events[..=last])
    top = scaled(start, 0, strip)
    height = scaled(start, start.screen.height, strip) - top
    var ms = events[last].at_ms - start.at_ms
    if events.get(last + 1) is some(next) {
      if next.at_ms - events[last].at_ms < gone_ms or (next.is_hidden and not is_far(next, moved)) {
        ms = next.at_ms - start.at_ms
        if ms < 1000 and (scaled(next, 0, strip) - top).abs() * 500 > height * ms { ms = 0 }
      }
    } else if ms < 1000 {
      ms = 0
    }

    end_ms = min(start.at_ms + ms, moved.at_ms + 30_000)
    views = position.chunks_by(event => event.screen.height).map(repeats => repeats[0])
    for i, view in views {
      view_ms = min(views.get(i + 1)?.at_ms else end_ms, end_ms) - view.at_ms
      bottom = scaled(view, view.screen.height, strip)
      if view_ms > 0 { found.push(Look { top, bottom, ms: view_ms }) }
    }
  }

  found
}

fn is_same_position(a: Holder, b: Holder) -> Bool {
  not a.is_hidden
    and not b.is_hidden
    and (a.screen.top, a.screen.width) == (b.screen.top, b.screen.width)
    and b.at_ms - a.at_ms < gone_ms
}

// The row of the artwork that's `y` below the top of an event's screen.
fn scaled(event: Holder, y: Int, strip: Strip) -> Int {
  ((event.screen.top + y) * strip.width).floor_div(event.screen.width)
}

fn Look.rows_of(self, panel: Panel) -> Int {
  @bottom.clamp(panel.top, panel.bottom) - @top.clamp(panel.top, panel.bottom)
}

// The time that goes to the first `count` panels together.
fn Look.ms_for_first(self, count: Int, panels: [Panel]) -> Int {
  rows = panels.map(panel => @rows_of(panel))
  if rows.sum() == 0 { 0 } else { @ms * rows[..count].sum() / rows.sum() }
}

fn Look.is_readable(self, panel: Panel) -> Bool {
  2 * @rows_of(panel) >= panel.bottom - panel.top or 2 * @rows_of(panel) >= @bottom - @top
}

fn reads(looked: [Look], panel: Panel) -> Int {
  visits = looked.split_where(look => look.rows_of(panel) == 0)
  visits.count(visit => visit.filter(look => look.is_readable(panel)).sum(look => look.ms) >= 300)
}

fn length(strip: Strip, i: Int) -> Int {
  panel = strip.panels[i]
  neighbors = [i - 1, i + 1].filter_map(at => strip.panels.get(at))
  gutters = neighbors.map(other => max(other.top, panel.top) - min(other.bottom, panel.bottom))
  panel.bottom - panel.top + gutters.sum(gutter => min(gutter / 2, strip.width))
}

// A pace is at least twice the median if it's at least twice that of over half of the panels read.
fn lingers(strip: Strip, times: [Int], read: [Int], i: Int) -> Bool {
  others = List.filled_by(read.size, at => at).filter(at => read[at] > 0)
  quick = others.count(at => times[i] * length(strip, at) >= 2 * times[at] * length(strip, i))
  read[i] > 0 and i + 1 != read.size and others.size >= 5 and 2 * quick > others.size
}

fn lingered_on(panels: [PanelReport]) -> List<Run> {
  stretches = panels.split_where(panel => panel.lingerers < max(panel.reach.ceil_div(3), 2))
  stretches.filter_map(it => Run { from: (try it.first()).panel, to: (try it.last()).panel })
}

fn slumps_in(panels: [PanelReport]) -> List<Slump> {
  var runs = List<Slump>(), taken = List<Slump>()
  for from in 1..=panels.size {
    for to in from..=min(from + 4, panels.size) {
      runs.push(Slump { from, to, left: panels[from - 1..to].sum(panel => panel.left_after) })
    }
  }

  for run in runs.sorted_by(it => (-it.left, it.to - it.from, it.from)) {
    if taken.all(other => max(run.from, other.from) > min(run.to, other.to)) { taken.push(run) }
  }

  taken.first_items(3).filter(run => run.left > 0)
}

data Reader { looks: List<Look>, reads: List<Int>, times: List<Int>, furthest: Int, has_left: Bool }

// The report at `now_ms`, given each reader's events in any order.
pub fn report(strip: Strip, events_by_reader: [List<Event>], now_ms: Int) -> Report {
  count = strip.panels.size
  readers = events_by_reader.map(events => {
    looked = looks(events, strip)
    read = strip.panels.map(panel => reads(looked, panel))
    furthest = (read.find_last_where(n => n > 0) else -1) + 1
    has_left = furthest < count and events.all(event => now_ms - event.at_ms >= gone_ms)
    times = List.filled_by(count, i => looked.sum(look => {
      look.ms_for_first(i + 1, strip.panels) - look.ms_for_first(i, strip.panels)
    }))

    Reader { looks: looked, reads: read, times, furthest, has_left }
  })

  all_looks = readers.flat_map(reader => reader.looks)
  panels = List.filled_by(count, i => PanelReport {
    panel: i + 1,
    top: strip.panels[i].top,
    bottom: strip.panels[i].bottom,
    reach: readers.count(reader => reader.reads[i] > 0),
    skipped: readers.count(reader => reader.reads[i] == 0 and reader.reads[i..].any(n => n > 0)),
    view_ms: readers.sum(reader => reader.times[i]),
    lingerers: readers.count(reader => lingers(strip, reader.times, reader.reads, i)),
    rereaders: readers.count(reader => reader.reads[i] > 1),
    rereads: readers.sum(reader => max(reader.reads[i] - 1, 0)),
    left_after: readers.count(reader => reader.has_left and reader.furthest == i + 1),
  })

  losing = panels.filter(it => it.left_after > 0).sorted_by(it => (-it.left_after, it.panel))
  Report {
    readers: readers.size,
    finished: readers.count(reader => reader.furthest == count),
    still_reading: readers.count(reader => reader.furthest < count and not reader.has_left),
    left: readers.count(reader => reader.has_left),
    left_before_reading: readers.count(reader => reader.has_left and reader.furthest == 0),
    active_ms: all_looks.sum(look => look.ms_for_first(count, strip.panels)),
    drop_offs: losing.first_items(3).map(it => {
      DropOff { panel: it.panel, reach: it.reach, left_after: it.left_after }
    }),
    slumps: slumps_in(panels),
    lingered_on: lingered_on(panels),
    panels,
  }
}
