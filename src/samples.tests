// The strips, events and readings that several modules' tests share.
import ./reading { Reading }
import ./scrolling { Event }
import ./strip { Panel, Screen, Strip }
import ./totals { Totals }

// Five panels, each a screen tall, at 0, 1,000, 2,000, 3,000 and, after a long gutter, 6,000.
pub fn five_panels() -> Strip {
  panels = [0, 1000, 2000, 3000, 6000].map(top => Panel { top, bottom: top + 1000 })
  Strip { width: 800, panels }
}

// Panels of the same size, with no gutters. So the last of five is at 4,000.
pub fn touching_panels(count: Int = 5, height: Int = 1000) -> Strip {
  panels = List.filled_by(count, i => Panel { top: i * height, bottom: (i + 1) * height })
  Strip { width: 800, panels }
}

// An event from a screen that's as wide as the artwork, and 1,000 pixels tall.
pub fn seen(at_ms: Int, top: Int) -> Event {
  Event { at_ms, screen: Screen { top, width: 800, height: 1000 } }
}

pub fn hidden(at_ms: Int, top: Int) -> Event { Event { ..seen(at_ms, top), is_hidden: true } }

pub fn sizeless(at_ms: Int) -> Event { Event { at_ms, screen: none, is_hidden: true } }

pub fn screen_of(event: Event) -> Screen { event.screen else panic("this event has no screen") }

pub fn with_width(event: Event, width: Int) -> Event {
  Event { ..event, screen: Screen { ..screen_of(event), width } }
}

pub fn with_height(event: Event, height: Int) -> Event {
  Event { ..event, screen: Screen { ..screen_of(event), height } }
}

pub fn with_toolbar(event: Event) -> Event { with_height(event, 944) }

// The events of a page that twitches by a pixel every 20 seconds, for an hour.
pub fn twitching() -> List<Event> { List.filled_by(181, i => seen(i * 20_000, i % 2)) }

// The events of a reader who jumps to the last of the touching panels, and closes it an hour later.
pub fn closing_late(at: Int) -> List<Event> {
  [seen(0, 0), seen(2000, 4000), with_toolbar(hidden(3_600_000, at))]
}

// Only the first is as wide as the artwork, and the last two don't scale to whole pixels.
pub table Device | width: Int | height: Int {
  desktop        | 800        | 1000
  phone          | 400        | 500
  tablet         | 1600       | 2000
  turned_phone   | 500        | 400
  narrow_phone   | 393        | 851
}

// An event from a device that's scrolled to `top`, in the artwork's pixels.
pub fn seen_on(device: Device, at_ms: Int, top: Int) -> Event {
  screen = Screen { top: top * device.width / 800, width: device.width, height: device.height }
  Event { at_ms, screen }
}

// The events of a reader who stays at each position for its milliseconds, and then closes the app.
pub fn staying(start_ms: Int, stays: [(Int, Int)]) -> List<Event> {
  var events = List<Event>(), at_ms = start_ms
  for (top, ms) in stays {
    events.push(seen(at_ms, top))
    at_ms += ms
  }

  events + [hidden(at_ms, stays[stays.size - 1].0)]
}

// The events of a reader who stays for two seconds at each position, and then closes the app.
pub fn sitting(start_ms: Int, tops: [Int]) -> List<Event> {
  staying(start_ms, tops.map(top => (top, 2000)))
}

// The reading of the five panels that such a sitting gives.
pub fn reading_of(tops: [Int]) -> Reading { Reading(sitting(0, tops), five_panels()) }

pub fn totals_of(readings: [Reading], panel_count: Int = 5) -> Totals {
  var totals = Totals(panel_count)
  for reading in readings { totals.replace(none, reading) }
  totals
}

// The events of a reader who spends these milliseconds on each of the touching panels in turn.
pub fn spending(times: [Int]) -> List<Event> {
  staying(0, List.filled_by(times.size, i => (i * 1000, times[i])))
}

// On eight touching panels, these readers linger on panel 3, on panels 3 and 4, and nowhere.
pub fn quick_reader() -> List<Event> { spending([2, 2, 4, 2, 2, 2, 2, 9].map(s => s * 1000)) }

pub fn slow_reader() -> List<Event> {
  spending([10, 10, 20, 20, 10, 10, 10, 10].map(s => s * 1000))
}

pub fn even_reader() -> List<Event> { spending([2000, 2000, 3999, 2000, 2000, 2000, 2000, 2000]) }

// The events of a reader who takes four minutes to scroll through the five panels.
pub fn steady_read(start_ms: Int, per_second: Int) -> List<Event> {
  count = 240 * per_second
  List.filled_by(count, i => seen(start_ms + i * 1000 / per_second, i * 6000 / count))
    + [hidden(start_ms + 240_000, 6000)]
}

pub table Pause | ms: Int {
  tie           | 0
  frame         | 17
  short         | 251
  glance        | 499
  rest          | 2_003
  lull          | 29_700
  idle          | 45_000
  away          | 7_200_000
}

pub type Place = Int where -3 <= it <= 25

// How far below its place a screen is. A tenth of the desktop's screen is 100.
pub table Nudge  | rows: Int {
  on_the_spot    | 0
  pixel          | 1
  nearly_a_tenth | 99
  tenth          | 100
}

// How much taller than its device's usual height a screen is.
pub table Resize | pixels: Int {
  usual          | 0
  pixel          | 1
  toolbar        | -56
  stretched      | 1000
}

// A generated reader's next event. There are few pauses and places, so that they often coincide.
// Without a place, a nudge or a device, it keeps the last one.
pub data Move {
  pause: Pause,
  place: Place?,
  nudge: Nudge?,
  device: Device?,
  resize: Resize = :usual,
  is_hidden: Bool,
  hides_its_size: Bool = false,
}

pub fn events_of(moves: [Move]) -> List<Event> {
  var events = List<Event>()
  var at_ms = 0
  var place = 0
  var nudge = Nudge.on_the_spot
  var device = Device.desktop
  for move in moves {
    at_ms += move.pause.ms
    place = move.place else place
    nudge = move.nudge else nudge
    device = move.device else device
    if move.is_hidden and move.hides_its_size {
      events.push(sizeless(at_ms))
      continue
    }

    event = seen_on(device, at_ms, place * 333 + nudge.rows)
    resized = with_height(event, device.height + move.resize.pixels)
    events.push(Event { ..resized, is_hidden: move.is_hidden })
  }

  events
}

// Every short reading of the first and last panels, with pauses on both sides of each threshold.
// Generated readers seldom hit a particular run of three or four events.
pub fn short_readings() -> List<List<Event>> {
  var readings: List<List<Event>> = [[seen(0, 6000)]]
  for _ in 0..3 {
    var longer = List<List<Event>>()
    for events in readings {
      for pause_ms in [0, 299, 701, 1_800_000] {
        at_ms = events[events.size - 1].at_ms + pause_ms
        for next in [
          seen(at_ms, 0),
          seen(at_ms, 5900),
          seen(at_ms, 6000),
          with_toolbar(seen(at_ms, 6000)),
          hidden(at_ms, 6000),
          sizeless(at_ms),
        ] {
          longer.push(events + [next])
        }
      }
    }

    readings = longer
  }

  readings
}

// Panels that touch, and ones much shorter and much taller than a screen, on narrower artwork.
pub fn uneven_panels() -> Strip {
  bounds = [(50, 51), (51, 400), (430, 3500), (3500, 3700), (3800, 4100), (5000, 5900)]
  Strip { width: 690, panels: bounds.map(((top, bottom)) => Panel { top, bottom }) }
}

// Eight panels, with a tall one, a gutter of over twice the width, and one of an odd height.
pub fn spaced_panels() -> Strip {
  panels = [0, 1000, 3000, 4000, 5000, 10_000, 11_401, 12_401].map(top => {
    Panel { top, bottom: if top == 1000 { 3000 } else { top + 1000 } }
  })

  Strip { width: 800, panels }
}
