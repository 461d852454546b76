import ./samples { Device, Move, Place, events_of, hidden, screen_of, seen, seen_on, with_height }
import ./scrolling { merge }

// The top of each view that was looked at, with its time.
pub fn looked_at(events: [Event]) -> List<(Int, Int)> {
  looks(events, 800).map(look => (Int(look.view.top), Int(look.ms)))
}

test "a view lasts until the next event, so the last one gets no time" {
  expect looked_at([]) == []
  expect looked_at([seen(0, 0)]) == []
  expect looked_at([seen(0, 0), seen(2000, 500), seen(2250, 600)]) == [(0, 2000), (500, 250)]
}

test "a flick gets no time in either direction, but the rests around it do" {
  down = [seen(0, 0), seen(1000, 3000), seen(1100, 6000), seen(1200, 9000), hidden(3200, 9000)]
  expect looked_at(down) == [(0, 1000), (9000, 2000)]
  expect looked_at([seen(0, 9000), seen(100, 6000), seen(200, 0), hidden(700, 0)]) == [(0, 500)]
}

test "a flick is faster than two screens a second, and rests for less than a second" {
  expect looked_at([seen(0, 0), seen(250, 500)]) == [(0, 250)]
  expect looked_at([seen(0, 0), seen(250, 501)]) == []
  expect looked_at([seen(0, 0), seen(999, 90_000)]) == []
  expect looked_at([seen(0, 0), seen(1000, 90_000)]) == [(0, 1000)]
}

test "a flick's speed is in screens of the device that it's on" {
  device = each(Device.all)
  for (scroll_y, is_look) in [(device.height / 2 - 2, true), (device.height / 2 + 2, false)] {
    start = seen_on(device, 0, 0)
    moved = Event { at_ms: 250, screen: Screen { ..screen_of(start), top: scroll_y } }
    expect looked_at([start, moved]).size == if is_look { 1 } else { 0 }
  }
}

type Gap = Int where 1 <= it <= 500

// A position that's reported three times, with the pause before each report.
data Stop { place: Place, gaps: [Gap; 3], later_heights: [Pixels; 2] }

test "a change of height alone neither gives a position time nor takes it away" (
  stops: List<Stop>,
) {
  var steady = List<Event>(), resized = List<Event>(), at_ms = 0
  for stop in stops {
    for i, gap in stop.gaps {
      at_ms += gap
      event = seen(at_ms, stop.place * 333)
      steady.push(event)
      resized.push(if i == 0 { event } else { with_height(event, stop.later_heights[i - 1]) })
    }
  }

  expect time_by_top(resized) == time_by_top(steady)
}

fn time_by_top(events: [Event]) -> Map<Int, Int> {
  var times = Map<Int, Int>()
  for (top, ms) in looked_at(events) { times.get_or_insert(top, 0) += ms }
  times
}

test "a still screen gets 30 seconds at most, however often it's reported" {
  expect looked_at([seen(0, 0), seen(600_000, 100)]) == [(0, 30_000)]
  expect looked_at(List.filled_by(100, i => seen(i * 5000, 0))) == [(0, 30_000)]
}

test "a move is a tenth of the last move's screen, up or down, on any device" {
  (device, direction) = (each(Device.all), each(-1, 1))
  start = seen_on(device, 0, 3000)
  tenth = device.height.ceil_div(10)
  for (rows, count) in [(tenth - 1, 1), (tenth, 2)] {
    screen = Screen { ..screen_of(start), top: screen_of(start).top + direction * rows }
    expect looked_at([start, Event { at_ms: 40_000, screen }, hidden(45_000, 0)]).size == count
  }
}

test "a move is measured on the artwork, whatever size the screen has become" {
  (device, is_far) = (each(Device.phone, Device.tablet, Device.turned_phone), each(false, true))
  next = seen_on(device, 40_000, if is_far { 3104 } else { 3096 })
  expect looked_at([seen(0, 3000), next, hidden(45_000, 0)]).size == if is_far { 2 } else { 1 }
}

test "a twitch isn't a move on artwork that's only a few pixels wide" {
  events = List.filled_by(10, i => seen(i * 20_000, 99 + i % 2))
  expect looks(events, each(1, 8)).sum(look => look.ms) == 30_000
}

test "a view that the 30 seconds cut short isn't a flick, and a flick within them still is" {
  expect looked_at([seen(0, 0), seen(29_900, 1), seen(40_000, 6000)]) == [(0, 29_900), (1, 100)]
  expect looked_at([seen(0, 0), seen(29_900, 1), seen(30_100, 6000)]) == [(0, 29_900)]
}

test "coming back after 30 minutes is a move, and coming back sooner isn't" {
  expect looked_at([seen(0, 0), seen(1_800_000, 1), hidden(1_805_000, 1)]) == [(1, 5000)]
  expect looked_at([seen(0, 0), seen(1_799_999, 1), hidden(1_805_000, 1)]) == [(0, 30_000)]
}

test "a hidden app gets no time" {
  events = [seen(0, 0), hidden(2000, 0), seen(9000, 0), hidden(10_000, 0)]
  expect looked_at(events) == [(0, 2000), (0, 1000)]
}

test "a silence of 30 minutes gets no time" {
  expect looked_at([seen(0, 0), seen(1_799_999, 0)]) == [(0, 30_000)]
  expect looked_at([seen(0, 0), seen(1_800_000, 0)]) == []
  expect looked_at([seen(0, 0), seen(500, 0), seen(9_000_000, 9000)]) == [(0, 500)]
}

test "a silence of 30 minutes gets time if it ends with that same screen being closed" {
  expect looked_at([seen(0, 0), hidden(1_800_000, 0)]) == [(0, 30_000)]
  expect looked_at([seen(0, 0), hidden(1_800_000, 6000)]) == []
  expect looked_at([hidden(0, 0), hidden(1_800_000, 0)]) == []
}

test "a close is measured from the last move, and not from the event before it" {
  drifted = [seen(0, 0), seen(2000, 90)]
  expect looked_at(drifted + [hidden(3_600_000, -90)]) == [(0, 2000), (90, 28_000)]
  expect looked_at(drifted + [hidden(3_600_000, 100)]) == [(0, 2000)]
}

test "nobody looks for longer than the time that passed" (moves: List<Move>) {
  events = merge([], events_of(moves))
  expect looks(events, 800).sum(look => look.ms) <= moves.sum(move => move.pause.ms)
}

test "any events can be looked through" (events: List<Event>, strip_width: Pixels) {
  expect looks(merge([], events), strip_width).size <= events.size
}
