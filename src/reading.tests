import crc
import random
import ./samples {
  Device, Move, Nudge, Pause, Resize, events_of, five_panels, hidden, screen_of, seen, seen_on,
  sitting,
}
import ./strip { Pixels, Screen }

fn reads_in(events: [Event]) -> List<Int> {
  Reading(events, five_panels()).panels.map(panel => Int(panel.reads))
}

fn times_in(events: [Event]) -> List<Int> {
  Reading(events, five_panels()).panels.map(panel => Int(panel.view_ms))
}

test "jumping to the end doesn't read the panels in between" {
  expect reads_in(sitting(0, [0, 6000])) == [1, 0, 0, 0, 1]
  expect times_in(sitting(0, [0, 6000])) == [2000, 0, 0, 0, 2000]
}

test "flicking to the end doesn't read the panels in between, though each crosses the screen" {
  flick = List.filled_by(60, i => seen(2000 + i * 16, (i + 1) * 100))
  events = [seen(0, 0)] + flick + [hidden(5000, 6000)]
  expect reads_in(events) == [1, 0, 0, 0, 1]
  expect times_in(events) == [2000, 0, 0, 0, 2056]
}

test "steady scrolling reads each panel once, however often the app reports" {
  step_ms = each(16, 100, 250)
  events = List.filled_by(12_000 / step_ms + 1, i => seen(i * step_ms, i * step_ms / 2))
  expect reads_in(events) == [1, 1, 1, 1, 1]
}

test "time is shared by visible height, to the last millisecond" {
  expect times_in(sitting(0, [250])) == [1500, 500, 0, 0, 0]
  expect share(100, [0, 7, 7, 7, 0]) == [0, 33, 33, 34, 0]
}

test "a gutter takes no share, and isn't active time by itself" {
  expect times_in(sitting(0, [3900])) == [0, 0, 0, 2000, 0]
  expect Reading(sitting(0, [4500]), five_panels()).active_ms == 0
}

test "a sliver or a glimpse isn't a read" {
  expect reads_in(sitting(0, [250])) == [1, 0, 0, 0, 0]
  expect reads_in([seen(0, 0), hidden(299, 0)]) == [0, 0, 0, 0, 0]
  expect reads_in([seen(0, 0), hidden(300, 0)]) == [1, 0, 0, 0, 0]
}

test "looking back is a reread, but nudging the screen or resuming isn't" {
  expect reads_in(sitting(0, [0, 1000, 2000, 1000, 3000, 1000])) == [1, 3, 1, 1, 0]
  expect reads_in(sitting(0, [400, 600, 400, 600])) == [1, 1, 0, 0, 0]
  expect reads_in(sitting(0, [0, 1000]) + sitting(86_400_000, [1000, 2000])) == [1, 1, 1, 0, 0]
}

test "jumping to the end skips the same panels on any screen" {
  device = each(Device.all)
  events = [seen_on(device, 0, -800), seen_on(device, 2000, 6000), hidden(4000, 6000)]
  expect times_in(events)[1..] == [0, 0, 0, 2000]
  expect reads_in(events)[1..] == [0, 0, 0, 1]
}

test "a screen of the same shape gives the same reading at any scale" {
  device = each(Device.phone, Device.tablet)
  on_desktop = sitting(0, [0, 250, 1500, 0, 6000])
  events = on_desktop.map(event => {
    Event { ..seen_on(device, event.at_ms, screen_of(event).top), is_hidden: event.is_hidden }
  })

  expect times_in(events) == [5500, 1500, 1000, 0, 2000]
  expect Reading(events, five_panels()) == Reading(on_desktop, five_panels())
}

test "turning the phone partway changes what's shown, and isn't a flick or a reread" {
  // Upright it shows 250 to 1,250 of the artwork, and on its side about 250 to 890.
  events = [
    seen_on(:phone, 0, 250),
    seen_on(:turned_phone, 400, 250),
    seen_on(:phone, 800, 250),
    hidden(1200, 250),
  ]

  expect times_in(events) == [1000, 200, 0, 0, 0]
  expect reads_in(events) == [1, 0, 0, 0, 0]
}

test "making the window taller brings the next panel into view" {
  taller = Event { at_ms: 2000, screen: Screen { top: 0, width: 800, height: 2000 } }
  events = [seen(0, 0), taller, hidden(4000, 0)]
  expect times_in(events) == [3000, 1000, 0, 0, 0]
  expect reads_in(events) == [1, 1, 0, 0, 0]
}

test "a reader who has finished stays finished, though they start again and stop partway" {
  again = Reading(sitting(0, [0, 6000]) + sitting(86_400_000, [0, 1000]), five_panels())
  expect again.is_finished() and again.furthest() == 5
}

test "a view that may yet be part of a flick isn't a read, so what comes next can't undo it" {
  so_far = [seen(0, 6000), seen(500, 6000)]
  expect reads_in(so_far) == [0, 0, 0, 0, 0]
  expect reads_in(so_far + [seen(600, 0)]) == [0, 0, 0, 0, 0]
  expect reads_in(so_far + [hidden(600, 6000)]) == [0, 0, 0, 0, 1]
  expect reads_in(so_far + [seen(999, 6000)]) == [0, 0, 0, 0, 0]
  expect reads_in(so_far + [seen(1000, 6000)]) == [0, 0, 0, 0, 1]
}

test "an event that arrives late can take back a read, by showing that it was part of a flick" {
  arrived = sitting(0, [6000])
  expect Reading(arrived, five_panels()).is_finished()
  expect not Reading(scrolling.merge(arrived, [seen(500, 0)]), five_panels()).is_finished()
}

fn expect_nothing_taken_back(arrived: [Event]) {
  events = scrolling.merge([], arrived)
  for end in 1..events.size {
    if events[end - 1].at_ms == events[end].at_ms { continue }
    (earlier, later) = (Reading(events[..end], five_panels()), Reading(events, five_panels()))
    for i, was in earlier.panels {
      expect was.reads <= later.panels[i].reads and was.view_ms <= later.panels[i].view_ms
    }
  }
}

test "nothing that a reader does later takes away a read or any time" (moves: List<Move>) {
  expect_nothing_taken_back(events_of(moves))
}

test "no later event of any short reading takes away a read or any time" {
  for events in samples.short_readings() { expect_nothing_taken_back(events) }
}

fn closed_after(events: [Event], idle_ms: Int) -> List<Attention> {
  last = events[events.size - 1]
  closed = Event { ..last, at_ms: last.at_ms + idle_ms, is_hidden: true }
  Reading(events + [closed], five_panels()).panels
}

test "it makes no difference how late an idle screen is closed" (first: Move, moves: List<Move>) {
  events = scrolling.merge([], events_of([first] + moves))
  idle_ms = each(1_799_999, 1_800_000, 86_400_000)
  expect closed_after(events, idle_ms) == closed_after(events, 30_000)
}

test "the panels' times add up to the active time" (first: Move, moves: List<Move>) {
  events = scrolling.merge([], events_of([first] + moves))
  expect times_in(events).sum() == Reading(events, five_panels()).active_ms
}

// A change to a screen that stays within a tenth of where it was opened, a second or more later.
data Twitch { pause_s: u8, rows: i8, height: Pixels, is_zoomed: Bool }

fn twitching_at(top: Int, twitches: [Twitch]) -> List<Event> {
  var events: List<Event> = [seen(0, top)], at_ms = 0
  for twitch in twitches {
    at_ms += (twitch.pause_s + Int(1)) * 1000
    scale = if twitch.is_zoomed { 2 } else { 1 }
    scroll_y = (top + Int(twitch.rows) % 100) * scale
    screen = Screen { top: scroll_y, width: 800 * scale, height: twitch.height }
    events.push(Event { at_ms, screen })
  }

  events
}

test "however a screen twitches or resizes, it gets 30 seconds at most" (twitches: List<Twitch>) {
  events = twitching_at(1500, twitches)
  expect Reading(events, five_panels()).active_ms <= min(events[events.size - 1].at_ms, 30_000)
}

test "however late a finisher's screen is closed, and however it twitches, they've finished" (
  twitches: List<Twitch>,
  closing: Twitch,
) {
  idle_ms = each(30_000, 1_800_000, 86_400_000)
  var events = twitching_at(6000, twitches + [closing])
  edit last = events[events.size - 1]
  last = Event { ..last, at_ms: last.at_ms + idle_ms, is_hidden: true }
  expect Reading(events, five_panels()).is_finished()
}

// A checksum of the readings of 2,000 varied readers, who are the same in every run.
fn fingerprint() -> u32 {
  var rng = random.new(1), sum = u32(0)
  for _ in 0..2000 {
    moves = List.filled_by(8, _ => Move {
      pause: Pause.all[rng.below(Pause.all.size)],
      place: if rng.below(2) == 0 { none } else { rng.below(29) - 3 },
      nudge: Nudge.all[rng.below(Nudge.all.size)],
      device: if rng.below(4) == 0 { Device.all[rng.below(Device.all.size)] } else { none },
      resize: Resize.all[rng.below(Resize.all.size)],
      is_hidden: rng.below(5) == 0,
    })

    found = Reading(scrolling.merge([], events_of(moves)), samples.uneven_panels())
    sum = crc.crc32(sum, "{found.panels} {found.last_event_ms}")
  }

  sum
}

// A checksum of 500 readers who stop at every panel, since varied ones seldom read enough to
// linger.
fn lingering_fingerprint() -> u32 {
  var rng = random.new(1), sum = u32(0)
  strip = samples.spaced_panels()
  for _ in 0..500 {
    events = samples.staying(0, strip.panels.map(panel => (Int(panel.top), 600 * rng.below(9))))
    sum = crc.crc32(sum, "{Reading(scrolling.merge([], events), strip).panels}")
  }

  sum
}

// If the code now gives other readings, and the rulebook is the same, the saved ones would never be
// recounted. So add 1 to `revision` before you copy the new values here.
test "readings change only along with the rulebook" {
  expect rulebook == [3, 300, 30_000, 10, 1_800_000, 2, 1000, 2, 5]
  expect (fingerprint(), lingering_fingerprint()) == (726_403_109, 1_513_098_445)
}
