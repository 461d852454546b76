// Scenes of which views get time and reads, through moves, flicks, idle screens and silences.
import server/scenarios
import ../report { Report }
import ../samples {
  closing_late, hidden, seen, sitting, staying, touching_panels, twitching, with_height,
  with_toolbar, with_width,
}
import ../scrolling { Event }
import ../strip { Strip }
import ./helpers { get_report, post_events, reach_in, times_in, view_ms_in, with_comic }

// Returns the report on a fresh edition, whose one reader sent these events.
fn report_on(sent: [Event], strip: Strip = touching_panels()) -> Report {
  var reports = List<Report>()
  with_comic(strip, (ann, comic, app) => {
    expect post_events(app, comic, "r", sent).status() == 204
    reports.push(get_report(ann, comic))
  })

  reports[0]
}

test "a page that twitches for an hour gets 30 seconds" with scenarios {
  expect times_in(report_on(twitching())) == (30_000, [29_990, 10, 0, 0, 0])
}

test "a page whose toolbar comes and goes for an hour gets 30 seconds" with scenarios {
  sent = List.filled_by(181, i => {
    if i % 2 == 0 { seen(i * 20_000, 0) } else { with_toolbar(seen(i * 20_000, 0)) }
  })

  expect times_in(report_on(sent)) == (30_000, [30_000, 0, 0, 0, 0])
}

test "an idle screen wakes once it's a tenth of a screen from the last move" with scenarios {
  sent = [seen(0, 0), seen(40_000, 99), seen(45_000, 100), hidden(50_000, 100)]
  expect times_in(report_on(sent)) == (35_000, [34_500, 500, 0, 0, 0])
}

test "a slow reader's small steps add up to moves, so they keep all of their time" with scenarios {
  report = report_on(List.filled_by(301, i => seen(i * 2000, i * 10)))
  expect report.active_ms == 600_000
  expect reach_in(report) == [1, 1, 1, 1, 0]
}

test "coming back from hidden is a move, however little the screen has moved" with scenarios {
  sent = [seen(0, 0), hidden(60_000, 0), seen(70_000, 1), hidden(75_000, 1)]
  expect times_in(report_on(sent)) == (35_000, [34_995, 5, 0, 0, 0])
}

test "a reader who finishes, and closes the episode an hour later, hasn't left" with scenarios {
  with_comic((ann, comic, app) => {
    sent = [seen(0, 0), seen(2000, 6000), hidden(3_600_000, 6000)]
    expect post_events(app, comic, "r", sent).status() == 204
    expect get_report(ann, comic) is Report { finished: 1, left: 0, active_ms: 32_000, .. }
  })
}

test "a finisher may close an hour later, a pixel down and with the toolbar back" with scenarios {
  report = report_on(closing_late(at: 4001))
  expect (report.finished, report.left) == (1, 0)
  expect times_in(report) == (32_000, [2000, 0, 0, 0, 30_000])
}

test "a last panel isn't read if it's closed an hour later, a tenth of a screen away"
    with scenarios {
  report = report_on(closing_late(at: 4100))
  expect (report.finished, report.active_ms, report.panels[0].left_after) == (0, 2000, 1)
}

test "an app that repeats its position after a second keeps its last read, though it's killed"
    with scenarios {
  report = report_on([seen(0, 0), seen(2000, 4000), seen(3000, 4000)])
  expect report.finished == 1
  expect times_in(report) == (3000, [2000, 0, 0, 0, 1000])
}

test "a flick gets nothing, though its screen's height changes at each position" with scenarios {
  flick = List.filled_by(10, i => i).flat_map(i => {
    [seen(250 * i, 1000 * i)] + [with_height(seen(250 * i + 200, 1000 * i), 1001)]
  })

  sent = flick + [seen(2500, 10_000), hidden(3000, 10_000)]
  report = report_on(sent, touching_panels(height: 2000))
  expect times_in(report) == (0, [0, 0, 0, 0, 0]) and reach_in(report) == [0, 0, 0, 0, 0]
  expect (report.finished, report.left_before_reading) == (0, 1)
}

test "a position is judged by its whole time and first height, and each height has its own view"
    with scenarios {
  (taller_at, left_at, times, reach) =
    each((800, 1200, [1000, 200, 0], [1, 1, 0]), (400, 800, [0, 0, 0], [0, 0, 0]))
  sent = [
    seen(0, 0),
    with_height(seen(taller_at, 0), 2000),
    seen(left_at, 3000),
    hidden(2000, 3000),
  ]
  report = report_on(sent, touching_panels(3))
  expect view_ms_in(report) == times and reach_in(report) == reach
}

test "a position that's still on screen counts once it has lasted a second, at any heights"
    with scenarios {
  so_far = [seen(0, 2000), with_height(seen(400, 2000), 1001)]
  (next, ms, finished): (List<Event>, Int, Int) =
    each(([], 0, 0), ([with_height(seen(1000, 2000), 1001)], 1000, 1), ([seen(500, 0)], 0, 0))
  report = report_on(so_far + next, touching_panels(3))
  expect times_in(report) == (ms, [0, 0, ms]) and report.finished == finished
}

test "glimpses a day apart add up to a read, unless another view came between them" with scenarios {
  with_comic(touching_panels(3), (ann, comic, app) => {
    glimpses = staying(0, [(2000, 150)]) + staying(86_400_000, [(2000, 150)])
    expect post_events(app, comic, "r", glimpses).status() == 204
    joined = get_report(ann, comic)
    expect view_ms_in(joined) == [0, 0, 300] and joined.finished == 1

    expect post_events(app, comic, "r", staying(10_000, [(0, 2000)])).status() == 204
    parted = get_report(ann, comic)
    expect view_ms_in(parted) == [2000, 0, 300] and reach_in(parted) == [1, 0, 0]
    expect (parted.finished, parted.left, parted.panels[0].left_after) == (0, 1, 1)
  })
}

test "an app that reopens at the top makes rereads, unless it flicks back to the reader's place"
    with scenarios {
  (back_at, times, rereads) =
    each((86_401_000, [3000, 4000, 0], [1, 1, 0]), (86_400_400, [2000, 4600, 0], [0, 0, 0]))
  first_day = sitting(0, [0, 1000])
  next_day = [seen(86_400_000, 0), seen(back_at, 1000), hidden(86_403_000, 1000)]
  report = report_on(first_day + next_day, touching_panels(3))
  expect view_ms_in(report) == times and report.panels.map(panel => panel.rereads) == rereads
}

test "a new width is a move if it shifts the top by a tenth of a screen" with scenarios {
  (width, ms) = each((762, 30_000), (761, 35_000))
  resized = [seen(40_000, 2000), hidden(45_000, 2000)].map(event => with_width(event, width))
  expect view_ms_in(report_on([seen(0, 2000)] + resized, touching_panels(3))) == [0, 0, ms]
}

test "an app that's killed in mid-flick gets its last view only if it reopens within 30 minutes"
    with scenarios {
  (reopened_at, ms, finished, left) = each((1_802_099, 30_000, 1, 0), (1_802_100, 0, 0, 1))
  sent = [seen(0, 0), seen(2000, 1000), seen(2100, 2000), seen(reopened_at, 0)]
  report = report_on(sent, touching_panels(3))
  expect view_ms_in(report) == [2000, 0, ms]
  expect (report.finished, report.left, report.panels[0].left_after) == (finished, left, left)
}
