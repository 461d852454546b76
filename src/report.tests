import ./model
import ./reading { Reading }
import ./samples {
  Move, events_of, five_panels, reading_of, spaced_panels, staying, totals_of, uneven_panels,
}
import ./scrolling { Event }
import ./strip { Strip }

// A report on readers who each looked at one position.
fn report_on(tops: [Int], still_reading: [Int] = [0, 0, 0, 0, 0]) -> Report {
  totals = totals_of(tops.map(top => reading_of([top])))
  Report(five_panels().panels, totals, still_reading)
}

fn Report.losses(self) -> List<(Int, Int)> { @drop_offs.map(it => (it.panel, it.left_after)) }

test "there are no drop-offs until someone leaves" {
  expect report_on([]).losses() == [] and report_on([]).readers == 0
  expect report_on([6000]).losses() == [] and report_on([6000]).finished == 1
}

test "the three sharpest drop-offs are picked out, and a tie goes to the earlier panel" {
  report = report_on([0, 1000, 1000, 2000, 3000, 3000, 3000])
  expect report.losses() == [(4, 3), (2, 2), (1, 1)]
  expect report.left == 7
}

test "a reader who read nothing isn't blamed on a panel" {
  report = report_on([4500])
  expect report.left == 1 and report.left_before_reading == 1 and report.losses() == []
}

test "a reader who is still reading hasn't left" {
  report = report_on([1000, 1000, 2000], still_reading: [0, 0, 1, 1, 0])
  expect report.still_reading == 2 and report.left == 1 and report.losses() == [(2, 1)]
}

test "a reader who is still reading has skipped the panels above, but one who read nothing hasn't" {
  report = report_on([2000, 4500], still_reading: [0, 0, 0, 1, 0])
  expect report.panels.map(panel => panel.skipped) == [1, 1, 0, 0, 0]
}

// Compares the reports for a time when everyone has gone.
fn expect_model_agrees(comic: Strip, readers: [List<Event>]) {
  readings = readers.map(events => Reading(scrolling.merge([], events), comic))
  totals = totals_of(readings, comic.panels.size)
  expect Report(comic.panels, totals, List.filled(comic.panels.size, 0))
    == model.report(comic, readers, now_ms: 1 << 48)
}

test "the report agrees with a plain model" (readers: List<(Move, List<Move>)>) {
  events = readers.map(((first, moves)) => events_of([first] + moves))
  for comic in [five_panels(), uneven_panels()] { expect_model_agrees(comic, events) }
}

test "the report agrees with the model on every short reading" {
  for events in samples.short_readings() { expect_model_agrees(five_panels(), [events]) }
}

// Readers who are made of generated moves seldom read five panels, and so can't linger. These are
// times to stop at each panel, which are often just double one another.
table Stay      | ms: Int {
  passing       | 0
  brief         | 1000
  usual         | 2000
  nearly_double | 3999
  double        | 4000
  long          | 7200
}

test "the report agrees with the model on readers who stop at each panel" (
  readers: List<[Stay; 8]>,
) {
  for comic in [samples.touching_panels(8), spaced_panels(), uneven_panels()] {
    events = readers.map(stays => {
      staying(0, List.filled_by(comic.panels.size, i => (Int(comic.panels[i].top), stays[i].ms)))
    })

    expect_model_agrees(comic, events)
  }
}
