import ./samples { Move, events_of, five_panels, reading_of }
import ./scrolling

test "readers add up, panel by panel" {
  var totals = Totals(5)
  totals.replace(none, reading_of([0, 1000, 0, 1000, 0]))
  totals.replace(none, reading_of([0, 6000]))
  totals.replace(none, reading_of([4500]))
  expect totals.panels[0] == PanelTotals { reach: 2, view_ms: 8000, rereaders: 1, rereads: 2 }
  expect totals.panels[2] == PanelTotals {}
  expect totals.by_furthest == [1, 0, 1, 0, 0, 1]
  expect totals.readers() == 3 and totals.finished() == 1 and totals.active_ms == 14_000
}

test "a replaced reading leaves no trace" (first: Move, early: List<Move>, late: List<Move>) {
  earlier = Reading(scrolling.merge([], events_of([first] + early)), five_panels())
  latest = Reading(scrolling.merge([], events_of([first] + early + late)), five_panels())
  var resumed = Totals(5), at_once = Totals(5)
  resumed.replace(none, earlier)
  resumed.replace(earlier, latest)
  at_once.replace(none, latest)
  expect resumed == at_once
}

test "totals follow only the change of reading that they were given" {
  (earlier, latest) = (reading_of([0]), reading_of([0, 1000, 0]))
  var before = Totals(5)
  before.replace(none, earlier)
  var after = copy before
  after.replace(earlier, latest)
  expect after.follows(before, earlier, latest)
  expect not after.follows(before, none, latest)
  expect not after.follows(before, earlier, reading_of([0, 0, 1000]))
  expect not before.follows(before, earlier, latest)
}
