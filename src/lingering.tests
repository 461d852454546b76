import ./samples { touching_panels }
import ./strip { Panel }

fn numbers_of(lingered: [Bool]) -> List<Int> {
  List.filled_by(lingered.size, i => i + 1).filter(number => lingered[number - 1])
}

// The panels lingered on by a reader who read just those that got any time.
fn lingered_on(view_ms: [Size]) -> List<Int> {
  numbers_of(find(touching_panels(view_ms.size), view_ms, view_ms.map(ms => Size(min(ms, 1)))))
}

test "a reader lingers at twice their own usual pace, but never on the last panel" {
  expect lingered_on([2000, 4000, 3999, 2000, 2000, 2000, 9000]) == [2]
  expect lingered_on([9000, 9000, 9000, 18_000, 9000]) == [4]
}

test "nobody lingers until they've read five panels, of which the last may be one" {
  expect lingered_on([2000, 6000, 2000, 2000, 0, 0]) == []
  expect lingered_on([2000, 6000, 2000, 2000, 0, 2000]) == [2]
}

test "of the middle two paces, the larger is the usual one" {
  expect lingered_on([1000, 1000, 5999, 6000, 3000, 1000]) == [4]
}

test "a panel that wasn't read isn't lingered on, and doesn't change the usual pace" {
  view_ms: List<Size> = [30_000, 1, 1, 1, 1, 1, 2000, 4000, 2000, 2000, 2000]
  expect numbers_of(find(touching_panels(11), view_ms, [0, 0, 0, 0, 0, 0, 1, 1, 1, 1, 1])) == [8]
}

test "any pace is at least twice a usual pace of zero" {
  expect numbers_of(find(touching_panels(), [0, 0, 0, 300, 0], [1, 1, 1, 1, 1])) == [1, 2, 3, 4]
}

test "paces are compared exactly, on the longest strip and with the most time" {
  tops = [0, 20_000_000, 39_999_999, 59_999_998, 79_999_997, 99_999_996]
  panels = List.filled_by(5, i => Panel { top: tops[i], bottom: tops[i + 1] })

  // The first panel's pace misses twice the others' by about one part in 10^16.
  (usual_ms, first_ms) = (Size(589_999_971), Size(1_180_000_001))
  extra_ms = each(0, 1)
  view_ms: List<Size> = [first_ms + extra_ms, usual_ms, usual_ms, usual_ms, usual_ms]
  expect find(Strip { width: 800, panels }, view_ms, [1, 1, 1, 1, 1])[0] == (extra_ms == 1)
}
