// Where one reader took much longer than they usually do.
import ./strip { Length, Strip }

// A reader lingers at this many times their usual pace, once they've read this many panels.
const times_usual = 2
const min_panels_read = 5

pub const thresholds: List<Int> = [times_usual, min_panels_read]

// Milliseconds for each pixel. It's kept as a fraction, so that paces are compared exactly.
data Pace { ms: Size, length: Length }

fn Pace.is_at_least(self, other: Pace, times: Int = 1) -> Bool {
  i128(@ms) * other.length >= i128(other.ms) * @length * times
}

// Returns whether a reader lingered on each panel, given their time on it and their reads of it.
pub fn find(strip: Strip, view_ms: [Size], reads: [Size]) -> List<Bool> {
  require view_ms.size == strip.panels.size and reads.size == strip.panels.size
  claim result.size == reads.size
  claim every i, has_lingered in result {
    if has_lingered {
      reads[i] > 0 and i < reads.size - 1 and reads.count(n => n > 0) >= 5
    }
  }

  paces = List.filled_by(reads.size, i => Pace { ms: view_ms[i], length: strip.length_of(i) })
  var paces_read = List<Pace>()
  for i, pace in paces {
    invariant paces_read.size == reads[..i].count(n => n > 0)

    if reads[i] > 0 { paces_read.push(pace) }
  }

  if paces_read.size < min_panels_read { return List.filled(paces.size, false) }

  // Everyone stops at the last panel, so that isn't lingering.
  usual = median(paces_read)
  List.filled_by(paces.size, i => {
    reads[i] > 0 and i < paces.size - 1 and paces[i].is_at_least(usual, times: times_usual)
  })
}

// Of an even number of paces, it's the larger of the middle two.
fn median(take paces: List<Pace>) -> Pace {
  require not paces.is_empty()
  claim (old paces).has(result)
  claim 2 * (old paces).count(it => is_below(it, result)) <= (old paces).size
  claim 2 * (old paces).count(it => is_below(result, it)) < (old paces).size

  proof can_be_sorted(paces)
  paces.sort_with((a, b) => not a.is_at_least(b))
  proof counts_around(paces, paces.size / 2)
  paces[paces.size / 2]
}

spec fn is_below(a: Pace, b: Pace) -> Bool { a.ms * b.length < b.ms * a.length }

proof fn can_be_sorted(paces: [Pace]) {
  claim every a in paces {
    every b in paces {
      every c in paces { not is_below(a, c) or is_below(a, b) or is_below(b, c) }
    }
  }
}

proof fn counts_around(paces: [Pace], at: Size) {
  require at < paces.size and paces.sorted((a, b) => is_below(a, b))
  claim paces.count(it => is_below(it, paces[at])) <= at
  claim paces.count(it => is_below(paces[at], it)) < paces.size - at
}
