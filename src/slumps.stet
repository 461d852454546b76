// The stretches of an edition that lost the most readers.

const max_slumps = 3
const max_length = 5

// Panels are numbered from 1, and both ends are included.
pub data Slump { from: Int, to: Int, left: Int }

// Returns the slumps, worst first, given how many readers left after each panel.
pub fn find(left_after: [Int]) -> List<Slump> {
  claim result.size <= 3
  claim every i, slump in result { is_worst_beside(slump, result[..i], left_after) }
  claim result.size == 3 or lost_nobody_beside(result, left_after)

  // Nobody who left is counted in two slumps.
  claim every i, slump in result {
    every other in result[..i] { max(slump.from, other.from) > min(slump.to, other.to) }
  }

  var taken = List<Slump>()
  while taken.size < max_slumps { taken.push(worst_beside(taken, left_after) else break) }

  taken
}

// Shorter runs are tried first, and then earlier ones, since that's how a tie goes.
fn worst_beside(taken: [Slump], left_after: [Int]) -> Slump? {
  claim if result is some(slump) {
    is_worst_beside(slump, taken, left_after)
  } else {
    lost_nobody_beside(taken, left_after)
  }

  var worst: Slump? = none
  for length in 1..max_length + 1 {
    for to in length..left_after.size + 1 {
      invariant if worst is some(slump) { is_candidate(slump, taken, left_after) }
      invariant every shorter in 1..length {
        every end in shorter..left_after.size + 1 {
          outranks(worst, shorter, end, taken, left_after)
        }
      }

      invariant if worst is some(slump) { wins_tie(slump, length, to) }
      invariant every end in length..to { outranks(worst, length, end, taken, left_after) }

      run = Slump { from: to - length + 1, to, left: left_after[to - length..to].sum() }
      is_free = taken.all(other => other.to < run.from or run.to < other.from)
      if is_free and run.left > (worst?.left else 0) { worst = run }
    }
  }

  worst
}

spec fn is_free_run(from: Int, to: Int, taken: [Slump], left_after: [Int]) -> Bool {
  1 <= from <= to <= left_after.size
    and to - from < 5
    and every other in taken { other.to < from or to < other.from }
}

spec fn is_candidate(slump: Slump, taken: [Slump], left_after: [Int]) -> Bool {
  is_free_run(slump.from, slump.to, taken, left_after)
    and slump.left > 0
    and slump.left == left_after[slump.from - 1..slump.to].sum()
}

spec fn is_worst_beside(slump: Slump, taken: [Slump], left_after: [Int]) -> Bool {
  is_candidate(slump, taken, left_after) and every length in 1..6 {
    every to in length..left_after.size + 1 { outranks(slump, length, to, taken, left_after) }
  }
}

spec fn lost_nobody_beside(taken: [Slump], left_after: [Int]) -> Bool {
  every length in 1..6 {
    every to in length..left_after.size + 1 { outranks(none, length, to, taken, left_after) }
  }
}

// Whether the run of `length` panels that ends at `to` gives way to this choice.
spec fn outranks(choice: Slump?, length: Int, to: Int, taken: [Slump], left_after: [Int]) -> Bool {
  if not is_free_run(to - length + 1, to, taken, left_after) { return true }

  left = left_after[to - length..to].sum()
  slump = choice else return left <= 0
  left < slump.left or (left == slump.left and wins_tie(slump, length, to))
}

spec fn wins_tie(slump: Slump, length: Int, to: Int) -> Bool {
  own_length = slump.to - slump.from + 1
  own_length < length or (own_length == length and slump.to <= to)
}
