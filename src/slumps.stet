// The stretches of an edition that lost the most readers.

const max_slumps = 3
const max_length = 5

// Panels are numbered from 1, and both ends are included.
pub data Slump { from: Int, to: Int, left: Int }

// Returns the slumps, worst first, given how many readers left after each panel.
pub fn find(left_after: [Int]) -> List<Slump> {
  var taken = List<Slump>()
  while taken.size < max_slumps { taken.push(worst_beside(taken, left_after) else break) }

  taken
}

// Shorter runs are tried first, and then earlier ones, since that's how a tie goes.
fn worst_beside(taken: [Slump], left_after: [Int]) -> Slump? {
  var worst: Slump? = none
  for length in 1..max_length + 1 {
    for to in length..left_after.size + 1 {
      run = Slump { from: to - length + 1, to, left: left_after[to - length..to].sum() }
      is_free = taken.all(other => other.to < run.from or run.to < other.from)
      if is_free and run.left > (worst?.left else 0) { worst = run }
    }
  }

  worst
}
