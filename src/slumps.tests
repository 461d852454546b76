fn found(left_after: [Int]) -> List<(Int, Int, Int)> {
  find(left_after).map(slump => (slump.from, slump.to, slump.left))
}

test "a run that lost nobody is no slump" {
  expect found([0]) == [] and found([0, 0, 0, 0, 0, 0]) == []
}

test "a tie goes to the shorter run, and then to the earlier" {
  expect found([1, 1, 0, 0, 0, 0, 0, 2, 0, 0, 0, 0, 2]) == [(8, 8, 2), (13, 13, 2), (1, 2, 2)]
}

test "a slump may span panels that lost nobody, but not another slump" {
  expect found([1, 0, 0, 0, 1]) == [(1, 5, 2)]
  expect found([1, 9, 0, 0, 0, 9, 1]) == [(2, 6, 18), (1, 1, 1), (7, 7, 1)]
}

test "there are three slumps at most, of five panels at most" {
  expect found(List.filled(500, 1)) == [(1, 5, 5), (6, 10, 5), (11, 15, 5)]
}
