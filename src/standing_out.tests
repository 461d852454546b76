test "a panel stands out with two lingerers or more, who are a third of its reach" {
  expect stands_out(PanelTotals { lingerers: 2, reach: 6 })
  expect not stands_out(PanelTotals { lingerers: 2, reach: 7 })
  expect not stands_out(PanelTotals { lingerers: 1, reach: 1 })
  expect not stands_out(PanelTotals {})
}

fn runs_of(counts: [Int]) -> List<(Int, Int)> {
  runs(counts.map(lingerers => PanelTotals { lingerers, reach: 3 })).map(run => (run.from, run.to))
}

test "each run of panels that stand out is whole, wherever it starts and ends" {
  expect runs_of([2, 2, 2, 1, 3, 0, 0, 2, 2]) == [(1, 3), (5, 5), (8, 9)]
  expect runs_of([0, 1, 0]) == []
}
