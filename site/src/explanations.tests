import ./helpers { plots_of, row_of }

fn explained(met: List<Int>) -> List<Text> {
  plots = plots_of(row_of([1, 2]), row_of(met))
  plots.map(plot => explanation(plot, plot.pairs[0], Unmatched(plots)))
}

test "a stray stone is pointed to a burial only if that has no stone already" {
  expect explained([9, 1]) == ["", "The stone fits the burial at A1."]
  expect explained([1, 1]) == ["", ""]
}
