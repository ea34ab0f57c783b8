import ./helpers { plots_of, row_of }

fn remarks_on(met: List<Int>) -> List<Text> {
  plots = plots_of(row_of([1, 2]), row_of(met))
  plots.map(plot => remark(plot, plot.pairs[0], Unmatched(plots)))
}

test "a stray stone is pointed to a burial only if that has no stone already" {
  expect remarks_on([9, 1]) == ["", "The stone fits the burial at A1."]
  expect remarks_on([1, 1]) == ["", ""]
}
