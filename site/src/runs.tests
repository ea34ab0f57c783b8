// Each stone matches at just the offset given for it, or nowhere.
fn runs_of(offsets: List<Int?>) -> List<(Int, Int, Int)> {
  split_row(offsets.size, (stone, by) => if offsets[stone] == by { :exact } else { :different })
    .map(run => (run.from, run.to, run.by))
}

test "a row is split where its offset changes" {
  expect runs_of([]).is_empty()
  expect runs_of([0, 1, 2, 2]) == [(0, 1, 0), (1, 2, 1), (2, 4, 2)]
  expect runs_of([-10, -10, 10, 10]) == [(0, 2, -10), (2, 4, 10)]
}

test "a stone that can't be read goes with the one before it" {
  expect runs_of([0, none, 1, none, 1, none]) == [(0, 2, 0), (2, 6, 1)]
}

test "one chance likeness doesn't break a run" { expect runs_of([0, 0, 3, 0, 0]) == [(0, 5, 0)] }
