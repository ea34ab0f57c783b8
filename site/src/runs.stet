// Works out how far each stone of a row seems to stand from the plot with its number.
import ./people { Verdict }

// A slip of more places than this isn't looked for.
pub const reach = 10

// Each slip costs less than one match earns, so a lone stone between two unmarked graves is still
// placed. To slip and then slip back costs more, so one chance likeness can't do it.
const slip_cost = 7

table score(verdict: Verdict) -> Int {
  :exact or :close => 10
  :doubtful        => 3
  else             => 0
}

// The stones at the indexes `from..to` are all `by` places out.
pub data Run { from: Int, to: Int, by: Int }

pub spec fn are_well_formed(runs: [Run], count: Int) -> Bool {
  every at, run in runs {
    0 <= run.from < run.to <= count
      and -reach <= run.by <= reach
      and every earlier in 0..at { runs[earlier].to <= run.from }
  }
}

// Splits a row of `count` stones into the runs that score best. `judge` says how well the stone at
// an index fits when it's moved by so many places.
pub fn split_row(count: Size, judge: fn(Int, Int) -> Verdict) -> List<Run> {
  claim are_well_formed(result, count)

  // This is the most that a stone and all those after it can score, for each place it could have.
  var best = List.filled(count + 1, List.filled(2 * reach + 1, 0))
  for stone in reverse 0..count {
    after_slip = highest(best[stone + 1]) - slip_cost
    for by in -reach..=reach {
      best[stone][by + reach] =
        score(judge(stone, by)) + max(best[stone + 1][by + reach], after_slip)
    }
  }

  var runs = List<Run>()
  for stone in 0..count {
    invariant are_well_formed(runs, stone)

    by = next_offset(best[stone], runs.last()?.by else 0)
    if runs.last()?.by == by {
      runs[runs.size - 1].to += 1
    } else {
      runs.push(Run { from: stone, to: stone + 1, by })
    }
  }

  runs
}

// A stone goes with the one before it unless it's better off slipping, so one that can't be read
// is carried along by its run.
fn next_offset(scores: [Int], current: Int) -> Int {
  top = highest(scores)
  if scores[current + reach] >= top - slip_cost { return current }
  List
      .filled_by(scores.size, at => at - reach)
      .filter(by => scores[by + reach] == top)
      .min_by(by => (by - current).abs())
    else panic("some offset has the top score")
}

fn highest(scores: [Int]) -> Int { scores.max() else panic("every offset has a score") }
