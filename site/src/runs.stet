// Works out how far each stone of a row seems to stand from the plot with its number.
import ./people { Verdict }

// No one slip of more places than this is looked for, though several may add up to more.
const reach = 10

// Each slip costs less than one match earns, so a lone stone between two unmarked graves is still
// placed. To slip and then slip back costs more, so one chance likeness can't do it.
const slip_cost = 7

table score(verdict: Verdict) -> Int {
  :exact or :close => 10
  :doubtful        => 3
  else             => 0
}

// The stones at the indexes `from..to` are all `by` places out.
pub data Run { from: Int, to: Int, by: Int }

pub spec fn are_well_formed(runs: [Run], count: Int) -> Bool {
  every at, run in runs {
    0 <= run.from < run.to <= count and every earlier in 0..at { runs[earlier].to <= run.from }
  }
}

// Splits a row of `count` stones into the runs that score best. `judge` says how well the stone at
// an index fits when it's moved by so many places.
pub fn split_row(count: Size, judge: fn(Int, Int) -> Verdict) -> List<Run> {
  claim are_well_formed(result, count)

  drifts = follow_drift(count, judge)
  widest = reach + (drifts.map(drift => drift.abs()).max() else 0)

  // This is the most that a stone and all those after it can score, for each place it could have.
  var best = List.filled(count + 1, List.filled(2 * widest + 1, 0))
  for stone in reverse 0..count {
    after_slip = highest(best[stone + 1]) - slip_cost
    for by in -widest..=widest {
      is_in_reach = by.abs() <= reach or (by - drifts[stone]).abs() <= reach
      earned = if is_in_reach { score(judge(stone, by)) } else { 0 }
      best[stone][by + widest] = earned + max(best[stone + 1][by + widest], after_slip)
    }
  }

  var runs = List<Run>()
  for stone in 0..count {
    invariant are_well_formed(runs, stone)

    by = next_offset(best[stone], widest, runs.last()?.by else 0)
    if runs.last()?.by == by {
      runs[runs.size - 1].to += 1
    } else {
      runs.push(Run { from: stone, to: stone + 1, by })
    }
  }

  runs
}

// Returns how far out the last stone to match was, at each stone. This only says where to look, and
// saves judging every stone against every plot.
fn follow_drift(count: Size, judge: fn(Int, Int) -> Verdict) -> List<Int> {
  var drifts = List<Int>(), drift = 0
  nearest_first = List.filled_by(2 * reach + 1, at => at - reach).sorted_by(slip => slip.abs())
  for stone in 0..count {
    drifts.push(drift)
    slip = nearest_first.first_where(it => judge(stone, drift + it).is_match) else 0
    drift += slip
  }

  drifts
}

// A stone goes with the one before it unless it's better off slipping, so one that can't be read
// is carried along by its run.
fn next_offset(scores: [Int], widest: Int, current: Int) -> Int {
  top = highest(scores)
  if scores[current + widest] >= top - slip_cost { return current }
  List
      .filled_by(scores.size, at => at - widest)
      .filter(by => scores[by + widest] == top)
      .min_by(by => (by - current).abs())
    else panic("some offset has the top score")
}

fn highest(scores: [Int]) -> Int { scores.max() else panic("every offset has a score") }
