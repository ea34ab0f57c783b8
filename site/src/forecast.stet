// Counts the matches that accepting a finding would give. It isn't enough that a stone fits a
// burial, since another stone on that plot may take it first. So this pairs them as the form does.
import ./entries { Entry, Place, Span }
import ./findings { Finding, is_rising }
import ./grouping { by_plot, entries_at, filed_at }
import ./pairing { Plot, are_pairs_at, is_matched_in, pair_up }
import ./shifts { Shift, stands_on }

// Returns the numbers of the finding's stones that match once it joins the shifts in force.
pub fn matched_stones(
  finding: Finding,
  register: [Entry],
  walk: [Entry],
  in_force: [Shift],
) -> List<Int> {
  // These claims are for findings that `findings.find` could have offered.
  spec accepted = in_force + [finding.shift]
  spec is_offered = finding.is_well_formed() and finding.has_all_its_stones(walk)
  claim every number in result { finding.stones().has(number) }
  claim if is_offered { is_rising(result) }
  claim if is_offered {
    every it in finding.witnesses {
      is_foretold(it.number, result.has(it.number), finding.shift, register, walk, accepted)
    }
  }

  shift = finding.shift

  // No shift can bring a stone to these plots from further off.
  reach = furthest(in_force + [shift])
  nearby = Span {
    row: shift.row,
    first: shift.first + shift.by - reach,
    last: shift.last + shift.by + reach,
  }

  registered = by_plot(register.filter(entry => nearby.has(entry.place)), [])
  noted = by_plot(walk.filter(entry => nearby.has(entry.place)), in_force + [shift])

  var matched = List<Int>()
  for done, witness in finding.witnesses {
    invariant every number in matched {
      any at in 0..done { finding.witnesses[at].number == number }
    }

    invariant if is_offered { is_rising(matched) }
    invariant if is_offered {
      every it in finding.witnesses[..done] {
        is_foretold(it.number, matched.has(it.number), shift, register, walk, accepted)
      }
    }

    prove finding.stones()[done] == witness.number
    prove if is_offered { shift.first <= witness.number <= shift.last }
    prove if is_offered {
      every at in 0..done { finding.stones()[at] < witness.number }
    }

    prove if is_offered {
      every at in 0..done { finding.witnesses[at].number < witness.number }
    }

    stone = Place { row: shift.full_row(), number: witness.number }
    plot = Place { row: shift.full_row(), number: witness.number + shift.by }
    pairs = pair_up(entries_at(registered, plot), entries_at(noted, plot))
    prove if is_offered { are_pairs_at(pairs, plot, register, walk, accepted) } by {
      only_nearby_entries_count(register, [], reach, nearby, plot)
      only_nearby_entries_count(walk, accepted, reach, nearby, plot)
    }

    if is_matched_in(pairs, stone) { matched.push(stone.number) }
  }

  matched
}

fn furthest(in_force: [Shift]) -> Int {
  claim result >= 0 and in_force.all(shift => -result <= shift.by <= result)

  var most = 0
  for shift in in_force { most = max(most, shift.by.abs()) }
  most
}

// Whether the form bears out `is_matched` for this stone of the shift.
pub spec fn is_foretold(
  number: Int,
  is_matched: Bool,
  shift: Shift,
  register: [Entry],
  walk: [Entry],
  in_force: [Shift],
) -> Bool {
  every stone: Place {
    every plot: Plot {
      is_this_stone = stone.row == shift.full_row() and stone.number == number
      is_its_plot = plot.place.row == shift.full_row() and plot.place.number == number + shift.by
      if is_this_stone
          and is_its_plot
          and are_pairs_at(plot.pairs, plot.place, register, walk, in_force) {
        is_matched_in(plot.pairs, stone) == is_matched
      }
    }
  }
}

proof fn only_nearby_entries_count(
  list: [Entry],
  in_force: [Shift],
  reach: Int,
  nearby: Span,
  plot: Place,
) {
  require reach >= 0 and in_force.all(shift => -reach <= shift.by <= reach)
  require nearby.row == plot.row.label
    and nearby.first + reach <= plot.number <= nearby.last - reach
  claim filed_at(list.filter(entry => nearby.has(entry.place)), in_force, plot)
    == filed_at(list, in_force, plot)
}
