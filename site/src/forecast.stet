// Counts the matches that accepting a finding would give. It isn't enough that a stone fits a
// burial, since another stone on that plot may take it first. So this pairs them as the form does.
import ./entries { Entry, Place, Span }
import ./findings { Finding }
import ./grouping { by_plot, entries_at }
import ./pairing { is_matched_in, pair_up }
import ./runs { reach }
import ./shifts { Shift }

// Returns the numbers of the finding's stones that match once it joins the shifts in force.
pub fn matched_stones(
  finding: Finding,
  register: [Entry],
  walk: [Entry],
  in_force: [Shift],
) -> List<Int> {
  shift = finding.shift

  // No shift can bring a stone to these plots from further off.
  nearby = Span {
    row: shift.row,
    first: shift.first + shift.by - reach,
    last: shift.last + shift.by + reach,
  }

  registered = by_plot(register.filter(entry => nearby.has(entry.place)), [])
  noted = by_plot(walk.filter(entry => nearby.has(entry.place)), in_force + [shift])

  var matched = List<Int>()
  for witness in finding.witnesses {
    plot = Place { row: shift.row, number: witness.number + shift.by }
    pairs = pair_up(entries_at(registered, plot), entries_at(noted, plot))
    if is_matched_in(pairs, Place { row: shift.row, number: witness.number }) {
      matched.push(witness.number)
    }
  }

  matched
}
