// Finds the numbers that a walked row skips between its plots, so that they get lines too.
import ./entries { Place, Row }

// Any more than this together are a jump in the numbering.
const most_skipped = 10

// Returns the listed plots and the skipped ones, in walking order.
pub fn with_skipped(listed: [Place], walked_rows: Set<Row>) -> List<Place> {
  known = Set.of(listed)
  var places = copy known
  for place in listed {
    if not walked_rows.has(place.row) { continue }
    next = next_in_reach(place, known) else continue
    for number in place.number + 1..next { places.add(Place { row: place.row, number }) }
  }

  places.into_list().sorted_by(place => place.order())
}

// The number of the row's next plot, unless there's a jump before it.
fn next_in_reach(place: Place, known: Set<Place>) -> Int? {
  for number in place.number + 1..=place.number + 1 + most_skipped {
    if known.has(Place { row: place.row, number }) { return number }
  }

  none
}
