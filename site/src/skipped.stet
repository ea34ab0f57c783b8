// Finds the numbers that a walked row skips between its plots, so that they get lines too.
import ./entries { Place, Row }

// Any more than this together are a jump in the numbering.
const most_skipped = 10

// Whether a place is among the ten numbers or fewer that lie between these two.
pub spec fn is_in_short_run(place: Place, below: Place, above: Place) -> Bool {
  below.row == place.row
    and above.row == place.row
    and below.number < place.number < above.number
    and above.number - below.number - 1 <= 10
}

pub spec fn is_between(listed: [Place], place: Place) -> Bool {
  any below in listed {
    any above in listed { is_in_short_run(place, below, above) }
  }
}

pub spec fn is_in_order(places: [Place]) -> Bool {
  opaque
  every at in 0..places.size {
    every earlier in 0..at {
      places[earlier].row != places[at].row or places[earlier].number < places[at].number
    }
  }
}

// Returns the listed plots and the skipped ones, in walking order.
pub fn with_skipped(listed: [Place], walked_rows: Set<Row>) -> List<Place> {
  claim every place: Place {
    result.has(place)
      == (listed.has(place) or (walked_rows.has(place.row) and is_between(listed, place)))
  }

  claim every place: Place { result.count(other => other == place) <= 1 }
  claim is_in_order(result)

  known = Set.of(listed)
  var places = copy known
  for done, place in listed {
    invariant every it: Place {
      places.has(it)
        == (listed.has(it)
          or (walked_rows.has(it.row)
            and any below in listed[..done] { follows(it, below, listed) }))
    }

    if not walked_rows.has(place.row) { continue }
    next = next_in_reach(place, known) else continue
    spec before = places
    for number in place.number + 1..next {
      invariant every it: Place {
        places.has(it)
          == (before.has(it) or (it.row == place.row and place.number < it.number < number))
      }

      places.add(Place { row: place.row, number })
    }
  }

  prove every it: Place {
    if not listed.has(it) {
      is_between(listed, it) == any below in listed { follows(it, below, listed) }
    }
  } by {
    a_short_run_follows_a_plot(listed, it)
  }

  in_walking_order(places)
}

fn in_walking_order(places: Set<Place>) -> List<Place> {
  claim every place: Place { result.has(place) == places.has(place) }
  claim every place: Place { result.count(other => other == place) <= 1 }
  claim is_in_order(result)

  places.keys().sorted_by(place => place.order())
}

// Whether a place is in the short run that begins just after `below`.
spec fn follows(place: Place, below: Place, listed: [Place]) -> Bool {
  has_end = any above in listed { is_in_short_run(place, below, above) }
  has_end and not any it in listed {
    it.row == place.row and below.number < it.number <= place.number
  }
}

proof fn a_short_run_follows_a_plot(listed: [Place], place: Place) {
  claim if not listed.has(place) {
    is_between(listed, place) == any below in listed { follows(place, below, listed) }
  }
}

// The number of the row's next plot, unless there's a jump before it.
fn next_in_reach(place: Place, known: Set<Place>) -> Int? {
  claim if result is some(next) {
    place.number < next <= place.number + 11 and known.has(Place { row: place.row, number: next })
  }

  claim every it in known {
    if it.row == place.row and place.number < it.number <= place.number + 11 {
      result is some(next) and next <= it.number
    }
  }

  for number in place.number + 1..=place.number + 1 + most_skipped {
    if known.has(Place { row: place.row, number }) { return number }
  }

  none
}
