// Lays the two lists side by side, plot by plot.
import ./doubts { Doubt, Leads, are_the_doubts, has_gap_with_remark, is_filed_under, is_in_doubt }
import ./entries { Entry, Place, Row }
import ./grouping { by_plot, entries_at, filed_at, places_in, times }
import ./partners
import ./people { Likeness, Verdict }
import ./reading { Source, Stray }
import ./shifts { Shift, plot_under, stands_on }
import ./skipped { is_between, is_in_order, is_in_short_run, with_skipped }

// One line of the form, which has an entry from either list or from both. A skipped number's has
// neither.
pub data Pair { registered: Entry?, noted: Entry? }

pub const blank = Pair { registered: none, noted: none }

pub spec fn Pair.entry_from(self, source: Source) -> Entry? {
  if source == :register { @registered } else { @noted }
}

// A plot has several pairs if several people share the grave. It has been walked if the notes have
// anything for its row. If no burial is filed here, `doubts` say why there may still be one.
pub data Plot { place: Place, pairs: List<Pair>, is_walked: Bool, doubts: List<Doubt> }

pub fn Plot.is_in_doubt(self) -> Bool { not @doubts.is_empty() }

pub fn likeness(registered: Entry, noted: Entry) -> Likeness? {
  people.compare(try registered.person, try noted.person)
}

pub fn verdict(registered: Entry, noted: Entry) -> Verdict {
  likeness(registered, noted)?.verdict() else :different
}

pub fn Pair.is_match(self) -> Bool {
  @registered is some(registered) and @noted is some(noted) and verdict(registered, noted).is_match
}

pub fn is_matched_in(pairs: [Pair], stone: Place) -> Bool {
  pairs.any(pair => pair.noted?.place == stone and pair.is_match())
}

pub fn lay_out(register: [Entry], strays: [Stray], walk: [Entry], in_force: [Shift]) -> List<Plot> {
  // Every entry appears once. Its plot is on the form, no plot is there twice, and a plot has
  // just the entries that belong to it.
  claim every entry in register { result.any(plot => plot.place == entry.place) }
  claim every entry in walk {
    result.any(plot => plot.place == plot_under(entry.place, in_force))
  }

  claim every place: Place { result.count(plot => plot.place == place) <= 1 }
  claim every plot in result {
    every entry: Entry {
      times_registered(plot.pairs, entry)
        == if entry.place == plot.place { times(register, entry) } else { 0 }
    }
  }

  claim every plot in result {
    every entry: Entry {
      times_noted(plot.pairs, entry)
        == if plot_under(entry.place, in_force) == plot.place { times(walk, entry) } else { 0 }
    }
  }

  claim every plot in result {
    are_pairs_at(plot.pairs, plot.place, register, walk, in_force)
  }

  // Besides the entries' plots, there are just the numbers that a walked row skips.
  claim are_the_forms_places(result.map(plot => plot.place), register, walk, in_force)
  claim is_in_order(result.map(plot => plot.place))

  claim every plot in result { not plot.pairs.is_empty() }
  claim every plot in result {
    plot.is_walked == walk.any(entry => entry.place.row == plot.place.row)
  }

  claim every plot in result {
    plot.is_in_doubt() == is_in_doubt(register, strays, walk, in_force, plot.place)
  }

  claim every plot in result {
    are_the_doubts(plot.doubts, register, strays, walk, in_force, plot.place)
  }

  registered = by_plot(register, [])
  noted = by_plot(walk, in_force)
  walked_rows = Set.of(walk.map(entry => entry.place.row))
  listed = places_in(registered, noted)
  places = with_skipped(listed, walked_rows)
  prove every place: Place {
    listed.has(place) == is_listed(register, walk, in_force, place)
  }

  prove every row: Row {
    walked_rows.has(row) == walk.any(entry => entry.place.row == row)
  }

  proof the_places_are_the_forms(places, listed, walked_rows, register, walk, in_force)
  prove every entry in register { places.has(entry.place) }
  prove every entry in walk { places.has(plot_under(entry.place, in_force)) }

  leads = Leads(register, strays, walk, in_force, Set.of(places.map(place => place.row)))
  prove every place: Place {
    entries_at(registered, place).is_empty() == not any entry in register { entry.place == place }
  }

  prove every place: Place {
    entries_at(registered, place).any(entry => entry.is_person()) == is_filed_under(register, place)
  }

  prove every place: Place {
    entries_at(noted, place).any(entry => entry.gap_remark is not none)
      == has_gap_with_remark(walk, in_force, place)
  }

  prove every place in places {
    found = leads.doubts_about(place, entries_at(registered, place), entries_at(noted, place))
    are_the_doubts(found, register, strays, walk, in_force, place)
      and (not found.is_empty()) == is_in_doubt(register, strays, walk, in_force, place)
  }

  places.map(place => {
    (filed, standing) = (entries_at(registered, place), entries_at(noted, place))
    Plot {
      place,
      pairs: pair_up(filed, standing),
      is_walked: walked_rows.has(place.row),
      doubts: leads.doubts_about(place, filed, standing),
    }
  })
}

// Whether either list has an entry for this plot, with these shifts in force.
pub spec fn is_listed(register: [Entry], walk: [Entry], in_force: [Shift], place: Place) -> Bool {
  opaque
  register.any(entry => entry.place == place)
    or walk.any(entry => stands_on(entry.place, in_force, place))
}

pub spec fn are_the_forms_places(
  places: [Place],
  register: [Entry],
  walk: [Entry],
  in_force: [Shift],
) -> Bool {
  opaque
  every place: Place {
    is_walked = walk.any(entry => entry.place.row == place.row)
    is_skipped = any below: Place {
      any above: Place {
        is_listed(register, walk, in_force, below)
          and is_listed(register, walk, in_force, above)
          and is_in_short_run(place, below, above)
      }
    }

    places.has(place) == (is_listed(register, walk, in_force, place) or (is_walked and is_skipped))
  }
}

proof fn the_places_are_the_forms(
  places: [Place],
  listed: [Place],
  walked_rows: Set<Row>,
  register: [Entry],
  walk: [Entry],
  in_force: [Shift],
) {
  require every place: Place {
    listed.has(place) == is_listed(register, walk, in_force, place)
  }

  require every row: Row {
    walked_rows.has(row) == walk.any(entry => entry.place.row == row)
  }

  require every place: Place {
    places.has(place)
      == (listed.has(place) or (walked_rows.has(place.row) and is_between(listed, place)))
  }

  claim are_the_forms_places(places, register, walk, in_force)
}

// A plot's pairs depend only on the entries that belong to it.
pub spec fn are_pairs_at(
  pairs: [Pair],
  place: Place,
  register: [Entry],
  walk: [Entry],
  in_force: [Shift],
) -> Bool {
  opaque
  (registered, noted) = (filed_at(register, [], place), filed_at(walk, in_force, place))
  pair_up(registered, noted) returns _ and pairs == pair_up(registered, noted)
}

// Whether one side of the pairs has each of these entries, and no others.
pub spec fn has_just(pairs: [Pair], source: Source, list: [Entry]) -> Bool {
  opaque
  every entry: Entry {
    pairs.count(pair => pair.entry_from(source) == entry) == times(list, entry)
  }
}

pub spec fn times_registered(pairs: [Pair], entry: Entry) -> Int {
  pairs.count(pair => pair.registered == entry)
}

pub spec fn times_noted(pairs: [Pair], entry: Entry) -> Int {
  pairs.count(pair => pair.noted == entry)
}

// The surest pairs are made first, so that a worn name can't take a burial that a clear one fits.
// Whatever is left over is then set side by side, however much it differs.
pub fn pair_up(registered: [Entry], noted: [Entry]) -> List<Pair> {
  claim every entry: Entry { times_registered(result, entry) == times(registered, entry) }
  claim every entry: Entry { times_noted(result, entry) == times(noted, entry) }
  claim has_just(result, :register, registered) and has_just(result, :walk, noted)

  // A plot with no entries has one blank line, and no other plot has any.
  claim if registered.is_empty() and noted.is_empty() {
    result == [blank]
  } else {
    not result.is_empty() and not result.has(blank)
  }

  if registered.is_empty() and noted.is_empty() { return [blank] }
  var pairs = registered.map(entry => Pair { registered: entry, noted: none })
  var waiting: List<Entry> = noted
  for wanted in reverse Verdict.all {
    invariant every entry: Entry { times_registered(pairs, entry) == times(registered, entry) }
    invariant every entry: Entry {
      times_noted(pairs, entry) + times(waiting, entry) == times(noted, entry)
    }

    waiting = seat(edit pairs, waiting, wanted)
  }

  pairs + waiting.map(entry => Pair { registered: none, noted: entry })
}

// Sets as many notes as it can beside free burials that get this verdict, and returns the rest.
fn seat(edit pairs: List<Pair>, waiting: [Entry], wanted: Verdict) -> List<Entry> {
  claim every entry: Entry {
    times_registered(pairs, entry) == times_registered(old pairs, entry)
  }

  claim every entry: Entry {
    times_noted(pairs, entry) + times(result, entry)
      == times_noted(old pairs, entry) + times(waiting, entry)
  }

  chosen = partners.choose(fits_among(pairs, waiting, wanted))
  var rest = List<Entry>()
  for done, note in waiting {
    invariant every entry: Entry {
      times_noted(pairs, entry) + times(rest, entry)
        == times_noted(old pairs, entry) + times(waiting[..done], entry)
    }

    // The choice is only tested, so the proof that no note is lost doesn't trust it.
    if chosen.get(done) is some(index) and pairs.get(index) is some(pair) and pair.noted is none {
      pairs[index].noted = note
    } else {
      rest.push(note)
    }
  }

  rest
}

// The positions of each note and each free burial that would get this verdict.
fn fits_among(pairs: [Pair], waiting: [Entry], wanted: Verdict) -> List<(Int, Int)> {
  var fits = List<(Int, Int)>()
  for at, note in waiting {
    for index, pair in pairs {
      if pair.noted is none and pair.would_get(wanted, note) { fits.push((at, index)) }
    }
  }

  fits
}

fn Pair.would_get(self, wanted: Verdict, noted: Entry) -> Bool {
  @registered is some(registered) and verdict(registered, noted) == wanted
}
