// Files the entries of a list under the plots that they belong to.
import ./entries { Entry, Place }
import ./shifts { Shift, plot_under, stands_on }

pub type Groups = Map<Place, List<Entry>>

pub fn by_plot(list: [Entry], in_force: [Shift]) -> Groups {
  claim every entry in list { result.has(plot_under(entry.place, in_force)) }
  claim is_grouped(result, list, in_force)
  claim every place: Place { entries_at(result, place) == filed_at(list, in_force, place) }
  claim every _, group in result { not group.is_empty() }

  var groups = Map<Place, List<Entry>>()
  for done, entry in list {
    invariant is_grouped(groups, list[..done], in_force)
    invariant every place: Place {
      entries_at(groups, place) == filed_at(list[..done], in_force, place)
    }

    groups.get_or_insert(plot_under(entry.place, in_force), []).push(entry)
  }

  groups
}

// The entries that belong to a plot, in the order that they were entered.
pub spec fn filed_at(list: [Entry], in_force: [Shift], place: Place) -> [Entry] {
  list.filter(entry => stands_on(entry.place, in_force, place))
}

spec fn is_grouped(groups: Groups, list: [Entry], in_force: [Shift]) -> Bool {
  every place: Place {
    every entry: Entry {
      times(entries_at(groups, place), entry)
        == if plot_under(entry.place, in_force) == place { times(list, entry) } else { 0 }
    }
  }
}

pub fn entries_at(groups: Groups, place: Place) -> [Entry] { groups.get(place) else [] }

// Each plot that either list has.
pub fn places_in(registered: Groups, noted: Groups) -> List<Place> {
  claim every place: Place {
    result.has(place) == (registered.has(place) or noted.has(place))
  }

  claim every place: Place { result.count(other => other == place) <= 1 }

  var places = List<Place>()
  for place, _ in registered { places.push(place) }

  for place, _ in noted {
    invariant every wanted: Place {
      is_done = registered.has(wanted) or (noted.has(wanted) and not _rest.has(wanted))
      places.count(other => other == wanted) == if is_done { 1 } else { 0 }
    }

    if not registered.has(place) { places.push(place) }
  }

  places
}

pub spec fn times(list: [Entry], entry: Entry) -> Int { list.count(other => other == entry) }
