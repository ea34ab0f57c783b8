// Arranges one row for its drawing, with the stones above and the register's plots below. Places
// are counted in columns, and a plot is widened if more than one stone stands on it.
import ./entries { Entry, Place }
import ./outcomes { has_burial, has_stone, outcome }
import ./pairing { Plot }
import ./phrases { capitalized }
import ./shifts { Shift, plot_under }

pub data Stone { key place: Place, column: Int, caption: List<Text>, is_matched: Bool }

pub data Grave {
  key place: Place,
  column: Int,
  width: Int,
  caption: List<Text>,
  is_unmarked_burial: Bool,
  is_walked: Bool,
  needs_visit: Bool,
}

pub data Scene { stones: List<Stone> = [], graves: List<Grave> = [], width: Int = 0 }

pub spec fn Grave.looks_empty(self) -> Bool { @caption is [] | ["vacant"] | ["no record"] }

pub spec fn Grave.shows(self, plot: Plot) -> Bool {
  @place == plot.place
    and @looks_empty() == (not has_burial(plot) and not plot.is_in_doubt())
    and (not has_burial(plot)
      or is_caption_for(@caption, plot.pairs.filter_map(pair => pair.registered)))
    and @is_unmarked_burial == (has_burial(plot) and not has_stone(plot))
    and @is_walked == plot.is_walked
}

// Whether the stone with this number stands on the plot.
spec fn bears(plot: Plot, stone: Place) -> Bool {
  plot.pairs.any(pair => pair.noted is some(entry) and entry.is_person() and entry.place == stone)
}

// The last of its three lines has the first person's year, and counts all the others.
spec fn is_caption_for(lines: [Text], found: [Entry]) -> Bool {
  everyone = found.filter_map(entry => entry.person)
  first = everyone.first() else return false
  others = if everyone.size == 1 { "" } else { " +{everyone.size - 1}" }
  lines.size == 3 and lines[2] == "{first.year else "????"}{others}"
}

pub fn Scene.new(plots: [Plot]) -> Scene {
  claim result.graves.size == plots.size
  claim every at in 0..plots.size { result.graves[at].shows(plots[at]) }
  claim every place: Place {
    result.stones.count(stone => stone.place == place) == plots.count(plot => bears(plot, place))
  }

  var scene = Scene {}
  for done, plot in plots {
    invariant scene.graves.size == done
    invariant every at in 0..done { scene.graves[at].shows(plots[at]) }

    stones = stones_on(plot, scene.width)
    width = max(stones.size, 1)
    scene.graves.push(Grave {
      place: plot.place,
      column: scene.width,
      width,
      caption: grave_caption(plot),
      is_unmarked_burial: has_burial(plot) and stones.is_empty(),
      is_walked: plot.is_walked,
      needs_visit: outcomes.standing(plot) == :revisit,
    })

    scene.stones.append(stones)
    scene.width += width
  }

  scene
}

// The column that a stone would move to if these shifts were accepted.
pub fn Scene.destination(self, stone: Stone, proposed: [Shift]) -> Int? {
  target = plot_under(stone.place, proposed)
  if target == stone.place { return none }
  @graves.first_where(grave => grave.place == target)?.column
}

fn stones_on(plot: Plot, first_column: Int) -> List<Stone> {
  claim every place: Place {
    result.count(stone => stone.place == place) == Int(bears(plot, place))
  }

  claim result.is_empty() == not has_stone(plot)

  inscriptions = plot.pairs.filter_map(pair => pair.noted).filter(entry => entry.is_person())
  var stones = List<Stone>()
  places = inscriptions.map(entry => entry.place).sorted_by(place => place.number)
  prove every place: Place { places.has(place) == bears(plot, place) }
  for done, place in places {
    invariant every it: Place {
      stones.count(stone => stone.place == it) == Int(places[..done].has(it))
    }

    if stones.any(stone => stone.place == place) { continue }
    stones.push(Stone {
      place,
      column: first_column + stones.size,
      caption: caption(inscriptions.filter(entry => entry.place == place)),
      is_matched: plot.pairs.any(
        pair => pair.noted?.place == place and outcome(plot, pair).is_match()
      ),
    })
  }

  stones
}

fn grave_caption(plot: Plot) -> List<Text> {
  registered = plot.pairs.filter_map(pair => pair.registered)
  if has_burial(plot) { return caption(registered) }
  if plot.is_in_doubt() { return ["possible", "burial"] }
  if registered.is_empty() { ["no record"] } else { ["vacant"] }
}

// There's room for two words of the first name, its year, and how many more people there are.
fn caption(found: [Entry]) -> List<Text> {
  claim if found.any(entry => entry.is_person()) { is_caption_for(result, found) }

  everyone = found.filter_map(entry => entry.person)
  person = everyone.first() else return []
  more = if everyone.size > 1 { " +{everyone.size - 1}" } else { "" }
  footer = "{person.year else "????"}{more}"
  match person.name.words.map(word => capitalized(word)) {
    [] => ["?", "", footer]
    [only] => [only, "", footer]
    [first, .., last] => [first, last, footer]
  }
}
