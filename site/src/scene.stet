// Arranges one row for its drawing, with the stones above and the register's plots below. Places
// are counted in columns, and a plot is widened if more than one stone stands on it.
import unicode
import ./entries { Entry, Place }
import ./outcomes { has_burial, outcome }
import ./pairing { Plot }
import ./shifts { Shift, plot_under }

pub data Stone { key place: Place, column: Int, caption: List<Text>, is_matched: Bool }

pub data Grave {
  key place: Place,
  column: Int,
  width: Int,
  caption: List<Text>,
  is_unmarked_burial: Bool,
  is_walked: Bool,
  needs_visit: Bool,
}

pub data Scene { stones: List<Stone> = [], graves: List<Grave> = [], width: Int = 0 }

pub fn Scene.new(plots: [Plot]) -> Scene {
  var scene = Scene {}
  for plot in plots {
    stones = stones_on(plot, scene.width)
    width = max(stones.size, 1)
    scene.graves.push(Grave {
      place: plot.place,
      column: scene.width,
      width,
      caption: grave_caption(plot),
      is_unmarked_burial: has_burial(plot) and stones.is_empty(),
      is_walked: plot.is_walked,
      needs_visit: outcomes.standing(plot) == :revisit,
    })

    scene.stones.append(stones)
    scene.width += width
  }

  scene
}

// The column that a stone would move to if these shifts were accepted.
pub fn Scene.destination(self, stone: Stone, proposed: [Shift]) -> Int? {
  target = plot_under(stone.place, proposed)
  if target == stone.place { return none }
  @graves.first_where(grave => grave.place == target)?.column
}

fn stones_on(plot: Plot, first_column: Int) -> List<Stone> {
  inscriptions = plot.pairs.filter_map(pair => pair.noted).filter(entry => entry.is_person())
  var stones = List<Stone>()
  for place in inscriptions.map(entry => entry.place).sorted_by(place => place.number) {
    if stones.last()?.place == place { continue }
    stones.push(Stone {
      place,
      column: first_column + stones.size,
      caption: caption(inscriptions.filter(entry => entry.place == place)),
      is_matched: plot.pairs.any(
        pair => pair.noted?.place == place and outcome(plot, pair).is_match()
      ),
    })
  }

  stones
}

fn grave_caption(plot: Plot) -> List<Text> {
  registered = plot.pairs.filter_map(pair => pair.registered)
  if has_burial(plot) { return caption(registered) }
  if plot.doubt is not none { return ["possible", "burial"] }
  if registered.is_empty() { ["no record"] } else { ["vacant"] }
}

// There's room for two words of the first name, its year, and how many more people there are.
fn caption(found: [Entry]) -> List<Text> {
  everyone = found.filter_map(entry => entry.person)
  person = everyone.first() else return []
  more = if everyone.size > 1 { " +{everyone.size - 1}" } else { "" }
  footer = "{person.year else "????"}{more}"
  match person.name.words.map(word => capitalized(word)) {
    [] => ["?", "", footer]
    [only] => [only, "", footer]
    [first, .., last] => [first, last, footer]
  }
}

fn capitalized(word: Str) -> Text {
  initial = unicode.first_graphemes(word, 1)
  unicode.upper(initial) + word[initial.size..]
}
