// A burial is filed under one plot at most, and that reading may be wrong. This says which other
// plots it could be in, so that they aren't called empty.
import ./entries { Entry, Place, Span }
import ./reading { Stray }

// Whether the register leaves any room for a burial in this plot.
pub spec fn may_hold_burial(register: [Entry], strays: [Stray], plot: Place) -> Bool {
  is_listed = any entry in register { entry.place == plot }
  is_filed_under(register, plot)
    or is_named(register, strays, plot)
    or (not is_listed and has_unplaced_line(register, strays, plot))
    or is_in_unknown_row(register, plot)
}

pub spec fn is_filed_under(register: [Entry], plot: Place) -> Bool {
  any entry in register { entry.person is not none and entry.place == plot }
}

spec fn is_named(register: [Entry], strays: [Stray], plot: Place) -> Bool {
  register.any(entry => entry.person is not none and is_among(plot, entry.mentions))
    or strays.any(stray => stray.source == :register and is_among(plot, stray.mentions))
}

spec fn has_unplaced_line(register: [Entry], strays: [Stray], plot: Place) -> Bool {
  strays.any(stray => stray.source == :register)
    or (plot.row.label != ""
      and register.any(entry => entry.person is not none and entry.place.row.label == ""))
}

// The register may have this row under another name.
pub spec fn is_in_unknown_row(register: [Entry], plot: Place) -> Bool {
  register.any(entry => entry.person is not none)
    and not register.any(entry => entry.place.row == plot.row)
}

spec fn is_among(plot: Place, spans: [Span]) -> Bool {
  any span in spans {
    span.row == plot.row.label and span.first <= plot.number <= span.last
  }
}

// Why a plot that has no burial filed under it may still hold one.
pub type Doubt = line(LooseLine) | unknown_row

// A line of the register, and the row that it was filed in. A stray has none.
pub data LooseLine { line_number: Int, text: Text, row: Text?, mentions: List<Span> }

pub fn LooseLine.names(self, plot: Place) -> Bool {
  claim result == is_among(plot, @mentions)

  @mentions.any(span => span.has(plot))
}

// "417, Ann Clark" has a number, but if the cemetery has rows, it doesn't say which she's in.
fn LooseLine.could_be_anywhere(self, plot: Place) -> Bool {
  @row is none or (@row == "" and plot.row.label != "")
}

// `rows` are those on the form. Most burials name no other plot in them, and are left out, so that
// there's little to search.
pub fn loose_lines_in(register: [Entry], strays: [Stray], rows: Set<Text>) -> List<LooseLine> {
  claim every plot: Place {
    if rows.has(plot.row.label) and not is_filed_under(register, plot) {
      result.any(line => line.names(plot)) == is_named(register, strays, plot)
    }
  }

  claim every plot: Place {
    result.any(line => line.could_be_anywhere(plot)) == has_unplaced_line(register, strays, plot)
  }

  burials = register.filter(entry => may_lie_elsewhere(entry, rows)).map(it => LooseLine {
    line_number: it.line_number,
    text: it.text,
    row: it.place.row.label,
    mentions: it.mentions,
  })

  unplaced = strays.filter(stray => stray.source == :register).map(it => LooseLine {
    line_number: it.line_number,
    text: it.text,
    row: none,
    mentions: it.mentions,
  })

  unplaced + burials
}

fn may_lie_elsewhere(entry: Entry, rows: Set<Text>) -> Bool {
  own = Span { row: entry.place.row.label, first: entry.place.number, last: entry.place.number }
  entry.is_person()
    and (own.row == "" or entry.mentions.any(span => span != own and rows.has(span.row)))
}

// Where the register lists a plot as vacant, only a line that names it can put that in doubt. But
// nobody can say that a plot has no record until every line has been placed.
pub fn doubt_about(
  plot: Place,
  filed: [Entry],
  loose: [LooseLine],
  is_row_unknown: Bool,
) -> Doubt? {
  if filed.any(entry => entry.is_person()) { return none }
  if loose.first_where(line => line.names(plot)) is some(named) { return Doubt.line(named) }
  if not filed.is_empty() { return none }
  if loose.first_where(line => line.could_be_anywhere(plot)) is some(unplaced) {
    return Doubt.line(unplaced)
  }

  if is_row_unknown { Doubt.unknown_row } else { none }
}
