// A burial is filed under one plot at most, and that reading may be wrong. This says which other
// plots it could be in, so that they aren't called empty.
import ./entries { Entry, Place, Span }
import ./reading { Stray }

// A line of the register, and the row that it was filed in. A stray has none.
pub data Doubt { line_number: Int, text: Text, row: Text?, mentions: List<Span> }

pub fn Doubt.names(self, plot: Place) -> Bool { @mentions.any(span => span.has(plot)) }

// "417, Ann Clark" has a number, but if the cemetery has rows, it doesn't say which she's in.
fn Doubt.could_be_anywhere(self, plot: Place) -> Bool {
  @row is none or (@row == "" and plot.row != "")
}

pub fn doubts_in(register: [Entry], strays: [Stray]) -> List<Doubt> {
  burials = register.filter(entry => entry.is_person()).map(it => Doubt {
    line_number: it.line_number,
    text: it.text,
    row: it.place.row,
    mentions: it.mentions,
  })

  unplaced = strays.filter(stray => stray.source == :register).map(it => Doubt {
    line_number: it.line_number,
    text: it.text,
    row: none,
    mentions: it.mentions,
  })

  unplaced + burials
}

// Where the register lists a plot as vacant, only a line that names it can put that in doubt. But
// nobody can say that a plot has no record until every line has been placed.
pub fn doubt_about(plot: Place, filed: [Entry], doubts: [Doubt]) -> Doubt? {
  if filed.any(entry => entry.is_person()) { return none }
  if doubts.first_where(doubt => doubt.names(plot)) is some(doubt) { return doubt }
  if filed.is_empty() { doubts.first_where(doubt => doubt.could_be_anywhere(plot)) } else { none }
}
