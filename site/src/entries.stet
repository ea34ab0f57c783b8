// What the two lists hold, once they've been read.
import fields
import ./people { Person }

// One row of one section. Either is "" where the list gives none.
pub data Row { section: Text = "", label: Text }
pub Row is fields.Fields

// Where some rows have a section, one that has none has to say so.
pub fn Row.section_title(self, has_sections: Bool) -> Text? {
  if @section != "" { "Section {@section}" } else if has_sections { "No section" } else { none }
}

// What to put after a plot's label, where it isn't on its own sheet.
pub fn Row.suffix(self) -> Text {
  if @section == "" { "" } else { " in section {@section}" }
}

// A plot in the register, or a stone's number on the walk.
pub data Place { row: Row, number: Int }
pub Place is fields.Fields

pub fn Place.in_section(self, section: Str) -> Place {
  Place { row: Row { section, label: @row.label }, number: @number }
}

// What a place is called within its section.
pub fn Place.label(self) -> Text {
  row = @row.label
  is_lettered = row.size <= 2 and not row.bytes.any(c => c.is_digit())
  if is_lettered { "{row}{@number}" } else { "{row}/{@number}" }
}

// Section 9 comes before section 10, row 9 before row 10, and row Z before AA.
pub fn Place.order(self) -> (Int, Text, Int, Text, Int) {
  (@row.section.to_int() else 0, @row.section, @row.label.size, @row.label, @number)
}

// The plots from `first` to `last` of the row with this label, in whichever section.
pub data Span { row: Text, first: Int, last: Int }

pub fn Span.has(self, plot: Place) -> Bool {
  plot.row.label == @row and @first <= plot.number <= @last
}

pub fn Place.span(self) -> Span { Span { row: @row.label, first: @number, last: @number } }

// The plots and the sections that a line or a cell may speak of.
pub data Mention { spans: List<Span>, sections: List<Text> }

// What the notes add to a gap, as in "no stone, a low mound". A dated remark has a year.
pub type GapRemark = undated | dated

// A cell of the register that's shown, but isn't compared.
pub data Detail { title: Text, text: Text }
pub Detail is fields.Fields

// One line of either list. `text` is the whole line, exactly as it was entered, and `said` is the
// part after its place. There's no person if the register says that the plot is vacant, or if
// the notes say that it has no stone. `mentions` has the other plots that the line may speak of,
// since "A3 & A4" is filed only under A3.
//
// Under column titles, `said` has just the name and the date that are compared, and the other cells
// are its `details`. `ticked_as` is what it would have said with no titles, if it would have had
// the same place. Ticks were saved under that before titles were read.
pub data Entry {
  line_number: Int,
  text: Text,
  place: Place,
  said: Text,
  person: Person?,
  gap_remark: GapRemark?,
  mentions: List<Mention>,
  details: List<Detail> = [],
  ticked_as: Text? = none,
}

pub fn Entry.is_person(self) -> Bool { @person is not none }

// An entry that gives only its place still has to be seen on the form.
pub fn Entry.words(self) -> Str {
  claim result != "" and (result == @said or @said == "")

  or_no_name(@said)
}

pub fn Entry.tick_words(self) -> Str { or_no_name(@ticked_as else @said) }

fn or_no_name(said: Str) -> Str {
  if said.is_empty() { "(no name given)" } else { said }
}
