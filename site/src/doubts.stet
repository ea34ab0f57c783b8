// A plot that has no burial filed under it may still hold one. A line is filed under one plot at
// most, and that reading may be wrong, or the notes may have seen something at a gap. This finds
// each such cause, so that the plot isn't called empty.
import ./entries { Entry, Mention, Place, Row, Span }
import ./reading { Source, Stray }
import ./shifts { Shift, plot_under, stands_on }

// Whether the register leaves any room for a burial in this plot.
pub spec fn may_hold_burial(register: [Entry], strays: [Stray], plot: Place) -> Bool {
  is_listed = any entry in register { entry.place == plot }
  is_filed_under(register, plot)
    or is_named(register, strays, plot)
    or (not is_listed and has_unplaced_line(register, strays, plot))
    or is_in_unknown_row(register, plot)
}

pub spec fn is_filed_under(register: [Entry], plot: Place) -> Bool {
  any entry in register { entry.person is not none and entry.place == plot }
}

spec fn is_named(register: [Entry], strays: [Stray], plot: Place) -> Bool {
  register.any(entry => entry.person is not none and entry_names(entry, plot))
    or strays.any(
      stray => stray.source == :register and is_among(plot, stray.section, stray.mentions)
    )
}

spec fn entry_names(entry: Entry, plot: Place) -> Bool {
  section = entry.place.row.section
  may_be_same(entry.place, section, plot) or is_among(plot, section, entry.mentions)
}

// Where one of them has no section, an entry's own plot may be this one.
spec fn may_be_same(own: Place, own_section: Str, plot: Place) -> Bool {
  own.row.label == plot.row.label
    and own.number == plot.number
    and (own_section == "" or plot.row.section == "")
}

spec fn has_unplaced_line(register: [Entry], strays: [Stray], plot: Place) -> Bool {
  strays.any(
    stray => stray.source == :register and may_be_in_section(plot, stray.section, stray.mentions)
  )
    or (plot.row.label != ""
      and register.any(
        entry => entry.person is not none
          and entry.place.row.label == ""
          and may_be_in_section(plot, entry.place.row.section, entry.mentions)
      ))
}

// The register may have this row under another name.
spec fn is_in_unknown_row(register: [Entry], plot: Place) -> Bool {
  register.any(entry => entry.person is not none)
    and not register.any(entry => entry.place.row == plot.row)
}

// A line bears on its own section. Where the line or the plot has none, it could be in any.
spec fn bears_on(plot: Place, own_section: Str) -> Bool {
  own_section == "" or plot.row.section == "" or own_section == plot.row.section
}

// It bears on any section that it names, too.
spec fn may_be_in_section(plot: Place, own_section: Str, mentions: [Mention]) -> Bool {
  opaque
  bears_on(plot, own_section) or any mention in mentions { mention.sections.has(plot.row.section) }
}

spec fn is_among(plot: Place, own_section: Str, mentions: [Mention]) -> Bool {
  opaque
  any mention in mentions {
    (bears_on(plot, own_section) or mention.sections.has(plot.row.section))
      and any span in mention.spans {
        span.row == plot.row.label and span.first <= plot.number <= span.last
      }
  }
}

// Whether a note names this plot besides its own, with these shifts in force.
pub spec fn is_named_in_notes(
  walk: [Entry],
  strays: [Stray],
  in_force: [Shift],
  plot: Place,
) -> Bool {
  opaque
  walk.any(note => note_names(note, in_force, plot))
    or strays.any(stray => stray.source == :walk and is_among(plot, stray.section, stray.mentions))
}

// A bare gap names nothing, just as a vacant plot's line doesn't. The plots in a note's own row
// move as far as it does, and no others move.
spec fn note_names(note: Entry, in_force: [Shift], plot: Place) -> Bool {
  if note.person is none and note.gap_remark is none { return false }
  if plot.row != note.place.row { return entry_names(note, plot) }
  distance = in_force.first_where(shift => shift.covers(note.place))?.by else 0
  not stands_on(note.place, in_force, plot) and any mention in note.mentions {
    any span in mention.spans {
      span.row == plot.row.label and span.first + distance <= plot.number <= span.last + distance
    }
  }
}

pub spec fn has_gap_with_remark(walk: [Entry], in_force: [Shift], plot: Place) -> Bool {
  any gap in walk {
    gap.gap_remark is not none and stands_on(gap.place, in_force, plot)
  }
}

// Whether either list leaves any room for a burial in this plot, with these shifts in force.
pub spec fn may_be_used(
  register: [Entry],
  strays: [Stray],
  walk: [Entry],
  in_force: [Shift],
  plot: Place,
) -> Bool {
  may_hold_burial(register, strays, plot)
    or is_named_in_notes(walk, strays, in_force, plot)
    or has_gap_with_remark(walk, in_force, plot)
}

// Whether it may be used, though no burial is filed under it.
pub spec fn is_in_doubt(
  register: [Entry],
  strays: [Stray],
  walk: [Entry],
  in_force: [Shift],
  plot: Place,
) -> Bool {
  not is_filed_under(register, plot) and may_be_used(register, strays, walk, in_force, plot)
}

// A gap's remark neither hides another cause nor stands in for one.
pub spec fn are_the_doubts(
  found: [Doubt],
  register: [Entry],
  strays: [Stray],
  walk: [Entry],
  in_force: [Shift],
  plot: Place,
) -> Bool {
  opaque
  has_no_burial = not is_filed_under(register, plot)
  has_other_cause =
    may_hold_burial(register, strays, plot) or is_named_in_notes(walk, strays, in_force, plot)
  found.any(it => it is :gap_remark(_))
      == (has_no_burial and has_gap_with_remark(walk, in_force, plot))
    and found.any(it => it is not :gap_remark(_)) == (has_no_burial and has_other_cause)
}

// Why a plot that has no burial filed under it may still hold one.
pub type Doubt =
  | gap_remark(said: Text)
  | named(line: Citation, is_shifted: Bool)  // A note may name it only once it's been shifted.
  | anywhere(line: Citation)                 // The line could belong to any plot.
  | unknown_row

// A line of either list, as the form quotes it.
pub data Citation { source: Source, line_number: Int, section: Text, text: Text }

fn Doubt.line(self) -> read Citation? {
  match self {
    :named(line, _) | :anywhere(line) => line
    :gap_remark(_) | :unknown_row => none
  }
}

// A tick is saved under the line of one cause, if that has a line. It's the register's, or else the
// first, so a gap's tick stays when a note comes to name its plot too.
pub fn line_for_tick(found: [Doubt]) -> Str {
  at = found.find_where(it => it.line()?.source == Source.register) else 0
  cause = found.get(at) else return ""
  cause.line()?.text else ""
}

// All that could put any plot in doubt, gathered once for the whole form.
pub type Leads { register_lines: List<LooseLine>, notes: List<LooseNote>, unknown_rows: Set<Row> }

// `rows` are those on the form.
pub fn Leads.new(
  register: [Entry],
  strays: [Stray],
  walk: [Entry],
  in_force: [Shift],
  rows: Set<Row>,
) -> Leads {
  claim every plot: Place {
    if rows.has(plot.row) and not is_filed_under(register, plot) {
      is_listed = any entry in register { entry.place == plot }
      result.lead_to(plot, is_listed)
        == (may_hold_burial(register, strays, plot)
          or is_named_in_notes(walk, strays, in_force, plot))
    }
  }

  Leads {
    register_lines: loose_lines_in(register, strays, rows),
    notes: loose_notes_in(walk, strays, in_force, rows),
    unknown_rows: unknown_rows_in(register, rows),
  }
}

pub spec fn Leads.lead_to(self, plot: Place, is_listed: Bool) -> Bool {
  opaque
  is_unaccounted_for =
    @register_lines.any(line => line.could_be_anywhere(plot)) or @unknown_rows.has(plot.row)
  @register_lines.any(line => line.names(plot))
    or (not is_listed and is_unaccounted_for)
    or @notes.any(note => note.names(plot))
}

// Returns the first remark on a gap there, and then the best of any other causes. `filed` and
// `noted` are the plot's own entries.
pub fn Leads.doubts_about(self, plot: Place, filed: [Entry], noted: [Entry]) -> List<Doubt> {
  spec has_no_burial = not filed.any(entry => entry.is_person())
  claim result.any(it => it is :gap_remark(_))
    == (has_no_burial and noted.any(entry => entry.gap_remark is not none))
  claim result.any(it => it is not :gap_remark(_))
    == (has_no_burial and @lead_to(plot, not filed.is_empty()))

  var found = List<Doubt>()
  if filed.any(entry => entry.is_person()) { return found }
  if noted.first_where(entry => entry.gap_remark is not none) is some(gap) {
    found.push(:gap_remark(gap.said))
  }

  if @best_lead(plot, not filed.is_empty()) is some(doubt) { found.push(doubt) }
  found
}

// A note is the cause only where the register gives none.
fn Leads.best_lead(self, plot: Place, is_listed: Bool) -> Doubt? {
  claim (result is not none) == @lead_to(plot, is_listed)
  claim result is not some(:gap_remark(_))

  if @register_lines.first_where(it => it.names(plot)) is some(line) {
    return Doubt.named(line.cited(), false)
  }

  // Where the register lists a plot as vacant, only a line that names it can put that in doubt. But
  // nobody can say that a plot has no record until every line has been placed.
  if not is_listed {
    if @register_lines.first_where(it => it.could_be_anywhere(plot)) is some(line) {
      return Doubt.anywhere(line.cited())
    }

    if @unknown_rows.has(plot.row) { return Doubt.unknown_row }
  }

  note = try @notes.first_where(it => it.names(plot))
  Doubt.named(note.line.cited(), note.has_moved_to(plot))
}

fn unknown_rows_in(register: [Entry], rows: Set<Row>) -> Set<Row> {
  claim every plot: Place {
    if rows.has(plot.row) { result.has(plot.row) == is_in_unknown_row(register, plot) }
  }

  if not register.any(entry => entry.is_person()) { return Set() }
  known = Set.of(register.map(entry => entry.place.row))
  rows.filter(row => not known.has(row))
}

// A line of either list, and the place that it was filed in. A stray has none.
data LooseLine {
  source: Source,
  line_number: Int,
  text: Text,
  section: Text,
  place: Place?,
  mentions: List<Mention>,
}

fn LooseLine.cited(self) -> Citation {
  Citation { source: @source, line_number: @line_number, section: @section, text: @text.trim() }
}

fn LooseLine.names(self, plot: Place) -> Bool {
  claim result
    == ((@place is some(own) and may_be_same(own, @section, plot))
      or is_among(plot, @section, @mentions))

  section = plot.row.section
  (@place is some(own) and own.span().has(plot) and (@section == "" or section == ""))
    or @mentions.any(
      it => it.spans.any(span => span.has(plot)) and (@shares(section) or it.sections.has(section))
    )
}

// "417, Ann Clark" has a number, but if the cemetery has rows, it doesn't say which she's in.
fn LooseLine.could_be_anywhere(self, plot: Place) -> Bool {
  spec is_loose = @place is none or (@place?.row.label == "" and plot.row.label != "")
  claim result == (is_loose and may_be_in_section(plot, @section, @mentions))

  section = plot.row.section
  if @place is some(own) and (own.row.label != "" or plot.row.label == "") { return false }
  @shares(section) or @mentions.any(it => it.sections.has(section))
}

fn LooseLine.shares(self, section: Str) -> Bool {
  @section == section or @section == "" or section == ""
}

// A line of the notes, the plot that it stands on, and its spans once they've moved as far as it
// has. A stray stands on no plot.
data LooseNote { line: LooseLine, plot: Place? = none, moved_spans: List<Span> = [] }

fn placed_note(note: Entry, in_force: [Shift]) -> LooseNote {
  claim if note.person is not none or note.gap_remark is not none {
    every plot: Place { result.names(plot) == note_names(note, in_force, plot) }
  }

  plot = plot_under(note.place, in_force)
  by = plot.number - note.place.number
  moved_spans = note.mentions
    .flat_map(mention => mention.spans)
    .map(span => Span { row: span.row, first: span.first + by, last: span.last + by })
  LooseNote { line: filed_line(note, :walk), plot, moved_spans }
}

fn LooseNote.names(self, plot: Place) -> Bool {
  if @plot?.row != plot.row { return @line.names(plot) }
  @plot != plot and @moved_spans.any(span => span.has(plot))
}

fn LooseNote.has_moved_to(self, plot: Place) -> Bool {
  @plot != @line.place and @plot?.row == plot.row
}

fn filed_line(entry: Entry, source: Source) -> LooseLine {
  LooseLine {
    source,
    line_number: entry.line_number,
    text: entry.text,
    section: entry.place.row.section,
    place: entry.place,
    mentions: entry.mentions,
  }
}

fn unplaced_line(stray: Stray) -> LooseLine {
  LooseLine {
    source: stray.source,
    line_number: stray.line_number,
    text: stray.text,
    section: stray.section,
    place: none,
    mentions: stray.mentions,
  }
}

// Most burials name no other plot in the form's rows, and are left out, so that there's little to
// search.
fn loose_lines_in(register: [Entry], strays: [Stray], rows: Set<Row>) -> List<LooseLine> {
  claim every plot: Place {
    if rows.has(plot.row) and not is_filed_under(register, plot) {
      result.any(line => line.names(plot)) == is_named(register, strays, plot)
    }
  }

  claim every plot: Place {
    result.any(line => line.could_be_anywhere(plot)) == has_unplaced_line(register, strays, plot)
  }

  labels = labels_of(rows)
  burials = register
    .filter(it => it.is_person() and (it.place.row.label == "" or may_name_another(it, labels)))
    .map(it => filed_line(it, :register))
  unplaced = strays.filter(stray => stray.source == :register).map(it => unplaced_line(it))
  unplaced + burials
}

// Likewise, most notes are left out.
fn loose_notes_in(
  walk: [Entry],
  strays: [Stray],
  in_force: [Shift],
  rows: Set<Row>,
) -> List<LooseNote> {
  claim every plot: Place {
    if rows.has(plot.row) {
      result.any(note => note.names(plot)) == is_named_in_notes(walk, strays, in_force, plot)
    }
  }

  labels = labels_of(rows)
  placed = walk
    .filter(it => (it.is_person() or it.gap_remark is not none) and may_name_another(it, labels))
    .map(it => placed_note(it, in_force))
  unplaced =
    strays.filter(stray => stray.source == :walk).map(it => LooseNote { line: unplaced_line(it) })
  unplaced + placed
}

// The labels of all the form's rows, of those that have a section, and of those that have none.
data Labels { all: Set<Text>, in_sections: Set<Text>, in_none: Set<Text> }

spec fn Labels.cover(self, row: Row) -> Bool {
  @all.has(row.label)
    and if row.section == "" { @in_none.has(row.label) } else { @in_sections.has(row.label) }
}

fn labels_of(rows: Set<Row>) -> Labels {
  claim every row in rows { result.cover(row) }

  Labels {
    all: Set.of(rows.map(row => row.label)),
    in_sections: Set.of(rows.filter(row => row.section != "").map(row => row.label)),
    in_none: Set.of(rows.filter(row => row.section == "").map(row => row.label)),
  }
}

fn may_name_another(entry: Entry, labels: Labels) -> Bool {
  claim every plot: Place {
    if labels.cover(plot.row) and entry.place != plot and entry_names(entry, plot) { result }
  }

  own = entry.place.row
  has_namesake = if own.section == "" {
    labels.in_sections.has(own.label)
  } else {
    labels.in_none.has(own.label)
  }

  has_namesake or entry.mentions.any(it => it.spans.any(span => labels.all.has(span.row)))
}
