// Explains a line of the form, so that the clerk can judge it for herself.
import ./doubts { LooseLine }
import ./entries { Entry, Place }
import ./names { NameFit }
import ./outcomes { has_burial, outcome }
import ./pairing { Pair, Plot }
import ./people { YearFit }

// The burials that no stone has been matched to, by year.
pub type Unmatched { by_year: Map<Text, List<Entry>> }

pub fn Unmatched.new(plots: [Plot]) -> Unmatched {
  var by_year = Map<Text, List<Entry>>()
  for plot in plots {
    for pair in plot.pairs {
      burial = pair.registered else continue
      year = burial.person?.year else continue
      if not outcome(plot, pair).is_match() { by_year.get_or_insert(year, []).push(burial) }
    }
  }

  Unmatched { by_year }
}

// A burial in the stone's own section is the likeliest.
fn Unmatched.resembling(self, inscription: Entry) -> Entry? {
  same_year = try @by_year.get(try inscription.person?.year)
  section = inscription.place.row.section
  same_year.first_where(it => it.place.row.section == section and is_match(it, inscription))
    else try same_year.first_where(
      it => it.place.row.section != section and is_match(it, inscription)
    )
}

fn is_match(burial: Entry, inscription: Entry) -> Bool {
  pairing.verdict(burial, inscription).is_match
}

pub fn explanation(plot: Plot, pair: Pair, unmatched: Unmatched) -> Text {
  joined([about_stone(plot, pair, unmatched), about_gap(plot), about_doubt(plot)])
}

fn joined(sentences: [Text]) -> Text { sentences.filter(it => not it.is_empty()).join(" ") }

// Over a burial, only a remark that has a year is cause for doubt.
fn about_gap(plot: Plot) -> Text {
  for pair in plot.pairs {
    gap = pair.noted else continue
    kind = gap.gap_remark else continue
    if kind == :dated or not has_burial(plot) {
      return "The notes have a remark on this gap: “{gap.said}”."
    }
  }

  ""
}

fn about_doubt(plot: Plot) -> Text {
  here = plot.place
  match plot.doubt {
    none => ""
    some(:unknown_row) => "The register doesn't have this row, unless by another name."
    some(:line(line)) if line.names(here) => quoted(line, "register", here, " may mean this plot")
    some(:line(line)) => quoted(line, "register", here, " could belong to any plot")
    some(:note(note)) => {
      shifted = if note.has_moved_to(here) { ", once shifted," } else { "" }
      quoted(note.line, "notes", here, "{shifted} may mean this plot")
    }
  }
}

fn quoted(line: LooseLine, list: Str, here: Place, reach: Str) -> Text {
  section = section_of(line.section, here)
  "Line {line.line_number} of the {list}{section}{reach}: “{line.text.trim()}”."
}

// Names a section, unless it's this plot's own.
fn section_of(section: Str, here: Place) -> Text {
  if section == here.row.section { return "" }
  if section == "" { " (no section)" } else { " (section {section})" }
}

fn about_stone(plot: Plot, pair: Pair, unmatched: Unmatched) -> Text {
  noted = pair.noted else return ""
  if not outcome(plot, pair).is_match() and unmatched.resembling(noted) is some(burial) {
    return "The stone fits the burial at {burial.place.label()}{section_of(burial.place.row.section, plot.place)}."
  }

  registered = pair.registered else return ""
  likeness = pairing.likeness(registered, noted) else return ""
  if likeness.verdict() == :different { return "" }
  about_honorific =
    likeness.lone_honorific.map(it => "Only one has the title “{it.label()}”.") else ""
  joined([about_name(likeness.name), about_honorific, about_year(likeness.year)])
}

table about_name(fit: NameFit) -> Str {
  :same or :different => ""
  :worn               => "The legible letters fit."
  :shortened          => "One name is shortened."
  :respelled          => "The spelling differs."
  :one_word           => "There's only one name to go by."
  :relative           => "Only one name agrees, and this may be the relative who's mentioned."
  :partly             => "Only part of the name agrees."
  :illegible          => "Too little of the name is known."
}

table about_year(fit: YearFit) -> Str {
  :same      => ""
  :worn      => "The worn year fits."
  :next_year => "Buried the next year."
  :unknown   => "The year can't be checked."
  :different => "The years differ."
}
