// Explains a line of the form, so that the clerk can judge it for herself.
import ./doubts { Citation, Doubt }
import ./entries { Entry, GapRemark, Place }
import ./names { NameFit }
import ./outcomes { has_burial, outcome }
import ./pairing { Pair, Plot }
import ./people { YearFit }

// The burials that no stone has been matched to, by year.
pub type Unmatched { by_year: Map<Text, List<Entry>> }

pub fn Unmatched.new(plots: [Plot]) -> Unmatched {
  var by_year = Map<Text, List<Entry>>()
  for plot in plots {
    for pair in plot.pairs {
      burial = pair.registered else continue
      year = burial.person?.year else continue
      if not outcome(plot, pair).is_match() { by_year.get_or_insert(year, []).push(burial) }
    }
  }

  Unmatched { by_year }
}

// A burial in the stone's own section is the likeliest.
fn Unmatched.resembling(self, inscription: Entry) -> Entry? {
  same_year = try @by_year.get(try inscription.person?.year)
  section = inscription.place.row.section
  same_year.first_where(it => it.place.row.section == section and is_match(it, inscription))
    else try same_year.first_where(
      it => it.place.row.section != section and is_match(it, inscription)
    )
}

fn is_match(burial: Entry, inscription: Entry) -> Bool {
  pairing.verdict(burial, inscription).is_match
}

pub fn explanation(plot: Plot, pair: Pair, unmatched: Unmatched) -> Text {
  var sentences: List<Text> = [about_stone(plot, pair, unmatched), about_gap_over_burial(plot)]
  for doubt in plot.doubts { sentences.push(about_doubt(doubt, plot.place)) }
  joined(sentences)
}

fn joined(sentences: [Text]) -> Text { sentences.filter(it => not it.is_empty()).join(" ") }

// Only a remark that has a year is worth checking there.
fn about_gap_over_burial(plot: Plot) -> Text {
  if not has_burial(plot) { return "" }
  for pair in plot.pairs {
    if pair.noted is some(gap) and gap.gap_remark == GapRemark.dated { return about_gap(gap.said) }
  }

  ""
}

fn about_gap(said: Str) -> Text { "The notes have a remark on this gap: “{said}”." }

fn about_doubt(doubt: Doubt, here: Place) -> Text {
  match doubt {
    :gap_remark(said) => about_gap(said)
    :named(line, false) => quoted(line, here, " may mean this plot")
    :named(line, true) => quoted(line, here, ", once shifted, may mean this plot")
    :anywhere(line) => quoted(line, here, " could belong to any plot")
    :unknown_row => "The register doesn't have this row, unless by another name."
  }
}

fn quoted(line: Citation, here: Place, reach: Str) -> Text {
  list = if line.source == :register { "register" } else { "notes" }
  section = section_of(line.section, here)
  "Line {line.line_number} of the {list}{section}{reach}: “{line.text}”."
}

// Names a section, unless it's this plot's own.
fn section_of(section: Str, here: Place) -> Text {
  if section == here.row.section { return "" }
  if section == "" { " (no section)" } else { " (section {section})" }
}

fn about_stone(plot: Plot, pair: Pair, unmatched: Unmatched) -> Text {
  noted = pair.noted else return ""
  if not outcome(plot, pair).is_match() and unmatched.resembling(noted) is some(burial) {
    return "The stone fits the burial at {burial.place.label()}{section_of(burial.place.row.section, plot.place)}."
  }

  registered = pair.registered else return ""
  likeness = pairing.likeness(registered, noted) else return ""
  if likeness.verdict() == :different { return "" }
  about_honorific =
    likeness.lone_honorific.map(it => "Only one has the title “{it.label()}”.") else ""
  joined([about_name(likeness.name), about_honorific, about_year(likeness.year)])
}

table about_name(fit: NameFit) -> Str {
  :same or :different => ""
  :worn               => "The legible letters fit."
  :shortened          => "One name is shortened."
  :respelled          => "The spelling differs."
  :one_word           => "There's only one name to go by."
  :relative           => "Only one name agrees, and this may be the relative who's mentioned."
  :partly             => "Only part of the name agrees."
  :illegible          => "Too little of the name is known."
}

table about_year(fit: YearFit) -> Str {
  :same      => ""
  :worn      => "The worn year fits."
  :next_year => "Buried the next year."
  :unknown   => "The year can't be checked."
  :different => "The years differ."
}
