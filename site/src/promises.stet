// Carries the rules from the two lists through to what the clerk reads. Nothing here runs.
import ./desk { Desk, after }
import ./doubts { may_be_used }
import ./entries { Entry, Place }
import ./findings { Finding, find }
import ./forecast { matched_stones }
import ./form { Line, Quote, Sheet, sheets_of, times_paired, times_quoted }
import ./grouping { filed_at }
import ./outcomes { a_plot_is_empty_just_when_nobody_can_be_in_it, outcome }
import ./pairing {
  Pair, Plot, are_pairs_at, are_the_forms_places, has_just, is_listed, is_matched_in, lay_out,
}
import ./reading { Stray }
import ./scene { Grave, Scene }
import ./shifts { Shift, are_apart, plot_under, stands_on }
import ./skipped { is_in_order, is_in_short_run }

// Over the whole form, any words are beside a plot just as often as its entries have them. So no
// entry is lost, repeated or moved, and nothing is made up.
pub proof fn every_entry_is_on_the_form_once(
  register: [Entry],
  strays: [Stray],
  walk: [Entry],
  in_force: [Shift],
  quote: Quote,
) {
  spec plots = lay_out(register, strays, walk, in_force)
  spec belonging = match quote.source {
    :register => filed_at(register, [], quote.place)
    :walk => filed_at(walk, in_force, quote.place)
  }

  spec wanted = belonging.count(entry => quote.is_of(entry))
  claim times_quoted(sheets_of(plots), quote) == wanted

  prove every plot in plots {
    if plot.place == quote.place { has_just(plot.pairs, quote.source, belonging) }
  }

  prove every plot in plots {
    if plot.place == quote.place { times_paired(plot, quote) == wanted }
  } by {
    same_entries_are_quoted_alike(plot, belonging, quote)
  }

  only_its_own_plot_has_a_quote(plots, quote, wanted)

  // If any entry belongs there, the plot is on the form.
  if belonging.first() is some(entry) { prove plots.any(plot => plot.place == quote.place) }
}

proof fn only_its_own_plot_has_a_quote(plots: [Plot], quote: Quote, wanted: Int) {
  spec own_plots = plots.count(plot => plot.place == quote.place)

  require own_plots <= 1
  require every plot in plots {
    plot.place != quote.place or times_paired(plot, quote) == wanted
  }

  claim plots.sum(plot => times_paired(plot, quote)) == if own_plots == 0 { 0 } else { wanted }

  if plots.size > 0 {
    only_its_own_plot_has_a_quote(plots[..plots.size - 1], quote, wanted)
  }
}

proof fn same_entries_are_quoted_alike(plot: Plot, list: [Entry], quote: Quote) {
  require plot.place == quote.place and has_just(plot.pairs, quote.source, list)
  claim times_paired(plot, quote) == list.count(entry => quote.is_of(entry))

  one_side_keeps_its_counts(plot.pairs, quote)
  prove is_permutation(plot.pairs.filter_map(pair => pair.entry_from(quote.source)), list)
}

proof fn one_side_keeps_its_counts(pairs: [Pair], quote: Quote) {
  spec side = pairs.filter_map(pair => pair.entry_from(quote.source))
  claim has_just(pairs, quote.source, side)
  claim side.count(entry => quote.is_of(entry))
    == pairs.count(pair => pair.entry_from(quote.source) is some(entry) and quote.is_of(entry))

  if pairs.size > 0 { one_side_keeps_its_counts(pairs[..pairs.size - 1], quote) }
}

pub proof fn no_line_calls_a_burial_empty(
  register: [Entry],
  strays: [Stray],
  walk: [Entry],
  in_force: [Shift],
  sheet: Sheet,
  line: Line,
) {
  spec plots = lay_out(register, strays, walk, in_force)

  require sheets_of(plots).has(sheet) and sheet.lines.has(line)
  require may_be_used(register, strays, walk, in_force, line.place)

  claim line.outcome is not (:vacant | :no_record)

  prove every plot in plots {
    if plot.place == line.place {
      every pair in plot.pairs { outcome(plot, pair) is not (:vacant | :no_record) }
    }
  } by {
    a_plot_is_empty_just_when_nobody_can_be_in_it(register, strays, walk, in_force, plot)
  }

  prove every plot in sheet.plots { plots.has(plot) }
  a_line_has_its_pairs_outcome(sheet, line)
}

proof fn a_line_has_its_pairs_outcome(sheet: Sheet, line: Line) {
  require form.are_lines_for(sheet.lines, sheet.plots) and sheet.lines.has(line)
  claim any plot in sheet.plots {
    plot.place == line.place and any pair in plot.pairs { outcome(plot, pair) == line.outcome }
  }
}

pub proof fn no_drawing_calls_a_burial_empty(
  register: [Entry],
  strays: [Stray],
  walk: [Entry],
  in_force: [Shift],
  sheet: Sheet,
  grave: Grave,
) {
  spec plots = lay_out(register, strays, walk, in_force)

  require sheets_of(plots).has(sheet) and Scene(sheet.plots).graves.has(grave)

  claim grave.looks_empty() == not may_be_used(register, strays, walk, in_force, grave.place)

  prove every plot in plots {
    (outcomes.has_burial(plot) or plot.is_in_doubt())
      == may_be_used(register, strays, walk, in_force, plot.place)
  } by {
    a_plot_is_empty_just_when_nobody_can_be_in_it(register, strays, walk, in_force, plot)
  }

  prove every plot in sheet.plots { plots.has(plot) }
  prove any plot in sheet.plots { grave.shows(plot) }
}

// No stone is matched or moved to another section, or to another row, whatever the shifts.
pub proof fn a_plot_has_only_its_own_sections_entries(
  register: [Entry],
  strays: [Stray],
  walk: [Entry],
  in_force: [Shift],
  plot: Plot,
  pair: Pair,
) {
  require lay_out(register, strays, walk, in_force).has(plot) and plot.pairs.has(pair)
  claim if pair.registered is some(burial) { burial.place == plot.place }
  claim if pair.noted is some(stone) {
    stone.place.row.section == plot.place.row.section
      and stone.place.row.label == plot.place.row.label
  }

  prove if pair.registered is some(burial) { pairing.times_registered(plot.pairs, burial) > 0 }

  spec standing_here = filed_at(walk, in_force, plot.place)
  prove has_just(plot.pairs, :walk, standing_here)
  prove if pair.noted is some(stone) { plot.pairs.count(it => it.entry_from(:walk) == stone) > 0 }
  prove if pair.noted is some(stone) { standing_here.has(stone) }
}

// Leaving a section out, of either list, never frees a grave.
pub proof fn no_missing_section_makes_a_burial_empty(
  register: [Entry],
  strays: [Stray],
  walk: [Entry],
  in_force: [Shift],
  sheet: Sheet,
  line: Line,
  burial: Entry,
) {
  require sheets_of(lay_out(register, strays, walk, in_force)).has(sheet) and sheet.lines.has(line)
  require register.has(burial) and burial.person is not none
  require burial.place.row.label == line.place.row.label
    and burial.place.number == line.place.number
  require burial.place.row.section == "" or line.place.row.section == ""
  claim line.outcome is not (:vacant | :no_record)

  no_line_calls_a_burial_empty(register, strays, walk, in_force, sheet, line)
}

// On a walked row's sheet, each plot has the next number, or else comes after a jump of more than
// ten.
pub proof fn a_walked_sheet_skips_no_short_run(
  register: [Entry],
  strays: [Stray],
  walk: [Entry],
  in_force: [Shift],
  sheet: Sheet,
  at: Int,
) {
  spec plots = lay_out(register, strays, walk, in_force)

  require sheets_of(plots).has(sheet) and walk.any(entry => entry.place.row == sheet.row)
  require 0 < at < sheet.plots.size

  spec skips = sheet.plots[at].place.number - sheet.plots[at - 1].place.number - 1
  claim skips == 0 or skips > 10

  spec places = plots.map(plot => plot.place)
  spec below = sheet.plots[at - 1].place
  spec above = sheet.plots[at].place
  neighbors_have_nothing_between(plots, sheet, at)
  if 0 < skips <= 10 {
    spec next = Place { row: sheet.row, number: below.number + 1 }
    no_short_run_is_left(places, register, walk, in_force, below, next, above)
  }
}

proof fn neighbors_have_nothing_between(plots: [Plot], sheet: Sheet, at: Int) {
  require is_in_order(plots.map(plot => plot.place))
  require sheet.plots == plots.filter(plot => plot.place.row == sheet.row)
    and 0 < at < sheet.plots.size

  spec places = plots.map(plot => plot.place)
  spec below = sheet.plots[at - 1].place
  spec above = sheet.plots[at].place
  claim places.has(below)
    and places.has(above)
    and below.row == sheet.row
    and above.row == sheet.row
  claim below.number < above.number
  claim every it in places {
    it.row != sheet.row or not (below.number < it.number < above.number)
  }
}

// This holds even where the plots on either side were skipped themselves.
proof fn no_short_run_is_left(
  places: [Place],
  register: [Entry],
  walk: [Entry],
  in_force: [Shift],
  below: Place,
  place: Place,
  above: Place,
) {
  require are_the_forms_places(places, register, walk, in_force)
  require places.has(below) and places.has(above) and is_in_short_run(place, below, above)
  require walk.any(entry => entry.place.row == place.row)
  claim places.has(place)
}

// A skipped number's line is blank, and is called empty just when nobody can be buried there.
pub proof fn a_skipped_number_has_a_blank_line(
  register: [Entry],
  strays: [Stray],
  walk: [Entry],
  in_force: [Shift],
  sheet: Sheet,
  line: Line,
) {
  spec plots = lay_out(register, strays, walk, in_force)

  require sheets_of(plots).has(sheet) and sheet.lines.has(line)
  require not is_listed(register, walk, in_force, line.place)

  claim line.register == "" and line.stone == "" and line.inscription == ""
  claim line.outcome
    == if doubts.may_hold_burial(register, strays, line.place)
        or doubts.is_named_in_notes(walk, strays, in_force, line.place) {
          :possible_burial
        } else {
          :no_record
        }

  prove filed_at(register, [], line.place).is_empty()
    and filed_at(walk, in_force, line.place).is_empty()
  prove not doubts.is_filed_under(register, line.place)
  prove not doubts.has_gap_with_remark(walk, in_force, line.place)
  prove every plot in plots {
    if plot.place == line.place { plot.pairs == [pairing.blank] }
  }

  prove every plot in sheet.plots { plots.has(plot) }
}

// A plot's results are those that it would have alone on the form, so no new line changes them.
pub proof fn no_other_line_changes_a_plots_results(
  register: [Entry],
  strays: [Stray],
  walk: [Entry],
  in_force: [Shift],
  plot: Plot,
  alone: Plot,
  pair: Pair,
) {
  require lay_out(register, strays, walk, in_force).has(plot) and alone.place == plot.place
  require are_pairs_at(alone.pairs, alone.place, register, walk, in_force)
  require alone.is_walked == walk.any(entry => entry.place.row == alone.place.row)
  require alone.is_in_doubt() == doubts.is_in_doubt(register, strays, walk, in_force, alone.place)

  claim plot.pairs == alone.pairs and outcome(plot, pair) == outcome(alone, pair)
}

pub proof fn no_two_findings_cover_a_stone(
  register: [Entry],
  walk: [Entry],
  stone: Place,
  one: Int,
  other: Int,
) {
  spec found = find(register, walk)

  require 0 <= one < other < found.size

  claim not (found[one].shift.covers(stone) and found[other].shift.covers(stone))
}

// A finding's stones move just when it's accepted, and just as far as it says, whatever else the
// clerk has decided.
pub proof fn only_its_own_finding_moves_a_stone(
  register: [Entry],
  walk: [Entry],
  desk: Desk,
  finding: Finding,
  stone: Place,
) {
  spec found = find(register, walk)

  require found.has(finding) and finding.shift.covers(stone)

  spec in_force = desk.in_force(found.map(it => it.shift))
  spec distance = if desk.answer(finding.shift) == :accepted { finding.shift.by } else { 0 }
  claim if plot_under(stone, in_force) returns plot { plot.number == stone.number + distance }

  prove every it in found { it.shift == finding.shift or not it.shift.covers(stone) }
}

// A finding counts a stone just when accepting it gives that stone a match, whatever else the clerk
// has decided.
pub proof fn a_findings_count_is_true(
  register: [Entry],
  strays: [Stray],
  walk: [Entry],
  desk: Desk,
  finding: Finding,
  stone: Place,
  plot: Plot,
) {
  spec found = find(register, walk)
  spec offered = found.map(it => it.shift)
  spec shift = finding.shift
  spec before = desk.in_force(offered)
  spec accepted = after(desk, shift, :accepted).in_force(offered)

  require found.has(finding)
    and stone.row == shift.full_row()
    and finding.stones().has(stone.number)
  require lay_out(register, strays, walk, accepted).has(plot)
  require plot.place.row == stone.row and plot.place.number == stone.number + shift.by

  claim if matched_stones(finding, register, walk, before) returns counted {
    counted.has(stone.number) == is_matched_in(plot.pairs, stone)
  }

  the_order_of_shifts_is_ignored(plot, register, walk, accepted, before, shift)
  prove any it in finding.witnesses { it.number == stone.number }
}

proof fn the_order_of_shifts_is_ignored(
  plot: Plot,
  register: [Entry],
  walk: [Entry],
  accepted: [Shift],
  before: [Shift],
  shift: Shift,
) {
  require every it: Shift { accepted.has(it) == (before + [shift]).has(it) }
  require every one in accepted {
    every other in accepted { one == other or are_apart(one, other) }
  }

  require are_pairs_at(plot.pairs, plot.place, register, walk, accepted)
  claim are_pairs_at(plot.pairs, plot.place, register, walk, before + [shift])

  prove every stone: Place {
    stands_on(stone, accepted, plot.place) == stands_on(stone, before + [shift], plot.place)
  }

  prove filed_at(walk, accepted, plot.place) == filed_at(walk, before + [shift], plot.place)
}
