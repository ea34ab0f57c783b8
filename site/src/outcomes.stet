// Says what each line of the form comes to, and whether it calls for another visit.
import ./doubts { may_be_used }
import ./entries { Entry, GapRemark }
import ./pairing { Pair, Plot }
import ./reading { Stray }
import ./shifts { Shift }

// An outcome that has an errand puts its plot on the list to revisit. A tick is saved under its
// outcome's name, so renaming one would lose those ticks.
pub table Outcome | label: Str                 | errand: Str? {
  agrees          | "Match"                    | none
  close           | "Close match"              | none
  uncertain       | "Uncertain"                | "Read the stone again."
  different       | "Names differ"             | "Check whose stone this is."
  unmarked        | "Burial, no stone found"   | "Look for a fallen or sunken stone."
  seen_unmarked   | "Burial, unmarked"         | none
  remark_to_check | "Burial, remark to check"  | "Check whose year that is, and who is buried here."
  not_walked      | "Burial, row not walked"   | none
  not_on_stone    | "Burial, not on the stone" | "Look for more names on the back and the base."
  unregistered    | "Not registered here"      | "Check where it stands, and whether it's only a memorial."
  conflict        | "Entries conflict"         | "Find out which entry is right."
  possible_burial | "Possible burial"          | "Settle that before this plot is used."
  vacant          | "Empty plot"               | none
  no_record       | "No stone, no record"      | none
}

pub fn Outcome.is_match(self) -> Bool { self is :agrees | :close }

// These are the outcomes that could lead someone to dig there.
pub fn Outcome.looks_empty(self) -> Bool { self is :vacant | :no_record }

pub fn has_burial(plot: Plot) -> Bool { plot.pairs.any(pair => side(pair.registered) == :person) }
pub fn has_stone(plot: Plot) -> Bool { plot.pairs.any(pair => side(pair.noted) == :person) }

// What one list has on a line: a person, word that nobody is there, or no entry at all.
type Side = person | nobody | blank

fn side(entry: Entry?) -> Side {
  found = entry else return :blank
  if found.is_person() { :person } else { :nobody }
}

// The only outcomes that may stay off the list to revisit.
pub spec fn is_settled(found: Outcome) -> Bool {
  found is :agrees | :close | :seen_unmarked | :not_walked | :vacant | :no_record
}

pub fn outcome(plot: Plot, pair: Pair) -> Outcome {
  claim (result is :agrees | :close) == pair.is_match()

  // Only a match settles a stone. A burial may also be where the notes say that there's no stone
  // and give no year, or in a row that's still to walk.
  claim if pair.noted?.person is not none { is_settled(result) == pair.is_match() }
  spec has_note = plot.pairs.any(other => other.noted is not none)
  spec is_bare = plot.pairs.all(
    other => other.noted?.person is none and other.noted?.gap_remark != GapRemark.dated
  )
  claim if plot.pairs.has(pair) and pair.registered?.person is not none {
    is_settled(result) == (pair.is_match() or (is_bare and (has_note or not plot.is_walked)))
  }

  if pair.registered is some(registered)
      and pair.noted is some(noted)
      and pairing.likeness(registered, noted) is some(likeness) {
    return match likeness.verdict() {
      :exact => :agrees
      :close => :close
      :doubtful | :possible => :uncertain
      :different => :different
    }
  }

  match (side(pair.registered), side(pair.noted)) {
    (:person, _) if has_stone(plot) => :not_on_stone
    (:person, _) if plot.pairs.any(other => other.noted is not none) => unmarked_outcome(plot)
    (:person, _) => if plot.is_walked { :unmarked } else { :not_walked }
    (:nobody, _) if has_burial(plot) => :conflict
    (_, :person) => :unregistered
    (_, _) if has_stone(plot) => :conflict
    (_, _) if has_burial(plot) => unmarked_outcome(plot)
    (_, _) if plot.is_in_doubt() => :possible_burial
    (:nobody, _) => :vacant
    else => :no_record
  }
}

// A year where there's no stone was read from something, and may be someone else's.
fn unmarked_outcome(plot: Plot) -> Outcome {
  is_dated = plot.pairs.any(pair => pair.noted?.gap_remark == GapRemark.dated)
  if is_dated { :remark_to_check } else { :seen_unmarked }
}

pub fn outcomes_of(plot: Plot) -> List<Outcome> { plot.pairs.map(pair => outcome(plot, pair)) }

// A whole plot is counted under just one of these.
pub table Standing | label: Str {
  matched          | "Plots matched"
  unmarked         | "Seen unmarked"
  empty            | "No known burial"
  not_walked       | "Not walked"
  revisit          | "To revisit"
}

pub fn standing(plot: Plot) -> Standing {
  claim (result == :empty)
    == every pair in plot.pairs { outcome(plot, pair) is :vacant | :no_record }

  all = outcomes_of(plot)
  if all.any(found => found.errand is not none) { return :revisit }
  if all.has(:not_walked) { return :not_walked }
  if all.all(found => found.looks_empty()) { return :empty }
  if all.all(found => found.is_match()) { :matched } else { :unmarked }
}

// Whatever the notes say, and whichever shifts are in force, nothing on the form calls a plot
// empty if the register has a burial in it.
pub proof fn a_burial_is_never_shown_as_empty(
  register: [Entry],
  strays: [Stray],
  walk: [Entry],
  in_force: [Shift],
  plot: Plot,
  burial: Entry,
) {
  require register.has(burial) and burial.person is not none
  require pairing.lay_out(register, strays, walk, in_force).has(plot) and plot.place == burial.place
  claim has_burial(plot) and standing(plot) != :empty
  claim every pair in plot.pairs { outcome(plot, pair) is not (:vacant | :no_record) }

  prove pairing.times_registered(plot.pairs, burial) > 0
}

// Nor is a plot called empty if a burial could be in it, though it wasn't filed there, if a note
// names it, or if its gap has a remark. Any other plot that has no stone is, so this isn't met by
// doubting everything.
pub proof fn a_plot_is_empty_just_when_nobody_can_be_in_it(
  register: [Entry],
  strays: [Stray],
  walk: [Entry],
  in_force: [Shift],
  plot: Plot,
) {
  require pairing.lay_out(register, strays, walk, in_force).has(plot)

  spec has_room = may_be_used(register, strays, walk, in_force, plot.place)
  spec is_empty = not has_room and not has_stone(plot)
  claim (has_burial(plot) or plot.is_in_doubt()) == has_room
  claim every pair in plot.pairs { (outcome(plot, pair) is :vacant | :no_record) == is_empty }
  claim (standing(plot) == :empty) == is_empty

  prove every entry in register {
    entry.place != plot.place or pairing.times_registered(plot.pairs, entry) > 0
  }

  prove every pair in plot.pairs {
    if pair.registered is some(entry) { pairing.times_registered(plot.pairs, entry) > 0 }
  }

  prove has_burial(plot) == doubts.is_filed_under(register, plot.place)
  proof only_a_plot_with_no_sign_of_use_is_empty(plot)
}

proof fn only_a_plot_with_no_sign_of_use_is_empty(plot: Plot) {
  require not plot.pairs.is_empty()

  spec is_empty = not (has_burial(plot) or plot.is_in_doubt() or has_stone(plot))
  claim every pair in plot.pairs { (outcome(plot, pair) is :vacant | :no_record) == is_empty }
  claim (standing(plot) == :empty) == is_empty
}
