// Puts a finding into words.
import ./entries { Entry, Place, Row }
import ./findings { Finding }
import ./forecast { matched_stones }
import ./shifts { Shift }

pub fn headline(finding: Finding, register: [Entry], walk: [Entry], in_force: [Shift]) -> Text {
  matched = matched_stones(finding, register, walk, in_force)
  "{cause(finding)}, and {effect(matched.size, finding.witnesses.size)}."
}

fn cause(finding: Finding) -> Text {
  shift = finding.shift
  match finding.cause {
    :unmarked(from, to) => "Probably no stone at {plots(shift.full_row(), from, to)}"
    :extra_stones(from, to) if from == to => "Stone {from} probably has no plot of its own"
    :extra_stones(from, to) => "Stones {from}–{to} probably have no plots of their own"
    :skipped_numbers(from, to) => "The count probably skipped {span(from, to)}"
    :shared_plot => "Stones {shift.first - 1} and {shift.first} probably share a plot"
    :unclear => "The numbering probably slips at stone {shift.first}"
  }
}

fn effect(matching: Int, all: Int) -> Text {
  verb = if matching == 1 { "matches" } else { "match" }
  share = if matching == all { "" } else { "{in_words(matching)} of " }
  "{share}the next {in_words(all)} then {verb}"
}

pub fn movement(shift: Shift) -> Text {
  stones = if shift.first == shift.last { "Stone" } else { "Stones" }
  distance = if shift.by.abs() == 1 { "one place" } else { "{in_words(shift.by.abs())} places" }
  direction = if shift.by > 0 { "on" } else { "back" }
  target = plots(shift.full_row(), shift.first + shift.by, shift.last + shift.by)
  "{stones} {span(shift.first, shift.last)}, {distance} {direction}, to {target}{shift.full_row().suffix()}."
}

pub fn caveat(finding: Finding) -> Text? {
  "Stone {try finding.unsure_stone} has no sure match, so the gap may come before it."
}

fn span(from: Int, to: Int) -> Text {
  if from == to { "{from}" } else { "{from}–{to}" }
}

fn plots(row: Row, from: Int, to: Int) -> Text {
  (first, last) = (Place { row, number: from }.label(), Place { row, number: to }.label())
  if from == to { first } else { "{first}–{last}" }
}

const number_words: List<Text> = [
  "none", "one", "two", "three", "four", "five", "six", "seven", "eight", "nine", "ten",
]

fn in_words(number: Int) -> Text { number_words.get(number) else "{number}" }
