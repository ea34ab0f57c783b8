// A shift says which plots a run of stones stands on. It's laid over the notes, and never
// written into them.
import json { Json }
import ./entries { Place, Row }

// In this row, each stone from `first` to `last` stands `by` plots further on than its number. The
// row is saved in two parts, since older work has no sections.
pub data Shift { section: Text = "", row: Text, first: Int, last: Int, by: Int }
pub Shift is Json

pub fn Shift.full_row(self) -> Row { Row { section: @section, label: @row } }

pub fn Shift.start(self) -> Place { Place { row: @full_row(), number: @first } }

pub fn Shift.covers(self, stone: Place) -> Bool {
  stone.row == @full_row() and @first <= stone.number <= @last
}

// Whether a plot is among those that the stones leave, cross or land on.
pub fn Shift.touches(self, plot: Place) -> Bool {
  plot.row == @full_row() and @first + min(@by, 0) <= plot.number <= @last + max(@by, 0)
}

pub spec fn are_apart(one: Shift, other: Shift) -> Bool {
  one.full_row() != other.full_row() or one.last < other.first or other.last < one.first
}

pub spec fn stands_on(stone: Place, in_force: [Shift], plot: Place) -> Bool {
  distance = in_force.first_where(shift => shift.covers(stone))?.by else 0
  plot.row == stone.row and plot.number == stone.number + distance
}

// Each shift counts from the stones' own numbers, so none of them depends on another.
pub fn plot_under(stone: Place, in_force: [Shift]) -> Place {
  claim every plot: Place { stands_on(stone, in_force, plot) == (plot == result) }
  claim result.row == stone.row
  claim if not in_force.any(shift => shift.covers(stone)) { result == stone }

  covering = in_force.first_where(shift => shift.covers(stone)) else return stone
  Place { row: stone.row, number: stone.number + covering.by }
}
