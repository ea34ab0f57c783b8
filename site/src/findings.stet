// Finds the runs of stones that agree with the register once they're shifted. The findings come
// from the two lists alone, so deciding one never changes another.
import ./entries { Entry, Place, Row }
import ./grouping { Groups, by_plot, entries_at }
import ./pairing
import ./people { Verdict }
import ./runs { Run }
import ./shifts { Shift, are_apart }

// The likeliest reason for a slip. The numbers are plots for `unmarked`, and otherwise stones.
pub type Cause =
  | unmarked(from: Int, to: Int)
  | extra_stones(from: Int, to: Int)
  | skipped_numbers(from: Int, to: Int)
  | shared_plot
  | unclear

// One stone of a run, and how well it fits the register before and after the shift.
pub data Witness { number: Int, before: Verdict, after: Verdict }

// `unsure_stone` is the one just before an unmarked grave, if it matches nothing. It could as well
// be on the other side of the gap.
pub data Finding { key shift: Shift, cause: Cause, witnesses: List<Witness>, unsure_stone: Int? }

fn Finding.gained(self) -> Int {
  @witnesses.count(stone => stone.after.is_match) - @witnesses.count(stone => stone.before.is_match)
}

pub spec fn Finding.is_well_formed(self) -> Bool { is_rising(@stones()) }

pub spec fn Finding.stones(self) -> [Int] { @witnesses.map(witness => witness.number) }

pub spec fn Finding.has_all_its_stones(self, walk: [Entry]) -> Bool {
  every number: Int {
    stone = Place { row: @shift.full_row(), number }
    @stones().has(number)
      == (@shift.covers(stone)
        and walk.any(entry => entry.place == stone and entry.person is not none))
  }
}

spec fn are_all_apart(found: [Finding]) -> Bool {
  every at in 0..found.size {
    every earlier in 0..at { are_apart(found[earlier].shift, found[at].shift) }
  }
}

pub fn find(register: [Entry], walk: [Entry]) -> List<Finding> {
  claim are_all_apart(result)
  claim every finding in result { finding.is_well_formed() }
  claim every finding in result { finding.has_all_its_stones(walk) }

  registered = by_plot(register, [])
  noted = by_plot(walk, [])
  prove every stone: Place {
    (noted.has(stone) and entries_at(noted, stone).any(entry => entry.is_person()))
      == walk.any(entry => entry.place == stone and entry.person is not none)
  }

  rows = numbers_by_row(noted)
  var found = List<Finding>()
  for row, numbers in rows {
    // Each row is searched once, so its findings can't overlap those that came before.
    invariant every finding in found { not _rest.has(finding.shift.full_row()) }

    found.append(Search { row, numbers, registered, noted }.findings())
  }

  found
}

fn numbers_by_row(noted: Groups) -> Map<Row, List<Int>> {
  claim every _, numbers in result { is_rising(numbers) }
  claim every row, numbers in result {
    every number: Int { numbers.has(number) == noted.has(Place { row, number }) }
  }

  var rows = Map<Row, List<Int>>()
  places = noted.keys().sorted_by(place => place.order())
  prove every at in 0..places.size {
    every earlier in 0..at {
      places[earlier].row != places[at].row or places[earlier].number < places[at].number
    }
  }

  for done, place in places {
    invariant every earlier in places[..done] { rows.has(earlier.row) }
    invariant every row, numbers in rows {
      every number: Int {
        numbers.has(number) == places[..done].has(Place { row, number })
      }
    }

    invariant every _, numbers in rows { is_rising(numbers) }

    rows.get_or_insert(place.row, []).push(place.number)
  }

  rows
}

pub spec fn is_rising(numbers: [Int]) -> Bool {
  every at in 0..numbers.size {
    every earlier in 0..at { numbers[earlier] < numbers[at] }
  }
}

// `numbers` are those that the notes have in this row, in order.
type Search { row: read Row, numbers: [Int], registered: read Groups, noted: read Groups }

fn Search.findings(self) -> List<Finding> {
  proved require is_rising(@numbers)
  claim are_all_apart(result)
  claim every finding in result { finding.shift.full_row() == @row }
  claim every finding in result { finding.is_well_formed() and @are_its_stones(finding) }

  all = runs.split_row(@numbers.size, (stone, by) => @judge(@numbers[stone], by))
  var found = List<Finding>(), by_before = 0
  for at, run in all {
    invariant every it in found {
      at > 0 and it.shift.full_row() == @row and it.shift.last <= @numbers[all[at - 1].to - 1]
    }

    finding = @describe(run, by_before)
    needed = if is_step(by_before, run.by, all.get(at + 1)?.by) { 1 } else { 2 }
    is_offered = finding.gained() >= needed
    if is_offered { found.push(finding) }
    by_before = if is_offered { run.by } else { 0 }
  }

  found
}

// It takes two stones to show a slip. But in a row that keeps slipping the same way, as when it
// has several unmarked graves, one will do.
fn is_step(by_before: Int, by: Int, by_after: Int?) -> Bool {
  if by_after is some(next) and next > by { 0 <= by_before < by } else { 0 < by_before < by }
}

fn Search.place(self, number: Int) -> Place { Place { row: @row, number } }

// The best verdict for anyone on this stone against anyone in the plot `by` places on.
fn Search.judge(self, number: Int, by: Int) -> Verdict {
  var best = Verdict.different
  for burial in entries_at(@registered, @place(number + by)) {
    for inscription in entries_at(@noted, @place(number)) {
      verdict = pairing.verdict(burial, inscription)
      if Int(verdict) > Int(best) { best = verdict }
    }
  }

  best
}

fn Search.has_stone(self, number: Int) -> Bool {
  entries_at(@noted, @place(number)).any(entry => entry.is_person())
}

spec fn Search.are_its_stones(self, finding: Finding) -> Bool {
  every number: Int {
    finding.stones().has(number)
      == (finding.shift.first <= number <= finding.shift.last
        and @numbers.has(number)
        and @has_stone(number))
  }
}

fn Search.describe(self, run: Run, by_before: Int) -> Finding {
  proved require is_rising(@numbers) and 0 <= run.from < run.to <= @numbers.size
  claim is_rising(result.stones()) and @are_its_stones(result)
  claim result.shift.full_row() == @row and result.shift.by == run.by
  claim result.shift.first == @numbers[run.from] and result.shift.last == @numbers[run.to - 1]

  shift = Shift {
    section: @row.section,
    row: @row.label,
    first: @numbers[run.from],
    last: @numbers[run.to - 1],
    by: run.by,
  }

  witnesses = @numbers[run.from..run.to]
    .filter(number => @has_stone(number))
    .map(number => Witness { number, before: @judge(number, 0), after: @judge(number, run.by) })
  cause = @cause(shift, by_before)
  previous = shift.first - 1
  is_unsure =
    cause is :unmarked(_, _) and @has_stone(previous) and not @judge(previous, by_before).is_match
  Finding { shift, cause, witnesses, unsure_stone: if is_unsure { previous } else { none } }
}

fn Search.cause(self, shift: Shift, by_before: Int) -> Cause {
  if shift.by > by_before {
    @explain_gap(shift.first + by_before, shift.first + shift.by - 1)
  } else {
    @explain_surplus(shift.first - (by_before - shift.by), shift.first - 1, by_before)
  }
}

// The shift passes over the plots `from..=to`. They aren't unmarked if their stones were only
// noted out of order.
fn Search.explain_gap(self, from: Int, to: Int) -> Cause {
  for plot in from..=to {
    if @numbers.any(number => @judge(number, plot - number).is_match) { return :unclear }
  }

  :unmarked(from, to)
}

// The shift leaves no plots for the stones numbered `from..=to`.
fn Search.explain_surplus(self, from: Int, to: Int, by_before: Int) -> Cause {
  surplus = @numbers.filter(number => from <= number <= to)
  if surplus.is_empty() { return :skipped_numbers(from, to) }
  if surplus.all(number => not @judge(number, by_before).is_match) {
    return :extra_stones(from, to)
  }

  if from == to { :shared_plot } else { :unclear }
}
