import ./findings
import ./helpers { register_of, someone, walk_of }
import ./visits

// With so few plots and people, graves get shared, lines get repeated and runs collide.
type Few = Int where 0 <= it <= 6
data Jotting { is_in_row_a: Bool, number: Few, person: Few }

fn said(jotting: Jotting) -> Text {
  if jotting.person == 0 { "empty" } else { someone(jotting.person) }
}

fn written(jottings: [Jotting]) -> Text {
  jottings
    .map(line => "{if line.is_in_row_a { "A" } else { "B" }}{line.number} {said(line)}")
    .join("\n")
}

test "from pasted text to the form, each entry appears once and each doubt is revisited" (
  buried: List<Jotting>,
  others: List<Jotting>,
  slip: Few,
) {
  seen = buried.map(line => Jotting { ..line, number: (line.number + slip) % 7 }) + others
  (register, walk) = (register_of(written(buried)), walk_of(written(seen)))
  in_force = findings.find(register, walk).map(finding => finding.shift)
  expect walk.all(entry => in_force.count(shift => shift.covers(entry.place)) <= 1)

  plots = pairing.lay_out(register, [], walk, in_force)
  sheets = sheets_of(plots)
  lines = sheets.flat_map(sheet => sheet.lines)
  expect lines.map(line => line.register).filter(text => text != "").sorted()
    == buried.map(said).sorted()
  expect lines.map(line => line.inscription).filter(text => text != "").sorted()
    == seen.map(said).sorted()
  expect sheets.all(sheet => Set.of(sheet.lines.map(line => line.id)).size == sheet.lines.size)
  expect sheets.flat_map(visits.visits_in).map(visit => visit.place)
    == plots.filter(plot => outcomes.standing(plot) == :revisit).map(plot => plot.place)
}
