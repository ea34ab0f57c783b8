// Follows a burial that's typed by hand under a spreadsheet's titles through to the form.
import ./helpers { register_of, report, strays_of }

fn with_a_vacant_plot(is_plot_first: Bool) -> Str {
  if is_plot_first {
    "Plot,Section,Row,Name,Buried\n1,Old,A,Josiah Pennick,1868\n2,Old,A,vacant,"
  } else {
    "Section,Row,Plot,Name,Buried\nOld,A,1,Josiah Pennick,1868\nOld,A,2,vacant,"
  }
}

const one_stone = "Section Old\nA1 Josiah Pennick 1868"

test "a burial that's added as the hint says puts its plot in doubt" (is_plot_first: Bool) {
  line = each("A2, Ann Clark, 1873", "A2 Ann Clark 1873")
  register = "{with_a_vacant_plot(is_plot_first)}\n{line}"
  found = report(register, one_stone)
  expect found.results == [
    "Match.",
    "Possible burial. Line 4 of the register (no section) may mean this plot: “{line}”.",
  ]
  expect found.revisits == ["A2"]
  expect register_of(register).all(entry => entry.place.row.section == "Old")
}

test "a line that only leaves off its last cell keeps to its own section" {
  found = report("{with_a_vacant_plot(false)}\nNew,A,2,Ann Clark", one_stone)
  expect found.results == ["Burial, row not walked.", "Match.", "Empty plot."]
}

test "a line with too few cells and no place puts a skipped number in doubt" {
  register = """
    Section,Row,Plot,Name,Buried
    Old,A,1,Josiah Pennick,1868
    Old,A,3,Lydia Sowerby,1876
    A,2,Ann Clark,1873
    """
  found = report(register, "{one_stone}\nA3 Lydia Sowerby 1876")
  expect strays_of(register).map(stray => stray.line_number) == [4]
  expect found.results[1].starts_with("Possible burial.") and found.revisits == ["A2"]
}
