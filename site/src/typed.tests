// Follows a burial that's typed by hand under a spreadsheet's titles through to the form.
import ./entries { Place, Row }
import ./helpers { outline_under, pick, plots_of, register_of, report, strays_of }
import ./outcomes { standing }

fn with_a_vacant_plot(is_plot_first: Bool) -> Str {
  if is_plot_first {
    "Plot,Section,Row,Name,Buried\n1,Old,A,Josiah Pennick,1868\n2,Old,A,vacant,"
  } else {
    "Section,Row,Plot,Name,Buried\nOld,A,1,Josiah Pennick,1868\nOld,A,2,vacant,"
  }
}

const one_stone = "Section Old\nA1 Josiah Pennick 1868"

test "a burial that's added as the hint says puts its plot in doubt" (is_plot_first: Bool) {
  line = each("A2, Ann Clark, 1873", "A2 Ann Clark 1873")
  register = "{with_a_vacant_plot(is_plot_first)}\n{line}"
  found = report(register, one_stone)
  expect found.results == [
    "Match.",
    "Possible burial. Line 4 of the register (no section) may mean this plot: “{line}”.",
  ]
  expect found.revisits == ["A2"]
  expect register_of(register).all(entry => entry.place.row.section == "Old")
}

test "a line that only leaves off its last cell keeps to its own section" {
  found = report("{with_a_vacant_plot(false)}\nNew,A,2,Ann Clark", one_stone)
  expect found.results == ["Burial, row not walked.", "Match.", "Empty plot."]
}

test "a line with too few cells and no place puts a skipped number in doubt" {
  register = """
    Section,Row,Plot,Name,Buried
    Old,A,1,Josiah Pennick,1868
    Old,A,3,Lydia Sowerby,1876
    A,2,Ann Clark,1873
    """
  found = report(register, "{one_stone}\nA3 Lydia Sowerby 1876")
  expect strays_of(register).map(stray => stray.line_number) == [4]
  expect found.results[1].starts_with("Possible burial.") and found.revisits == ["A2"]
}

// Each title, and its cell in a line that's vacant and in one that's a burial.
data Column { title: Text, vacant: Text, buried: Text }

const all_columns: List<Column> = [
  Column { title: "Section", vacant: "@", buried: "@" },
  Column { title: "Plot", vacant: "A2", buried: "A1" },
  Column { title: "Name", vacant: "vacant", buried: "Tom Dunn" },
  Column { title: "Buried", vacant: "", buried: "1868" },
  Column { title: "Row", vacant: "A", buried: "A" },
  Column { title: "Abode", vacant: "", buried: "Mill Lane" },
]

// Which columns a spreadsheet has, in what order, and what it calls its two sections.
data Layout { extra_columns: u8, keys: [u8; 6], naming: u8, has_tabs: Bool }

fn Layout.columns(self) -> List<Column> {
  List
    .filled_by(3 + Int(@extra_columns % 4), at => Int(at))
    .sorted_by(at => @keys[at])
    .map(at => all_columns[at])
}

fn Layout.sections(self) -> List<Text> {
  names: List<List<Text>> = [["New", "Old"], ["1", "2"], ["A2", "North East"]]
  pick(names, @naming)
}

fn Layout.line(self, cells: [Text]) -> Text {
  cells.join(if @has_tabs { "\t" } else { "," })
}

// A2 is vacant in both sections.
fn Layout.register(self) -> Text {
  lines = @sections().map(name => @line(@columns().map(it => it.vacant.replace("@", name))))
  "{@line(@columns().map(it => it.title))}\n{lines.join("\n")}"
}

const typed_lines: List<Text> = [
  "A2, Ann Clark, 1873", "A2 Ann Clark 1873", "A2\tAnn Clark\t1873", "A2, Ann Clark 1873",
  "A2 Ann Clark, 1873", "A-2, Ann, 187?", "Row A plot 2, Ann Clark, 1873", "A2a, Ann Clark, 1873",
  "A1 & A2, Ann Clark, 1873", "A2, Ann Clark, 12 May 1873", "A2, ???? Clark, d. 1873",
  "A2, Mary wife of John Hale, 1820-1873", "A2, Ann Clark, ????",
]

test "whatever the titles, a place, a name and a year leave that plot empty in no section" (
  layout: Layout,
) {
  for line in typed_lines {
    plots = plots_of("{layout.register()}\n{line}", "")
    expect plots.count(plot => plot.place.label() == "A2" and plot.place.row.section != "") == 2
    expect plots.all(plot => standing(plot) != :empty)
    expect plots.all(plot => plot.place.row.section == "" or plot.place.label() == "A2")
  }
}

test "whatever the titles, a line with too few cells and no place has no section" (layout: Layout) {
  cells: List<Text> = layout.columns().map(it => if it.title == "Plot" { "?" } else { it.buried })
  for size in 1..cells.size {
    line = layout.line(cells[..size]).replace("@", layout.sections()[0])
    expect strays_of("Section Old\n{layout.register()}\n{line}").map(it => it.section) == [""]
  }
}

test "whatever the titles, a line that leaves off its last blank cells is filed by the rest" (
  layout: Layout,
) {
  (columns, section) = (layout.columns(), layout.sections()[1])
  needed = columns.find_last_where(it => it.title is "Section" | "Plot") else panic("it has both")
  for size in needed + 1..=columns.size {
    line = layout.line(columns[..size].map(it => it.buried.replace("@", section)))
    filed = register_of("{layout.register()}\n{line}")[2..].map(it => it.place)
    expect filed == [Place { row: Row { section, label: "A" }, number: 1 }]
  }
}

fn last_line(titles: Str, lines: Str) -> Text {
  outline_under(titles, lines).last() else panic("there's a line")
}

const misread = "stray: Its place, name and year aren't under their titles."

test last_line {
  "Section,Row,Plot,Name,Buried", "A2, Ann Clark, 1873,,"          => misread
  "Section,Row,Plot,Name,Buried", "A2, Ann Clark, 1873, an infant" => misread
  "Section,Row,Plot,Name,Buried", "Row A\n2, Ann Clark, 1873"      => misread
  "Row,Plot,Section,Name,Buried", "A, 2, Ann Clark, 1873"          => misread
  "Row,Name,Plot", "A2, Ann Clark, 1873"                           => misread
  "Section,Plot,Name,Buried", "A2, Clark, Ann, 1873"               => "stray: “Clark” can't be read as a plot."
  "Section,Plot,Name,Buried", "2,A2a,Ann Clark,1873"               => "stray in 2: “A2a” can't be read as a plot."
  "Section,Plot,Name,Buried,Notes", "2,4,Ann Clark,1873"           => "2:4: Ann Clark, 1873"
  "Section,Row,Plot,Name,Buried", "2,A,1873"                       => "2:A1873: "
  "Section,Row,Plot,Name,Buried", "B2,North,1873,Ann Clark"        => "B2:NORTH/1873: Ann Clark"
  "Section,Name,Plot", "2,Ann Clark,1873"                          => "2:1873: Ann Clark"
  "Plot,Section,Buried,Name", "A1,Old,1868,Tom\nA2,Old,1873"       => "Old:A2: 1873"
  "Plot,Name,Section", "A2,Ann Clark,Extension 1920"               => "Extension 1920:A2: Ann Clark"
}
