import ./helpers { pick }

fn kinds(line: Str) -> Text {
  titles_in(line).map(titles => titles.columns.map(column => column.kind.name).join(" ")) else ""
}

fn texts(titles: Str, line: Str) -> List<Text> {
  (titles_in(titles) else panic("those are titles")).cells(line).map(cell => cell.text)
}

test "a line is titles only if it has one for a plot and one for a name" {
  expect kinds("No.,Surname,Forenames,Abode,Date of burial,Age,Row,Plot,Deed")
    == "other surname forenames other burial other row plot other"
  expect kinds(each("Plot,Year", "No,Name,Year", "Plot,Owner name", "Plot Name", "Row,Name")) == ""
}

const wordings: List<(Text, Kind)> = [
  ("Section", :section), ("Section No", :section), ("Section Number", :section), ("Row", :row),
  ("Row No", :row), ("Row Number", :row), ("Plot", :plot), ("Plot No", :plot),
  ("Plot Number", :plot), ("Grave", :plot), ("Grave No", :plot), ("Grave Number", :plot),
  ("Name", :name), ("Deceased", :name), ("Surname", :surname), ("Last name", :surname),
  ("Forename", :forenames), ("Forenames", :forenames), ("First name", :forenames), ("Died", :death),
  ("Date of death", :death), ("Buried", :burial), ("Date of burial", :burial),
  ("Burial date", :burial), ("Date", :burial), ("Year", :burial), ("Remarks", :remark),
  ("Notes", :remark), ("Comments", :remark), ("Date of birth", :other), ("Owner name", :other),
  ("Burial #", :other), ("Burial No", :other), ("No", :other), ("Plot owner", :other),
]

test "each wording is known, whatever its case and punctuation" {
  separator = each("\t", ";", ",")
  for (title, kind) in wordings {
    for written in [title, title.upper_ascii(), title.replace(" ", "_"), " \"{title}\" "] {
      expect kinds([written, "plot #", "Forename(s):"].join(separator))
        == "{kind.name} plot forenames"
    }
  }
}

test "cells are split at tabs, or else semicolons, or else commas" {
  expect texts("Plot\tName\tNotes; age, sex", "A1\tHale, Ann\tx; y") == ["A1", "Hale, Ann", "x; y"]
  expect texts("Plot;Name;Age, sex", "A1; Hale, Ann ;") == ["A1", "Hale, Ann", ""]
  expect texts(`Plot,Name,"Age; sex"`, "A1,Ann;Hale") == ["A1", "Ann;Hale"]
}

test "a quote that a spreadsheet didn't write is only text" {
  cell = each(`"`, `6' 2"`, `"Bill" Hale`, `William "Bill" Hale`, `"Ann`)
  expect texts("Plot\tName\tYear", "A1\t{cell}\t1890") == ["A1", cell, "1890"]
}

const pieces: List<Text> = ["Ann", ",", ";", "\t", "\"", " ", "é", "3"]

test "whatever a spreadsheet writes in a cell is read back" (cells: List<List<u8>>) {
  separator = each("\t", ";", ",")
  wanted = cells.map(cell => Text(cell.map(at => pick(pieces, at)).join("").trim()))
  quoted = wanted.map(cell => `"` + cell.replace(`"`, `""`) + `"`)
  expect texts("Plot{separator}Name", (quoted + ["A1"]).join(separator)) == wanted + ["A1"]
}

test "a place or a date can't have two columns, but a name or a remark can" {
  (kind, first, later) = each(
    ("plot", "Plot", "Grave"),
    ("row", "Row", "Row no"),
    ("section", "Section", "Section"),
    ("death", "Died", "Death"),
    ("burial", "Date", "Year"),
  )
  expect titles_in("Name,{first},Age,{later},Plot")?.clash()
    == "The titles give the {kind} twice, as “{first}” and “{later}”."
  expect titles_in("Plot,Name,Deceased,Notes,Remarks,Age,Age,,,Died,Buried")?.clash() is none
}
