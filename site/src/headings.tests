import ./helpers { outline, outline_under, pick, register_of }
import ./reading { Source }

fn is_passed_over(line: Str, source: Source) -> Bool {
  outline(line, source) is ["heading" | "titles"]
}

test "a burial is never passed over as a heading, a comment or column titles" {
  start = each("Row", "Row A", "Row A,", "#417", "Plot", "Name,", "No.", "&", "-", "")
  for said in ["Ann Clark, 1873", "Ann 1873", "1873"] {
    expect not is_passed_over("{start} {said}", :register)
  }

  expect outline("Row A 2a (Ann Clark, 1873)", :register) == ["stray"]
}

test "a stone with no name isn't passed over as column titles" {
  line = each("no name", "stone, no inscription", "grave, no stone")
  expect outline("Row A\nAnn Hale 1890\n{line}", :walk) == ["heading", "A1: Ann Hale 1890", "stray"]
}

const missing_things: List<Text> = ["name", "date", "year", "inscription", "surname", "stone"]

test "a note of what a grave lacks is always kept" (lacks: List<u8>, source: Source) {
  subject = each("stone", "Grave")
  joint = each(" ", ", ", " - ", "\t")
  said = lacks.map(it => "no {pick(missing_things, it)}")
  expect not is_passed_over(([Text(subject)] + said).join(joint), source)
  if not said.is_empty() { expect not is_passed_over(said.join(joint), source) }
}

test "column titles are skipped, however they're set apart" (source: Source) {
  number = each("No.", "Plot", "Plot no", "Grave No.", "Stone")
  for joint in [" ", ", ", "\t", ";"] {
    expect is_passed_over("{number}{joint}Name{joint}Date of death", source)
  }

  expect outline("No\tName\tYear\nNo, Name\nName", source) == ["heading", "heading", "heading"]
}

test "titles hold until the next, and those that give the plot twice place nothing" {
  expect outline_under(
    "Name,Plot,Grave",
    "Ann Clark,A2,7\nGrave;Deceased\nA3;Dunn, Tom\nNo;Name\nA4;Eve",
  )
    == [
      "stray: The titles give the plot twice, as “Plot” and “Grave”.",
      "titles",
      "A3: Dunn, Tom",
      "heading",
      "A4: Eve",
    ]
}

test "headings and comments still work" {
  heading = each(
    "Row B",
    "Row B,,,",
    ",,Row B",
    "Row B, continued",
    "Row B (by the wall, east)",
    `"Row B, cont.",,`,
  )
  comment = each("# Ann,2,1890,", "# Plot, Name", `"# lost, it seems",,,`, ",,,", "")
  expect outline_under("Name,Plot,Buried,Age", "{heading}\n{comment}\nTom,4\nEve,&")
    == ["heading", "heading", "B4: Tom", "B4: Eve"]
}

test "a burial isn't taken for a heading, a comment or titles" {
  expect outline_under("Abode,Name,Plot", `Row Farm,Ann,A2`) == ["A2: Ann"]
  expect outline_under("Abode,Name,Plot", `Row Farm (north),Ann (twin),A2`) == ["A2: Ann (twin)"]
  expect outline_under("Abode,Name,Plot", `"# 3, Mill Lane","Ann","A2"`) == ["A2: Ann"]
  expect outline_under("Row,Name,Plot", "Row A,Ann,") == ["stray: Its plot is blank."]
  expect outline_under("Name,Kind,Status,Plot", "Ann,Grave,Deceased,A2") == ["A2: Ann"]
  expect outline_under(
    "Forename,Surname,Kind,Status,Plot",
    "Ann,{each("Hale", "Row")},Grave,Deceased,",
  ) == ["stray: Its plot is blank."]
  expect outline_under("Plot,Name,Kind,Status", each("No,Sex,Grave,Deceased", ",Name,Grave,Age"))
    == ["titles"]
  expect outline_under("", "A2, Ann, grave, deceased") == ["A2: Ann, grave, deceased"]
}

test "a heading that can't be read doesn't leave its lines in the row before" {
  heading = each("Row B,12 plots", "Row B,12 plots,,", `"Row B, 12 plots",,,`)
  expect register_of("Plot,Name,Age,Year\nRow A\n{heading}\n2,Tom").all(it => it.said != "Tom")
}
