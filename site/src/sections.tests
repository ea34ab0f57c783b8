import ./helpers {
  outline, plots_in_doubt, report, results, shifts_offered, someone, two_grounds, two_walks,
}
import ./reading { Source }
import ./shifts { Shift }

test name_of {
  "old"                => "Old"
  "Section NORTH-east" => "North East"
  "02"                 => "2"
  "iii"                => "III"
  "2a"                 => "2A"
  "?"                  => ""
}

fn without_headings(text: Str, source: Source) -> Text {
  outline(text, source).filter(line => line is not ("heading" | "titles")).join("; ")
}

test "a section's heading ends the row, and holds until the next" (source: Source) {
  text = "A1 Ann\nRow A\nSECTION OLD\n2 Tom\nRow B\n3 Eve\nC4 Abe\nSection 2\n& Ivy\n5 Ivy"
  expect without_headings(text, source)
    == "A1: Ann; Old:2: Tom; Old:B3: Eve; Old:C4: Abe; stray in 2; 2:5: Ivy"
  expect without_headings("Row A\nAnn 1890\nSection Old\nTom 1891", :walk)
    == "A1: Ann 1890; stray in Old"
}

const heading_ends: List<Text> = [
  "",
  ",,,",
  " continued",
  " cont.",
  ", cont.",
  " (continued)",
  " (walked 3 May 2026)",
]

test "a section can be continued, and its rows are counted apart from the others'" {
  again = "section st mary old{heading_ends[each(0..heading_ends.size)]}"
  walk =
    "Section St Mary Old\nRow A\nAnn 1890\nSection 2\nRow A\nTom 1891\n{again}\nRow A\nEve 1892"
  expect without_headings(walk, :walk)
    == "St Mary Old:A1: Ann 1890; 2:A1: Tom 1891; St Mary Old:A2: Eve 1892"
}

test "the stones of the next section don't say whether this one's have numbers" {
  expect without_headings("Row A\n3 May 1890\nSection New\nTom 1901", :walk)
    == "A3: May 1890; stray in New"
}

test "a stone or a burial isn't taken for a section's heading" {
  expect without_headings("Section Old\nRow A\nSection Officer Hale 1943\nAnn 1890", :walk)
    == "Old:A1: Section Officer Hale 1943; Old:A2: Ann 1890"
  line = each("Section 2, A2, Ann, 1873", "Section 2 (A2, Ann, 1873)", "Section 2 A2 1873")
  expect without_headings("Section Old\n{line}\nA3 Tom", :register) == "stray in Old; Old:A3: Tom"
}

test "what's under a heading that can't be read isn't filed in the section before" (
  source: Source,
) {
  heading =
    each("Section by the north wall", "Section 1920 extension", "Section 2, Row A", "Section")
  expect without_headings("Section Old\nA1 Ann\n{heading}\nA2 Tom", source)
    == "Old:A1: Ann; stray; A2: Tom"
  expect without_headings("Row A\n1 Ann\n{heading}\n2 Tom", source) == "A1: Ann; stray; A2: Tom"
}

test "a filled cell outranks the heading" {
  register = "Plot,Section no,Name\nSection Old,,\nA1,,Ann\nA1,new,Tom\n&,,Eve\nA2,-,Abe\nA3,?,Ivy"
  expect without_headings(register, :register)
    == "Old:A1: Ann; New:A1: Tom; New:A1: Eve; Old:A2: Abe; A3: Ivy"
}

const two_grounds_untitled = """
  Section Old
  A1, Josiah Pennick, 1868
  A2, Ann Clark, 1873
  A3, Lydia Sowerby, 1876
  A4, Enoch Thwaite, 1878
  A5, Harriet Lomas, 1879
  Section New
  A1, Tom Dunn, 1950
  A2, vacant
  A3, George Maltby, 1952
  """

test "the old ground's row A is kept apart from the new's" {
  register = each(two_grounds, two_grounds_untitled)
  expect shifts_offered(register, two_walks)
    == [Shift { section: "Old", row: "A", first: 2, last: 4, by: 1 }]
  expect results(register, two_walks, "New") == ["A1 Match", "A2 Empty plot", "A3 Match"]
  expect results(register, two_walks, "Old")
    == ["A1 Match", "A2 Burial, no stone found", "A3 Match", "A4 Match", "A5 Match"]
}

test "a burial with no section puts its plot in doubt in each, and any other keeps to its own" {
  (line, filed, in_new) = each(
    (",A,2,Eve Crane,1960", "A2", "A2 Possible burial"),
    ("Old,A,6 & 2,Eve Crane,1960", "Old:A6", "A2 Empty plot"),
    ("New,A,3 & 2,Eve Crane,1960", "New:A3", "A2 Possible burial"),
  )
  register = "{two_grounds}\n{line}"
  expect outline(register, :register)
    == outline(two_grounds, :register) + ["{filed}: Eve Crane, 1960"]
  expect results(register, two_walks, "New")[1] == in_new
  expect results(register, two_walks, "")
    == if filed == "A2" { ["A2 Burial, row not walked"] } else { [] }
}

const vacant_sections: List<Text> = ["Old", "New", "North", "North East", "2", "B"]

// Where this line puts A2 in doubt, which is vacant, or else A3, which isn't listed.
fn doubted_by(lines: Str) -> Text {
  register = vacant_sections.map(name => "Section {name}\nA2 vacant\n").join("") + lines
  walk = vacant_sections.map(name => "Section {name}\nA3 gap\n").join("")
  plots_in_doubt(register, walk)
}

test doubted_by {
  "Section Old\nA1, Ann, also A2"                      => "Old:A2"
  "Section Old\nA1, Ann, moved to new A2"              => "New:A2 Old:A2"
  "Section Old\nA2, Ann, New Street, 2, B"             => ""
  "Section Old\nA2, Ann, moved to Section 2, A2"       => "2:A2"
  "Section Old\nA2, Ann\n& Tom, moved to A2 in sec. B" => "B:A2"
  "Section Old\nA2a, Ann"                              => "Old:A2 Old:A3"
  "Section Old\nAnn, in the new ground"                => "New:A3 Old:A3"
  "Section Old\n417, Ann"                              => "Old:A3"
}

fn doubted_by_cells(line: Str) -> Text { doubted_by("Section,Plot,Name,Abode,Notes\n{line}") }

test doubted_by_cells {
  "Old,A1,Ann,New Street,also A2" => "Old:A2"
  "Old,A2,Ann,New Street"         => ""
  "Old,A1,Ann,,A2 in the new?"    => "New:A2 Old:A2"
  "Old,A2,Ann,,moved to New A2"   => "New:A2"
  "North East,A2,Ann"             => ""
  "Old & New,A2,Ann"              => "New:A2 Old:A2"
  "2/B,A2,Ann"                    => "B:A2 2:A2"
  "Old,A2a,Ann,,"                 => "Old:A2 Old:A3"
  "Old,A2a,Ann,New,"              => "New:A2 New:A3 Old:A2 Old:A3"
  "Old,A2,Clark, Ann,,"           => "Old:A2 Old:A3"
}

test "a line whose section isn't known puts plots in doubt in all of them" {
  lines = each(
    "Section,Plot,Name\n?,A2a,Ann",
    "Section,Plot,Name,Abode\nOld,A2a,Ann",
    "Name,Section,Plot\nClark, Ann,,A2",
    "Section,Section,Name,Plot\nOld,Old,Ann,A2",
    "Section by the north wall\nA2, Ann",
  )
  expect doubted_by(lines).split(' ').list().size == 2 * (vacant_sections.size + 1)
}

test "a plot with no section isn't empty if any section has a burial there" {
  register = "{two_grounds}\n,A,3,vacant,\n,A,7,vacant,"
  expect results(register, "A4 gap\nA6 gap", "") == [
    "A3 Possible burial",
    "A4 Possible burial",
    "A5 Possible burial",
    "A6 No stone, no record",
    "A7 Empty plot",
  ]
}

test "a stone that fits a burial in another section isn't matched, and the section is named" {
  expect report("Section Old\nA1 Ann Hale 1890", "Section New\nA1 Ann Hale 1890").results[0]
    .starts_with("Not registered here. The stone fits the burial at A1 (section Old).")
}

test "a burial in the stone's own section is named before one in another" {
  register = "Section New\nA1 Ann Hale 1890\nSection Old\nA7 Ann Hale 1890"
  expect report(register, "Section Old\nA1 Ann Hale 1890").results[1]
    == "Not registered here. The stone fits the burial at A7."
}

// The same few people lie in both sections, so that they'd match across them if they could.
type Few = Int where 0 <= it <= 5
data Ground { buried: List<Few>, noted: List<Few> }

fn numbered(people: [Few], nobody: Str) -> Text {
  List
    .filled_by(
      people.size,
      at => "A{at + 1}, {if people[at] == 0 { Text(nobody) } else { someone(people[at]) }}\n",
    )
    .join("")
}

test "each section comes to what it would by itself" (old_ground: Ground, new_ground: Ground) {
  var register = "", walk = ""
  grounds = [("Old", old_ground), ("2", new_ground)]
  for (section, ground) in grounds {
    register.add("Section {section}\nA99, Ivy Gale\n{numbered(ground.buried, "vacant")}")
    walk = "Section {section}\n{numbered(ground.noted, "gap")}{walk}"
  }

  for (section, ground) in grounds {
    alone = "A99, Ivy Gale\n{numbered(ground.buried, "vacant")}"
    expect results(register, walk, section) == results(alone, numbered(ground.noted, "gap"), "")
  }
}
