// That each way of writing a kinship is seen, and that nothing else is taken for one. Whose name is
// whose, once it has been seen, is in relatives.tests.
import ./helpers {
  is_match, judged, matched, matches_as_each_line, pick, report_on_one, revisited, worn,
}

test "a shortened kinship doesn't match the relative" {
  expect judged("John Hale", "Mary, {each("w.", "wid.", "d.", "d")} of John Hale") == :uncertain
  expect judged("John Hale", each("Thomas, s. of John Hale", "Baby of John Hale")) == :uncertain
  expect judged("John Tasker's child", "John Tasker") == :uncertain
}

test "a shortened kinship leaves the person's own match" {
  expect judged("Mary Hale", "Mary, w. of John Hale") == :agrees
  expect judged("Thomas Hale", "Thomas, s. of John Hale") == :agrees
  expect judged("Mary Hale", "Mary Hale d. of fever") is :agrees | :close
}

test "an initial, a worn date or an apostrophe by itself is no kinship" {
  expect judged("Hale, John W., of Leeds", "John William Hale, of Leeds") == :close
  expect judged("Ann March", "Ann d. ?? March") == :close
  expect judged("Mary O'Neill", "Mary O’Neill, St John's parish") == :close
  expect judged("John James", "John James' child") == :uncertain
}

// A way to write a kinship, and the same in full. @ stands for the relative.
const other_ways: List<(Text, Text)> = [
  ("w. of @", "wife of @"), ("w of @", "wife of @"), ("W. OF @", "wife of @"),
  ("wid. of @", "widow of @"), ("Wid of @", "widow of @"), ("w?d. of @", "w?dow of @"),
  ("d. of @", "daughter of @"), ("d of @", "daughter of @"), ("d.of @", "daughter of @"),
  ("s. of @", "son of @"), ("S of @", "son of @"), ("s. ?? @", "son of @"),
  ("infant s. of @", "infant son of @"), ("Baby of @", "Child of @"), ("@'s child", "Child of @"),
  ("@’s baby", "Child of @"), ("@'S WIFE", "wife of @"), ("@'s infant son", "infant son of @"),
]

const people_named: List<Text> = ["John Hale", "John", "the late John Hale", "John and Ann Hale"]

test "however a kinship is written, it comes to what it does in full" (way: u8, who: u8) {
  (short, full) = pick(other_ways, way)
  relative = pick(people_named, who)
  for own in ["", "Mary, ", "Mary Hale, ", "Hale, ", "Hale, Mary, "] {
    for other in ["John Hale", "Mary Hale", "Ann Hale", "Mary Dunn"] {
      (person, in_full) = (own + short.replace("@", relative), own + full.replace("@", relative))
      expect judged(person, other) == judged(in_full, other)
      expect matches_as_each_line(person, other) == matches_as_each_line(in_full, other)
    }
  }
}

fn told(buried: Str, inscribed: Str) -> Text {
  report_on_one("{buried}, 1890", "{inscribed} 1890").results.join("\n")
}

test told {
  "John Hale", "Mother Hale"                      => "Uncertain. Only part of the name agrees."
  "John Hale", "Tom s/o John Hale"                => "Uncertain. Only part of the name agrees."
  "Tom Hale", "Tom s/o John Hale"                 => "Match."
  "Tom Hale", "Tom h/o Mary Hale"                 => "Match."
  "Mary Hale", "Mary, spouse of Lieut. John Hale" => "Match."
  "Mary Hale", "Mary Hale, farmer's wife"         => "Match."
  "Mary Hale", "Mary Hale farmer's wife"          => "Uncertain. Too little of the name is known."
}

test "a stone isn't matched to the relative whom it mentions" {
  who = each("Mary, w?fe of", "Mary, mother of", "Mary dau. of", "????, wife of")
  expect not is_match("John Hale, 1890", "{who} John Hale 1890")
}

const kinships: List<Text> = [
  "wife of", "beloved wife of", "wife to", "widow of", "relict of", "consort of", "husband of",
  "mother of", "father of", "sister of", "brother of", "son of", "daughter of", "dau. of",
  "infant daughter of", "granddaughter of", "grandson of", "niece of", "nephew of", "child of",
]

test "a stone is its own person's and never the relative's, however worn the words between" (
  kinship: u8,
  wear: u32,
) {
  between = each(worn(pick(kinships, kinship), wear), "w/o", "D/O")
  for own in ["Mary", "Mary Hale", "????", ""] {
    said = "{own}, {between} John Hale, 1890"
    expect not is_match("John Hale, 1890", said) and not is_match(said, "John Hale 1890")
    if own.starts_with("Mary") { expect is_match("Mary Hale, 1890", said) }
  }
}

test "a widow or a child of someone is still herself" {
  expect report_on_one("Mary Hale, 1890", "Mary, {each("widow", "child")} of John Hale 1890")
    == matched
}

test "Child is a surname" {
  expect report_on_one("John Hale, 1890", "John Child 1890")
    == revisited("Uncertain. Only part of the name agrees.")
  expect report_on_one("Ann Child, 1890", "Ann Child 1890") == matched
}

// @ stands for the surname.
const ways_to_name_ann: List<Text> = [
  "Ann @", "@, Ann", "A. @", "Ann A. @", "???? @", "Ann, wife of John @", "Ann, child of John @",
  "Ann @, their child", "Ann @, child of Tom", "Also his child Ann @", "Ann @, ?? ????",
]

test "someone called Child is judged just as someone called Chard is" (one: u8, other: u8) {
  ways = [one, other].map(way => pick(ways_to_name_ann, way))
  as_chard = ways[0].replace("@", "Chard")
  for (surname, like) in [("Child", "Chard"), ("Hale", "Hale")] {
    expect judged(ways[0].replace("@", "Child"), ways[1].replace("@", surname))
      == judged(as_chard, ways[1].replace("@", like))
  }
}

test "a child who's only described as one has no such name" {
  said = each("a child", "his child", "Her Child", "their child", "child of 3 years")
  expect judged("Mary Hale, {said}", "Mary Child") == :uncertain
}

test "Child is still a name after an initial, or before a comma and a parish" {
  said = each("John A. Child", "John Child, of Leeds")
  expect judged(said, "John Child") is :agrees | :close
  expect judged(said, "John A. Hale") == :uncertain
}
