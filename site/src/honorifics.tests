// Some words aren't compared as part of a name. Leaving one out mustn't make a match.
import ./helpers { close_match, judged, matched, pick, report_on_one, revisited }
import ./outcomes { Outcome }

test "a title and a surname don't match a man of that surname" {
  title = each("Widow", "Mrs", "Miss")
  expect report_on_one("John Hale, 1890", "{title} Hale 1890")
    == revisited("Uncertain. There's only one name to go by. Only one has the title “{title}”.")
}

test "a title before a fuller name makes a close match, and is its reason" {
  expect report_on_one("John Hale, 1890", "Mrs John Hale 1890")
    == close_match("Only one has the title “Mrs”.")
}

test "one word and a year still match where there's no title" {
  wanted = close_match("There's only one name to go by.")
  expect report_on_one("John Hale, 1890", "???? Hale 1890") == wanted
  expect report_on_one("Dorcas Wray, 1902", "Dorcas, their child 1902") == wanted
}

test "a widow or a child of someone is still herself" {
  expect report_on_one("Mary Hale, 1890", "Mary, {each("widow", "child")} of John Hale 1890")
    == matched
}

test "Child is a surname" {
  expect report_on_one("John Hale, 1890", "John Child 1890")
    == revisited("Uncertain. Only part of the name agrees.")
  expect report_on_one("Ann Child, 1890", "Ann Child 1890") == matched
}

const titles: List<Text> = ["Mrs", "Mrs.", "MISS", "Widow", "the widow", "In memory of Mrs"]

const ways_to_name_mary: List<Text> = [
  "Mary Hale",
  "Hale, Mary",
  "M. Hale",
  "Mary Ann Hale",
  "M?ry H?le",
  "Mary, wife of John Hale",
]

test "a title on one side rules out a match on one word, and an exact one on more" (
  title: u8,
  way: u8,
) {
  (before, name) = (pick(titles, title), pick(ways_to_name_mary, way))
  expect judged("{before} {name}", "Mary Hale") == :close
  expect judged("Hale, {before} Mary", name) == :close
  for one_word in ["Hale", "???? Hale", "Mary ????"] {
    for date in ["1890", "March 1890"] {
      // Here both lines read as Mary March, since a wife takes the last word as her surname.
      is_mary_march = one_word == "Mary ????" and name.contains("wife of") and date != "1890"
      wanted: Outcome = if is_mary_march { :close } else { :uncertain }
      expect judged("{before} {one_word}", name, date: date) == wanted
      expect judged(one_word, "{before} {name}", date: date) == wanted
    }
  }
}

test "a title on both sides, after the name or on a relative changes nothing" (title: u8, way: u8) {
  (before, name) = (pick(titles, title), pick(ways_to_name_mary, way))
  for other in ["Mary Hale", "Hale", "Tom Dunn"] {
    expect judged("{before} {name}", "Mrs {other}") == judged(name, other)
    expect judged("Mary Hale, {each("widow", "Mrs", "daughter of Mrs Ann Hale")}", other)
      == judged("Mary Hale", other)
  }
}

// @ stands for the surname.
const ways_to_name_ann: List<Text> = [
  "Ann @", "@, Ann", "A. @", "Ann A. @", "???? @", "Ann, wife of John @", "Ann, child of John @",
  "Ann @, their child", "Ann @, child of Tom", "Also his child Ann @", "Ann @, ?? ????",
]

test "someone called Child is judged just as someone called Chard is" (one: u8, other: u8) {
  ways = [one, other].map(way => pick(ways_to_name_ann, way))
  as_chard = ways[0].replace("@", "Chard")
  for (surname, like) in [("Child", "Chard"), ("Hale", "Hale")] {
    expect judged(ways[0].replace("@", "Child"), ways[1].replace("@", surname))
      == judged(as_chard, ways[1].replace("@", like))
  }
}

test "a child who's only described as one has no such name" {
  said = each("a child", "his child", "Her Child", "their child", "child of 3 years")
  expect judged("Mary Hale, {said}", "Mary Child") == :uncertain
}

test "a surname that's a month still makes a fuller name" {
  expect judged("Mrs Ann March", "Ann March") == :close
}

test "Child is still a name after an initial, or before a comma and a parish" {
  said = each("John A. Child", "John Child, of Leeds")
  expect judged(said, "John Child") is :agrees | :close
  expect judged(said, "John A. Hale") == :uncertain
}

test "a rank is compared as part of a name, but Dr is left out" {
  expect report_on_one("John Hale, 1890", "Capt. John Hale 1890")
    == close_match("One name is shortened.")
  expect report_on_one("John Hale, 1890", "Dr Hale 1890")
    == close_match("There's only one name to go by.")
}
