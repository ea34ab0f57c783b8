// A line may name a relative beside its own person. These follow it through to the result.
import ./helpers { judged, matched, pick, report, report_on_one, worn }

test judged {
  "Mary Hale", "Thomas Hale, son of John and Mary"               => :uncertain
  "John Hale", "Mary Hale, wife of the late John"                => :uncertain
  "Hale, wife of John", "John Hale"                              => :uncertain
  "Thomas Hale", "Thomas Hale, son of John and Mary"             => :agrees
  "John Hale", "John Hale, son of John and Mary"                 => :agrees
  "Thomas Henry Hale", "Thomas Hale, son of John and Mary"       => :close
  "Thomas Hale", "Thomas, son of John and Mary Hale"             => :agrees
  "Mary Hale", "Thomas Hale, son of John by Mary"                => :uncertain
  "Mary Hale", "Thomas Hale, son of John and his dear wife Mary" => :uncertain
  "John Hale", "Mary Hale, wife of the ab?ve John"               => :uncertain
  "Thomas Hale", "Thomas, son of John Hale and Mary his wife"    => :agrees
  "John Hale", "Hale, wife of Dr John"                           => :uncertain
  "John Hale", "Hale, mother of Tom, John"                       => :uncertain
  "Mary J. Hale", "Mary, wife of John"                           => :close
  "John Hale, March", "Hale, wife of John, March"                => :uncertain
  "The late John Hale", "The late wife of John Hale"             => :uncertain
  "Mary Hale", "Mary, wife of Dr Hale"                           => :agrees
  "Mary Hale", "Mary wife of John, Hale"                         => :agrees
  "Mary Hale", "Mary, wife of ???? Hale"                         => :agrees
  "Mary Ann Dunn", "Mary Ann, wife of Dr Hale"                   => :uncertain
  "Mary Hale", "Mary, wife of John"                              => :close
}

test "the form says why one word isn't enough" {
  expect report("A1, Hale, wife of John, 1890", "A1 John Hale 1890").results
    == ["Uncertain. Only one name agrees, and this may be the relative who's mentioned."]
}

test "a surname's own cell is never a relative's first name" {
  forenames =
    each("Mary Ann, wife of John", "Mary Ann, wife of the above", "Mary Ann, wife of ????")
  expect report("Plot;Surname;Forenames;Died\nA1;Hale;{forenames};1890", "A1 Mary Ann Hale 1890")
    == matched
}

test "a shortened kinship doesn't match the relative" {
  expect judged("John Hale", "Mary, {each("w.", "wid.", "d.", "d")} of John Hale") == :uncertain
  expect judged("John Hale", each("Thomas, s. of John Hale", "Baby of John Hale")) == :uncertain
  expect judged("John Tasker's child", "John Tasker") == :uncertain
}

test "a shortened kinship leaves the person's own match" {
  expect judged("Mary Hale", "Mary, w. of John Hale") == :agrees
  expect judged("Thomas Hale", "Thomas, s. of John Hale") == :agrees
  expect judged("Mary Hale", "Mary Hale d. of fever") is :agrees | :close
}

test "an initial, a worn date or an apostrophe by itself is no kinship" {
  expect judged("Hale, John W., of Leeds", "John William Hale, of Leeds") == :close
  expect judged("Ann March", "Ann d. ?? March") == :close
  expect judged("Mary O'Neill", "Mary O’Neill, St John's parish") == :close
  expect judged("John James", "John James' child") == :uncertain
}

test "in a shared grave, a son's stone is his own and not his mother's" {
  register = "A1, Mary Hale, 1890\nA1, Thomas Hale, 1890"
  expect report(register, "A1 Thomas Hale, son of John and Mary, 1890").results
    == ["Burial, not on the stone.", "Match."]
}

const relatives: List<Text> = ["John", "Mary", "Enoch"]
const kinships: List<Text> = ["son of", "beloved wife of", "mother of", "child of", "w/o"]

const before_relatives: List<Text> = [
  "", "", "the late ", "late ", "the Rev. ", "the said ", "Capt. ",
]

const joints: List<Text> = [" and ", " & ", ", ", ", and of ", " and uncle of ", ", aunt of "]

// The numbers pick from the lists above. The wear is to "and" and "the late".
data Relative { joint: u8, before: u8, has_surname: Bool, wear: u32 }
data Family { kinship: u8, members: [Relative; 3], size: u8 }

fn Family.relatives(self) -> [Relative] { @members[..1 + @size % 3] }

fn Family.written(self) -> Text {
  var text = "{pick(kinships, @kinship)} "
  for at, it in @relatives() {
    if at > 0 {
      text.add(pick(joints, it.joint).replace("and", worn("and", it.wear)))
    }

    before = pick(before_relatives, it.before)
    text.add(before.replace("the late", worn("the late", it.wear)))
    text.add("{relatives[at]}{if it.has_surname { " Hale" } else { "" }}")
  }

  text
}

// Whether the two match as a line with its year last or first, as a spreadsheet's and as a stone.
fn matches(person: Str, plain: Str) -> List<Bool> {
  registers: List<Text> = [
    "A1, {person}, 1890",
    "A1, d. 1890, {person}",
    "Plot;Died;Name\nA1;1890;{person}",
  ]
  reports = registers.map(register => report(register, "A1 {plain} 1890"))
  (reports + [report("A1, {plain}, 1890", "A1 {person} 1890")]).map(it => it.revisits.is_empty())
}

// After a comma or a title, a last word by itself could as well be a surname.
fn Family.ends_plainly(self) -> Bool {
  last = @relatives().last() else panic("a family has a member")
  is_listed = @relatives().size > 1 and pick(joints, last.joint) == ", "
  last.has_surname or not (is_listed or pick(before_relatives, last.before).has('.'))
}

test "however a family is named, a line is its own person's and none of the others'" (
  family: Family,
) {
  for own in ["Lydia Hale", "Hale, Lydia", "???? Hale", "Hale"] {
    person = "{own}, {family.written()}"
    if own.contains("Lydia") or family.ends_plainly() {
      expect not matches(person, "Lydia Hale").has(false)
    }

    for first_name in relatives[..family.relatives().size] {
      for other in ["{first_name} Hale", "Hale {first_name}", "{first_name[..1]}. Hale"] {
        // Nothing tells this from "Mary, wife of Dr Hale" against Mary Hale.
        if own == "Hale" and other.starts_with("Hale") and not family.ends_plainly() { continue }
        expect not matches(person, other).has(true)
      }
    }
  }
}

test "however a family is named, its surname is lent to someone who has none" (family: Family) {
  if not family.ends_plainly() { return }
  person = "Lydia, {family.written()}"
  has_surname = family.relatives().any(it => it.has_surname)
  expect judged(person, "Lydia Hale") == if has_surname { :agrees } else { :close }
  expect judged(person, "Lydia Dunn") == if has_surname { :uncertain } else { :close }
}

// A way to write a kinship, and the same in full. @ stands for the relative.
const other_ways: List<(Text, Text)> = [
  ("w. of @", "wife of @"), ("w of @", "wife of @"), ("W. OF @", "wife of @"),
  ("wid. of @", "widow of @"), ("Wid of @", "widow of @"), ("w?d. of @", "w?dow of @"),
  ("d. of @", "daughter of @"), ("d of @", "daughter of @"), ("d.of @", "daughter of @"),
  ("s. of @", "son of @"), ("S of @", "son of @"), ("s. ?? @", "son of @"),
  ("infant s. of @", "infant son of @"), ("Baby of @", "Child of @"), ("@'s child", "Child of @"),
  ("@’s baby", "Child of @"), ("@'S WIFE", "wife of @"), ("@'s infant son", "infant son of @"),
]

const people_named: List<Text> = ["John Hale", "John", "the late John Hale", "John and Ann Hale"]

test "however a kinship is written, it comes to what it does in full" (way: u8, who: u8) {
  (short, full) = pick(other_ways, way)
  relative = pick(people_named, who)
  for own in ["", "Mary, ", "Mary Hale, ", "Hale, ", "Hale, Mary, "] {
    for other in ["John Hale", "Mary Hale", "Ann Hale", "Mary Dunn"] {
      (person, in_full) = (own + short.replace("@", relative), own + full.replace("@", relative))
      expect judged(person, other) == judged(in_full, other)
      expect matches(person, other) == matches(in_full, other)
    }
  }
}

fn told(buried: Str, inscribed: Str) -> Text {
  report_on_one("{buried}, 1890", "{inscribed} 1890").results.join("\n")
}

test told {
  "John Hale", "Mother Hale"                      => "Uncertain. Only part of the name agrees."
  "John Hale", "Tom s/o John Hale"                => "Uncertain. Only part of the name agrees."
  "Tom Hale", "Tom s/o John Hale"                 => "Match."
  "Tom Hale", "Tom h/o Mary Hale"                 => "Match."
  "Mary Hale", "Mary, spouse of Lieut. John Hale" => "Match."
  "Mary Hale", "Mary Hale, farmer's wife"         => "Match."
  "Mary Hale", "Mary Hale farmer's wife"          => "Uncertain. Too little of the name is known."
}
