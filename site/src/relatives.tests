// Which of a line's names are its own person's, and which are a relative's. The words for kin are
// in kin.tests.
import ./helpers { is_match, judged, matched, matches_as_each_line, pick, report, worn }

test judged {
  "Mary Hale", "Thomas Hale, son of John and Mary"               => :uncertain
  "John Hale", "Mary Hale, wife of the late John"                => :uncertain
  "Hale, wife of John", "John Hale"                              => :uncertain
  "Thomas Hale", "Thomas Hale, son of John and Mary"             => :agrees
  "John Hale", "John Hale, son of John and Mary"                 => :agrees
  "Thomas Henry Hale", "Thomas Hale, son of John and Mary"       => :close
  "Thomas Hale", "Thomas, son of John and Mary Hale"             => :agrees
  "Mary Hale", "Thomas Hale, son of John by Mary"                => :uncertain
  "Mary Hale", "Thomas Hale, son of John and his dear wife Mary" => :uncertain
  "John Hale", "Mary Hale, wife of the ab?ve John"               => :uncertain
  "Thomas Hale", "Thomas, son of John Hale and Mary his wife"    => :agrees
  "John Hale", "Hale, wife of Dr John"                           => :uncertain
  "John Hale", "Hale, mother of Tom, John"                       => :uncertain
  "Mary J. Hale", "Mary, wife of John"                           => :close
  "John Hale, March", "Hale, wife of John, March"                => :uncertain
  "The late John Hale", "The late wife of John Hale"             => :uncertain
  "Mary Hale", "Mary, wife of Dr Hale"                           => :agrees
  "Mary Hale", "Mary wife of John, Hale"                         => :agrees
  "Mary Hale", "Mary, wife of ???? Hale"                         => :agrees
  "Mary Ann Dunn", "Mary Ann, wife of Dr Hale"                   => :uncertain
  "Mary Hale", "Mary, wife of John"                              => :close
}

test "the form says why one word isn't enough" {
  expect report("A1, Hale, wife of John, 1890", "A1 John Hale 1890").results
    == ["Uncertain. Only one name agrees, and this may be the relative who's mentioned."]
}

test "a surname's own cell is never a relative's first name" {
  forenames =
    each("Mary Ann, wife of John", "Mary Ann, wife of the above", "Mary Ann, wife of ????")
  expect report("Plot;Surname;Forenames;Died\nA1;Hale;{forenames};1890", "A1 Mary Ann Hale 1890")
    == matched
}

test "in a shared grave, a son's stone is his own and not his mother's" {
  register = "A1, Mary Hale, 1890\nA1, Thomas Hale, 1890"
  expect report(register, "A1 Thomas Hale, son of John and Mary, 1890").results
    == ["Burial, not on the stone.", "Match."]
}

test "the words before a name don't make it a relative's" {
  before = each("In loving memory of", "Here lies the body of", "Also his wife", "Our dear mother")
  expect is_match("Mary Hale, 1890", "{before} Mary Hale 1890")
}

const first_names: List<Text> = ["John", "Mary", "Enoch"]

const kinships: List<Text> = ["son of", "beloved wife of", "mother of", "child of", "w/o"]

const before_relatives: List<Text> = [
  "", "", "the late ", "late ", "the Rev. ", "the said ", "Capt. ",
]

const joints: List<Text> = [" and ", " & ", ", ", ", and of ", " and uncle of ", ", aunt of "]

// The numbers pick from the lists above. The wear is to "and" and "the late".
data Member { joint: u8, before: u8, has_surname: Bool, wear: u32 }

data Family { kinship: u8, members: [Member; 3], size: u8 }

fn Family.relatives(self) -> [Member] { @members[..1 + @size % 3] }

fn Family.written(self) -> Text {
  var text = "{pick(kinships, @kinship)} "
  for at, it in @relatives() {
    if at > 0 {
      text.add(pick(joints, it.joint).replace("and", worn("and", it.wear)))
    }

    before = pick(before_relatives, it.before)
    text.add(before.replace("the late", worn("the late", it.wear)))
    text.add("{first_names[at]}{if it.has_surname { " Hale" } else { "" }}")
  }

  text
}

// After a comma or a title, a last word by itself could as well be a surname.
fn Family.ends_plainly(self) -> Bool {
  last = @relatives().last() else panic("a family has a member")
  is_listed = @relatives().size > 1 and pick(joints, last.joint) == ", "
  last.has_surname or not (is_listed or pick(before_relatives, last.before).has('.'))
}

test "however a family is named, a line is its own person's and none of the others'" (
  family: Family,
) {
  for own in ["Lydia Hale", "Hale, Lydia", "???? Hale", "Hale"] {
    person = "{own}, {family.written()}"
    if own.contains("Lydia") or family.ends_plainly() {
      expect not matches_as_each_line(person, "Lydia Hale").has(false)
    }

    for first_name in first_names[..family.relatives().size] {
      for other in ["{first_name} Hale", "Hale {first_name}", "{first_name[..1]}. Hale"] {
        // Nothing tells this from "Mary, wife of Dr Hale" against Mary Hale.
        if own == "Hale" and other.starts_with("Hale") and not family.ends_plainly() { continue }
        expect not matches_as_each_line(person, other).has(true)
      }
    }
  }
}

test "however a family is named, its surname is lent to someone who has none" (family: Family) {
  if not family.ends_plainly() { return }
  person = "Lydia, {family.written()}"
  has_surname = family.relatives().any(it => it.has_surname)
  expect judged(person, "Lydia Hale") == if has_surname { :agrees } else { :close }
  expect judged(person, "Lydia Dunn") == if has_surname { :uncertain } else { :close }
}
