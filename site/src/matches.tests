// A match takes a stone off the revisit list. These follow names from the pasted lists to whether
// the form makes one.
import ./helpers { is_match, pick, plots_of, worn }
import ./outcomes { outcomes_of }

test "a stone isn't matched to the relative whom it mentions" {
  who = each("Mary, w?fe of", "Mary, mother of", "Mary dau. of", "????, wife of")
  expect not is_match("John Hale, 1890", "{who} John Hale 1890")
}

const kinships: List<Text> = [
  "wife of", "beloved wife of", "wife to", "widow of", "relict of", "consort of", "husband of",
  "mother of", "father of", "sister of", "brother of", "son of", "daughter of", "dau. of",
  "infant daughter of", "granddaughter of", "grandson of", "niece of", "nephew of", "child of",
]

test "a stone is its own person's and never the relative's, however worn the words between" (
  kinship: u8,
  wear: u32,
) {
  between = each(worn(pick(kinships, kinship), wear), "w/o", "D/O")
  for own in ["Mary", "Mary Hale", "????", ""] {
    said = "{own}, {between} John Hale, 1890"
    expect not is_match("John Hale, 1890", said) and not is_match(said, "John Hale 1890")
    if own.starts_with("Mary") { expect is_match("Mary Hale, 1890", said) }
  }
}

test "the words before a name don't make it a relative's" {
  before = each("In loving memory of", "Here lies the body of", "Also his wife", "Our dear mother")
  expect is_match("Mary Hale, 1890", "{before} Mary Hale 1890")
}

test "a middle initial isn't taken for someone else's first name" {
  expect not is_match("John Hale, 1890", "Mary J. Hale 1890")
  expect not is_match("John Hale, M, 70, 1890", "Mary Hale 1890")
}

const first_names: List<Text> = ["John", "Mary", "Harriet", "William", "Ada", "Martha"]

test "people of one family match just when their first names do, whatever their initials" (
  one: u8,
  other: u8,
  middle: u8,
) {
  (buried, inscribed) = (pick(first_names, one), pick(first_names, other))
  initial = pick(first_names, middle)[..1]
  for name in [
    "{buried} {initial}. Hale",
    "Hale, {buried} {initial}.",
    "{buried} Hale, {initial}",
  ] {
    expect is_match("{name}, 1890", "{inscribed} Hale 1890") == (buried == inscribed)
    expect is_match("{inscribed} Hale, 1890", "{name}, 1890") == (buried == inscribed)
    expect is_match("{name}, 1890", "{buried} {pick(first_names, middle)} Hale 1890")
  }
}

test "a register that has the surname first matches the same stones" {
  expect is_match("Clark, Charles, 1890", "C. Clarke 1890")
  expect is_match("Hale, Hugh, 1890", "H??? H?le 1890")
}

// Each word has the others' initial, so a worn or shortened one fits several.
const alike_names: List<Text> = ["Hugh", "Hale", "Hope", "Hart", "Harriet"]

test "a name matches its own stone in any order, however it's worn" (wear: u32, start: u8) {
  (first, last) = (pick(alike_names, start), pick(alike_names, Int(start) + 1))
  surname = each(worn(last, wear & 2), "{last}e".replace("ee", "e"))
  for forename in [worn(first, wear), "H."] {
    for buried in ["{first} {last}", "{last}, {first}"] {
      for inscribed in ["{forename} {surname}", "{surname}, {forename}"] {
        expect is_match("{buried}, 1890", "{inscribed}, 1890")
      }
    }
  }
}

test "everyone in a shared grave is matched, however worn and in any order" (wear: [u32; 5]) {
  register = alike_names.map(name => "A1 {name} Dunn 1890")
  notes = List.filled_by(5, at => "A1 {worn(alike_names[at], wear[at])} Dunn 1890")
  for ordered in [notes, notes.reversed()] {
    plot = plots_of(register.join("\n"), ordered.join("\n"))[0]
    expect outcomes_of(plot).all(shown => shown.is_match())
  }
}
