// How two names are compared, with their initials, their wear and the order of their words.
import ./helpers { is_match, named, pick, plots_of, worn }
import ./outcomes { outcomes_of }

fn fit(a: Str, b: Str) -> NameFit { compare(named(a), named(b)) }

test "case, accents, punctuation, titles and order make no difference" {
  expect fit("O’Neill, Zoë", "ZOE O'NEILL") == :same
  expect fit("Silas Wray", "In loving memory of the Rev. Silas Wray") == :same
}

test "worn, shortened and respelled names are told apart" {
  expect fit("Margaret Ellwood", "Marg?ret Ellw??d") == :worn
  expect fit("William Henry Tasker", "Wm. H. Tasker") == :shortened
  expect fit("William Henry Tasker", "William Tasker") == :shortened
  expect fit("Ann Clark", "Anne Clarke") == :respelled
}

test "relatives aren't taken for each other" {
  expect fit("Ann Marsh", "M. Marsh") == :partly
  expect fit("John H. Hale", "John H. Hunt") == :partly
  expect fit("John Hale", "Mary, wife of John Hale") == :partly
  expect fit("Mary Hale", "Mary, wife of John Hale") == :same
  expect fit("Hale, Mary, wife of John", "John Hale") == :partly
  expect fit("Mary Hale", "Mary Hale, wife of John Hale") == :same
  expect fit("Mary Hale", "Enoch Thwaite") == :different
}

test "a few letters aren't enough to name anyone" {
  expect fit("Mary Hale", "???? ????") == :illegible
  expect fit("Mary Hale", "M??? H?l?") == :illegible
  expect fit("Mary Hale", "????, {each("wife", "w?fe")} of John Hale") == :illegible
  expect fit("Mary Hale", "M. H.") == :illegible
  expect fit("Unknown", "unknown") == :illegible
  expect fit("Mary Hale", "?? Hale") == :one_word
  expect fit("Mary Hale", "T??? ????") == :different
}

test "a middle initial isn't taken for someone else's first name" {
  expect not is_match("John Hale, 1890", "Mary J. Hale 1890")
  expect not is_match("John Hale, M, 70, 1890", "Mary Hale 1890")
}

const first_names: List<Text> = ["John", "Mary", "Harriet", "William", "Ada", "Martha"]

test "people of one family match just when their first names do, whatever their initials" (
  one: u8,
  other: u8,
  middle: u8,
) {
  (buried, inscribed) = (pick(first_names, one), pick(first_names, other))
  initial = pick(first_names, middle)[..1]
  for name in [
    "{buried} {initial}. Hale",
    "Hale, {buried} {initial}.",
    "{buried} Hale, {initial}",
  ] {
    expect is_match("{name}, 1890", "{inscribed} Hale 1890") == (buried == inscribed)
    expect is_match("{inscribed} Hale, 1890", "{name}, 1890") == (buried == inscribed)
    expect is_match("{name}, 1890", "{buried} {pick(first_names, middle)} Hale 1890")
  }
}

test "a register that has the surname first matches the same stones" {
  expect is_match("Clark, Charles, 1890", "C. Clarke 1890")
  expect is_match("Hale, Hugh, 1890", "H??? H?le 1890")
}

// Each word has the others' initial, so a worn or shortened one fits several.
const alike_names: List<Text> = ["Hugh", "Hale", "Hope", "Hart", "Harriet"]

test "a name matches its own stone in any order, however it's worn" (wear: u32, start: u8) {
  (first, last) = (pick(alike_names, start), pick(alike_names, Int(start) + 1))
  surname = each(worn(last, wear & 2), "{last}e".replace("ee", "e"))
  for forename in [worn(first, wear), "H."] {
    for buried in ["{first} {last}", "{last}, {first}"] {
      for inscribed in ["{forename} {surname}", "{surname}, {forename}"] {
        expect is_match("{buried}, 1890", "{inscribed}, 1890")
      }
    }
  }
}

test "everyone in a shared grave is matched, however worn and in any order" (wear: [u32; 5]) {
  register = alike_names.map(name => "A1 {name} Dunn 1890")
  notes = List.filled_by(5, at => "A1 {worn(alike_names[at], wear[at])} Dunn 1890")
  for ordered in [notes, notes.reversed()] {
    plot = plots_of(register.join("\n"), ordered.join("\n"))[0]
    expect outcomes_of(plot).all(shown => shown.is_match())
  }
}
