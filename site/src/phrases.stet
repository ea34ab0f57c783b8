// Reads the parts of one line: where it is, whom it names and in what year.
import unicode
import ./date_words { has_role, is_day, is_figure, is_full_date, is_part_of_dates, months, to_year }
import ./names { Name }
import ./people { Person, Year }
import ./shorthand
import ./worn_dates

// A comma, or the end of a column.
pub fn is_break(c: Char) -> Bool { c is ',' | '\t' | ';' | '|' | '"' }

fn is_separator(c: Char) -> Bool { c.is_space() or is_break(c) or c == '\u{a0}' }

fn is_place_separator(c: Char) -> Bool {
  is_separator(c) or c is '-' | '–' | '—' | '/' | '.' | ':' | ')' | '\u{feff}'
}

pub fn is_word_separator(c: Char) -> Bool { is_place_separator(c) or c is '(' | '[' | ']' }

// The escapes are Unicode's hyphens and dashes, and its minus sign.
pub fn is_dash(c: Char) -> Bool { c is '-' | '\u{2010}'..='\u{2015}' | '\u{2212}' }

// Returns the first word, in upper case, and all that follows it.
pub fn first_word(text: Str) -> (Text, Str) {
  (_, start) = unicode.split_prefix_where(text, is_place_separator)
  (word, rest) = unicode.split_prefix_where(start, c => not is_place_separator(c))
  (unicode.upper(word), rest)
}

pub fn to_number(word: Str) -> Int? { Int(try u32.of(try word.parse_digits(10))) }

// Drops the closing quote, commas and spaces between a place and a name.
pub fn tidy(said: Str) -> Str {
  (_, rest) = unicode.split_prefix_where(
    said.strip_prefix(`"`) else said,
    c => c != '"' and is_place_separator(c),
  )
  rest.trim()
}

pub fn words_of(text: Str) -> List<Text> {
  unicode.split_where(text, is_word_separator)
    .filter(word => not word.is_empty())
    .map(word => unicode.lower(word))
}

pub fn capitalized(word: Str) -> Text {
  initial = unicode.first_graphemes(word, 1)
  unicode.upper(initial) + word[initial.size..]
}

// Returns the positions in `words_of(text)` that come right after a break, or at the end.
pub fn breaks_in(text: Str) -> Set<Int> {
  var breaks = Set<Int>(), count = 0
  for part in unicode.split_where(text, is_break) {
    count += words_of(part).size
    breaks.add(count)
  }

  breaks
}

// Whether a break comes between any two of the words.
pub fn has_columns(text: Str) -> Bool {
  unicode.split_where(text, is_break).count(part => not words_of(part).is_empty()) > 1
}

pub fn says_vacant(said: Str) -> Bool {
  words_of(said) is ["vacant" | "empty" | "unused" | "reserved"]
}

pub fn read_person(written: Str) -> Person {
  (name, year) = read_name_and_year(written)
  Person { name: Name(name), year }
}

// The name runs up to the dates, and the year is that of the death or the burial. The name keeps a
// comma for each break, since one may come between two relatives.
pub fn read_name_and_year(written: Str) -> (Text, Year?) {
  said = shorthand.written_out(written)
  breaks = breaks_in(said)
  var found =
    with_children_as_kin(with_kinship_in_full(words_with_days_first(said), said), said, breaks)
  var name_size = 0
  while name_size < found.size and not begins_dates(found, name_size, breaks) { name_size += 1 }
  worn_dates.mend(edit found[name_size..])

  // Some registers have the date first, and a double grave has its second plot there.
  is_date_first = found[..name_size] is [] | ["&" | "+" | "and" | "to"]
  var dates = List<Text>()
  for at in name_size..found.size {
    is_worn_word = found[at] == "????"
      and (is_between_break_and_age(found, at, breaks)
        or (is_date_first and is_beside_name(found, at, breaks)))
    if not is_worn_word { dates.push(found[at]) }
  }

  year = year_of_death(dates)
  if year is none {
    name_size = size_before_lost_year(found[..name_size], breaks)
  }

  var parts: List<List<Text>> = [[]]
  for at, word in found {
    if breaks.has(at) { parts.push([]) }
    is_name = if is_date_first { not is_in_date(found, at, breaks) } else { at < name_size }
    if is_name { parts[parts.size - 1].push(word) }
  }

  (parts.filter(part => not part.is_empty()).map(part => part.join(" ")).join(", "), year)
}

// Reads "March 30, 1890" as "30 March 1890". But "Ann March, 30, 1890" is a name and an age.
pub fn words_with_days_first(said: Str) -> List<Text> {
  var found = words_of(said)
  if not found.any(word => months.has(word)) { return found }
  breaks = breaks_in(said)
  for at in 1..found.size - 1 {
    if is_full_date(found[at], found[at - 1], found[at + 1]) and not breaks.has(at) {
      found.swap(at - 1, at)
    }
  }

  found
}

// Reads "w/o" as "wife of", and likewise "h/o", "s/o" and "d/o". Which of them it is doesn't
// matter.
fn with_kinship_in_full(take found: List<Text>, said: Str) -> List<Text> {
  for at in 1..found.size {
    is_short = found[at] == "o" and found[at - 1] is "w" | "h" | "s" | "d"
    if is_short and said.lower_ascii().contains("{found[at - 1]}/o") {
      (found[at - 1], found[at]) = ("wife", "of")
    }
  }

  found
}

// "Child" is a surname too. In "child of" and "their child" it's read as "son", which never is.
// The A of "Ann A. Child" is an initial.
fn with_children_as_kin(take found: List<Text>, said: Str, breaks: Set<Int>) -> List<Text> {
  for at in 0..found.size {
    if found[at] != "child" { continue }
    leads_to_of = found.get(at + 1) == "of" and not breaks.has(at + 1)
    is_described = not breaks.has(at) and match found[..at] {
      [.., "a"] => not said.lower_ascii().replace(" ", "").contains("a.child")
      [.., "his" | "her" | "their"] => true
      else => false
    }

    if leads_to_of or is_described { found[at] = "son" }
  }

  found
}

// A birth that comes after a legible year is an afterthought, or a relative's.
fn year_of_death(dates: [Text]) -> Year? {
  first = dates.find_where(word => word != "????" and to_year(word) is not none) else dates.size
  own = if dates[first..].find("born") is some(at) { dates[..first + at] } else { dates }
  year_after_birth(own) else last_year(own)
}

// The dates end at the first other word after a year, and whatever follows them is a remark.
fn last_year(found: [Text]) -> Year? {
  var year: Year? = none
  for word in found {
    if year is not none and not is_part_of_dates(word) { break }
    if to_year(word) is some(later) { year = later }
  }

  year
}

// Returns the next year after "born" and its own, whatever words come between.
fn year_after_birth(found: [Text]) -> Year? {
  var birth = try found.find("born")
  while to_year(try found.get(birth)) is none or is_worn_month(found[birth - 1], found[birth..]) {
    // "born at Leeds, died 1890" has no year of birth.
    if has_role(found[birth], :marks_death) { return none }
    birth += 1
  }

  later = found[birth + 1..]
  next = try later.filter_map(word => to_year(word)).first()

  // Either "????" may be a worn word, as in "born at ???? 1820 died 1890" and
  // "born 1820 at ???? died 1890", so the dates are read on past it.
  if found[birth] == "????" and has_digit(later[0]) { return last_year(later) }
  if next != "????" { return next }
  last_year(later[(later.find_where(word => has_role(word, :marks_death)) else 0)..])
}

// Whether `rest` begins at the month of "5 ???? 1820" or "???? 5, 1820".
fn is_worn_month(previous: Str, rest: [Text]) -> Bool {
  match rest {
    ["????", day, year, ..] if is_day(day) => to_year(year) is not none
    ["????", year, ..] => is_day(previous) and to_year(year) is not none
    else => false
  }
}

// A year that's worn away looks just like a worn name of four letters. Where a line has no other,
// "????" is its year if that comes last, or stands between a whole name and a remark.
fn size_before_lost_year(found: [Text], breaks: Set<Int>) -> Size {
  at = found.find_last_where(word => word == "????") else return found.size
  var end = at + 1
  is_year = end == found.size or (at >= 2 and breaks.has(end))
  if not is_year { return found.size }
  loop {
    match found[..end] {
      [.., "b" | "c" | "d", "????"] => end -= 2
      [.., "????"] => end -= 1
      else => return end
    }
  }
}

fn begins_dates(found: [Text], at: Int, breaks: Set<Int>) -> Bool {
  word = found[at]
  if word is "b" | "c" | "d" { return leads_to_figures(found, at, breaks) }
  has_digit(word) or has_role(word, :begins_dates) or (at == 0 and begins_with_month(found, breaks))
}

// "March 1890, Ann Hale" does, and so does "March ????, Ann Hale". But in "May ????, 1890" and
// "May ???? Hale", what's worn is a name.
fn begins_with_month(found: [Text], breaks: Set<Int>) -> Bool {
  [month, year, ..] = found else return false
  if not months.has(month) or to_year(year) is none { return false }
  year != "????" or (breaks.has(2) and found.size > 2 and last_year(found[2..]) is none)
}

// This tells "Hale, c. 1890" from "Hale, C., 1890".
fn leads_to_figures(found: [Text], at: Int, breaks: Set<Int>) -> Bool {
  found.get(at + 1) is some(next) and has_digit(next) and not breaks.has(at + 1)
}

// "????" is no year where it shares a column with a name, as in "1890, ???? Hale".
fn is_beside_name(found: [Text], at: Int, breaks: Set<Int>) -> Bool {
  follows_name = at > 0 and not breaks.has(at) and not is_part_of_dates(found[at - 1])
  leads_to_name =
    found.get(at + 1) is some(next) and not breaks.has(at + 1) and not is_part_of_dates(next)
  follows_name or leads_to_name
}

// Nor is it in "1850, ???? 70". But "March 3, ???? 70" has to read as "3 March ???? 70" does.
fn is_between_break_and_age(found: [Text], at: Int, breaks: Set<Int>) -> Bool {
  (age, _) = unicode.split_prefix_where(found.get(at + 1) else "", is_figure)
  ends_date = at >= 2 and is_full_date(found[at - 2], found[at - 1], found[at])
  breaks.has(at) and not breaks.has(at + 1) and has_digit(age) and age.size <= 3 and not ends_date
}

// A month or an initial is the name's unless it's in a date. So are the words of "son of John and
// the late Mary".
fn is_in_date(found: [Text], at: Int, breaks: Set<Int>) -> Bool {
  (previous, word, next) = (found.get(at - 1) else "", found[at], found.get(at + 1) else "")
  match word {
    "b" | "c" | "d" => leads_to_figures(found, at, breaks) or next == "????"
    "of" | "to" => previous == "years"
    "????" | "and" | "the" => false
    _ if months.has(word) => leads_to_figures(found, at, breaks)
      or (is_day(previous) and not breaks.has(at))
      or is_full_date(previous, word, next)
      or (at == 0 and begins_with_month(found, breaks))
    else => is_part_of_dates(word)
  }
}

pub fn has_digit(word: Str) -> Bool { word.bytes.any(c => c.is_digit()) }
