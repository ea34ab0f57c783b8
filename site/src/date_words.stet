// Says what a single word may be in a date. dates.stet reads a whole line with these.
import unicode
import ./people { Year }
import ./phrases { has_digit }
import ./words { could_be }

pub const months: List<Text> = [
  "jan", "january", "feb", "february", "mar", "march", "apr", "april", "may", "jun", "june", "jul",
  "july", "aug", "august", "sep", "sept", "september", "oct", "october", "nov", "november", "dec",
  "december",
]

// What a word can do near a date. Giving a word another role changes some answers.
pub type Role =
  | begins_dates     // The name ends before it, as in "Hale who died 1890".
  | continues_dates  // It may join two years, so the year of "1820 to 1890" is the second.
  | marks_death      // It shows that "born at Leeds, died 1890" has no year of birth.
  | may_follow_b     // It leaves "b. abt 1820" a birth, where that "b." could be an initial.
  | may_trail_name   // It's left in the name of "Hale abt 1890", but no match may rest on it.

// Each word is here once, with all of its roles. Months, days and years are told apart below.
const vocabulary: List<(Text, List<Role>)> = [
  ("age aged bur buried died interred", [:begins_dates, :continues_dates, :marks_death]),
  ("born who", [:begins_dates, :continues_dates]),
  ("and of the to years", [:continues_dates]),
  ("in", [:continues_dates, :may_follow_b]),
  ("c on", [:continues_dates, :may_follow_b, :may_trail_name]),
  ("b", [:continues_dates, :may_trail_name]),
  ("d", [:continues_dates, :marks_death, :may_trail_name]),
  ("departed", [:marks_death, :may_trail_name]),
  ("about abt ca circa", [:may_follow_b, :may_trail_name]),
  ("early end late life mid this", [:may_trail_name]),
  ("monday tuesday wednesday thursday friday saturday sunday", [:may_trail_name]),
]

fn words_with(role: Role) -> List<Text> {
  vocabulary
    .filter(((_, roles)) => roles.has(role))
    .flat_map(((listed, _)) => listed.split(' ').list().map(word => Text(word)))
}

const words_by_role: List<List<Text>> = Role.all.map(role => words_with(role))

pub fn has_role(word: Str, role: Role) -> Bool { words_by_role[Int(role)].has(word) }

pub fn is_part_of_dates(word: Str) -> Bool {
  has_digit(word) or word == "????" or months.has(word) or has_role(word, :continues_dates)
}

// "b?rn" doesn't lead on to a death, so the year of "1890, b?rn 1920" is the first.
const leading_to_death: List<Text> = words_with(:continues_dates).filter(word => word != "born")

// The same for a word that may be worn, or have a dagger before it.
pub fn may_be_part_of_dates(word: Str) -> Bool {
  rest = word.strip_prefix("†") else word
  rest == ""
    or is_part_of_dates(rest)
    or may_be_day_or_month(rest)
    or could_be(rest, leading_to_death)
}

// There's one of each shape that a day can have. `is_day` knows any that has a legible digit.
const sample_days: List<Text> = [
  "1", "21", "1st", "21st", "2nd", "22nd", "3rd", "23rd", "4th", "24th",
]

pub fn may_be_day_or_month(word: Str) -> Bool {
  could_be(word, sample_days) or could_be(word, months)
}

pub fn is_full_date(day: Str, month: Str, year: Str) -> Bool {
  months.has(month) and is_day(day) and to_year(year) is not none
}

// "2", "2nd" or the worn "2?". A 1 in place of a worn digit makes a day, if any digit does.
pub fn is_day(word: Str) -> Bool {
  (digits, ending) = unicode.split_prefix_where(word, is_figure)
  day = digits.replace("?", "1").to_int() else return false
  has_digit(digits) and 1 <= day <= 31 and ending is "" | "st" | "nd" | "rd" | "th"
}

pub fn is_figure(c: Char) -> Bool { c.is_digit() or c == '?' }

pub fn is_plausible_year(number: Int) -> Bool { 1500 <= number <= 2199 }

// "189?" is worn, and "1890?" is only queried.
pub fn to_year(word: Str) -> Year? {
  figures = if word.chars.all(c => is_figure(c)) { word } else { try year_within(word) }
  legible = unicode.trim_where(figures, c => c == '?')
  Year.of(if legible.size == 4 and not legible.has('?') { legible } else { figures })
}

// Finds the last year in "c1890", "†1890" or "1820~1890". There's none in "A1890" or "£1890".
fn year_within(word: Str) -> Str? {
  letters = unicode.split_where(word, c => not unicode.is_letter(c))
  is_date = letters.all(part => part is "" | "ca" or is_part_of_dates(part))
  if not is_date or word.chars.any(c => c is '#' | '£' | '$') { return none }

  figures = try unicode.split_where(word, c => not is_figure(c)).last_where(run => run.size >= 4)
  century = unicode.trim_where(figures, c => c == '?').first_bytes(2).to_int()
  if is_plausible_year((try century) * 100) { figures } else { none }
}
