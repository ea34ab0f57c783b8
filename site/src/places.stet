// Reads the place that a line or a cell begins with.
import unicode
import ./date_words { is_full_date, is_part_of_dates, is_plausible_year, months }
import ./dates
import ./entries { Place, Row }
import ./phrases { Phrase, first_word, has_digit, is_break, to_number, words_of }

// Reads "A12", "A-12", "3/12" or "Row 3, plot 12", and returns the rest of the line too. A bare
// "12" is in `current_row`. A plot's own cell has no year, so there "A 1850" is a place too.
pub fn read_place(line: Str, current_row: Text?, may_have_year: Bool = true) -> (Place, Str)? {
  from line

  (first, after_first) = first_word(line)
  is_spelled_out = first == "ROW"
  (word, rest) = first_word(if is_spelled_out { after_first } else { line })

  (letters, digits) = unicode.split_prefix_where(word, unicode.is_letter)
  is_lettered = 1 <= letters.char_count() <= 2
  if is_lettered and to_number(digits) is some(number) {
    return (Place { row: Row { label: letters }, number }, rest)
  }

  // Under a heading, "5, 12 May 1890" is plot 5 and a date.
  is_under_heading = current_row is some(row) and not row.is_empty() and row != row_label(word)
  is_date = is_under_heading and begins_with_day(rest)
  is_row = is_spelled_out
    or (to_number(word) is not none and not is_date and not begins_date_column(rest))
    or (is_lettered and digits.is_empty() and word != "NO")

  // "Jo 1890" is a name and a year, and not a row and a plot.
  if is_row and read_number(rest) is some((number, after)) {
    is_plot = not (may_have_year and is_plausible_year(number))
      or (not is_under_heading and is_written_as_plot(rest, is_spelled_out or letters.size == 1))
    if is_plot {
      return (Place { row: Row { label: row_label(word) }, number }, after)
    }
  }

  (number, after) = try read_number(line)
  (Place { row: Row { label: try current_row }, number }, after)
}

// Whether the number after a row is a plot, though it looks like a year: "A-1500", "3/1500" or
// "3, plot 1500". A column of its own is enough only after what's plainly a row, as in
// "A,1500,Ann", since "5, 1890, Ann" is a plot and a date.
fn is_written_as_plot(after_row: Str, is_plainly_row: Bool) -> Bool {
  (between, rest) = unicode.split_prefix_where(after_row, c => not c.is_digit())
  if between == "/" or not words_of(between).is_empty() { return true }
  is_column = between.chars.any(c => is_break(c)) and words_of(rest).size > 1
  is_plainly_row and (between == "-" or is_column)
}

fn begins_with_day(text: Str) -> Bool {
  words_of(text) is [_, month, ..] and (months.has(month) or has_digit(month))
}

// With or without a heading, a break and then "12 May 1890" can't be a plot and a name.
fn begins_date_column(text: Str) -> Bool {
  (before, rest) = unicode.split_prefix_where(text, c => not is_break(c))
  before.is_blank() and begins_with_spaced_date(words_of(rest), rest)
}

// Whether these words of `text` begin like "3 May 1890", and not like "3. May 1890", which is May's
// stone.
fn begins_with_spaced_date(found: [Text], text: Str) -> Bool {
  found is [day, month, year, ..]
    and is_full_date(day, month, year)
    and text.lower_ascii().contains("{day} {month}")
}

// Whether the number that `read_place` would find may be the start of a date instead, as in
// "d. 9 March 1873" or a bare "1873".
pub fn may_have_date_for_place(line: Str) -> Bool {
  var phrase = Phrase(line)
  at = phrase.words.find_where(word => has_digit(word)) else return false
  dates.stand_in_for_worn_words(edit phrase, at)
  found = phrase.words
  if begins_with_spaced_date(found[at..], line) { return true }
  follows_initial = at == 1 and found[0].size == 1
  to_number(found[at]) is some(number)
    and is_plausible_year(number)
    and (follows_initial or found.all(word => is_part_of_dates(word)))
}

pub fn is_plot_alone(cell: Str) -> Bool {
  has_digit(cell) and words_of(cell).all(it => has_digit(it) or it.size <= 2)
}

// Row 03 is row 3.
pub fn row_label(written: Str) -> Text {
  if to_number(written) is some(number) { "{number}" } else { unicode.upper(written) }
}

pub fn read_number(text: Str) -> (Int, Str)? {
  (first, after_first) = first_word(text)
  is_labeled = first is "PLOT" | "GRAVE" | "STONE" | "NO"
  (word, rest) = first_word(if is_labeled { after_first } else { text })
  (try to_number(word), rest)
}

// A line that begins with "&" or "also" has the place of the one above. This returns the rest.
pub fn another_name(line: Str) -> Str? {
  (first, rest) = first_word(line)
  if first is "ALSO" | "AND" { rest } else { line.trim().strip_prefix("&") }
}
