// Reads the worn words between two years, so that they don't end the dates at the year of birth.
import unicode
import ./date_words { is_part_of_dates, may_be_part_of_dates, to_year }
import ./people { Year }

// Puts a legible word of the dates in place of "†", and of each worn word that could be one, where
// they lead from one year to another. Which word it is doesn't matter.
pub fn mend(edit dates: [Text]) {
  var start: Int? = none
  for at in 0..dates.size {
    if start is not none and year_after_worn_word(dates[at]) is some(year) { dates[at] = year }
    year = to_year(dates[at]) else {
      if not may_be_part_of_dates(dates[at]) { start = none }
      continue
    }

    if start is some(first) {
      // In "1890, ??? ????", nothing shows that a remark's worn words are a date.
      if year == "????" and dates[first + 1..at].all(word => word.chars.all(c => c == '?')) {
        continue
      }

      mend_between(edit dates[first..at], is_earlier(year, dates[first]))
    }

    if start is none or year != "????" { start = at }
  }
}

// In "1890, ???? 1820", what's worn is "born".
fn mend_between(edit from_year: [Text], is_birth: Bool) {
  for edit word in from_year[1..] {
    if is_birth and word.has('?') {
      word = "born"
    } else if not is_part_of_dates(word) {
      word = "on"
    }
  }
}

fn is_earlier(year: Year, first: Str) -> Bool {
  to_year(first) is some(before) and year.replace("?", "9") < before.replace("?", "0")
}

// Reads the year of "d?ed1890" or "3M?r1890".
fn year_after_worn_word(word: Str) -> Year? {
  (before, digits) = unicode.split_suffix_where(word, c => c.is_digit())
  (_, letters) = unicode.split_prefix_where(before, c => c.is_digit())
  if letters.has('?') and may_be_part_of_dates(letters) { Year.of(digits) } else { none }
}
