// Writes out the shorthand whose meaning depends on its capitals or its punctuation, before the
// line is split into words and those are lost.
import unicode
import ./date_words { has_role, is_day, is_figure, may_be_day_or_month, months, to_year }
import ./people { Year }
import ./phrases { has_digit, is_dash }

// "b. 1820" becomes "born 1820", "1820-90" becomes "1820-1890" and "Jan-Mar 1890" becomes "Jan
// 1890".
pub fn written_out(said: Str) -> Text {
  var text = "", previous = "", rest = said
  while not rest.is_empty() {
    (gap, start) = unicode.split_prefix_where(rest, is_between_words)
    (word, after) = unicode.split_prefix_where(start, c => not is_between_words(c))
    if second_year(previous, gap, word, after) is some(year) {
      text.add("-{year}")
    } else if word is "c" | "d" and is_month_and_year(after) {
      // Left in the name with its month, this would pass for an initial.
      text.add(gap)
    } else if not is_second_month(previous, gap, word, after) {
      text.add("{gap}{birth_in_full(word, after) else word}")
    }

    (previous, rest) = (word, after)
  }

  text
}

fn is_between_words(c: Char) -> Bool { phrases.is_word_separator(c) or is_dash(c) }

fn is_lone_dash(gap: Str) -> Bool { gap.char_count() == 1 and gap.chars.all(c => is_dash(c)) }

fn is_month_and_year(text: Str) -> Bool {
  phrases.words_of(text) is [month, year, ..] and months.has(month) and to_year(year) is not none
}

// If both were kept, "April-May 1890" would be taken for someone called April May.
fn is_second_month(previous: Str, gap: Str, word: Str, after: Str) -> Bool {
  (gap == "/" or is_lone_dash(gap))
    and months.has(previous.lower_ascii())
    and is_month_and_year("{word}{after}")
}

// Returns "born" for a "b." that comes before a date, and "born 1820" for "b1820".
fn birth_in_full(word: Str, after: Str) -> Text? {
  if not (word.starts_with("b") or word.starts_with("B")) { return none }
  attached = word[1..]
  if attached != "" {
    is_year = attached.chars.all(c => is_figure(c)) and to_year("b{attached}") is not none
    return if is_year { "born {attached}" } else { none }
  }

  // The B is an initial in "Hale, B., 1890", "Ann B. March 1890" and "John B. ???? 1890".
  date = phrases.words_with_days_first(after)
  if phrases.breaks_in(after).has(0) or (word == "B" and not has_digit(date[0])) { return none }
  year = try date.first_where(
    it => to_year(it) is not none
      or not (has_role(it, :may_follow_b) or is_day(it) or may_be_day_or_month(it))
  )
  if to_year(year) is not none { "born" } else { none }
}

// Reads the "90" of "1820-90". Up to 12, it may be the month of "1901-05-12".
fn second_year(previous: Str, gap: Str, word: Str, after: Str) -> Year? {
  if not is_lone_dash(gap) { return none }
  (digits, ending) = unicode.split_prefix_where(word, c => c.is_digit())
  last_two = try digits.to_int()
  goes_on = ending.chars.any(c => c.is_digit() or unicode.is_letter(c))
  if digits.size != 2 or last_two <= 12 or goes_on { return none }

  // The 30 is a day in "5 Jan 1820-30 March 1890" and "5/1/1820-30/3/1890".
  is_date = phrases.words_of(after) is [month, year, ..]
    and (may_be_day_or_month(month) or is_day(month))
    and to_year(year) is not none
  if is_day(digits) and is_date { return none }
  Year.of("{century_from(try to_year(previous.lower_ascii()), last_two)}{digits}")
}

// The century of the first year from `first` on that ends in `last_two`, or "??" if worn digits
// leave that open.
fn century_from(first: Year, last_two: Int) -> Text {
  (century, within) = (first[..2], first[2..])
  if within.replace("?", "9") <= "{last_two}" { return century }
  is_next = within.replace("?", "0") > "{last_two}"
  if is_next and century.to_int() is some(number) { (number + 1).zero_pad(2) } else { "??" }
}
