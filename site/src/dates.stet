// Finds a line's year, and which of its words are left for the name. `read` has the steps in order,
// and the rest of the file follows it. date_words.stet says what each word may be.
import unicode
import ./date_words {
  has_role, is_day, is_figure, is_full_date, is_part_of_dates, may_be_day_or_month,
  may_be_part_of_dates, months, to_year,
}
import ./kin
import ./people { Year }
import ./phrases { Phrase, has_digit, is_dash, is_word_separator, words_of }
import ./words { could_be }

// `name_at` has the positions of the name's words in the phrase.
pub data Dated { phrase: Phrase, name_at: List<Int>, year: Year? }

// The name runs up to the dates, and the year is that of the death or the burial.
pub fn read(written: Str) -> Dated {
  // 1. Shorthand turns on capitals and dashes, which are lost once the line is split into words.
  var phrase = Phrase(with_shorthand_in_full(written))

  // 2. The name will end at the first figure, so the day of "March 30" has to come before its
  // month by then. And the d of "d/o" mustn't be left to pass for "died".
  put_days_first(edit phrase)
  kin.write_out_slashes(edit phrase)

  // 3. The dates begin where the name ends. Some registers have them first, and a double grave has
  // its second plot before them.
  var start = 0
  while start < phrase.words.size and not begins_dates(phrase, start) { start += 1 }
  is_date_first = phrase.words[..start] is [] | ["&" | "+" | "and" | "to"]

  // 4. A worn word would end the dates too soon. This has to follow step 3, or the name in
  // "???? M?rch 1890" would be taken for a lost year and a month.
  stand_in_for_worn_words(edit phrase, start)

  // 5. The dates can now be read, and one of their years is chosen.
  year = year_of_death(dates_from(phrase, start, is_date_first))

  // 6. The name comes last, since only a line with no year can have lost one from the end of it.
  positions = List.filled_by(phrase.words.size, at => Int(at))
  name_at: List<Int> = if is_date_first {
    positions.filter(at => not is_in_date(phrase, at))
  } else {
    positions[..if year is none { size_before_lost_year(phrase, start) } else { start }]
  }

  Dated { phrase, name_at, year }
}

pub fn year_in(written: Str) -> Year? { read(written).year }
pub fn has_year(written: Str) -> Bool { year_in(written) is not none }

// Step 1: shorthand.

// "b. 1820" becomes "born 1820", "1820-90" becomes "1820-1890" and "Jan-Mar 1890" becomes "Jan
// 1890".
fn with_shorthand_in_full(said: Str) -> Text {
  var text = "", previous = "", rest = said
  while not rest.is_empty() {
    (gap, start) = unicode.split_prefix_where(rest, is_between_words)
    (word, after) = unicode.split_prefix_where(start, c => not is_between_words(c))
    if second_year(previous, gap, word, after) is some(year) {
      text.add("-{year}")
    } else if word is "c" | "d" and is_month_and_year(after) {
      // Left in the name with its month, this would pass for an initial.
      text.add(gap)
    } else if not is_second_month(previous, gap, word, after) {
      text.add("{gap}{birth_in_full(word, after) else word}")
    }

    (previous, rest) = (word, after)
  }

  text
}

fn is_between_words(c: Char) -> Bool { is_word_separator(c) or is_dash(c) }

fn is_lone_dash(gap: Str) -> Bool { gap.char_count() == 1 and gap.chars.all(c => is_dash(c)) }

// Reads the "90" of "1820-90". Up to 12, it may be the month of "1901-05-12".
fn second_year(previous: Str, gap: Str, word: Str, after: Str) -> Year? {
  if not is_lone_dash(gap) { return none }
  (digits, ending) = unicode.split_prefix_where(word, c => c.is_digit())
  last_two = try digits.to_int()
  goes_on = ending.chars.any(c => c.is_digit() or unicode.is_letter(c))
  if digits.size != 2 or last_two <= 12 or goes_on { return none }

  // The 30 is a day in "5 Jan 1820-30 March 1890" and "5/1/1820-30/3/1890".
  is_date = words_of(after) is [month, year, ..]
    and (may_be_day_or_month(month) or is_day(month))
    and to_year(year) is not none
  if is_day(digits) and is_date { return none }
  Year.of("{century_from(try to_year(previous.lower_ascii()), last_two)}{digits}")
}

// The century of the first year from `first` on that ends in `last_two`, or "??" if worn digits
// leave that open.
fn century_from(first: Year, last_two: Int) -> Text {
  (century, within) = (first[..2], first[2..])
  if within.replace("?", "9") <= "{last_two}" { return century }
  is_next = within.replace("?", "0") > "{last_two}"
  if is_next and century.to_int() is some(number) { (number + 1).zero_pad(2) } else { "??" }
}

fn is_month_and_year(text: Str) -> Bool {
  words_of(text) is [month, year, ..] and months.has(month) and to_year(year) is not none
}

// If both were kept, "April-May 1890" would be taken for someone called April May.
fn is_second_month(previous: Str, gap: Str, word: Str, after: Str) -> Bool {
  (gap == "/" or is_lone_dash(gap))
    and months.has(previous.lower_ascii())
    and is_month_and_year("{word}{after}")
}

// Returns "born" for a "b." that comes before a date, and "born 1820" for "b1820".
fn birth_in_full(word: Str, after: Str) -> Text? {
  if not (word.starts_with("b") or word.starts_with("B")) { return none }
  attached = word[1..]
  if attached != "" {
    is_year = attached.chars.all(c => is_figure(c)) and to_year("b{attached}") is not none
    return if is_year { "born {attached}" } else { none }
  }

  // The B is an initial in "Hale, B., 1890", "Ann B. March 1890" and "John B. ???? 1890".
  var date = Phrase(after)
  put_days_first(edit date)
  if date.has_break_before(0) or (word == "B" and not has_digit(date.words[0])) { return none }
  year = try date.words.first_where(
    it => to_year(it) is not none
      or not (has_role(it, :may_follow_b) or is_day(it) or may_be_day_or_month(it))
  )
  if to_year(year) is not none { "born" } else { none }
}

// Step 2: the order of day and month.

// Reads "March 30, 1890" as "30 March 1890". But "Ann March, 30, 1890" is a name and an age.
fn put_days_first(edit phrase: Phrase) {
  for at in 1..phrase.words.size - 1 {
    is_month_first = is_full_date(phrase.words[at], phrase.words[at - 1], phrase.words[at + 1])
    if is_month_first and not phrase.has_break_before(at) { phrase.swap(at - 1, at) }
  }
}

// Step 3: where the dates begin.

fn begins_dates(phrase: Phrase, at: Int) -> Bool {
  word = phrase.words[at]
  if word is "b" | "c" | "d" { return leads_to_figures(phrase, at) }
  has_digit(word) or has_role(word, :begins_dates) or (at == 0 and begins_with_month(phrase))
}

// This tells "Hale, c. 1890" from "Hale, C., 1890".
fn leads_to_figures(phrase: Phrase, at: Int) -> Bool {
  has_digit(phrase.word(at + 1)) and not phrase.has_break_before(at + 1)
}

// "March 1890, Ann Hale" does, and so does "March ????, Ann Hale". But in "May ????, 1890" and
// "May ???? Hale", what's worn is a name.
fn begins_with_month(phrase: Phrase) -> Bool {
  [month, year, ..] = phrase.words else return false
  if not months.has(month) or to_year(year) is none { return false }
  rest = phrase.words[2..]
  year != "????" or (phrase.has_break_before(2) and not rest.is_empty() and last_year(rest) is none)
}

// Step 4: worn words.

// Finds the words from `start` on that lead from one year to another and could all be a date's,
// and puts legible ones in place of those that are worn. It doesn't restore what was written.
pub fn stand_in_for_worn_words(edit phrase: Phrase, start: Int) {
  var first_year_at: Int? = none
  for at in start..phrase.words.size {
    if first_year_at is not none and year_after_worn_word(phrase.words[at]) is some(year) {
      phrase.rewrite(at, year)
    }

    year = to_year(phrase.words[at]) else {
      if not may_be_part_of_dates(phrase.words[at]) { first_year_at = none }
      continue
    }

    if first_year_at is some(first) {
      // In "1890, ??? ????", nothing shows that a remark's worn words are a date.
      if year == "????" and phrase.words[first + 1..at].all(it => it.chars.all(c => c == '?')) {
        continue
      }

      is_birth = is_earlier(year, phrase.words[first])
      for between in first + 1..at {
        if stand_in_for(phrase.words[between], is_birth) is some(word) {
          phrase.rewrite(between, word)
        }
      }
    }

    if first_year_at is none or year != "????" { first_year_at = at }
  }
}

// In "1890, ???? 1820", what's worn is "born". Otherwise any word that continues the dates will do.
fn stand_in_for(word: Str, is_birth: Bool) -> Text? {
  if is_birth and word.has('?') { "born" } else if is_part_of_dates(word) { none } else { "on" }
}

fn is_earlier(year: Year, first: Str) -> Bool {
  to_year(first) is some(before) and year.replace("?", "9") < before.replace("?", "0")
}

// Reads the year of "d?ed1890" or "3M?r1890".
fn year_after_worn_word(word: Str) -> Year? {
  (before, digits) = unicode.split_suffix_where(word, c => c.is_digit())
  (_, letters) = unicode.split_prefix_where(before, c => c.is_digit())
  if letters.has('?') and may_be_part_of_dates(letters) { Year.of(digits) } else { none }
}

// Step 5: choosing the year.

// The words from `start` on, without any "????" that's a worn word and not a lost year.
fn dates_from(phrase: Phrase, start: Int, is_date_first: Bool) -> List<Text> {
  var dates = List<Text>()
  for at in start..phrase.words.size {
    is_worn_word = phrase.words[at] == "????"
      and (is_between_break_and_age(phrase, at) or (is_date_first and is_beside_name(phrase, at)))
    if not is_worn_word { dates.push(phrase.words[at]) }
  }

  dates
}

// The "????" of "1850, ???? 70" is. But "March 3, ???? 70" has to read as "3 March ???? 70" does.
fn is_between_break_and_age(phrase: Phrase, at: Int) -> Bool {
  (age, _) = unicode.split_prefix_where(phrase.word(at + 1), is_figure)
  is_age = has_digit(age) and age.size <= 3 and not phrase.has_break_before(at + 1)
  ends_date = is_full_date(phrase.word(at - 2), phrase.word(at - 1), phrase.word(at))
  phrase.has_break_before(at) and is_age and not ends_date
}

// Whether this word shares a column with a name, as the "????" of "1890, ???? Hale" does.
fn is_beside_name(phrase: Phrase, at: Int) -> Bool {
  follows_name =
    at > 0 and not phrase.has_break_before(at) and not is_part_of_dates(phrase.word(at - 1))
  leads_to_name = not phrase.has_break_before(at + 1) and not is_part_of_dates(phrase.word(at + 1))
  follows_name or leads_to_name
}

// That's the year after the birth, or else the last. A birth that comes after a legible year is an
// afterthought, or a relative's.
fn year_of_death(dates: [Text]) -> Year? {
  first = dates.find_where(word => word != "????" and to_year(word) is not none) else dates.size
  own = if dates[first..].find("born") is some(at) { dates[..first + at] } else { dates }
  year_after_birth(own) else last_year(own)
}

// Returns the next year after "born" and its own, whatever words come between.
fn year_after_birth(found: [Text]) -> Year? {
  var birth = try found.find("born")
  while to_year(try found.get(birth)) is none or is_worn_month(found[birth - 1], found[birth..]) {
    // "born at Leeds, died 1890" has no year of birth.
    if has_role(found[birth], :marks_death) { return none }
    birth += 1
  }

  later = found[birth + 1..]
  next = try later.filter_map(word => to_year(word)).first()

  // Either "????" may be a worn word, as in "born at ???? 1820 died 1890" and
  // "born 1820 at ???? died 1890", so the dates are read on past it.
  if found[birth] == "????" and has_digit(later[0]) { return last_year(later) }
  if next != "????" { return next }
  last_year(later[(later.find_where(word => has_role(word, :marks_death)) else 0)..])
}

// Whether `rest` begins at the month of "5 ???? 1820" or "???? 5, 1820".
fn is_worn_month(previous: Str, rest: [Text]) -> Bool {
  match rest {
    ["????", day, year, ..] if is_day(day) => to_year(year) is not none
    ["????", year, ..] => is_day(previous) and to_year(year) is not none
    else => false
  }
}

// The dates end at the first other word after a year, and whatever follows them is a remark.
fn last_year(found: [Text]) -> Year? {
  var year: Year? = none
  for word in found {
    if year is not none and not is_part_of_dates(word) { break }
    if to_year(word) is some(later) { year = later }
  }

  year
}

// Step 6: what's left for the name.

// A month or an initial is the name's unless it's in a date. So are the words of "son of John and
// the late Mary".
fn is_in_date(phrase: Phrase, at: Int) -> Bool {
  (previous, word, next) = (phrase.word(at - 1), phrase.word(at), phrase.word(at + 1))
  match word {
    "b" | "c" | "d" => leads_to_figures(phrase, at) or next == "????"
    "of" | "to" => previous == "years"
    "????" | "and" | "the" => false
    _ if months.has(word) => leads_to_figures(phrase, at)
      or (is_day(previous) and not phrase.has_break_before(at))
      or is_full_date(previous, word, next)
      or (at == 0 and begins_with_month(phrase))
    else => is_part_of_dates(word)
  }
}

// A year that's worn away looks just like a worn name of four letters. Where a line has no other,
// "????" is its year if that comes last, or stands between a whole name and a remark.
fn size_before_lost_year(phrase: Phrase, name_size: Int) -> Int {
  name = phrase.words[..name_size]
  at = name.find_last_where(word => word == "????") else return name_size
  var end = at + 1
  is_year = end == name_size or (at >= 2 and phrase.has_break_before(end))
  if not is_year { return name_size }
  loop {
    match name[..end] {
      [.., "b" | "c" | "d", "????"] => end -= 2
      [.., "????"] => end -= 1
      else => return end
    }
  }
}

// The name that's left may still end in a date's first words, where the date has no day. This
// counts the words before those: two in "Ann Hale d. March", and one in "Ann March".
pub fn size_before_date(name: [Text]) -> Int {
  var size = name.size
  if size > 0 and could_be(name[size - 1], months) { size -= 1 }
  while size > 0 and has_role(name[size - 1], :may_trail_name) { size -= 1 }
  size
}
