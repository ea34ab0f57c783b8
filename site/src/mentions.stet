// Finds every plot that a line of either list may be speaking of. Nobody is filed by this. It only
// stops a plot from being called empty, so it's better to find too many than too few.
import unicode
import ./date_words { is_full_date, is_plausible_year }
import ./entries { Mention, Place, Span }
import ./phrases { to_number }
import ./places { row_label }
import ./sections

const plot_labels: List<Text> = ["GRAVE", "GRAVES", "NO", "NOS", "PLOT", "PLOTS"]
const linking_words: List<Text> = ["ALSO", "AND", "OR"]
const range_words: List<Text> = ["THROUGH", "THRU", "TO", "UP"]

// That's enough for a heading, an entry's number, a section and a row.
const most_rows = 4

// `heading` is the row that the line is under, and `own_row` is the one that it was filed in.
pub fn spans_in(
  line: Str,
  heading: Str,
  own_row: Str,
  may_begin_with_date: Bool = false,
) -> List<Span> {
  found = without_days(tokens_of(line), if may_begin_with_date { 0 } else { 1 })
  spans_among(found, heading, own_row)
}

// Giving its own place isn't a mention, or "A2, Ann, New Street" would speak of A2 in section New.
// If that plot comes up again, it is.
pub fn without_own(take spans: List<Span>, own: Place) -> List<Span> {
  if spans.find(own.span()) is some(at) { _ = spans.remove(at) }
  spans
}

// Adds the sections that the text names. Without any plots, those matter only to a line that has
// no place or no row.
pub fn mentions_of(take spans: List<Span>, text: Str, place: Place?) -> List<Mention> {
  if spans.is_empty() and place is some(own) and own.row.label != "" { return [] }
  [Mention { spans, sections: sections.named_in(text) }]
}

// Stands for the row of a number that doesn't give one.
pub const no_row = "*"

// Unlike a line, a cell may begin with a date. A number that it has by itself is in `no_row`.
pub fn spans_in_cell(cell: Str, own_row: Str) -> List<Span> {
  if not phrases.has_digit(cell) { return [] }
  spans_among(without_days(tokens_of(cell), 0), no_row, own_row)
}

fn spans_among(found: [Token], heading: Str, own_row: Str) -> List<Span> {
  // The row may come after its plot, as in "plot 2, row A".
  spelled_out = found.find_where(token => token.word == "row") else found.size
  main_row = row_label(found.get(spelled_out + 1)?.word else own_row)

  var scan = Scan { rows: [heading] }
  for at, token in found {
    follows_row = at > 0 and found[at - 1].word == "row"
    follows_number = at > 0 and found[at - 1].number is not none
    if range_words.has(token.letters) or (follows_number and token.follows_dash()) {
      scan.is_range = true
    }

    // A range goes on past its own row's name, as in "Row 3, plot 5 to Row 3, plot 7".
    label_at = if follows_row { at } else { at + 1 }
    is_own_row = found.get(label_at) is some(label) and scan.rows.has(row_label(label.word))
    if scan.is_range and (token.word == "row" or follows_row) and is_own_row { continue }
    scan.take_letters(token.letters, main_row, at == 0 or follows_row)

    number = token.number else continue
    label = "{number}"

    // No 3 in "3/5-3/7" is a plot.
    repeats_row = scan.rows.has(label) and (at == 0 or found.get(at + 1)?.gap == "/")
    if not (repeats_row and found.get(at + 1)?.number is not none) { scan.take_plot(number) }
    may_be_row = token.stands_apart() and not is_plausible_year(number)
    if may_be_row and scan.rows.size < most_rows { scan.allow_row(label) }
  }

  scan.spans.flat_map(span => under_each_label(span))
}

// The heading "Row B east" may be of row B, and "Row No. 3" of row 3.
pub fn under_each_label(span: Span) -> List<Span> {
  (first, rest) = span.row.cut(' ')
  second = rest else return [span]
  [span, Span { ..span, row: row_label(first) }, Span { ..span, row: row_label(second) }]
}

// The next number may be a plot in any of `rows`, and may end a range that began at `previous`.
type Scan {
  rows: List<Text>,
  previous: Int? = none,
  is_range: Bool = false,
  spans: List<Span> = [],
}

fn Scan.allow_row(edit self, row: Str) {
  if not @rows.has(row) { @rows.push(row) }
}

fn Scan.take_letters(edit self, letters: Str, main_row: Str, is_row_expected: Bool) {
  if letters.is_empty() or linking_words.has(letters) or range_words.has(letters) { return }
  if plot_labels.has(letters) {
    @allow_row(main_row)
    return
  }

  if not @rows.has(letters) { @previous = none }
  may_be_row = is_row_expected or letters.char_count() <= 2 or letters == main_row
  @rows = if may_be_row and letters != "ROW" { [letters] } else { [] }
}

fn Scan.take_plot(edit self, number: Int) {
  (first, last) = if @is_range and @previous is some(from) {
    range(from, number)
  } else {
    (number, number)
  }

  for row in @rows { @spans.push(Span { row, first, last }) }
  (@previous, @is_range) = (number, false)
}

fn range(from: Int, to: Int) -> (Int, Int) {
  // "A7 - 1890" is a plot and a year.
  if is_plausible_year(to) and to - from > 100 { return (to, to) }
  if from <= to { return (from, to) }

  // "101-3" is 101 to 103.
  unit = 10.pow("{to}".size)
  in_full = from - from % unit + to
  if in_full > from { (from, in_full) } else { (to, from) }
}

// A word in lower case, and the `gap` before it. "a2b" has the letters "A" and the number 2.
data Token { gap: Text, word: Text, letters: Text, number: Int? }

fn Token.follows_dash(self) -> Bool {
  @gap.contains("..") or @gap.chars.any(c => phrases.is_dash(c) or c is '~' | '…')
}

fn Token.follows_break(self) -> Bool { @gap.chars.any(c => phrases.is_break(c)) }

// This is false of the 2 in "A2", "1-2" and "1/2".
fn Token.stands_apart(self) -> Bool { @letters.is_empty() and @gap is not ("-" | "–" | "/") }

fn is_in_word(c: Char) -> Bool { c.is_digit() or c == '?' or unicode.is_letter(c) }

fn tokens_of(line: Str) -> List<Token> {
  var found = List<Token>(), rest = line
  loop {
    (gap, start) = unicode.split_prefix_where(rest, c => not is_in_word(c))
    (word, after) = unicode.split_prefix_where(start, is_in_word)
    if word.is_empty() { return found }
    (letters, tail) = unicode.split_prefix_where(word, unicode.is_letter)
    (digits, _) = unicode.split_prefix_where(tail, c => c.is_digit())
    found.push(Token {
      gap,
      word: word.lower_ascii(),
      letters: unicode.upper(letters),
      number: to_number(digits),
    })

    rest = after
  }
}

// Otherwise "A7, 12 May 1890" would speak of A12, and "4/6/1890" of plot 6 in row 4.
fn without_days(take found: List<Token>, start: Size) -> List<Token> {
  for at in start..found.size - 2 {
    (one, two, year) = (found[at], found[at + 1], found[at + 2])

    // In "A1 & 2, March 1890", the date has a column of its own, and no day.
    begins_column = two.follows_break() and not year.follows_break()
    is_date = is_full_date(two.word, one.word, year.word)
      or (one.stands_apart() and not begins_column and is_full_date(one.word, two.word, year.word))
      or (one.stands_apart() and is_date_in_figures(one, two, year))
    if is_date { (found[at].number, found[at + 1].number) = (none, none) }
  }

  found
}

fn is_date_in_figures(one: Token, two: Token, year: Token) -> Bool {
  [one, two].all(part => part.letters.is_empty() and part.word.size <= 2)
    and two.gap is "/" | "." | "-"
    and year.gap == two.gap
    and year.number is some(number)
    and is_plausible_year(number)
}
