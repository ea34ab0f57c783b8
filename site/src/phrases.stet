// Splits a line into its words, and finds the breaks between them.
import unicode

// A comma, or the end of a column.
pub fn is_break(c: Char) -> Bool { c is ',' | '\t' | ';' | '|' | '"' }

fn is_separator(c: Char) -> Bool { c.is_space() or is_break(c) or c == '\u{a0}' }

fn is_place_separator(c: Char) -> Bool {
  is_separator(c) or c is '-' | '–' | '—' | '/' | '.' | ':' | ')' | '\u{feff}'
}

pub fn is_word_separator(c: Char) -> Bool { is_place_separator(c) or c is '(' | '[' | ']' }

// The escapes are Unicode's hyphens and dashes, and its minus sign.
pub fn is_dash(c: Char) -> Bool { c is '-' | '\u{2010}'..='\u{2015}' | '\u{2212}' }

// Returns the first word, in upper case, and all that follows it.
pub fn first_word(text: Str) -> (Text, Str) {
  (_, start) = unicode.split_prefix_where(text, is_place_separator)
  (word, rest) = unicode.split_prefix_where(start, c => not is_place_separator(c))
  (unicode.upper(word), rest)
}

pub fn to_number(word: Str) -> Int? { Int(try u32.of(try word.parse_digits(10))) }

// Drops the closing quote, commas and spaces between a place and a name.
pub fn tidy(said: Str) -> Str {
  (_, rest) = unicode.split_prefix_where(
    said.strip_prefix(`"`) else said,
    c => c != '"' and is_place_separator(c),
  )
  rest.trim()
}

pub fn words_of(text: Str) -> List<Text> {
  unicode.split_where(text, is_word_separator)
    .filter(word => not word.is_empty())
    .map(word => unicode.lower(word))
}

pub fn capitalized(word: Str) -> Text {
  initial = unicode.first_graphemes(word, 1)
  unicode.upper(initial) + word[initial.size..]
}

// Whether a break comes between any two of the words.
pub fn has_columns(text: Str) -> Bool {
  unicode.split_where(text, is_break).count(part => not words_of(part).is_empty()) > 1
}

pub fn has_digit(word: Str) -> Bool { word.bytes.any(c => c.is_digit()) }

// The words of some text, in lower case, and how many breaks come before each. Other files can only
// put one word in place of another, so each break stays where it was written.
pub type Phrase { pub readonly text: Text, pub readonly words: List<Text>, columns: List<Int> }

pub fn Phrase.new(text: Str) -> Phrase {
  var words = List<Text>(), columns = List<Int>()
  for column, part in unicode.split_where(text, is_break) {
    for word in take words_of(part) {
      words.push(word)
      columns.push(column)
    }
  }

  Phrase { text, words, columns }
}

// This is "" beyond either end.
pub fn Phrase.word(self, at: Int) -> Str { @words.get(at) else "" }

// The end of the text counts as a break.
pub fn Phrase.has_break_before(self, at: Int) -> Bool {
  at == @columns.size or @columns[at] != (@columns.get(at - 1) else 0)
}

pub fn Phrase.has_break_between(self, one: Int, other: Int) -> Bool {
  @columns[one] != @columns[other]
}

pub fn Phrase.rewrite(edit self, at: Int, word: Str) { @words[at] = word }

pub fn Phrase.swap(edit self, one: Int, other: Int) { @words.swap(one, other) }
