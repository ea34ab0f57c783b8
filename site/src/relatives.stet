// Tells a person's own names from those of the relatives whom the line mentions.
import text_search
import unicode
import ./date_words { months }
import ./dates { Dated }
import ./honorifics
import ./kin
import ./names { is_telling }
import ./words { could_be }

// These may come before a relative's first name. So may an honorific, but a surname may follow
// that.
const lead_ins: List<Text> = ["above", "aforesaid", "late", "named", "said", "sir"]

// Whether a name's last word is surely the person's, or was lent and may be a relative's first
// name.
pub type LastWord =
  | own
  | only_surname  // She has no other, as in "Mary, wife of Dr Hale".
  | spare         // She has two names already, as in "Mary Hale, wife of Dr John".

// A name as it's left once its dates have been read.
pub type Piece =
  | text(Text)
  | kinship    // A word for kin that can't be a name here. Which one it was doesn't matter.
  | next_cell  // A spreadsheet's next cell, where a lone word after a relative's is a surname.

// The name keeps a comma for each break, since one may come between two relatives.
pub fn pieces_of(dated: Dated) -> List<Piece> {
  var pieces = List<Piece>()
  for index, at in dated.name_at {
    follows_break = index > 0 and dated.phrase.has_break_between(dated.name_at[index - 1], at)
    if follows_break { pieces.push(:text(",")) }
    is_kinship = kin.is_child_as_kin(dated.phrase, at)
    pieces.push(if is_kinship { :kinship } else { :text(dated.phrase.words[at]) })
  }

  pieces
}

// `own` are the person's words, with any surname that's lent, and `relatives` are the others' first
// names.
pub data Household { own: List<Text>, relatives: List<Text> = [], last_word: LastWord = :own }

// "Mary, wife of John Hale" names Mary Hale, and mustn't be taken for John. With no name of her
// own, she isn't lent his, since "Hale" alone would fit him too.
pub fn household_in(pieces: [Piece]) -> Household {
  found = with_kinship_first(words_in(pieces))
  for at in 0..found.size - 2 {
    if not is_kinship_at(found, at) { continue }
    var own = own_words(found[..at])
    if not own.any(word => is_telling(word)) { return Household { own: [] } }
    own_names = own.count(word => is_name(word))

    // "Child", or a worn word that could be "son", could be her surname too.
    kinship = found[at].text
    if kin.is_also_surname(kinship) or kinship.has('?') { own.push(kinship) }
    return with_surname(own, own_names, relatives_in(found[at + 2..]))
  }

  Household { own: own_words(found) }
}

// What comes between a word and the one before it.
data Spacing { has_comma: Bool = false, has_and: Bool = false, begins_cell: Bool = false }

fn Spacing.add(edit self, punctuation: Str) {
  if punctuation.has(',') { @has_comma = true }
  if punctuation.has('&') or punctuation.has('+') { @has_and = true }
}

// A word in lower case and without accents. The `owner` of "Hale's" is "hale". One that's surely a
// kinship has no text, so that it can't be taken for a name.
data Word {
  spacing: Spacing = Spacing {},
  text: Text = "",
  owner: Text? = none,
  is_kinship: Bool = false,
}

fn Word.may_be_kin(self) -> Bool { @is_kinship or kin.may_be_word(@text) }
fn Word.is_kin(self) -> Bool { @is_kinship or kin.is_word(@text) }

fn words_in(pieces: [Piece]) -> List<Word> {
  var found = List<Word>(), spacing = Spacing {}
  for piece in pieces {
    match piece {
      :text(written) => add_words(edit found, edit spacing, written)
      :kinship => found.push(Word { spacing: replace(edit spacing, Spacing {}), is_kinship: true })
      :next_cell => spacing.begins_cell = true
    }
  }

  found
}

// Any punctuation at the end is left in `spacing`, for the next piece's first word.
fn add_words(edit found: List<Word>, edit spacing: Spacing, written: Str) {
  plain = text_search.fold(written).replace("’", "'")
  var rest = plain[..]
  while not rest.is_empty() {
    (punctuation, start) = unicode.split_prefix_where(rest, c => not is_in_word(c))
    spacing.add(punctuation)
    (text, after) = unicode.split_prefix_where(start, c => is_in_word(c) or c == '\'')
    if text.is_empty() { return }
    found.push(Word {
      spacing: replace(edit spacing, Spacing {}),
      text: text.replace("'", ""),
      owner: owner_in(text),
    })

    rest = after
  }
}

fn is_in_word(c: Char) -> Bool { c == '?' or unicode.is_letter(c) }

fn owner_in(word: Str) -> Text? {
  (owner, ending) = word.cut_last('\'')
  is_possessive = ending is some("s" | "?") or (ending == "" and owner.ends_with("s"))
  if is_possessive { owner.replace("'", "") } else { none }
}

// Reads "Ann, John Tasker's child" as "Ann, child of John Tasker". The relative's name goes back to
// the comma before it.
fn with_kinship_first(take found: List<Word>) -> List<Word> {
  at = found.find_where(word => word.owner is not none) else return found
  end = at
    + 1
    + (found[at + 1..].find_where(word => word.spacing.has_comma) else found.size - at - 1)
  after = found[at + 1..end]
  var last_kin = after.find_where(word => word.may_be_kin()) else return found
  while after.get(last_kin + 1) is some(next) and next.is_kin() { last_kin += 1 }

  start = found[..at + 1].find_last_where(word => word.spacing.has_comma) else 0
  var relative: List<Word> = found[start..at + 1]
  relative[0].spacing = Spacing {}
  relative[at - start].text = found[at].owner else panic("it was found by that")
  kinship = [Word { is_kinship: true }, Word { text: "of" }]
  found[..start] + after[..last_kin] + kinship + relative + found[at + last_kin + 2..]
}

// A word that's worn away still has its place in a name.
fn is_name(word: Str) -> Bool { is_telling(word) or word.has('?') }

fn own_words(found: [Word]) -> List<Text> {
  var own = List<Text>()
  for word in found {
    if word.text != "late" or own.last() != "the" { own.push(word.text) }
  }

  own
}

fn is_kinship_at(found: [Word], at: Int) -> Bool {
  [word, next, relative, ..] = found[at..] else return false
  if not could_be(next.text, ["of", "to"]) { return false }
  if word.may_be_kin() { return true }

  // There's none in "Hale, John W., of Leeds" or "d. ?? March".
  is_day = next.text == "??" and could_be(relative.text, months)
  kin.may_be_short_word(word.text) and not next.spacing.has_comma and not is_day
}

// One word is a first name. But after an honorific or a comma, as in "Mr Hale" and "John, Hale", it
// may be a surname, and in a spreadsheet's next cell it is.
type Relative { names: List<Text> = [], may_be_surname: Bool = false, has_surname: Bool = false }

fn relatives_in(found: [Word]) -> List<Relative> {
  var all = List<Relative>(), current = Relative {}, next_at = 0
  for at, word in found {
    if at < next_at { continue }
    joint = joint_size(found, at, not current.names.is_empty())
    if joint > 0 or word.spacing.has_and or word.spacing.has_comma {
      all.push(replace(edit current, Relative {
        may_be_surname: joint == 0 and not word.spacing.has_and,
      }))
    }

    next_at = at + joint
    if joint > 0 { continue }
    is_first = current.names.is_empty()
    if is_first and is_plainly(word.text, honorifics.before_relatives) {
      current.may_be_surname = true
    } else if is_name(word.text) and not (is_first and is_plainly(word.text, lead_ins)) {
      current.has_surname = not is_first or word.spacing.begins_cell
      current.names.push(word.text)
    }
  }

  (all + [current]).filter(relative => not relative.names.is_empty())
}

// With more than one letter worn, a first name would often fit as well.
fn is_plainly(word: Str, choices: [Text]) -> Bool {
  word.bytes.count(c => c == '?') <= 1 and could_be(word, choices)
}

// How many words begin another relative here, as "and", "the late", "wife" and "mother of" do.
fn joint_size(found: [Word], at: Int, follows_name: Bool) -> Int {
  (word, rest) = (found[at].text, found[at + 1..])
  is_the_late = rest.size > 1 and could_be(word, ["the"]) and could_be(rest[0].text, ["late"])
  if is_the_late or is_kinship_at(found, at) { return 2 }
  is_worn_and = follows_name and not rest.is_empty() and could_be(word, ["and"])
  is_kin = found[at].is_kin() and not kin.is_also_surname(word)
  if word is "and" | "by" or is_worn_and or is_kin { 1 } else { 0 }
}

// Even a word that may be a first name is lent, so that "Mary Ann, wife of Dr Hale" isn't Mary Ann
// Dunn.
fn with_surname(own: [Text], own_names: Int, all: [Relative]) -> Household {
  relatives = all.filter(it => it.names.size > 1 or not it.has_surname).map(it => it.names[0])
  is_unsure = all.last() is some(last) and last.may_be_surname and not last.has_surname
  surname = all.last_where(it => is_unsure or it.has_surname)?.names.last()
    else return Household { own, relatives }
  if own.has(surname) or not is_telling(surname) { return Household { own, relatives } }
  last_word: LastWord = if not is_unsure {
    :own
  } else if own_names > 1 {
    :spare
  } else {
    :only_surname
  }

  Household { own: own + [surname], relatives, last_word }
}
