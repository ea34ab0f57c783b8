// Tells a person's own names from those of the relatives whom the line mentions.
import text_search
import unicode
import ./date_words { months }
import ./dates { Dated }
import ./kin
import ./names { is_telling, relations }
import ./words { could_be }

// These come before a relative's name. Anywhere else only `relations` are dropped from a name,
// since "Mother Hale" isn't just any Hale.
const kinships: List<Text> = relations + [
  "aunt", "baby", "brother", "child", "children", "consort", "dau", "daughters", "daur", "father",
  "grandchild", "granddaughter", "grandfather", "grandmother", "grandson", "infant", "mother",
  "nephew", "niece", "parents", "sister", "sons", "spouse", "uncle", "widower",
]

// Anywhere but just before "of", most of these are initials.
const short_kinships: List<Text> = ["d", "s", "w", "wid"]

// These may come before a relative's first name. So may `titles`, but a surname may follow those.
const lead_ins: List<Text> = ["above", "aforesaid", "late", "named", "said", "sir"]

const titles: List<Text> = [
  "capt", "captain", "col", "colonel", "doctor", "dr", "lieut", "lieutenant", "lt", "major", "miss",
  "mr", "mrs", "rev", "revd", "reverend", "sergeant", "sgt",
]

// Whether a name's last word is surely the person's, or was lent and may be a relative's first
// name.
pub type LastWord =
  | own
  | only_surname  // She has no other, as in "Mary, wife of Dr Hale".
  | spare         // She has two names already, as in "Mary Hale, wife of Dr John".

// `own` are the person's words, with any surname that's lent, and `relatives` are the others' first
// names.
pub data Household { own: List<Text>, relatives: List<Text> = [], last_word: LastWord = :own }

// The name keeps a comma for each break, since one may come between two relatives.
pub fn name_in(dated: Dated) -> Text {
  var name = ""
  for index, at in dated.name_at {
    if index > 0 {
      name.add(
        if dated.phrase.has_break_between(dated.name_at[index - 1], at) { ", " } else { " " }
      )
    }

    name.add(if kin.is_child_as_kin(dated.phrase, at) { "son" } else { dated.phrase.word(at) })
  }

  name
}

// "Mary, wife of John Hale" names Mary Hale, and mustn't be taken for John. With no name of her
// own, she isn't lent his, since "Hale" alone would fit him too.
pub fn household_in(written: Str) -> Household {
  found = with_kinship_first(words_in(written))
  for at in 0..found.size - 2 {
    if not is_kinship_at(found, at) { continue }
    var own = own_words(found[..at])
    if not own.any(word => is_telling(word)) { return Household { own: [] } }
    own_names = own.count(word => is_name(word))

    // "Child", or a worn word that could be "son", could be her surname too.
    kinship = found[at].text
    if kinship == "child" or kinship.has('?') { own.push(kinship) }
    return with_surname(own, own_names, relatives_in(found[at + 2..]))
  }

  Household { own: own_words(found) }
}

// A word in lower case and without accents, and the punctuation before it. The `owner` of "Hale's"
// is "hale".
data Word { gap: Text, text: Text, owner: Text? = none }

fn words_in(written: Str) -> List<Word> {
  plain = text_search.fold(written).replace("’", "'")
  var found = List<Word>(), rest = plain[..]
  loop {
    (gap, start) = unicode.split_prefix_where(rest, c => not is_in_word(c))
    (text, after) = unicode.split_prefix_where(start, c => is_in_word(c) or c == '\'')
    if text.is_empty() { return found }
    found.push(Word { gap, text: text.replace("'", ""), owner: owner_in(text) })
    rest = after
  }
}

fn is_in_word(c: Char) -> Bool { c == '?' or unicode.is_letter(c) }

fn owner_in(word: Str) -> Text? {
  (owner, ending) = word.cut_last('\'')
  is_possessive = ending is some("s" | "?") or (ending == "" and owner.ends_with("s"))
  if is_possessive { owner.replace("'", "") } else { none }
}

// Reads "Ann, John Tasker's infant child" as "Ann, infant son of John Tasker". Which kin it is
// doesn't matter. The relative's name goes back to the comma before it.
fn with_kinship_first(take found: List<Word>) -> List<Word> {
  at = found.find_where(word => word.owner is not none) else return found
  end = at + 1 + (found[at + 1..].find_where(word => word.gap.has(',')) else found.size - at - 1)
  after = found[at + 1..end]
  var kin = after.find_where(word => could_be(word.text, kinships)) else return found
  while after.get(kin + 1) is some(next) and kinships.has(next.text) { kin += 1 }

  start = found[..at + 1].find_last_where(word => word.gap.has(',')) else 0
  var relative: List<Word> = found[start..at + 1]
  relative[0].gap = " "
  relative[at - start].text = found[at].owner else panic("it was found by that")
  kinship = [Word { gap: " ", text: "son" }, Word { gap: " ", text: "of" }]
  found[..start] + after[..kin] + kinship + relative + found[at + kin + 2..]
}

// A word that's worn away still has its place in a name.
fn is_name(word: Str) -> Bool { is_telling(word) or word.has('?') }

fn own_words(found: [Word]) -> List<Text> {
  var own = List<Text>()
  for word in found {
    if word.text != "late" or own.last() != "the" { own.push(word.text) }
  }

  own
}

fn is_kinship_at(found: [Word], at: Int) -> Bool {
  [word, next, relative, ..] = found[at..] else return false
  if not could_be(next.text, ["of", "to"]) { return false }
  if could_be(word.text, kinships) { return true }

  // There's none in "Hale, John W., of Leeds" or "d. ?? March".
  is_day = next.text == "??" and could_be(relative.text, months)
  could_be(word.text, short_kinships) and not next.gap.has(',') and not is_day
}

// One word is a first name. But after a title or a comma, as in "Mr Hale" and "John, Hale", it may
// be a surname, and in a spreadsheet's next cell it is.
type Relative { names: List<Text> = [], may_be_surname: Bool = false, has_surname: Bool = false }

fn relatives_in(found: [Word]) -> List<Relative> {
  var all = List<Relative>(), current = Relative {}, next_at = 0
  for at, word in found {
    if at < next_at { continue }
    joint = joint_size(found, at, not current.names.is_empty())
    has_and = word.gap.has('&') or word.gap.has('+')
    if joint > 0 or has_and or word.gap.has(',') {
      all.push(replace(edit current, Relative { may_be_surname: joint == 0 and not has_and }))
    }

    next_at = at + joint
    if joint > 0 { continue }
    is_first = current.names.is_empty()
    if is_first and is_plainly(word.text, titles) {
      current.may_be_surname = true
    } else if is_name(word.text) and not (is_first and is_plainly(word.text, lead_ins)) {
      current.has_surname = not is_first or word.gap.has('\t')
      current.names.push(word.text)
    }
  }

  (all + [current]).filter(relative => not relative.names.is_empty())
}

// With more than one letter worn, a first name would often fit as well.
fn is_plainly(word: Str, choices: [Text]) -> Bool {
  word.bytes.count(c => c == '?') <= 1 and could_be(word, choices)
}

// How many words begin another relative here, as "and", "the late", "wife" and "mother of" do.
fn joint_size(found: [Word], at: Int, follows_name: Bool) -> Int {
  (word, rest) = (found[at].text, found[at + 1..])
  is_the_late = rest.size > 1 and could_be(word, ["the"]) and could_be(rest[0].text, ["late"])
  if is_the_late or is_kinship_at(found, at) { return 2 }
  is_worn_and = follows_name and not rest.is_empty() and could_be(word, ["and"])
  is_kin = kinships.has(word) and word != "child"
  if word is "and" | "by" or is_worn_and or is_kin { 1 } else { 0 }
}

// Even a word that may be a first name is lent, so that "Mary Ann, wife of Dr Hale" isn't Mary Ann
// Dunn.
fn with_surname(own: [Text], own_names: Int, all: [Relative]) -> Household {
  relatives = all.filter(it => it.names.size > 1 or not it.has_surname).map(it => it.names[0])
  is_unsure = all.last() is some(last) and last.may_be_surname and not last.has_surname
  surname = all.last_where(it => is_unsure or it.has_surname)?.names.last()
    else return Household { own, relatives }
  if own.has(surname) or not is_telling(surname) { return Household { own, relatives } }
  last_word: LastWord = if not is_unsure {
    :own
  } else if own_names > 1 {
    :spare
  } else {
    :only_surname
  }

  Household { own: own + [surname], relatives, last_word }
}
