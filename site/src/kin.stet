// The words for kin. A new one goes in one of the first two lists, or in the table if it's a short
// form, and in README.md. relatives.stet uses them to tell whose name is whose.
import ./phrases { Phrase }
import ./words { could_be }

// These are left out of a name wherever they come, as in "Dorcas, his wife".
const never_names: List<Text> = ["daughter", "husband", "relict", "son", "widow", "wife"]

// These stay in a name unless they lead to a relative's, since "Mother Hale" isn't just any Hale.
const sometimes_names: List<Text> = [
  "aunt", "baby", "brother", "child", "children", "consort", "dau", "daughters", "daur", "father",
  "grandchild", "granddaughter", "grandfather", "grandmother", "grandson", "infant", "mother",
  "nephew", "niece", "parents", "sister", "sons", "spouse", "uncle", "widower",
]

// A short form may be written as in "s/o", or as in "s. of". Anywhere else it's part of a name.
table Short | in_full: Str | takes_slash: Bool | takes_of: Bool {
  d         | "daughter"   | true              | true
  h         | "husband"    | true              | false
  s         | "son"        | true              | true
  w         | "wife"       | true              | true
  wid       | "widow"      | false             | true
}

const full_words: List<Text> = never_names + sometimes_names
const before_of: List<Text> = Short.all.filter(it => it.takes_of).map(it => Text(it.name))

pub fn is_never_name(word: Str) -> Bool { never_names.has(word) }

pub fn is_word(word: Str) -> Bool { full_words.has(word) }

// These two allow for worn letters.
pub fn may_be_word(word: Str) -> Bool { could_be(word, full_words) }
pub fn may_be_short_word(word: Str) -> Bool { could_be(word, before_of) }

// Reads "s/o" as "son of". It has to be done while the line still has its punctuation.
pub fn write_out_slashes(edit phrase: Phrase) {
  for at in 1..phrase.words.size {
    if phrase.words[at] != "o" { continue }
    short = Short.from_name(phrase.words[at - 1]) else continue
    if short.takes_slash and phrase.text.lower_ascii().contains("{short.name}/o") {
      phrase.rewrite(at - 1, short.in_full)
      phrase.rewrite(at, "of")
    }
  }
}

// "Child" is a common surname too, so by itself it doesn't show that a relative is meant.
pub fn is_also_surname(word: Str) -> Bool { word == "child" }

// It's no surname in "child of" or "their child". But the A of "Ann A. Child" is an initial.
pub fn is_child_as_kin(phrase: Phrase, at: Int) -> Bool {
  if not is_also_surname(phrase.words[at]) { return false }
  leads_to_of = phrase.word(at + 1) == "of" and not phrase.has_break_before(at + 1)
  is_described = not phrase.has_break_before(at) and match phrase.word(at - 1) {
    "a" => not phrase.text.lower_ascii().replace(" ", "").contains("a.child")
    "his" | "her" | "their" => true
    else => false
  }

  leads_to_of or is_described
}
