// The ways that a line may say that someone is another's kin.
import ./phrases { Phrase }

// Reads "w/o" as "wife of", and likewise "h/o", "s/o" and "d/o". Which of them it is doesn't
// matter.
pub fn write_out_slashes(edit phrase: Phrase) {
  for at in 1..phrase.words.size {
    is_short = phrase.words[at] == "o" and phrase.words[at - 1] is "w" | "h" | "s" | "d"
    if is_short and phrase.text.lower_ascii().contains("{phrase.words[at - 1]}/o") {
      phrase.rewrite(at - 1, "wife")
      phrase.rewrite(at, "of")
    }
  }
}

// "Child" is a surname too, but not in "child of" or "their child". The A of "Ann A. Child" is an
// initial.
pub fn is_child_as_kin(phrase: Phrase, at: Int) -> Bool {
  if phrase.words[at] != "child" { return false }
  leads_to_of = phrase.word(at + 1) == "of" and not phrase.has_break_before(at + 1)
  is_described = not phrase.has_break_before(at) and match phrase.word(at - 1) {
    "a" => not phrase.text.lower_ascii().replace(" ", "").contains("a.child")
    "his" | "her" | "their" => true
    else => false
  }

  leads_to_of or is_described
}
