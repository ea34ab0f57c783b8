// Knows the words that say that nobody is there: a gap in the notes, or a vacant plot.
import ./date_words { to_year }
import ./entries { GapRemark }
import ./phrases { words_of }

// A plot is vacant only if the register says that and nothing more. Any other line, even one with
// no name, is taken for a burial.
pub fn says_vacant(said: Str) -> Bool {
  words_of(said) is ["vacant" | "empty" | "unused" | "reserved"]
}

pub fn is_gap(said: Str) -> Bool {
  words_of(said) is ["gap" | "empty" | "nothing" | "none" | "vacant"]
    | ["unmarked", ..]
    | ["no", "stone" | "headstone" | "marker", ..]
}

pub fn remark_in(gap: Str) -> GapRemark? {
  found = words_of(gap)
  if found is not (["unmarked", _, ..] | ["no", _, _, ..]) { return none }
  if found.any(word => to_year(word) is not none) { GapRemark.dated } else { GapRemark.undated }
}
