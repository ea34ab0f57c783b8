// The words such as "Mrs" and "Capt" that come before a name. The page calls them titles, but in
// the code those are a spreadsheet's.
import ./phrases { capitalized }

// What becomes of one that's in a person's own name.
pub type Treatment =
  | kept  // It's compared like any other word of the name.
  | dropped
  | noted  // It's dropped, but it can put a woman under her husband's or her father's name.

pub table Honorific | treatment: Treatment {
  miss              | :noted
  mrs               | :noted
  widow             | :noted
  dr                | :dropped
  mr                | :dropped
  rev               | :dropped
  capt              | :kept
  captain           | :kept
  col               | :kept
  colonel           | :kept
  doctor            | :kept
  lieut             | :kept
  lieutenant        | :kept
  lt                | :kept
  major             | :kept
  revd              | :kept
  reverend          | :kept
  sergeant          | :kept
  sgt               | :kept
}

pub fn Honorific.label(self) -> Text { capitalized(@name) }

pub fn is_dropped(word: Str) -> Bool {
  Honorific.from_name(word) is some(it) and it.treatment != :kept
}

pub fn noted(word: Str) -> Honorific? {
  honorific = try Honorific.from_name(word)
  if honorific.treatment == :noted { honorific } else { none }
}

// None of these is part of a relative's name. There "widow" is a word for kin instead.
pub const before_relatives: List<Text> =
  Honorific.all.filter(it => it != :widow).map(it => Text(it.name))
