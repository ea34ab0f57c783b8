// Compares one word of a name with another. Words are in lower case, without accents, and a
// question mark stands for a letter that's too worn to read.

// The ways that two words can be the same name, from the closest to the loosest.
pub type WordFit = same | worn | shortened | respelled

pub fn fit(a: Str, b: Str) -> WordFit? {
  is_worn = a.has('?') or b.has('?')
  if a == b and not is_worn { return :same }
  if is_short_for(a, b) or is_short_for(b, a) { return :shortened }

  letters = min(legible_count(a), legible_count(b))
  slips = distance(a, b)
  if slips == 0 { return :worn }
  if slips <= slips_allowed(letters, is_worn) or sound(a) == sound(b) { return :respelled }
  none
}

pub fn legible_count(word: Str) -> Int { word.char_count() - word.bytes.count(c => c == '?') }

// One letter turns Mary into Mark, so a short word gets no slack. A worn word gets it a little
// sooner, since worn letters are easy to miscount.
table slips_allowed(legible_letters: Int, is_worn: Bool) -> Int {
  0..=3 | _     => 0
  4     | false => 0
  4..=7 | _     => 1
  _     | _     => 2
}

fn is_short_for(short: Str, full: Str) -> Bool {
  (short.char_count() == 1 and full.starts_with(short)) or written_out(short) == full
}

// These are the abbreviations that masons and parish clerks used most.
table written_out(short: Str) -> Str? {
  "alexr" or "alex"  => "alexander"
  "benj"             => "benjamin"
  "cath"             => "catherine"
  "chas"             => "charles"
  "danl"             => "daniel"
  "edw" or "edwd"    => "edward"
  "eliz" or "elizth" => "elizabeth"
  "fred" or "fredk"  => "frederick"
  "geo"              => "george"
  "hy"               => "henry"
  "jas"              => "james"
  "jno"              => "john"
  "jos"              => "joseph"
  "margt"            => "margaret"
  "richd"            => "richard"
  "robt"             => "robert"
  "saml"             => "samuel"
  "thos"             => "thomas"
  "wm"               => "william"
  else               => none
}

// Evens out spellings that sound alike, such as Ann and Anne, or Kidd and Kyd.
fn sound(word: Str) -> List<Char> {
  var letters = List<Char>()
  for written in (word.strip_suffix("e") else word).chars {
    letter: Char = if written == 'y' { 'i' } else { written }
    if letters.last() != letter { letters.push(letter) }
  }

  letters
}

// Counts the letters to add, drop or change to turn one word into the other. A question mark
// equals any letter.
fn distance(a: Str, b: Str) -> Int {
  var costs = List.filled_by(b.char_count() + 1, i => Int(i))
  for letter in a.chars {
    var diagonal = costs[0], at = 1
    costs[0] += 1
    for other in b.chars {
      change = if letter == other or letter == '?' or other == '?' { 0 } else { 1 }
      cost = min(diagonal + change, min(costs[at], costs[at - 1]) + 1)
      diagonal = costs[at]
      costs[at] = cost
      at += 1
    }
  }

  costs[costs.size - 1]
}

pub fn could_be(word: Str, choices: [Text]) -> Bool {
  choices.has(word) or (word.has('?') and choices.any(choice => fit(word, choice) == :worn))
}
