// Compares whole names. Their words may come in any order, since a register often has the
// surname first.
import ./date_words { months }
import ./dates { size_before_date }
import ./honorifics { Honorific }
import ./kin
import ./partners
import ./relatives { LastWord, Piece }
import ./words { WordFit, legible_count }

// The words that identify someone. Those that are wholly worn away are left out. `relatives` are
// the first names of any kin whom the line mentions.
pub data Name {
  words: List<Text>,
  honorific: Honorific?,
  relatives: List<Text>,
  last_word: LastWord,
}

pub type NameFit =
  | same
  | worn       // They agree in every letter that can be read.
  | shortened  // One has an initial or an abbreviation, or lacks a middle name.
  | respelled
  | one_word   // There's only one word to go by, and it agrees.
  | relative   // One word agrees, but one of the two has the first name of the other's relative.
  | partly     // One word agrees and another doesn't, as with two members of a family.
  | illegible  // There's too little to go by.
  | different

const fewest_telling_letters = 4

// These are left out of a name, as are some of the words in kin.stet and honorifics.stet.
const fillers: List<Text> = [
  "above", "also", "and", "beloved", "her", "his", "illegible", "in", "loving", "memory", "of",
  "sacred", "the", "their", "to", "unknown", "unreadable",
]

pub fn Name.new(pieces: [Piece]) -> Name {
  household = relatives.household_in(pieces)
  Name {
    words: household.own.filter(word => is_telling(word)),
    honorific: honorific_in(household.own),
    relatives: household.relatives.filter(word => is_telling(word)),
    last_word: household.last_word,
  }
}

// An honorific comes before the name, though a surname may lead, as in "Hale, Mrs John". There's
// none in "Dorcas, his widow" or "Mary Hale, widow, Leeds".
fn honorific_in(found: [Text]) -> Honorific? {
  at = try found.find_where(word => honorifics.noted(word) is not none)
  is_before_name = found[..at].count(word => is_telling(word)) <= 1
    and found[at + 1..].any(word => is_telling(word) or word.has('?'))
  if is_before_name { honorifics.noted(found[at]) } else { none }
}

// Returns the honorific, if just one of the two names has one.
pub fn lone_honorific(a: Name, b: Name) -> Honorific? {
  if a.honorific is none { b.honorific } else if b.honorific is none { a.honorific } else { none }
}

pub fn is_telling(word: Str) -> Bool {
  legible_count(word) > 0
    and not fillers.has(word)
    and not kin.is_never_name(word)
    and not honorifics.is_dropped(word)
}

pub fn compare(a: Name, b: Name) -> NameFit {
  links = link_words(a, b)
  letters = links.sum(link => link.letters)
  if links.size < min(a.words.size, b.words.size) {
    return if letters >= fewest_telling_letters { :partly } else { :different }
  }

  is_whole = a.words.size == b.words.size
  if letters < fewest_telling_letters { return :illegible }
  sure_links = links_apart_from_date(links, a, b)
  if sure_links == 0 and not is_initial_and_month(a, b) { return :illegible }

  // A month doesn't make "Widow Hale, March 1890" a fuller name, though "Mrs Ann March" is one.
  rests_on_month = sure_links == 1 and not is_whole
  own_links = links.count(it => a.is_own(it.in_a, it.in_b) and b.is_own(it.in_b, it.in_a))
  if (own_links <= 1 or rests_on_month) and (a.may_mention(b) or b.may_mention(a)) {
    return :relative
  }

  if links.size == 1 or (rests_on_month and lone_honorific(a, b) is not none) { return :one_word }
  if links.any(link => link.fit == :respelled) { return :respelled }
  if links.any(link => link.fit == :worn) { return :worn }
  if is_whole and links.all(link => link.fit == :same) { :same } else { :shortened }
}

// "Mary, wife of Dr Hale" is Mary Hale, but "Hale, wife of Dr John" isn't John Hale. Only the
// word's position in the other name tells them apart.
fn Name.is_own(self, at: Int, in_other: Int) -> Bool {
  at < @words.size - 1 or @last_word == :own or (@last_word == :only_surname and in_other > 0)
}

// Whether the other person has the first name of one of this one's relatives.
fn Name.may_mention(self, other: Name) -> Bool {
  names = other.words.filter(word => not is_middle_initial(word, other))
  @relatives.any(relative => names.any(word => words.fit(relative, word) is not none))
}

// Each name is counted by itself, so that "April May" still agrees with "May, April".
fn links_apart_from_date(links: [Link], a: Name, b: Name) -> Int {
  (a_size, b_size) = (size_before_date(a.words), size_before_date(b.words))
  min(links.count(link => link.in_a < a_size), links.count(link => link.in_b < b_size))
}

// "D. March" could be a date, but beside "David March" it's an initial and a surname.
fn is_initial_and_month(a: Name, b: Name) -> Bool {
  [a.words.size, b.words.size] == [2, 2]
    and a.words.any(word => months.has(word) and b.words.has(word))
    and size_before_date(a.words) + size_before_date(b.words) > 0
}

// The positions of two words that fit, and how many legible letters say so.
data Link { in_a: Int, in_b: Int, fit: WordFit, letters: Int }

// Each word is linked at most once. Words that are the same go together first, or the H of
// "John H. Hale" could be taken for the Hunt of "John H. Hunt". Then as many others as can be do.
fn link_words(a: Name, b: Name) -> List<Link> {
  var candidates = List<Link>()
  for i, word in a.words {
    for j, other in b.words {
      if is_spare_initial(word, a, b) or is_spare_initial(other, b, a) { continue }
      fit = words.fit(word, other) else continue
      letters = min(legible_count(word), legible_count(other))
      candidates.push(Link { in_a: i, in_b: j, fit, letters })
    }
  }

  var links = List<Link>()
  while candidates.first_where(link => link.fit == :same) is some(same) {
    link = copy same
    links.push(link)
    candidates.retain(other => other.in_a != link.in_a and other.in_b != link.in_b)
  }

  if candidates.is_empty() { return links }

  // An initial is the last resort. The words break ties, so that their order never does.
  candidates.sort_by(
    it => (it.letters == 1, Int(it.fit), -it.letters, a.words[it.in_a], b.words[it.in_b])
  )
  chosen = partners.choose(candidates.map(link => (link.in_a, link.in_b)))
  links + candidates.filter(link => chosen.get(link.in_a) == link.in_b)
}

// Against "John Hale", the first name of "Mary J. Hale" is Mary, and her J mustn't stand in for it.
fn is_spare_initial(word: Str, own: Name, other: Name) -> Bool {
  other.words.size == 2 and is_middle_initial(word, own)
}

fn is_middle_initial(word: Str, own: Name) -> Bool {
  word.char_count() == 1 and own.words.count(it => it.char_count() > 1) >= 2
}
