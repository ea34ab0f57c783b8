// Reads whom a line names, and judges by name and year whether a burial and a stone are of one
// person.
import ./dates
import ./honorifics { Honorific }
import ./names { Name, NameFit }
import ./relatives
import ./words { legible_count }

// Four characters, each a digit or a question mark.
pub type Year = Text where it.size == 4

// The register's year is taken for the burial's, unless its column says that it's the death's.
pub data Person { name: Name, year: Year?, is_year_of_death: Bool = false }

pub fn read_person(written: Str) -> Person {
  dated = dates.read(written)
  Person { name: Name(relatives.pieces_of(dated)), year: dated.year }
}

pub type YearFit =
  | same
  | worn       // One digit is lost, and the other three agree.
  | next_year  // Someone who dies in December may be buried in January.
  | unknown
  | different

// These go from the weakest to the strongest. A doubtful pair has something in its favor, and a
// possible one only has nothing against it.
pub table Verdict | is_match: Bool {
  different       | false
  possible        | false
  doubtful        | false
  close           | true
  exact           | true
}

// `lone_honorific` is one that only one of the two has.
pub data Likeness { name: NameFit, year: YearFit, lone_honorific: Honorific? }

pub fn compare(buried: Person, inscribed: Person) -> Likeness {
  // Years differ just when a digit that's legible in both does, unless the burial is a year later.
  // A year of death has no such allowance.
  claim (result.year == :different)
    == (buried.year is some(burial)
      and inscribed.year is some(death)
      and are_at_odds(burial, death, buried.is_year_of_death))
  claim (result.lone_honorific is none)
    == ((buried.name.honorific is none) == (inscribed.name.honorific is none))

  year = compare_years(buried.year, inscribed.year)
  Likeness {
    name: names.compare(buried.name, inscribed.name),
    year: if year == :next_year and buried.is_year_of_death { :different } else { year },
    lone_honorific: names.lone_honorific(buried.name, inscribed.name),
  }
}

spec fn are_at_odds(burial: Year, death: Year, are_both_deaths: Bool) -> Bool {
  is_next_year =
    burial.to_int() is some(later) and death.to_int() is some(year) and later == year + 1
  (are_both_deaths or not is_next_year) and any at in 0..4 {
    burial[at] != '?' and death[at] != '?' and burial[at] != death[at]
  }
}

pub fn Likeness.verdict(self) -> Verdict {
  // A match takes someone off the list to revisit, so it's never made against the evidence, or
  // on a year alone.
  claim if result.is_match {
    @year != :different and @name is not (:different | :partly | :relative | :illegible)
  }

  // "Widow Hale" isn't John Hale, and "Mrs John Hale" may not be.
  claim if @lone_honorific is not none {
    result != :exact and not (result.is_match and @name == :one_word)
  }

  match weigh(@name, @year) {
    :exact if @lone_honorific is not none => :close
    :close if @lone_honorific is not none and @name == :one_word => :doubtful
    verdict => verdict
  }
}

table weigh(name: NameFit, year: YearFit) -> Verdict {
  :same                  | :same                           => :exact
  :same                  | :worn or :next_year or :unknown => :close
  :worn or :shortened    | :same or :worn or :next_year    => :close
  :respelled             | :same or :worn                  => :close
  :one_word              | :same                           => :close
  :same or :worn or :shortened or :respelled | _           => :doubtful
  _                      | :different                      => :different
  :one_word or :relative | _                               => :doubtful
  :partly or :illegible  | :same                           => :doubtful
  :illegible             | _                               => :possible
  _                      | _                               => :different
}

fn compare_years(burial: Year?, death: Year?) -> YearFit {
  (some(buried), some(died)) = (burial, death) else return :unknown
  for at in 0..4 {
    if buried[at] != died[at] and buried[at] != '?' and died[at] != '?' {
      return if is_year_after(buried, died) { :next_year } else { :different }
    }
  }

  match min(legible_count(buried), legible_count(died)) {
    4 => :same
    3 => :worn
    else => :unknown
  }
}

fn is_year_after(later: Year, earlier: Year) -> Bool {
  year = earlier.to_int() else return false
  later.to_int() == year + 1
}
