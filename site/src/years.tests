// A line may have several years. These follow the one that's compared through to the result.
import ./helpers { Report, matched, report_on_one, revisited }

test "a stone is its own burial's, and not that of a namesake buried in its year of birth" {
  said = each(
    "John Hale died 1890, born 1820",
    "John Hale b. 1820, departed this life 1890",
    "John Hale 1820-90",
    "John Hale 1820–90",
    "John Hale 1890, son of Tom born 1790 died 1850",
    "John Hale born 1820 at Leeds died 1890",
  )
  differing = revisited("Uncertain. The years differ.")
  expect report_on_one("John Hale, 1820", said) == differing
  expect report_on_one(said, "John Hale 1820") == differing
  expect report_on_one("John Hale, 1890", said) == matched
  expect report_on_one(said, "John Hale 1890") == matched
}

test "two digits may be in the next century" {
  expect report_on_one("John Hale, 1945", "John Hale 1880-45") == matched
}

test "a month in figures isn't a year" {
  expect report_on_one("John Hale, {each("1901-05-12", "1901-12-25")}", "John Hale 1901") == matched
}

test "a worn word before an age doesn't hide the year" {
  expect report_on_one("John Hale, 1890", "John Hale 1850, ???? 70")
    == revisited("Uncertain. The years differ.")
}

test "a lost year of death is still lost" {
  dates = each("1820-????", "1820-???? 70", "1820, ????, 70", "1820, ???? aged 70")
  expect report_on_one("John Hale, 1890", "John Hale {dates}")
    == Report { ..matched, results: ["Close match. The year can't be checked."] }
}
