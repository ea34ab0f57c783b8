// What one word does in a date, and whether it has a year.
import ./helpers { Report, matched, named, pick, report_on_one, revisited }
import ./people { Person, Year, read_person }

test "a queried year is that year, and a worn one is still worn" {
  buried = "John Hale, 1890"
  expect report_on_one(buried, "John Hale 1850?") == revisited("Uncertain. The years differ.")
  expect report_on_one(buried, "John Hale 1890?") == matched
  expect report_on_one(buried, "John Hale 189?")
    == Report { ..matched, results: ["Close match. The worn year fits."] }
}

test "a year that's written against a mark or a letter is still compared" {
  stone = each("John Hale c1850", "John Hale †1850", "“John Hale 1850”", "John Hale ?1850")
  expect report_on_one("John Hale, 1890", stone) == revisited("Uncertain. The years differ.")
}

const before_years: List<Text> = [
  "", "c", "ca", "d", "died", "†", "+", "*", "~", "?", "“", "'", "<", "1820~", "*1820 †", "3Mar",
  "b1820 d",
]

const after_years: List<Text> = ["", "”", "'", "*", "†", "!", "…", ">", "?", "??", "?”"]

test "a year is read whatever is written up against it" (before: u8, after: u8, year: u16) {
  death: Year = "{1500 + Int(year) % 700}"
  dates = "{pick(before_years, before)}{death}{pick(after_years, after)}"
  expect read_person("John Hale {dates}") == Person { name: named("John Hale"), year: death }
}

test "a plot, a receipt or a fee isn't taken for the year" {
  other = each("A1900", "#1900", "£1900", "no1900", "B1234", "*12345")
  expect read_person("John Hale, 1890, {other}").year == "1890"
}

fn against_1890(dates: Str) -> Text {
  report_on_one("John Hale, 1890", "John Hale {dates}").results.join("\n")
}

// Each of these turns on what one word does among the dates.
test against_1890 {
  "who died 1890"                 => "Match."
  "bur. 1890"                     => "Match."
  "1820 to 1890"                  => "Match."
  "1889, interred 1890"           => "Match."
  "b. abt 1820, fell asleep 1890" => "Match."
  "1890, departed 1920"           => "Match."
  "1890, about 1920"              => "Match."
  "abt 1890"                      => "Close match. One name is shortened."
  "1890, interred 1920"           => "Uncertain. The years differ."
  "1890, ?? 1920"                 => "Uncertain. The years differ."
}
