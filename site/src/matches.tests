// A match takes a stone off the revisit list. These follow names from the pasted lists to whether
// the form makes one.
import ./helpers { plots_of }
import ./outcomes { outcomes_of }

fn is_match(buried: Str, inscribed: Str) -> Bool {
  outcomes_of(plots_of("A1, {buried}", "A1, {inscribed}")[0])[0].is_match()
}

test "a stone isn't matched to the relative whom it mentions" {
  who = each("Mary, w?fe of", "Mary, mother of", "Mary dau. of", "????, wife of")
  expect not is_match("John Hale, 1890", "{who} John Hale 1890")
}
