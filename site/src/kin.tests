// A line may name a relative beside its own person. These follow it through to the result.
import ./helpers { judged, report }

test judged {
  "Mary Hale", "Thomas Hale, son of John and Mary"         => :uncertain
  "John Hale", "Mary Hale, wife of the late John"          => :uncertain
  "Hale, wife of John", "John Hale"                        => :uncertain
  "Thomas Hale", "Thomas Hale, son of John and Mary"       => :agrees
  "John Hale", "John Hale, son of John and Mary"           => :agrees
  "Thomas Henry Hale", "Thomas Hale, son of John and Mary" => :close
  "Thomas Hale", "Thomas, son of John and Mary Hale"       => :agrees
  "Mary Hale", "Mary, wife of John"                        => :close
}

test "in a shared grave, a son's stone is his own and not his mother's" {
  register = "A1, Mary Hale, 1890\nA1, Thomas Hale, 1890"
  expect report(register, "A1 Thomas Hale, son of John and Mary, 1890").results
    == ["Burial, not on the stone.", "Match."]
}
