import ./helpers { named }

fn verdict(buried: Str, burial: Year?, inscribed: Str, death: Year?) -> Verdict {
  compare(
    Person { name: named(buried), year: burial },
    Person { name: named(inscribed), year: death },
  ).verdict()
}

test "a burial can be in the year after a death, but not the year before" {
  expect compare_years("1900", "1899") == :next_year
  expect compare_years("1899", "1900") == :different
  expect compare_years("1901", "1899") == :different
}

test "a worn year counts for as much as can be read" {
  expect compare_years("1891", "18?1") == :worn
  expect compare_years("1891", "18??") == :unknown
  expect compare_years("1891", "19??") == :different
  expect compare_years("1891", none) == :unknown
}

test "the looser the name, the more the year has to bear it out" {
  expect verdict("Ann Clark", "1880", "Ann Clark", "1880") == :exact
  expect verdict("Ann Clark", "1880", "Ann Clark", none) == :close
  expect verdict("Ann Clark", "1880", "Anne Clarke", "1880") == :close
  expect verdict("Ann Clark", "1880", "Anne Clarke", none) == :doubtful
  expect verdict("Ann Clark", "1880", "???", "1880") == :doubtful
  expect verdict("Ann Clark", "1880", "???", "18??") == :possible
}

test "a father and his son, or two sisters, are never a match" {
  expect verdict("John Hale", "1850", "John Hale", "1888") == :doubtful
  expect verdict("Ada Hale", "1850", "Edith Hale", "1850") == :doubtful
  expect verdict("Ada Hale", "1850", "Edith Hale", "1888") == :different
}
