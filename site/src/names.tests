import ./helpers { named }

fn fit(a: Str, b: Str) -> NameFit { compare(named(a), named(b)) }

test "case, accents, punctuation, titles and order make no difference" {
  expect fit("O’Neill, Zoë", "ZOE O'NEILL") == :same
  expect fit("Silas Wray", "In loving memory of the Rev. Silas Wray") == :same
}

test "worn, shortened and respelled names are told apart" {
  expect fit("Margaret Ellwood", "Marg?ret Ellw??d") == :worn
  expect fit("William Henry Tasker", "Wm. H. Tasker") == :shortened
  expect fit("William Henry Tasker", "William Tasker") == :shortened
  expect fit("Ann Clark", "Anne Clarke") == :respelled
}

test "relatives aren't taken for each other" {
  expect fit("Ann Marsh", "M. Marsh") == :partly
  expect fit("John H. Hale", "John H. Hunt") == :partly
  expect fit("John Hale", "Mary, wife of John Hale") == :partly
  expect fit("Mary Hale", "Mary, wife of John Hale") == :same
  expect fit("Hale, Mary, wife of John", "John Hale") == :partly
  expect fit("Mary Hale", "Mary Hale, wife of John Hale") == :same
  expect fit("Mary Hale", "Enoch Thwaite") == :different
}

test "a few letters aren't enough to name anyone" {
  expect fit("Mary Hale", "???? ????") == :illegible
  expect fit("Mary Hale", "M??? H?l?") == :illegible
  expect fit("Mary Hale", "????, {each("wife", "w?fe")} of John Hale") == :illegible
  expect fit("Mary Hale", "M. H.") == :illegible
  expect fit("Unknown", "unknown") == :illegible
  expect fit("Mary Hale", "?? Hale") == :one_word
  expect fit("Mary Hale", "T??? ????") == :different
}
