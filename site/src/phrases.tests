fn breaks_in(text: Str) -> List<Int> {
  phrase = Phrase(text)
  List.filled_by(phrase.words.size + 1, at => Int(at)).filter(at => phrase.has_break_before(at))
}

test "a phrase has a break before each column that follows another, and at its end" {
  expect breaks_in("Ann Hale,, 12;1890") == [2, 3, 4]
  expect breaks_in("\tAnn-Hale") == [0, 2] and breaks_in("") == [0]
}

test "a phrase has the words of its text, whatever breaks them" (text: Text) {
  expect Phrase("{text},{text}").words == words_of("{text} {text}")
}
