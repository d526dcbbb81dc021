import ./helpers { book_with }

test "capitals carry over to the new spelling" {
  book = book_with("rule ng -> ŋ\nrule c -> ts\nrule h -> 0")
  expect word(book, "ngaca") == :spelled("ŋatsa")
  expect word(book, "Ngaca") == :spelled("Ŋatsa")
  expect word(book, "Cang") == :spelled("Tsaŋ")
  expect word(book, "CANG") == :spelled("TSAŊ")
  expect word(book, "Hama") == :spelled("Ama")
  expect word(book, "McKa") == :doubtful(:mixed_capitals)
}

test "an accent is the same letter however it's typed" {
  expect word(book_with("rule é -> ee"), each("mé", "me\u{301}")) == :spelled("mee")
  expect word(book_with("rule e -> i"), "me\u{301}") == :spelled("me\u{301}")
}

test "a word that the letters don't explain is left to a speaker" {
  book = book_with("consonants gw")
  expect word(book, "zaga") == :doubtful(:unknown_letter("z"))
  expect word(book, "ag\u{331}a") == :doubtful(:unknown_letter("\u{331}"))
  expect word(book, "angwa") == :doubtful(:overlapping_letters("ngw"))
}

test "a word never disappears" {
  expect word(book_with("rule h -> 0"), "hh") == :doubtful(:nothing_left)
}

test "a rule can ask for the end or the start of a syllable" {
  expect word(book_with("rule b -> p / _ ."), "babrabab") == :spelled("baprabap")
  expect word(book_with("rule b -> p / _ .\nonsets br"), "babrabab") == :spelled("babrabap")
  expect word(book_with("rule w -> v / . _"), "wawtawa") == :spelled("vawtava")
}
