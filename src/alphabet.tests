fn cut_with(letters: Str, word: Str) -> Text {
  var alphabet = Alphabet.new()
  for letter in letters.words() { alphabet.add(letter, :consonant) }
  alphabet.cut(word).join(" ")
}

test "a pair that is one sound stays together" {
  expect cut_with("a g n ng", "nanga") == "n a ng a"
  expect cut_with("a g n", "nanga") == "n a n g a"
  expect cut_with("a g n ng", "") == ""
}

test "a longer letter may hold shorter ones" {
  expect cut_with("a g n ng gg ngg", "anggang") == "a ngg a ng"
}

test "letters that overlap stay together, since either cut would split one" {
  expect cut_with("a g n w ng gw", "angwa") == "a ngw a"
  expect cut_with("a aa b", "baaab") == "b aaa b"
}

test "a character is never cut, even if it's unknown" {
  expect cut_with("a ŋ g\u{331}", "ŋég\u{331}a") == "ŋ é g\u{331} a"
}

test "the parts make up the word" (word: Text) {
  expect cut_with("a n g ng", word).replace(" ", "") == word.replace(" ", "")
}
