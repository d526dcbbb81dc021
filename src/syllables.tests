import ./helpers { book_of, letters_only }

fn divided(lines: Str, word: Str) -> Text {
  book = book_of(letters_only + lines)
  letters = book.alphabet.cut(word)
  var shown = ""
  for at, is_edge in edges(book.alphabet, book.onsets, letters) {
    if is_edge { shown.add(".") }
    if at < letters.size { shown.add(letters[at]) }
  }

  shown
}

test "each vowel takes the one consonant before it" {
  expect divided("", "manga") == ".ma.nga."
  expect divided("", "stampal") == ".stam.pal."
  expect divided("", "hm") == ".hm."
}

test "two vowels are two syllables, unless they're declared as one sound" {
  expect divided("", "kaia") == ".ka.i.a."
  expect divided("vowels ai", "kaia") == ".kai.a."
}

test "a vowel takes the longest onset that's declared" {
  expect divided("", "anstra") == ".anst.ra."
  expect divided("onsets tr", "anstra") == ".ans.tra."
  expect divided("onsets str tr", "anstra") == ".an.stra."
}
