// Rules are written in lower case, so a word's capitals are taken off and then put back.

import unicode

pub type Capitals = lower | first | upper

// Returns the form in which words are compared: in lower case, however an accent was typed.
pub fn plain(word: Str) -> Text {
  if word.is_ascii() { word.lower_ascii() } else { unicode.nfc(unicode.lower_simple(word)) }
}

// Returns true if no capitals could bring a word down to this many bytes. That saves looking up all
// the long parts of a word with very many endings.
pub fn is_longer_than(word: Str, size: Size) -> Bool { word.size > 4 * size }

// Returns none for a mix such as "McKay". A single capital counts as `first`.
pub fn of(word: Str) -> Capitals? {
  (bare, written) = (plain(word), unicode.nfc(word))
  if bare == written { return :lower }
  if Capitals.first.put_on(bare) == written { return :first }
  if Capitals.upper.put_on(bare) == written { return :upper }
  none
}

pub fn Capitals.put_on(self, word: Str) -> Text {
  if self is :lower { return unicode.nfc(word) }
  if self is :upper and word.is_ascii() { return word.upper_ascii() }

  // Accents are taken apart, since some accented letters have no capital of their own.
  var result = "", is_raising = true
  result.reserve(word.size)
  for c in unicode.nfd(word).chars {
    raised = if is_raising { unicode.upper_char(c) } else { c }
    if self is :first and unicode.is_upper(raised) { is_raising = false }
    result.push_char(raised)
  }

  unicode.nfc(result)
}
