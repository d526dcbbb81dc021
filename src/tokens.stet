// Finds where a word ends.

import unicode
import ./signs { AtEdge, Signs }

pub type Kind = word | space | other
pub data Token { size: Size, kind: Kind }

// Returns the token that `text` begins with: a word, a run of spaces, a number, or else one
// character. A word takes a sign at its edge only if the sign is always a letter there.
pub fn first(signs: Signs, text: Str) -> Token {
  require not text.is_empty()

  (spaces, _) = unicode.split_prefix_where(text, c => c.is_space())
  if not spaces.is_empty() { return Token { size: spaces.size, kind: :space } }

  start = sign_before(signs, text, :letter)
  end = start + run_size(signs, text[start..])
  if not has_letter(text[start..end]) {
    return Token {
      size: if start == 0 and end > 0 { end } else { text.first_chars(1).size },
      kind: :other,
    }
  }

  Token { size: end_with_signs(signs, text, end, [:letter]), kind: :word }
}

// A token with any doubtful signs at its edges. Without them, it lies from `start` to `end`.
pub data Widened { size: Size, kind: Kind, start: Size, end: Size }

pub spec fn Widened.has_doubtful_edge(self) -> Bool { @start > 0 or @end < @size }

pub fn first_widened(signs: Signs, text: Str) -> Widened {
  require not text.is_empty()

  start = sign_before(signs, text, :doubtful)
  token = first(signs, text[start..])
  if token.kind is not :word {
    size = if start > 0 { start } else { token.size }
    return Widened { size, kind: token.kind, start: 0, end: size }
  }

  end = start + token.size
  size = end_with_signs(signs, text, end, [:doubtful, :letter])
  Widened { size, kind: :word, start, end }
}

// Returns the size of the sign that `text` begins with, if it has that meaning at an edge and could
// belong to a word that follows. Otherwise it returns 0.
fn sign_before(signs: Signs, text: Str, meaning: AtEdge) -> Size {
  var rest = text
  sign = rest.next_char() else return 0
  belongs = signs.makes_letter("", sign, rest) and signs.at_edge(sign) == meaning
  if belongs and rest.next_char() is some(next) and is_word_char(next) {
    sign.utf8_size()
  } else {
    0
  }
}

// Returns where a word ends once it has taken the signs after `end` that have one of these
// meanings. There may be several, as in "ma:'", but a sign that's repeated is punctuation.
fn end_with_signs(signs: Signs, text: Str, end: Size, meanings: [AtEdge]) -> Size {
  (_, already_taken) = unicode.split_suffix_where(text[..end], c => not is_word_char(c))
  var size = end, taken = already_taken.char_list()
  for c in text[end..].chars {
    belongs = signs.makes_letter(text[..size], c, "") and meanings.has(signs.at_edge(c))
    if not belongs or taken.has(c) { break }

    taken.push(c)
    size += c.utf8_size()
  }

  size
}

pub fn has_letter(text: Str) -> Bool {
  for c in text.chars {
    if is_letter(c) { return true }
  }

  false
}

// Returns the size of the letters, accents and digits that `text` begins with. Digits count so that
// "K20" is one word with an unknown letter, and its K isn't converted.
fn run_size(signs: Signs, text: Str) -> Size {
  var size = 0, joiners = List<Char>()
  for (at, c) in unicode.char_indices(text) {
    next = at + c.utf8_size()
    if is_word_char(c) {
      size = next
      joiners.clear()
    } else if size == 0 {
      break
    } else if not is_invisible(c) {
      joins = is_apostrophe(c) or signs.makes_letter(text[..at], c, text[next..])
      if not joins or joiners.has(c) { break }
      joiners.push(c)
    }
  }

  size
}

pub fn can_be_in_word(c: Char) -> Bool { is_word_char(c) or is_apostrophe(c) or is_invisible(c) }

pub fn is_word_char(c: Char) -> Bool {
  is_letter(c)
    or unicode.category(c) is :nonspacing_mark | :spacing_mark | :enclosing_mark | :decimal_number
}

// Older fonts kept their special letters among the private-use characters.
fn is_letter(c: Char) -> Bool { unicode.is_letter(c) or unicode.category(c) is :private_use }

// These two don't end a word if it goes on after them. Otherwise its halves would be converted as
// two words, and a soft hyphen could split a pair of letters.
fn is_apostrophe(c: Char) -> Bool { c is '\'' | '’' | '‘' | '`' | '´' }
fn is_invisible(c: Char) -> Bool { unicode.category(c) is :format }
