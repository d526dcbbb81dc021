// Finds where a word ends.

import unicode

pub type Kind = word | space | other
pub data Token { size: Size, kind: Kind }

// Returns the token that `text` begins with: a word, a run of spaces, a number, or else one
// character.
pub fn first(text: Str) -> Token {
  require not text.is_empty()

  (spaces, _) = unicode.split_prefix_where(text, c => c.is_space())
  if not spaces.is_empty() { return Token { size: spaces.size, kind: :space } }

  size = run_size(text)
  if size == 0 {
    return Token { size: text.first_chars(1).size, kind: :other }
  }

  Token { size, kind: if has_letter(text[..size]) { :word } else { :other } }
}

pub fn has_letter(text: Str) -> Bool {
  for c in text.chars {
    if unicode.is_letter(c) { return true }
  }

  false
}

// Returns the size of the letters, accents and digits that `text` begins with. Digits count so that
// "K20" is one word with an unknown letter, and its K isn't converted.
fn run_size(text: Str) -> Size {
  var size = 0
  for (at, c) in unicode.char_indices(text) {
    if is_word_char(c) {
      size = at + c.utf8_size()
    } else if size == 0 or not (is_invisible(c) or (at == size and is_apostrophe(c))) {
      break
    }
  }

  size
}

pub fn can_be_in_word(c: Char) -> Bool { is_word_char(c) or is_apostrophe(c) or is_invisible(c) }

fn is_word_char(c: Char) -> Bool {
  unicode.is_letter(c)
    or unicode.category(c) is :nonspacing_mark | :spacing_mark | :enclosing_mark | :decimal_number
    or unicode.category(c) is :private_use  // Older fonts kept special letters there.
}

// These two don't end a word if it goes on after them. Otherwise its halves would be converted as
// two words, and a soft hyphen could split a pair of letters.
fn is_apostrophe(c: Char) -> Bool { c is '\'' | '’' | '‘' | '`' | '´' }
fn is_invisible(c: Char) -> Bool { unicode.category(c) is :format }
