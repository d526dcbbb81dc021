// The kinds of character that a word is made of.

import unicode

// Returns none unless a character begins at this offset.
pub fn char_at(text: Str, at: Int) -> Char? {
  claim (result is not none) == (at < text.size and text.is_boundary(at))
  claim if result is some(c) { utf8_whole(text, at) and Int(c) == utf8_point(text, at) }
  claim if result is some(c) {
    text.is_boundary(at + c.utf8_size())
      and every inside in at + 1..at + c.utf8_size() { not text.is_boundary(inside) }
  }

  var rest = try text.slice(at, text.size)
  rest.next_char()
}

pub proof fn same_char(text: Str, part: Str, at: Size) {
  require appears_at(text, part, at)
  claim if part != "" { char_at(text, at) == char_at(part, 0) }
}

pub proof fn same_chars(text: Str, part: Str, at: Size) {
  require appears_at(text, part, at)
  claim every inside in at..at + part.size { char_at(text, inside) == char_at(part, inside - at) }
}

pub spec fn has_letter_before(text: Str, end: Int) -> Bool {
  any at in 0..end { char_at(text, at) is some(c) and is_letter(c) }
}

pub spec fn is_word_char_at(text: Str, at: Int) -> Bool {
  0 <= at < text.size and char_at(text, at) is some(c) and is_word_char(c)
}

pub fn has_letter(text: Str) -> Bool {
  for c in text.chars {
    if is_letter(c) { return true }
  }

  false
}

pub fn can_be_in_word(c: Char) -> Bool { is_word_char(c) or is_tick(c) or is_invisible(c) }

// Digits count so that "K20" is one word with an unknown letter, and its K isn't converted.
pub fn is_word_char(c: Char) -> Bool {
  is_letter(c) or is_accent(c) or unicode.category(c) is :decimal_number
}

pub fn is_accent(c: Char) -> Bool {
  unicode.category(c) is :nonspacing_mark | :spacing_mark | :enclosing_mark
}

// Older fonts kept their special letters among the private-use characters.
pub fn is_letter(c: Char) -> Bool { unicode.is_letter(c) or unicode.category(c) is :private_use }

// These two don't end a word if it goes on after them. Otherwise its halves would be converted as
// two words, and a soft hyphen could split a pair of letters. A tick is any apostrophe, or a loose
// accent that's typed for one.
pub fn is_tick(c: Char) -> Bool { c is '\'' | '’' | '‘' | '`' | '´' }
pub fn is_invisible(c: Char) -> Bool { unicode.category(c) is :format }
