// Finds the [?marks?] that we put around words for a speaker. A story that has one is our output.

import ./chars { char_at }
import ./signs { Signs }
import ./tokens

// Returns the offset of the first mark.
pub fn find(signs: Signs, text: Str) -> Size? {
  claim (result is not none) == holds_one(signs, text)

  var open: Size? = none, has_letter = false
  for at in 0..text.size {
    invariant match open {
      some(first) => is_open(signs, text, first, at)
        and has_letter == has_letter_between(text, first + 2, at)
        and every start in 0..first { not is_open(signs, text, start, at) }
      none => not has_letter and every start in 0..at { not is_open(signs, text, start, at) }
    }

    if open is some(start) and char_at(text, at) is some(c) {
      if has_letter and text.bytes[at..].starts_with("?]") { return start }

      if chars.is_letter(c) { has_letter = true }
      if not can_be_inside(signs, c) { (open, has_letter) = (none, false) }
    }

    if open is none and at > 0 and text[at - 1] == '[' and text[at] == '?' { open = at - 1 }
  }

  none
}

// Whatever can be in a word can be in a mark, even a square bracket that's a declared letter's
// sign.
fn can_be_inside(signs: Signs, c: Char) -> Bool {
  chars.can_be_in_word(c) or signs.has(c) or not (c.is_space() or c is '[' | ']')
}

pub spec fn holds_one(signs: Signs, text: Str) -> Bool {
  any start in 0..text.size {
    any close in 0..text.size { is_mark(signs, text, start, close) }
  }
}

spec fn is_mark(signs: Signs, text: Str, start: Int, close: Int) -> Bool {
  is_open(signs, text, start, close)
    and has_letter_between(text, start + 2, close)
    and appears_at(text, "?]", close)
}

// A mark could begin at `start`, and go on as far as `end`.
spec fn is_open(signs: Signs, text: Str, start: Int, end: Int) -> Bool {
  appears_at(text, "[?", start) and start + 2 <= end <= text.size and every at in start + 2..end {
    if char_at(text, at) is some(c) { can_be_inside(signs, c) }
  }
}

spec fn has_letter_between(text: Str, start: Int, end: Int) -> Bool {
  any at in 0..text.size {
    start <= at < end and char_at(text, at) is some(c) and chars.is_letter(c)
  }
}

// Whatever a word is made of, it's found once it's in marks.
pub proof fn any_word_makes_one(signs: Signs, text: Str, word: Str, start: Size) {
  require appears_at(text, "[?".bytes + word.bytes + "?]".bytes, start)
  require chars.has_letter_before(word, word.size)
  require every at in 0..word.size {
    if char_at(word, at) is some(c) { tokens.can_join(signs, c) }
  }

  claim holds_one(signs, text)

  chars.same_chars(text, word, start + 2)
  prove is_mark(signs, text, start, start + 2 + word.size)
}
