// Finds the [?marks?] that we put around words for a speaker. A story that has one is our output.

import ./chars { char_at }
import ./signs { Signs }

// Returns the offset of the first mark.
pub fn find(signs: Signs, text: Str) -> Size? {
  claim (result is not none) == holds_one(signs, text)

  var open: Size? = none, has_letter = false
  for at in 0..text.size {
    invariant every start in 0..at {
      every close in 0..at { not is_mark(signs, text, start, close) }
    }

    invariant match open {
      some(first) => is_open(signs, text, first, at)
        and has_letter == has_letter_between(text, first + 2, at)
        and every start in 0..first { not is_open(signs, text, start, at) }
      none => not has_letter and every start in 0..at { not is_open(signs, text, start, at) }
    }

    if open is some(start) and char_at(text, at) is some(c) {
      if has_letter and text.bytes[at..].starts_with("?]") {
        prove is_mark(signs, text, start, at)
        return start
      }

      if chars.is_letter(c) { has_letter = true }
      if not can_be_inside(signs, c) { (open, has_letter) = (none, false) }
    }

    if open is none and at > 0 and text[at - 1] == '[' and text[at] == '?' { open = at - 1 }
  }

  none
}

// A square bracket that's the sign of a declared letter can be in a word that we marked.
fn can_be_inside(signs: Signs, c: Char) -> Bool {
  not c.is_space() and (c is not '[' | ']' or signs.has(c))
}

pub spec fn holds_one(signs: Signs, text: Str) -> Bool {
  any start in 0..text.size {
    any close in 0..text.size { is_mark(signs, text, start, close) }
  }
}

spec fn is_mark(signs: Signs, text: Str, start: Int, close: Int) -> Bool {
  is_open(signs, text, start, close)
    and has_letter_between(text, start + 2, close)
    and appears_at(text, "?]", close)
}

// A mark could begin at `start`, and go on as far as `end`.
spec fn is_open(signs: Signs, text: Str, start: Int, end: Int) -> Bool {
  appears_at(text, "[?", start) and start + 2 <= end <= text.size and every at in start + 2..end {
    if char_at(text, at) is some(c) { can_be_inside(signs, c) }
  }
}

spec fn has_letter_between(text: Str, start: Int, end: Int) -> Bool {
  any at in 0..text.size {
    start <= at < end and char_at(text, at) is some(c) and chars.is_letter(c)
  }
}
