// Finds where a word ends.

import ./chars { char_at, is_word_char }
import ./signs { Signs }

pub type Kind = word | space | other
pub data Token { size: Size, kind: Kind }

// Returns the token that `text` begins with: a word, a run of spaces, a number, or else one
// character. A word takes a sign at its edge only if the sign is always a letter there.
pub fn first(signs: Signs, text: Str) -> Token {
  require not text.is_empty()

  token = first_widened(signs, text)
  if token.start > 0 { return Token { size: token.start, kind: :other } }
  Token { size: token.end, kind: token.kind }
}

// A token with any doubtful signs at its edges. Without them, it lies from `start` to `end`.
pub data Widened { size: Size, kind: Kind, start: Size, end: Size }

pub spec fn Widened.has_doubtful_edge(self) -> Bool { @start > 0 or @end < @size }

pub fn first_widened(signs: Signs, text: Str) -> Widened {
  require not text.is_empty()

  c = char_at(text, 0) else panic("text that isn't empty begins with a character")
  if c.is_space() { return with_no_edges(spaces_size(text), :space) }

  start = if begins_word(signs, c, text[c.utf8_size()..]) { c.utf8_size() } else { 0 }
  if start == 0 and not is_word_char(c) { return with_no_edges(c.utf8_size(), :other) }

  run = run_from(signs, text, start)
  if not run.has_letter {
    return with_no_edges(if start > 0 { start } else { run.end }, :other)
  }

  is_doubtful = start > 0 and signs.at_edge(c) is :doubtful
  Widened {
    size: run.with_doubtful_signs,
    kind: :word,
    start: if is_doubtful { start } else { 0 },
    end: run.with_letter_signs,
  }
}

fn with_no_edges(size: Size, kind: Kind) -> Widened { Widened { size, kind, start: 0, end: size } }

fn spaces_size(text: Str) -> Size {
  var size = 0
  while char_at(text, size) is some(c) and c.is_space() { size += c.utf8_size() }
  size
}

// Returns true if the sign could belong to a word that follows.
fn begins_word(signs: Signs, sign: Char, rest: Str) -> Bool {
  signs.makes_letter("", sign, rest)
    and signs.at_edge(sign) is not :punctuation
    and char_at(rest, 0) is some(next)
    and is_word_char(next)
}

// Where a run of letters, accents and digits ends, without and with the signs after it. There may
// be several, as in "ma:'", but a sign that's repeated is punctuation.
data Run { end: Size, with_letter_signs: Size, with_doubtful_signs: Size, has_letter: Bool }

fn run_from(signs: Signs, text: Str, start: Size) -> Run {
  var end = start, certain = start, widest = start, has_letter = false
  var at = start, joiners = List<Char>()
  while char_at(text, at) is some(c) {
    next = at + c.utf8_size()
    if is_word_char(c) {
      (end, certain, widest) = (next, next, next)
      has_letter = has_letter or chars.is_letter(c)
      joiners.clear()
    } else {
      is_new = not joiners.has(c)
      joins = chars.is_apostrophe(c) or signs.makes_letter(text[..at], c, text[next..])
      if not (joins and is_new) and not chars.is_invisible(c) { break }
      if is_new { joiners.push(c) }

      if at == widest and is_new and signs.makes_letter(text[..at], c, "") {
        if signs.at_edge(c) is not :punctuation { widest = next }
        if signs.at_edge(c) is :letter and at == certain { certain = next }
      }
    }

    at = next
  }

  Run { end, with_letter_signs: certain, with_doubtful_signs: widest, has_letter }
}
