// Finds where a word ends.

import unicode
import ./alphabet { Alphabet }
import ./chars { char_at, is_word_char, is_word_char_at }
import ./signs { Signs, finds_each_letter, is_in_letter }

pub type Kind = word | space | other

// A token has any doubtful signs at its edges. Without them, it lies from `start` to `end`.
pub data Token { size: Size, kind: Kind, start: Size, end: Size }

// Returns the token that `text` begins with: a word, a run of spaces, a number, or else one
// character.
pub fn first(signs: Signs, text: Str) -> Token {
  require not text.is_empty()
  claim 0 <= result.start < result.end <= result.size
  claim text.is_boundary(result.start)
    and text.is_boundary(result.end)
    and text.is_boundary(result.size)

  claim result.start == if result.kind is :word { doubtful_start(signs, text) } else { 0 }

  // Every letter is in a word, and every word has one.
  claim (result.kind is :word) == chars.has_letter_before(text, result.size)

  // A token holds no punctuation but what can be part of a word, unless that's all that it is.
  claim every at in 0..result.size {
    if char_at(text, at) is some(c) {
      can_join(signs, c) or (result.kind is not :word and (at == 0 or c.is_space()))
    }
  }

  // A token never ends inside a declared letter.
  claim every alphabet: Alphabet {
    if signs.knows_alphabet(alphabet) { not cuts_a_letter(alphabet, signs, text, result.size) }
  } by {
    if is_in_letter(alphabet, text, 0) { finds_each_letter(signs, alphabet, text, 0) }
    if is_in_letter(alphabet, text, result.size) {
      finds_each_letter(signs, alphabet, text, result.size)
    }
  }

  c = char_at(text, 0) else panic("text that isn't empty begins with a character")
  if c.is_space() { return with_no_edges(spaces_size(text), :space) }

  start = if begins_word(signs, c, text[c.utf8_size()..]) { c.utf8_size() } else { 0 }
  if start == 0 and not is_word_char(c) { return with_no_edges(c.utf8_size(), :other) }

  run = run_from(signs, text, start)
  if not run.has_letter {
    return with_no_edges(if start > 0 { start } else { run.end }, :other)
  }

  is_doubtful = start > 0 and signs.at_edge(c) is :doubtful
  Token {
    size: run.with_doubtful_signs,
    kind: :word,
    start: if is_doubtful { start } else { 0 },
    end: run.with_letter_signs,
  }
}

// The same, but a word takes a sign at its edge only if the sign is always a letter there.
pub fn first_without_doubtful_signs(signs: Signs, text: Str) -> Token {
  require not text.is_empty()
  claim result.size > 0 and text.is_boundary(result.size)

  token = first(signs, text)
  if token.start > 0 {
    with_no_edges(token.start, :other)
  } else {
    with_no_edges(token.end, token.kind)
  }
}

// A cut at `at` comes between two letters, accents or digits, or takes a declared letter's sign off
// its word. At the edge of a word, it may take off one that the committee calls punctuation there.
pub spec fn cuts_a_letter(alphabet: Alphabet, signs: Signs, text: Str, at: Size) -> Bool {
  right = char_at(text, at) else return false
  any last in 0..at {
    char_at(text, last) is some(left)
      and last + left.utf8_size() == at
      and match (is_word_char(left), is_word_char(right)) {
        (true, true) => true
        (true, false) => is_in_letter(alphabet, text, at)
          and (is_word_char_at(text, at + right.utf8_size())
            or (chars.has_letter_before(text, at) and signs.at_edge(right) is not :punctuation))
        (false, true) => is_in_letter(alphabet, text, last)
          and (last > 0 or (chars.is_letter(right) and signs.at_edge(left) is not :punctuation))
        (false, false) => false
      }
  }
}

// The size of the doubtful sign that `text` begins with, or 0.
pub spec fn doubtful_start(signs: Signs, text: Str) -> Int {
  claim text.is_boundary(result)

  c = char_at(text, 0) else return 0
  if signs.has(c) and signs.at_edge(c) is :doubtful { c.utf8_size() } else { 0 }
}

pub spec fn can_join(signs: Signs, c: Char) -> Bool { chars.can_be_in_word(c) or signs.has(c) }

// The mark's first character can't be in the middle of a token.
pub spec fn stands_apart(signs: Signs, mark: Str) -> Bool {
  char_at(mark, 0) is some(c) and not can_join(signs, c) and not c.is_space()
}

fn with_no_edges(size: Size, kind: Kind) -> Token { Token { size, kind, start: 0, end: size } }

fn spaces_size(text: Str) -> Size {
  claim text.is_boundary(result) and not (char_at(text, result) is some(c) and c.is_space())
  claim every at in 0..result {
    if char_at(text, at) is some(c) { c.is_space() }
  }

  var size = 0
  while char_at(text, size) is some(c) and c.is_space() { size += c.utf8_size() }

  size
}

// Returns true if the sign could belong to a word that follows.
fn begins_word(signs: Signs, sign: Char, rest: Str) -> Bool {
  signs.makes_letter("", sign, rest)
    and signs.at_edge(sign) is not :punctuation
    and char_at(rest, 0) is some(next)
    and is_word_char(next)
}

// Where a run of letters, accents and digits ends, without and with the signs after it. There may
// be several, as in "ma:'", but a sign that's repeated is punctuation.
data Run { end: Size, with_letter_signs: Size, with_doubtful_signs: Size, has_letter: Bool }

fn run_from(signs: Signs, text: Str, start: Size) -> Run {
  require chars.char_at(text, start) is some(first) and is_word_char(first)
  claim start < result.end <= result.with_letter_signs <= result.with_doubtful_signs
  claim text.is_boundary(result.end)
    and text.is_boundary(result.with_letter_signs)
    and text.is_boundary(result.with_doubtful_signs)
  claim result.has_letter
    == any at in start..result.end { char_at(text, at) is some(c) and chars.is_letter(c) }
  claim every at in start..result.with_doubtful_signs {
    if char_at(text, at) is some(c) { can_join(signs, c) }
  }

  // The run takes every letter that follows it, and no letter touches its last sign.
  claim not is_word_char_at(text, result.end)
    and not is_word_char_at(text, result.with_doubtful_signs)
  claim every at in result.end..result.with_doubtful_signs { not is_word_char_at(text, at) }

  // A sign that makes a letter with the run's end has no letter after it, and is left out only if
  // it's punctuation there.
  claim if char_at(text, result.end) is some(c) {
    next = result.end + c.utf8_size()
    (if signs.has_use_between(text[..result.end], c, text[next..]) {
      not is_word_char_at(text, next)
    })
      and if signs.has_use_between(text[..result.end], c, "")
          and signs.at_edge(c) is not :punctuation {
            result.with_doubtful_signs > result.end
          }
  }

  var end = start, certain = start, widest = start, has_letter = false
  var at = start, joiners = List<Char>()
  while char_at(text, at) is some(c) {
    invariant start <= end <= certain <= widest <= at and (at > start) == (end > start)
    invariant text.is_boundary(end)
      and text.is_boundary(certain)
      and text.is_boundary(widest)
      and text.is_boundary(at)
    invariant has_letter == any inside in start..end {
      char_at(text, inside) is some(each) and chars.is_letter(each)
    }

    invariant every inside in start..at {
      if char_at(text, inside) is some(each) { can_join(signs, each) }
    }

    invariant every inside in end..at { not is_word_char_at(text, inside) }

    invariant if at == end { joiners.is_empty() }
    invariant if at > end and char_at(text, end) is some(sign) {
      end + sign.utf8_size() <= at
        and if signs.has_use_between(text[..end], sign, "")
            and signs.at_edge(sign) is not :punctuation {
              widest > end
            }
    }

    next = at + c.utf8_size()
    if is_word_char(c) {
      (end, certain, widest) = (next, next, next)
      has_letter = has_letter or chars.is_letter(c)
      joiners.clear()
    } else {
      is_new = not joiners.has(c)
      joins = chars.is_tick(c) or looks_like_letter(signs, text[..at], c, text[next..])
      if not (joins and is_new) and not chars.is_invisible(c) { break }
      if is_new { joiners.push(c) }

      if at == widest and is_new and signs.makes_letter(text[..at], c, "") {
        if signs.at_edge(c) is not :punctuation { widest = next }
        if signs.at_edge(c) is :letter and at == certain { certain = next }
      }
    }

    at = next
  }

  Run { end, with_letter_signs: certain, with_doubtful_signs: widest, has_letter }
}

// Returns true if the sign makes a letter, or would without the invisible characters beside it.
fn looks_like_letter(signs: Signs, before: Str, sign: Char, after: Str) -> Bool {
  if signs.makes_letter(before, sign, after) { return true }
  if not signs.has(sign) or chars.is_invisible(sign) { return false }

  (seen_before, _) = unicode.split_suffix_where(before, chars.is_invisible)
  (_, seen_after) = unicode.split_prefix_where(after, chars.is_invisible)
  signs.makes_letter(seen_before, sign, seen_after)
}
