// The rules are tried on a word once for each prefix that it may have.

import ./chars { char_at }
import ./rulebook { Rulebook }
import ./rules { Choices, Reading }
import ./syllables

// Returns what the rules make of each letter, in each reading of a word.
pub fn drafts(book: Rulebook, letters: List<Text>) -> List<List<Choices>> {
  of(book, letters).map(reading => rules.apply(book.rules, reading))
}

// Returns the text of a draft, or of part of one, by the first choice for each letter.
pub fn spelling_of(draft: [Choices]) -> Text { draft.map(choices => choices[0]).join("") }

pub fn begins_with_accent(draft: [Choices]) -> Bool {
  for choices in draft {
    if char_at(choices[0], 0) is some(c) { return chars.is_accent(c) }
  }

  false
}

// Returns a reading for each prefix that the word may have, or else one with no prefix. Prefixes
// are compared letter by letter, so "an" isn't a prefix of "anga" if "ng" is one sound.
pub fn of(book: Rulebook, letters: List<Text>) -> List<Reading> {
  claim result.size > 0 and every reading in result { reading.letters == letters }

  // No prefix that fits is left out, and no other is supposed.
  claim every prefix in book.prefixes {
    if has_prefix(letters, prefix) {
      any reading in result { reading.prefix == prefix }
    }
  }

  claim every reading in result {
    match reading.prefix {
      some(prefix) => book.prefixes.has(prefix) and has_prefix(letters, prefix)
      none => not book.prefixes.any(prefix => has_prefix(letters, prefix))
    }
  }

  is_syllable_edge = syllables.edges(book.alphabet, book.onsets, letters)
  prefixed = book.prefixes
    .filter(prefix => prefix.size < letters.size and letters[..prefix.size] == prefix)
    .map(prefix => Reading { letters, is_syllable_edge, prefix })
  if prefixed.is_empty() { [Reading { letters, is_syllable_edge }] } else { prefixed }
}

spec fn has_prefix(letters: [Text], prefix: [Text]) -> Bool {
  prefix.is_prefix_of(letters) and prefix.size < letters.size
}
