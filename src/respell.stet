// Decides the new spelling of one word, or why a speaker has to.

import ./capitals
import ./rulebook { Rulebook }
import ./rules { Reading }
import ./syllables

pub type Outcome = spelled(Text) | doubtful(Doubt)

pub type Doubt =
  | unknown_letter(Text)
  | overlapping_letters(Text)
  | mixed_capitals
  | nothing_left
  | several_prefixes(List<Text>)

pub fn word(book: Rulebook, written: Str) -> Outcome {
  style = capitals.of(written) else return :doubtful(:mixed_capitals)
  plain = capitals.plain(written)
  match by_rules(book, plain) {
    // A word that doesn't change keeps even the way that its accents were typed.
    :spelled(spelling) => :spelled(if spelling == plain { written } else { style.put_on(spelling) })
    :doubtful(doubt) => :doubtful(doubt)
  }
}

fn by_rules(book: Rulebook, plain: Str) -> Outcome {
  letters = book.alphabet.cut(plain)
  if letters.first_where(letter => not book.alphabet.has(letter)) is some(part) {
    is_one_char = part.char_count() == 1
    return :doubtful(if is_one_char { :unknown_letter(part) } else { :overlapping_letters(part) })
  }

  var spellings = List<Text>()
  for reading in readings(book, letters) {
    spellings.push_unique(rules.apply(book.rules, reading).join(""))
  }

  [spelling] = spellings else return :doubtful(:several_prefixes(spellings))
  if spelling.is_empty() { :doubtful(:nothing_left) } else { :spelled(spelling) }
}

// Returns a reading for each prefix that the word may have, or else one with no prefix. Prefixes
// are compared letter by letter, so "an" isn't a prefix of "anga" if "ng" is one sound.
fn readings(book: Rulebook, letters: List<Text>) -> List<Reading> {
  is_syllable_edge = syllables.edges(book.alphabet, book.onsets, letters)
  prefixed = book.prefixes
    .filter(prefix => prefix.size < letters.size and letters[..prefix.size] == prefix)
    .map(prefix => Reading { letters, is_syllable_edge, prefix })
  if prefixed.is_empty() { [Reading { letters, is_syllable_edge }] } else { prefixed }
}
