// Decides the new spelling of one word, or why a speaker has to.

import ./capitals
import ./rulebook { Rulebook }
import ./rules { Reading }
import ./syllables

pub type Outcome = spelled(Text) | doubtful(Doubt)

pub type Doubt = unknown_letter(Text) | overlapping_letters(Text) | mixed_capitals | nothing_left

pub fn word(book: Rulebook, written: Str) -> Outcome {
  style = capitals.of(written) else return :doubtful(:mixed_capitals)
  plain = capitals.plain(written)
  match by_rules(book, plain) {
    // A word that doesn't change keeps even the way that its accents were typed.
    :spelled(spelling) => :spelled(if spelling == plain { written } else { style.put_on(spelling) })
    :doubtful(doubt) => :doubtful(doubt)
  }
}

fn by_rules(book: Rulebook, plain: Str) -> Outcome {
  letters = book.alphabet.cut(plain)
  if letters.first_where(letter => not book.alphabet.has(letter)) is some(part) {
    is_one_char = part.char_count() == 1
    return :doubtful(if is_one_char { :unknown_letter(part) } else { :overlapping_letters(part) })
  }

  is_syllable_edge = syllables.edges(book.alphabet, book.onsets, letters)
  spelling = rules.apply(book.rules, Reading { letters, is_syllable_edge }).join("")
  if spelling.is_empty() { :doubtful(:nothing_left) } else { :spelled(spelling) }
}
