// `ask` puts its questions in lower case, so that one answer covers a word however it's written.
// But a word that begins with a name may need another answer than the common word does.

import ./exceptions
import ./names
import ./readings
import ./respell
import ./rulebook { Rulebook }
import ./words { Word }

// Returns the name that a marked word begins with, if the common word is in doubt too, and an
// answer for that may well respell the name. Then they can't share a question.
pub fn name_to_ask_apart(book: Rulebook, written: Str) -> Text? {
  found = names.at_start(book, written)
  name = (try found.first()).name
  word = try Word.of(book.alphabet, written)
  if respell.word(book, word.plain) is :spelled(_) { return none }
  if book.alphabet.cut(name).any(letter => not book.alphabet.has(letter)) { return name }

  drafts = readings.drafts(book, word.letters)
  if drafts.any(draft => exceptions.overruled(book, word, draft) is not none) { name } else { none }
}
