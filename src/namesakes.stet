// `ask` puts its questions in lower case, so that one answer covers a word however it's written.
// But a word that begins with a name may need another answer than the common word does.

import ./capitals
import ./exceptions { Draft }
import ./names
import ./readings
import ./respell
import ./rulebook { Rulebook }

// Returns the name that a marked word begins with, if the common word is in doubt too, and an
// answer for that may well respell the name. Then they can't share a question.
pub fn name_to_ask_apart(book: Rulebook, written: Str) -> Text? {
  found = names.at_start(book, written)
  name = (try found.first()).name
  style = try capitals.of(written)
  plain = capitals.plain(written)
  if respell.word(book, plain) is :spelled(_) { return none }
  if book.alphabet.cut(name).any(letter => not book.alphabet.has(letter)) { return name }

  letters = book.alphabet.cut(plain)
  changes_an_exception = readings.drafts(book, letters).any(new_letters => {
    exceptions.overruled(book, Draft { word: plain, letters, new_letters }, style) is not none
  })

  if changes_an_exception { name } else { none }
}
