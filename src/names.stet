// A word with a capital that begins with a word of a name may be that name, or a common word. So
// an answer for the common word mustn't respell that part of it.

import unicode
import ./capitals
import ./chars
import ./rulebook { Rulebook }

// A word in lower case, cut around a word of a name. `quote` is a doubtful sign, or is empty.
pub data Named { quote: Text, name: Text, rest: Text }

// Returns the longest word of a name at a word's start, and the longest after its doubtful sign.
pub fn at_start(book: Rulebook, written: Str) -> List<Named> {
  claim every name: Text {
    if begins_with(book, written, name) {
      any found in result { found.quote == "" and found.name.starts_with(name) }
    }
  }

  plain = capitals.plain(written)
  if plain == unicode.nfc(written) { return [] }

  var found = List<Named>()
  if named_at(book, plain, 0) is some(named) { found.push(named) }

  for edge in book.signs.doubtful_edges(plain) {
    if edge.before == "" and named_at(book, plain, edge.sign.utf8_size()) is some(named) {
      found.push(named)
    }
  }

  found
}

fn named_at(book: Rulebook, plain: Str, start: Size) -> Named? {
  name = try book.protected.name_at_start(plain[start..])
  Named { quote: plain[..start], rest: plain[start + name.size..], name }
}

// The word has a capital, and begins with this word of a name.
pub spec fn begins_with(book: Rulebook, written: Str, name: Str) -> Bool {
  capitals.plain(written) != unicode.nfc(written)
    and name != ""
    and book.protected.has_name_word(name)
    and capitals.plain(written).starts_with(name)
}

pub spec fn has_capital_word_line(book: Rulebook, written: Str) -> Bool {
  any entry in book.word_list.covering(written) { entry.has_capital() }
}

// Returns the name that a word would lose, if only a `word` line in lower case lists it.
pub fn lost_to_common_word(book: Rulebook, written: Str) -> Text? {
  claim if result is none
      and not has_capital_word_line(book, written)
      and book.word_list.find(written) is some([listed]) {
    every name: Text {
      if begins_with(book, written, name) { capitals.plain(listed).starts_with(name) }
    }
  }

  for named in at_start(book, written) {
    if book.word_list.covering(written).any(entry => entry.has_capital()) { return none }

    choices = try book.word_list.find(written)
    if not choices.all(spelling => named.is_kept_in(spelling)) { return named.name }
  }

  none
}

// A new accent on the name's last letter changes the name too.
fn Named.is_kept_in(self, spelling: Str) -> Bool {
  claim if result and @quote == "" { capitals.plain(spelling).starts_with(@name) }

  plain = capitals.plain(spelling)
  rest = plain.trim_prefix(@quote).strip_prefix(@name) else return false
  (accents, _) = unicode.split_prefix_where(rest, chars.is_accent)
  @rest.starts_with(accents)
}
