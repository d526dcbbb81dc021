// The names and borrowed words that keep their spelling. Each may be several words.

import unicode
import ./capitals { Capitals }
import ./signs { Signs }
import ./tokens

// Phrases are kept in NFC, with one space between their words.
pub type Protected {
  names: Set<Text> = Set(),           // with each way of writing their capitals
  borrowed: Set<Text> = Set(),        // in lower case
  beginnings: Set<List<u8>> = Set(),  // all that those two begin with, so a search can stop early
  name_words: Set<Text> = Set(),      // each word of each name, apart from initials, in lower case
  longest_name_word: Size = 0,
}

pub fn Protected.new() -> Protected { Protected {} }

// A name isn't protected in lower case, where it may be a common word.
pub fn Protected.add_name(edit self, signs: Signs, name: Str) {
  for style in Capitals.all {
    written = style.put_on(name)
    add_beginnings(edit @beginnings, written)
    @names.add(written)
  }

  // A name is cut into words as a story is, so a hyphen or a full stop ends one.
  var at = 0
  while at < name.size {
    token = tokens.first_widened(signs, name[at..])
    plain = capitals.plain(name[at..at + token.size])
    at += token.size
    if token.kind is not :word or plain.char_count() == 1 { continue }

    @name_words.add(plain)
    @longest_name_word = max(@longest_name_word, plain.size)
  }
}

pub fn Protected.add_borrowed(edit self, phrase: Str) {
  plain = capitals.plain(phrase)
  add_beginnings(edit @beginnings, plain)
  @borrowed.add(plain)
}

fn add_beginnings(edit beginnings: Set<List<u8>>, phrase: [u8]) {
  for size in 0..phrase.size + 1 { beginnings.add(phrase[..size]) }
}

// Returns the size of the longest protected phrase that `text` begins with, or 0. Any spaces or
// line breaks may separate its words.
pub fn Protected.size_at(self, signs: Signs, text: Str) -> Size {
  var written = "", plain = "", end = 0, longest = 0
  while end < text.size {
    token = tokens.first(signs, text[end..])
    part = if token.kind is :space { " " } else { text[end..end + token.size] }
    written.add(unicode.nfc(part))
    plain.add(capitals.plain(part))
    end += token.size

    if not @beginnings.has(written.bytes) and not @beginnings.has(plain.bytes) { break }
    if @names.has(written) or @borrowed.has(plain) { longest = end }
  }

  longest
}

// Returns the longest word of a name that a word in lower case begins with. It may end inside a
// pair of letters, since an ending can make one with the name's last letter.
pub fn Protected.name_at_start(self, word: Str) -> Text? {
  for size in reverse 1..min(word.size, @longest_name_word) + 1 {
    if word.slice(0, size) is some(start) and @name_words.has(start) { return start }
  }

  none
}

// Returns true if a word in lower case is borrowed, or is a word of a name.
pub fn Protected.has_stem(self, stem: Str) -> Bool { @borrowed.has(stem) or @name_words.has(stem) }
