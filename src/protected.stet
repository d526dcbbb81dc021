// The names and borrowed words that keep their spelling. Each may be several words.

import unicode
import ./capitals { Capitals }
import ./signs { Signs }
import ./tokens

// Phrases are kept in NFC, with one space between their words.
pub type Protected {
  names: Set<Text> = Set(),       // with each way of writing their capitals
  borrowed: Set<Text> = Set(),    // in lower case
  beginnings: Set<Text> = Set(),  // each phrase up to each of its tokens, in lower case
  name_words: Set<Text> = Set(),  // each word of each name, apart from initials, in lower case
  longest_name_word: Size = 0,
}

pub fn Protected.new() -> Protected { Protected {} }

// A name isn't protected in lower case, where it may be a common word.
pub fn Protected.add_name(edit self, signs: Signs, name: Str) {
  for style in Capitals.all { @names.add(style.put_on(name)) }
  @add_beginnings(signs, name)

  // A name is cut into words as a story is, so a hyphen or a full stop ends one.
  var at = 0
  while at < name.size {
    token = tokens.first_widened(signs, name[at..])
    plain = capitals.plain(name[at..at + token.size])
    at += token.size
    if token.kind is not :word or plain.char_count() == 1 { continue }

    @name_words.add(plain)
    @longest_name_word = max(@longest_name_word, plain.size)
  }
}

pub fn Protected.add_borrowed(edit self, signs: Signs, phrase: Str) {
  @borrowed.add(capitals.plain(phrase))
  @add_beginnings(signs, phrase)
}

fn Protected.add_beginnings(edit self, signs: Signs, phrase: Str) {
  var end = 0
  while end < phrase.size {
    end += tokens.first(signs, phrase[end..]).size
    @beginnings.add(capitals.plain(phrase[..end]))
  }
}

// Returns the size of the longest protected phrase that `text` begins with, or 0. Any spaces or
// line breaks may separate its words.
pub fn Protected.size_at(self, signs: Signs, text: Str) -> Size {
  var phrase = "", end = 0, longest = 0
  while end < text.size {
    token = tokens.first(signs, text[end..])
    phrase.add(if token.kind is :space { " " } else { text[end..end + token.size] })
    end += token.size

    plain = capitals.plain(phrase)
    if not @beginnings.has(plain) { break }
    if @borrowed.has(plain) or @names.has(unicode.nfc(phrase)) { longest = end }
  }

  longest
}

// Returns the longest word of a name that a word in lower case begins with. It may end inside a
// pair of letters, since an ending can make one with the name's last letter.
pub fn Protected.name_at_start(self, word: Str) -> Text? {
  for size in reverse 1..min(word.size, @longest_name_word) + 1 {
    if word.slice(0, size) is some(start) and @name_words.has(start) { return start }
  }

  none
}

// Returns true if a word in lower case is borrowed, or is a word of a name.
pub fn Protected.has_stem(self, stem: Str) -> Bool { @borrowed.has(stem) or @name_words.has(stem) }
