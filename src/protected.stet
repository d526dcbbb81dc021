// The names and borrowed words that keep their spelling. Each may be several words.

import unicode
import ./capitals { Capitals }
import ./endings { Endings }
import ./signs { Signs }
import ./tokens

// Phrases are kept in NFC, with one space between their words.
pub type Protected {
  names: Set<Text> = Set(),           // with each way of writing their capitals
  plain_names: Set<Text> = Set(),     // in lower case
  borrowed: Set<Text> = Set(),        // in lower case
  beginnings: Set<List<u8>> = Set(),  // all that those begin with, so a search can stop early
  name_words: Set<Text> = Set(),      // each word of each name, apart from initials, in lower case
  longest_name_word: Size = 0,
  longest_entry: Size = 0,
  first_words: Set<Text> = Set(),  // the word of each phrase that takes a prefix, in lower case
}
  claim every name in @names { has_beginnings(@beginnings, name) }
  claim every phrase in @borrowed { has_beginnings(@beginnings, phrase) }
  claim every word in @name_words { word.size <= @longest_name_word }

spec fn has_beginnings(beginnings: Set<List<u8>>, phrase: [u8]) -> Bool {
  every size in 0..phrase.size + 1 { beginnings.has(phrase[..size]) }
}

pub fn Protected.new() -> Protected { Protected {} }

// A name isn't protected in lower case, where it may be a common word.
pub fn Protected.add_name(edit self, signs: Signs, name: Str) {
  claim every style in Capitals.all { @names.has(style.put_on(name)) }
  claim @names.has_all(old @names) and @borrowed == old @borrowed

  for style in Capitals.all {
    written = style.put_on(name)
    add_beginnings(edit @beginnings, written)
    @names.add(written)
  }

  add_beginnings(edit @beginnings, capitals.plain(name))
  @plain_names.add(capitals.plain(name))
  @longest_entry = max(@longest_entry, capitals.plain(name).size)

  // A name is cut into words as a story is, so a hyphen or a full stop ends one.
  var at = 0
  while at < name.size {
    token = tokens.first(signs, name[at..])
    plain = capitals.plain(name[at..at + token.size])
    if at == 0 { @first_words.add(plain) }
    at += token.size
    if token.kind is not :word or plain.char_count() == 1 { continue }

    @name_words.add(plain)
    @longest_name_word = max(@longest_name_word, plain.size)
  }
}

pub fn Protected.add_borrowed(edit self, signs: Signs, phrase: Str) {
  claim @borrowed.has(capitals.plain(phrase))
  claim @borrowed.has_all(old @borrowed) and @names == old @names

  plain = capitals.plain(phrase)
  add_beginnings(edit @beginnings, plain)
  @borrowed.add(plain)
  @longest_entry = max(@longest_entry, plain.size)
  if plain != "" { @first_words.add(plain[..tokens.first(signs, plain).size]) }
}

fn add_beginnings(edit beginnings: Set<List<u8>>, phrase: [u8]) {
  claim has_beginnings(beginnings, phrase) and beginnings.has_all(old beginnings)

  for size in 0..phrase.size + 1 { beginnings.add(phrase[..size]) }
}

// How far into a text the longest phrase reaches, or 0. It's `whole` if it ends where a token does.
// A name may have any ending, and a borrowed phrase of several words may have known ones.
pub data Reach { whole: Size, with_ending: Size }

// Finds the phrases that `text` has after this prefix, which may be empty. Any spaces or line
// breaks may separate their words.
pub fn Protected.reach(self, signs: Signs, endings: Endings, text: Str, prefix: Str) -> Reach {
  // Stopping early never misses a phrase.
  claim if prefix == "" { result.whole == @phrase_size(signs, text) }

  names = if prefix == "" { @names } else { @plain_names }
  var written = "", plain = "", end = 0, checked = 0, whole = 0, with_ending = 0
  while part_at(signs, text, end) is some(part) {
    invariant whole <= end
    invariant if prefix == "" {
      @longest_phrase(signs, text, 0, [], [])
        == max(whole, @longest_phrase(signs, text, end, written, plain))
    }

    start = end
    written.add(part.written)
    plain.add(part.plain)
    end = part.end
    if prefix != "" and prefix.starts_with(plain) { continue }

    // After a prefix, a name may have lost its capitals.
    as_borrowed = plain.strip_prefix(prefix) else break
    as_name = if prefix == "" { written[..] } else { as_borrowed }

    // The word with a name's ending is left out if it's guarded by itself, since the rules may
    // still convert the ending.
    if @begins_with_one_of(names, as_name, checked) {
      with_ending = max(with_ending, if @is_guarded_alone(part) { start } else { end })
    }

    checked = as_name.size

    prove every name in @names {
      if written.bytes.is_prefix_of(name.bytes) { @beginnings.has(written.bytes) }
    }

    prove every phrase in @borrowed {
      if plain.bytes.is_prefix_of(phrase.bytes) { @beginnings.has(plain.bytes) }
    }

    if not @beginnings.has(as_name.bytes) and not @beginnings.has(as_borrowed.bytes) { break }
    if names.has(as_name) or @borrowed.has(as_borrowed) { whole = end }
    if @rest_with_endings(signs, endings, as_borrowed, text[end..]) is some(size) {
      with_ending = max(with_ending, end + size)
    }
  }

  Reach { whole, with_ending }
}

// Returns the size of the longest whole phrase that `text` begins with, or 0.
pub fn Protected.size_at(self, signs: Signs, text: Str) -> Size {
  claim result == @phrase_size(signs, text)

  @reach(signs, Endings.new(), text, "").whole
}

// Returns true if `typed` is one of the names and then more. The name has to be longer than the
// bytes that were already `checked`.
fn Protected.begins_with_one_of(self, names: Set<Text>, typed: Str, checked: Size) -> Bool {
  for size in checked + 1..typed.size {
    if not @beginnings.has(typed.bytes[..size]) { return false }
    if typed.slice(0, size) is some(start) and names.has(start) { return true }
  }

  false
}

fn Protected.is_guarded_alone(self, part: Part) -> Bool {
  part.written != part.plain and @name_at_start(part.plain) is not none
}

// Returns the size of the word that `rest` begins with, if that completes a borrowed phrase and
// then has known endings.
fn Protected.rest_with_endings(
  self,
  signs: Signs,
  endings: Endings,
  begun: Str,
  rest: Str,
) -> Size? {
  if endings.is_empty() or rest == "" or not @beginnings.has(begun.bytes) { return none }

  // A doubtful sign after the word may belong to an ending.
  next = tokens.first(signs, rest)
  for size in reverse next.end..next.size + 1 {
    word = rest.slice(0, size) else continue
    if @completes(endings, begun, capitals.plain(word)) { return size }
  }

  none
}

// Returns true if the word is the rest of a borrowed phrase, and then endings.
fn Protected.completes(self, endings: Endings, begun: Str, word: Str) -> Bool {
  endings.offsets_in(word).any(at => 0 < at <= @longest_entry and @borrowed.has(begun + word[..at]))
}

// A token, in the forms in which it's compared with names and with borrowed words.
data Part { end: Size, written: Text, plain: Text }

fn part_at(signs: Signs, text: Str, at: Size) -> Part? {
  claim (result is none) == (at == text.size or not text.is_boundary(at))
  claim if result is some(part) { at < part.end <= text.size and text.is_boundary(part.end) }

  if at == text.size or not text.is_boundary(at) { return none }

  token = tokens.first_without_doubtful_signs(signs, text[at..])
  typed = if token.kind is :space { " " } else { text[at..at + token.size] }
  Part { end: at + token.size, written: unicode.nfc(typed), plain: capitals.plain(typed) }
}

pub spec fn Protected.phrase_size(self, signs: Signs, text: Str) -> Int {
  claim 0 <= result <= text.size

  @longest_phrase(signs, text, 0, [], [])
}

// Where the longest listed phrase ends, of those that go on past `at`, or 0. This tries every token
// to the end of the text. `written` and `plain` are the two forms of what lies before `at`.
spec fn Protected.longest_phrase(
  self,
  signs: Signs,
  text: Str,
  at: Size,
  written: [u8],
  plain: [u8],
) -> Int {
  decreases text.size - at
  claim result == 0 or at < result <= text.size
  claim if result > 0 {
    (any name in @names { written.is_prefix_of(name.bytes) })
      or any phrase in @borrowed { plain.is_prefix_of(phrase.bytes) }
  }

  part = part_at(signs, text, at) else return 0
  (as_name, as_borrowed) = (written + part.written.bytes, plain + part.plain.bytes)
  longer = @longest_phrase(signs, text, part.end, as_name, as_borrowed)
  if longer > 0 { return longer }

  is_listed = (any name in @names { name.bytes == as_name })
    or any phrase in @borrowed { phrase.bytes == as_borrowed }
  if is_listed { part.end } else { 0 }
}

// Returns the longest word of a name that a word in lower case begins with. It may end inside a
// pair of letters, since an ending can make one with the name's last letter.
pub fn Protected.name_at_start(self, word: Str) -> Text? {
  claim if result is some(name) { @takes_prefix(name) }
  claim every name in @name_words {
    if name != "" and word.starts_with(name) {
      result is some(longest) and longest.starts_with(name)
    }
  }

  for size in reverse 1..min(word.size, @longest_name_word) + 1 {
    if word.slice(0, size) is some(start) and @name_words.has(start) { return start }
  }

  none
}

// Returns true if a word in lower case is still protected after a prefix: it's borrowed, begins a
// phrase or is in a name.
pub fn Protected.takes_prefix(self, word: Str) -> Bool {
  @borrowed.has(word) or @first_words.has(word) or @name_words.has(word)
}

// Returns true if a word in lower case is still protected when it has endings. It `may_be_name` if
// it had a capital, or may have lost one after a prefix.
pub fn Protected.takes_endings(self, word: Str, may_be_name: Bool) -> Bool {
  if word.size > max(@longest_entry, @longest_name_word) { return false }
  if may_be_name and (@name_words.has(word) or @plain_names.has(word)) { return true }
  @borrowed.has(word) or @names.has(word)
}

pub spec fn Protected.has_name_word(self, word: Str) -> Bool { @name_words.has(word) }
