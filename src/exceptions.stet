// An exception may have an ending or a prefix joined to it, or the likeness may be chance. If that
// matters to the spelling, only a speaker can tell.
//
// Exceptions are found by their offsets, and not by letters, since what's joined to one can make a
// pair with its first or last letter.

import unicode
import ./capitals { Capitals }
import ./chars { char_at }
import ./readings { begins_with_accent, spelling_of }
import ./rulebook { Rulebook }
import ./rules { Choices }
import ./words { Word }

// An exception that a word may hold between two offsets.
pub data Held { entry: Text, start: Size, end: Size, kind: Kind }

// What's listed has its new spelling, in lower case. A word with several is held once for each.
pub type Kind = protected | word(Text) | stem(Text)

pub fn Held.spelling(self) -> Str {
  match @kind {
    :protected => @entry
    :word(spelling) | :stem(spelling) => spelling
  }
}

// Returns the exception's spelling, with the other half of any pair that it begins or ends inside.
pub fn Held.in_whole_letters(self, word: Word) -> Text {
  place = word.place_around(@start, @end)
  word.plain[word.offsets[place.start]..@start]
    + @spelling()
    + word.plain[@end..word.offsets[place.end]]
}

// Returns an exception in the word that this draft of its new letters would spell another way, or
// put an accent on.
pub fn overruled(book: Rulebook, word: Word, draft: [Choices]) -> Text? {
  claim if result is none { are_spared(book, word, draft) }
  claim if result is some(entry) { is_exception(book, entry) }

  for held in held_in(book, word.plain, word.style) {
    place = word.place_around(held.start, held.end)
    agrees = match held.kind {
      :protected => keeps(word, draft, held.start, held.end)
      :word(_) | :stem(_) =>
        unicode.nfc(spelling_of(draft[place.start..place.end])) == held.in_whole_letters(word)
    }

    if not agrees or begins_with_accent(draft[place.end..]) { return held.entry }
  }

  none
}

pub spec fn is_exception(book: Rulebook, entry: Str) -> Bool {
  book.protected.takes_prefix(entry)
    or book.protected.takes_endings(entry, true)
    or book.word_list.find(entry) is not none
    or book.stems.has(entry)
}

// Returns each exception that a word may hold. The word is in lower case, and had these capitals.
pub fn held_in(book: Rulebook, word: Str, style: Capitals) -> List<Held> {
  claim are_exceptions(book, result)
  claim every start: Size, end: Size {
    if is_guarded(book, word, style is not :lower, start, end) { protects(result, start, end) }
  }

  var found = List<Held>()
  if style is not :lower { add_names(edit found, book, word) }

  endings = book.endings.offsets_in(word)
  for index, prefix in book.prefixes {
    invariant every done in book.prefixes[..index] {
      every from: Size, end: Size {
        if after_prefix(word, done) == from
            and is_guarded_after_prefix(book, word, style is not :lower, from, end) {
          protects(found, from, end)
        }
      }
    }

    start = after_prefix(word, prefix) else continue
    add_prefixed(edit found, book, word, start)
    if style is not :lower { add_name(edit found, book, word, start) }
    add_with_endings(edit found, book, word, start, endings, :first)
  }

  add_with_endings(edit found, book, word, 0, endings, style)
  found
}

// The rules replace no letter of a protected word that the word holds.
pub spec fn are_spared(book: Rulebook, word: Word, draft: [Choices]) -> Bool {
  every start: Size, end: Size {
    if is_guarded(book, word.plain, word.style is not :lower, start, end) {
      is_untouched(word.letters, draft, start, end)
    }
  }
}

// A protected word is guarded if it has a prefix, known endings or both. If the word has a capital,
// so is a name that begins it, or that follows a prefix or a sign.
spec fn is_guarded(book: Rulebook, word: Str, has_capital: Bool, start: Size, end: Size) -> Bool {
  (has_capital and is_first_or_after_sign(word, start) and is_name(book, word, start, end))
    or (start == 0
      and book.endings.follow_offset(word, end)
      and takes_endings(book, word, 0, end, has_capital))
    or any prefix in book.prefixes {
      after_prefix(word, prefix) == start
        and is_guarded_after_prefix(book, word, has_capital, start, end)
    }
}

spec fn is_guarded_after_prefix(
  book: Rulebook,
  word: Str,
  has_capital: Bool,
  start: Size,
  end: Size,
) -> Bool {
  is_last_part(book, word, start, end)
    or (book.endings.follow_offset(word, end) and takes_endings(book, word, start, end, true))
    or (has_capital and is_name(book, word, start, end))
}

spec fn is_first_or_after_sign(word: Str, start: Size) -> Bool {
  start == 0 or any at in 0..word.size { after_sign(word, at) == start }
}

spec fn is_name(book: Rulebook, word: Str, start: Size, end: Size) -> Bool {
  start < end and word.slice(start, end) is some(name) and book.protected.has_name_word(name)
}

spec fn is_last_part(book: Rulebook, word: Str, start: Size, end: Size) -> Bool {
  end == word.size and word.slice(start, end) is some(part) and book.protected.takes_prefix(part)
}

spec fn takes_endings(
  book: Rulebook,
  word: Str,
  start: Size,
  end: Size,
  may_be_name: Bool,
) -> Bool {
  start < end
    and word.slice(start, end) is some(part)
    and book.protected.takes_endings(part, may_be_name)
}

spec fn protects(found: [Held], start: Size, end: Size) -> Bool {
  any held in found {
    held.kind is :protected and held.start == start and end <= held.end
  }
}

spec fn are_exceptions(book: Rulebook, found: [Held]) -> Bool {
  every held in found { is_exception(book, held.entry) }
}

// Nothing is lost, and only exceptions are added.
spec fn extends(book: Rulebook, before: [Held], after: [Held]) -> Bool {
  (if are_exceptions(book, before) { are_exceptions(book, after) })
    and every start: Size, end: Size {
      if protects(before, start, end) { protects(after, start, end) }
    }
}

// Each letter that lies even partly between these offsets stays as it is.
spec fn is_untouched(letters: [Text], draft: [Choices], start: Int, end: Int) -> Bool {
  every at, letter in letters {
    offset = letters[..at].sum(earlier => earlier.size)
    if start < offset + letter.size and offset < end { at < draft.size and draft[at] == [letter] }
  }
}

// Returns where the stem begins, if the word has one after this prefix.
pub fn after_prefix(word: Str, prefix: [Text]) -> Size? {
  spec spelled = prefix.flat_map(letter => letter.bytes)
  claim (result is not none) == (spelled.is_prefix_of(word.bytes) and spelled.size < word.size)
  claim if result is some(start) { start == spelled.size }

  var end = 0
  for letter in prefix {
    if not word.bytes[end..].starts_with(letter) { return none }
    end += letter.size
  }

  if end < word.size { end } else { none }
}

fn after_sign(word: Str, at: Size) -> Size? {
  c = try char_at(word, at)
  if chars.is_word_char(c) { none } else { at + c.utf8_size() }
}

fn add_names(edit found: List<Held>, book: Rulebook, word: Str) {
  claim extends(book, old found, found)
  claim every start: Size, end: Size {
    if is_first_or_after_sign(word, start) and is_name(book, word, start, end) {
      protects(found, start, end)
    }
  }

  add_name(edit found, book, word, 0)
  for at in 0..word.size {
    invariant every from: Size, end: Size {
      if (from == 0 or any done in 0..at { after_sign(word, done) == from })
          and is_name(book, word, from, end) {
        protects(found, from, end)
      }
    }

    if after_sign(word, at) is some(start) { add_name(edit found, book, word, start) }
  }
}

fn add_name(edit found: List<Held>, book: Rulebook, word: Str, start: Size) {
  claim extends(book, old found, found)
  claim every end: Size {
    if is_name(book, word, start, end) { protects(found, start, end) }
  }

  name = book.protected.name_at_start(word[start..]) else return
  found.push(protected_at(name, start))
}

fn add_prefixed(edit found: List<Held>, book: Rulebook, word: Str, start: Size) {
  claim extends(book, old found, found)
  claim if is_last_part(book, word, start, word.size) { protects(found, start, word.size) }

  part = word[start..]
  if book.protected.takes_prefix(part) { found.push(protected_at(part, start)) }
  add_listed(edit found, book, part, start, :first)
}

fn add_with_endings(
  edit found: List<Held>,
  book: Rulebook,
  word: Str,
  start: Size,
  endings: [Size],
  as_name: Capitals,
) {
  claim extends(book, old found, found)
  claim every end in endings {
    if takes_endings(book, word, start, end, as_name is not :lower) { protects(found, start, end) }
  }

  for end in endings {
    if end <= start { continue }

    part = word[start..end]
    if book.protected.takes_endings(part, as_name is not :lower) {
      found.push(protected_at(part, start))
    }

    add_listed(edit found, book, part, start, as_name)
  }
}

fn protected_at(part: Str, start: Size) -> Held {
  Held { entry: part, start, end: start + part.size, kind: :protected }
}

// A name loses its capital after a prefix. There, and in a word in capitals, the part may be either
// the name or the common word.
fn add_listed(edit found: List<Held>, book: Rulebook, part: Str, start: Size, as_name: Capitals) {
  claim extends(book, old found, found)

  if start > 0 or as_name is :upper { add_entry(edit found, book, part, start, :lower) }
  add_entry(edit found, book, part, start, as_name)
}

fn add_entry(edit found: List<Held>, book: Rulebook, part: Str, start: Size, style: Capitals) {
  claim extends(book, old found, found)

  end = start + part.size
  if book.word_list.find_part(part, style) is some(choices) {
    for choice in choices {
      found.push(Held {
        entry: style.put_on(part),
        start,
        end,
        kind: :word(capitals.plain(choice)),
      })
    }
  }

  for stem in book.stems.covering_part(part, style) {
    found.push(Held { entry: stem.text, start, end, kind: :stem(capitals.plain(stem.spelling)) })
  }
}

// Returns true if the draft replaces no letter between these offsets.
fn keeps(word: Word, draft: [Choices], start: Size, end: Size) -> Bool {
  claim if result { is_untouched(word.letters, draft, start, end) }

  place = word.place_around(start, end)
  for at in place.start..place.end {
    if draft[at] != [word.letters[at]] { return false }
  }

  true
}
