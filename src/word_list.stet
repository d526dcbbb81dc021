// The words whose new spelling a speaker has given.

import unicode
import ./capitals { Capitals }
import ./entries { Entries, Entry }
import ./rules { Choices }

pub type WordList { entries: Entries<Choices> = Entries.new() }

pub fn WordList.new() -> WordList { WordList {} }

// Returns false, and adds nothing, if the word is already listed with another spelling.
pub fn WordList.add(edit self, word: Str, choices: Choices) -> Bool {
  if @disagrees(word, choices) { return false }

  @entries.add(word, choices)
  true
}

pub fn WordList.disagrees(self, word: Str, choices: Choices) -> Bool {
  @entries.get(word) is some(earlier) and Set.of(earlier) != Set.of(choices)
}

// Returns the spellings of the entries that cover a word, with the word's capitals.
pub fn WordList.find(self, written: Str) -> Choices? {
  word = unicode.nfc(written)
  if @entries.get(word) is some(choices) { return choices }

  style = try capitals.of(word)
  var spellings = List<Text>()
  for entry in @entries.covering(word, capitals.plain(word), style) {
    for choice in entry.spelling { spellings.push_unique(style.put_on(choice)) }
  }

  if spellings.is_empty() { none } else { spellings }
}

// Looks up part of a word, which is in lower case, as if it had these capitals.
pub fn WordList.find_part(self, part: Str, style: Capitals) -> Choices? {
  if @entries.could_cover(part) { @find(style.put_on(part)) } else { none }
}

// Returns the entries that cover a word, as they're listed.
pub fn WordList.covering(self, written: Str) -> List<Entry<Choices>> {
  word = unicode.nfc(written)
  @entries.covering(word, capitals.plain(word), capitals.of(word))
}
