// The words whose new spelling a speaker has given.

import unicode
import ./capitals { Capitals }
import ./rules { Choices }

// The words are kept in NFC.
pub type WordList {
  as_listed: Map<Text, Choices> = Map(),

  // In capitals, as in a heading, the entries for "Gabi" and "gabi" are for the same word.
  in_capitals: Map<Text, Choices> = Map(),
  names_in_capitals: Set<Text> = Set(),  // just those of the entries that have a capital
  longest: Size = 0,
}

pub fn WordList.new() -> WordList { WordList {} }

// Returns false, and adds nothing, if the word is already listed with another spelling.
pub fn WordList.add(edit self, word: Str, choices: Choices) -> Bool {
  if @as_listed.has(word) { return not @disagrees(word, choices) }

  @as_listed[word] = choices
  @longest = max(@longest, word.size)
  raised = with_capitals(choices, :upper)
  edit merged = @in_capitals.get_or_insert(Capitals.upper.put_on(word), raised)
  merged = distinct(merged + raised)
  if word != capitals.plain(word) { @names_in_capitals.add(Capitals.upper.put_on(word)) }
  true
}

pub fn WordList.disagrees(self, word: Str, choices: Choices) -> Bool {
  @as_listed.get(word) is some(earlier) and Set.of(earlier) != Set.of(choices)
}

// An entry in lower case also covers the word with a capital, and any entry covers it in capitals.
pub fn WordList.find(self, written: Str) -> Choices? {
  word = unicode.nfc(written)
  if @as_listed.get(word) is some(choices) { return choices }

  match capitals.of(word) {
    some(:first) => with_capitals(try @as_listed.get(capitals.plain(word)), :first)
    some(:upper) => @in_capitals.get(word)
    some(:lower) | none => none
  }
}

// Returns true if a word that has a capital is covered by an entry that has one too.
pub fn WordList.has_with_capital(self, written: Str) -> Bool {
  word = unicode.nfc(written)
  @as_listed.has(word) or @names_in_capitals.has(word)
}

// Looks up part of a word, which is in lower case, as if it had these capitals.
pub fn WordList.find_part(self, part: Str, style: Capitals) -> Choices? {
  if capitals.is_longer_than(part, @longest) { none } else { @find(style.put_on(part)) }
}

fn with_capitals(choices: Choices, style: Capitals) -> Choices {
  distinct(choices.map(choice => style.put_on(choice)))
}

fn distinct(spellings: [Text]) -> List<Text> { Set.of(spellings).keys() }
