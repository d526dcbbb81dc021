// The `word` lines or the `stem` lines, and which capitals each of them covers.

import ./capitals { Capitals }

// The old text of a line, in NFC, and what it gives for that.
pub data Entry<T> { text: Text, spelling: T }

// Such an entry is for a name, and not for the common word.
pub fn Entry.has_capital(self) -> Bool { @text != capitals.plain(@text) }

pub type Entries<T> {
  as_listed: Map<Text, T> = Map(),
  in_capitals: Map<Text, List<Text>> = Map(),  // "GABI" has "Gabi" and "gabi"
  longest: Size = 0,
}

pub fn Entries.new() -> Entries<T> { Entries {} }

pub fn Entries.is_empty(self) -> Bool { @as_listed.is_empty() }

pub fn Entries.has(self, text: Str) -> Bool { @as_listed.has(text) }

// Looks up the entry with just this text.
pub fn Entries.get(self, text: Str) -> read T? { @as_listed.get(text) }

// Does nothing if there's already an entry with this text.
pub fn Entries.add(edit self, text: Str, take spelling: T) {
  if @has(text) { return }

  @as_listed[text] = spelling
  @in_capitals.get_or_insert(Capitals.upper.put_on(text), []).push(text)
  @longest = max(@longest, text.size)
}

pub fn Entries.remove(edit self, text: Str) {
  _ = @as_listed.swap_remove(text)
  key = Capitals.upper.put_on(text)
  var alike = @in_capitals.swap_remove(key) else return
  alike.retain(other => other != text)
  if not alike.is_empty() { @in_capitals[key] = alike }
}

// Returns false if part of a word is too long for any entry, whatever capitals it's given.
pub fn Entries.could_cover(self, part: Str) -> Bool { not capitals.is_longer_than(part, @longest) }

// An entry that's just as the text is written wins. Otherwise one in lower case covers it with a
// capital, and any entry covers it in capitals. `plain` is the text in lower case, and `style` is
// the capitals of the whole word that it's in.
pub fn Entries.covering<T: Copy>(
  self,
  written: Str,
  plain: Str,
  style: Capitals?,
) -> List<Entry<T>> {
  claim every entry in result { @has(entry.text) }

  if style is some(:upper) {
    alike = @in_capitals.get(written) else return []

    // In a word in capitals, one letter by itself only looks like an entry with a capital.
    is_exact = alike.has(written) and capitals.of(written) is some(:upper)
    return if is_exact { @entries_of([written]) } else { @entries_of(alike) }
  }

  if @has(written) { return @entries_of([written]) }
  if style is some(:first) { @entries_of([plain]) } else { [] }
}

// The same for part of a word, which is in lower case.
pub fn Entries.covering_part<T: Copy>(self, part: Str, style: Capitals) -> List<Entry<T>> {
  claim every entry in result { @has(entry.text) }

  if @could_cover(part) { @covering(style.put_on(part), part, style) } else { [] }
}

fn Entries.entries_of<T: Copy>(self, texts: [Text]) -> List<Entry<T>> {
  texts.filter_map(text => Entry { text, spelling: try @as_listed.get(text) })
}
