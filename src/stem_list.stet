// The stems whose new spelling a speaker has given.

import ./capitals { Capitals }

// Both are in NFC.
pub data Stem { entry: Text, spelling: Text }

pub type StemList {
  in_capitals: Map<Text, List<Stem>> = Map(),  // "GABI" has the stems "Gabi" and "gabi"
  longest: Size = 0,
}

pub fn StemList.new() -> StemList { StemList {} }

pub fn StemList.is_empty(self) -> Bool { @in_capitals.is_empty() }

// Returns false, and adds nothing, if the stem is already listed with another spelling.
pub fn StemList.add(edit self, stem: Stem) -> Bool {
  @longest = max(@longest, stem.entry.size)
  edit alike = @in_capitals.get_or_insert(Capitals.upper.put_on(stem.entry), [])
  if alike.any(other => other.entry == stem.entry) { return alike.has(stem) }

  alike.push(stem)
  true
}

pub fn StemList.remove(edit self, entry: Str) {
  key = Capitals.upper.put_on(entry)
  var alike = @in_capitals.swap_remove(key) else return
  alike.retain(stem => stem.entry != entry)
  if not alike.is_empty() { @in_capitals[key] = alike }
}

// Looks up part of a word, which is in lower case, as if it had these capitals. As in the word
// list, an entry with just those capitals wins, one in lower case also covers a capital, and any
// entry covers a word in capitals.
pub fn StemList.find(self, part: Str, style: Capitals) -> List<Stem> {
  claim every stem in result { @has(stem.entry) }

  if capitals.is_longer_than(part, @longest) { return [] }

  alike = @in_capitals.get(Capitals.upper.put_on(part)) else return []
  written = style.put_on(part)
  exact = alike.filter(stem => stem.entry == written and capitals.of(written) == style)
  if exact.is_empty() { alike.filter(stem => style is :upper or stem.entry == part) } else { exact }
}

pub spec fn StemList.has(self, entry: Str) -> Bool {
  any _, alike in @in_capitals {
    any stem in alike { stem.entry == entry }
  }
}
