// Punctuation that the old spelling also uses in letters, such as ' for a glottal stop or the colon
// of a long "a:".

import ./capitals
import ./chars

// What a sign is at the start or end of a word, where ' may just as well be a quotation mark.
pub type AtEdge = letter | punctuation | doubtful

// A declared letter, cut at its sign.
pub data Use { before: Text, sign: Char, after: Text } where is_punctuation(sign)

fn is_punctuation(c: Char) -> Bool { not chars.is_word_char(c) and not c.is_space() }

pub type Signs { uses_of: Map<Char, List<Use>> = Map(), edges: Map<Char, AtEdge> = Map() }
  claim every sign, _ in @uses_of { is_punctuation(sign) }

pub fn Signs.new() -> Signs { Signs {} }

pub fn Signs.add(edit self, use: Use) { @uses_of.get_or_insert(use.sign, []).push(use) }

pub fn Signs.has(self, c: Char) -> Bool { @uses_of.has(c) }

// Returns false if the sign already has another meaning there.
pub fn Signs.set_edge(edit self, sign: Char, meaning: AtEdge) -> Bool {
  @edges.get_or_insert(sign, meaning) == meaning
}

pub fn Signs.at_edge(self, sign: Char) -> AtEdge { @edges.get(sign) else :doubtful }

// Returns true if the sign makes a declared letter with the text around it.
pub fn Signs.makes_letter(self, before: Str, sign: Char, after: Str) -> Bool {
  known = @uses_of.get(sign) else return false

  // A capital, or an accent that's typed apart, takes under four times the bytes of its plain form.
  known.any(use => {
    capitals.plain(before.last_bytes(4 * use.before.size)).ends_with(use.before)
      and capitals.plain(after.first_bytes(4 * use.after.size)).starts_with(use.after)
  })
}
