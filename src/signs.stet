// Punctuation that the old spelling also uses in letters, such as ' for a glottal stop or the colon
// of a long "a:".

import ./alphabet { Alphabet }
import ./capitals
import ./chars { char_at }

// What a sign is at the start or end of a word, where ' may just as well be a quotation mark.
pub type AtEdge = letter | punctuation | doubtful

// A word processor turns the first of these into the others. So at a word's edge, one that's in no
// letter may be a stand-in for one that is.
pub const apostrophes = "'’‘"

// A word, cut at a sign.
pub data Cut { before: Str, sign: Char, after: Str }

// A declared letter, cut at its sign.
pub data Use { before: Text, sign: Char, after: Text } where is_punctuation(sign)

fn is_punctuation(c: Char) -> Bool { not chars.is_word_char(c) and not c.is_space() }

pub type Signs {
  uses_of: Map<Char, List<Use>> = Map(),
  edges: Map<Char, AtEdge> = Map(),
  stand_ins: List<Char> = [],
}
  claim every sign, _ in @uses_of { is_punctuation(sign) }
  claim every sign in @stand_ins { @is_doubtful(sign) }

pub fn Signs.new() -> Signs { Signs {} }

pub fn Signs.add(edit self, use: Use) {
  claim @knows(use.before, use.sign, use.after)
  claim every letter: Text {
    if (old self).knows_letter(letter) { @knows_letter(letter) }
  }

  @uses_of.get_or_insert(use.sign, []).push(use)
}

pub spec fn Signs.knows(self, before: Str, sign: Char, after: Str) -> Bool {
  @uses_of.get(sign) is some(known)
    and any use in known { use.before == before and use.after == after }
}

// Any sign in this letter has been added.
pub spec fn Signs.knows_letter(self, letter: Str) -> Bool {
  every place in 0..letter.size {
    if char_at(letter, place) is some(c) and not chars.is_word_char(c) {
      @knows(letter[..place], c, letter[place + c.utf8_size()..])
    }
  }
}

pub spec fn Signs.knows_alphabet(self, alphabet: Alphabet) -> Bool {
  every letter, _ in alphabet.letters { @knows_letter(letter) }
}

pub fn Signs.has(self, c: Char) -> Bool { @uses_of.has(c) }

// Returns false if the sign already has another meaning there.
pub fn Signs.set_edge(edit self, sign: Char, meaning: AtEdge) -> Bool {
  require @stand_ins.is_empty()  // They're chosen by the edges, so they're added later.

  @edges.get_or_insert(sign, meaning) == meaning
}

pub fn Signs.at_edge(self, sign: Char) -> AtEdge { @edges.get(sign) else :doubtful }

fn Signs.is_doubtful(self, c: Char) -> Bool { @has(c) and @at_edge(c) is :doubtful }

// Makes each stand-in a doubtful sign, in the letters of the apostrophes that it may stand for. All
// the letters and edges have to be known by now.
pub fn Signs.add_stand_ins(edit self) {
  claim every letter: Text {
    if (old self).knows_letter(letter) { @knows_letter(letter) }
  }

  uses = @edge_apostrophes().flat_map(sign => @uses_of[sign])
  if uses.is_empty() { return }

  stand_ins = apostrophes.char_list().filter(c => not @has(c) and @at_edge(c) is :doubtful)
  for sign in stand_ins {
    for use in uses { @add(Use { ..use, sign }) }
    @stand_ins.push(sign)
  }
}

// The declared apostrophes that may be in a letter at a word's edge.
fn Signs.edge_apostrophes(self) -> List<Char> {
  apostrophes.chars.filter(
    c => @has(c) and not @stand_ins.has(c) and @at_edge(c) is not :punctuation
  )
}

pub fn Signs.could_be_stand_in(self, c: Char) -> Bool {
  apostrophes.chars.has(c) and apostrophes.chars.any(other => @has(other))
}

// Cuts a word at its first sign, if that's doubtful, and at its last, if any at its end is.
pub fn Signs.doubtful_edges(self, word: Str) -> List<Cut> {
  from word
  claim every edge in result {
    cut_at(word, edge.before.size) == edge and (edge.before == "" or edge.after == "")
  }

  // A stand-in's edge is always doubtful.
  claim if @stand_in_at_edge(word) is some(stand_in) {
    any edge in result { edge.is_outermost_beside(stand_in) }
  }

  var edges = List<Cut>()
  if cut_at(word, 0) is some(first) and @is_doubtful(first.sign) { edges.push(first) }

  last = last_signs(word)
  if last.any(cut => @is_doubtful(cut.sign)) { edges.push(last[0]) }
  edges
}

// The cut is at this other one, or at the last of the signs that follow it.
pub spec fn Cut.is_outermost_beside(self, other: Cut) -> Bool {
  if other.before == "" { self == other } else { @after == "" }
}

// Cuts a word at the first stand-in that's at one of its edges.
pub fn Signs.stand_in_at_edge(self, word: Str) -> Cut? {
  from word

  if cut_at(word, 0) is some(first) and @stand_ins.has(first.sign) { return first }
  last_signs(word).last_where(cut => @stand_ins.has(cut.sign))
}

// Cuts a word at each sign that follows its last letter, from the outermost in.
fn last_signs(word: Str) -> List<Cut> {
  from word
  claim every cut in result { cut_at(word, cut.before.size) == cut }
  claim if result.first() is some(outermost) { outermost.after == "" }

  var cuts = List<Cut>()
  for at in reverse 0..word.size {
    invariant match cuts.first() {
      some(outermost) => outermost.after == ""
      none => every inside in at..word.size { not word.is_boundary(inside) }
    }

    cut = cut_at(word, at) else continue
    if chars.is_word_char(cut.sign) { break }
    cuts.push(cut)
  }

  cuts
}

fn cut_at(word: Str, at: Size) -> Cut? {
  from word

  sign = try char_at(word, at)
  Cut { before: word[..at], sign, after: word[at + sign.utf8_size()..] }
}

// Returns the declared apostrophes that would make a letter in a stand-in's place.
pub fn Signs.meant_by(self, cut: Cut) -> List<Char> {
  @edge_apostrophes().filter(sign => @makes_letter(cut.before, sign, cut.after))
}

// Puts a stand-in back in a spelling, if that still has the apostrophe that took its place.
pub fn Cut.put_back(self, meant: Char, spelling: Str) -> Text {
  if @before == "" {
    if spelling.strip_prefix("{meant}") is some(rest) { return "{@sign}{rest}" }
  } else if spelling.strip_suffix("{meant}{@after}") is some(rest) {
    return "{rest}{@sign}{@after}"
  }

  spelling
}

// Returns true if the sign makes a declared letter with the text around it.
pub fn Signs.makes_letter(self, before: Str, sign: Char, after: Str) -> Bool {
  claim result == @has_use_between(before, sign, after)

  known = @uses_of.get(sign) else return false

  // A capital, or an accent that's typed apart, takes under four times the bytes of its plain form.
  known.any(use => {
    capitals.plain(before.last_bytes(4 * use.before.size)).ends_with(use.before)
      and capitals.plain(after.first_bytes(4 * use.after.size)).starts_with(use.after)
  })
}

pub spec fn Signs.has_use_between(self, before: Str, sign: Char, after: Str) -> Bool {
  @uses_of.get(sign) is some(known) and any use in known {
    ends_with_letters(before, use.before) and starts_with_letters(after, use.after)
  }
}

// These two compare in lower case, however an accent was typed.
spec fn ends_with_letters(text: Str, letters: Str) -> Bool {
  capitals.plain(text.last_bytes(4 * letters.size)).ends_with(letters)
}

spec fn starts_with_letters(text: Str, letters: Str) -> Bool {
  capitals.plain(text.first_bytes(4 * letters.size)).starts_with(letters)
}

// The text has a sign at `at`, and spells a declared letter with it.
pub spec fn is_in_letter(alphabet: Alphabet, text: Str, at: Size) -> Bool {
  opaque

  sign = char_at(text, at) else return false
  before = text.slice(0, at) else return false
  after = text.slice(at + sign.utf8_size(), text.size) else return false
  not chars.is_word_char(sign) and any letter, _ in alphabet.letters {
    any place in 0..letter.size {
      char_at(letter, place) == sign
        and letter.slice(0, place) is some(start)
        and letter.slice(place + sign.utf8_size(), letter.size) is some(rest)
        and ends_with_letters(before, start)
        and starts_with_letters(after, rest)
        and (rest == "" or chars.is_word_char_at(text, at + sign.utf8_size()))
    }
  }
}

pub proof fn finds_each_letter(signs: Signs, alphabet: Alphabet, text: Str, at: Size) {
  require signs.knows_alphabet(alphabet), is_in_letter(alphabet, text, at)
  claim if char_at(text, at) is some(sign) {
    next = at + sign.utf8_size()
    signs.has_use_between(text[..at], sign, text[next..])
      and (chars.is_word_char_at(text, next) or signs.has_use_between(text[..at], sign, ""))
  }
}
