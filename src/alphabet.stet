// The letters of the old spelling. A letter may be written with several characters, as "ng" is, and
// then nothing may come between them.

pub type Sound = vowel | consonant

pub type Alphabet { pub readonly letters: Map<Text, Sound> = Map() }

pub fn Alphabet.new() -> Alphabet { Alphabet {} }

pub fn Alphabet.add(edit self, letter: Str, sound: Sound) { @letters[letter] = sound }

pub fn Alphabet.has(self, letter: Str) -> Bool { @letters.has(letter) }

// Cuts a word between its characters, except where that would split a declared letter. A part
// that isn't itself a letter is an unknown character, or letters that overlap, as "ng" and "gw" do
// in "ngw".
pub fn Alphabet.cut(self, word: Str) -> List<Text> {
  // The parts make up the word.
  claim result.flat_map(part => part.bytes) == word.bytes

  // No part ends inside a declared letter.
  claim every count in 0..result.size + 1 {
    not splits_a_letter(self, word, result[..count].sum(part => part.size))
  }

  var parts = List<Text>(), start = 0
  for at in 1..word.size + 1 {
    invariant 0 <= start < at and parts.flat_map(part => part.bytes) == word.bytes[..start]
    invariant start == parts.sum(part => part.size)

    if word.is_boundary(at) and not @has_letter_across(word, at) {
      parts.push(word[start..at])
      start = at
    }
  }

  parts
}

fn Alphabet.has_letter_across(self, word: [u8], at: Size) -> Bool {
  require at <= word.size
  claim result == splits_a_letter(self, word, at)

  for letter, _ in @letters {
    for start in max(at + 1 - letter.size, 0)..at {
      if word[start..].starts_with(letter) { return true }
    }
  }

  false
}

spec fn splits_a_letter(alphabet: Alphabet, word: [u8], at: Int) -> Bool {
  any letter, _ in alphabet.letters {
    any start in 0..word.size {
      start < at < start + letter.size <= word.size
        and word[start..start + letter.size] == letter.bytes
    }
  }
}
