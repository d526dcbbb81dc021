// A word as the rules see it: in lower case, and cut into its letters.

import ./alphabet { Alphabet }
import ./capitals { Capitals }

// The letters of a word from one gap to another.
pub data Place { start: Size, end: Size } where start < end

pub fn Place.has_inside(self, gap: Size) -> Bool { @start < gap < @end }

// `style` is the capitals that it had. `offsets` says where each gap is in `plain`.
pub type Word {
  pub readonly plain: Text,
  pub readonly style: Capitals,
  pub readonly letters: List<Text>,
  pub readonly offsets: List<Size>,
}
  claim are_offsets(@offsets, @letters)

spec fn are_offsets(offsets: [Size], letters: [Text]) -> Bool {
  offsets.size == letters.size + 1
    and offsets.is_sorted()
    and every gap, offset in offsets { offset == letters[..gap].sum(letter => letter.size) }
}

// Returns none if the word has mixed capitals.
pub fn Word.of(alphabet: Alphabet, written: Str) -> Word? {
  claim result?.style == capitals.of(written)
  claim if result is some(word) {
    word.plain == capitals.plain(written) and word.letters == alphabet.cut(word.plain)
  }

  style = try capitals.of(written)
  plain = capitals.plain(written)
  letters = alphabet.cut(plain)
  Word { offsets: offsets_of(letters), plain, style, letters }
}

fn offsets_of(letters: [Text]) -> List<Size> {
  claim are_offsets(result, letters)

  var offsets = List.filled(letters.size + 1, Size(0))
  for at, letter in letters { offsets[at + 1] = offsets[at] + letter.size }
  offsets
}

pub fn Word.part(self, place: Place) -> Str { @plain[@offsets[place.start]..@offsets[place.end]] }

// Returns the letters that lie even partly between two offsets.
pub fn Word.place_around(self, start: Size, end: Size) -> Place {
  Place {
    start: @offsets.partition_point(offset => offset <= start) - 1,
    end: @offsets.partition_point(offset => offset < end),
  }
}
