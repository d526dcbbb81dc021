// A form of a stem is that stem, with at most one known prefix and any number of endings. Forms are
// found by letters, so a stem never splits a pair.

import ./capitals { Capitals }
import ./rulebook { Rulebook }
import ./rules { Choices, Reading }
import ./syllables

// The letters of a word from one gap to another.
pub data Place { start: Size, end: Size } where start < end

pub fn Place.has_inside(self, gap: Size) -> Bool { @start < gap < @end }

// `plain` and `letters` are in lower case. `offsets` says where each gap is in `plain`.
pub data Word { plain: Text, style: Capitals, letters: List<Text>, offsets: List<Size> }

// Returns none if the word has mixed capitals.
pub fn Word.of(book: Rulebook, written: Str) -> Word? {
  claim if result is some(word) { word.letters == book.alphabet.cut(capitals.plain(written)) }

  style = try capitals.of(written)
  plain = capitals.plain(written)
  letters = book.alphabet.cut(plain)
  var offsets: List<Size> = [0]
  for at, letter in letters { offsets.push(offsets[at] + letter.size) }
  Word { plain, style, letters, offsets }
}

pub fn Word.part(self, place: Place) -> Str { @plain[@offsets[place.start]..@offsets[place.end]] }

// Returns the letters that lie even partly between two offsets.
pub fn Word.place_around(self, start: Size, end: Size) -> Place {
  Place {
    start: @offsets.partition_point(offset => offset <= start) - 1,
    end: @offsets.partition_point(offset => offset < end),
  }
}

// Returns the place of each stem that the word is a form of.
pub fn Word.stem_places(self, book: Rulebook) -> List<Place> {
  claim every place: Place { result.has(place) == @can_have_stem_at(book, place) }

  var starts: List<Size> = [0], ends = book.endings.gaps_in(@letters)
  for index, prefix in book.prefixes {
    invariant every start: Size {
      starts.has(start)
        == (start == 0
          or (start <= @letters.size
            and any done in book.prefixes[..index] { done == @letters[..start] }))
    }

    if @letters.first_items(prefix.size) == prefix { starts.push(prefix.size) }
  }

  ends.push(@letters.size)
  places_between(starts, ends)
}

fn places_between(starts: [Size], ends: [Size]) -> List<Place> {
  claim every place in result { starts.has(place.start) and ends.has(place.end) }
  claim every start in starts {
    every end in ends {
      if start < end { result.has(Place { start, end }) }
    }
  }

  var places = List<Place>()
  for start in starts {
    for end in ends {
      if start < end { places.push(Place { start, end }) }
    }
  }

  places
}

pub spec fn Word.can_have_stem_at(self, book: Rulebook, place: Place) -> Bool {
  place.end <= @letters.size
    and (place.start == 0 or any prefix in book.prefixes { prefix == @letters[..place.start] })
    and (place.end == @letters.size or book.endings.follow_gap(@letters, place.end))
}

// Leaves out the places whose endings have a letter that stands for two sounds. This converts the
// word once for each prefix, where `new_letters` would do so for each place.
pub fn Word.places_with_certain_endings(self, book: Rulebook) -> List<Place> {
  @stem_places(book).chunks_by(place => place.start).flat_map(places => {
    new = converted(book, @letters, places[0].start)
    last_doubt = new.find_last_where(choices => choices.size > 1) else return copy places
    places.filter(place => last_doubt < place.end)
  })
}

// Returns what the rules make of each letter if the stem is at this place, or none if a spelling
// for that stem wouldn't be enough to decide the word.
pub fn Word.new_letters(self, book: Rulebook, place: Place, is_protected: Bool) -> List<Choices>? {
  spec in_word = converted(book, @letters, place.start)
  claim if result is some(letters) { letters == in_word }

  // The prefix and endings leave no choice, and don't change what the rules make of the stem.
  claim (result is not none)
    == ((every at, choices in in_word { choices.size == 1 or place.start <= at < place.end })
      and (is_protected
        or in_word[place.start..place.end] == converted(book, @letters[place.start..place.end], 0)))

  new = converted(book, @letters, place.start)
  for at, choices in new {
    if choices.size > 1 and not place.start <= at < place.end { return none }
  }

  if is_protected { return new }

  bare = converted(book, @letters[place.start..place.end], 0)
  if new[place.start..place.end] == bare { new } else { none }
}

fn converted(book: Rulebook, letters: [Text], prefix_size: Size) -> List<Choices> {
  rules.apply(book.rules, Reading {
    letters,
    is_syllable_edge: syllables.edges(book.alphabet, book.onsets, letters),
    prefix: if prefix_size > 0 { letters[..prefix_size] } else { none },
  })
}
