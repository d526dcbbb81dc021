// A form of a stem is that stem, with at most one known prefix and any number of endings. Forms are
// found by letters, so a stem never splits a pair.

import ./rulebook { Rulebook }
import ./rules { Choices, Reading }
import ./syllables
import ./words { Place, Word }

// Returns the place of each stem that the word is a form of.
pub fn stem_places(book: Rulebook, word: Word) -> List<Place> {
  claim every place: Place { result.has(place) == can_have_stem_at(book, word, place) }

  var starts: List<Size> = [0], ends = book.endings.gaps_in(word.letters)
  for index, prefix in book.prefixes {
    invariant every start: Size {
      starts.has(start)
        == (start == 0
          or (start <= word.letters.size
            and any done in book.prefixes[..index] { done == word.letters[..start] }))
    }

    if word.letters.first_items(prefix.size) == prefix { starts.push(prefix.size) }
  }

  ends.push(word.letters.size)
  places_between(starts, ends)
}

fn places_between(starts: [Size], ends: [Size]) -> List<Place> {
  claim every place in result { starts.has(place.start) and ends.has(place.end) }
  claim every start in starts {
    every end in ends {
      if start < end { result.has(Place { start, end }) }
    }
  }

  var places = List<Place>()
  for start in starts {
    for end in ends {
      if start < end { places.push(Place { start, end }) }
    }
  }

  places
}

pub spec fn can_have_stem_at(book: Rulebook, word: Word, place: Place) -> Bool {
  place.end <= word.letters.size
    and (place.start == 0 or any prefix in book.prefixes { prefix == word.letters[..place.start] })
    and (place.end == word.letters.size or book.endings.follow_gap(word.letters, place.end))
}

// Leaves out the places whose endings have a letter that stands for two sounds. This converts the
// word once for each prefix, where `new_letters` would do so for each place.
pub fn places_with_certain_endings(book: Rulebook, word: Word) -> List<Place> {
  stem_places(book, word).chunks_by(place => place.start).flat_map(places => {
    new = converted(book, word.letters, places[0].start)
    last_doubt = new.find_last_where(choices => choices.size > 1) else return copy places
    places.filter(place => last_doubt < place.end)
  })
}

// Returns what the rules make of each letter if the stem is at this place, or none if a spelling
// for that stem wouldn't be enough to decide the word.
pub fn new_letters(book: Rulebook, word: Word, place: Place, is_protected: Bool) -> List<Choices>? {
  spec in_word = converted(book, word.letters, place.start)
  claim if result is some(letters) { letters == in_word }

  // The prefix and endings leave no choice, and don't change what the rules make of the stem.
  claim (result is not none)
    == ((every at, choices in in_word { choices.size == 1 or place.start <= at < place.end })
      and (is_protected
        or in_word[place.start..place.end]
          == converted(book, word.letters[place.start..place.end], 0)))

  new = converted(book, word.letters, place.start)
  for at, choices in new {
    if choices.size > 1 and not place.start <= at < place.end { return none }
  }

  if is_protected { return new }

  bare = converted(book, word.letters[place.start..place.end], 0)
  if new[place.start..place.end] == bare { new } else { none }
}

fn converted(book: Rulebook, letters: [Text], prefix_size: Size) -> List<Choices> {
  rules.apply(book.rules, Reading {
    letters,
    is_syllable_edge: syllables.edges(book.alphabet, book.onsets, letters),
    prefix: if prefix_size > 0 { letters[..prefix_size] } else { none },
  })
}
