// Finds the edges of a word's syllables.

import ./alphabet { Alphabet }

// Consonants that may begin a syllable together, such as p and r.
pub type Onset = List<Text>

// Says for each gap, from before the first letter to after the last, whether a syllable begins or
// ends there. Each vowel has its own syllable. Of the consonants between two vowels, the second
// vowel takes the longest onset, or else just the last one.
pub fn edges(alphabet: Alphabet, onsets: [Onset], letters: [Text]) -> List<Bool> {
  var is_edge = List.filled(letters.size + 1, false), after_vowel: Size? = none
  is_edge[0] = true
  is_edge[letters.size] = true
  for at, letter in letters {
    if alphabet.letters.get(letter) is not some(:vowel) { continue }

    if after_vowel is some(start) { is_edge[at - onset_size(onsets, letters[start..at])] = true }
    after_vowel = at + 1
  }

  is_edge
}

fn onset_size(onsets: [Onset], consonants: [Text]) -> Size {
  var longest = min(consonants.size, 1)
  for onset in onsets {
    if consonants.last_items(onset.size) == onset { longest = max(longest, onset.size) }
  }

  longest
}
