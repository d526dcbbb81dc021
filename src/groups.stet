// Groups marked words under the stems that could settle them.

import ./capitals { Capitals }
import ./forms
import ./namesakes
import ./respell
import ./rulebook { Rulebook }
import ./stems
import ./words { Place, Word }

// `words` has the index of each word that the stem could settle.
pub data Group { stem: Text, words: Set<Size> }

// A long word has very many candidates, so one is tried on its forms only once it might be picked.
type Candidate { group: Group, untried: List<(Size, Place)> = [] }

// Each word picks the stem that could settle it and the most others. Returns the picked stems that
// could settle two or more.
pub fn by_stem(take book: Rulebook, words: [Text]) -> List<Group> {
  var candidates = List<Candidate>(), ids = Map<Text, Size>(), ids_by_word = List<List<Size>>()
  for index, word in words {
    ids_by_word.push([])
    for (stem, place) in possible_stems(book, word) {
      id = ids.get_or_insert(stem, candidates.size)
      if id == candidates.size {
        candidates.push(Candidate { group: Group { stem, words: Set() } })
      }

      candidates[id].untried.push((index, place))
      ids_by_word[index].push(id)
    }
  }

  var picked = Set<Size>()
  for index, own in ids_by_word {
    // The lowest rank wins, and any stem that could settle two words beats the first `best`.
    best_possible = List.filled_by(own.size, at => (-candidates[own[at]].max_count(), at))
    var best = (-2, own.size)
    for (count, at) in best_possible.sorted() {
      if (count, at) > best { break }

      edit candidate = candidates[own[at]]
      candidate.try_forms(edit book, words)
      rank = (-candidate.group.words.size, at)
      if candidate.group.words.has(index) and rank < best { best = rank }
    }

    if own.get(best.1) is some(id) { picked.add(id) }
  }

  picked.map(id => candidates[id].group)
}

fn Candidate.max_count(self) -> Int { @group.words.size + @untried.size }

fn Candidate.try_forms(edit self, edit book: Rulebook, words: [Text]) {
  while @untried.pop() is some((index, place)) {
    if could_settle(edit book, @group.stem, words[index], place) { @group.words.add(index) }
  }
}

// Returns the stems that might settle a word, in the order that breaks ties. A form of a listed
// stem has none.
fn possible_stems(book: Rulebook, written: Str) -> List<(Text, Place)> {
  word = Word.of(book.alphabet, written) else return []
  if stems.decide(book, written) is not :no_form { return [] }

  edges = book.signs.doubtful_edges(written)
  needs_capital = namesakes.name_to_ask_apart(book, written) is not none
  var found = List<(Text, Place)>()
  for place in forms.places_with_certain_endings(book, word) {
    // Only a `word` line can say that a doubtful sign is a letter.
    if place.start == 0 and edges.any(edge => edge.before == "") { continue }
    if place.end == word.letters.size and edges.any(edge => edge.after == "") { continue }

    part = word.part(place)
    if place.start == 0 and word.style is :upper {
      found.push((Capitals.upper.put_on(part), place))
    }

    if place.start == 0 and word.style is not :lower {
      found.push((Capitals.first.put_on(part), place))
    }

    if not needs_capital { found.push((part, place)) }
  }

  found.dedup()
  found.sort_by_int(((_, place)) => place.start)
  found.sort_by_int(((stem, _)) => -stem.char_count())
  found
}

// This converts the word with an answer listed, so that `ask` can't disagree with `convert`.
fn could_settle(edit book: Rulebook, stem: Str, written: Str, place: Place) -> Bool {
  word = Word.of(book.alphabet, written) else panic("a word with mixed capitals has no candidates")
  spelling = stems.safest_answer(book, word, stem, place) else return false
  book.supposing_stem(stem, spelling, answered => respell.word(answered, written) is :spelled(_))
}
