// Converts a story word by word, and leaves all else as it is.

import ./breaks
import ./chars
import ./passages { Marks }
import ./phrases { Phrases }
import ./respell { Outcome }
import ./rulebook { Rulebook }
import ./speaker_marks
import ./tokens

// `start` is the piece's offset in the story, which only the claims need.
pub data Piece { text: Str, fate: Fate, is_passage: Bool = false, start: ProofOnly<Int> }
pub type Fate = kept | word(Outcome)

// The story is our own output. `at` is the offset of its first marked word.
pub data AlreadyMarked { at: Size }

// Cuts a story into pieces, and decides what becomes of each.
pub fn read(book: Rulebook, story: Str) -> List<Piece> {
  from story

  // A story with a marked word is refused. Otherwise, only a passage's marks can get one refused.
  claim if speaker_marks.holds_one(book.signs, story) {
    fails
  } else if book.passages.is_empty() {
    succeeds
  }

  // A break can only get words marked. All else is as `read_as_typed` claims.
  claim if succeeds {
    read_as_typed(book, book.passages, story) returns typed
      and identical(result, breaks.mark(book, typed))
      and breaks.only_marks_words(typed, result)
  }

  if speaker_marks.find(book.signs, story) is some(at) { fail AlreadyMarked { at } }

  breaks.mark(book, read_as_typed(book, book.passages, story))
}

// Reads a text in which a line's end always ends a word. `all_marks` set off its passages.
pub fn read_as_typed(book: Rulebook, all_marks: [Marks], story: Str) -> List<Piece> {
  from story
  proved require every marks in all_marks { book.passages.has(marks) }

  claim if all_marks.is_empty() { succeeds }

  // The pieces make up the story.
  claim if succeeds { result.flat_map(piece => piece.text.bytes) == story.bytes }
  claim if succeeds {
    every index, piece in result {
      piece.start == result[..index].sum(earlier => earlier.text.size) and lies_in(story, piece)
    }
  }

  // A piece that begins with an opening mark is the whole passage, and is kept.
  claim if succeeds {
    every piece in result {
      if opens_passage(all_marks, story, piece) {
        piece.fate is :kept and passages.is_passage(all_marks, story, piece.start, piece.end())
      }
    }
  }

  claim if succeeds {
    every piece in result { piece.is_passage == opens_passage(all_marks, story, piece) }
  }

  // No mark is overlooked: outside the passages, there is none.
  claim if succeeds {
    every piece in result {
      opens_passage(all_marks, story, piece) or holds_no_mark(all_marks, story, piece)
    }
  }

  // Numbers, spaces and punctuation are never taken for a word, or for part of one.
  claim if succeeds {
    every piece in result {
      if piece.fate is :word(_) { is_one_word(book, story, piece) }
    }
  }

  // The story is never cut inside a declared letter, such as ng' or a:.
  claim if succeeds {
    every piece in result {
      opens_passage(all_marks, story, piece)
        or not tokens.cuts_a_letter(
          book.alphabet,
          book.signs,
          rest_from(story, piece),
          piece.text.size,
        )
    }
  }

  // No word of a name or a borrowed phrase is respelled or marked.
  claim if succeeds {
    every first in result {
      every piece in result {
        if protects(book, all_marks, story, first, piece) {
          piece.fate is :kept
            or (first.start == piece.start and is_listed_with_sign(book, story, piece))
        }
      }
    }
  }

  // No other word is left in the old spelling without being decided or marked.
  claim if succeeds {
    every piece in result {
      if piece.fate is :kept and holds_letter(story, piece) {
        opens_passage(all_marks, story, piece)
          or any first in result { protects(book, all_marks, story, first, piece) }
      }
    }
  }

  // No word is respelled in a phrase that was found with a prefix or an ending.
  claim if succeeds {
    every first in result {
      every piece in result {
        if may_protect(book, all_marks, story, first, piece)
            and piece.fate is :word(:spelled(spelling)) {
          spelling == piece.text
        }
      }
    }
  }

  // Such a word is marked if it would change. Any other is decided by itself, as it was typed.
  claim if succeeds {
    every piece in result {
      if piece.fate is :word(outcome) {
        outcome == respell.word(book, piece.text)
          or (outcome is :doubtful(:in_phrase)
            and respell.word(book, piece.text) is :spelled(spelling)
            and spelling != piece.text
            and any first in result { may_protect(book, all_marks, story, first, piece) })
      }
    }
  }

  var pieces = List<Piece>(), at = 0, protected_end = 0, affixed_end = 0
  while at < story.size {
    invariant pieces.flat_map(piece => piece.text.bytes) == story.bytes[..at]
    invariant story.is_boundary(at) and at == pieces.sum(piece => piece.text.size)
    invariant every piece in pieces { lies_in(story, piece) and piece.start < piece.end() <= at }
    invariant every first in pieces {
      if not opens_passage(all_marks, story, first) {
        phrase_end(book, story, first) <= max(protected_end, at)
      }
    }

    invariant protected_end <= at or any first in pieces {
      not opens_passage(all_marks, story, first) and phrase_end(book, story, first) == protected_end
    }

    invariant every first in pieces {
      if not opens_passage(all_marks, story, first) {
        affixed_phrase_end(book, story, first) <= affixed_end
      }
    }

    invariant affixed_end <= at or any first in pieces {
      not opens_passage(all_marks, story, first)
        and affixed_phrase_end(book, story, first) == affixed_end
    }

    if passages.end_of(all_marks, story, at) is some(end) {
      pieces.push(Piece {
        text: story[at..end],
        fate: :kept,
        is_passage: true,
        start: proof_only(at),
      })

      at = end
      continue
    }

    token = tokens.first(book.signs, story[at..])
    text = story[at..at + token.size]
    prove every inside in at + 1..at + token.size {
      every marks in all_marks {
        not appears_at(story, marks.open, inside)
          and if marks.close is some(close) { not appears_at(story, close, inside) }
      }
    } by {
      prove every mark: Text {
        if appears_at(story, mark, inside) { not tokens.stands_apart(book.signs, mark) }
      } by {
        chars.same_char(story[at..], mark, inside - at)
      }
    }

    // Names may overlap, so one is looked for even inside another.
    found = phrases.at(book, story[at..], token)
    protected_end = max(protected_end, at + protected_size(book, text, found.whole))
    is_kept = at < protected_end or token.kind is not :word
    is_in_phrase = at < affixed_end or found.with_ending > 0
    affixed_end = max(affixed_end, at + max(found.with_ending, found.with_prefix))

    fate: Fate = if is_kept { :kept } else { :word(decided(book, text, is_in_phrase)) }
    pieces.push(Piece { text, fate, start: proof_only(at) })
    at += token.size
  }

  pieces
}

spec fn Piece.end(self) -> Int { @start + @text.size }

spec fn lies_in(story: Str, piece: Piece) -> Bool {
  story.is_boundary(piece.start) and appears_at(story, piece.text, piece.start)
}

// The story from this piece on.
spec fn rest_from(story: Str, piece: Piece) -> Str {
  if story.is_boundary(piece.start) { story[piece.start..] } else { "" }
}

spec fn opens_passage(all_marks: [Marks], story: Str, piece: Piece) -> Bool {
  passages.opens_at(all_marks, story, piece.start)
}

spec fn holds_letter(story: Str, piece: Piece) -> Bool {
  chars.has_letter_before(rest_from(story, piece), piece.text.size)
}

spec fn holds_no_mark(all_marks: [Marks], story: Str, piece: Piece) -> Bool {
  every at in piece.start..piece.end() {
    not passages.opens_at(all_marks, story, at) and not passages.closes_at(all_marks, story, at)
  }
}

spec fn is_one_word(book: Rulebook, story: Str, piece: Piece) -> Bool {
  holds_letter(story, piece) and every at in 0..piece.text.size {
    if chars.char_at(rest_from(story, piece), at) is some(c) { tokens.can_join(book.signs, c) }
  }
}

// Where the longest protected phrase ends that begins with this piece, or after its doubtful sign.
spec fn phrase_end(book: Rulebook, story: Str, piece: Piece) -> Int {
  rest = rest_from(story, piece)
  sign = if holds_letter(story, piece) { tokens.doubtful_start(book.signs, rest) } else { 0 }
  after_sign = book.protected.phrase_size(book.signs, rest[sign..])
  piece.start + max(
    book.protected.phrase_size(book.signs, rest),
    if after_sign > 0 { sign + after_sign } else { 0 },
  )
}

// A phrase begins in the piece `first`, outside any passage, and reaches `piece`.
spec fn protects(
  book: Rulebook,
  all_marks: [Marks],
  story: Str,
  first: Piece,
  piece: Piece,
) -> Bool {
  not opens_passage(all_marks, story, first)
    and first.start <= piece.start < phrase_end(book, story, first)
}

// A listed word isn't protected just because it would be without its doubtful signs.
spec fn is_listed_with_sign(book: Rulebook, story: Str, piece: Piece) -> Bool {
  book.word_list.find(piece.text) is not none
    and book.protected.phrase_size(book.signs, piece.text) < piece.text.size
    and piece.start < phrase_end(book, story, piece) <= piece.end()
}

// Returns how much is protected by a phrase of this size that begins in a token. A doubtful sign
// beside a name is taken for a quotation mark, unless the word list has the word with that sign.
fn protected_size(book: Rulebook, token: Str, size: Size) -> Size {
  takes_sign_for_quote = 0 < size <= token.size and not book.is_protected(token)
  if takes_sign_for_quote and book.word_list.find(token) is not none { 0 } else { size }
}

spec fn phrases_at(book: Rulebook, story: Str, piece: Piece) -> Phrases {
  rest = rest_from(story, piece)
  if rest == "" {
    Phrases { whole: 0, with_ending: 0, with_prefix: 0 }
  } else {
    phrases.at(book, rest, tokens.first(book.signs, rest))
  }
}

// Where a phrase ends that was found in this piece with a prefix or an ending.
spec fn affixed_phrase_end(book: Rulebook, story: Str, piece: Piece) -> Int {
  found = phrases_at(book, story, piece)
  piece.start + max(found.with_ending, found.with_prefix)
}

// Such a phrase begins in `first` and reaches `piece`. A word with a prefix is guarded by itself.
spec fn may_protect(
  book: Rulebook,
  all_marks: [Marks],
  story: Str,
  first: Piece,
  piece: Piece,
) -> Bool {
  not opens_passage(all_marks, story, first)
    and (first.start < piece.start < affixed_phrase_end(book, story, first)
      or (first.start == piece.start and phrases_at(book, story, first).with_ending > 0))
}

fn decided(book: Rulebook, word: Str, is_in_phrase: Bool) -> Outcome {
  outcome = respell.word(book, word)
  changes = outcome is :spelled(spelling) and spelling != word
  if is_in_phrase and changes { :doubtful(:in_phrase) } else { outcome }
}

// Returns the story in the new spelling.
pub fn write(pieces: [Piece]) -> Text {
  claim result.bytes == pieces.flat_map(piece => printed(piece))

  var story = ""
  for piece in pieces {
    match piece.fate {
      :kept => story.add(piece.text)
      :word(:spelled(spelling)) => story.add(spelling)
      :word(:doubtful(_)) => story.add("[?{piece.text}?]")
    }
  }

  story
}

// Only a word whose spelling was decided can change. A doubtful one is marked, as it was typed.
spec fn printed(piece: Piece) -> [u8] {
  if piece.fate is :word(:spelled(spelling)) { return spelling.bytes }
  if piece.fate is :word(_) { "[?".bytes + piece.text.bytes + "?]".bytes } else { piece.text.bytes }
}

// An output in which a word was marked is never converted again.
pub proof fn marked_output_is_refused(
  book: Rulebook,
  story: Str,
  pieces: List<Piece>,
  index: Size,
  output: Str,
) {
  require read(book, story) returns found and identical(found, pieces)
  require index < pieces.size and pieces[index].fate is :word(:doubtful(_))
  require output == write(pieces)
  claim read(book, output) fails

  word = pieces[index]
  prove is_one_word(book, story, word) and lies_in(story, word)
  chars.same_chars(rest_from(story, word), word.text, 0)
  before = pieces[..index].flat_map(piece => printed(piece))
  flat_map_join(pieces[..index + 1], pieces[index + 1..], piece => printed(piece))
  prove appears_at(output, printed(word), before.size)
  speaker_marks.any_word_makes_one(book.signs, output, word.text, before.size)
}
