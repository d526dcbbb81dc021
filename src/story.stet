// Converts a story word by word, and leaves all else as it is.

import ./passages
import ./respell { Outcome }
import ./rulebook { Rulebook }
import ./tokens

pub data Piece { text: Str, fate: Fate }
pub type Fate = kept | word(Outcome)

// Cuts a story into pieces, and decides what becomes of each.
pub fn read(book: Rulebook, story: Str) -> List<Piece> {
  from story

  // The pieces make up the story.
  claim if succeeds { result.flat_map(piece => piece.text.bytes) == story.bytes }

  var pieces = List<Piece>(), at = 0, protected_end = 0
  while at < story.size {
    invariant 0 <= at <= story.size
    invariant pieces.flat_map(piece => piece.text.bytes) == story.bytes[..at]

    if passages.end_of(book.passages, story, at) is some(end) {
      pieces.push(Piece { text: story[at..end], fate: :kept })
      at = end
      continue
    }

    token = tokens.first_widened(book.signs, story[at..])
    text = story[at..at + token.size]

    // Names may overlap, so one is looked for even inside another.
    protected_end = max(protected_end, at + protected_size(book, story[at..], token.start))
    is_kept = at < protected_end or token.kind is not :word
    fate: Fate = if is_kept { :kept } else { :word(respell.word(book, text)) }
    pieces.push(Piece { text, fate })
    at += token.size
  }

  pieces
}

// A doubtful sign before a name is taken for a quotation mark, unless it's part of the name.
fn protected_size(book: Rulebook, text: Str, sign_size: Size) -> Size {
  size = book.protected.size_at(book.signs, text)
  if size > 0 or sign_size == 0 { return size }

  after_sign = book.protected.size_at(book.signs, text[sign_size..])
  if after_sign > 0 { sign_size + after_sign } else { 0 }
}

// Returns the story in the new spelling.
pub fn write(pieces: [Piece]) -> Text {
  claim result.bytes == pieces.flat_map(piece => printed(piece))

  var story = ""
  for at, piece in pieces {
    invariant story.bytes == pieces[..at].flat_map(done => printed(done))

    match piece.fate {
      :kept => story.add(piece.text)
      :word(:spelled(spelling)) => story.add(spelling)
      :word(:doubtful(_)) => story.add("[?{piece.text}?]")
    }
  }

  story
}

// Only a word whose spelling was decided can change. A doubtful one is marked, as it was typed.
spec fn printed(piece: Piece) -> [u8] {
  if piece.fate is :word(:spelled(spelling)) { return spelling.bytes }
  if piece.fate is :word(_) { "[?".bytes + piece.text.bytes + "?]".bytes } else { piece.text.bytes }
}
