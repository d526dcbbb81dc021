// Converts a story word by word, and leaves all else as it is.

import ./passages
import ./respell { Outcome }
import ./rulebook { Rulebook }
import ./tokens

pub data Piece { text: Str, fate: Fate }
pub type Fate = kept | word(Outcome)

// Cuts a story into pieces, and decides what becomes of each.
pub fn read(book: Rulebook, story: Str) -> List<Piece> {
  from story

  // Only a passage's marks can get a story refused.
  claim if book.passages.is_empty() { succeeds }

  // The pieces make up the story.
  claim if succeeds { result.flat_map(piece => piece.text.bytes) == story.bytes }

  // What becomes of a word depends on that word alone, as it was typed.
  claim if succeeds {
    every piece in result {
      if piece.fate is :word(outcome) { outcome == respell.word(book, piece.text) }
    }
  }

  var pieces = List<Piece>(), at = 0, protected_end = 0
  while at < story.size {
    invariant pieces.flat_map(piece => piece.text.bytes) == story.bytes[..at]

    if passages.end_of(book.passages, story, at) is some(end) {
      pieces.push(Piece { text: story[at..end], fate: :kept })
      at = end
      continue
    }

    token = tokens.first_widened(book.signs, story[at..])
    text = story[at..at + token.size]

    // Names may overlap, so one is looked for even inside another.
    protected_end = max(protected_end, at + protected_size(book, story[at..], token))
    is_kept = at < protected_end or token.kind is not :word
    fate: Fate = if is_kept { :kept } else { :word(respell.word(book, text)) }
    pieces.push(Piece { text, fate })
    at += token.size
  }

  pieces
}

// Returns how much of `text`, which begins with this token, is protected. A doubtful sign beside a
// name is taken for a quotation mark, unless the word list has the word with that sign.
fn protected_size(book: Rulebook, text: Str, token: tokens.Widened) -> Size {
  var end = book.protected.size_at(book.signs, text)
  if token.start > 0 {
    after_sign = book.protected.size_at(book.signs, text[token.start..])
    if after_sign > 0 { end = max(end, token.start + after_sign) }
  }

  takes_sign_for_quote =
    0 < end <= token.size and book.protected.size_at(book.signs, text[..token.size]) < token.size
  if takes_sign_for_quote and book.word_list.find(text[..token.size]) is not none { 0 } else { end }
}

// Returns the story in the new spelling.
pub fn write(pieces: [Piece]) -> Text {
  claim result.bytes == pieces.flat_map(piece => printed(piece))

  var story = ""
  for piece in pieces {
    match piece.fate {
      :kept => story.add(piece.text)
      :word(:spelled(spelling)) => story.add(spelling)
      :word(:doubtful(_)) => story.add("[?{piece.text}?]")
    }
  }

  story
}

// Only a word whose spelling was decided can change. A doubtful one is marked, as it was typed.
spec fn printed(piece: Piece) -> [u8] {
  if piece.fate is :word(:spelled(spelling)) { return spelling.bytes }
  if piece.fate is :word(_) { "[?".bytes + piece.text.bytes + "?]".bytes } else { piece.text.bytes }
}
