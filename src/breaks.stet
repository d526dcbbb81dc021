// A hyphen at a line's end may break a word or join a compound, and the text can't tell which. So
// the story is read again without its breaks, and words are marked where the readings disagree.

import unicode
import ./chars
import ./rulebook { Rulebook }
import ./signs { Signs }
import ./story { Piece }

// Takes a story's pieces as they were typed.
pub fn mark(book: Rulebook, edit pieces: [Piece]) {
  claim only_marks_words(old pieces, pieces)

  hyphens = find(book.signs, pieces)
  if hyphens.is_empty() { return }

  as_words = compare(book, without_breaks(pieces, hyphens, :word))

  // A name or a borrowed phrase may have a hyphen of its own, and only this reading finds it.
  as_compounds = compare(book, without_breaks(pieces, hyphens, :compound))
  for at in 0..pieces.size {
    if pieces[at].fate is :word(_) and not (as_words[at] and as_compounds[at]) {
      pieces[at].fate = :word(:doubtful(:broken))
    }
  }
}

pub spec fn only_marks_words(typed: [Piece], marked: [Piece]) -> Bool {
  marked.size == typed.size and every at, piece in marked {
    identical(piece, Piece { ..typed[at], fate: piece.fate })
      and (piece.fate == typed[at].fate
        or (typed[at].fate is :word(_) and piece.fate is :word(:doubtful(:broken))))
  }
}

// Returns the index of each break's hyphen.
fn find(signs: Signs, pieces: [Piece]) -> List<Size> {
  var hyphens = List<Size>()
  for at in 0..pieces.size {
    if is_break(signs, pieces, at) { hyphens.push(at) }
  }

  hyphens
}

const blanks = ascii_set(" \t")

fn is_break(signs: Signs, pieces: [Piece], at: Size) -> Bool {
  if not 0 < at < pieces.size - 2 or pieces[at].text is not "-" | "\u{2010}" | "\u{ad}" {
    return false
  }

  (before, after) = (pieces[at - 1].text, pieces[at + 2].text)
  pieces[at + 1].text.trim_chars(blanks) is "\n" | "\r\n" | "\r"
    and chars.has_letter(before)
    and chars.has_letter(after)
    and not pieces[at - 1..at + 3].any(piece => piece.is_passage)
    and chars.char_at(pieces[at].text, 0) is some(hyphen)
    and not signs.makes_letter(before, hyphen, after)
}

// What was broken. A compound keeps its hyphen, unless that's a soft one.
type Broken = word | compound

// Empties the pieces of each break, so that the others keep their indexes. A passage becomes a
// comma, which can't be in a word or a phrase.
fn without_breaks(pieces: [Piece], hyphens: [Size], broken: Broken) -> List<Piece> {
  var parts = copy pieces
  for edit part in parts {
    if part.is_passage { part.text = "," }
  }

  for at in hyphens {
    if broken is :word or pieces[at].text == "\u{ad}" { parts[at].text = "" }
    parts[at + 1].text = ""
  }

  parts
}

// Reads the parts as one text, and says of each whether the two readings agree on it.
fn compare(book: Rulebook, parts: [Piece]) -> List<Bool> {
  text = parts.map(part => part.text).join("")
  wholes = story.read_as_typed(book, [], text) catch _ { panic("no mark is there to be unmatched") }

  // The readings are compared from one cut that they share to the next. That's usually one word,
  // but a letter that's put back together can take in a sign, and the word after that too.
  var agreed = List<Bool>(), start = 0, end = 0, ahead = 0
  for at, part in parts {
    ahead -= part.text.size
    while ahead < 0 {
      ahead += wholes[end].text.size
      end += 1
    }

    if ahead > 0 or is_at_break(parts, at + 1) { continue }

    agreed.grow_to(at + 1, agree(parts[agreed.size..at + 1], wholes[start..end]))
    start = end
  }

  agreed
}

fn is_at_break(parts: [Piece], cut: Size) -> Bool {
  0 < cut < parts.size and (parts[cut - 1].text == "" or parts[cut].text == "")
}

fn agree(parts: [Piece], wholes: [Piece]) -> Bool {
  if parts is [part] and wholes is [whole] and part.fate == whole.fate { return true }

  not parts.any(part => part.fate is :word(:doubtful(_)))
    and not wholes.any(whole => whole.fate is :word(:doubtful(_)))
    and unicode.nfc(story.write(parts)) == unicode.nfc(story.write(wholes))
}
