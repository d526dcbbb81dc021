// A hyphen at a line's end may break a word or join a compound, and the text can't tell which. So
// the story is read again without its breaks, and words are marked where the readings disagree.

import unicode
import ./chars
import ./rulebook { Rulebook }
import ./signs { Signs }
import ./story { Piece }
import ./tokens

// Marks the words that a break puts in doubt.
pub fn mark(book: Rulebook, take typed: List<Piece>) -> List<Piece> {
  from typed
  claim only_marks_words(old typed, result)
  claim if find(book, old typed).is_empty() { identical(result, old typed) }

  // A word with a break is converted only if it's spelled the same whole and in parts.
  claim every at, piece in result {
    if piece.fate is :word(:spelled(_)) {
      every hyphen in find(book, old typed) {
        parts = without_breaks(old typed, find(book, old typed), :word)
        wholes = read_again(book, text_of_parts(parts))
        every span in spans(parts, wholes) {
          if span.holds(at) and (span.holds(hyphen) or at == hyphen - 1 or at == hyphen + 2) {
            span.is_spelled_alike(parts, wholes)
          }
        }
      }
    }
  }

  hyphens = find(book, typed)
  if hyphens.is_empty() { return typed }

  as_words = without_breaks(typed, hyphens, :word)
  marked = mark_disputed(book, typed, as_words)

  // A name or a borrowed phrase may have a hyphen of its own, and only this reading finds it.
  as_compounds = without_breaks(marked, hyphens, :compound)
  mark_disputed(book, marked, as_compounds)
}

pub spec fn only_marks_words(typed: [Piece], marked: [Piece]) -> Bool {
  marked.size == typed.size and every at, piece in marked {
    identical(piece, Piece { ..typed[at], fate: piece.fate })
      and (piece.fate == typed[at].fate
        or (typed[at].fate is :word(_) and piece.fate is :word(:doubtful(:broken))))
  }
}

// Returns the index of each break's hyphen. It's between two words, or taking it out makes one.
fn find(book: Rulebook, pieces: [Piece]) -> List<Size> {
  claim every at in 0..pieces.size {
    if may_be_break(book, pieces, at) and is_between_words(pieces, at) { result.has(at) }
  }

  claim every at in result { 0 < at < pieces.size - 2 and may_be_break(book, pieces, at) }

  var hyphens = List<Size>()
  for at in 0..pieces.size {
    if may_be_break(book, pieces, at) { hyphens.push(at) }
  }

  if hyphens.all(at => is_between_words(pieces, at)) { return hyphens }

  // They're all taken out at once, since a letter may be broken twice.
  is_in_word = begin_inside_words(book.signs, without_breaks(pieces, hyphens, :word))
  hyphens.filter(at => is_between_words(pieces, at) or is_in_word[at])
}

const blanks = ascii_set(" \t")

fn may_be_break(book: Rulebook, pieces: [Piece], at: Size) -> Bool {
  if not 0 < at < pieces.size - 2 or pieces[at].text is not "-" | "\u{2010}" | "\u{ad}" {
    return false
  }

  (before, after) = (pieces[at - 1].text, pieces[at + 2].text)
  pieces[at + 1].text.trim_chars(blanks) is "\n" | "\r\n" | "\r"
    and not before.chars.any(c => c.is_space())
    and not is_number(book, before)
    and not is_number(book, after)
    and not pieces[at - 1..at + 3].any(piece => piece.is_passage)
    and chars.char_at(pieces[at].text, 0) is some(hyphen)
    and not book.signs.makes_letter(before, hyphen, after)
}

// A digit that's in a declared letter may be the end of a word.
fn is_number(book: Rulebook, text: Str) -> Bool {
  not chars.has_letter(text) and text.chars.any(c => {
    unicode.category(c) is :decimal_number
      and not book.alphabet.letters.any((letter, _) => letter.chars.has(c))
  })
}

fn is_between_words(pieces: [Piece], hyphen: Size) -> Bool {
  chars.has_letter(pieces[hyphen - 1].text) and chars.has_letter(pieces[hyphen + 2].text)
}

// Says of each part whether it begins inside a word, once the parts are joined.
fn begin_inside_words(signs: Signs, parts: [Piece]) -> List<Bool> {
  text = text_of_parts(parts)
  var inside = List<Bool>(), start = 0, token_end = 0, is_word = false
  for part in parts {
    while token_end < start {
      token = tokens.first(signs, text[token_end..])
      token_end += token.size
      is_word = token.kind is :word
    }

    inside.push(is_word and start < token_end)
    start += part.text.size
  }

  inside
}

// What was broken. A compound keeps its hyphen, unless that's a soft one.
type Broken = word | compound

// Empties the pieces of each break, so that the others keep their indexes. A passage becomes a
// comma, which can't be in a word or a phrase.
fn without_breaks(pieces: [Piece], hyphens: [Size], broken: Broken) -> List<Piece> {
  claim result.size == pieces.size and every at, part in result { part.fate == pieces[at].fate }
  claim if broken is :word {
    every at in hyphens { result[at].text == "" and result[at + 1].text == "" }
  }

  var parts = copy pieces
  for edit part in parts {
    if part.is_passage { part.text = "," }
  }

  for at in hyphens {
    if broken is :word or pieces[at].text == "\u{ad}" { parts[at].text = "" }
    parts[at + 1].text = ""
  }

  parts
}

fn mark_disputed(book: Rulebook, take pieces: List<Piece>, parts: [Piece]) -> List<Piece> {
  from pieces
  require parts.size == pieces.size
  claim only_marks_words(old pieces, result)
  claim every at, piece in result {
    if piece.fate is :word(:spelled(_)) {
      again = read_again(book, text_of_parts(parts))
      every span in spans(parts, again) {
        if span.holds(at) and span.end - span.start > 1 { span.is_spelled_alike(parts, again) }
      }
    }
  }

  text = text_of_parts(parts)
  wholes = read_again(book, text)
  for span in spans(parts, wholes) {
    if span.is_unaffected(parts, wholes) or span.is_spelled_alike(parts, wholes) { continue }

    for at in span.start..span.end {
      if pieces[at].fate is :word(_) { pieces[at].fate = :word(:doubtful(:broken)) }
    }
  }

  pieces
}

fn text_of_parts(parts: [Piece]) -> Text { parts.map(part => part.text).join("") }

// No passages are looked for, since taking a break out could spell a mark that wasn't typed.
fn read_again(book: Rulebook, text: Str) -> List<Piece> {
  from text

  story.read_as_typed(book, [], text) catch _ { panic("no mark is there to be unmatched") }
}

// The indexes of some parts, and of the pieces that have the same text when it's read again. That's
// usually one word, but a letter that's put back together can take in a sign and the next word.
data Span { start: Size, end: Size, whole_start: Size, whole_end: Size }
  where start < end and whole_start <= whole_end

spec fn Span.holds(self, at: Int) -> Bool { @start <= at < @end }

// Cuts the text wherever both readings do, except at a break.
fn spans(parts: [Piece], wholes: [Piece]) -> List<Span> {
  claim every at in 0..parts.size {
    any span in result { span.holds(at) }
  }

  claim every span in result {
    is_shared_cut(parts, span.start, wholes, span.whole_start)
      and is_shared_cut(parts, span.end, wholes, span.whole_end)
  }

  var found = List<Span>(), start = 0, whole_start = 0, whole_end = 0, bytes_ahead = 0
  for at, part in parts {
    invariant bytes_ahead == bytes_in(wholes[..whole_end]) - bytes_in(parts[..at])
    invariant is_shared_cut(parts, start, wholes, whole_start)
    invariant every done in 0..start {
      any span in found { span.holds(done) }
    }

    bytes_ahead -= part.text.size
    while bytes_ahead < 0 {
      invariant bytes_ahead == bytes_in(wholes[..whole_end]) - bytes_in(parts[..at + 1])

      bytes_ahead += wholes[whole_end].text.size
      whole_end += 1
    }

    if bytes_ahead > 0 or is_at_break(parts, at + 1) { continue }

    found.push(Span { start, end: at + 1, whole_start, whole_end })
    (start, whole_start) = (at + 1, whole_end)
  }

  if start < parts.size { panic("both readings end together") }
  found
}

spec fn is_shared_cut(parts: [Piece], cut: Size, wholes: [Piece], whole_cut: Size) -> Bool {
  cut <= parts.size
    and whole_cut <= wholes.size
    and not is_at_break(parts, cut)
    and bytes_in(parts[..cut]) == bytes_in(wholes[..whole_cut])
}

spec fn bytes_in(pieces: [Piece]) -> Int { pieces.sum(piece => piece.text.size) }

fn is_at_break(parts: [Piece], cut: Size) -> Bool {
  0 < cut < parts.size and (parts[cut - 1].text == "" or parts[cut].text == "")
}

// A word that no break matters to keeps any doubt of its own.
fn Span.is_unaffected(self, parts: [Piece], wholes: [Piece]) -> Bool {
  parts[@start..@end] is [part]
    and wholes[@whole_start..@whole_end] is [whole]
    and part.fate == whole.fate
}

fn Span.is_spelled_alike(self, parts: [Piece], wholes: [Piece]) -> Bool {
  spelling(parts[@start..@end]) is some(in_parts)
    and spelling(wholes[@whole_start..@whole_end]) == in_parts
}

// Returns none if a word is marked. An accent is the same however it was typed.
fn spelling(pieces: [Piece]) -> Text? {
  if pieces.any(piece => piece.fate is :word(:doubtful(_))) { return none }
  unicode.nfc(story.write(pieces))
}
