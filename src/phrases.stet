// Finds the names and borrowed phrases that begin at a token of a story.

import ./capitals
import ./exceptions
import ./rulebook { Rulebook }
import ./tokens

// How far each kind of phrase reaches from the token's start, or 0.
pub data Phrases {
  whole: Size,        // just as it's listed
  with_ending: Size,  // with no prefix. It counts only if it goes on past the token
  with_prefix: Size,  // with or without an ending
}

// `text` begins with the token.
pub fn at(book: Rulebook, text: Str, token: tokens.Token) -> Phrases {
  found = starting_at(book, text, token, 0)
  if token.start == 0 { return found }

  // A doubtful sign may be a quotation mark.
  quoted = starting_at(book, text, token, token.start)
  Phrases {
    whole: max(found.whole, quoted.whole),
    with_ending: max(found.with_ending, quoted.with_ending),
    with_prefix: max(found.with_prefix, quoted.with_prefix),
  }
}

fn starting_at(book: Rulebook, text: Str, token: tokens.Token, start: Size) -> Phrases {
  spec size = book.protected.phrase_size(book.signs, text[start..])
  claim result.whole == if size > 0 { start + size } else { 0 }

  rest = text[start..]
  reach = book.protected.reach(book.signs, book.endings, rest, "")
  Phrases {
    whole: if reach.whole > 0 { start + reach.whole } else { 0 },
    with_ending: if start + reach.with_ending > token.size { start + reach.with_ending } else { 0 },
    with_prefix: if token.kind is :space {
      0
    } else {
      start + size_with_prefix(book, rest, token.size - start)
    },
  }
}

fn size_with_prefix(book: Rulebook, text: Str, word_size: Size) -> Size {
  if book.prefixes.is_empty() { return 0 }

  word = capitals.plain(text[..word_size])
  var longest = 0
  for prefix in book.prefixes {
    size = exceptions.after_prefix(word, prefix) else continue
    reach = book.protected.reach(book.signs, book.endings, text, word[..size])
    longest = max(longest, max(reach.whole, reach.with_ending))
  }

  longest
}
