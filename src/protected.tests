// Whatever is joined to a name, and whatever the rules are, no letter of it changes.
import ./helpers { book_of, letters_only }
import ./rulebook
import ./story

const declarations = "vowels ai\nconsonants '\nprefixes na an ma'\n"

// Two of these make a pair with a name's edge, as in nai and ang.
const prefixes: List<Text> = ["na", "an", "ma'"]
const suffixes: List<Text> = ["", "pa", "i", "ga"]

// Returns rules that drop, replace or lengthen one letter.
fn book_protecting(line: Str) -> rulebook.Rulebook {
  letter = each("a", "ai", "c", "g", "i", "n", "ng")
  replacement = each("0", "x", "x{letter}", "{letter}x")
  book_of(letters_only + "{declarations}rule {letter} -> {replacement}\n{line}")
}

// It may be marked, since a marked word stays as it was typed.
fn expect_kept(book: rulebook.Rulebook, before: Str, phrase: Str, after: Str) {
  typed = "{before}{phrase}{after}"
  output = story.write(story.read(book, typed)).replace("[?", "").replace("?]", "")
  expect (typed, output, output.contains(phrase)) == (typed, output, true)
}

test "a name comes through with any prefix and ending" {
  name = each("Ica", "Gacin", "Ca'ic", "ca Lin", "C. Ica-C", "Ica gi Lan ca")
  book = book_protecting("name {name}")
  for prefix in prefixes + ["", "'"] {
    for ending in suffixes {
      expect_kept(book, prefix, name, ending)
      expect_kept(book, prefix.upper_ascii(), name.upper_ascii(), ending.upper_ascii())
      if prefixes.has(prefix) {
        expect_kept(book, Capitals.first.put_on(prefix), name.lower_ascii(), ending)
      }
    }
  }
}

test "a borrowed phrase comes through with any prefix" {
  phrase = each("ica", "gacin", "ica gin-ca")
  book = book_protecting("borrowed {phrase}")
  for prefix in prefixes { expect_kept(book, each("", "'") + prefix, phrase, "") }
}

test "a name or a borrowed phrase comes through with any prefix and known endings" {
  phrase = each("ica", "gacin", "ica gin-ca")
  book =
    book_protecting("suffixes pa i ga\n{each("borrowed {phrase}", "name {phrase.upper_ascii()}")}")
  for prefix in prefixes {
    for first in suffixes {
      for second in suffixes { expect_kept(book, prefix, phrase, first + second) }
    }
  }
}

test "no stem changes a name or a borrowed phrase, whichever part of the word it is" {
  phrase = each("Ica", "Gacin", "Ica Gin")
  lines = "{declarations}suffixes pa i ga\n{each("name", "borrowed")} {phrase}\n"
  (prefix, ending) = (each(prefixes + [""]), each(suffixes))
  held = if prefix == "" { copy phrase } else { phrase.lower_ascii() }
  typed = prefix + held + ending
  for start in 0..typed.size {
    for end in start + 1..=typed.size {
      book = book_of(letters_only + "{lines}stem {typed[start..end].lower_ascii()} = x") catch _ {
        continue
      }

      expect_kept(book, prefix, held, ending)
    }
  }
}
