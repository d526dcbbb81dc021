// Whatever is joined to a name, and whatever the rules are, no letter of it changes.
import ./helpers { book_of, converted, glottal_rules, letters_only }
import ./rulebook
import ./story

const declarations = "vowels ai\nconsonants '\nprefixes na an ma'\n"

// Two of these make a pair with a name's edge, as in nai and ang.
const prefixes: List<Text> = ["na", "an", "ma'"]
const suffixes: List<Text> = ["", "pa", "i", "ga"]

// Returns rules that drop, replace or lengthen one letter.
fn book_protecting(line: Str) -> rulebook.Rulebook {
  letter = each("a", "ai", "c", "g", "i", "n", "ng")
  replacement = each("0", "x", "x{letter}", "{letter}x")
  book_of(letters_only + "{declarations}rule {letter} -> {replacement}\n{line}")
}

// It may be marked, since a marked word stays as it was typed.
fn expect_kept(book: rulebook.Rulebook, before: Str, phrase: Str, after: Str) {
  typed = "{before}{phrase}{after}"
  output = story.write(story.read(book, typed)).replace("[?", "").replace("?]", "")
  expect (typed, output, output.contains(phrase)) == (typed, output, true)
}

test "a name comes through with any prefix and ending" {
  name = each("Ica", "Gacin", "Ca'ic", "ca Lin", "C. Ica-C", "Ica gi Lan ca")
  book = book_protecting("name {name}")
  for prefix in prefixes + ["", "'"] {
    for ending in suffixes {
      expect_kept(book, prefix, name, ending)
      expect_kept(book, prefix.upper_ascii(), name.upper_ascii(), ending.upper_ascii())
      if prefixes.has(prefix) {
        expect_kept(book, Capitals.first.put_on(prefix), name.lower_ascii(), ending)
      }
    }
  }
}

test "a borrowed phrase comes through with any prefix" {
  phrase = each("ica", "gacin", "ica gin-ca")
  book = book_protecting("borrowed {phrase}")
  for prefix in prefixes { expect_kept(book, each("", "'") + prefix, phrase, "") }
}

test "a name or a borrowed phrase comes through with any prefix and known endings" {
  phrase = each("ica", "gacin", "ica gin-ca")
  book =
    book_protecting("suffixes pa i ga\n{each("borrowed {phrase}", "name {phrase.upper_ascii()}")}")
  for prefix in prefixes {
    for first in suffixes {
      for second in suffixes { expect_kept(book, prefix, phrase, first + second) }
    }
  }
}

test "no stem changes a name or a borrowed phrase, whichever part of the word it is" {
  phrase = each("Ica", "Gacin", "Ica Gin")
  lines = "{declarations}suffixes pa i ga\n{each("name", "borrowed")} {phrase}\n"
  (prefix, ending) = (each(prefixes + [""]), each(suffixes))
  held = if prefix == "" { copy phrase } else { phrase.lower_ascii() }
  typed = prefix + held + ending
  for start in 0..typed.size {
    for end in start + 1..=typed.size {
      book = book_of(letters_only + "{lines}stem {typed[start..end].lower_ascii()} = x") catch _ {
        continue
      }

      expect_kept(book, prefix, held, ending)
    }
  }
}

test "an answer for a common word doesn't respell a name" {
  lines = """
    name Gora
    name Ana Gaba
    name Gima
    name Tama
    word gorane = ghorane
    word gaba = ghaba
    word goraca = ghoraka
    word Goraca = Goraka
    word gimane = ghimane
    stem Gima = Gima
    word tamago = tamagho
    word gumi = ghumi
    """
  expect converted(glottal_rules + lines, "gorane Gorane GORANE Gora.")
    == "ghorane [?Gorane?] [?GORANE?] Gora."
  expect converted(glottal_rules + lines, "gaba, Gaba, Ana Gaba, Ana GABA.")
    == "ghaba, [?Gaba?], Ana Gaba, Ana [?GABA?]."
  expect converted(glottal_rules + lines, "goraca Goraca, gimane Gimane, Tamago Gumi.")
    == "ghoraka Goraka, ghimane Gimane, Tamagho Ghumi."
}

// Returns the word with a letter added, dropped or given an accent, at each place.
fn respellings(word: Str) -> List<Text> {
  var found = List<Text>()
  for at in 0..word.size {
    (before, letter, after) = (word[..at], word[at..at + 1], word[at + 1..])
    for new in ["x{letter}", "{letter}x", "", "{letter}\u{331}"] {
      found.push(before + new + after)
    }
  }

  found
}

test "a lower-case answer decides a word with a capital just if it keeps the name that begins it" {
  (name, part) = each(
    ("Ica", "ica"),
    ("Ca'ic", "ca'ic"),
    ("Ana Gacin", "gacin"),
    ("gi Lan", "gi"),
    ("Gaca-Lin\nname Ga", "gaca"),
  )
  (quote, ending) = (each("", "'"), each(suffixes + ["'"]))
  common = quote + part + ending
  for answer in respellings(part + ending) {
    book = book_of(letters_only + "{declarations}name {name}\nword {common} = {quote}{answer}")
    for style in Capitals.all {
      typed = style.put_on(common)
      keeps_name = answer.starts_with(part) and not answer.starts_with("{part}\u{331}")
      expected = if book.is_protected(typed) {
        typed
      } else if keeps_name or style is :lower {
        style.put_on(quote + answer)
      } else {
        "[?{typed}?]"
      }

      expect (answer, story.write(story.read(book, typed))) == (answer, expected)
    }
  }
}

test "only a line with a capital settles a name that the common word's answer would respell" {
  rules = glottal_rules + "name Tama\nword tamane = {each("taamane", "tamane | taamane")}\n"
  expect converted(rules + each("", "stem tama = tama"), "Tamane") == "[?Tamane?]"
  expect converted(rules + "stem Tama = Tama", "Tamane TAMANE") == "Tamane TAMANE"
  expect converted(rules + "word Tamane = Tamane", "Tamane TAMANE") == "Tamane [?TAMANE?]"
  expect converted(rules + "word TAMANE = TAMANE", "Tamane TAMANE") == "[?Tamane?] TAMANE"
}

test "a line with a capital may agree with the common word's" {
  rules = glottal_rules + "name Tama\nword tamane = taamane\nword Tamane = Taamane"
  expect converted(rules, "Tamane TAMANE") == "Taamane TAAMANE"
}
