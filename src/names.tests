import ./capitals { Capitals }
import ./helpers { book_of, converted, glottal_rules, letters_only }
import ./story

test "an answer for a common word doesn't respell a name" {
  lines = """
    name Gora
    name Ana Gaba
    name Gima
    name Tama
    word gorane = ghorane
    word gaba = ghaba
    word goraca = ghoraka
    word Goraca = Goraka
    word gimane = ghimane
    stem Gima = Gima
    word tamago = tamagho
    word gumi = ghumi
    """
  expect converted(glottal_rules + lines, "gorane Gorane GORANE Gora.")
    == "ghorane [?Gorane?] [?GORANE?] Gora."
  expect converted(glottal_rules + lines, "gaba, Gaba, Ana Gaba, Ana GABA.")
    == "ghaba, [?Gaba?], Ana Gaba, Ana [?GABA?]."
  expect converted(glottal_rules + lines, "goraca Goraca, gimane Gimane, Tamago Gumi.")
    == "ghoraka Goraka, ghimane Gimane, Tamagho Ghumi."
}

// Returns the word with a letter added, dropped or given an accent, at each place.
fn respellings(word: Str) -> List<Text> {
  var found = List<Text>()
  for at in 0..word.size {
    (before, letter, after) = (word[..at], word[at..at + 1], word[at + 1..])
    for new in ["x{letter}", "{letter}x", "", "{letter}\u{331}"] {
      found.push(before + new + after)
    }
  }

  found
}

test "a lower-case answer decides a word with a capital just if it keeps the name that begins it" {
  (name, part) = each(
    ("Ica", "ica"),
    ("Ca'ic", "ca'ic"),
    ("Ana Gacin", "gacin"),
    ("gi Lan", "gi"),
    ("Gaca-Lin\nname Ga", "gaca"),
  )
  (quote, ending) = (each("", "'"), each("", "pa", "i", "ga", "'"))
  rules = letters_only + "vowels ai\nconsonants '\nprefixes na an ma'\nname {name}\n"
  common = quote + part + ending
  for answer in respellings(part + ending) {
    book = book_of(rules + "word {common} = {quote}{answer}")
    for style in Capitals.all {
      typed = style.put_on(common)
      keeps_name = answer.starts_with(part) and not answer.starts_with("{part}\u{331}")
      expected = if book.is_protected(typed) {
        typed
      } else if keeps_name or style is :lower {
        style.put_on(quote + answer)
      } else {
        "[?{typed}?]"
      }

      expect (answer, story.write(story.read(book, typed))) == (answer, expected)
    }
  }
}

test "only a line with a capital settles a name that the common word's answer would respell" {
  rules = glottal_rules + "name Tama\nword tamane = {each("taamane", "tamane | taamane")}\n"
  expect converted(rules + each("", "stem tama = tama"), "Tamane") == "[?Tamane?]"
  expect converted(rules + "stem Tama = Tama", "Tamane TAMANE") == "Tamane TAMANE"
  expect converted(rules + "word Tamane = Tamane", "Tamane TAMANE") == "Tamane [?TAMANE?]"
  expect converted(rules + "word TAMANE = TAMANE", "Tamane TAMANE") == "[?Tamane?] TAMANE"
}

test "a line with a capital may agree with the common word's" {
  rules = glottal_rules + "name Tama\nword tamane = taamane\nword Tamane = Taamane"
  expect converted(rules, "Tamane TAMANE") == "Taamane TAAMANE"
}
