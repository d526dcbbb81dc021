fn one_of(letters: Str) -> Item { :one_of(Set.of(letters.words().map(letter => copy letter))) }

// The word is given with spaces between its letters.
fn applied(rules: [Rule], word: Str) -> Text {
  letters = word.words().map(letter => copy letter)
  apply(rules, Reading { letters, is_syllable_edge: List.filled(letters.size + 1, false) }).join("")
}

test "a replacement is never converted again" {
  swap = [Rule { letter: "l", replacement: "r" }, Rule { letter: "r", replacement: "l" }]
  expect applied(swap, "l a r a") == "rala"

  chain = [Rule { letter: "c", replacement: "k" }, Rule { letter: "k", replacement: "kk" }]
  expect applied(chain, "c a k a") == "kakka"
}

test "a rule sees the old neighbors, and not their replacements" {
  rules = [
    Rule { letter: "e", replacement: "i" },
    Rule { letter: "t", replacement: "s", before: [one_of("i")] },
  ]

  expect applied(rules, "e t i t") == "itis"
}

test "the first rule that fits wins" {
  rules = [
    Rule { letter: "c", replacement: "s", after: [one_of("e i")] },
    Rule { letter: "c", replacement: "k" },
  ]

  expect applied(rules, "c i c a c") == "sikak"
}

test "a rule for one letter doesn't reach into a pair" {
  rules = [
    Rule { letter: "g", replacement: "k" },
    Rule { letter: "a", replacement: "e", before: [one_of("g")] },
  ]

  expect applied(rules, "ng a g a") == "ngake"
}

test "surroundings may be several letters, and the word's edges" {
  rules = [
    Rule { letter: "b", replacement: "p", after: [:word_edge] },
    Rule { letter: "b", replacement: "v", before: [:word_edge, one_of("a"), one_of("m")] },
  ]

  expect applied(rules, "a m b a m b a b") == "amvambap"
  expect applied(rules, "m b a") == "mba"
}
