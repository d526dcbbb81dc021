fn one_of(letters: Str) -> Item { :one_of(Set.of(letters.words().map(letter => copy letter))) }

// The word is given with spaces between its letters.
fn applied(rules: [Rule], word: Str) -> Text {
  letters = word.words().map(letter => copy letter)
  reading = Reading { letters, is_syllable_edge: List.filled(letters.size + 1, false) }
  apply(rules, reading).map(choices => choices.join("|")).join("")
}

test "a replacement is never converted again" {
  swap = [Rule { letter: "l", choices: ["r"] }, Rule { letter: "r", choices: ["l"] }]
  expect applied(swap, "l a r a") == "rala"

  chain = [Rule { letter: "c", choices: ["k"] }, Rule { letter: "k", choices: ["kk"] }]
  expect applied(chain, "c a k a") == "kakka"
}

test "a rule sees the old neighbors, and not their replacements" {
  rules = [
    Rule { letter: "e", choices: ["i"] },
    Rule { letter: "t", choices: ["s"], before: [one_of("i")] },
  ]

  expect applied(rules, "e t i t") == "itis"
}

test "the first rule that fits wins" {
  rules = [
    Rule { letter: "c", choices: ["s"], after: [one_of("e i")] },
    Rule { letter: "c", choices: ["k"] },
  ]

  expect applied(rules, "c i c a c") == "sikak"
}

test "a rule for one letter doesn't reach into a pair" {
  rules = [
    Rule { letter: "g", choices: ["k"] },
    Rule { letter: "a", choices: ["e"], before: [one_of("g")] },
  ]

  expect applied(rules, "ng a g a") == "ngake"
}

test "surroundings may be several letters, and the word's edges" {
  rules = [
    Rule { letter: "b", choices: ["p"], after: [:word_edge] },
    Rule { letter: "b", choices: ["v"], before: [:word_edge, one_of("a"), one_of("m")] },
  ]

  expect applied(rules, "a m b a m b a b") == "amvambap"
  expect applied(rules, "m b a") == "mba"
}
