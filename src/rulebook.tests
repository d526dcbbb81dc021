import ./helpers { book_of, glottal_rules }

const letters = "vowels a e i\nconsonants c g n ng\n"

// Returns what's wrong with lines that follow the letters.
fn mistake_in(lines: Str) -> Text {
  _ = book_of(letters + lines) catch e { return "{e.line}: {e.message}" }
  "nothing"
}

test "reads a rule's letter, replacement and surroundings" {
  book = book_of(letters + "class Front = e i\nrule c -> s / # n _ Front\nrule g -> 0")
  expect book.rules == [
    Rule {
      letter: "c",
      choices: ["s"],
      before: [:word_edge, :one_of(Set.of(["n"]))],
      after: [:one_of(Set.of(["e", "i"]))],
    },
    Rule { letter: "g", choices: [""] },
  ]
}

test "V and C are the vowels and consonants, and a class may hold another" {
  book = book_of(letters + "class Soft = V n\nrule c -> s / Soft _ C")
  expect book.rules[0].before == [:one_of(Set.of(["a", "e", "i", "n"]))]
  expect book.rules[0].after == [:one_of(Set.of(["c", "g", "n", "ng"]))]
}

test "letters may be declared after their rules, or in another file" {
  book = read([Source { name: "a", text: "rule c -> k" }, Source { name: "b", text: letters }])
  expect book.rules.size == 1
}

test "skips comments, blank lines, a byte order mark and Windows line endings" {
  expect book_of("\u{feff}# Agreed in May\r\n\r\n  vowels\ta e\r\n").alphabet.letters.size == 2
}

test "an accent is the same however it's typed" {
  expect book_of("vowels a\u{308}\nrule ä -> ae").alphabet.has("ä")
}

test "a mistake names its file and line" {
  sources = [Source { name: "a", text: letters }, Source { name: "b", text: "\nrule x -> k" }]
  expect read(sources) fails Mistake { file: "b", line: 2, .. }
}

test "refuses mistakes in letters and classes" {
  expect mistake_in("vowel o").starts_with("3: a line can't begin with \"vowel\"")
  expect mistake_in("vowels") == "3: expected a line such as: vowels a e i o u"
  expect mistake_in("vowels n") == "3: \"n\" is declared twice"
  expect mistake_in("vowels O").starts_with("3: write \"O\" in lower case")
  expect mistake_in("vowels o, u").starts_with("3: \"o,\" can't be a spelling")
  expect mistake_in("class front = e") == "3: a class's name must begin with a capital"
  expect mistake_in("class V = e") == "3: there's already a class V"
  expect mistake_in("class Front e i") == "3: expected a line such as: class Front = e i"
  expect mistake_in("class Back = o") == "3: \"o\" isn't one of the vowels or consonants"
  expect mistake_in("prefixes na-") == "3: \"-\" isn't one of the vowels or consonants"
  expect mistake_in("suffixes ne -ga") == "3: \"-\" isn't one of the vowels or consonants"
  expect mistake_in("suffixes") == "3: expected a line such as: suffixes ne ka"
  expect mistake_in("onsets gn ga") == "3: \"ga\" isn't made of consonants"
}

test "refuses mistakes in rules" {
  expect mistake_in("rule c -> s / _ Front") == "3: there's no class Front"
  expect mistake_in("rule c -> s / na+ _") == "3: \"na\" isn't one of the prefixes"
  expect mistake_in("rule gn -> n") == "3: \"gn\" isn't one of the vowels or consonants"
  expect mistake_in("rule c -> K").starts_with("3: write \"K\" in lower case")

  expect mistake_in("rule g -> g|k").starts_with("3: \"g|k\" can't be a spelling")
  expect mistake_in("rule g -> g |").starts_with("3: expected a line such as: rule ")

  shapeless = each("c", "c k", "c ->", "c -> k s", "c -> k /", "c -> k / a", "c -> k / _ a _")
  expect mistake_in("rule {shapeless}").starts_with("3: expected a line such as: rule ")
}

test "refuses a rule that an earlier one hides" {
  hidden = "4: an earlier rule for \"c\" always wins, so this one is never used"
  expect mistake_in("rule c -> k\nrule c -> s / _ e") == hidden
  expect mistake_in("rule c -> k / a _ e\nrule c -> s / n a _ e #") == hidden
  expect mistake_in("rule c -> s / _ e\nrule c -> k") == "nothing"
}

test "refuses mistakes in the word list" {
  expect mistake_in("word ga = ka\nword ga = ka") == "nothing"
  expect mistake_in("word ga = ka\nword ga = ga")
    == "4: \"ga\" is already listed with another spelling"
  expect mistake_in("word ga = ka | ga\nword ga = ga | ka") == "nothing"
  expect mistake_in("word Ga = (G|K)a").starts_with("3: \"(G|K)a\" can't be a spelling")
  expect mistake_in("word ga-ga = kaka") == "3: \"ga-ga\" isn't a single word"
  expect mistake_in("word ga = ? ka") == "3: \"?\" isn't a word"
  expect mistake_in("word ga = Ka").starts_with("3: write \"Ka\" in lower case")
  expect mistake_in("word ga = (g|k)a").starts_with("3: \"(g|k)a\" can't be a spelling")
  expect mistake_in(each("word ga", "word ga =", "word ga ka", "word ga = ka |"))
    == "3: expected a line such as: word gaga = ghaga"
}

test "refuses mistakes in stems" {
  listed = "\"ga\" is already listed with another spelling"
  expect mistake_in("stem ga = ka\nstem ga = ka\nword ga = ka\nstem ga = ?") == "nothing"
  expect mistake_in("stem ga = ka\nstem Ga = Ga\nword GA = NA") == "nothing"
  expect mistake_in("stem ga = ka | ga") == "3: a stem can have only one spelling"
  expect mistake_in("stem ga = ka\nstem ga = ga") == "4: {listed}"
  expect mistake_in("word ga = ka\nstem ga = ga") == "4: {listed}"
  expect mistake_in("stem ga = ka\nword ga = ka | ga") == "3: {listed}"
  expect mistake_in("stem ga-ga = kaka") == "3: \"ga-ga\" isn't a single word"
  expect mistake_in("stem ga") == "3: expected a line such as: stem gaba = ghaba"
}

test "refuses a stem that respells a protected word" {
  expect mistake_in("stem Cin = Kin\n{each("name Cin", "borrowed cin")}")
    == "3: \"Cin\" is protected, so it can't have another spelling"
  expect mistake_in("stem Cin = Cin\nstem cin = kin\nname Cin") == "nothing"
}

test "refuses mistakes in names and borrowed words" {
  expect mistake_in(each("name Ana, Nina", "borrowed cin # from English", "name Ana = Anna"))
    .starts_with("3: put just one name")
  expect mistake_in("word cin = kin\nborrowed cin")
    == "3: \"cin\" is protected, so it can't have another spelling"
  expect mistake_in("word cin = cin\nborrowed cin") == "nothing"
  expect mistake_in("word Cin = Kin\nname Cin").starts_with("3: \"Cin\" is protected")
  expect mistake_in("word cin = kin\nname Cin") == "nothing"
}

test "refuses marks that couldn't be told apart" {
  expect mistake_in("passage < > >") == "3: expected a line such as: passage <en> </en>"
  expect mistake_in("passage <é>") == "3: \"<é>\" can't be a mark, as it can be typed in two ways"
  expect mistake_in("passage EN:") == "3: \"EN:\" can't be a mark, as it could be part of a word"
  expect mistake_in("passage < >\npassage < ]") == "4: \"<\" already begins another kind of passage"
}

test "refuses a mark that looks like another, which the stories would have" {
  expect mistake_in("passage \\en\u{200e}")
    == "3: \"\\en\u{200e}\" can't be a mark, as it has an invisible character"
}

test "refuses mistakes about signs" {
  expect mistake_in("consonants ''") == "3: \"''\" has more than one punctuation sign"
  expect mistake_in("vowels a\u{387}")
    == "3: \"\u{387}\" can't be a sign. Use \"·\", in the stories too"
  expect mistake_in("vowels a·") == "nothing"
  expect mistake_in("edge ' = letter") == "3: \"'\" isn't a sign that a letter has"
  expect mistake_in("consonants '\nedge ' = quote").starts_with("4: expected a line such as: edge")
  expect mistake_in("consonants '\nedge ' = letter\nedge ' = punctuation")
    == "5: \"'\" already has another meaning at an edge"
  expect mistake_in("vowels a:\npassage :: ::").starts_with("4: \"::\" can't be a mark")
}

test "an undeclared apostrophe can only be called punctuation, and only if another is declared" {
  undeclared = "3: \"‘\" isn't a sign that a letter has"
  expect mistake_in("edge ‘ = punctuation\nconsonants ng'") == "nothing"
  expect mistake_in("edge ‘ = {each("letter", "doubtful")}\nconsonants ng'") == undeclared
  expect mistake_in("edge ‘ = punctuation\nvowels a:") == undeclared
}

const odd_words = "a ng A V ' a: -> / _ | = # . + na+ 0 ? < \u{301} \u{ad} é İ"

test "any line is either read or refused by its number" (keyword: Keyword, picks: List<u8>) {
  known = odd_words.words().list()
  line = "{keyword.name} {picks.map(pick => known[Int(pick) % known.size]).join(" ")}"
  answer = mistake_in(line)
  expect answer == "nothing" or answer.starts_with("3: ")
}

test "refuses an unsure answer" {
  sure = "word gaba = ?\nword gumi = ghu mi\nword gima = ghi-ma\n"
  unsure = each(
    "word wagi = waghi?",
    "word wagi = ?waghi",
    "word wagi = \"waghi\"",
    "word wagi = wagi or waghi",
    "stem gaba = [?x?]",
  )
  sources = [
    Source { name: "rules.txt", text: glottal_rules },
    Source { name: "more.txt", text: sure + unsure },
  ]
  expect read(sources) fails Mistake { file: "more.txt", line: 4, .. }
}

test "a spelling may have a question mark, a quote or a bracket just if a letter or a rule has it" {
  sign = each("?\"“”„\u{201f}«»[]".char_list())
  spelling = each("{sign}ka", "k{sign}a", "ka{sign}", "na k{sign}a")
  line = each("word ga = ", "stem ga = ", "word Ga = N", "word ga = na | ") + spelling
  expect mistake_in(line).starts_with("3: ") and mistake_in(line).contains("looks unsure")

  known = each("consonants {sign}", "vowels e{sign}", "rule c -> k{sign}", "rule c -> k | {sign}")
  expect mistake_in("{line}\n{known}") == "nothing"
  other = if sign == '?' { "]" } else { "?" }
  expect mistake_in("{line}{other}\n{known}").contains("looks unsure")
}

test "a speaker's mark, or \"or\" between two words, is refused whatever is declared" {
  (keyword, known) = (each("word", "stem"), each("", "consonants [ ] ? or", "rule c -> [?]"))
  unsure = each("ga = [?ka?]", "ga = na[?ka?]", "ga = ka or na", "ga = a ka or na", "GA = KA OR NA")
  expect mistake_in("{keyword} {unsure}\n{known}").contains("looks unsure")

  sure = each("?", "or", "or ka", "ka or", "kora", "ka-or-na", "ka ora na")
  expect mistake_in("{keyword} ga = {sure}\n{known}") == "nothing"
}
