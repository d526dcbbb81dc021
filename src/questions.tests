import ./helpers { book_of, ending_rules, glottal_rules, letters_only }

fn sheet_of(book: Rulebook, stories: [Source]) -> Sheet {
  var sheet = Sheet.new()
  for source in stories { sheet.add_story(book, source, story.read(book, source.text)) }
  sheet
}

fn pig(text: Str) -> List<Source> { [Source { name: "pig", text }] }

fn sheet_for(rules: Str, text: Str) -> Text { sheet_of(book_of(rules), pig(text)).text() }

fn entries(sheet: Str) -> List<Str> { sheet.lines().filter(line => line.starts_with("word ")) }

test "asks once about each word, commonest first, with examples" {
  expect sheet_for(letters_only + "rule g -> g | gh", "za Ga,\r\nga") == """
    # ga, 2 times: a letter stands for two sounds: (g|gh)a
    #   pig, line 1: za [?Ga?], ga
    #   pig, line 2: za Ga, [?ga?]
    word ga = ?

    # za, 1 time: "z" (U+007A) isn't a declared letter
    #   pig, line 1: [?za?] Ga, ga
    word za = ?

    """
}

test "shows three examples, each with a few whole words" {
  long = "mamama ".repeat(6)
  expect sheet_for(letters_only, "{long}za {long}").lines()[1]
    == "#   pig, line 1: … mamama mamama mamama mamama [?za?] mamama mamama mamama mamama …"
  expect sheet_for(letters_only, "za ".repeat(5)).count("pig, line") == 3
}

test "keeps a word's capitals where they're the cause" {
  sheet = sheet_for(letters_only + "rule c -> k\nname Cora", "Corapa zaMa")
  expect sheet.contains("word Corapa = ?") and sheet.contains("word zaMa = ?")
}

test "doesn't ask for one spelling of a word that's listed with two" {
  sheet = sheet_for(letters_only + "word ga = ga | gha", "ga")
  expect sheet.starts_with("# ga, 1 time: it's listed as ga or gha")
    and not sheet.contains("\nword")
}

test "doesn't ask about the common word, if it's the name that's listed with two spellings" {
  sheet = sheet_for(letters_only + "rule g -> g | gh\nword Ga = Ga | Gha", "Ga")
  expect sheet.starts_with("# Ga, 1 time: it's listed as Ga or Gha") and entries(sheet) == []
}

test "doesn't ask for the spelling of a word that's only in doubt inside a phrase" {
  rules = letters_only + "consonants d\nrule d -> t\nname de Luna\n"
  expect sheet_for(rules, "de Lunapa de") == """
    # de, 1 time: it may be in a name or a borrowed phrase, so list that form or choose in each story
    #   pig, line 1: [?de?] Lunapa de

    """
  expect sheet_for(rules + "name de Lunapa", "de Lunapa de") == ""
}

test "says that a word may be broken, and doesn't ask for its parts' spellings" {
  why =
    "the word may be broken at a line's end, or be in a phrase that is, so settle it in the story"
  expect sheet_for(letters_only + "rule c -> k\nname ca Cora", "ca Co-\r\nra") == """
    # ca, 1 time: {why}
    #   pig, line 1: [?ca?] Co- ra

    # Co, 1 time: {why}
    #   pig, line 1: ca [?Co?]- ra

    # ra, 1 time: {why}
    #   pig, line 2: ca Co- [?ra?]

    """
}

test "keeps a broken word's part apart from the same word with another doubt" {
  rules = letters_only + each("rule g -> g | gh", "word ga = ga | gha", "rule g -> k\nname ga Luna")
  sheet = sheet_for(rules, "ga Lunapa ga-\nza")
  expect sheet.count("# ga, 1 time") == 2 and sheet.count("may be broken") == 2
  expect entries(sheet) == entries(sheet_for(rules, "ga Lunapa"))
}

test "asks once about a word, however its accents were typed" {
  expect entries(sheet_for(letters_only, "zéMa ze\u{301}Ma zé ze\u{301}"))
    == ["word zéMa = ?", "word zé = ?"]
}

test "says when prefixes disagree, or nothing would be left" {
  sheet = sheet_for(letters_only + "prefixes na nam\nrule b -> p / + _\nrule h -> 0", "namba hh")
  expect sheet.contains("# namba, 1 time: more than one prefix fits: namba or nampa\n")
  expect sheet.contains("# hh, 1 time: the rules would leave nothing of it\n")
}

test "a story's control characters don't reach the sheet" {
  expect not sheet_for(letters_only, "\u{1b}[2 za").contains("\u{1b}")
}

test "an answer about a stem raises a question about its prefixed form" {
  rules = letters_only + "consonants '\nrule ' -> 0\nprefixes ca\n"
  expect entries(sheet_for(rules, "'ca ca'ca")) == ["word 'ca = ?"]
  expect entries(sheet_for(rules + "word 'ca = ma", "'ca ca'ca")) == ["word ca'ca = ?"]
}

test "answering the sheet leaves no word marked, except for a break" (parts: List<Part>) {
  lines = "consonants ' gw\nrule g -> g | gh\nrule c -> k\nrule ' -> 0\nprefixes ca\nname Ca\n"
  text = parts.map(part => part.text).join("")
  sheet = sheet_for(letters_only + lines, text)
  expect sheet_for(letters_only + lines + sheet, text) == sheet

  // An answer can make a word an exception, and so raise questions about words that hold it.
  var answered = copy lines, asked = sheet
  while entries(asked) != [] {
    expect entries(asked).all(entry => not answered.contains(entry.replace("?", "ma")))
    answered.add(asked.replace(" = ?", " = ma"))
    asked = sheet_for(letters_only + answered, text)
    expect asked.count("it may hold") + asked.count("at its edge") == entries(asked).size
  }

  expect asked == "" or text.contains("\u{ad}")
  expect asked.count(" time") == asked.count("may be broken")
}

test "an answer settles the word that it was asked about, whatever is listed already" {
  listed = each("", "word Ga = Ga | Gha", "word GA = GA | GHA", "word Ga = Ga\nword gA = ghA")
  rules = letters_only + "rule g -> g | gh\n{listed}\n"
  text = each("ga", "Ga", "GA", "gA")
  sheet = sheet_for(rules, text)
  expect entries(sheet) == [] or sheet_for(rules + sheet.replace(" = ?", " = ma"), text) == ""
}

fn sheet_by_stems(rules: Str, stories: [Source]) -> Text {
  book = book_of(rules)
  sheet_of(book, stories).text_by_stems(book)
}

test "asks about stems, and about each word that none could settle" {
  stories = [
    Source { name: "a.txt", text: "gune guneka gunega" },
    Source { name: "b.txt", text: "Corane Coraka" },
  ]
  expect sheet_by_stems(ending_rules + "name Cora", stories) == """
    # gune, 2 times: it may be the stem of these words
    #   gune, guneka
    #   a.txt, line 1: [?gune?] guneka gunega
    #   a.txt, line 1: gune [?guneka?] gunega
    stem gune = ?

    # Cora, 2 times: it may be the stem of these words
    #   Corane, Coraka
    #   b.txt, line 1: [?Corane?] Coraka
    #   b.txt, line 1: Corane [?Coraka?]
    stem Cora = ?

    # gunega, 1 time: a letter stands for two sounds: (g|gh)une(g|gh)a
    #   a.txt, line 1: gune guneka [?gunega?]
    word gunega = ?

    """
}

// Leaves out the examples and the blank lines.
fn outline_by_stems(rules: Str, text: Str) -> List<Text> {
  sheet = sheet_by_stems(rules, pig(text))
  sheet.lines().filter(line => line != "" and not line.contains("pig, line")).map(line => copy line)
}

test "lists a stem's words eight to a line" {
  expect outline_by_stems(ending_rules, "go gone goka goca nago nagone nagoka nagoca gonene goka")
    == [
      "# go, 10 times: it may be the stem of these words",
      "#   goka, go, gone, goca, nago, nagone, nagoka, nagoca",
      "#   gonene",
      "stem go = ?",
    ]
}

test "lists and counts a word under each picked stem that could settle it" {
  expect outline_by_stems(ending_rules + "suffixes e i", "go goka gone goni goni goni") == [
    "# gon, 4 times: it may be the stem of these words",
    "#   goni, gone",
    "stem gon = ?",
    "# go, 3 times: it may be the stem of these words",
    "#   go, goka, gone",
    "stem go = ?",
  ]
}

test "marks that no stem could settle keep their questions" {
  rules =
    ending_rules + "stem gaba = ghaba\nstem cab = kap\nword goka = goka | ghoka\nborrowed jam bun"
  book = book_of(rules)
  sheet = sheet_of(book, pig("gabaga gabagane cabne cabka goka go go-\nne jam bunne"))
  expect sheet.text_by_stems(book) == sheet.text()
  expect sheet.text().contains("# gabaga, 1 time: a letter stands for two sounds")
  expect sheet.text().contains("# cabne, 1 time: it may hold the name or listed word \"cab\"")
}

// A word with hundreds of endings is slow to group, so test/size.sh tries that on the built
// program.
type FewParts = List<Part> where it.size <= 60

test "a sheet by stems can be read as rules, and leaves out no word" (parts: FewParts) {
  rules = ending_rules + "consonants ' gw\nprefixes ca\nsuffixes 'ca a'\nname Ca\n"
  typed = parts.map(part => part.text).join("")
  text = "{typed} {typed}ca {typed}ne ca{typed}"
  sheet = sheet_by_stems(rules, pig(text))
  expect sheet_by_stems(rules + sheet, pig(text)) == sheet

  plain = sheet_of(book_of(rules), pig(text))
  outline = outline_by_stems(rules, text).join(" ").replace(",", "")
  for _, question in plain.questions { expect outline.words().has(question.word) }
}

table Part   | text: Str {
  ga         | "ga"
  ca         | "ca"
  name       | "Ca"
  capitals   | "GA"
  overlap    | "ngw"
  accent     | "e\u{301}"
  dotted     | "İ"
  digit      | "2"
  quote      | "'"
  curly      | "’"
  invisible  | "\u{ad}"
  space      | " "
  line_break | "\n"
}

test "a name with an ending isn't counted under the common word" {
  book = book_of(glottal_rules + "name Gora")
  sheet = sheet_of(book, [
    Source { name: "pig.txt", text: "gorane, gorane." },
    Source { name: "moon.txt", text: "Cuma Gorane." },
  ])

  expect each(sheet.text(), sheet.text_by_stems(book)) == """
    # gorane, 2 times: a letter stands for two sounds: (g|gh)orane
    #   pig.txt, line 1: [?gorane?], gorane.
    #   pig.txt, line 1: gorane, [?gorane?].
    word gorane = ?

    # Gorane, 1 time: it may hold the name or listed word "gora"
    #   moon.txt, line 1: Cuma [?Gorane?].
    word Gorane = ?

    """
}

test "a word is asked about apart just if the common word's answer may well respell its name" {
  rules = letters_only
    + "suffixes ne\nrule c -> k\nrule g -> g | gh\nname Cora\nname Zo\nname Tama\nname Lin\n"
  sheet = sheet_for(rules + "word lin = rin", "Corago Zone Linne Tamago tamago")
  expect entries(sheet) == ["word tamago = ?", "word Corago = ?", "word Zone = ?", "word Linne = ?"]
  expect sheet.count("it may hold the name") == 3
}

test "a name keeps its question once the common word is answered" {
  answer = each("ghorane", "gorane | ghorane")
  sheet = sheet_for(letters_only + "rule g -> g | gh\nname Gora\nword gorane = {answer}", "Gorane")
  expect sheet == sheet_for(letters_only + "rule g -> g | gh\nname Gora", "Gorane")
}

test "a name and a common word don't share a question about their stem" {
  expect outline_by_stems(ending_rules + "name Gora", "gorane Gorane goraka Goraka") == [
    "# gora, 2 times: it may be the stem of these words",
    "#   gorane, goraka",
    "stem gora = ?",
    "# Gora, 2 times: it may be the stem of these words",
    "#   Gorane, Goraka",
    "stem Gora = ?",
  ]
  expect outline_by_stems(ending_rules + "name Ana Gaba\nword gaba = ghaba", "Gaba GABA")
    .has("stem Gaba = ?")
}
