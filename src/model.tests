// Compares whole conversions with a slow model that is written from README.md and NOTES.md, and
// that calls none of the program's code.
import ./rulebook { Source }
import ./story

const vowels: List<Text> = ["a", "i", "á"]
const consonants: List<Text> = ["n", "g", "ng", "t", "r"]
const names: List<Text> = ["Xing Ta", "Rita", "Ana-Gat", "Tr. Rán", "N. Tan", "ti Ragi"]
const borrowed: List<Text> = ["tin", "gin tar", "ráta"]

// The words of those names, in lower case and without the initial.
const name_words: List<Text> = [
  "xing", "ta", "rita", "ana", "gat", "tr", "rán", "tan", "ti", "ragi",
]

const entries: List<(Text, Text)> = [
  ("gi", "ghi"),
  ("Gi", "Ki"),
  ("tá", "taa"),
  ("gat", "kat"),
  ("Nir", "Nil"),
  ("rir", "rir | lil"),
]

fn declarations() -> Text {
  var text = "vowels {vowels.join(" ")}\nconsonants {consonants.join(" ")}\n"
  text.add("onsets tr\nprefixes a an\npassage < >\n")
  for name in names { text.add("name {name}\n") }
  for phrase in borrowed { text.add("borrowed {phrase}\n") }
  for (word, spellings) in entries { text.add("word {word} = {spellings}\n") }
  text
}

table Letter | text: Str {
  a          | "a"
  i          | "i"
  n          | "n"
  g          | "g"
  ng         | "ng"
  t          | "t"
  r          | "r"
  accented   | "á"
}

table Output | written: Str | spelling: Str? {
  nothing    | "0"          | ""
  other_old  | "g"          | "g"
  old_pair   | "ng"         | "ng"
  new        | "k"          | "k"
  two_sounds | "g | k"      | none
}

table Surrounding | written: Str {
  vowel           | "V"
  consonant       | "C"
  g               | "g"
  word_edge       | "#"
  syllable_edge   | "."
  any_prefix      | "+"
  prefix_an       | "an+"
}

type Surroundings = List<Surrounding> where it.size <= 2
data ModelRule { letter: Letter, output: Output, before: Surroundings, after: Surroundings }

fn ModelRule.line(self) -> Text {
  (before, after) = (@before.map(item => item.written), @after.map(item => item.written))
  "rule {@letter.text} -> {@output.written} / {before.join(" ")} _ {after.join(" ")}\n"
}

// A word's letters, and the prefix that it's taken to have, or "".
data Parse { letters: List<Text>, prefix: Text }

fn is_vowel(letter: Str) -> Bool { vowels.has(letter) }

fn Parse.has_edge(self, edge: Surrounding, gap: Int) -> Bool {
  (left, right) = (@letters[..gap], @letters[gap..])
  if edge is :any_prefix { return @prefix != "" and left.join("") == @prefix }
  if edge is :prefix_an { return @prefix == "an" and left.join("") == @prefix }
  if left.is_empty() or right.is_empty() { return true }
  if edge is :word_edge or not left.any(letter => is_vowel(letter)) { return false }

  last = left[left.size - 1]
  match right.find_where(letter => is_vowel(letter)) {
    some(0) => is_vowel(last)
    some(1) => not (last == "t" and right[0] == "r")
    some(2) => right[0] == "t" and right[1] == "r"
    else => false
  }
}

// Walks away from a gap, to the left if `step` is -1 and to the right if it's 1.
fn Parse.finds(self, items: [Surrounding], gap: Int, step: Int) -> Bool {
  item = items.first() else return true
  if item is not :vowel | :consonant | :g {
    return @has_edge(item, gap) and @finds(items[1..], gap, step)
  }

  letter = @letters.get(if step < 0 { gap - 1 } else { gap }) else return false
  fits = if item is :g { letter == "g" } else { is_vowel(letter) == (item is :vowel) }
  fits and @finds(items[1..], gap + step, step)
}

fn Parse.spelling(self, rules: [ModelRule]) -> Text? {
  var spelling = ""
  for at, letter in @letters {
    fitting = rules.first_where(rule => {
      rule.letter.text == letter
        and @finds(rule.before.reversed(), at, -1)
        and @finds(rule.after, at + 1, 1)
    })

    spelling.add(if fitting is some(rule) { try rule.output.spelling } else { letter })
  }

  spelling
}

fn composed(text: Str) -> Text { text.replace("a\u{301}", "á").replace("A\u{301}", "Á") }
fn lower(text: Str) -> Text { composed(text).lower_ascii().replace("Á", "á") }
fn upper(text: Str) -> Text { composed(text).upper_ascii().replace("á", "Á") }

fn capitalized(text: Str) -> Text {
  var start = ""
  for c in text.chars {
    start.push_char(c)
    if upper(start) != lower(start) { break }
  }

  upper(start) + text[start.size..]
}

// Returns each spelling that the word list gives a word.
fn listed_spellings(word: Str) -> List<Text> {
  var found = List<Text>()
  for (entry, spellings) in entries {
    choices = spellings.split_text(" | ")
    if word == entry { return choices.map(choice => copy choice) }

    if word == capitalized(lower(word)) {
      if entry == lower(word) { found = choices.map(choice => capitalized(choice)) }
    } else if word == upper(entry) {
      for choice in choices { found.push_unique(upper(choice)) }
    }
  }

  found
}

// Takes the longest letter each time. Returns none if there's none, or another reaches past it.
fn letters_of(word: Str) -> List<Text>? {
  declared = vowels + consonants
  var letters = List<Text>(), rest = word
  while not rest.is_empty() {
    letter = try declared.filter(each => rest.starts_with(each)).max_by(each => each.size)
    for inside in 1..letter.size {
      is_crossed = declared.any(other => {
        rest.bytes[inside..].starts_with(other) and inside + other.size > letter.size
      })

      if is_crossed { return none }
    }

    letters.push(letter)
    rest = rest[letter.size..]
  }

  letters
}

fn by_rules(rules: [ModelRule], word: Str) -> Text? {
  plain = lower(word)
  letters = try letters_of(plain)
  var prefixes = List<Text>()
  for size in 1..letters.size {
    if letters[..size].join("") is "a" | "an" { prefixes.push(letters[..size].join("")) }
  }

  if prefixes.is_empty() { prefixes.push("") }
  spelling = try Parse { letters, prefix: prefixes[0] }.spelling(rules)
  if spelling == "" { return none }

  for prefix in prefixes.filter(each => each != "") {
    if Parse { letters, prefix }.spelling(rules) != spelling { return none }

    stem = plain[prefix.size..]
    if listed_spellings(stem).any(listed => not spelling.ends_with(listed)) { return none }
    if (name_words + borrowed).has(stem) and not spelling.ends_with(stem) { return none }
  }

  if word == plain { return spelling }
  if name_words.any(name => plain.starts_with(name) and not spelling.starts_with(name)) {
    return none
  }

  if word == capitalized(plain) { return capitalized(spelling) }
  if word == upper(plain) { upper(spelling) } else { none }
}

// Returns none for a word that has to be marked.
fn model_word(rules: [ModelRule], word: Str) -> Text? {
  match listed_spellings(word) {
    [] => by_rules(rules, word)
    [spelling] => spelling
    else => none
  }
}

type Kind = word | space | other
data Unit { text: Text, kind: Kind }

fn is_letter(c: Char) -> Bool { c is 'a'..='z' | 'A'..='Z' | 'á' | 'Á' }
fn is_word_char(c: Char) -> Bool { is_letter(c) or c is '0'..='9' | '\u{301}' }

// Cuts a story into words, runs of spaces, and all else. A passage is one unit.
fn units_of(text: Str) -> List<Unit> {
  var units = List<Unit>(), depth = 0
  for c in text.chars {
    kind: Kind = if is_word_char(c) { :word } else if c.is_space() { :space } else { :other }
    goes_on = depth > 0 or (kind is not :other and units.last()?.kind == kind)
    if not goes_on { units.push(Unit { text: "", kind }) }
    units[units.size - 1].text.push_char(c)
    if c == '<' { depth += 1 } else if c == '>' { depth -= 1 }
  }

  units
}

const names_as_written = Set.of(names.flat_map(name => [name, capitalized(name), upper(name)]))
const most_units_in_a_phrase = 4

// Says for each unit whether it's part of a name or a borrowed phrase.
fn protected_units(units: [Unit]) -> List<Bool> {
  var is_protected = List.filled(units.size, false)
  for first in 0..units.size {
    var phrase = ""
    for last in first..min(first + most_units_in_a_phrase, units.size) {
      phrase.add(if units[last].kind is :space { " " } else { composed(units[last].text) })
      if names_as_written.has(phrase) or borrowed.has(lower(phrase)) {
        for at in first..=last { is_protected[at] = true }
      }
    }
  }

  is_protected
}

fn model_story(rules: [ModelRule], text: Str) -> Text {
  units = units_of(text)
  is_protected = protected_units(units)
  var converted = ""
  for at, unit in units {
    if is_protected[at] or unit.kind is not :word or not unit.text.char_list().any(is_letter) {
      converted.add(unit.text)
    } else if model_word(rules, composed(unit.text)) is some(spelling) {
      converted.add(if spelling == composed(unit.text) { unit.text } else { spelling })
    } else {
      converted.add("[?{unit.text}?]")
    }
  }

  converted
}

table Between | text: Str {
  space       | " "
  punctuation | ",” (12)…\r\n"
  hyphen      | "-"
  name        | " Xing\nTa. "
  passage     | "<ngata, Gi>"
}

type Word = List<Letter> where 1 <= it.size <= 7

// The program refuses a rule that can never be used. The model keeps it, to show that it isn't.
fn accepted_lines(rules: [ModelRule]) -> Text {
  var text = declarations()
  for rule in rules {
    _ = rulebook.read([Source { name: "rules", text: text + rule.line() }]) catch e {
      expect e.message.ends_with("so this one is never used")
      continue
    }

    text.add(rule.line())
  }

  text
}

fn expect_as_model(rules: [ModelRule], stories: [Text]) {
  book = rulebook.read([Source { name: "rules", text: accepted_lines(rules) }])
  for text in stories {
    expect (text, story.write(story.read(book, text))) == (text, model_story(rules, text))
  }
}

fn text_of(word: Word) -> Text { word.map(letter => letter.text).join("") }

test "a story is converted as the model says" (
  rules: List<ModelRule>,
  parts: List<(Word, Between)>,
) {
  expect_as_model(rules, [parts.map(((word, between)) => text_of(word) + between.text).join("")])
}

// Generated rules seldom meet a word that they fit, so this tries each on all the short words.
test "each kind of surrounding works on every word of up to four letters" {
  letters: List<Letter> = [:a, :i, :n, :g, :ng, :t, :r]
  var words: List<Word> = letters.map(letter => [letter]), next = 0
  while words[next].size < 4 {
    for letter in letters { words.push(words[next] + [letter]) }
    next += 1
  }

  items: Surroundings = [each(Surrounding.all)]
  (before, after) = each((items, Surroundings([])), (Surroundings([]), items))
  rules = letters.map(letter => ModelRule { letter, output: :new, before, after })
  expect_as_model(rules, [words.map(word => text_of(word)).join(" ")])
}

// Scraps are joined with nothing between them, so they make endings, prefixes and halves of names.
const scraps: List<Text> =
  names + borrowed + entries.map(((word, _)) => word) + halves + short_scraps + separators

const halves: List<Text> = ["Xing", "Ta", "Gat", "Tr.", "Ra\u{301}n", "Tan", "gin", "tar"]
const short_scraps: List<Text> = ["a", "an", "g", "i", "n", "r", "a\u{301}", "ta\u{301}", "x", "7"]
const separators: List<Text> = [" ", "\r\n ", "-", ".", "<ngata, <Gi> ta>"]

type Capitals = as_listed | small | first | all

fn Capitals.put_on(self, scrap: Str) -> Text {
  match self {
    :as_listed => scrap
    :small => scrap.lower_ascii()
    :first => capitalized(scrap)
    :all => scrap.upper_ascii().replace("á", "Á")
  }
}

// These change a word of every name, and leave some others alone.
const fixed_rules: List<ModelRule> = [
  ModelRule { letter: :t, output: :new, before: [], after: [] },
  ModelRule { letter: :ng, output: :other_old, before: [], after: [] },
  ModelRule { letter: :g, output: :two_sounds, before: [:word_edge], after: [:word_edge] },
  ModelRule { letter: :g, output: :old_pair, before: [], after: [] },
  ModelRule { letter: :n, output: :nothing, before: [], after: [:word_edge] },
  ModelRule { letter: :a, output: :new, before: [:word_edge], after: [:consonant, :any_prefix] },
]

test "a story of names, endings, capitals and accents is converted as the model says" (
  rules: List<ModelRule>,
  picks: List<(u8, Capitals)>,
) {
  text = picks.map(((pick, style)) => style.put_on(scraps[Int(pick) % scraps.size])).join("")
  expect_as_model(rules, [text])
  expect_as_model(rules + fixed_rules, [text])
}

test "any two scraps, together or apart, are converted as the model says" {
  (first, second) = each(
    (Capitals.as_listed, Capitals.as_listed),
    (Capitals.small, Capitals.small),
    (Capitals.first, Capitals.small),
    (Capitals.all, Capitals.all),
  )

  between = each("", "\n")
  expect_as_model(fixed_rules, scraps.flat_map(left => {
    scraps.map(right => first.put_on(left) + between + second.put_on(right))
  }))
}
