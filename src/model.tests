// Compares whole conversions with a slow model that is written from README.md, and that calls none
// of the program's code.
import ./rulebook { Source }
import ./story

const declarations = """
  vowels a i
  consonants n g ng t r
  onsets tr
  prefixes a an
  word gi = ghi
  name Xing Ta
  passage < >

  """

type Letter = a | i | n | g | ng | t | r

table Output | written: Str | spelling: Str? {
  nothing    | "0"          | ""
  other_old  | "g"          | "g"
  old_pair   | "ng"         | "ng"
  new        | "k"          | "k"
  two_sounds | "g | k"      | none
}

table Surrounding | written: Str {
  vowel           | "V"
  consonant       | "C"
  g               | "g"
  word_edge       | "#"
  syllable_edge   | "."
  any_prefix      | "+"
  prefix_an       | "an+"
}

type Surroundings = List<Surrounding> where it.size <= 2
data ModelRule { letter: Letter, output: Output, before: Surroundings, after: Surroundings }

fn ModelRule.line(self) -> Text {
  (before, after) = (@before.map(item => item.written), @after.map(item => item.written))
  "rule {@letter.name} -> {@output.written} / {before.join(" ")} _ {after.join(" ")}\n"
}

// A word's letters, and the prefix that it's taken to have, or "".
data Parse { letters: List<Text>, prefix: Text }

fn is_vowel(letter: Str) -> Bool { letter == "a" or letter == "i" }

fn Parse.has_edge(self, edge: Surrounding, gap: Int) -> Bool {
  (left, right) = (@letters[..gap], @letters[gap..])
  if edge is :any_prefix { return @prefix != "" and left.join("") == @prefix }
  if edge is :prefix_an { return @prefix == "an" and left.join("") == @prefix }
  if left.is_empty() or right.is_empty() { return true }
  if edge is :word_edge or not left.any(letter => is_vowel(letter)) { return false }

  last = left[left.size - 1]
  match right.find_where(letter => is_vowel(letter)) {
    some(0) => is_vowel(last)
    some(1) => not (last == "t" and right[0] == "r")
    some(2) => right[0] == "t" and right[1] == "r"
    else => false
  }
}

// Walks away from a gap, to the left if `step` is -1 and to the right if it's 1.
fn Parse.finds(self, items: [Surrounding], gap: Int, step: Int) -> Bool {
  item = items.first() else return true
  if item is not :vowel | :consonant | :g {
    return @has_edge(item, gap) and @finds(items[1..], gap, step)
  }

  letter = @letters.get(if step < 0 { gap - 1 } else { gap }) else return false
  fits = if item is :g { letter == "g" } else { is_vowel(letter) == (item is :vowel) }
  fits and @finds(items[1..], gap + step, step)
}

fn Parse.spelling(self, rules: [ModelRule]) -> Text? {
  var spelling = ""
  for at, letter in @letters {
    fitting = rules.first_where(rule => {
      rule.letter.name == letter
        and @finds(rule.before.reversed(), at, -1)
        and @finds(rule.after, at + 1, 1)
    })

    spelling.add(if fitting is some(rule) { try rule.output.spelling } else { letter })
  }

  spelling
}

// Returns none for a word that has to be marked.
fn model_word(rules: [ModelRule], word: Str) -> Text? {
  if word == "gi" { return "ghi" }

  letters = word.replace("ng", "N").char_list().map(c => "{c}".replace("N", "ng"))
  var prefixes = List<Text>()
  for size in 1..letters.size {
    if letters[..size].join("") is "a" | "an" { prefixes.push(letters[..size].join("")) }
  }

  if prefixes.is_empty() { prefixes.push("") }
  spelling = try Parse { letters, prefix: prefixes[0] }.spelling(rules)
  for prefix in prefixes {
    if Parse { letters, prefix }.spelling(rules) != spelling { return none }

    stem = word[prefix.size..]
    if stem == "gi" and not spelling.ends_with("ghi") { return none }
    if prefix != "" and stem == "ta" and not spelling.ends_with("ta") { return none }
  }

  if spelling == "" { none } else { spelling }
}

table Between | text: Str {
  space       | " "
  punctuation | ",” (12)…\r\n"
  hyphen      | "-"
  name        | " Xing\nTa. "
  passage     | "<ngata, Gi>"
}

type Word = List<Letter> where 1 <= it.size <= 7

// The program refuses a rule that can never be used. The model keeps it, to show that it isn't.
fn accepted_lines(rules: [ModelRule]) -> Text {
  var text = copy declarations
  for rule in rules {
    _ = rulebook.read([Source { name: "rules", text: text + rule.line() }]) catch e {
      expect e.message.ends_with("so this one is never used")
      continue
    }

    text.add(rule.line())
  }

  text
}

fn expect_as_model(rules: [ModelRule], parts: [(Word, Between)]) {
  var text = "", expected = ""
  for (letters, between) in parts {
    word = letters.map(letter => letter.name).join("")
    text.add(word + between.text)
    expected.add((model_word(rules, word) else "[?{word}?]") + between.text)
  }

  book = rulebook.read([Source { name: "rules", text: accepted_lines(rules) }])
  expect story.write(story.read(book, text)) == expected
}

test "a story is converted as the model says" (
  rules: List<ModelRule>,
  parts: List<(Word, Between)>,
) {
  expect_as_model(rules, parts)
}

// Generated rules seldom meet a word that they fit, so this tries each on all the short words.
test "each kind of surrounding works on every word of up to four letters" {
  var words: List<Word> = Letter.all.map(letter => [letter]), next = 0
  while words[next].size < 4 {
    for letter in Letter.all { words.push(words[next] + [letter]) }
    next += 1
  }

  items: Surroundings = [each(Surrounding.all)]
  (before, after) = each((items, Surroundings([])), (Surroundings([]), items))
  rules = Letter.all.map(letter => ModelRule { letter, output: :new, before, after })
  expect_as_model(rules, words.map(word => (word, Between.space)))
}
