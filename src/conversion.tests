// Compares whole conversions with the slow model in model/.
import ./model/language {
  AtEdge, Book, Edges, Letter, ModelRule, Surrounding, Surroundings, borrowed, declarations,
  endings, entries, names, stems, with_endings, with_stems,
}
import ./model/stories { model_story }
import ./model/text { capitalized, from_chars }
import ./rulebook { Source }
import ./story

table Between | text: Str {
  space       | " "
  punctuation | ",” (12)…\r\n"
  hyphen      | "-"
  word_break  | "-\n"
  name        | " Xing\nTa. "
  passage     | "<ngata, Gi>"
}

type Word = List<Letter> where 1 <= it.size <= 7

// The program refuses a rule that can never be used. The model keeps it, to show that it isn't.
fn accepted_lines(rules: [ModelRule], edges: Edges) -> Text {
  var text = declarations(edges)
  for rule in rules {
    _ = rulebook.read([Source { name: "rules", text: text + rule.line() }]) catch e {
      expect e.message.ends_with("so this one is never used")
      continue
    }

    text.add(rule.line())
  }

  text
}

fn expect_as_model(rules: [ModelRule], stories: [Text], edges: Edges = Edges {}) {
  expect_as_model_by(Book { rules }, stories, edges)
}

fn expect_as_model_by(model: Book, stories: [Text], edges: Edges = Edges {}) {
  var lines = accepted_lines(model.rules, edges)
  for ending in model.endings { lines.add("suffixes {ending}\n") }
  for (stem, spelling) in model.stems { lines.add("stem {stem} = {spelling}\n") }
  book = rulebook.read([Source { name: "rules", text: lines }])
  for text in stories {
    expect (text, story.write(story.read(book, text))) == (text, model_story(model, edges, text))
  }
}

fn text_of(word: Word) -> Text { word.map(letter => letter.text).join("") }

test "a story is converted as the model says" (
  rules: List<ModelRule>,
  parts: List<(Word, Between)>,
) {
  expect_as_model(rules, [parts.map(((word, between)) => text_of(word) + between.text).join("")])
}

// Generated rules seldom meet a word that they fit, so this tries each on all the short words.
test "each kind of surrounding works on every word of up to four letters" {
  letters: List<Letter> = [:a, :i, :n, :g, :ng, :t, :r]
  var words: List<Word> = letters.map(letter => [letter]), next = 0
  while words[next].size < 4 {
    for letter in letters { words.push(words[next] + [letter]) }
    next += 1
  }

  items: Surroundings = [each(Surrounding.all)]
  (before, after) = each((items, Surroundings([])), (Surroundings([]), items))
  rules = letters.map(letter => ModelRule { letter, output: :new, before, after })
  expect_as_model(rules, [words.map(word => text_of(word)).join(" ")])
}

// Scraps are joined with nothing between them, so they make endings, prefixes and halves of names.
const scraps: List<Text> =
  names + borrowed + entries.map(((word, _)) => word) + halves + short_scraps + signs + separators

const halves: List<Text> = ["Xing", "Ta", "Gat", "Tr.", "Ra\u{301}n", "Tan", "gin", "tar", "Ra'it"]
const short_scraps: List<Text> = ["a", "an", "g", "i", "n", "r", "a\u{301}", "ta\u{301}", "x", "7"]
const signs: List<Text> = ["'", "’", "‘", ":", "ng'", "\u{ad}"]
const separators: List<Text> = [" ", "\r\n ", "-", "-\n", "\u{2010}\t\r", ".", "<ngata, <Gi> ta>"]

type Capitals = as_listed | small | first | all

fn Capitals.put_on(self, scrap: Str) -> Text {
  match self {
    :as_listed => scrap
    :small => scrap.lower_ascii()
    :first => capitalized(scrap)
    :all => scrap.upper_ascii().replace("á", "Á")
  }
}

// These change a word of every name, and leave some others alone.
const fixed_rules: List<ModelRule> = [
  ModelRule { letter: :t, output: :new, before: [], after: [] },
  ModelRule { letter: :ng, output: :other_old, before: [], after: [] },
  ModelRule { letter: :g, output: :two_sounds, before: [:word_edge], after: [:word_edge] },
  ModelRule { letter: :g, output: :old_pair, before: [], after: [] },
  ModelRule { letter: :n, output: :nothing, before: [], after: [:word_edge] },
  ModelRule { letter: :a, output: :new, before: [:word_edge], after: [:consonant, :any_prefix] },
]

const sign_rules: List<ModelRule> = [
  ModelRule { letter: :sign_alone, output: :new, before: [:consonant], after: [] },
  ModelRule { letter: :sign_last, output: :new, before: [], after: [] },
  ModelRule { letter: :sign_first, output: :new, before: [], after: [] },
  ModelRule { letter: :sign_between, output: :new, before: [], after: [] },
  ModelRule { letter: :long, output: :new, before: [], after: [] },
]

test "a story of names, endings, signs and accents is converted as the model says" (
  rules: List<ModelRule>,
  edges: Edges,
  picks: List<(u8, Capitals)>,
) {
  text = picks.map(((pick, style)) => style.put_on(scraps[Int(pick) % scraps.size])).join("")
  expect_as_model(rules, [text], edges)
  expect_as_model(rules + fixed_rules + sign_rules, [text], edges)
  expect_as_model_by(with_endings(rules + fixed_rules), [text], edges)
  expect_as_model_by(with_stems(rules + fixed_rules, edges), [text], edges)
}

test "any two scraps, together or apart, are converted as the model says" {
  (first, second) = each(
    (Capitals.as_listed, Capitals.as_listed),
    (Capitals.small, Capitals.small),
    (Capitals.first, Capitals.small),
    (Capitals.all, Capitals.all),
  )

  between = each("", "\n", "-\n")
  expect_as_model(fixed_rules, scraps.flat_map(left => {
    scraps.map(right => first.put_on(left) + between + second.put_on(right))
  }))
}

test "any scrap with signs around it is converted as the model says" {
  meaning = each(AtEdge.all)
  edges = Edges { straight: meaning, curly: meaning, colon: each(meaning, AtEdge.doubtful) }
  around: List<Text> = ["", "’", "'", ":", ":’", "’’", "‘", "‘’"]
  stories = scraps.flat_map(scrap => {
    around.flat_map(before => around.map(after => before + scrap + after))
  })

  expect_as_model(fixed_rules + sign_rules, stories, edges)
}

test "every short run of signs and of the letters that take them is cut as the model says" {
  parts: List<Text> = ["a", "A\u{301}", "n", "G", "ng", "r", "7", "'", "’", "‘", ":", "-", "\u{ad}"]
  var stories: List<Text> = [""]
  for _ in 0..4 {
    stories = stories.flat_map(start => parts.map(part => start + part))
  }

  meaning = each(AtEdge.all)
  edges = Edges { straight: meaning, curly: meaning, colon: meaning }
  expect_as_model(fixed_rules + sign_rules, stories, edges)
}

test "any scrap that's broken at any place is converted as the model says" {
  (before, after) = each(("", ""), ("an", ""), ("", "ga"), ("’", "’"), ("n", "'ra"), ("<", ">"))
  meaning = each(AtEdge.all)
  stories = scraps.flat_map(scrap => {
    chars = (before + scrap + after).char_list()
    List.filled_by(chars.size, at => from_chars(chars[..at]) + "-\n" + from_chars(chars[at..]))
  })

  expect_as_model(fixed_rules + sign_rules, stories, Edges {
    straight: meaning,
    curly: meaning,
    colon: meaning,
  })
}

test "any scrap with a prefix and endings is converted as the model says" {
  (style, prefix) = (
    each(Capitals.as_listed, Capitals.small, Capitals.first, Capitals.all),
    each("", "a", "an", "’"),
  )
  tails = (endings + ["", "r"]).flat_map(first => (endings + [""]).map(second => first + second))
  stories = scraps.flat_map(scrap => tails.map(tail => style.put_on(prefix + scrap + tail)))
  expect_as_model_by(with_endings(each(fixed_rules, fixed_rules + sign_rules)), stories)
}

test "any stem with a prefix and endings is converted as the model says" {
  style = each(Capitals.as_listed, Capitals.small, Capitals.first, Capitals.all)
  prefix = each("", "a", "an", "’")
  tails = (endings + ["", "r"]).flat_map(first => (endings + [""]).map(second => first + second))
  stories = stems.flat_map(((stem, _)) => tails.map(tail => style.put_on(prefix + stem + tail)))
  expect_as_model_by(with_stems(each(fixed_rules, sign_rules)), stories)
}

type Stack = List<u8> where it.size <= 3

test "a form is converted as the model says, whatever the rules are" (
  rules: List<ModelRule>,
  edges: Edges,
  style: Capitals,
  stack: Stack,
) {
  tail = stack.map(pick => endings[Int(pick) % endings.size]).join("")
  prefixes: List<Text> = ["", "a", "an"]
  stories =
    stems.flat_map(((stem, _)) => prefixes.map(prefix => style.put_on(prefix + stem + tail)))
  expect_as_model_by(with_stems(rules, edges), stories, edges)
}
