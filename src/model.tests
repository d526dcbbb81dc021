// Compares whole conversions with a slow model that is written from README.md and NOTES.md, and
// that calls none of the program's code.
import ./rulebook { Source }
import ./story

const vowels: List<Text> = ["a", "i", "á", "a:"]
const consonants: List<Text> = ["n", "g", "ng", "t", "r", "ng'", "'r", "’", "n-g"]
const names: List<Text> = ["Xing Ta", "Rita", "Ana-Gat", "Tr. Rán", "N. Tan", "ti Ragi", "Ra’it"]
const borrowed: List<Text> = ["tin", "gin tar", "ráta", "’gin"]

// The words of those names, in lower case and without the initial.
const name_words: List<Text> = [
  "xing", "ta", "rita", "ana", "gat", "tr", "rán", "tan", "ti", "ragi", "ra’it", "ra'it",
]

const protected_stems: List<Text> = name_words + ["n", "tin", "gin", "ráta", "’gin"]

const entries: List<(Text, Text)> = [
  ("gi", "ghi"),
  ("Gi", "Ki"),
  ("tá", "taa"),
  ("gat", "kat"),
  ("gatr", "gatl"),
  ("ritai", "litai"),
  ("Nir", "Nil"),
  ("rir", "rir | lil"),
  ("tin’", "tinq"),
  ("’ráta", "qrata"),
]

// What each sign is at the edge of a word. The hyphen of n-g can't be there.
type AtEdge = doubtful | letter | punctuation

data Edges {
  straight: AtEdge = :doubtful,
  curly: AtEdge = :doubtful,
  colon: AtEdge = :doubtful,
  undeclared_quotes: Bool = false,
}

const undeclared_sign = '‘'

fn Edges.of(self, sign: Char) -> AtEdge {
  if sign == undeclared_sign {
    return if @undeclared_quotes { :punctuation } else { :doubtful }
  }

  if sign == '\'' { @straight } else if sign == '’' { @curly } else { @colon }
}

fn declarations(edges: Edges) -> Text {
  var text = "vowels {vowels.join(" ")}\nconsonants {consonants.join(" ")}\n"
  text.add("onsets tr\nprefixes a an\npassage < >\n")
  for name in names { text.add("name {name}\n") }
  for phrase in borrowed { text.add("borrowed {phrase}\n") }
  for sign in "'’:‘".chars {
    if edges.of(sign) is not :doubtful { text.add("edge {sign} = {edges.of(sign).name}\n") }
  }

  for (word, spellings) in entries {
    // With punctuation at its edge, an entry would be refused.
    if word.contains("’") and edges.curly is :punctuation { continue }
    text.add("word {word} = {spellings}\n")
  }

  text
}

table Letter   | text: Str {
  a            | "a"
  i            | "i"
  n            | "n"
  g            | "g"
  ng           | "ng"
  t            | "t"
  r            | "r"
  accented     | "á"
  long         | "a:"
  sign_last    | "ng'"
  sign_first   | "'r"
  sign_alone   | "’"
  sign_between | "n-g"
}

table Output | written: Str | spelling: Str? {
  nothing    | "0"          | ""
  other_old  | "g"          | "g"
  old_pair   | "ng"         | "ng"
  new        | "k"          | "k"
  two_sounds | "g | k"      | none
}

table Surrounding | written: Str {
  vowel           | "V"
  consonant       | "C"
  g               | "g"
  word_edge       | "#"
  syllable_edge   | "."
  any_prefix      | "+"
  prefix_an       | "an+"
}

type Surroundings = List<Surrounding> where it.size <= 2
data ModelRule { letter: Letter, output: Output, before: Surroundings, after: Surroundings }

fn ModelRule.line(self) -> Text {
  (before, after) = (@before.map(item => item.written), @after.map(item => item.written))
  "rule {@letter.text} -> {@output.written} / {before.join(" ")} _ {after.join(" ")}\n"
}

// All that varies from one test to another, apart from the edges.
data Book { rules: List<ModelRule>, endings: List<Text> = [], stems: List<(Text, Text)> = [] }

// These make pairs with what's before them, with each other, and with a sign.
const endings: List<Text> = ["i", "ga", "n", "ti", "'ra", "i’"]

fn with_endings(rules: [ModelRule]) -> Book { Book { rules, endings } }

// Some are forms of each other or of exceptions, some are protected, and some begin with a name.
const stems: List<(Text, Text)> = [
  ("gir", "ghit"),
  ("giri", "ghiti"),
  ("girga", "ghirga"),
  ("Gir", "Kir"),
  ("agir", "aghit"),
  ("xi", "si"),
  ("gi", "ghi"),
  ("ri", "ri"),
  ("ni", "nii"),
  ("in", "iin"),
  ("tin", "tin"),
  ("Rita", "Rita"),
  ("ráta", "ráta"),
  ("tag", "tagh"),
  ("tar", "dar"),
  ("ragi", "raghi"),
  ("’ir", "qir"),
]

fn with_stems(rules: [ModelRule], edges: Edges = Edges {}) -> Book {
  accepted = stems.filter(((stem, _)) => not stem.contains("’") or edges.curly is not :punctuation)
  Book { rules, endings, stems: accepted }
}

fn Book.is_endings(self, text: Str) -> Bool {
  @endings.any(
    ending => text.strip_prefix(ending) is some(rest) and (rest == "" or @is_endings(rest))
  )
}

// A word's letters, and the prefix that it's taken to have, or "".
data Parse { letters: List<Text>, prefix: Text }

fn is_vowel(letter: Str) -> Bool { vowels.has(letter) }

fn Parse.has_edge(self, edge: Surrounding, gap: Int) -> Bool {
  (left, right) = (@letters[..gap], @letters[gap..])
  if edge is :any_prefix { return @prefix != "" and left.join("") == @prefix }
  if edge is :prefix_an { return @prefix == "an" and left.join("") == @prefix }
  if left.is_empty() or right.is_empty() { return true }
  if edge is :word_edge or not left.any(letter => is_vowel(letter)) { return false }

  last = left[left.size - 1]
  match right.find_where(letter => is_vowel(letter)) {
    some(0) => is_vowel(last)
    some(1) => not (last == "t" and right[0] == "r")
    some(2) => right[0] == "t" and right[1] == "r"
    else => false
  }
}

// Walks away from a gap, to the left if `step` is -1 and to the right if it's 1.
fn Parse.finds(self, items: [Surrounding], gap: Int, step: Int) -> Bool {
  item = items.first() else return true
  if item is not :vowel | :consonant | :g {
    return @has_edge(item, gap) and @finds(items[1..], gap, step)
  }

  letter = @letters.get(if step < 0 { gap - 1 } else { gap }) else return false
  fits = if item is :g {
    letter == "g"
  } else if item is :vowel {
    is_vowel(letter)
  } else {
    consonants.has(letter)
  }

  fits and @finds(items[1..], gap + step, step)
}

fn Parse.new_letters(self, rules: [ModelRule]) -> List<Text>? {
  new = @draft(rules)
  if new.has("?") { none } else { new }
}

// A letter that stands for two sounds becomes a question mark.
fn Parse.draft(self, rules: [ModelRule]) -> List<Text> {
  var new = List<Text>()
  for at, letter in @letters {
    fitting = rules.first_where(rule => {
      rule.letter.text == letter
        and @finds(rule.before.reversed(), at, -1)
        and @finds(rule.after, at + 1, 1)
    })

    new.push(if fitting is some(rule) { rule.output.spelling else "?" } else { letter })
  }

  new
}

fn composed(text: Str) -> Text { text.replace("a\u{301}", "á").replace("A\u{301}", "Á") }
fn lower(text: Str) -> Text { composed(text).lower_ascii().replace("Á", "á") }
fn upper(text: Str) -> Text { composed(text).upper_ascii().replace("á", "Á") }

fn capitalized(text: Str) -> Text {
  var start = ""
  for c in text.chars {
    start.push_char(c)
    if upper(start) != lower(start) { break }
  }

  upper(start) + text[start.size..]
}

// Returns each spelling that the word list gives a word.
fn listed_spellings(word: Str) -> List<Text> { spellings_in(entries, word) }

fn Book.guarded_spellings(self, word: Str) -> List<Text> {
  listed_spellings(word) + spellings_in(@stems, word)
}

fn spellings_in(list: [(Text, Text)], word: Str) -> List<Text> {
  var found = List<Text>()
  for (entry, spellings) in list {
    choices = spellings.split_text(" | ")
    if word == entry { return choices.map(choice => copy choice) }

    if word == capitalized(lower(word)) {
      if entry == lower(word) { found = choices.map(choice => capitalized(choice)) }
    } else if word == upper(entry) {
      for choice in choices { found.push_unique(upper(choice)) }
    }
  }

  found
}

// Takes the longest letter each time. Returns none if there's none, or another reaches past it.
fn letters_of(word: Str, undeclared: [Text] = []) -> List<Text>? {
  declared = vowels + consonants + undeclared
  var letters = List<Text>(), rest = word
  while not rest.is_empty() {
    letter = try declared.filter(each => rest.starts_with(each)).max_by(each => each.size)
    for inside in 1..letter.size {
      is_crossed = declared.any(other => {
        rest.bytes[inside..].starts_with(other) and inside + other.size > letter.size
      })

      if is_crossed { return none }
    }

    letters.push(letter)
    rest = rest[letter.size..]
  }

  letters
}

// Says for each byte of a word which letter it's in.
fn letter_indexes(letters: [Text]) -> List<Int> {
  var indexes = List<Int>()
  for at, letter in letters { indexes.grow_by(letter.size, at) }
  indexes
}

// Returns true if an exception with endings isn't spelled as it is alone.
fn overrules_with_endings(book: Book, word: Str, letters: [Text], new: [Text]) -> Bool {
  (plain, indexes) = (lower(word), letter_indexes(letters))
  for prefix in ["", "a", "an"] {
    if not plain.starts_with(prefix) { continue }

    for end in prefix.size + 1..plain.size {
      part = plain.slice(prefix.size, end) else continue
      if not book.is_endings(plain[end..]) { continue }

      (first, last) = (indexes[prefix.size], indexes[end - 1] + 1)
      is_protected = borrowed.has(part) or (prefix != "" and name_words.has(part))
      if is_protected and new[first..last] != letters[first..last] { return true }

      listed = if prefix == "" {
        book.guarded_spellings(word[..end])
      } else {
        book.guarded_spellings(part) + book.guarded_spellings(capitalized(part))
      }

      respelled = (letters[..first] + new[first..last] + letters[last..]).join("")
      if listed.any(spelling => prefix + lower(spelling) + plain[end..] != respelled) {
        return true
      }
    }
  }

  false
}

// Returns the old word, with stars over each letter that's replaced.
fn starred(letters: [Text], new: [Text]) -> Text {
  List
    .filled_by(letters.size, at => {
      if new[at] == letters[at] { letters[at] } else { "*".repeat(letters[at].size) }
    })
    .join("")
}

fn by_rules(book: Book, word: Str) -> Text? {
  plain = lower(word)
  letters = try letters_of(plain)
  var prefixes = List<Text>()
  for size in 1..letters.size {
    if letters[..size].join("") is "a" | "an" { prefixes.push(letters[..size].join("")) }
  }

  if prefixes.is_empty() { prefixes.push("") }
  spelling = (try Parse { letters, prefix: prefixes[0] }.new_letters(book.rules)).join("")
  if spelling == "" { return none }

  for prefix in prefixes {
    new = try Parse { letters, prefix }.new_letters(book.rules)
    if new.join("") != spelling or overrules_with_endings(book, word, letters, new) { return none }

    stars = starred(letters, new)
    for start in 0..plain.size {
      stem = plain.slice(start, plain.size) else continue
      before = plain[..start]
      is_after_sign = before.char_list().last() is some(c) and not is_word_char(c)
      if word != plain and (before is "" | "a" | "an" or is_after_sign) {
        if name_words.any(name => stem.starts_with(name) and not stars[start..].starts_with(name)) {
          return none
        }
      }

      if before is not "a" | "an" { continue }
      if protected_stems.has(stem) and not stars.ends_with(stem) { return none }

      // A prefix has no pairs, but its last letter may make one with the stem.
      first = if letters[start - 1].size == 1 { start } else { start - 1 }
      for listed in book.guarded_spellings(stem) + book.guarded_spellings(capitalized(stem)) {
        if plain[first..start] + lower(listed) != new[first..].join("") { return none }
      }
    }
  }

  with_capitals_of(word, spelling)
}

fn with_capitals_of(word: Str, spelling: Str) -> Text? {
  plain = lower(word)
  if word == plain { return spelling }
  if word == capitalized(plain) { return capitalized(spelling) }
  if word == upper(plain) { upper(spelling) } else { none }
}

// Returns true if there are no letters, or they can be cut into endings.
fn Book.are_endings(self, letters: [Text]) -> Bool {
  for size in 1..=letters.size {
    if @endings.has(letters[..size].join("")) and @are_endings(letters[size..]) { return true }
  }

  letters.is_empty()
}

// One way to read a word as a form. `is_as_bare` if the rules treat the stem as they do alone.
data Form { prefix: Text, stem: Text, new_prefix: Text, new_endings: Text, is_as_bare: Bool }

fn Book.forms_of(self, plain: Str) -> List<Form> {
  letters = letters_of(plain, ["x"]) else return []
  var found = List<Form>()
  for start in 0..letters.size {
    prefix = letters[..start].join("")
    for end in start + 1..=letters.size {
      if prefix is not "" | "a" | "an" or not @are_endings(letters[end..]) { continue }

      new = Parse { letters, prefix }.draft(@rules)
      found.push(Form {
        prefix,
        stem: letters[start..end].join(""),
        new_prefix: new[..start].join(""),
        new_endings: new[end..].join(""),
        is_as_bare: new[start..end]
          == Parse { letters: letters[start..end], prefix: "" }.draft(@rules),
      })
    }
  }

  found
}

// The answer has a question mark if it's in doubt.
fn Form.spelled(self, spelling: Str, is_protected: Bool) -> Text {
  if @is_as_bare or is_protected { @new_prefix + lower(spelling) + @new_endings } else { "?" }
}

fn by_stems_or_rules(book: Book, word: Str) -> Text? {
  plain = lower(word)
  var by_stems = List<Text>(), by_others = List<Text>()
  for form in book.forms_of(plain) {
    is_prefixed = form.prefix != ""
    written = if is_prefixed { form.stem } else { copy word[..form.stem.size] }
    as_name = if is_prefixed { capitalized(written) } else { written }
    is_protected = borrowed.has(form.stem) or names_as_written.has(written)
    by_stems += spellings_in(book.stems, written).map(each => form.spelled(each, is_protected))

    // A line for the whole word can only be here if it was for the common word.
    if form.stem != plain {
      by_others += (listed_spellings(written) + listed_spellings(as_name)).map(
        each => form.spelled(each, false)
      )
    }

    if is_protected or (as_name != form.stem and name_words.has(form.stem)) {
      by_others.push(form.spelled(form.stem, true))
    }
  }

  spelling = by_stems.first() else return by_rules(book, word)
  if spelling.has('?') or (by_stems + by_others).any(other => other != spelling) { return none }

  if word != plain and changes_a_name(book, plain, spelling) { return none }
  with_capitals_of(word, spelling)
}

// A name may have an unknown ending. No form of the model's stems holds a listed word across a
// pair.
fn changes_a_name(book: Book, plain: Str, spelling: Str) -> Bool {
  letters = letters_of(plain, ["x"]) else panic("a form has letters")
  for form in book.forms_of(plain) {
    new = Parse { letters, prefix: form.prefix }.draft(book.rules)
    for name in name_words {
      if plain.starts_with(form.prefix + name)
          and not spelling.starts_with(form.new_prefix + name) {
        return true
      }

      for at, letter in letters {
        if not letter.contains("’") and not letter.has('\'') { continue }

        signed = letter.first_chars(1) + name
        if letters[at..].join("").starts_with(signed)
            and not starred(letters[at..], new[at..]).bytes[signed.size - name.size..]
              .starts_with(name) {
          return true
        }
      }
    }
  }

  false
}

fn has_capital_line(list: [(Text, Text)], word: Str) -> Bool {
  list.any(((entry, _)) => entry != lower(entry) and (word == entry or word == upper(entry)))
}

// Returns true if an answer for the common word would take a name off this word's start.
fn loses_name(word: Str, signs_before: Int) -> Bool {
  if word == lower(word) or has_capital_line(entries, word) { return false }

  ["", word.first_chars(signs_before)].any(quote => name_words.any(name => {
    lower(word).starts_with(quote + name)
      and listed_spellings(word).any(new => not lower(new).trim_prefix(quote).starts_with(name))
  }))
}

// Returns none for a word that has to be marked. The word has `before` doubtful signs at its start,
// and `after` at its end.
fn model_word(book: Book, edges: Edges, word: Str, before: Int, after: Int) -> Text? {
  listed = listed_spellings(word)
  if loses_name(word, before) {
    has_capital_stem = book.forms_of(lower(word)).any(form => {
      form.prefix == "" and has_capital_line(book.stems, word[..form.stem.size])
    })

    if not has_capital_stem { return none }
  } else if listed.size > 0 {
    return if listed.size == 1 { listed[0] } else { none }
  }

  spelling = try as_letters(book, edges, word, before, after)
  if before > 0 {
    sign = word.first_chars(1)
    if sign + (try model_word(book, edges, word[sign.size..], 0, after)) != spelling { return none }
  }

  if after > 0 {
    rest = word.first_chars(word.char_count() - 1)
    if (try model_word(book, edges, rest, before, after - 1)) + word[rest.size..] != spelling {
      return none
    }
  }

  spelling
}

// Every way of putting declared apostrophes in the undeclared ones' places has to give one
// spelling.
fn as_letters(book: Book, edges: Edges, word: Str, before: Int, after: Int) -> Text? {
  typed = word.char_list()
  var readings: List<List<Char>> = [typed]
  for at, c in typed {
    if c != undeclared_sign or before <= at < typed.size - after { continue }
    readings =
      readings.flat_map(chars => edges.meant(typed, at).map(sign => retyped(chars, at, sign)))
  }

  var spellings = List<Text>()
  for chars in readings {
    is_listed = chars != typed and listed_spellings(joined(chars)).size > 0
    var new = (try if is_listed {
      model_word(book, edges, joined(chars), before, after)
    } else {
      by_stems_or_rules(book, joined(chars))
    }).char_list()

    // A sign that the rules leave alone comes through as it was typed.
    if new[0] == chars[0] { new[0] = typed[0] }
    for back in 1..=min(after, new.size) {
      if new[new.size - back] != chars[chars.size - back] { break }
      new[new.size - back] = typed[typed.size - back]
    }

    spellings.push_unique(joined(new))
  }

  if spellings is [only] { only } else { none }
}

fn retyped(take chars: List<Char>, at: Int, sign: Char) -> List<Char> {
  chars[at] = sign
  chars
}

// Returns each declared sign that the character at a word's edge may be.
fn Edges.meant(self, chars: [Char], at: Int) -> List<Char> {
  possible = if chars[at] == undeclared_sign { "'’".char_list() } else { [chars[at]] }
  possible.filter(
    sign => @of(sign) is not :punctuation and makes_letter(retyped(chars, at, sign), at)
  )
}

type Kind = word | sign_before | sign_after | space | passage | other
data Unit { text: Text, kind: Kind }

fn is_letter(c: Char) -> Bool { c is 'a'..='z' | 'A'..='Z' | 'á' | 'Á' }
fn is_word_char(c: Char) -> Bool { is_letter(c) or c is '0'..='9' | '\u{301}' }
const soft_hyphen = '\u{ad}'

fn joined(chars: [Char]) -> Text { chars.map(c => "{c}").join("") }

// Returns true if the character at `at` is the sign of a declared letter.
fn makes_letter(chars: [Char], at: Int) -> Bool {
  (before, after) =
    (lower(joined(chars[..at].last_items(2))), lower(joined(chars[at + 1..].first_items(1))))
  match chars[at] {
    '’' => true
    ':' => before.ends_with("a")
    '\'' => before == "ng" or after == "r"
    '-' => before.ends_with("n") and after == "g"
    else => false
  }
}

// Returns true if a word goes on over all that lies between two of its characters.
fn is_bridge(chars: [Char], start: Int, end: Int) -> Bool {
  for at in start..end {
    if chars[at] == soft_hyphen { continue }
    if chars[start..at].has(chars[at]) { return false }

    before = chars[max(start - 2, 0)..at].filter(c => c != soft_hyphen)
    seen = before + chars[at..end + 1].filter(c => c != soft_hyphen)
    if chars[at] is not '\'' | '‘' and not makes_letter(seen, before.size) { return false }
  }

  true
}

// Says what each character is part of, leaving aside the signs at a word's edge.
fn inner_kinds(chars: [Char]) -> List<Kind> {
  var kinds = List<Kind>(), depth = 0, word_end: Int? = none
  for at, c in chars {
    if c == '<' { depth += 1 }
    kinds.push(if depth > 0 { :passage } else if c.is_space() { :space } else { :other })
    if c == '>' { depth -= 1 }
    if depth > 0 or not is_word_char(c) { continue }

    start = if word_end is some(end) and is_bridge(chars, end, at) { end } else { at }
    for inside in start..=at { kinds[inside] = :word }
    word_end = at + 1
  }

  kinds
}

// A word takes one sign before it, and any that differ after it. A number takes none.
fn kinds_of(edges: Edges, chars: [Char]) -> List<Kind> {
  inner = inner_kinds(chars)
  var kinds = copy inner, end = 0
  for run in inner.chunks_by(kind => kind) {
    start = end
    end += run.size
    if run[0] is not :word or not chars[start..end].any(is_letter) { continue }

    if start > 0 and edges.meant(chars, start - 1).size > 0 {
      kinds[start - 1] = match edges.of(chars[start - 1]) {
        :letter => :word
        :doubtful => :sign_before
        :punctuation => :other
      }
    }

    for at in end..chars.size {
      is_repeated = chars[end..at].has(chars[at])
      if is_repeated or edges.meant(chars, at).is_empty() or edges.of(chars[at]) is :punctuation {
        break
      }

      kinds[at] = if edges.of(chars[at]) is :letter { kinds[at - 1] } else { :sign_after }
    }
  }

  kinds
}

// Cuts a story into words, runs of spaces, passages and single characters.
fn units_of(edges: Edges, text: Str) -> List<Unit> {
  chars = text.char_list()
  (inner, kinds) = (inner_kinds(chars), kinds_of(edges, chars))
  var units = List<Unit>()
  for at, kind in kinds {
    // Two words touch where one ends with a sign and the next begins with one.
    is_first_sign = inner[at] is :other and inner.get(at + 1) is some(:word)
    goes_on = kind is :word | :space | :passage and units.last()?.kind == kind
    if not goes_on or is_first_sign { units.push(Unit { text: "", kind }) }
    units[units.size - 1].text.push_char(chars[at])
  }

  units
}

// The apostrophe of Ra’it may be straight, but a straight one before gin is no part of the word.
const names_as_written =
  Set.of((names + ["Ra'it"]).flat_map(name => [name, capitalized(name), upper(name)]))

const most_units_in_a_phrase = 4

// Returns the first and last unit of each name and borrowed phrase.
fn phrases_in(units: [Unit]) -> List<(Int, Int)> {
  var found = List<(Int, Int)>()
  for first in 0..units.size {
    var phrase = ""
    for last in first..min(first + most_units_in_a_phrase, units.size) {
      phrase.add(if units[last].kind is :space { " " } else { composed(units[last].text) })
      if units[last].kind is :sign_before and phrase == "‘" { phrase = "’" }
      if names_as_written.has(phrase) or borrowed.has(lower(phrase)) { found.push((first, last)) }
    }
  }

  found
}

const plain_names = Set.of(names_as_written.map(name => lower(name)))

// Returns the units of each phrase of several words that has a prefix or an ending, apart from the
// word with the prefix, and a word with a capital and the ending.
fn joined_units(book: Book, units: [Unit]) -> Set<Int> {
  var found = Set<Int>()
  for first in 0..units.size {
    var phrase = "", words = List<Int>()
    for last in first..min(first + most_units_in_a_phrase, units.size) {
      phrase.add(if units[last].kind is :space { " " } else { composed(units[last].text) })
      if units[last].kind is not :word { continue }
      words.push(last)
      if words.size == 1 { continue }

      word = composed(units[last].text)
      for prefix in ["", "a", "an"] {
        rest = (if prefix == "" { copy phrase } else { lower(phrase) })
        known = if prefix == "" { names_as_written } else { plain_names }
        stem = rest.strip_prefix(prefix) else continue
        is_whole = known.has(stem)
          or borrowed.has(stem)
          or borrowed.any(
            each => lower(stem).strip_prefix(each) is some(tail) and book.is_endings(tail)
          )
        has_ending =
          known.any(name => stem.strip_prefix(name) is some(ending) and ending.size < word.size)
        if not is_whole and not has_ending { continue }

        end = if is_whole or word == lower(word) { words.size } else { words.size - 1 }
        found.extend(words[min(prefix.size, 1)..end])
      }
    }
  }

  found
}

// A stretch of a story, and its new spelling, or none if it's marked.
data Item { typed: Text, new: Text?, kind: Kind, is_kept: Bool }

fn items_of(book: Book, edges: Edges, text: Str) -> List<Item> {
  units = units_of(edges, text)
  (phrases, in_doubt) = (phrases_in(units), joined_units(book, units))
  var items = List<Item>()
  for at, unit in units {
    if unit.kind is :sign_before | :sign_after { continue }
    if unit.kind is not :word or not unit.text.char_list().any(is_letter) {
      kind: Kind = if unit.kind is :word { :other } else { unit.kind }
      items.push(Item { typed: unit.text, new: unit.text, kind, is_kept: true })
      continue
    }

    var start = at, end = at
    if at > 0 and units[at - 1].kind is :sign_before { start -= 1 }
    while units.get(end + 1)?.kind is some(:sign_after) { end += 1 }
    typed = units[start..end + 1].map(each => each.text).join("")

    is_protected = phrases.any(((first, last)) => {
      is_quoted = start <= first and last <= end and (first, last) != (start, end)
      first <= at <= last and not (is_quoted and listed_spellings(composed(typed)).size > 0)
    })

    new: Text? = match model_word(book, edges, composed(typed), at - start, end - at) {
      _ if is_protected => typed
      some(spelling) if spelling == composed(typed) => typed
      some(spelling) if not in_doubt.has(at) => spelling
      else => none
    }

    items.push(Item { typed, new, kind: :word, is_kept: is_protected })
  }

  items
}

fn is_hyphen_at_line_end(items: [Item], at: Int) -> Bool {
  for side in [at - 1, at + 2] {
    item = items.get(side) else return false
    if item.kind is :space | :passage { return false }
    if item.kind is not :word and item.typed.chars.any(c => c.is_digit()) { return false }
  }

  (before, hyphen, after) = (items[at - 1].typed, items[at].typed, items[at + 2].typed)
  hyphen is "-" | "\u{2010}" | "\u{ad}"
    and items[at + 1].typed.replace("\r\n", "\n").replace(" ", "").replace("\t", "") is "\n" | "\r"
    and not makes_letter((before + hyphen + after).char_list(), before.char_count())
}

fn is_hyphen_of_break(edges: Edges, items: [Item], at: Int) -> Bool {
  if not is_hyphen_at_line_end(items, at) { return false }
  if items[at - 1].kind is :word and items[at + 2].kind is :word { return true }

  var text = "", cut = 0
  for index, item in items {
    if index == at { cut = text.size }
    if is_hyphen_at_line_end(items, index) or is_hyphen_at_line_end(items, index - 1) { continue }
    text.add(item.typed)
  }

  wholes = items_of(Book { rules: [] }, edges, text)
  offsets = offsets_of(wholes)
  not offsets.has(cut) and wholes[offsets.count(offset => offset < cut) - 1].kind is :word
}

// Returns the offset of each item, and then that of their end.
fn offsets_of(items: [Item]) -> List<Int> {
  List.filled_by(items.size + 1, at => items[..at].sum(item => item.typed.size))
}

// Returns the spelling of all between two offsets, or none if any of it is marked.
fn spelling_between(items: [Item], start: Int, end: Int) -> Text? {
  var spelling = "", offset = 0
  for item in items {
    if start <= offset < end { spelling.add(try item.new) }
    offset += item.typed.size
  }

  composed(spelling)
}

// Says of each item whether it's unmarked, and spelled the same when the breaks' line ends and
// these of their hyphens are taken out.
fn same_without(book: Book, edges: Edges, items: [Item], hyphens: Str) -> List<Bool> {
  var parts = copy items
  for at, item in items {
    if is_hyphen_of_break(edges, items, at - 1)
        or (is_hyphen_of_break(edges, items, at) and hyphens.contains(item.typed)) {
      parts[at] = Item { typed: "", new: "", kind: :other, is_kept: true }
    }
  }

  if parts == items { return items.map(item => item.new is not none) }
  wholes = items_of(book, edges, parts.map(part => part.typed).join(""))

  // An offset comes up several times where a break was taken out.
  (offsets, whole_offsets) = (offsets_of(parts), offsets_of(wholes))
  cuts = offsets.filter(cut => whole_offsets.has(cut) and offsets.count(other => other == cut) == 1)
  List.filled_by(items.size, at => {
    next = cuts.partition_point(cut => cut <= offsets[at])
    in_parts = spelling_between(parts, cuts[next - 1], cuts[next])
    in_parts is not none and in_parts == spelling_between(wholes, cuts[next - 1], cuts[next])
  })
}

fn model_story(book: Book, edges: Edges, text: Str) -> Text {
  items = items_of(book, edges, text)
  same_whole = same_without(book, edges, items, "-\u{2010}\u{ad}")
  same_compound = same_without(book, edges, items, "\u{ad}")
  var converted = ""
  for at, item in items {
    converted.add(match item.new {
      some(new) if item.is_kept or (same_whole[at] and same_compound[at]) => new
      else => "[?{item.typed}?]"
    })
  }

  converted
}

table Between | text: Str {
  space       | " "
  punctuation | ",” (12)…\r\n"
  hyphen      | "-"
  word_break  | "-\n"
  name        | " Xing\nTa. "
  passage     | "<ngata, Gi>"
}

type Word = List<Letter> where 1 <= it.size <= 7

// The program refuses a rule that can never be used. The model keeps it, to show that it isn't.
fn accepted_lines(rules: [ModelRule], edges: Edges) -> Text {
  var text = declarations(edges)
  for rule in rules {
    _ = rulebook.read([Source { name: "rules", text: text + rule.line() }]) catch e {
      expect e.message.ends_with("so this one is never used")
      continue
    }

    text.add(rule.line())
  }

  text
}

fn expect_as_model(rules: [ModelRule], stories: [Text], edges: Edges = Edges {}) {
  Book { rules }.expect_as_model(stories, edges)
}

fn Book.expect_as_model(self, stories: [Text], edges: Edges = Edges {}) {
  var lines = accepted_lines(@rules, edges)
  for ending in @endings { lines.add("suffixes {ending}\n") }
  for (stem, spelling) in @stems { lines.add("stem {stem} = {spelling}\n") }
  book = rulebook.read([Source { name: "rules", text: lines }])
  for text in stories {
    expect (text, story.write(story.read(book, text))) == (text, model_story(self, edges, text))
  }
}

fn text_of(word: Word) -> Text { word.map(letter => letter.text).join("") }

test "a story is converted as the model says" (
  rules: List<ModelRule>,
  parts: List<(Word, Between)>,
) {
  expect_as_model(rules, [parts.map(((word, between)) => text_of(word) + between.text).join("")])
}

// Generated rules seldom meet a word that they fit, so this tries each on all the short words.
test "each kind of surrounding works on every word of up to four letters" {
  letters: List<Letter> = [:a, :i, :n, :g, :ng, :t, :r]
  var words: List<Word> = letters.map(letter => [letter]), next = 0
  while words[next].size < 4 {
    for letter in letters { words.push(words[next] + [letter]) }
    next += 1
  }

  items: Surroundings = [each(Surrounding.all)]
  (before, after) = each((items, Surroundings([])), (Surroundings([]), items))
  rules = letters.map(letter => ModelRule { letter, output: :new, before, after })
  expect_as_model(rules, [words.map(word => text_of(word)).join(" ")])
}

// Scraps are joined with nothing between them, so they make endings, prefixes and halves of names.
const scraps: List<Text> =
  names + borrowed + entries.map(((word, _)) => word) + halves + short_scraps + signs + separators

const halves: List<Text> = ["Xing", "Ta", "Gat", "Tr.", "Ra\u{301}n", "Tan", "gin", "tar", "Ra'it"]
const short_scraps: List<Text> = ["a", "an", "g", "i", "n", "r", "a\u{301}", "ta\u{301}", "x", "7"]
const signs: List<Text> = ["'", "’", "‘", ":", "ng'", "\u{ad}"]
const separators: List<Text> = [" ", "\r\n ", "-", "-\n", "\u{2010}\t\r", ".", "<ngata, <Gi> ta>"]

type Capitals = as_listed | small | first | all

fn Capitals.put_on(self, scrap: Str) -> Text {
  match self {
    :as_listed => scrap
    :small => scrap.lower_ascii()
    :first => capitalized(scrap)
    :all => scrap.upper_ascii().replace("á", "Á")
  }
}

// These change a word of every name, and leave some others alone.
const fixed_rules: List<ModelRule> = [
  ModelRule { letter: :t, output: :new, before: [], after: [] },
  ModelRule { letter: :ng, output: :other_old, before: [], after: [] },
  ModelRule { letter: :g, output: :two_sounds, before: [:word_edge], after: [:word_edge] },
  ModelRule { letter: :g, output: :old_pair, before: [], after: [] },
  ModelRule { letter: :n, output: :nothing, before: [], after: [:word_edge] },
  ModelRule { letter: :a, output: :new, before: [:word_edge], after: [:consonant, :any_prefix] },
]

const sign_rules: List<ModelRule> = [
  ModelRule { letter: :sign_alone, output: :new, before: [:consonant], after: [] },
  ModelRule { letter: :sign_last, output: :new, before: [], after: [] },
  ModelRule { letter: :sign_first, output: :new, before: [], after: [] },
  ModelRule { letter: :sign_between, output: :new, before: [], after: [] },
  ModelRule { letter: :long, output: :new, before: [], after: [] },
]

test "a story of names, endings, signs and accents is converted as the model says" (
  rules: List<ModelRule>,
  edges: Edges,
  picks: List<(u8, Capitals)>,
) {
  text = picks.map(((pick, style)) => style.put_on(scraps[Int(pick) % scraps.size])).join("")
  expect_as_model(rules, [text], edges)
  expect_as_model(rules + fixed_rules + sign_rules, [text], edges)
  with_endings(rules + fixed_rules).expect_as_model([text], edges)
  with_stems(rules + fixed_rules, edges).expect_as_model([text], edges)
}

test "any two scraps, together or apart, are converted as the model says" {
  (first, second) = each(
    (Capitals.as_listed, Capitals.as_listed),
    (Capitals.small, Capitals.small),
    (Capitals.first, Capitals.small),
    (Capitals.all, Capitals.all),
  )

  between = each("", "\n", "-\n")
  expect_as_model(fixed_rules, scraps.flat_map(left => {
    scraps.map(right => first.put_on(left) + between + second.put_on(right))
  }))
}

test "any scrap with signs around it is converted as the model says" {
  meaning = each(AtEdge.all)
  edges = Edges { straight: meaning, curly: meaning, colon: each(meaning, AtEdge.doubtful) }
  around: List<Text> = ["", "’", "'", ":", ":’", "’’", "‘", "‘’"]
  stories = scraps.flat_map(scrap => {
    around.flat_map(before => around.map(after => before + scrap + after))
  })

  expect_as_model(fixed_rules + sign_rules, stories, edges)
}

test "every short run of signs and of the letters that take them is cut as the model says" {
  parts: List<Text> = ["a", "A\u{301}", "n", "G", "ng", "r", "7", "'", "’", "‘", ":", "-", "\u{ad}"]
  var stories: List<Text> = [""]
  for _ in 0..4 {
    stories = stories.flat_map(start => parts.map(part => start + part))
  }

  meaning = each(AtEdge.all)
  edges = Edges { straight: meaning, curly: meaning, colon: meaning }
  expect_as_model(fixed_rules + sign_rules, stories, edges)
}

test "any scrap that's broken at any place is converted as the model says" {
  (before, after) = each(("", ""), ("an", ""), ("", "ga"), ("’", "’"), ("n", "'ra"), ("<", ">"))
  meaning = each(AtEdge.all)
  stories = scraps.flat_map(scrap => {
    chars = (before + scrap + after).char_list()
    List.filled_by(chars.size, at => joined(chars[..at]) + "-\n" + joined(chars[at..]))
  })

  expect_as_model(fixed_rules + sign_rules, stories, Edges {
    straight: meaning,
    curly: meaning,
    colon: meaning,
  })
}

test "any scrap with a prefix and endings is converted as the model says" {
  (style, prefix) = (
    each(Capitals.as_listed, Capitals.small, Capitals.first, Capitals.all),
    each("", "a", "an", "’"),
  )
  tails = (endings + ["", "r"]).flat_map(first => (endings + [""]).map(second => first + second))
  stories = scraps.flat_map(scrap => tails.map(tail => style.put_on(prefix + scrap + tail)))
  with_endings(each(fixed_rules, fixed_rules + sign_rules)).expect_as_model(stories)
}

test "any stem with a prefix and endings is converted as the model says" {
  style = each(Capitals.as_listed, Capitals.small, Capitals.first, Capitals.all)
  prefix = each("", "a", "an", "’")
  tails = (endings + ["", "r"]).flat_map(first => (endings + [""]).map(second => first + second))
  stories = stems.flat_map(((stem, _)) => tails.map(tail => style.put_on(prefix + stem + tail)))
  with_stems(each(fixed_rules, sign_rules)).expect_as_model(stories)
}

type Stack = List<u8> where it.size <= 3

test "a form is converted as the model says, whatever the rules are" (
  rules: List<ModelRule>,
  edges: Edges,
  style: Capitals,
  stack: Stack,
) {
  tail = stack.map(pick => endings[Int(pick) % endings.size]).join("")
  prefixes: List<Text> = ["", "a", "an"]
  stories =
    stems.flat_map(((stem, _)) => prefixes.map(prefix => style.put_on(prefix + stem + tail)))
  with_stems(rules, edges).expect_as_model(stories, edges)
}
