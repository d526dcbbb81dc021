// The model's spelling of one word.
import ./language {
  Book, Edges, ModelRule, Surrounding, borrowed, consonants, entries, listed_spellings, name_words,
  names_as_written, protected_stems, retyped, spellings_in, undeclared_sign, vowels,
}
import ./text { capitalized, from_chars, is_word_char, lower, upper }

// A word's letters, and the prefix that it's taken to have, or "".
data Parse { letters: List<Text>, prefix: Text }

fn is_vowel(letter: Str) -> Bool { vowels.has(letter) }

fn Parse.has_edge(self, edge: Surrounding, gap: Int) -> Bool {
  (left, right) = (@letters[..gap], @letters[gap..])
  if edge is :any_prefix { return @prefix != "" and left.join("") == @prefix }
  if edge is :prefix_an { return @prefix == "an" and left.join("") == @prefix }
  if left.is_empty() or right.is_empty() { return true }
  if edge is :word_edge or not left.any(letter => is_vowel(letter)) { return false }

  last = left[left.size - 1]
  match right.find_where(letter => is_vowel(letter)) {
    some(0) => is_vowel(last)
    some(1) => not (last == "t" and right[0] == "r")
    some(2) => right[0] == "t" and right[1] == "r"
    else => false
  }
}

// Walks away from a gap, to the left if `step` is -1 and to the right if it's 1.
fn Parse.finds(self, items: [Surrounding], gap: Int, step: Int) -> Bool {
  item = items.first() else return true
  if item is not :vowel | :consonant | :g {
    return @has_edge(item, gap) and @finds(items[1..], gap, step)
  }

  letter = @letters.get(if step < 0 { gap - 1 } else { gap }) else return false
  fits = if item is :g {
    letter == "g"
  } else if item is :vowel {
    is_vowel(letter)
  } else {
    consonants.has(letter)
  }

  fits and @finds(items[1..], gap + step, step)
}

fn Parse.new_letters(self, rules: [ModelRule]) -> List<Text>? {
  new = @draft(rules)
  if new.has("?") { none } else { new }
}

// A letter that stands for two sounds becomes a question mark.
fn Parse.draft(self, rules: [ModelRule]) -> List<Text> {
  var new = List<Text>()
  for at, letter in @letters {
    fitting = rules.first_where(rule => {
      rule.letter.text == letter
        and @finds(rule.before.reversed(), at, -1)
        and @finds(rule.after, at + 1, 1)
    })

    new.push(if fitting is some(rule) { rule.output.spelling else "?" } else { letter })
  }

  new
}

// Takes the longest letter each time. Returns none if there's none, or another reaches past it.
fn letters_of(word: Str, undeclared: [Text] = []) -> List<Text>? {
  declared = vowels + consonants + undeclared
  var letters = List<Text>(), rest = word
  while not rest.is_empty() {
    letter = try declared.filter(each => rest.starts_with(each)).max_by(each => each.size)
    for inside in 1..letter.size {
      is_crossed = declared.any(other => {
        rest.bytes[inside..].starts_with(other) and inside + other.size > letter.size
      })

      if is_crossed { return none }
    }

    letters.push(letter)
    rest = rest[letter.size..]
  }

  letters
}

// Says for each byte of a word which letter it's in.
fn letter_indexes(letters: [Text]) -> List<Int> {
  var indexes = List<Int>()
  for at, letter in letters { indexes.grow_by(letter.size, at) }
  indexes
}

// Returns true if an exception with endings isn't spelled as it is alone.
fn overrules_with_endings(book: Book, word: Str, letters: [Text], new: [Text]) -> Bool {
  (plain, indexes) = (lower(word), letter_indexes(letters))
  for prefix in ["", "a", "an"] {
    if not plain.starts_with(prefix) { continue }

    for end in prefix.size + 1..plain.size {
      part = plain.slice(prefix.size, end) else continue
      if not book.is_endings(plain[end..]) { continue }

      (first, last) = (indexes[prefix.size], indexes[end - 1] + 1)
      is_protected = borrowed.has(part) or (prefix != "" and name_words.has(part))
      if is_protected and new[first..last] != letters[first..last] { return true }

      listed = if prefix == "" {
        book.guarded_spellings(word[..end])
      } else {
        book.guarded_spellings(part) + book.guarded_spellings(capitalized(part))
      }

      respelled = (letters[..first] + new[first..last] + letters[last..]).join("")
      if listed.any(spelling => prefix + lower(spelling) + plain[end..] != respelled) {
        return true
      }
    }
  }

  false
}

// Returns the old word, with stars over each letter that's replaced.
fn starred(letters: [Text], new: [Text]) -> Text {
  List
    .filled_by(letters.size, at => {
      if new[at] == letters[at] { letters[at] } else { "*".repeat(letters[at].size) }
    })
    .join("")
}

fn by_rules(book: Book, word: Str) -> Text? {
  plain = lower(word)
  letters = try letters_of(plain)
  var prefixes = List<Text>()
  for size in 1..letters.size {
    if letters[..size].join("") is "a" | "an" { prefixes.push(letters[..size].join("")) }
  }

  if prefixes.is_empty() { prefixes.push("") }
  spelling = (try Parse { letters, prefix: prefixes[0] }.new_letters(book.rules)).join("")
  if spelling == "" { return none }

  for prefix in prefixes {
    new = try Parse { letters, prefix }.new_letters(book.rules)
    if new.join("") != spelling or overrules_with_endings(book, word, letters, new) { return none }

    stars = starred(letters, new)
    for start in 0..plain.size {
      stem = plain.slice(start, plain.size) else continue
      before = plain[..start]
      is_after_sign = before.char_list().last() is some(c) and not is_word_char(c)
      if word != plain and (before is "" | "a" | "an" or is_after_sign) {
        if name_words.any(name => stem.starts_with(name) and not stars[start..].starts_with(name)) {
          return none
        }
      }

      if before is not "a" | "an" { continue }
      if protected_stems.has(stem) and not stars.ends_with(stem) { return none }

      // A prefix has no pairs, but its last letter may make one with the stem.
      first = if letters[start - 1].size == 1 { start } else { start - 1 }
      for listed in book.guarded_spellings(stem) + book.guarded_spellings(capitalized(stem)) {
        if plain[first..start] + lower(listed) != new[first..].join("") { return none }
      }
    }
  }

  with_capitals_of(word, spelling)
}

fn with_capitals_of(word: Str, spelling: Str) -> Text? {
  plain = lower(word)
  if word == plain { return spelling }
  if word == capitalized(plain) { return capitalized(spelling) }
  if word == upper(plain) { upper(spelling) } else { none }
}

// One way to read a word as a form. `is_as_bare` if the rules treat the stem as they do alone.
data Form { prefix: Text, stem: Text, new_prefix: Text, new_endings: Text, is_as_bare: Bool }

fn forms_of(book: Book, plain: Str) -> List<Form> {
  letters = letters_of(plain, ["x"]) else return []
  var found = List<Form>()
  for start in 0..letters.size {
    prefix = letters[..start].join("")
    for end in start + 1..=letters.size {
      if prefix is not "" | "a" | "an" or not book.are_endings(letters[end..]) { continue }

      new = Parse { letters, prefix }.draft(book.rules)
      found.push(Form {
        prefix,
        stem: letters[start..end].join(""),
        new_prefix: new[..start].join(""),
        new_endings: new[end..].join(""),
        is_as_bare: new[start..end]
          == Parse { letters: letters[start..end], prefix: "" }.draft(book.rules),
      })
    }
  }

  found
}

// The answer has a question mark if it's in doubt.
fn Form.spelled(self, spelling: Str, is_protected: Bool) -> Text {
  if @is_as_bare or is_protected { @new_prefix + lower(spelling) + @new_endings } else { "?" }
}

fn by_stems_or_rules(book: Book, word: Str) -> Text? {
  plain = lower(word)
  var by_stems = List<Text>(), by_others = List<Text>()
  for form in forms_of(book, plain) {
    is_prefixed = form.prefix != ""
    written = if is_prefixed { form.stem } else { copy word[..form.stem.size] }
    as_name = if is_prefixed { capitalized(written) } else { written }
    is_protected = borrowed.has(form.stem) or names_as_written.has(written)
    by_stems += spellings_in(book.stems, written).map(each => form.spelled(each, is_protected))

    // A line for the whole word can only be here if it was for the common word.
    if form.stem != plain {
      by_others += (listed_spellings(written) + listed_spellings(as_name)).map(
        each => form.spelled(each, false)
      )
    }

    if is_protected or (as_name != form.stem and name_words.has(form.stem)) {
      by_others.push(form.spelled(form.stem, true))
    }
  }

  spelling = by_stems.first() else return by_rules(book, word)
  if spelling.has('?') or (by_stems + by_others).any(other => other != spelling) { return none }

  if word != plain and changes_a_name(book, plain, spelling) { return none }
  with_capitals_of(word, spelling)
}

// A name may have an unknown ending. No form of the model's stems holds a listed word across a
// pair.
fn changes_a_name(book: Book, plain: Str, spelling: Str) -> Bool {
  letters = letters_of(plain, ["x"]) else panic("a form has letters")
  for form in forms_of(book, plain) {
    new = Parse { letters, prefix: form.prefix }.draft(book.rules)
    for name in name_words {
      if plain.starts_with(form.prefix + name)
          and not spelling.starts_with(form.new_prefix + name) {
        return true
      }

      for at, letter in letters {
        if not letter.contains("’") and not letter.has('\'') { continue }

        signed = letter.first_chars(1) + name
        if letters[at..].join("").starts_with(signed)
            and not starred(letters[at..], new[at..]).bytes[signed.size - name.size..]
              .starts_with(name) {
          return true
        }
      }
    }
  }

  false
}

fn has_capital_line(list: [(Text, Text)], word: Str) -> Bool {
  list.any(((entry, _)) => entry != lower(entry) and (word == entry or word == upper(entry)))
}

// Returns true if an answer for the common word would take a name off this word's start.
fn loses_name(word: Str, signs_before: Int) -> Bool {
  if word == lower(word) or has_capital_line(entries, word) { return false }

  ["", word.first_chars(signs_before)].any(quote => name_words.any(name => {
    lower(word).starts_with(quote + name)
      and listed_spellings(word).any(new => not lower(new).trim_prefix(quote).starts_with(name))
  }))
}

// Returns none for a word that has to be marked. The word has `before` doubtful signs at its start,
// and `after` at its end.
pub fn model_word(book: Book, edges: Edges, word: Str, before: Int, after: Int) -> Text? {
  listed = listed_spellings(word)
  if loses_name(word, before) {
    has_capital_stem = forms_of(book, lower(word)).any(form => {
      form.prefix == "" and has_capital_line(book.stems, word[..form.stem.size])
    })

    if not has_capital_stem { return none }
  } else if listed.size > 0 {
    return if listed.size == 1 { listed[0] } else { none }
  }

  spelling = try as_letters(book, edges, word, before, after)
  if before > 0 {
    sign = word.first_chars(1)
    if sign + (try model_word(book, edges, word[sign.size..], 0, after)) != spelling { return none }
  }

  if after > 0 {
    rest = word.first_chars(word.char_count() - 1)
    if (try model_word(book, edges, rest, before, after - 1)) + word[rest.size..] != spelling {
      return none
    }
  }

  spelling
}

// Every way of putting declared apostrophes in the undeclared ones' places has to give one
// spelling.
fn as_letters(book: Book, edges: Edges, word: Str, before: Int, after: Int) -> Text? {
  typed = word.char_list()
  var readings: List<List<Char>> = [typed]
  for at, c in typed {
    if c != undeclared_sign or before <= at < typed.size - after { continue }
    readings =
      readings.flat_map(chars => edges.meant(typed, at).map(sign => retyped(chars, at, sign)))
  }

  var spellings = List<Text>()
  for chars in readings {
    is_listed = chars != typed and listed_spellings(from_chars(chars)).size > 0
    var new = (try if is_listed {
      model_word(book, edges, from_chars(chars), before, after)
    } else {
      by_stems_or_rules(book, from_chars(chars))
    }).char_list()

    // A sign that the rules leave alone comes through as it was typed.
    if new[0] == chars[0] { new[0] = typed[0] }
    for back in 1..=min(after, new.size) {
      if new[new.size - back] != chars[chars.size - back] { break }
      new[new.size - back] = typed[typed.size - back]
    }

    spellings.push_unique(from_chars(new))
  }

  if spellings is [only] { only } else { none }
}
