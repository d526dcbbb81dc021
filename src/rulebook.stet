// Reads the committee's files. Each line is a keyword and its words, as README.md describes.

import unicode
import ./alphabet { Alphabet, Sound }
import ./chars
import ./endings { Endings }
import ./entries { Entries }
import ./line_ends
import ./lookalikes
import ./passages { Marks }
import ./protected { Protected }
import ./rules { Choices, Item, Prefix, Rule }
import ./signs { AtEdge, Signs, Use }
import ./speaker_marks
import ./syllables { Onset }
import ./tokens
import ./word_list { WordList }

pub data Source { name: Text, text: Text }
pub data Mistake { file: Text, line: Int, message: Text }

pub type Rulebook {
  pub readonly alphabet: Alphabet = Alphabet.new(),
  pub readonly signs: Signs = Signs.new(),
  pub readonly onsets: List<Onset> = [],
  pub readonly prefixes: List<Prefix> = [],
  pub readonly endings: Endings = Endings.new(),
  pub readonly rules: List<Rule> = [],
  pub readonly protected: Protected = Protected.new(),
  pub readonly passages: List<Marks> = [],
  pub readonly word_list: WordList = WordList.new(),
  pub readonly stems: Entries<Text> = Entries.new(),
  classes: Map<Text, Set<Text>> = Map.of_pairs([("V", Set()), ("C", Set())]),
}
  claim @signs.knows_alphabet(@alphabet)
  claim every marks in @passages {
    tokens.stands_apart(@signs, marks.open)
      and if marks.close is some(close) { tokens.stands_apart(@signs, close) }
  }

// Lines are read by stage, so that a line may use what's declared below it or in another file.
table Keyword | stage: Int | example: Str {
  vowels      | 0          | "vowels a e i o u"
  consonants  | 0          | "consonants m n ng"
  class       | 1          | "class Front = e i"
  onsets      | 1          | "onsets pr tr"
  prefixes    | 1          | "prefixes na ma"
  suffixes    | 1          | "suffixes ne ka"
  edge        | 1          | "edge ' = letter, or edge ' = punctuation"
  rule        | 2          | "rule c -> s / _ Front"
  name        | 2          | "name Port Moresby"
  borrowed    | 2          | "borrowed haus sik"
  passage     | 2          | "passage <en> </en>"
  word        | 3          | "word gaga = ghaga"
  stem        | 4          | "stem gaba = ghaba"
}

type Line { file: Str, number: Int, keyword: Keyword, words: List<Text> }
type Invalid = shape | because(Text)

// These have a meaning in a rule, so no spelling may contain them.
const reserved = ascii_set("#_/|.+=>,")

pub fn read(sources: [Source]) -> Rulebook {
  var lines = sources.flat_map(source => lines_of(source)), book = Rulebook {}
  lines.sort_by(line => line.keyword.stage)
  declared = lines.partition_point(line => line.keyword.stage <= Keyword.edge.stage)
  book.add_lines(lines[..declared])
  book.add_stand_ins()
  book.add_lines(lines[declared..])
  book
}

fn Rulebook.add_lines(edit self, lines: [Line]) {
  for line in lines {
    @add_line(line) catch invalid {
      message = match invalid {
        :shape => "expected a line such as: {line.keyword.example}"
        :because(reason) => reason
      }

      fail Mistake { file: line.file, line: line.number, message }
    }
  }
}

fn lines_of(source: Source) -> List<Line> {
  var lines = List<Line>()
  for index, text in line_ends.to_lf(source.text).lines() {
    words = unicode.words(text).map(word => copy word)
    first = words.first() else continue
    if first.starts_with("#") { continue }

    keyword = Keyword.from_name(first) else {
      known = Keyword.all.map(each => each.name).join(", ")
      message = "a line can't begin with \"{first}\", but only with # or one of: {known}"
      fail Mistake { file: source.name, line: index + 1, message }
    }

    lines.push(Line { file: source.name, number: index + 1, keyword, words: words[1..] })
  }

  lines
}

fn Rulebook.add_line(edit self, line: Line) {
  words = line.words.map(word => unicode.nfc(word))
  if words.is_empty() { fail Invalid.shape }

  match line.keyword {
    :vowels => for typed in line.words { @add_letter(letter_of(typed), :vowel) }
    :consonants => for typed in line.words { @add_letter(letter_of(typed), :consonant) }
    :class => @add_class(words)
    :onsets => for onset in words { @add_onset(onset) }
    :prefixes => for prefix in words { @prefixes.push_unique(@letters_of(prefix)) }
    :suffixes => for ending in words { @endings.add(@letters_of(ending)) }
    :edge => @add_edge(words)
    :rule => @add_rule(words)
    :name => for form in lookalikes.of(@signs, phrase_of(words)) {
      @protected.add_name(@signs, form)
    }
    :borrowed => for form in lookalikes.of(@signs, phrase_of(words)) {
      @protected.add_borrowed(@signs, form)
    }
    :passage => @add_passage(line.words)  // Marks are matched exactly as they were typed.
    :word => @add_word(words)
    :stem => @add_stem(words)
  }
}

fn check_spelling(spelling: Str) {
  check_unreserved(spelling)
  if spelling != unicode.lower_simple(spelling) {
    fail Invalid.because("write \"{spelling}\" in lower case. Capitals follow by themselves")
  }
}

fn check_unreserved(spelling: Str) {
  if spelling.bytes.any(byte => reserved.has(byte)) or spelling == "0" {
    fail Invalid.because("\"{spelling}\" can't be a spelling. Put only spaces between the items")
  }
}

// A sign is looked for just as it's stored, so one that NFC would replace could never be found.
fn letter_of(typed: Str) -> Text {
  for c in typed.chars {
    if not chars.is_word_char(c) and unicode.nfc("{c}") != "{c}" {
      fail Invalid.because(
        "\"{c}\" can't be a sign. Use \"{unicode.nfc("{c}")}\", in the stories too"
      )
    }
  }

  unicode.nfc(typed)
}

fn Rulebook.add_letter(edit self, letter: Str, sound: Sound) {
  require @passages.is_empty()  // Marks are checked against the signs, so they're read later.

  check_spelling(letter)
  if @alphabet.has(letter) { fail Invalid.because("\"{letter}\" is declared twice") }

  if sign_in(letter) is some(use) { @signs.add(use) }
  @alphabet.add(letter, sound)
  @classes.get_or_insert(if sound is :vowel { "V" } else { "C" }, Set()).add(letter)
}

fn sign_in(letter: Str) -> Use? {
  claim if succeeds {
    every place in 0..letter.size {
      if chars.char_at(letter, place) is some(c) and not chars.is_word_char(c) {
        result is some(use)
          and use.sign == c
          and use.before == letter[..place]
          and use.after == letter[place + c.utf8_size()..]
      }
    }
  }

  var found: Use? = none
  for at in 0..letter.size {
    sign = chars.char_at(letter, at) else continue
    if chars.is_word_char(sign) { continue }
    if found is not none {
      fail Invalid.because("\"{letter}\" has more than one punctuation sign")
    }

    found = Use { before: letter[..at], sign, after: letter[at + sign.utf8_size()..] }
  }

  found
}

fn Rulebook.add_edge(edit self, words: [Text]) {
  [written, "=", name] = words else fail Invalid.shape
  [sign] = written.char_list() else fail Invalid.shape
  some(meaning) = AtEdge.from_name(name) else fail Invalid.shape
  if not @signs.has(sign) and not (meaning is :punctuation and @signs.could_be_stand_in(sign)) {
    fail Invalid.because("\"{sign}\" isn't a sign that a letter has")
  }

  if not @signs.set_edge(sign, meaning) {
    fail Invalid.because("\"{sign}\" already has another meaning at an edge")
  }
}

fn Rulebook.add_stand_ins(edit self) {
  require @passages.is_empty()  // As in `add_letter`.

  @signs.add_stand_ins()
}

fn Rulebook.add_class(edit self, words: [Text]) {
  if words.size < 3 or words[1] != "=" { fail Invalid.shape }

  name = words[0]
  if not is_class_name(name) {
    fail Invalid.because("a class's name must begin with a capital")
  }

  if @classes.has(name) { fail Invalid.because("there's already a class {name}") }

  var members = Set<Text>()
  for word in words[2..] { members.add_all(@letters_named(word)) }
  @classes[name] = members
}

fn is_class_name(word: Str) -> Bool { word.char_list().first() is some(c) and unicode.is_upper(c) }

fn Rulebook.check_letter(self, letter: Str) {
  if not @alphabet.has(letter) {
    fail Invalid.because("\"{letter}\" isn't one of the vowels or consonants")
  }
}

// Returns a class's members, or the one letter.
fn Rulebook.letters_named(self, word: Str) -> Set<Text> {
  if is_class_name(word) {
    return @classes.get(word) else fail Invalid.because("there's no class {word}")
  }

  @check_letter(word)
  Set.of([copy word])
}

fn Rulebook.add_onset(edit self, onset: Str) {
  letters = @alphabet.cut(onset)
  if letters.any(letter => @alphabet.letters.get(letter) is not some(:consonant)) {
    fail Invalid.because("\"{onset}\" isn't made of consonants")
  }

  @onsets.push(letters)
}

fn Rulebook.letters_of(self, affix: Str) -> List<Text> {
  letters = @alphabet.cut(affix)
  for letter in letters { @check_letter(letter) }
  letters
}

// Reads `LETTER -> NEW` or `LETTER -> NEW | NEW`, which may be followed by `/ BEFORE _ AFTER`.
fn Rulebook.add_rule(edit self, words: [Text]) {
  slash = words.find("/") else words.size
  [letter, "->", ..] = words[..slash] else fail Invalid.shape
  @check_letter(letter)

  var rule = Rule { letter, choices: choices_of(words[2..slash], replacement_of) }
  if slash < words.size {
    [before, after] = words[slash + 1..].split_where(word => word == "_") else fail Invalid.shape
    rule.before = before.map(word => @item_named(word))
    rule.after = after.map(word => @item_named(word))
  }

  if @rules.any(earlier => hides(earlier, rule)) {
    fail Invalid.because("an earlier rule for \"{letter}\" always wins, so this one is never used")
  }

  @rules.push(rule)
}

// Reads what's on either side of each bar.
fn choices_of(words: [Text], read_choice: fn([Text]) -> Text fails Invalid) -> Choices {
  var choices = List<Text>()
  for part in words.split_where(word => word == "|") { choices.push_unique(read_choice(part)) }
  choices
}

fn replacement_of(words: [Text]) -> Text {
  [written] = words else fail Invalid.shape
  if written == "0" { return "" }

  check_spelling(written)
  written
}

fn Rulebook.item_named(self, word: Str) -> Item {
  if word.strip_suffix("+") is some(name) and not name.is_empty() {
    prefix = @alphabet.cut(name)
    if not @prefixes.has(prefix) { fail Invalid.because("\"{name}\" isn't one of the prefixes") }
    return :prefix_edge(prefix)
  }

  match word {
    "+" => :prefix_edge(none)
    "#" => :word_edge
    "." => :syllable_edge
    else => :one_of(@letters_named(word))
  }
}

// Returns true if the later rule asks for all that the earlier one does.
fn hides(earlier: Rule, later: Rule) -> Bool {
  earlier.letter == later.letter
    and later.before.last_items(earlier.before.size) == earlier.before
    and later.after.first_items(earlier.after.size) == earlier.after
}

fn Rulebook.add_passage(edit self, words: [Text]) {
  marks = match words {
    [open] => Marks { open, close: none }
    [open, close] => Marks { open, close }
    else => fail Invalid.shape
  }

  for mark in words {
    // Marks are looked for between words, so one that could be part of a word would be missed.
    first = chars.char_at(mark, 0) else panic("a line has no empty words")
    if chars.can_be_in_word(first) or @signs.has(first) or first.is_space() {
      fail Invalid.because("\"{mark}\" can't be a mark, as it could be part of a word")
    }

    if mark.chars.any(chars.is_invisible) {
      fail Invalid.because("\"{mark}\" can't be a mark, as it has an invisible character")
    }

    if unicode.nfc(mark) != unicode.nfd(mark) {
      fail Invalid.because("\"{mark}\" can't be a mark, as it can be typed in two ways")
    }
  }

  if @passages.any(other => other.open == marks.open and other != marks) {
    fail Invalid.because("\"{marks.open}\" already begins another kind of passage")
  }

  @passages.push_unique(marks)
}

// A comma or a comment would become part of the phrase, which would then protect nothing.
fn phrase_of(words: [Text]) -> Text {
  phrase = words.join(" ")
  if phrase.has(',') or phrase.has('=') or phrase.has('#') {
    fail Invalid.because("put just one name or phrase on a line, with no comma, = or #")
  }

  phrase
}

fn Rulebook.add_word(edit self, words: [Text]) {
  (word, choices) = @entry_of(words) else return
  if not @word_list.add(word, choices) { fail already_listed(word) }
}

fn Rulebook.add_stem(edit self, words: [Text]) {
  (entry, choices) = @entry_of(words) else return
  [spelling] = choices else fail Invalid.because("a stem can have only one spelling")
  is_listed_otherwise = @stems.get(entry) is some(earlier) and earlier != spelling
  if is_listed_otherwise or @word_list.disagrees(entry, choices) { fail already_listed(entry) }

  @stems.add(entry, spelling)
}

// Lists an unlisted stem just while `holds` runs. Returns false if its line would be refused.
pub fn Rulebook.supposing_stem(
  edit self,
  entry: Str,
  spelling: Str,
  holds: fn(Rulebook) -> Bool,
) -> Bool {
  @add_stem([entry, "=", spelling]) catch _ { return false }
  answer = holds(self)
  @stems.remove(entry)
  answer
}

fn already_listed(entry: Str) -> Invalid {
  :because("\"{entry}\" is already listed with another spelling")
}

// Reads `OLD = NEW`, or `OLD = NEW | NEW` for two words that were spelled alike. Returns none for
// `OLD = ?`, a question that nobody has answered yet.
fn Rulebook.entry_of(self, words: [Text]) -> (Text, Choices)? {
  [word, "=", ..] = words else fail Invalid.shape
  if words[2..] is ["?"] { return none }

  token = tokens.first(@signs, word)
  if token.kind is not :word or token.size < word.size {
    fail Invalid.because("\"{word}\" isn't a single word")
  }

  is_lower = word == unicode.lower_simple(word)
  choices = choices_of(words[2..], parts => {
    if parts.is_empty() { fail Invalid.shape }
    for part in parts {
      if is_lower { check_spelling(part) } else { check_unreserved(part) }
      if not chars.has_letter(part) { fail Invalid.because("\"{part}\" isn't a word") }
    }

    @check_is_sure(parts)
    parts.join(" ")
  })

  if @is_protected(word) and choices != [word] {
    fail Invalid.because("\"{word}\" is protected, so it can't have another spelling")
  }

  (word, choices)
}

const signs_of_doubt = "?\"“”„\u{201f}«»[]"

// A speaker's doubt would otherwise go into the story as part of the spelling.
fn Rulebook.check_is_sure(self, words: [Text]) {
  spelling = words.join(" ")
  if speaker_marks.find(@signs, spelling) is not none { fail unsure(spelling, "a speaker's mark") }
  for at in 1..words.size - 1 {
    if words[at].equals_no_case_ascii("or") { fail unsure(spelling, "\"or\" between two words") }
  }

  for c in spelling.chars {
    if signs_of_doubt.chars.has(c) and not @spells_with(c) {
      fail unsure(spelling, "a {c} that's in no letter or replacement")
    }
  }
}

fn Rulebook.spells_with(self, sign: Char) -> Bool {
  @signs.has(sign) or @rules.any(rule => rule.choices.any(choice => choice.chars.has(sign)))
}

fn unsure(spelling: Str, cause: Str) -> Invalid {
  :because("\"{spelling}\" looks unsure, as it has {cause}. Leave just \"= ?\" until it's settled")
}

pub fn Rulebook.is_protected(self, word: Str) -> Bool {
  @protected.size_at(@signs, word) == word.size
}
