// Gathers the marked words of any number of stories into a sheet for a speaker. The sheet is
// itself a file of rules, so once it's filled in, it's a word list.

import printf
import unicode
import ./capitals
import ./groups
import ./line_ends
import ./namesakes
import ./respell { Doubt }
import ./rulebook { Rulebook, Source }
import ./story { Piece }

const max_examples = 3
const context_bytes = 30
const words_per_line = 8

type Question { word: Text, doubt: Doubt, count: Size = 0, examples: List<Example> = [] }

// `order` counts the marks before this one, in all the stories.
data Example { order: Size, text: Text }

// A question about a word or a stem, as it's printed.
data Paragraph { count: Int, first_seen: Size, text: Text }

// One word can raise several questions, which are settled in different ways.
data Topic { word: Text, can_be_listed: Bool, is_broken: Bool }

pub type Sheet { questions: Map<Topic, Question> = Map(), marks: Size = 0 }

pub fn Sheet.new() -> Sheet { Sheet {} }

pub fn Sheet.add_story(edit self, book: Rulebook, source: Source, pieces: [Piece]) {
  var at = 0, line = 1
  for piece in pieces {
    end = at + piece.text.size
    if piece.fate is :word(:doubtful(doubt)) {
      fresh = question_about(book, piece.text, doubt)
      edit question = @questions.get_or_insert(fresh.topic(), fresh)
      question.count += 1
      if question.examples.size < max_examples {
        text = "{source.name}, line {line}: {excerpt(source.text, at, end)}"
        question.examples.push(Example { order: @marks, text })
      }

      @marks += 1
    }

    at = end
    line += line_ends.count(piece.text)
  }
}

// Asks about the word in lower case, so that one answer covers it however it's written, unless its
// capitals are the cause of the doubt, or may show that it's a name.
fn question_about(book: Rulebook, written: Str, doubt: Doubt) -> Question {
  if can_be_listed(doubt) and namesakes.name_to_ask_apart(book, written) is some(name) {
    return Question { word: unicode.nfc(written), doubt: :holds_exception(name) }
  }

  plain = capitals.plain(written)
  if doubt is not :mixed_capitals | :in_phrase | :broken
      and respell.word(book, plain) is :doubtful(plain_doubt)
      and can_be_listed(plain_doubt) == can_be_listed(doubt) {
    return Question { word: plain, doubt: plain_doubt }
  }

  Question { word: unicode.nfc(written), doubt }
}

fn Question.topic(self) -> Topic {
  Topic { word: @word, can_be_listed: can_be_listed(@doubt), is_broken: @doubt is :broken }
}

fn can_be_listed(doubt: Doubt) -> Bool { doubt is not :two_words(_) | :in_phrase | :broken }

// Returns a marked word among its neighbors, on one line.
fn excerpt(story: Str, start: Size, end: Size) -> Text {
  before = story[..start].last_bytes(context_bytes)
  after = story[end..].first_bytes(context_bytes)

  // The outermost words may have been cut short.
  opening = if before.size < start { "…" + from_first_space(before) } else { copy before }
  closing = if end + after.size < story.size { to_last_space(after) + "…" } else { copy after }
  unicode.words("{opening}[?{story[start..end]}?]{closing}").join(" ")
}

fn from_first_space(text: Str) -> Str { unicode.split_prefix_where(text, c => not c.is_space()).1 }
fn to_last_space(text: Str) -> Str { unicode.split_suffix_where(text, c => not c.is_space()).0 }

pub fn Sheet.text(self) -> Text {
  in_order(@questions.map((_, question) => question.paragraph()))
}

// Asks about a stem in place of the words that it could settle.
pub fn Sheet.text_by_stems(self, book: Rulebook) -> Text {
  asked = @questions.values()
  listable = asked.filter(question => can_be_listed(question.doubt))
  var paragraphs = List<Paragraph>(), grouped = Set<Topic>()
  for group in groups.by_stem(book, listable.map(question => question.word)) {
    members = group.words.keys().sorted().map(index => listable[index])
    paragraphs.push(about_stem(group.stem, members))
    for member in members { grouped.add(member.topic()) }
  }

  for question in asked {
    if not grouped.has(question.topic()) { paragraphs.push(question.paragraph()) }
  }

  in_order(paragraphs)
}

// The commonest come first, since their answers do the most good.
fn in_order(take paragraphs: List<Paragraph>) -> Text {
  paragraphs.sort_by(paragraph => (-paragraph.count, paragraph.first_seen))
  paragraphs.map(paragraph => paragraph.text[..]).join("\n")
}

fn Question.paragraph(self) -> Paragraph {
  var text = heading(@word, @count, reason(@doubt))
  for example in @examples { text.add(comment("  {example.text}")) }
  if can_be_listed(@doubt) { text.add("word {@word} = ?\n") }
  Paragraph { count: @count, first_seen: @examples[0].order, text }
}

// Takes the words' questions in the order that they were first seen.
fn about_stem(stem: Str, members: [Question]) -> Paragraph {
  count = members.sum(member => member.count)
  words = members.sorted_by(member => -member.count).map(member => member.word)
  examples = members.flat_map(member => member.examples).sorted_by(example => example.order)
  var text = heading(stem, count, "it may be the stem of these words")
  for line in words.chunks(words_per_line) { text.add(comment("  {line.join(", ")}")) }
  for example in examples.first_items(max_examples) { text.add(comment("  {example.text}")) }
  text.add("stem {stem} = ?\n")
  Paragraph { count, first_seen: examples[0].order, text }
}

fn heading(subject: Str, count: Int, why: Str) -> Text {
  comment("{subject}, {count.with_noun("time", "times")}: {why}")
}

fn comment(line: Str) -> Text { "# {printf.replace_control_chars(line)}\n" }

fn reason(doubt: Doubt) -> Text {
  match doubt {
    :two_sounds(spellings) => "a letter stands for two sounds: {spellings.join(" or ")}"
    :two_words(spellings) => "it's listed as {spellings.join(" or ")}, so choose in each story"
    :several_prefixes(spellings) => "more than one prefix fits: {spellings.join(" or ")}"
    :holds_exception(part) => "it may hold the name or listed word \"{part}\""
    :in_phrase =>
      "it may be in a name or a borrowed phrase, so list that form or choose in each story"
    :broken =>
      "the word may be broken at a line's end, or be in a phrase that is, so settle it in the story"
    :sign_at_edge(sign) => "the {sign} at its edge may be a letter or punctuation"
    :overlapping_letters(part) => "declared letters overlap in \"{part}\""
    :unknown_letter(letter) => "\"{letter}\" ({code_points(letter)}) isn't a declared letter"
    :mixed_capitals => "it mixes capitals and small letters"
    :nothing_left => "the rules would leave nothing of it"
  }
}

// An unknown character may be invisible, or look like a known one.
fn code_points(text: Str) -> Text {
  text.char_list().map(c => "U+{Int(c).hex(4).upper_ascii()}").join(" ")
}
