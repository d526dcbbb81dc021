// Gathers the marked words of any number of stories into a sheet for a speaker. The sheet is
// itself a file of rules, so once it's filled in, it's a word list.

import printf
import unicode
import ./capitals
import ./line_ends
import ./respell { Doubt }
import ./rulebook { Rulebook, Source }
import ./story { Piece }

const max_examples = 3
const context_bytes = 30

type Question { word: Text, doubt: Doubt, count: Size = 0, examples: List<Text> = [] }

// One word can raise several questions, which are settled in different ways.
data Topic { word: Text, can_be_listed: Bool, is_broken: Bool }

pub type Sheet { questions: Map<Topic, Question> = Map() }

pub fn Sheet.new() -> Sheet { Sheet {} }

pub fn Sheet.add_story(edit self, book: Rulebook, source: Source, pieces: [Piece]) {
  var at = 0, line = 1
  for piece in pieces {
    end = at + piece.text.size
    if piece.fate is :word(:doubtful(doubt)) {
      fresh = question_about(book, piece.text, doubt)
      edit question = @questions.get_or_insert(fresh.topic(), fresh)
      question.count += 1
      if question.examples.size < max_examples {
        question.examples.push("{source.name}, line {line}: {excerpt(source.text, at, end)}")
      }
    }

    at = end
    line += line_ends.count(piece.text)
  }
}

// Asks about the word in lower case, so that one answer covers it however it's written, unless its
// capitals are the cause of the doubt.
fn question_about(book: Rulebook, written: Str, doubt: Doubt) -> Question {
  plain = capitals.plain(written)
  if doubt is not :mixed_capitals | :in_phrase | :broken
      and respell.word(book, plain) is :doubtful(plain_doubt)
      and can_be_listed(plain_doubt) == can_be_listed(doubt) {
    return Question { word: plain, doubt: plain_doubt }
  }

  Question { word: unicode.nfc(written), doubt }
}

fn Question.topic(self) -> Topic {
  Topic { word: @word, can_be_listed: can_be_listed(@doubt), is_broken: @doubt is :broken }
}

fn can_be_listed(doubt: Doubt) -> Bool { doubt is not :two_words(_) | :in_phrase | :broken }

// Returns a marked word among its neighbors, on one line.
fn excerpt(story: Str, start: Size, end: Size) -> Text {
  before = story[..start].last_bytes(context_bytes)
  after = story[end..].first_bytes(context_bytes)

  // The outermost words may have been cut short.
  opening = if before.size < start { "…" + from_first_space(before) } else { copy before }
  closing = if end + after.size < story.size { to_last_space(after) + "…" } else { copy after }
  unicode.words("{opening}[?{story[start..end]}?]{closing}").join(" ")
}

fn from_first_space(text: Str) -> Str { unicode.split_prefix_where(text, c => not c.is_space()).1 }
fn to_last_space(text: Str) -> Str { unicode.split_suffix_where(text, c => not c.is_space()).0 }

// The commonest words come first, since their answers do the most good.
pub fn Sheet.text(self) -> Text {
  @questions.values().sorted_by(question => -question.count).map(each => each.text()).join("\n")
}

fn Question.text(self) -> Text {
  var text = comment("{@word}, {@count.with_noun("time", "times")}: {reason(@doubt)}")
  for example in @examples { text.add(comment("  {example}")) }
  if can_be_listed(@doubt) { text.add("word {@word} = ?\n") }
  text
}

fn comment(line: Str) -> Text { "# {printf.replace_control_chars(line)}\n" }

fn reason(doubt: Doubt) -> Text {
  match doubt {
    :two_sounds(spellings) => "a letter stands for two sounds: {spellings.join(" or ")}"
    :two_words(spellings) => "it's listed as {spellings.join(" or ")}, so choose in each story"
    :several_prefixes(spellings) => "more than one prefix fits: {spellings.join(" or ")}"
    :holds_exception(part) => "it may hold the name or listed word \"{part}\""
    :in_phrase =>
      "it may be in a name or a borrowed phrase, so list that form or choose in each story"
    :broken =>
      "the word may be broken at a line's end, or be in a phrase that is, so settle it in the story"
    :sign_at_edge(sign) => "the {sign} at its edge may be a letter or punctuation"
    :overlapping_letters(part) => "declared letters overlap in \"{part}\""
    :unknown_letter(letter) => "\"{letter}\" ({code_points(letter)}) isn't a declared letter"
    :mixed_capitals => "it mixes capitals and small letters"
    :nothing_left => "the rules would leave nothing of it"
  }
}

// An unknown character may be invisible, or look like a known one.
fn code_points(text: Str) -> Text {
  text.char_list().map(c => "U+{Int(c).hex(4).upper_ascii()}").join(" ")
}
