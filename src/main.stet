// The command line. Only this module reads files or prints.

import cli
import io
import ./line_ends
import ./passages
import ./questions { Sheet }
import ./rulebook { Rulebook, Source }
import ./story { Piece }

// Converts stories from an older spelling to the community's new one.
type Command =
  | convert(story: cli.File?, Options)        // print a story in the new spelling
  | ask(stories: List<cli.File>, AskOptions)  // list the marked words, for a speaker to fill in

data Options {
  rules: RuleFiles,  // the committee's rules. Repeat it to add more files, such as a word list
}

data AskOptions {
  rules: RuleFiles,  // the committee's rules. Repeat it to add more files, such as a word list
  stems: Bool,       // ask once about a stem, in place of the words that it could settle
}

type RuleFiles = List<cli.File> where it.size > 0, "is needed, to name the file of rules"

Command is cli.Cli
Options is cli.Cli { rules as "-r --rules FILE" }
AskOptions is cli.Cli { rules as "-r --rules FILE" }

// The original stories are never changed.
claim never uses files except [files.read]
claim never uses programs

const exit_marked: u8 = 1
const exit_failed: u8 = 2

// Why the command stopped, in words for the user.
type Stop { message: Text }

fn mistake_at(file: Str, line: Int, message: Str) -> Stop {
  Stop { message: "{file}: line {line}: {message}" }
}

// Reads standard input if there's no file.
fn read_source(file: cli.File?) -> Source {
  claim if succeeds { not result.text.bytes.has(0) }

  name = file?.text() else "the input"
  bytes = io.reader_or_stdin(file?.path()).read_all() catch e {
    fail Stop { message: "{name}: {e.reason}" }
  }

  // UTF-16 with no byte order mark can pass for UTF-8, but for its zeros.
  if bytes.utf8() is some(text) and not bytes.has(0) { return Source { name, text } }

  at = min(bytes.find_invalid_utf8() else bytes.size, bytes.find_or_end(0))
  line = line_ends.count(bytes[..at]) + 1
  fail mistake_at(name, line, "this isn't UTF-8. Save the file as plain UTF-8 text")
}

fn read_rulebook(files: [cli.File]) -> Rulebook {
  sources = files.map(file => read_source(file))
  rulebook.read(sources) catch e { fail mistake_at(e.file, e.line, e.message) }
}

fn read_story(book: Rulebook, source: Source) -> List<Piece> {
  story.read(book, source.text) catch e {
    (at, message) = match e {
      passages.Unmatched(stray) =>
        (stray.at, "\"{stray.mark}\" has no matching \"{stray.missing}\"")
      story.AlreadyMarked(word) =>
        (word.at, "a word is already marked for a speaker. Use the original story")
    }

    fail mistake_at(source.name, line_ends.count(source.text[..at]) + 1, message)
  }
}

fn print(text: Str) {
  claim if succeeds { io.printed() == text.bytes }

  io.with_stdout(add => add(text)) catch e {
    fail Stop { message: "the output is incomplete: {e.reason}" }
  }
}

fn convert(book: Rulebook, file: cli.File?) -> u8 {
  // What's printed is the story that was read, converted once, and 0 means that nothing is marked.
  claim if succeeds {
    any read_source(named) returned source {
      named == file
        and story.read(book, source.text) returns pieces
        and io.printed() == story.write(pieces).bytes
        and (result == 0) == every piece in pieces { piece.fate is not :word(:doubtful(_)) }
    }
  }

  source = read_source(file)
  pieces = read_story(book, source)
  print(story.write(pieces))

  marked = pieces.count(piece => piece.fate is :word(:doubtful(_)))
  if marked == 0 { return 0 }

  count = marked.with_noun("word", "words")
  io.print_error("respell: {source.name}: {count} marked [?like this?] for a speaker")
  exit_marked
}

fn ask(book: Rulebook, files: [cli.File], by_stems: Bool) {
  var sheet = Sheet.new()
  if files.is_empty() { add_questions(edit sheet, book, none) }
  for file in files { add_questions(edit sheet, book, file) }
  print(if by_stems { sheet.text_by_stems(book) } else { sheet.text() })
}

fn add_questions(edit sheet: Sheet, book: Rulebook, file: cli.File?) {
  source = read_source(file)
  sheet.add_story(book, source, read_story(book, source))
}

fn run(command: Command) -> u8 {
  match command {
    :convert(file, options) => convert(read_rulebook(options.rules), file)
    :ask(files, options) => {
      ask(read_rulebook(options.rules), files, options.stems)
      0
    }
  }
}

fn main() -> u8 {
  command = cli.read<Command>("respell") catch e { return cli.report(e) }
  run(command) catch stop {
    io.print_error("respell: {stop.message}")
    exit_failed
  }
}
