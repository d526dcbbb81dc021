// The command line. Only this module prints.

import cli
import file_changes { Snapshot }
import io
import system
import ./copies { Converted }
import ./inputs
import ./questions { Sheet }
import ./rulebook { Rulebook }
import ./shelf
import ./stop { Stop }
import ./story

// Converts stories from an older spelling to the community's new one.
type Command =
  | convert(stories: List<cli.File>, Options)  // print a story in the new spelling, or save several
  | ask(stories: List<cli.File>, AskOptions)   // list the marked words, for a speaker to fill in

data Options {
  rules: RuleFiles,  // the committee's rules. Repeat it to add more files, such as a word list
  to: cli.File?,     // save each story in this folder, under its own file name
}

data AskOptions {
  rules: RuleFiles,  // the committee's rules. Repeat it to add more files, such as a word list
  stems: Bool,       // ask once about a stem, in place of the words that it could settle
}

type RuleFiles = List<cli.File> where it.size > 0, "is needed, to name the file of rules"

Command is cli.Cli
Options is cli.Cli { rules as "-r --rules FILE", to as "--to FOLDER" }
AskOptions is cli.Cli { rules as "-r --rules FILE" }

// Only `convert --to` changes any file, and only by making its folder and saving whole files.
claim never uses files except [files.read, convert_shelf]

claim never uses files except [
  files.read,
  io.make_folders,
  io.lock,
  io.save,
  Snapshot.replace_if_unchanged,
]

claim never uses convert_shelf except [run]
claim never uses programs

const exit_marked: u8 = 1
const exit_failed: u8 = 2

fn print(output: [u8]) {
  claim if succeeds { io.printed() == output }

  io.with_stdout(add => add(output)) catch e {
    fail Stop { message: "the output is incomplete: {e.reason}" }
  }
}

fn convert(book: Rulebook, file: cli.File?) -> u8 {
  // What's printed is the story that was read, converted once, and 0 means that nothing is marked.
  claim if succeeds {
    any inputs.read_source(named) returned source {
      named == file
        and story.read(book, source.text) returns pieces
        and io.printed() == story.write(pieces).bytes
        and (result == 0) == every piece in pieces { piece.fate is not :word(:doubtful(_)) }
    }
  }

  conversion = inputs.read_and_convert(book, file)
  print(conversion.text)
  if conversion.marked == 0 { return 0 }

  count = conversion.marked.with_noun("word", "words")
  io.print_error("respell: {inputs.name_of(file)}: {count} marked [?like this?] for a speaker")
  exit_marked
}

fn convert_shelf(rules: [cli.File], files: [cli.File], folder: Path) -> u8 {
  claim never uses files except [files.read, shelf.convert]

  // Nothing is printed until all is saved. Then each story has its line, and 0 means no marks.
  claim before print(_) { shelf.convert returned _ }
  claim if succeeds {
    any shelf.convert(by, from, to) returned saved {
      by == rules
        and from == files
        and to == folder
        and io.printed() == saved.flat_map(converted => summary_line(converted))
        and (result == 0) == every converted in saved { converted.marked == 0 }
    }
  }

  saved = shelf.convert(rules, files, folder)
  print(saved.flat_map(summary_line))
  if saved.any(converted => converted.marked > 0) { exit_marked } else { 0 }
}

// It's bytes, since a file's name needn't be UTF-8.
fn summary_line(converted: Converted) -> List<u8> {
  count = converted.marked.with_noun("word", "words")
  concat([system.raw_name_bytes(converted.name), ": {count} marked\n"])
}

fn ask(book: Rulebook, files: [cli.File], by_stems: Bool) {
  var sheet = Sheet.new()
  if files.is_empty() { add_questions(edit sheet, book, none) }
  for file in files { add_questions(edit sheet, book, file) }
  print(if by_stems { sheet.text_by_stems(book) } else { sheet.text() })
}

fn add_questions(edit sheet: Sheet, book: Rulebook, file: cli.File?) {
  source = inputs.read_source(file)
  sheet.add_story(book, source, inputs.read_story(book, source))
}

fn usage_error(message: LogLine) -> u8 { cli.report(cli.invalid("respell", message)) }

fn run(command: Command) -> u8 {
  claim before convert_shelf(_, _, _) { command is :convert(_, options) and options.to is not none }

  match command {
    :convert(files, options) => match options.to {
      some(_) if files.is_empty() => usage_error("--to needs at least one story")
      some(folder) => convert_shelf(options.rules, files, folder.path())
      none if files.size > 1 => usage_error("too many arguments for [STORY]: expected at most 1")
      none => convert(inputs.read_rulebook(options.rules), files.first())
    }
    :ask(files, options) => {
      ask(inputs.read_rulebook(options.rules), files, options.stems)
      0
    }
  }
}

fn main() -> u8 {
  command = cli.read<Command>("respell") catch e { return cli.report(e) }
  run(command) catch e {
    io.print_error("respell: {e.message}")
    exit_failed
  }
}
