// The command line. Only this module uses files or prints.

import cli
import file_changes { Snapshot }
import file_details
import io
import json
import system
import ./capitals
import ./copies { Record }
import ./inputs
import ./questions { Sheet }
import ./rulebook { Rulebook }
import ./stop { Stop, file_error }
import ./story

// Converts stories from an older spelling to the community's new one.
type Command =
  | convert(stories: List<cli.File>, Options)  // print a story in the new spelling, or save several
  | ask(stories: List<cli.File>, AskOptions)   // list the marked words, for a speaker to fill in

data Options {
  rules: RuleFiles,  // the committee's rules. Repeat it to add more files, such as a word list
  to: cli.File?,     // save each story in this folder, under its own file name
}

data AskOptions {
  rules: RuleFiles,  // the committee's rules. Repeat it to add more files, such as a word list
  stems: Bool,       // ask once about a stem, in place of the words that it could settle
}

type RuleFiles = List<cli.File> where it.size > 0, "is needed, to name the file of rules"

Command is cli.Cli
Options is cli.Cli { rules as "-r --rules FILE", to as "--to FOLDER" }
AskOptions is cli.Cli { rules as "-r --rules FILE" }

// Only `convert --to` changes any file, and only by making its folder and saving whole files.
claim never uses files except [files.read, convert_shelf]

claim never uses files except [
  files.read,
  io.make_folders,
  io.lock,
  io.save,
  Snapshot.replace_if_unchanged,
]

claim never uses convert_shelf except [run]
claim never uses programs

const exit_marked: u8 = 1
const exit_failed: u8 = 2

fn print(output: [u8]) {
  claim if succeeds { io.printed() == output }

  io.with_stdout(add => add(output)) catch e {
    fail Stop { message: "the output is incomplete: {e.reason}" }
  }
}

fn convert(book: Rulebook, file: cli.File?) -> u8 {
  // What's printed is the story that was read, converted once, and 0 means that nothing is marked.
  claim if succeeds {
    any inputs.read_source(named) returned source {
      named == file
        and story.read(book, source.text) returns pieces
        and io.printed() == story.write(pieces).bytes
        and (result == 0) == every piece in pieces { piece.fate is not :word(:doubtful(_)) }
    }
  }

  conversion = inputs.read_and_convert(book, file)
  print(conversion.text)
  if conversion.marked == 0 { return 0 }

  count = conversion.marked.with_noun("word", "words")
  io.print_error("respell: {inputs.name_of(file)}: {count} marked [?like this?] for a speaker")
  exit_marked
}

// A story in the new spelling, and the file name that it's saved under.
data Converted { name: Text, text: Text, marked: Size }

fn convert_shelf(rules: [cli.File], files: [cli.File], folder: Path) -> u8 {
  // Nothing is made or written until the rules and every story are accepted, and the checks pass.
  claim never uses files except [files.read, save_shelf]
  claim before save_shelf(place, shelf) {
    place == folder
      and is_shelf_of(rules, files, shelf)
      and names_differ(shelf)
      and check_inputs_are_spared(rules + files, folder, shelf) returned _
  }

  // Nothing is printed until all is saved. Then each story has its line, and 0 means no marks.
  claim before print(_) { save_shelf returned _ }
  claim if succeeds {
    any save_shelf(_, shelf) returned _ {
      io.printed() == shelf.flat_map(converted => summary_line(converted))
        and (result == 0) == every converted in shelf { converted.marked == 0 }
    }
  }

  book = inputs.read_rulebook(rules)
  shelf = files.map(file => read_converted(book, file))
  check_names_differ(shelf)
  check_record_is_apart(rules + files, folder, shelf)
  check_inputs_are_spared(rules + files, folder, shelf)
  save_shelf(folder, shelf)

  print(shelf.flat_map(summary_line))
  if shelf.any(converted => converted.marked > 0) { exit_marked } else { 0 }
}

// Each file was read and converted by these rules, and the results are in the same order.
spec fn is_shelf_of(rules: [cli.File], files: [cli.File], shelf: [Converted]) -> Bool {
  shelf.size == files.size and any inputs.read_rulebook(named) returned book {
    named == rules and every index, file in files {
      any read_converted(by, from) returned converted {
        identical(by, book) and from == file and converted == shelf[index]
      }
    }
  }
}

fn read_converted(book: Rulebook, file: cli.File) -> Converted {
  // The text is just what `convert` claims to print.
  claim if succeeds {
    result.name == file_name(file) and any inputs.read_source(named) returned source {
      named == file
        and story.read(book, source.text) returns pieces
        and result.text == story.write(pieces)
        and result.marked == pieces.count(piece => piece.fate is :word(:doubtful(_)))
    }
  }

  conversion = inputs.read_and_convert(book, file)
  Converted { name: file_name(file), text: conversion.text, marked: conversion.marked }
}

fn file_name(file: cli.File) -> Text {
  name = file.path().name() else panic("only a folder has no file name, and it can't be read")
  system.decode_file_name(name.bytes)
}

fn Converted.path_in(self, folder: Path) -> Path { "{folder}/{@name}" }

// It's bytes, since a file's name needn't be UTF-8.
fn summary_line(converted: Converted) -> List<u8> {
  count = converted.marked.with_noun("word", "words")
  concat([system.raw_name_bytes(converted.name), ": {count} marked\n"])
}

spec fn names_differ(shelf: [Converted]) -> Bool {
  every later in 0..shelf.size {
    every earlier in 0..later { shelf[earlier].name != shelf[later].name }
  }
}

fn check_names_differ(shelf: [Converted]) {
  claim succeeds == names_differ(shelf)

  var names = Set<Text>()
  for index, converted in shelf {
    invariant every name in names {
      any earlier in 0..index { shelf[earlier].name == name }
    }

    if names.has(converted.name) {
      fail Stop { message: "two stories have the file name {converted.name}" }
    }

    names.add(converted.name)
  }
}

// Fails if a story would be saved over one of these files, whatever path or link leads to it.
fn check_inputs_are_spared(originals: [cli.File], folder: Path, shelf: [Converted]) {
  claim if succeeds {
    every input in originals {
      every converted in shelf { were_apart(input.path(), converted.path_in(folder)) }
    }
  }

  var input_names = Map<FileId, Text>()
  for index, input in originals {
    invariant every earlier in originals[..index] {
      any file_id(path) returned found {
        path == earlier.path() and if found is some(id) { input_names.has(id) }
      }
    }

    if file_id(input.path()) is some(id) { input_names[id] = input.text() }
  }

  for index, converted in shelf {
    invariant every earlier in shelf[..index] {
      any file_id(path) returned found {
        path == earlier.path_in(folder) and if found is some(id) { not input_names.has(id) }
      }
    }

    path = converted.path_in(folder)
    if file_id(path) is some(id) and input_names.get(id) is some(input) {
      fail Stop {
        message: "{path}: this would replace the original {input}. Give --to another folder",
      }
    }
  }
}

// Both paths were looked up, and they didn't lead to one file.
spec fn were_apart(first: Path, second: Path) -> Bool {
  any file_id(one) returned one_id {
    one == first and any file_id(other) returned other_id {
      other == second and (one_id is none or one_id != other_id)
    }
  }
}

data FileId { device: Int, inode: Int }

// Returns none if there's no such file.
fn file_id(path: Path) -> FileId? {
  stat = try (io.stat(path) catch e { fail file_error(path, e) })
  FileId { device: stat.device, inode: stat.inode }
}

fn record_path(folder: Path) -> Path { "{folder}/{copies.record_name}" }

// Fails if the record would be saved over an input or a copy.
fn check_record_is_apart(originals: [cli.File], folder: Path, shelf: [Converted]) {
  path = record_path(folder)
  is_input = file_id(path) is some(id) and originals.any(input => file_id(input.path()) == id)
  if is_input or shelf.any(converted => capitals.plain(converted.name) == copies.record_name) {
    fail Stop { message: "{path}: this is kept for the record of what --to wrote" }
  }
}

fn save_shelf(folder: Path, shelf: [Converted]) {
  // Nothing is written until each copy's place is found to be free, or to hold our own copy.
  claim before io.save(path, _) { path == record_path(folder) and were_checked(folder, shelf) }

  // Only a story's own text is saved under its name, and only over what was last found to be ours.
  claim before Snapshot.replace_if_unchanged(earlier, path, bytes, _) {
    were_checked(folder, shelf) and any converted in shelf {
      path == converted.path_in(folder)
        and bytes == converted.text.bytes
        and read_own_copy(folder, _, converted) returned earlier
    }
  }

  // No story is left out.
  claim if succeeds {
    every converted in shelf {
      Snapshot.replace_if_unchanged(_, converted.path_in(folder), converted.text.bytes) returned _
    }
  }

  _lock = take_turn(folder) catch e { fail file_error(folder, e) }
  found = read_record(folder)
  for converted in shelf { _ = read_own_copy(folder, found, converted) }

  // This syncs the folder's name, in case the run that made it was killed.
  io.make_folders(folder) catch e { fail file_error(folder, e) }

  // The record comes first, so that it has each copy wherever the run stops.
  var record = copy found
  for converted in shelf { record.begin(converted.name, converted.text) }
  save_record(folder, record)

  // Some disks take names for the same if only their capitals or the typing of an accent differ.
  var saved_by_plain_name = Map<Text, List<Path>>()
  for converted in shelf {
    path = converted.path_in(folder)
    edit alike = saved_by_plain_name.get_or_insert(capitals.plain(converted.name), [])
    for earlier in alike {
      if is_one_file(path, earlier) {
        fail Stop { message: "{path}: this disk takes that for the same name as {earlier}" }
      }
    }

    // It's read again, since someone may have corrected it while the others were being saved.
    own = read_own_copy(folder, found, converted)
    own.replace_if_unchanged(path, converted.text) catch e {
      fail if e.reason is :changed { not_ours(path) } else { file_error(path, e) }
    }

    record.finish(converted.name, converted.text)
    alike.push(path)
  }

  save_record(folder, record)
}

// Each story's place was held up against the folder's record, and passed.
spec fn were_checked(folder: Path, shelf: [Converted]) -> Bool {
  any read_record(from) returned record {
    from == folder and every converted in shelf {
      any read_own_copy(place, by, checked) returned _ {
        place == folder and identical(by, record) and checked == converted
      }
    }
  }
}

// Makes the folder if it's missing, and keeps other runs out of it, if its disk has locks.
fn take_turn(folder: Path) -> io.Lock? {
  if io.stat(folder)?.kind is not some(:folder) { io.make_folders(folder) }
  io.lock("{folder}/") catch io.Error { reason: :unsupported, .. } { return none }
}

fn is_one_file(first: Path, second: Path) -> Bool {
  file_id(first) is some(id) and file_id(second) == id
}

fn not_ours(path: Path) -> Stop {
  why = "it isn't just what --to wrote there"
  Stop { message: "{path}: this wasn't replaced, as {why}. Move it, or give --to another folder" }
}

// Reads a place that `--to` will write in. It never puts a link, a folder or a pipe there.
fn read_place(path: Path) -> Snapshot {
  found = file_details.metadata(path, follow: false) catch e { fail file_error(path, e) }
  if found is some(entry) and entry.kind is not :file { fail not_ours(path) }

  file_changes.snapshot(path) catch e {
    fail Stop { message: "{path}: this wasn't replaced, as it can't be read: {e.reason}" }
  }
}

// Fails unless a story's place is free, or holds a copy that the record has.
fn read_own_copy(folder: Path, record: Record, converted: Converted) -> Snapshot {
  claim if succeeds and result.bytes is some(contents) {
    any name: Text {
      capitals.plain(name) == capitals.plain(converted.name) and record.has(name, contents)
    }
  }

  path = converted.path_in(folder)
  found = read_place(path)
  contents = found.bytes else return found
  if record.has(converted.name, contents) { return found }

  // It may have been written under a name that this disk takes for the same.
  for name in record.names() {
    if capitals.plain(name) == capitals.plain(converted.name)
        and record.has(name, contents)
        and is_one_file(path, "{folder}/{name}") {
      return found
    }
  }

  fail not_ours(path)
}

fn read_record(folder: Path) -> Record {
  path = record_path(folder)
  saved = read_place(path).bytes else return Record.new()
  json.decode_saved<Record>(saved) catch _ { fail not_ours(path) }
}

fn save_record(folder: Path, record: Record) {
  path = record_path(folder)
  io.save(path, json.encode(record)) catch e { fail file_error(path, e) }
}

fn ask(book: Rulebook, files: [cli.File], by_stems: Bool) {
  var sheet = Sheet.new()
  if files.is_empty() { add_questions(edit sheet, book, none) }
  for file in files { add_questions(edit sheet, book, file) }
  print(if by_stems { sheet.text_by_stems(book) } else { sheet.text() })
}

fn add_questions(edit sheet: Sheet, book: Rulebook, file: cli.File?) {
  source = inputs.read_source(file)
  sheet.add_story(book, source, inputs.read_story(book, source))
}

fn usage_error(message: LogLine) -> u8 { cli.report(cli.invalid("respell", message)) }

fn run(command: Command) -> u8 {
  claim before convert_shelf(_, _, _) { command is :convert(_, options) and options.to is not none }

  match command {
    :convert(files, options) => match options.to {
      some(_) if files.is_empty() => usage_error("--to needs at least one story")
      some(folder) => convert_shelf(options.rules, files, folder.path())
      none if files.size > 1 => usage_error("too many arguments for [STORY]: expected at most 1")
      none => convert(inputs.read_rulebook(options.rules), files.first())
    }
    :ask(files, options) => {
      ask(inputs.read_rulebook(options.rules), files, options.stems)
      0
    }
  }
}

fn main() -> u8 {
  command = cli.read<Command>("respell") catch e { return cli.report(e) }
  run(command) catch e {
    io.print_error("respell: {e.message}")
    exit_failed
  }
}
