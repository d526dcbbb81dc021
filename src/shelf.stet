// `convert --to`: converts every story, and checks that all can be saved before any is.

import cli
import system
import ./copies { Converted, record_path }
import ./inputs
import ./output_folder
import ./rulebook { Rulebook }
import ./same_file { FileId, file_id, plain_name }
import ./stop { Stop }
import ./story

// Returns the stories that it saved in the folder.
pub fn convert(rules: [cli.File], files: [cli.File], folder: Path) -> List<Converted> {
  // Nothing is made or written until the rules and every story are accepted, and the checks pass.
  claim never uses files except [files.read, output_folder.save]
  claim before output_folder.save(place, shelf) {
    place == folder
      and is_shelf_of(rules, files, shelf)
      and names_differ(shelf)
      and check_inputs_are_spared(rules + files, folder, shelf) returned _
  }

  claim if succeeds { output_folder.save(folder, result) returned _ }

  book = inputs.read_rulebook(rules)
  shelf = files.map(file => read_converted(book, file))
  check_names_differ(shelf)
  check_record_is_apart(rules + files, folder, shelf)
  check_inputs_are_spared(rules + files, folder, shelf)
  output_folder.save(folder, shelf)
  shelf
}

// Each file was read and converted by these rules, and the results are in the same order.
spec fn is_shelf_of(rules: [cli.File], files: [cli.File], shelf: [Converted]) -> Bool {
  shelf.size == files.size and any inputs.read_rulebook(named) returned book {
    named == rules and every index, file in files {
      any read_converted(by, from) returned converted {
        identical(by, book) and from == file and converted == shelf[index]
      }
    }
  }
}

fn read_converted(book: Rulebook, file: cli.File) -> Converted {
  // The text is just what `convert` claims to print.
  claim if succeeds {
    result.name == file_name(file) and any inputs.read_source(named) returned source {
      named == file
        and story.read(book, source.text) returns pieces
        and result.text == story.write(pieces)
        and result.marked == pieces.count(piece => piece.fate is :word(:doubtful(_)))
    }
  }

  conversion = inputs.read_and_convert(book, file)
  Converted { name: file_name(file), text: conversion.text, marked: conversion.marked }
}

fn file_name(file: cli.File) -> Text {
  name = file.path().name() else panic("only a folder has no file name, and it can't be read")
  system.decode_file_name(name.bytes)
}

spec fn names_differ(shelf: [Converted]) -> Bool {
  every later in 0..shelf.size {
    every earlier in 0..later { shelf[earlier].name != shelf[later].name }
  }
}

fn check_names_differ(shelf: [Converted]) {
  claim succeeds == names_differ(shelf)

  var names = Set<Text>()
  for index, converted in shelf {
    invariant every name in names {
      any earlier in 0..index { shelf[earlier].name == name }
    }

    if names.has(converted.name) {
      fail Stop { message: "two stories have the file name {converted.name}" }
    }

    names.add(converted.name)
  }
}

// Fails if a story would be saved over one of these files, whatever path or link leads to it.
fn check_inputs_are_spared(originals: [cli.File], folder: Path, shelf: [Converted]) {
  claim if succeeds {
    every input in originals {
      every converted in shelf { were_apart(input.path(), converted.path_in(folder)) }
    }
  }

  var input_names = Map<FileId, Text>()
  for index, input in originals {
    invariant every earlier in originals[..index] {
      any file_id(path) returned found {
        path == earlier.path() and if found is some(id) { input_names.has(id) }
      }
    }

    if file_id(input.path()) is some(id) { input_names[id] = input.text() }
  }

  for index, converted in shelf {
    invariant every earlier in shelf[..index] {
      any file_id(path) returned found {
        path == earlier.path_in(folder) and if found is some(id) { not input_names.has(id) }
      }
    }

    path = converted.path_in(folder)
    if file_id(path) is some(id) and input_names.get(id) is some(input) {
      fail Stop {
        message: "{path}: this would replace the original {input}. Give --to another folder",
      }
    }
  }
}

// Both paths were looked up, and they didn't lead to one file.
spec fn were_apart(first: Path, second: Path) -> Bool {
  any file_id(one) returned one_id {
    one == first and any file_id(other) returned other_id {
      other == second and (one_id is none or one_id != other_id)
    }
  }
}

// Fails if the record would be saved over an input or a copy.
fn check_record_is_apart(originals: [cli.File], folder: Path, shelf: [Converted]) {
  path = record_path(folder)
  is_input = file_id(path) is some(id) and originals.any(input => file_id(input.path()) == id)
  if is_input or shelf.any(converted => plain_name(converted.name) == copies.record_name) {
    fail Stop { message: "{path}: this is kept for the record of what --to wrote" }
  }
}
