// Saves copies in the folder that `--to` names. Only this module changes any file.

import file_changes { Snapshot }
import file_details
import io
import json
import ./capitals
import ./copies { Converted, Record, record_path }
import ./same_file { Names }
import ./stop { Stop, file_error }

pub fn save(folder: Path, shelf: [Converted]) {
  // Nothing is written until each copy's place is found to be free, or to hold our own copy.
  claim before io.save(path, _) { path == record_path(folder) and were_checked(folder, shelf) }

  // Only a story's own text is saved under its name, and only over what was last found to be ours.
  claim before Snapshot.replace_if_unchanged(earlier, path, bytes, _) {
    were_checked(folder, shelf) and any converted in shelf {
      path == converted.path_in(folder)
        and bytes == converted.text.bytes
        and read_own_copy(folder, _, converted) returned earlier
    }
  }

  // No story is left out.
  claim if succeeds {
    every converted in shelf {
      Snapshot.replace_if_unchanged(_, converted.path_in(folder), converted.text.bytes) returned _
    }
  }

  _lock = take_turn(folder) catch e { fail file_error(folder, e) }
  found = check_places(folder, shelf)

  // This syncs the folder's name, in case the run that made it was killed.
  io.make_folders(folder) catch e { fail file_error(folder, e) }

  // The record comes first, so that it has each copy wherever the run stops.
  save_record(folder, found.while_saving(shelf))
  save_copies(folder, found, shelf)
  save_record(folder, found.after_saving(shelf))
}

// Each story's place was held up against the folder's record, and passed.
spec fn were_checked(folder: Path, shelf: [Converted]) -> Bool {
  any read_record(from) returned record {
    from == folder and every converted in shelf {
      any read_own_copy(place, by, checked) returned _ {
        place == folder and identical(by, record) and checked == converted
      }
    }
  }
}

// Makes the folder if it's missing, and keeps other runs out of it, if its disk has locks.
fn take_turn(folder: Path) -> io.Lock? {
  if io.stat(folder)?.kind is not some(:folder) { io.make_folders(folder) }
  io.lock("{folder}/") catch io.Error { reason: :unsupported, .. } { return none }
}

// Returns the folder's record, and fails unless each story's place is free or holds our own copy.
fn check_places(folder: Path, shelf: [Converted]) -> Record {
  found = read_record(folder)
  for converted in shelf { _ = read_own_copy(folder, found, converted) }
  found
}

fn save_copies(folder: Path, found: Record, shelf: [Converted]) {
  var saved = Names.new()
  for converted in shelf {
    path = converted.path_in(folder)
    if saved.alias_of(folder, converted.name) is some(earlier) {
      fail Stop { message: "{path}: this disk takes that for the same name as {folder}/{earlier}" }
    }

    // It's read again, since someone may have corrected it while the others were being saved.
    own = read_own_copy(folder, found, converted)
    own.replace_if_unchanged(path, converted.text) catch e {
      fail if e.reason is :changed { not_ours(path) } else { file_error(path, e) }
    }

    saved.add(converted.name)
  }
}

fn not_ours(path: Path) -> Stop {
  why = "it isn't just what --to wrote there"
  Stop { message: "{path}: this wasn't replaced, as {why}. Move it, or give --to another folder" }
}

// Reads a place that `--to` will write in. It never puts a link, a folder or a pipe there.
fn read_place(path: Path) -> Snapshot {
  found = file_details.metadata(path, follow: false) catch e { fail file_error(path, e) }
  if found is some(entry) and entry.kind is not :file { fail not_ours(path) }

  file_changes.snapshot(path) catch e {
    fail Stop { message: "{path}: this wasn't replaced, as it can't be read: {e.reason}" }
  }
}

// Fails unless a story's place is free, or holds a copy that the record has.
fn read_own_copy(folder: Path, record: Record, converted: Converted) -> Snapshot {
  claim if succeeds and result.bytes is some(contents) {
    any name: Text {
      capitals.plain(name) == capitals.plain(converted.name) and record.has(name, contents)
    }
  }

  path = converted.path_in(folder)
  found = read_place(path)
  contents = found.bytes else return found
  if record.has(converted.name, contents) { return found }

  // It may have been written under a name that this disk takes for the same.
  if Names.of(record.names_with(contents)).alias_of(folder, converted.name) is none {
    fail not_ours(path)
  }

  found
}

fn read_record(folder: Path) -> Record {
  path = record_path(folder)
  saved = read_place(path).bytes else return Record.new()
  json.decode_saved<Record>(saved) catch _ { fail not_ours(path) }
}

fn save_record(folder: Path, record: Record) {
  path = record_path(folder)
  io.save(path, json.encode(record)) catch e { fail file_error(path, e) }
}
