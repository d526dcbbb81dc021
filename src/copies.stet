// The copies that `--to` saves, and the record by which it tells them from anyone else's text.

import codec
import json { Json }
import sha256

// A story in the new spelling, and the file name that it's saved under.
pub data Converted { name: Text, text: Text, marked: Size }

pub fn Converted.path_in(self, folder: Path) -> Path { "{folder}/{@name}" }

pub const record_name = ".respell-copies"

pub fn record_path(folder: Path) -> Path { "{folder}/{record_name}" }

// A file has several digests while it's being replaced, since that may or may not get done.
pub type Record { sha256_by_name: Map<Text, List<Text>> }

pub Record is Json { is_saved = true }

pub fn Record.new() -> Record { Record { sha256_by_name: Map() } }

pub fn Record.has(self, name: Str, contents: [u8]) -> Bool {
  @sha256_by_name.get(name) is some(digests) and digests.has(digest_of(contents))
}

pub fn Record.names_with(self, contents: [u8]) -> List<Text> {
  claim every name in result { @has(name, contents) }

  digest = digest_of(contents)
  @sha256_by_name.keys().filter(name => @sha256_by_name[name].has(digest))
}

// Returns the record with both the earlier copies and those that are about to be written.
pub fn Record.while_saving(take self, shelf: [Converted]) -> Record {
  var digests = take @sha256_by_name
  for converted in shelf {
    digests.get_or_insert(converted.name, []).push_unique(digest_of(converted.text))
  }

  Record { sha256_by_name: digests }
}

// Forgets the earlier copies, so that changing a file back to one counts as a correction.
pub fn Record.after_saving(take self, shelf: [Converted]) -> Record {
  var digests = take @sha256_by_name
  for converted in shelf { digests[converted.name] = [digest_of(converted.text)] }
  Record { sha256_by_name: digests }
}

fn digest_of(contents: [u8]) -> Text { codec.hex(sha256.sha256(contents)) }
