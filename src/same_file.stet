// Tells whether two paths, or two names in a folder, lead to one file.

import io
import ./capitals
import ./stop { file_error }

pub data FileId { device: Int, inode: Int }

// Returns none if there's no such file.
pub fn file_id(path: Path) -> FileId? {
  stat = try (io.stat(path) catch e { fail file_error(path, e) })
  FileId { device: stat.device, inode: stat.inode }
}

// Some disks take names for the same if only their capitals or the typing of an accent differ. This
// is what all such names have in common.
pub fn plain_name(name: Str) -> Text { capitals.plain(name) }

pub type Names { by_plain_name: Map<Text, List<Text>> = Map() }
  claim every plain, alike in @by_plain_name {
    every name in alike { plain_name(name) == plain }
  }

pub fn Names.new() -> Names { Names {} }

pub fn Names.of(listed: [Text]) -> Names {
  claim every name: Text {
    if result.has(name) { listed.has(name) }
  }

  var names = Names {}
  for name in listed { names.add(name) }
  names
}

pub fn Names.add(edit self, name: Str) {
  @by_plain_name.get_or_insert(plain_name(name), []).push(name)
}

pub spec fn Names.has(self, name: Str) -> Bool {
  @by_plain_name.get(plain_name(name)) is some(alike) and alike.has(name)
}

// Returns one of these names that the folder's disk takes for the same file as `name`.
pub fn Names.alias_of(self, folder: Path, name: Str) -> Text? {
  claim if succeeds and result is some(alias) {
    @has(alias) and plain_name(alias) == plain_name(name)
  }

  for other in try @by_plain_name.get(plain_name(name)) {
    if is_one_file("{folder}/{name}", "{folder}/{other}") { return other }
  }

  none
}

fn is_one_file(first: Path, second: Path) -> Bool {
  file_id(first) is some(id) and file_id(second) == id
}
