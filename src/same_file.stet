// Tells whether two paths lead to one file.

import io
import ./stop { file_error }

pub data FileId { device: Int, inode: Int }

// Returns none if there's no such file.
pub fn file_id(path: Path) -> FileId? {
  stat = try (io.stat(path) catch e { fail file_error(path, e) })
  FileId { device: stat.device, inode: stat.inode }
}

pub fn is_one_file(first: Path, second: Path) -> Bool {
  file_id(first) is some(id) and file_id(second) == id
}
