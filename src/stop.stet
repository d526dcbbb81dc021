// The one way in which a command fails.

import io

// Why the command stopped, in words for the user.
pub data Stop { message: Text }

pub fn file_error(path: Path, e: io.Error) -> Stop { Stop { message: "{path}: {e.reason}" } }
