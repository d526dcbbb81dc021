// Reads the rules and the stories, and says where any mistake in them is.

import cli
import io
import ./line_ends
import ./passages
import ./rulebook { Rulebook, Source }
import ./stop { Stop }
import ./story { Piece }

// A story in the new spelling, and how many of its words are marked.
pub data Conversion { text: Text, marked: Size }

pub fn name_of(file: cli.File?) -> Text { file?.text() else "the input" }

// Reads standard input if there's no file.
pub fn read_source(file: cli.File?) -> Source {
  claim if succeeds { not result.text.bytes.has(0) }

  name = name_of(file)
  bytes = io.reader_or_stdin(file?.path()).read_all() catch e {
    fail Stop { message: "{name}: {e.reason}" }
  }

  // UTF-16 with no byte order mark can pass for UTF-8, but for its zeros.
  if bytes.utf8() is some(text) and not bytes.has(0) { return Source { name, text } }

  at = min(bytes.find_invalid_utf8() else bytes.size, bytes.find_or_end(0))
  line = line_ends.count(bytes[..at]) + 1
  fail mistake_at(name, line, "this isn't UTF-8. Save the file as plain UTF-8 text")
}

pub fn read_rulebook(files: [cli.File]) -> Rulebook {
  sources = files.map(file => read_source(file))
  rulebook.read(sources) catch e { fail mistake_at(e.file, e.line, e.message) }
}

pub fn read_story(book: Rulebook, source: Source) -> List<Piece> {
  story.read(book, source.text) catch e {
    (at, message) = match e {
      passages.Unmatched(stray) =>
        (stray.at, "\"{stray.mark}\" has no matching \"{stray.missing}\"")
      story.AlreadyMarked(word) =>
        (word.at, "a word is already marked for a speaker. Use the original story")
    }

    fail mistake_at(source.name, line_ends.count(source.text[..at]) + 1, message)
  }
}

pub fn read_and_convert(book: Rulebook, file: cli.File?) -> Conversion {
  // The text is the story that was read, converted once.
  claim if succeeds {
    any read_source(named) returned source {
      named == file
        and story.read(book, source.text) returns pieces
        and result.text == story.write(pieces)
        and result.marked == pieces.count(piece => piece.fate is :word(:doubtful(_)))
    }
  }

  source = read_source(file)
  pieces = read_story(book, source)
  marked = pieces.count(piece => piece.fate is :word(:doubtful(_)))
  Conversion { text: story.write(pieces), marked }
}

fn mistake_at(file: Str, line: Int, message: Str) -> Stop {
  Stop { message: "{file}: line {line}: {message}" }
}
