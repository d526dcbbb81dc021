// Passages in other languages, which a story sets off with marks that the committee declares.

// Without a closing mark, a passage runs to the end of its line.
pub data Marks { open: Text, close: Text? }

// A passage whose extent is unknown. `at` is the offset of the mark that has no partner.
pub data Unmatched { at: Size, mark: Text, missing: Text }

// Returns the end of the passage that begins at `start`, or none if there's none.
pub fn end_of(all_marks: [Marks], story: Str, start: Size) -> Size? {
  require start <= story.size

  rest = story.bytes[start..]
  opened = all_marks.filter(marks => rest.starts_with(marks.open)).max_by(marks => marks.open.size)

  // The longer mark counts where one begins another, as \tl begins \tl*.
  open_size = opened?.open.size else 0
  for marks in all_marks {
    if marks.close is some(close) and close.size > open_size and rest.starts_with(close) {
      fail Unmatched { at: start, mark: close, missing: marks.open }
    }
  }

  marks = try opened
  close = marks.close else return start + (rest.find_in(line_endings) else rest.size)
  size = size_to_close(all_marks, rest, marks.open.size, close)
    else fail Unmatched { at: start, mark: marks.open, missing: close }
  start + size
}

const line_endings = ascii_set("\r\n")

// Passages nest, so that a forgotten closing mark isn't hidden by the next passage's.
fn size_to_close(all_marks: [Marks], text: [u8], inside: Size, close: Str) -> Size? {
  var at = inside, depth = 1
  while at < text.size {
    open_size = opening_size(all_marks, text[at..], close)
    if text[at..].starts_with(close) and close.size >= open_size {
      at += close.size
      depth -= 1
      if depth == 0 { return at }
    } else if open_size > 0 {
      at += open_size
      depth += 1
    } else {
      at += 1
    }
  }

  none
}

// Returns the size of the longest opening mark that `text` begins with and `close` would end, or 0.
fn opening_size(all_marks: [Marks], text: [u8], close: Str) -> Size {
  var longest = 0
  for marks in all_marks {
    if text.starts_with(marks.open) and marks.close is some(partner) and partner == close {
      longest = max(longest, marks.open.size)
    }
  }

  longest
}
