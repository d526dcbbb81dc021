// Passages in other languages, which a story sets off with marks that the committee declares.

// Without a closing mark, a passage runs to the end of its line.
pub data Marks { open: Mark, close: Mark? }
pub type Mark = Text where it.size > 0

// A passage whose extent is unknown. `at` is the offset of the mark that has no partner.
pub data Unmatched { at: Size, mark: Text, missing: Text }

// Returns the end of the passage that begins at `start`, or none if there's none.
pub fn end_of(all_marks: [Marks], story: Str, start: Size) -> Size? {
  require start <= story.size

  // An opening mark is never passed over, and nothing else begins a passage.
  claim if succeeds { (result is not none) == opens_at(all_marks, story, start) }
  claim if succeeds and result is some(end) { is_passage(all_marks, story, start, end) }

  // A closing mark that ends nothing is never taken for punctuation, or for an opening mark.
  claim if is_stray_close(all_marks, story, start) { fails }

  // Only such a mark is refused, or a passage that never ends.
  claim if fails {
    is_stray_close(all_marks, story, start) or any marks in all_marks {
      appears_at(story, marks.open, start)
        and marks.close is some(close)
        and nest_end(all_marks, story, close, start + marks.open.size, 1) is none
    }
  }

  rest = story.bytes[start..]
  opened = all_marks.filter(marks => rest.starts_with(marks.open)).max_by(marks => marks.open.size)

  // The longer mark counts where one begins another, as \tl begins \tl*.
  open_size = opened?.open.size else 0
  for marks in all_marks {
    if marks.close is some(close) and close.size > open_size and rest.starts_with(close) {
      fail Unmatched { at: start, mark: close, missing: marks.open }
    }
  }

  marks = try opened
  inside = start + marks.open.size
  close = marks.close
    else return inside + (story.bytes[inside..].find_in(line_endings) else story.size - inside)

  find_close(all_marks, story, inside, close)
    else fail Unmatched { at: start, mark: marks.open, missing: close }
}

pub spec fn opens_at(all_marks: [Marks], story: [u8], at: Int) -> Bool {
  any marks in all_marks { appears_at(story, marks.open, at) }
}

pub spec fn closes_at(all_marks: [Marks], story: [u8], at: Int) -> Bool {
  any marks in all_marks { marks.close is some(close) and appears_at(story, close, at) }
}

// A closing mark is here, and is longer than any opening mark that is.
spec fn is_stray_close(all_marks: [Marks], story: [u8], at: Int) -> Bool {
  any marks in all_marks {
    marks.close is some(close) and appears_at(story, close, at) and every other in all_marks {
      if appears_at(story, other.open, at) { other.open.size < close.size }
    }
  }
}

// A passage runs from the longest opening mark at `start` to its own closing mark, or else to the
// end of the line.
pub spec fn is_passage(all_marks: [Marks], story: [u8], start: Int, end: Int) -> Bool {
  0 <= start < end <= story.size and any marks in all_marks {
    appears_at(story, marks.open, start)
      and (every other in all_marks {
        if appears_at(story, other.open, start) { other.open.size <= marks.open.size }
      })
      and match marks.close {
        some(close) => nest_end(all_marks, story, close, start + marks.open.size, 1) == end
        none => (end == story.size or story[end] is '\r' | '\n')
          and every at in start + marks.open.size..end { story[at] is not '\r' | '\n' }
      }
  }
}

// Where the last of `depth` passages that are open at `at` is closed.
spec fn nest_end(all_marks: [Marks], story: [u8], close: Mark, at: Int, depth: Int) -> Int? {
  decreases story.size - at
  claim if result is some(end) {
    at + close.size <= end and appears_at(story, close, end - close.size)
  }

  if not 0 <= at < story.size { return none }

  open_size = longest_opening(all_marks, story, close, at)
  if appears_at(story, close, at) and open_size <= close.size {
    if depth == 1 { return at + close.size }
    return nest_end(all_marks, story, close, at + close.size, depth - 1)
  }

  nest_end(all_marks, story, close, at + max(open_size, 1), depth + min(open_size, 1))
}

spec fn longest_opening(all_marks: [Marks], story: [u8], close: Mark, at: Int) -> Int {
  claim result >= 0

  last = all_marks.last() else return 0
  size = if last.close == close and appears_at(story, last.open, at) { last.open.size } else { 0 }
  max(size, longest_opening(all_marks[..all_marks.size - 1], story, close, at))
}

const line_endings = ascii_set("\r\n")

// Passages nest, so that a forgotten closing mark isn't hidden by the next passage's.
fn find_close(all_marks: [Marks], story: [u8], inside: Size, close: Mark) -> Size? {
  claim result == nest_end(all_marks, story, close, inside, 1)

  var at = inside, depth = 1
  while at < story.size {
    open_size = opening_size(all_marks, story, close, at)
    if story[at..].starts_with(close) and close.size >= open_size {
      at += close.size
      depth -= 1
      if depth == 0 { return at }
    } else if open_size > 0 {
      at += open_size
      depth += 1
    } else {
      at += 1
    }
  }

  none
}

// Returns the size of the longest opening mark at `at` that `close` would end, or 0.
fn opening_size(all_marks: [Marks], story: [u8], close: Mark, at: Size) -> Size {
  require at <= story.size
  claim result == longest_opening(all_marks, story, close, at)

  var longest = 0
  for marks in all_marks {
    if story[at..].starts_with(marks.open) and marks.close == close {
      longest = max(longest, marks.open.size)
    }
  }

  longest
}
