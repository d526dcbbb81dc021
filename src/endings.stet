// The known endings, of which a word may have any number.

pub type Endings { as_letters: List<List<Text>> = [], as_bytes: List<List<u8>> = [] }

pub fn Endings.new() -> Endings { Endings {} }

pub fn Endings.add(edit self, letters: [Text]) {
  @as_letters.push_unique(letters)
  @as_bytes.push_unique(letters.join("").into_bytes())
}

pub fn Endings.is_empty(self) -> Bool { @as_bytes.is_empty() }

// Returns each offset from which the rest of a word is one or more endings, even inside a pair.
pub fn Endings.offsets_in(self, word: Str) -> List<Size> {
  claim every at: Size { result.has(at) == @follow_offset(word, at) }

  starts(@as_bytes, word.bytes)
}

// The same for the gaps between letters, where no ending may begin or end inside a pair.
pub fn Endings.gaps_in(self, letters: [Text]) -> List<Size> {
  claim every at: Size { result.has(at) == @follow_gap(letters, at) }

  starts(@as_letters, letters)
}

pub spec fn Endings.follow_offset(self, word: Str, at: Int) -> Bool {
  is_stack(@as_bytes, word.bytes, at)
}

pub spec fn Endings.follow_gap(self, letters: [Text], at: Int) -> Bool {
  is_stack(@as_letters, letters, at)
}

// From `at` on, the word is one or more endings.
spec fn is_stack<T: Equal>(endings: [List<T>], word: [T], at: Int) -> Bool {
  decreases word.size - at

  any ending in endings {
    end = at + ending.size
    0 <= at < end <= word.size
      and word[at..end] == ending
      and (end == word.size or is_stack(endings, word, end))
  }
}

// This works back from the end, since endings such as "ne" and "nene" can stack in very many ways.
fn starts<T: Equal>(endings: [List<T>], word: [T]) -> List<Size> {
  claim every at: Size { result.has(at) == is_stack(endings, word, at) }

  if endings.is_empty() { return [] }

  var found = List<Size>(), is_start = List.filled(word.size, false)
  for at in reverse 0..word.size {
    invariant every other in 0..word.size {
      is_start[other] == (at <= other and is_stack(endings, word, other))
    }

    invariant every other: Size {
      found.has(other) == (at <= other and is_stack(endings, word, other))
    }

    is_start[at] = endings.any(ending => {
      end = at + ending.size
      end <= word.size and (end == word.size or is_start[end]) and word[at..end] == ending
    })

    if is_start[at] { found.push(at) }
  }

  found
}
