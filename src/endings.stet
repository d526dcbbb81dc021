// The known endings, of which a word may have any number.

pub type Endings { as_letters: List<List<Text>> = [], as_bytes: List<List<u8>> = [] }

pub fn Endings.new() -> Endings { Endings {} }

pub fn Endings.add(edit self, letters: [Text]) {
  @as_letters.push_unique(letters)
  @as_bytes.push_unique(letters.join("").into_bytes())
}

pub fn Endings.is_empty(self) -> Bool { @as_bytes.is_empty() }

// Returns each offset from which the rest of a word is one or more endings, even inside a pair.
pub fn Endings.offsets_in(self, word: Str) -> List<Size> { starts(@as_bytes, word.bytes) }

// The same for the gaps between letters, where no ending may begin or end inside a pair.
pub fn Endings.gaps_in(self, letters: [Text]) -> List<Size> { starts(@as_letters, letters) }

// This works back from the end, since endings such as "ne" and "nene" can stack in very many ways.
fn starts<T: Equal>(endings: [List<T>], word: [T]) -> List<Size> {
  if endings.is_empty() { return [] }

  var found = List<Size>(), is_start = List.filled(word.size, false)
  for at in reverse 0..word.size {
    is_start[at] = endings.any(ending => {
      end = at + ending.size
      end <= word.size and (end == word.size or is_start[end]) and word[at..end] == ending
    })

    if is_start[at] { found.push(at) }
  }

  found
}
