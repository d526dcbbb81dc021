// The committee's rules, each of which replaces one letter where its surroundings fit.

// An item in a rule's surroundings. An edge lies between letters, and takes up none.
pub type Item =
  | one_of(Set<Text>)
  | word_edge
  | syllable_edge
  | prefix_edge(Prefix?)  // after this prefix, or after any

pub type Prefix = List<Text>

// The spellings that something may have. If there are several, only a speaker can choose.
pub type Choices = List<Text> where it.size > 0

pub data Rule { letter: Text, choices: Choices, before: List<Item> = [], after: List<Item> = [] }

// A word in the old spelling, as the rules see it. A gap has the number of the letter after it.
pub data Reading { letters: List<Text>, is_syllable_edge: List<Bool>, prefix: Prefix? = none }
  where is_syllable_edge.size == letters.size + 1

// Returns the choices for each letter. Every rule is tried on the old word, so no rule can
// see, or convert, what another has written.
pub fn apply(rules: [Rule], reading: Reading) -> List<Choices> {
  // Each letter is replaced once, by the first rule that fits it, or else stays as it is.
  claim result.size == reading.letters.size
  claim every at, choices in result {
    match rules.find_where(rule => rule.fits(reading, at)) {
      some(first) => choices == rules[first].choices
      none => choices == [reading.letters[at]]
    }
  }

  List.filled_by(reading.letters.size, at => {
    if rules.first_where(rule => rule.fits(reading, at)) is some(rule) {
      rule.choices
    } else {
      [reading.letters[at]]
    }
  })
}

fn Rule.fits(self, reading: Reading, at: Size) -> Bool {
  require at < reading.letters.size

  // Each item is counted off from the letter, on its own side.
  claim result
    == (reading.letters[at] == @letter
      and (every i, item in @before { is_at(reading, item, at - width(@before[i..])) })
      and every i, item in @after { is_at(reading, item, at + 1 + width(@after[..i])) })

  reading.letters[at] == @letter
    and reading.has_items_at(at - width(@before), @before)
    and reading.has_items_at(at + 1, @after)
}

// The item is the edge at this gap, or has the letter just after it.
spec fn is_at(reading: Reading, item: Item, gap: Int) -> Bool {
  0 <= gap <= reading.letters.size and match item {
    :one_of(letters) => gap < reading.letters.size and letters.has(reading.letters[gap])
    :word_edge => gap == 0 or gap == reading.letters.size
    :syllable_edge => reading.is_syllable_edge[gap]
    :prefix_edge(none) => reading.prefix is some(prefix) and prefix.size == gap
    :prefix_edge(some(named)) => reading.prefix == named and named.size == gap
  }
}

// The number of letters that the items take up.
fn width(items: [Item]) -> Size {
  claim result == items.count(item => item is not :word_edge | :syllable_edge | :prefix_edge(_))

  items.count(item => item is :one_of(_))
}

// Returns true if the items follow each other from the gap `start`.
fn Reading.has_items_at(self, start: Int, items: [Item]) -> Bool {
  require start <= @letters.size
  claim result
    == (start >= 0 and every i, item in items { is_at(self, item, start + width(items[..i])) })

  if start < 0 { return false }

  var at = start
  for item in items {
    match item {
      :one_of(letters) => {
        if not (@letters.get(at) is some(letter) and letters.has(letter)) { return false }
        at += 1
      }
      :word_edge => if at != 0 and at != @letters.size { return false }
      :syllable_edge => if not @is_syllable_edge[at] { return false }
      :prefix_edge(wanted) => {
        prefix = @prefix else return false
        if at != prefix.size or (wanted is some(named) and named != prefix) { return false }
      }
    }
  }

  true
}
