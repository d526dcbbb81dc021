// A slow model of the whole conversion. It's written from README.md and NOTES.md, and no file in
// this folder calls any of the program's code.
import ./language { Book, Edges, borrowed, listed_spellings, makes_letter, names_as_written }
import ./text { composed, is_letter, is_word_char, lower }
import ./words { model_word }

type Kind = word | sign_before | sign_after | space | passage | other
data Unit { text: Text, kind: Kind }

const soft_hyphen = '\u{ad}'

// Returns true if a word goes on over all that lies between two of its characters.
fn is_bridge(chars: [Char], start: Int, end: Int) -> Bool {
  for at in start..end {
    if chars[at] == soft_hyphen { continue }
    if chars[start..at].has(chars[at]) { return false }

    before = chars[max(start - 2, 0)..at].filter(c => c != soft_hyphen)
    seen = before + chars[at..end + 1].filter(c => c != soft_hyphen)
    if chars[at] is not '\'' | '‘' and not makes_letter(seen, before.size) { return false }
  }

  true
}

// Says what each character is part of, leaving aside the signs at a word's edge.
fn inner_kinds(chars: [Char]) -> List<Kind> {
  var kinds = List<Kind>(), depth = 0, word_end: Int? = none
  for at, c in chars {
    if c == '<' { depth += 1 }
    kinds.push(if depth > 0 { :passage } else if c.is_space() { :space } else { :other })
    if c == '>' { depth -= 1 }
    if depth > 0 or not is_word_char(c) { continue }

    start = if word_end is some(end) and is_bridge(chars, end, at) { end } else { at }
    for inside in start..=at { kinds[inside] = :word }
    word_end = at + 1
  }

  kinds
}

// A word takes one sign before it, and any that differ after it. A number takes none.
fn kinds_of(edges: Edges, chars: [Char]) -> List<Kind> {
  inner = inner_kinds(chars)
  var kinds = copy inner, end = 0
  for run in inner.chunks_by(kind => kind) {
    start = end
    end += run.size
    if run[0] is not :word or not chars[start..end].any(is_letter) { continue }

    if start > 0 and edges.meant(chars, start - 1).size > 0 {
      kinds[start - 1] = match edges.of(chars[start - 1]) {
        :letter => :word
        :doubtful => :sign_before
        :punctuation => :other
      }
    }

    for at in end..chars.size {
      is_repeated = chars[end..at].has(chars[at])
      if is_repeated or edges.meant(chars, at).is_empty() or edges.of(chars[at]) is :punctuation {
        break
      }

      kinds[at] = if edges.of(chars[at]) is :letter { kinds[at - 1] } else { :sign_after }
    }
  }

  kinds
}

// Cuts a story into words, runs of spaces, passages and single characters.
fn units_of(edges: Edges, text: Str) -> List<Unit> {
  chars = text.char_list()
  (inner, kinds) = (inner_kinds(chars), kinds_of(edges, chars))
  var units = List<Unit>()
  for at, kind in kinds {
    // Two words touch where one ends with a sign and the next begins with one.
    is_first_sign = inner[at] is :other and inner.get(at + 1) is some(:word)
    goes_on = kind is :word | :space | :passage and units.last()?.kind == kind
    if not goes_on or is_first_sign { units.push(Unit { text: "", kind }) }
    units[units.size - 1].text.push_char(chars[at])
  }

  units
}

const most_units_in_a_phrase = 4

// Returns the first and last unit of each name and borrowed phrase.
fn phrases_in(units: [Unit]) -> List<(Int, Int)> {
  var found = List<(Int, Int)>()
  for first in 0..units.size {
    var phrase = ""
    for last in first..min(first + most_units_in_a_phrase, units.size) {
      phrase.add(if units[last].kind is :space { " " } else { composed(units[last].text) })
      if units[last].kind is :sign_before and phrase == "‘" { phrase = "’" }
      if names_as_written.has(phrase) or borrowed.has(lower(phrase)) { found.push((first, last)) }
    }
  }

  found
}

const plain_names = Set.of(names_as_written.map(name => lower(name)))

// Returns the units of each phrase of several words that has a prefix or an ending, apart from the
// word with the prefix, and a word with a capital and the ending.
fn affixed_units(book: Book, units: [Unit]) -> Set<Int> {
  var found = Set<Int>()
  for first in 0..units.size {
    var phrase = "", words = List<Int>()
    for last in first..min(first + most_units_in_a_phrase, units.size) {
      phrase.add(if units[last].kind is :space { " " } else { composed(units[last].text) })
      if units[last].kind is not :word { continue }
      words.push(last)
      if words.size == 1 { continue }

      word = composed(units[last].text)
      for prefix in ["", "a", "an"] {
        rest = (if prefix == "" { copy phrase } else { lower(phrase) })
        known = if prefix == "" { names_as_written } else { plain_names }
        stem = rest.strip_prefix(prefix) else continue
        is_whole = known.has(stem)
          or borrowed.has(stem)
          or borrowed.any(
            each => lower(stem).strip_prefix(each) is some(tail) and book.is_endings(tail)
          )
        has_ending =
          known.any(name => stem.strip_prefix(name) is some(ending) and ending.size < word.size)
        if not is_whole and not has_ending { continue }

        end = if is_whole or word == lower(word) { words.size } else { words.size - 1 }
        found.extend(words[min(prefix.size, 1)..end])
      }
    }
  }

  found
}

// A stretch of a story, and its new spelling, or none if it's marked.
data Item { typed: Text, new: Text?, kind: Kind, is_kept: Bool }

fn items_of(book: Book, edges: Edges, text: Str) -> List<Item> {
  units = units_of(edges, text)
  (phrases, in_doubt) = (phrases_in(units), affixed_units(book, units))
  var items = List<Item>()
  for at, unit in units {
    if unit.kind is :sign_before | :sign_after { continue }
    if unit.kind is not :word or not unit.text.char_list().any(is_letter) {
      kind: Kind = if unit.kind is :word { :other } else { unit.kind }
      items.push(Item { typed: unit.text, new: unit.text, kind, is_kept: true })
      continue
    }

    var start = at, end = at
    if at > 0 and units[at - 1].kind is :sign_before { start -= 1 }
    while units.get(end + 1)?.kind is some(:sign_after) { end += 1 }
    typed = units[start..end + 1].map(each => each.text).join("")

    is_protected = phrases.any(((first, last)) => {
      is_quoted = start <= first and last <= end and (first, last) != (start, end)
      first <= at <= last and not (is_quoted and listed_spellings(composed(typed)).size > 0)
    })

    new: Text? = match model_word(book, edges, composed(typed), at - start, end - at) {
      _ if is_protected => typed
      some(spelling) if spelling == composed(typed) => typed
      some(spelling) if not in_doubt.has(at) => spelling
      else => none
    }

    items.push(Item { typed, new, kind: :word, is_kept: is_protected })
  }

  items
}

fn is_hyphen_at_line_end(items: [Item], at: Int) -> Bool {
  for side in [at - 1, at + 2] {
    item = items.get(side) else return false
    if item.kind is :space | :passage { return false }
    if item.kind is not :word and item.typed.chars.any(c => c.is_digit()) { return false }
  }

  (before, hyphen, after) = (items[at - 1].typed, items[at].typed, items[at + 2].typed)
  hyphen is "-" | "\u{2010}" | "\u{ad}"
    and items[at + 1].typed.replace("\r\n", "\n").replace(" ", "").replace("\t", "") is "\n" | "\r"
    and not makes_letter((before + hyphen + after).char_list(), before.char_count())
}

fn is_hyphen_of_break(edges: Edges, items: [Item], at: Int) -> Bool {
  if not is_hyphen_at_line_end(items, at) { return false }
  if items[at - 1].kind is :word and items[at + 2].kind is :word { return true }

  var text = "", cut = 0
  for index, item in items {
    if index == at { cut = text.size }
    if is_hyphen_at_line_end(items, index) or is_hyphen_at_line_end(items, index - 1) { continue }
    text.add(item.typed)
  }

  wholes = items_of(Book { rules: [] }, edges, text)
  offsets = offsets_of(wholes)
  not offsets.has(cut) and wholes[offsets.count(offset => offset < cut) - 1].kind is :word
}

// Returns the offset of each item, and then that of their end.
fn offsets_of(items: [Item]) -> List<Int> {
  List.filled_by(items.size + 1, at => items[..at].sum(item => item.typed.size))
}

// Returns the spelling of all between two offsets, or none if any of it is marked.
fn spelling_between(items: [Item], start: Int, end: Int) -> Text? {
  var spelling = "", offset = 0
  for item in items {
    if start <= offset < end { spelling.add(try item.new) }
    offset += item.typed.size
  }

  composed(spelling)
}

// Says of each item whether it's unmarked, and spelled the same when the breaks' line ends and
// these of their hyphens are taken out.
fn same_without(book: Book, edges: Edges, items: [Item], hyphens: Str) -> List<Bool> {
  var parts = copy items
  for at, item in items {
    if is_hyphen_of_break(edges, items, at - 1)
        or (is_hyphen_of_break(edges, items, at) and hyphens.contains(item.typed)) {
      parts[at] = Item { typed: "", new: "", kind: :other, is_kept: true }
    }
  }

  if parts == items { return items.map(item => item.new is not none) }
  wholes = items_of(book, edges, parts.map(part => part.typed).join(""))

  // An offset comes up several times where a break was taken out.
  (offsets, whole_offsets) = (offsets_of(parts), offsets_of(wholes))
  cuts = offsets.filter(cut => whole_offsets.has(cut) and offsets.count(other => other == cut) == 1)
  List.filled_by(items.size, at => {
    next = cuts.partition_point(cut => cut <= offsets[at])
    in_parts = spelling_between(parts, cuts[next - 1], cuts[next])
    in_parts is not none and in_parts == spelling_between(wholes, cuts[next - 1], cuts[next])
  })
}

pub fn model_story(book: Book, edges: Edges, text: Str) -> Text {
  items = items_of(book, edges, text)
  same_whole = same_without(book, edges, items, "-\u{2010}\u{ad}")
  same_compound = same_without(book, edges, items, "\u{ad}")
  var converted = ""
  for at, item in items {
    converted.add(match item.new {
      some(new) if item.is_kept or (same_whole[at] and same_compound[at]) => new
      else => "[?{item.typed}?]"
    })
  }

  converted
}
