import ./helpers { book_with_endings }

// Returns each group as its stem and its words.
fn grouped(lines: Str, text: Str) -> List<Text> {
  words = text.words().map(word => copy word)
  by_stem(book_with_endings(lines), words).map(group => {
    "{group.stem}: {group.words.keys().sorted().map(index => words[index]).join(" ")}"
  })
}

test "a word picks the stem that could settle most, then the longer, then the earlier" {
  expect grouped("", "gune guneka guka") == ["gu: gune guneka guka"]
  expect grouped("", "gune guneka gunega") == ["gune: gune guneka"]
  expect grouped("", "nagune naguka gune") == ["gu: nagune naguka gune"]
  expect grouped("rule u -> o / # C _ #", "nagune naguka gune")
    == ["nagu: nagune naguka", "gune: nagune gune"]
}

test "a stem that could settle only one word has no group" {
  expect grouped("", "dogi gab gabne togo natogo gaBane gaBaka") == []
}

test "forms of a listed stem aren't grouped" {
  expect grouped("stem gaba = ghaba", "gabaga gabagane") == []
  expect grouped("stem gaba = ?", "gabaga gabagane") == ["gabaga: gabaga gabagane"]
}

test "an exception may be the stem, unless it has two spellings" {
  lines = "word tama = taama\nword Rami = de Rami\nword mapa = mapa | maapa"
  expect grouped(lines, "jobne najobka tamane tamaka Ramine Ramika mapane mapaka")
    == ["job: jobne najobka", "tama: tamane tamaka", "Rami: Ramine Ramika"]
  expect grouped(lines, "tamane tamaneka") == ["tamane: tamane tamaneka"]
}

test "a stem counts the words whose capitals it covers" {
  expect grouped("", "CORAKA Corane") == ["Cora: CORAKA Corane"]
  expect grouped("", "Corane Coraka nacorane") == ["cora: Corane Coraka nacorane"]
}

test "a stem isn't asked about if it would be refused" {
  expect grouped("consonants '\nedge ' = punctuation", "2ne 2ka go'ne go'ka") == []
}

test "a word with a doubtful sign is grouped only if the sign makes no difference" {
  expect grouped("consonants '\nsuffixes ka' ma'", "gone goka' goma' 'gone 'goka")
    == ["go: gone goka'"]
}

const model_lines = "suffixes i\nword tama = taama\nstem gui = ghui\n"

// Every spelling that a stem needs here is its old one, with one of these changes.
const changes: List<(Text, Text)> = [("g", "g"), ("tama", "taama")]

fn model_settles(stem: Str, word: Str) -> Bool {
  changes.any(((old_part, new_part)) => {
    line = "stem {stem} = {stem.replace(old_part, new_part)}"
    book = book_with_endings(model_lines + line) catch _ { return false }
    respell.word(book, word) is :spelled(_)
  })
}

type Picks = List<(Bool, Bool, u8)> where it.size <= 6

test "words are grouped as if every part of each were tried as a stem" (root: u8, picks: Picks) {
  roots = ["go", "gu", "gab", "togo", "tama", "job", "jin"]
  tails = ["", "ne", "i", "ga", "nei", "ine", "gane", "ka", "kai"]
  book = book_with_endings(model_lines)
  var words = List<Text>()
  for (is_prefixed, is_next_root, tail) in picks {
    word = (if is_prefixed { "na" } else { "" })
      + roots[(Int(root) + Int(is_next_root)) % roots.size]
      + tails[Int(tail) % tails.size]
    if respell.word(book, word) is :doubtful(_) and not book.is_protected(word) {
      words.push_unique(word)
    }
  }

  open = words.filter(word => not word.contains("gui"))
  var expected = List<Text>()
  for word in open {
    var best: Text? = none, most = 1
    for size in reverse 1..word.size + 1 {
      for start in 0..=word.size - size {
        stem = word[start..start + size]
        if not model_settles(stem, word) { continue }

        settled = open.filter(other => model_settles(stem, other))
        if settled.size > most { (best, most) = ("{stem}: {settled.join(" ")}", settled.size) }
      }
    }

    if best is some(group) { expected.push_unique(group) }
  }

  expect grouped(model_lines, words.join(" ")) == expected
}
