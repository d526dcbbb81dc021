import ./helpers { book_of, ending_rules }

// Returns each group as its stem and its words.
fn grouped(rules: Str, text: Str) -> List<Text> {
  words = text.words().map(word => copy word)
  by_stem(book_of(rules), words).map(group => {
    "{group.stem}: {group.words.keys().sorted().map(index => words[index]).join(" ")}"
  })
}

test "a word picks the stem that could settle most, then the longer, then the earlier" {
  expect grouped(ending_rules, "gune guneka guka") == ["gu: gune guneka guka"]
  expect grouped(ending_rules, "gune guneka gunega") == ["gune: gune guneka"]
  expect grouped(ending_rules, "nagune naguka gune") == ["gu: nagune naguka gune"]
  expect grouped(ending_rules + "rule u -> o / # C _ #", "nagune naguka gune")
    == ["nagu: nagune naguka", "gune: nagune gune"]
}

test "a stem that could settle only one word has no group" {
  expect grouped(ending_rules, "dogi gab gabne togo natogo gaBane gaBaka") == []
}

test "forms of a listed stem aren't grouped" {
  expect grouped(ending_rules + "stem gaba = ghaba", "gabaga gabagane") == []
  expect grouped(ending_rules + "stem gaba = ?", "gabaga gabagane") == ["gabaga: gabaga gabagane"]
}

test "an exception may be the stem, unless it has two spellings" {
  rules =
    ending_rules + "borrowed job\nword tama = taama\nword Rami = de Rami\nword mapa = mapa | maapa"
  expect grouped(rules, "jobne najobka tamane tamaka Ramine Ramika mapane mapaka")
    == ["job: jobne najobka", "tama: tamane tamaka", "Rami: Ramine Ramika"]
  expect grouped(rules, "tamane tamaneka") == ["tamane: tamane tamaneka"]
}

test "a stem counts the words whose capitals it covers" {
  expect grouped(ending_rules + "name Cora", "CORAKA Corane") == ["Cora: CORAKA Corane"]
  expect grouped(ending_rules + "name Cora", "Corane Coraka nacorane")
    == ["cora: Corane Coraka nacorane"]
}

test "a stem isn't asked about if it would be refused" {
  expect grouped(ending_rules + "consonants '\nedge ' = punctuation", "2ne 2ka go'ne go'ka") == []
}

test "a word with a doubtful sign is grouped only if the sign makes no difference" {
  expect grouped(ending_rules + "consonants '\nsuffixes ka' ma'", "gone goka' goma' 'gone 'goka")
    == ["go: gone goka'"]
}

const model_rules =
  ending_rules + "suffixes i\nborrowed job\nborrowed jin\nword tama = taama\nstem gui = ghui\n"

// Every spelling that a stem needs here is its old one, with one of these changes.
const changes: List<(Text, Text)> = [("g", "g"), ("tama", "taama")]

fn model_settles(stem: Str, word: Str) -> Bool {
  changes.any(((old_part, new_part)) => {
    line = "stem {stem} = {stem.replace(old_part, new_part)}"
    book = book_of(model_rules + line) catch _ { return false }
    respell.word(book, word) is :spelled(_)
  })
}

type Picks = List<(Bool, Bool, u8)> where it.size <= 6

test "words are grouped as if every part of each were tried as a stem" (root: u8, picks: Picks) {
  roots = ["go", "gu", "gab", "togo", "tama", "job", "jin"]
  tails = ["", "ne", "i", "ga", "nei", "ine", "gane", "ka", "kai"]
  book = book_of(model_rules)
  var words = List<Text>()
  for (is_prefixed, is_next_root, tail) in picks {
    word = (if is_prefixed { "na" } else { "" })
      + roots[(Int(root) + Int(is_next_root)) % roots.size]
      + tails[Int(tail) % tails.size]
    if respell.word(book, word) is :doubtful(_) and not book.is_protected(word) {
      words.push_unique(word)
    }
  }

  open = words.filter(word => not word.contains("gui"))
  var expected = List<Text>()
  for word in open {
    var best: Text? = none, most = 1
    for size in reverse 1..word.size + 1 {
      for start in 0..=word.size - size {
        stem = word[start..start + size]
        if not model_settles(stem, word) { continue }

        settled = open.filter(other => model_settles(stem, other))
        if settled.size > most { (best, most) = ("{stem}: {settled.join(" ")}", settled.size) }
      }
    }

    if best is some(group) { expected.push_unique(group) }
  }

  expect grouped(model_rules, words.join(" ")) == expected
}
