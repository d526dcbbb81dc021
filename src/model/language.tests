// The invented language that the model converts, and the lines that declare it to the program.
import ./text { capitalized, from_chars, lower, upper }

pub const vowels: List<Text> = ["a", "i", "á", "a:"]
pub const consonants: List<Text> = ["n", "g", "ng", "t", "r", "ng'", "'r", "’", "n-g"]

pub const names: List<Text> = [
  "Xing Ta", "Rita", "Ana-Gat", "Tr. Rán", "N. Tan", "ti Ragi", "Ra’it",
]

pub const borrowed: List<Text> = ["tin", "gin tar", "ráta", "’gin"]

// The words of those names, in lower case and without the initial.
pub const name_words: List<Text> = [
  "xing", "ta", "rita", "ana", "gat", "tr", "rán", "tan", "ti", "ragi", "ra’it", "ra'it",
]

pub const protected_stems: List<Text> = name_words + ["n", "tin", "gin", "ráta", "’gin"]

pub const entries: List<(Text, Text)> = [
  ("gi", "ghi"),
  ("Gi", "Ki"),
  ("tá", "taa"),
  ("gat", "kat"),
  ("gatr", "gatl"),
  ("ritai", "litai"),
  ("Nir", "Nil"),
  ("rir", "rir | lil"),
  ("tin’", "tinq"),
  ("’ráta", "qrata"),
]

// What each sign is at the edge of a word. The hyphen of n-g can't be there.
pub type AtEdge = doubtful | letter | punctuation

pub data Edges {
  straight: AtEdge = :doubtful,
  curly: AtEdge = :doubtful,
  colon: AtEdge = :doubtful,
  undeclared_quotes: Bool = false,
}

pub const undeclared_sign = '‘'

pub fn Edges.of(self, sign: Char) -> AtEdge {
  if sign == undeclared_sign {
    return if @undeclared_quotes { :punctuation } else { :doubtful }
  }

  if sign == '\'' { @straight } else if sign == '’' { @curly } else { @colon }
}

pub fn declarations(edges: Edges) -> Text {
  var text = "vowels {vowels.join(" ")}\nconsonants {consonants.join(" ")}\n"
  text.add("onsets tr\nprefixes a an\npassage < >\n")
  for name in names { text.add("name {name}\n") }
  for phrase in borrowed { text.add("borrowed {phrase}\n") }
  for sign in "'’:‘".chars {
    if edges.of(sign) is not :doubtful { text.add("edge {sign} = {edges.of(sign).name}\n") }
  }

  for (word, spellings) in entries {
    // With punctuation at its edge, an entry would be refused.
    if word.contains("’") and edges.curly is :punctuation { continue }
    text.add("word {word} = {spellings}\n")
  }

  text
}

pub table Letter | text: Str {
  a              | "a"
  i              | "i"
  n              | "n"
  g              | "g"
  ng             | "ng"
  t              | "t"
  r              | "r"
  accented       | "á"
  long           | "a:"
  sign_last      | "ng'"
  sign_first     | "'r"
  sign_alone     | "’"
  sign_between   | "n-g"
}

pub table Output | written: Str | spelling: Str? {
  nothing        | "0"          | ""
  other_old      | "g"          | "g"
  old_pair       | "ng"         | "ng"
  new            | "k"          | "k"
  two_sounds     | "g | k"      | none
}

pub table Surrounding | written: Str {
  vowel               | "V"
  consonant           | "C"
  g                   | "g"
  word_edge           | "#"
  syllable_edge       | "."
  any_prefix          | "+"
  prefix_an           | "an+"
}

pub type Surroundings = List<Surrounding> where it.size <= 2
pub data ModelRule { letter: Letter, output: Output, before: Surroundings, after: Surroundings }

pub fn ModelRule.line(self) -> Text {
  (before, after) = (@before.map(item => item.written), @after.map(item => item.written))
  "rule {@letter.text} -> {@output.written} / {before.join(" ")} _ {after.join(" ")}\n"
}

// All that varies from one test to another, apart from the edges.
pub data Book { rules: List<ModelRule>, endings: List<Text> = [], stems: List<(Text, Text)> = [] }

// These make pairs with what's before them, with each other, and with a sign.
pub const endings: List<Text> = ["i", "ga", "n", "ti", "'ra", "i’"]

pub fn with_endings(rules: [ModelRule]) -> Book { Book { rules, endings } }

// Some are forms of each other or of exceptions, some are protected, and some begin with a name.
pub const stems: List<(Text, Text)> = [
  ("gir", "ghit"),
  ("giri", "ghiti"),
  ("girga", "ghirga"),
  ("Gir", "Kir"),
  ("agir", "aghit"),
  ("xi", "si"),
  ("gi", "ghi"),
  ("ri", "ri"),
  ("ni", "nii"),
  ("in", "iin"),
  ("tin", "tin"),
  ("Rita", "Rita"),
  ("ráta", "ráta"),
  ("tag", "tagh"),
  ("tar", "dar"),
  ("ragi", "raghi"),
  ("’ir", "qir"),
]

pub fn with_stems(rules: [ModelRule], edges: Edges = Edges {}) -> Book {
  accepted = stems.filter(((stem, _)) => not stem.contains("’") or edges.curly is not :punctuation)
  Book { rules, endings, stems: accepted }
}

pub fn Book.is_endings(self, text: Str) -> Bool {
  @endings.any(
    ending => text.strip_prefix(ending) is some(rest) and (rest == "" or @is_endings(rest))
  )
}

// Returns true if there are no letters, or they can be cut into endings.
pub fn Book.are_endings(self, letters: [Text]) -> Bool {
  for size in 1..=letters.size {
    if @endings.has(letters[..size].join("")) and @are_endings(letters[size..]) { return true }
  }

  letters.is_empty()
}

// Returns each spelling that the word list gives a word.
pub fn listed_spellings(word: Str) -> List<Text> { spellings_in(entries, word) }

pub fn Book.guarded_spellings(self, word: Str) -> List<Text> {
  listed_spellings(word) + spellings_in(@stems, word)
}

pub fn spellings_in(list: [(Text, Text)], word: Str) -> List<Text> {
  var found = List<Text>()
  for (entry, spellings) in list {
    choices = spellings.split_text(" | ")
    if word == entry { return choices.map(choice => copy choice) }

    if word == capitalized(lower(word)) {
      if entry == lower(word) { found = choices.map(choice => capitalized(choice)) }
    } else if word == upper(entry) {
      for choice in choices { found.push_unique(upper(choice)) }
    }
  }

  found
}

// The apostrophe of Ra’it may be straight, but a straight one before gin is no part of the word.
pub const names_as_written =
  Set.of((names + ["Ra'it"]).flat_map(name => [name, capitalized(name), upper(name)]))

// Returns true if the character at `at` is the sign of a declared letter.
pub fn makes_letter(chars: [Char], at: Int) -> Bool {
  (before, after) = (
    lower(from_chars(chars[..at].last_items(2))),
    lower(from_chars(chars[at + 1..].first_items(1))),
  )
  match chars[at] {
    '’' => true
    ':' => before.ends_with("a")
    '\'' => before == "ng" or after == "r"
    '-' => before.ends_with("n") and after == "g"
    else => false
  }
}

pub fn retyped(take chars: List<Char>, at: Int, sign: Char) -> List<Char> {
  chars[at] = sign
  chars
}

// Returns each declared sign that the character at a word's edge may be.
pub fn Edges.meant(self, chars: [Char], at: Int) -> List<Char> {
  possible = if chars[at] == undeclared_sign { "'’".char_list() } else { [chars[at]] }
  possible.filter(
    sign => @of(sign) is not :punctuation and makes_letter(retyped(chars, at, sign), at)
  )
}
