import ./rulebook { Source }
import ./story

const common_rules = """
  vowels a e i o u
  consonants b c d f g m n ng p r t z
  rule c -> k
  rule d -> t
  rule ng -> ŋ
  rule b -> p / _ #
  name Cora
  name de Cruz
  borrowed coffee
  passage \{ }

  """

fn converted(lines: Str, text: Str) -> Text {
  book = rulebook.read([Source { name: "rules", text: common_rules + lines }])
  story.write(story.read(book, text))
}

test "the parts of a word are marked if it's spelled another way whole" {
  expect converted("", "Co-\nra cab-\nra man-\nga cof\u{ad}\r\n  fee.\n")
    == "[?Co?]-\n[?ra?] [?cab?]-\n[?ra?] [?man?]-\n[?ga?] [?cof?]\u{ad}\r\n  [?fee?].\n"
}

test "parts are converted if both readings agree, or if there's no break" {
  expect converted("", "Ca- \r\n\tnga, cab-ra cab -\nra cab-\n\nra cab-\n12 \{Co-\nra}\n")
    == "Ka- \r\n\tŋa, kap-ra kap -\nra kap-\n\nra kap-\n12 \{Co-\nra}\n"
}

test "a break can complete a name, follow a protected word or be one of several" {
  expect converted("", "de Cr-\nuz, coffee-\nca, ca-\nbab-\nra da.\n")
    == "[?de?] [?Cr?]-\n[?uz?], coffee-\n[?ca?], [?ca?]-\n[?bab?]-\n[?ra?] ta.\n"
}

test "the word list counts in both readings" {
  lines = "word tama = taama\nword mapa = mapa | maapa\nword cara = kara\n"
  expect converted(lines, "tama ta-\nma, ma-\npa, ca-\nra.\n")
    == "taama [?ta?]-\n[?ma?], [?ma?]-\n[?pa?], ka-\nra.\n"
}
