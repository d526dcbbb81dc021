import ./helpers
import ./rulebook { Source }
import ./story

const common_rules = """
  vowels a e i o u
  consonants b c d f g m n ng p r t z
  rule c -> k
  rule d -> t
  rule ng -> ŋ
  rule b -> p / _ #
  name Cora
  name de Cruz
  borrowed coffee
  passage \{ }

  """

fn converted(lines: Str, text: Str) -> Text {
  book = rulebook.read([Source { name: "rules", text: common_rules + lines }])
  story.write(story.read(book, text))
}

test "the parts of a word are marked if it's spelled another way whole" {
  expect converted("", "Co-\nra cab-\nra man-\nga cof\u{ad}\r\n  fee.\n")
    == "[?Co?]-\n[?ra?] [?cab?]-\n[?ra?] [?man?]-\n[?ga?] [?cof?]\u{ad}\r\n  [?fee?].\n"
}

test "parts are converted if both readings agree, or if there's no break" {
  expect converted("", "Ca- \r\n\tnga, cab-ra cab -\nra cab-\n\nra cab-\n12 \{Co-\nra}\n")
    == "Ka- \r\n\tŋa, kap-ra kap -\nra kap-\n\nra kap-\n12 \{Co-\nra}\n"
}

test "a break can complete a name, follow a protected word or be one of several" {
  expect converted("", "de Cr-\nuz, coffee-\nca, ca-\nbab-\nra da.\n")
    == "[?de?] [?Cr?]-\n[?uz?], coffee-\n[?ca?], [?ca?]-\n[?bab?]-\n[?ra?] ta.\n"
}

test "the word list counts in both readings" {
  lines = "word tama = taama\nword mapa = mapa | maapa\nword cara = kara\n"
  expect converted(lines, "tama ta-\nma, ma-\npa, ca-\nra.\n")
    == "taama [?ta?]-\n[?ma?], [?ma?]-\n[?pa?], ka-\nra.\n"
}

test "a break has one hyphen and one line end, between words that are outside passages" {
  gap = each(
    "\n",
    "- ",
    "--\n",
    "–\n",
    "-\r\r",
    "-\n\r",
    "-\n \n",
    "-\n\u{a0}",
    "-\n“",
    "-\n\{a}",
    "\{a}-\n",
  )
  expect converted("", "cab{gap}ra") == "kap{gap}ra"
  expect converted("passage -", "cab-\nra") == "kap-\nra"
  expect converted("", "-\nca 12-\nca cab-\n") == "-\nka 12-\nka kap-\n"
}

test "a hyphen that's in a declared letter makes no break, but any other still does" {
  expect converted("consonants -\nedge - = punctuation", "cab-\nra cab\u{ad}\nra")
    == "kap-\nra [?cab?]\u{ad}\n[?ra?]"
  expect converted("consonants n-g", "can-\nga Co-\nra") == "kan-\nga [?Co?]-\n[?ra?]"
}

test "a letter is put back together even if its sign lies beyond the break" {
  expect converted("consonants mb'\nedge ' = letter", "cam-\nb' ca") == "[?cam?]-\n[?b?]' ka"
  expect converted("consonants mb-r", "cam-\nb-rac ca") == "[?cam?]-\n[?b?]-[?rac?] ka"
}

test "taking a break out neither opens nor closes a passage" {
  expect converted("passage <em> </em>", "<e-\nm> ca") == "<e-\nm> ka"
  expect converted("passage <em> </em>", "</e-\nm> ca") == "</e-\nm> ka"
}

test "a phrase doesn't begin in a passage when the breaks are taken out" {
  expect converted("passage %\nborrowed ice cream", "% ice\ncream ca-\nca")
    == "% ice\nkream ka-\nka"
}

test "only the words that would change are marked in a phrase that's completed" {
  expect converted("borrowed ma da nimo ca", "ma da ni-\nmo ca ca") == "ma [?da?] ni-\nmo [?ca?] ka"
}

test "a name isn't respelled when a line ends at its own hyphen" {
  expect converted("name Ana-cana da", "Ana-\ncana da, Ama-\ncana da")
    == "Ana-\n[?cana?] [?da?], Ama-\nkana ta"
}

test "the readings agree however an accent was typed" {
  expect converted("vowels é", "me\u{301}-\nca") == "me\u{301}-\nka"
}

table Scrap      | text: Str {
  a              | "a"
  b              | "b"
  c              | "c"
  n              | "n"
  g              | "g"
  name_start     | "Co"
  name_end       | "ra"
  borrowed_start | "cof"
  borrowed_end   | "fee"
  listed         | "ta"
  two_sounds     | "z"
}

table Gap  | text: Str {
  plain    | "-\n"
  indented | "\u{2010} \t\r\n\t "
  soft     | "\u{ad}\r"
}

type Part = List<Scrap> where 1 <= it.size <= 2
type LaterParts = List<(Gap, Part)> where 1 <= it.size <= 3

fn text_of(part: Part) -> Text { part.map(scrap => scrap.text).join("") }

fn is_spelled_as_parts(lines: Str, parts: [Text]) -> Bool {
  whole = converted(lines, parts.join(""))
  not whole.has('[') and whole == parts.map(part => converted(lines, part)).join("")
}

// What's expected comes from converting the whole word and each part, with no break in sight.
fn expect_both_readings(first: Part, later: LaterParts) {
  lines = "rule z -> s | z / _ #\nword ta = taa\nword tata = taataa"
  parts = [text_of(first)] + later.map(((_, part)) => text_of(part))
  gaps = later.map(((gap, _)) => copy gap.text) + [""]
  agree = is_spelled_as_parts(lines, parts)

  var typed = "", expected = ""
  for at, part in parts {
    typed.add(part + gaps[at])
    is_protected = part == "Cora" or part == "coffee"

    // In a compound, only the soft hyphens join parts.
    start = (gaps[..at].find_last_where(gap => gap != Gap.soft.text) else -1) + 1
    last = at + (gaps[at..].find_where(gap => gap != Gap.soft.text) else panic("the last is empty"))
    is_sure = agree and is_spelled_as_parts(lines, parts[start..last + 1])
    expected.add(if is_sure or is_protected { converted(lines, part) } else { "[?{part}?]" })
    expected.add(gaps[at])
  }

  expect converted(lines, typed) == expected
}

test "a broken word is unmarked just if it's spelled the same whole and in parts" (
  first: Part,
  later: LaterParts,
) {
  expect_both_readings(first, later)
}

test "a soft hyphen may break a borrowed word that's part of a compound" {
  expect converted("", "n-\ncof\u{ad}\rfee") == "n-\n[?cof?]\u{ad}\r[?fee?]"
  expect_both_readings([:n], [(:plain, [:borrowed_start]), (:soft, [:borrowed_end])])
}

test "each pair of scraps is read both ways, at each kind of break" {
  expect_both_readings([each(Scrap.all)], [(each(Gap.all), [each(Scrap.all)])])
}

test "no letter of a phrase changes, wherever a word of it is broken" {
  (keyword, phrase) = each(("name", "de Ca'ic"), ("name", "C. Ana cab"), ("borrowed", "ica ding"))
  typed = each("", "na", "'") + phrase + if keyword == "name" { each("", "pa") } else { "" }
  at = each(1..typed.size)
  if not typed[at - 1].is_letter() or not typed[at].is_letter() { return }

  output =
    converted("consonants '\nprefixes na\n{keyword} {phrase}", "{typed[..at]}-\n{typed[at..]}")
  expect output.replace("[?", "").replace("?]", "").replace("-\n", "") == typed
}

test "no letter of a phrase changes when lines end at any of its own hyphens" {
  hyphen = each("-", "\u{2010}")
  (keyword, first) = each(("name", "Ana"), ("name", "de Ca"), ("borrowed", "ica"))
  lines = "prefixes na\n{keyword} {first}{hyphen}cab{hyphen}ding ca"
  (prefix, ending) = (each("", "na"), if keyword == "name" { each("", "pa") } else { "" })
  typed = "{prefix}{first}{hyphen}{each("", "\n")}cab{hyphen}{each("", " \r\n")}ding ca{ending}"
  expect converted(lines, typed).replace("[?", "").replace("?]", "") == typed
}

test "a break is found beside a sign that's punctuation in its part" {
  lines = """
    vowels a:
    consonants ng'
    rule a: -> aa
    rule ng' -> ngg
    edge ' = punctuation
    edge : = punctuation
    name Ca'ora
    """
  expect helpers.converted_with_glottal(lines, "Ca-\n'ora, ma'-\r\n  la, mang-\n'a, ca:-\nla")
    == "[?Ca?]-\n'[?ora?], [?ma?]'-\r\n  [?la?], [?mang?]-\n'[?a?], [?ca?]:-\n[?la?]"
  expect helpers.converted_with_glottal(lines, "co:-\nla, ca-\n\"la\", ‘cuma’.\n")
    == "ko:-\nla, ka-\n\"la\", ‘kuma’.\n"
  expect converted("consonants ng'\nrule ng' -> ngg", "mang-\n'a") == "[?mang?]-\n'[?a?]"
}

// This doesn't say what a break is, so it can't share a mistake about that with the code.
test "wherever a word is hyphenated, it's marked or else spelled as it is on one line" {
  (letters, signs) = each(("ng' ^r", "':^"), ("' ng' ^r", "':^"), ("mb^ ng’", "’:^"))
  meaning = each("letter", "punctuation", "doubtful")
  var lines = "vowels a:\nrule a: -> aa\nconsonants n7 {letters}\nrule n7 -> q\nname Ca'ora\n"
  for letter in letters.words() { lines.add("rule {letter} -> q\n") }
  for sign in signs.chars { lines.add("edge {sign} = {meaning}\n") }
  book = rulebook.read([Source { name: "rules", text: common_rules + lines }])

  words = "Ca'ora Ca’ora mang'a mang' mang’ ca:ra ca: ca:'ra ca:^ra ^ra camb^a can7 man\u{2060}ga"
  for word in words.words() {
    whole = story.write(story.read(book, word))
    for first in 1..word.size {
      for second in first..word.size {
        middle = word.slice(first, second) else continue
        typed = [word[..first], middle, word[second..]].filter(part => part != "").join("-\n")
        output = story.write(story.read(book, typed))
        if not output.contains("[?") { expect (typed, output.replace("-\n", "")) == (typed, whole) }
      }
    }
  }
}
