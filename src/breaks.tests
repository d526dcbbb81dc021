import ./helpers { book_of, converted, glottal_rules }
import ./story

const break_rules = """
  vowels a e i o u
  consonants b c d f g m n ng p r t z
  rule c -> k
  rule d -> t
  rule ng -> ŋ
  rule b -> p / _ #
  name Cora
  name de Cruz
  borrowed coffee
  passage \{ }

  """

test "the parts of a word are marked if it's spelled another way whole" {
  expect converted(break_rules, "Co-\nra cab-\nra man-\nga cof\u{ad}\r\n  fee.\n")
    == "[?Co?]-\n[?ra?] [?cab?]-\n[?ra?] [?man?]-\n[?ga?] [?cof?]\u{ad}\r\n  [?fee?].\n"
}

test "parts are converted if both readings agree, or if there's no break" {
  expect converted(break_rules, "Ca- \r\n\tnga, cab-ra cab -\nra cab-\n\nra cab-\n12 \{Co-\nra}\n")
    == "Ka- \r\n\tŋa, kap-ra kap -\nra kap-\n\nra kap-\n12 \{Co-\nra}\n"
}

test "a break can complete a name, follow a protected word or be one of several" {
  expect converted(break_rules, "de Cr-\nuz, coffee-\nca, ca-\nbab-\nra da.\n")
    == "[?de?] [?Cr?]-\n[?uz?], coffee-\n[?ca?], [?ca?]-\n[?bab?]-\n[?ra?] ta.\n"
}

test "the word list counts in both readings" {
  rules = break_rules + "word tama = taama\nword mapa = mapa | maapa\nword cara = kara\n"
  expect converted(rules, "tama ta-\nma, ma-\npa, ca-\nra.\n")
    == "taama [?ta?]-\n[?ma?], [?ma?]-\n[?pa?], ka-\nra.\n"
}

test "a break has one hyphen and one line end, between words that are outside passages" {
  gap = each(
    "\n",
    "- ",
    "--\n",
    "–\n",
    "-\r\r",
    "-\n\r",
    "-\n \n",
    "-\n\u{a0}",
    "-\n“",
    "-\n\{a}",
    "\{a}-\n",
  )
  expect converted(break_rules, "cab{gap}ra") == "kap{gap}ra"
  expect converted(break_rules + "passage -", "cab-\nra") == "kap-\nra"
  expect converted(break_rules, "-\nca 12-\nca cab-\n") == "-\nka 12-\nka kap-\n"
}

test "a hyphen that's in a declared letter makes no break, but any other still does" {
  expect converted(break_rules + "consonants -\nedge - = punctuation", "cab-\nra cab\u{ad}\nra")
    == "kap-\nra [?cab?]\u{ad}\n[?ra?]"
  expect converted(break_rules + "consonants n-g", "can-\nga Co-\nra") == "kan-\nga [?Co?]-\n[?ra?]"
}

test "a letter is put back together even if its sign lies beyond the break" {
  expect converted(break_rules + "consonants mb'\nedge ' = letter", "cam-\nb' ca")
    == "[?cam?]-\n[?b?]' ka"
  expect converted(break_rules + "consonants mb-r", "cam-\nb-rac ca")
    == "[?cam?]-\n[?b?]-[?rac?] ka"
}

test "taking a break out neither opens nor closes a passage" {
  expect converted(break_rules + "passage <em> </em>", "<e-\nm> ca") == "<e-\nm> ka"
  expect converted(break_rules + "passage <em> </em>", "</e-\nm> ca") == "</e-\nm> ka"
}

test "a phrase doesn't begin in a passage when the breaks are taken out" {
  expect converted(break_rules + "passage %\nborrowed ice cream", "% ice\ncream ca-\nca")
    == "% ice\nkream ka-\nka"
}

test "only the words that would change are marked in a phrase that's completed" {
  expect converted(break_rules + "borrowed ma da nimo ca", "ma da ni-\nmo ca ca")
    == "ma [?da?] ni-\nmo [?ca?] ka"
}

test "a name isn't respelled when a line ends at its own hyphen" {
  expect converted(break_rules + "name Ana-cana da", "Ana-\ncana da, Ama-\ncana da")
    == "Ana-\n[?cana?] [?da?], Ama-\nkana ta"
}

test "the readings agree however an accent was typed" {
  expect converted(break_rules + "vowels é", "me\u{301}-\nca") == "me\u{301}-\nka"
}

table Scrap      | text: Str {
  a              | "a"
  b              | "b"
  c              | "c"
  n              | "n"
  g              | "g"
  name_start     | "Co"
  name_end       | "ra"
  borrowed_start | "cof"
  borrowed_end   | "fee"
  listed         | "ta"
  two_sounds     | "z"
}

table Gap  | text: Str {
  plain    | "-\n"
  indented | "\u{2010} \t\r\n\t "
  soft     | "\u{ad}\r"
}

type Part = List<Scrap> where 1 <= it.size <= 2
type LaterParts = List<(Gap, Part)> where 1 <= it.size <= 3

fn text_of(part: Part) -> Text { part.map(scrap => scrap.text).join("") }

fn is_spelled_as_parts(lines: Str, parts: [Text]) -> Bool {
  whole = converted(break_rules + lines, parts.join(""))
  not whole.has('[') and whole == parts.map(part => converted(break_rules + lines, part)).join("")
}

// What's expected comes from converting the whole word and each part, with no break in sight.
fn expect_both_readings(first: Part, later: LaterParts) {
  lines = "rule z -> s | z / _ #\nword ta = taa\nword tata = taataa"
  parts = [text_of(first)] + later.map(((_, part)) => text_of(part))
  gaps = later.map(((gap, _)) => copy gap.text) + [""]
  agree = is_spelled_as_parts(lines, parts)

  var typed = "", expected = ""
  for at, part in parts {
    typed.add(part + gaps[at])
    is_protected = part == "Cora" or part == "coffee"

    // In a compound, only the soft hyphens join parts.
    start = (gaps[..at].find_last_where(gap => gap != Gap.soft.text) else -1) + 1
    last = at + (gaps[at..].find_where(gap => gap != Gap.soft.text) else panic("the last is empty"))
    is_sure = agree and is_spelled_as_parts(lines, parts[start..last + 1])
    expected.add(
      if is_sure or is_protected { converted(break_rules + lines, part) } else { "[?{part}?]" }
    )
    expected.add(gaps[at])
  }

  expect converted(break_rules + lines, typed) == expected
}

test "a broken word is unmarked just if it's spelled the same whole and in parts" (
  first: Part,
  later: LaterParts,
) {
  expect_both_readings(first, later)
}

test "a soft hyphen may break a borrowed word that's part of a compound" {
  expect converted(break_rules, "n-\ncof\u{ad}\rfee") == "n-\n[?cof?]\u{ad}\r[?fee?]"
  expect_both_readings([:n], [(:plain, [:borrowed_start]), (:soft, [:borrowed_end])])
}

test "each pair of scraps is read both ways, at each kind of break" {
  expect_both_readings([each(Scrap.all)], [(each(Gap.all), [each(Scrap.all)])])
}

test "no letter of a phrase changes, wherever a word of it is broken" {
  (keyword, phrase) = each(("name", "de Ca'ic"), ("name", "C. Ana cab"), ("borrowed", "ica ding"))
  typed = each("", "na", "'") + phrase + if keyword == "name" { each("", "pa") } else { "" }
  at = each(1..typed.size)
  if not typed[at - 1].is_letter() or not typed[at].is_letter() { return }

  rules = break_rules + "consonants '\nprefixes na\n{keyword} {phrase}"
  output = converted(rules, "{typed[..at]}-\n{typed[at..]}")
  expect output.replace("[?", "").replace("?]", "").replace("-\n", "") == typed
}

test "no letter of a phrase changes when lines end at any of its own hyphens" {
  hyphen = each("-", "\u{2010}")
  (keyword, first) = each(("name", "Ana"), ("name", "de Ca"), ("borrowed", "ica"))
  rules = break_rules + "prefixes na\n{keyword} {first}{hyphen}cab{hyphen}ding ca"
  (prefix, ending) = (each("", "na"), if keyword == "name" { each("", "pa") } else { "" })
  typed = "{prefix}{first}{hyphen}{each("", "\n")}cab{hyphen}{each("", " \r\n")}ding ca{ending}"
  expect converted(rules, typed).replace("[?", "").replace("?]", "") == typed
}

test "a break is found beside a sign that's punctuation in its part" {
  lines = """
    vowels a:
    consonants ng'
    rule a: -> aa
    rule ng' -> ngg
    edge ' = punctuation
    edge : = punctuation
    name Ca'ora
    """
  expect converted(glottal_rules + lines, "Ca-\n'ora, ma'-\r\n  la, mang-\n'a, ca:-\nla")
    == "[?Ca?]-\n'[?ora?], [?ma?]'-\r\n  [?la?], [?mang?]-\n'[?a?], [?ca?]:-\n[?la?]"
  expect converted(glottal_rules + lines, "co:-\nla, ca-\n\"la\", ‘cuma’.\n")
    == "ko:-\nla, ka-\n\"la\", ‘kuma’.\n"
  expect converted(break_rules + "consonants ng'\nrule ng' -> ngg", "mang-\n'a")
    == "[?mang?]-\n'[?a?]"
}

// This doesn't say what a break is, so it can't share a mistake about that with the code.
test "wherever a word is hyphenated, it's marked or else spelled as it is on one line" {
  (letters, signs) = each(("ng' ^r", "':^"), ("' ng' ^r", "':^"), ("mb^ ng’", "’:^"))
  meaning = each("letter", "punctuation", "doubtful")
  var lines = "vowels a:\nrule a: -> aa\nconsonants n7 {letters}\nrule n7 -> q\nname Ca'ora\n"
  for letter in letters.words() { lines.add("rule {letter} -> q\n") }
  for sign in signs.chars { lines.add("edge {sign} = {meaning}\n") }
  book = book_of(break_rules + lines)

  words = "Ca'ora Ca’ora mang'a mang' mang’ ca:ra ca: ca:'ra ca:^ra ^ra camb^a can7 man\u{2060}ga"
  for word in words.words() {
    whole = story.write(story.read(book, word))
    for first in 1..word.size {
      for second in first..word.size {
        middle = word.slice(first, second) else continue
        typed = [word[..first], middle, word[second..]].filter(part => part != "").join("-\n")
        output = story.write(story.read(book, typed))
        if not output.contains("[?") { expect (typed, output.replace("-\n", "")) == (typed, whole) }
      }
    }
  }
}
