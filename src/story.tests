import unicode
import ./helpers { book_of, converted, glottal_rules, letters_only }

test "converts the words, and leaves all between them" {
  expect converted(letters_only + "rule c -> k", "\u{feff}“Caca,”\t 12…\r\n\r\n(ca-ca)")
    == "\u{feff}“Kaka,”\t 12…\r\n\r\n(ka-ka)"
  expect converted(letters_only + "rule c -> k", "") == ""
}

test "marks a doubtful word, and converts none of it" {
  expect converted(letters_only + "rule c -> k", "ca Caza, C20 ca'a.")
    == "ka [?Caza?], [?C20?] [?ca'a?]."
}

test "with no rules, a story only gains marks" (story: Text) {
  bare = story.replace("?", "")
  expect converted(letters_only, bare).replace("[?", "").replace("?]", "") == bare
}

test "a name is kept as it's listed, or in capitals, but not as a common word" {
  rules = letters_only + "rule c -> k\nname Cora\nname McCoz\nname de Cruz"
  expect converted(rules, "Cora, CORA, cora") == "Cora, CORA, kora"
  expect converted(rules, "“McCoz” MCCOZ. De Cruz") == "“McCoz” MCCOZ. De Cruz"
}

test "a name of several words is kept across a line break, and however its accents were typed" {
  rules = letters_only + "rule c -> k\nname St. Cécile\nname Cape Coco"
  story = "St. Ce\u{301}cile, Cape \r\n  Coco"
  expect converted(rules, story + " ca") == story + " ka"
}

test "a name with a hyphen or a full stop isn't changed when it has an ending or a prefix" {
  rules =
    letters_only + "prefixes na\nrule c -> k\nrule s -> h\nname Ana-Cora\nname St. Luc\nname C.Coco"
  expect converted(rules, "Ana-Cora Ana-Corapa nacora") == "Ana-Cora Ana-[?Corapa?] [?nacora?]"
  expect converted(rules, "St. Luc St. Lucpa") == "St. Luc [?St?]. [?Lucpa?]"
  expect converted(rules, "C.Coco Cocopa Cupa") == "C.Coco [?Cocopa?] Kupa"
}

test "no word of a name is respelled when the name has an ending" {
  rules = letters_only
    + "consonants d\nrule c -> k\nrule d -> t\nname de Luna\nname C. Luna\nname Wau creek\nname Cape Lae"
  expect converted(rules, "de Lunapa, C. Lunapa, de") == "[?de?] Lunapa, [?C?]. Lunapa, te"
  expect converted(rules, "Wau creekpa, Ana Laeca") == "Wau [?creekpa?], Ana Laeka"
  expect converted(rules + "\nword cape = kape", "Cape Laeca, Cape") == "[?Cape?] Laeka, [?Cape?]"
  expect converted(rules + "\nword Cape = Kape", "Cape Laeca, Cape") == "[?Cape?] Laeka, Kape"
}

test "no word of a name or a borrowed phrase is respelled when it has a prefix" {
  rules = letters_only
    + "prefixes na\nconsonants d\nrule c -> k\nrule d -> t\nname Ana de Luna\nborrowed ice cream"
  expect converted(rules, "Naana de Luna") == "Naana [?de?] Luna"
  expect converted(rules, "naice cream, cream") == "[?naice?] [?cream?], kream"
}

test "a name is kept even if its capitals don't turn back into its small letters" {
  story = "Cıra CIRA İca I\u{307}ca"
  expect converted(letters_only + "rule c -> k\nname Cıra\nname İca", story + " ca")
    == story + " ka"
}

test "a name is kept even if it was listed with an invisible character" {
  rules = letters_only + "rule c -> k\nname Co\u{ad}ra\nborrowed coco \u{200e}"
  expect converted(rules, "Cora Co\u{ad}ra coco, ca") == "Cora Co\u{ad}ra coco, ka"
}

test "a name is kept whether its apostrophe is straight or curly" {
  rules = letters_only + "consonants ' ’\nrule ' -> q\nrule ’ -> q\nname Ma'ca\nborrowed o’clock"
  expect converted(rules, "Ma’ca o'clock ma’a") == "Ma’ca o'clock maqa"
}

test "a quotation mark isn't taken for the sign of a borrowed word, unless it's a sign too" {
  rules = letters_only + "consonants '\nrule c -> k\nborrowed 'ca\n"
  expect converted(rules + "edge ‘ = punctuation", "'ca ‘ca’") == "'ca ‘ka’"
  expect converted(rules, "'ca ‘ca’") == "'ca ‘ca’"
}

test "names that overlap are both kept" {
  rules = letters_only + "rule c -> k\nname Cape Coco\nname Coco Clinic\nname Cape"
  expect converted(rules, "Cape Coco Clinic ca") == "Cape Coco Clinic ka"
}

test "a borrowed word is kept with any capitals, but only as a whole word" {
  rules = letters_only + "rule c -> k\nborrowed coco\nborrowed ice cream"
  expect converted(rules, "coco Coco CoCo cocoa ice cream ice")
    == "coco Coco CoCo kokoa ice cream ike"
}

test "a format marker is plain text, unless it's listed as borrowed" {
  expect converted(letters_only + "rule c -> k", "\\c 1 c") == "\\k 1 k"
  expect converted(letters_only + "rule c -> k\nborrowed \\c", "\\c 1 c") == "\\c 1 k"
}

test "a passage in another language is kept, with its marks" {
  rules = letters_only + "rule c -> k\npassage <en> </en>\npassage « »\npassage * *"
  expect converted(rules, "ca<en>Come,\nMcCoz «</en>ca") == "ka<en>Come,\nMcCoz «</en>ka"
  expect converted(rules, "«ca «ca» ca» ca «»") == "«ca «ca» ca» ka «»"
  expect converted(rules, "*ca* ca *ca*") == "*ca* ka *ca*"
}

test "one mark may begin with another" {
  expect converted(letters_only + "rule c -> k\npassage \\tl \\tl*", "\\tl ca\\tl* ca")
    == "\\tl ca\\tl* ka"
  expect converted(letters_only + "rule c -> k\npassage *en *", "*en ca* ca") == "*en ca* ka"
  expect converted(letters_only + "rule c -> k\npassage < >\npassage << >>", "<<c>c>> c")
    == "<<c>c>> k"
}

test "a closing mark isn't taken for the opening mark that it begins with" {
  expect converted(letters_only + "passage \\tl \\tl*", "\\tl* ca\\tl*") fails passages.Unmatched {
    at: 0,
    mark: "\\tl*",
    ..,
  }
}

test "a passage with no closing mark runs to the end of the line" {
  expect converted(letters_only + "rule c -> k\npassage \\en", "ca \\en ca\r\nca \\en ca")
    == "ka \\en ca\r\nka \\en ca"
}

test "a story is refused if it doesn't say where a passage begins or ends" {
  rules = letters_only + "passage < >"
  expect converted(rules, "ca <ca") fails passages.Unmatched { at: 3, mark: "<", missing: ">" }

  expect converted(rules, "ca <ca <ca>") fails passages.Unmatched { at: 3, .. }
  expect converted(rules, "<ca> ca>") fails passages.Unmatched { at: 7, mark: ">", missing: "<" }
}

test "passages of two kinds nest if they have the same closing mark" {
  rules = letters_only + "rule c -> k\npassage <en >\npassage <tp >"
  expect converted(rules, "<en ca <tp ca> ca> ca") == "<en ca <tp ca> ca> ka"
  expect converted(rules, "<en come. Ca <tp cam>") fails passages.Unmatched {
    at: 0,
    mark: "<en",
    ..,
  }
}

test "a sign between letters is a letter, if it makes one there" {
  expect converted(letters_only + "consonants '\nrule ' -> q", "Ma'a, ' 12'3 '99")
    == "Maqa, ' 12'3 '99"

  rules = letters_only + "vowels a: é:\nrule a: -> aa\nrule é: -> ee"
  expect converted(rules, "MA:M me\u{301}:m mo:mo mo:") == "MAAM meem mo:mo mo:"
}

test "an invisible character doesn't take the sign off a letter inside a word" {
  rules = letters_only + "vowels a:\nrule a: -> aa\nrule a -> e"
  expect converted(rules, "ma:ma ma\u{2060}:ma") == "maame [?ma\u{2060}:ma?]"
}

test "a sign at a word's edge is marked, if it matters whether it's a letter" {
  expect converted(letters_only + "consonants '\nrule ' -> q", "'ama ma ama'")
    == "[?'ama?] ma [?ama'?]"
  expect converted(letters_only + "consonants '\nrule c -> k", "'Caca' ca'") == "'Kaka' ka'"
  expect converted(letters_only + "consonants '\nrule c -> k / _ #", "'cac' 'cac")
    == "[?'cac'?] 'cak"
  expect converted(letters_only + "consonants '\nrule ' -> q\nword ama' = amaq", "Ama'") == "Amaq"
}

test "a sign at a word's edge means the same however the word's accents were typed" {
  story = each("'mé mé'", "'me\u{301} me\u{301}'")
  expect converted(letters_only + "consonants '", story) == story
}

test "the committee can say what a sign is at a word's edge" {
  rules = letters_only + "consonants '\nrule ' -> q\nedge ' = "
  expect converted(rules + "letter", "'Ama'a' ' '9") == "Qamaqaq ' '9"
  expect converted(rules + "punctuation", "'Ama'a'") == "'Amaqa'"
}

test "a name in doubtful quotation marks is kept" {
  rules = letters_only + "consonants '\nrule ' -> q\nrule c -> k\nname Cape Coco\nname 'Aca"
  expect converted(rules, "'Cape Coco' 'Aca' ca") == "'Cape Coco' 'Aca' ka"
}

test "a name may have a sign at its edge, even one that's declared below it" {
  rules = letters_only + "name 'Ama\nname Lama'\nprefixes na\nconsonants '\nrule ' -> q\nedge ' = "
  expect converted(rules + each("letter", "doubtful"), "'Ama Lama' na'ama Lama'a")
    == "'Ama Lama' [?na'ama?] [?Lama'a?]"
}

test "a word list may have a sign at a word's edge only if that can be a letter" {
  rules = letters_only + "word ma' = maq\nconsonants '\nedge ' = "
  expect converted(rules + "letter", "ma'") == "maq"
  expect converted(rules + "punctuation", "ma'") fails rulebook.Mistake { line: 3, .. }
}

test "a phrase after a quotation mark is kept, even if a shorter one begins with that sign" {
  rules = letters_only + "consonants '\nrule c -> k\nborrowed 'ti\nborrowed ti cup"
  expect converted(rules, "'ti cup' 'ti ca") == "'ti cup' 'ti ka"
}

test "two different signs may follow each other" {
  rules = letters_only + "vowels a:\nconsonants '\nrule a: -> aa\nrule ' -> q\nedge : = letter\n"
  expect converted(rules, "ma:'a ma:'") == "maaqa [?ma:'?]"
  expect converted(rules + "edge ' = letter", "ma:' ma:: ma''") == "maaq maa: maq'"
}

test "a listed word isn't taken for a borrowed word in quotation marks" {
  rules =
    letters_only + "consonants '\nborrowed ti\nborrowed ti cup\nword ti' = tiq\nword 'ti = qti"
  expect converted(rules, "ti' 'ti, 'ti' 'ti cup'") == "tiq qti, 'ti' 'ti cup'"
}

test "a mark that Unicode would normalize to another is still found" {
  expect converted(letters_only + "rule c -> k\npassage \u{2329} \u{232a}", "\u{2329}ca\u{232a} ca")
    == "\u{2329}ca\u{232a} ka"
}

test "a word is marked whole, wherever inside it an invisible character is" {
  rules = letters_only + "vowels a:\nconsonants n-g ng' ^r\nrule m -> b"
  word = each("ma:ma", "man-gam", "mang'am", "ma^ram", "ma:^ram")
  var typed = copy word
  typed.insert(each(1..word.size), each("\u{ad}", "\u{2060}\u{200d}"))
  expect converted(rules, typed) == "[?{typed}?]"
}

table Apostrophe | text: Str {
  straight       | "'"
  closing        | "’"
  opening        | "‘"
}

// A word processor curls an apostrophe at the start of a word one way, and the others another.
data Typing { at_start: Apostrophe, elsewhere: Apostrophe }

fn Typing.phrase(self) -> Text {
  (start, other) = (@at_start.text, @elsewhere.text)
  "{start}Aca{other}ca {start}Oco{other}"
}

test "a phrase is kept however it was typed, in the rules and in the story" (
  in_rules: Typing,
  in_story: Typing,
  hidden_at: u8?,
) {
  var listed = in_rules.phrase()
  if hidden_at is some(pick) {
    at = listed.first_chars(Int(pick) % (listed.char_count() + 1)).size
    listed.insert(at, each("\u{ad}", "\u{200b}", "\u{feff}"))
  }

  rules = letters_only + "consonants ' ’ ‘\nrule c -> k\n{each("name", "borrowed")} {listed}"
  expect converted(rules, "ca {in_story.phrase()} ca") == "ka {in_story.phrase()} ka"
}

table Awkward | text: Str {
  letter      | "ca"
  capital     | "C"
  half_pair   | "n"
  other_half  | "g"
  quote       | "'"
  colon       | ":"
  hyphen      | "-"
  curly       | "’"
  accent      | "\u{301}"
  invisible   | "\u{ad}"
  digit       | "7"
  space       | " "
  line_break  | "\r\n"
  word_break  | "-\n"
  half_name   | "Cape"
  passage     | "«c»"
}

const awkward_rules = """
  vowels a:
  consonants ' n-g
  prefixes ca 'ca
  rule c -> k
  rule ' -> q
  rule a: -> aa
  rule n-g -> nk
  rule g -> g | gh
  name Cape Coco
  passage « »

  """

test "a name and a passage come through exactly, whatever is around them" (
  before: List<Awkward>,
  after: List<Awkward>,
) {
  rules = letters_only + awkward_rules + "edge ' = {each("letter", "punctuation", "doubtful")}"
  kept = each(" Cape\nCoco ", "«ca' ga»")
  (start, end) = (before.map(part => part.text).join(""), after.map(part => part.text).join(""))
  expect converted(rules, start + kept + end).contains(kept)
}

fn without_letters(text: Str) -> List<Char> {
  text.char_list().filter(c => not (unicode.is_letter(c) or c is '\u{301}' | '[' | '?' | ']'))
}

test "whatever isn't part of a letter comes through, in order" (parts: List<Awkward>) {
  text = parts.map(part => part.text).join("")
  rules = letters_only + "rule c -> ts\nrule ng -> ŋ\nrule a -> 0\nrule g -> g | gh\npassage « »"
  expect without_letters(converted(rules, text)) == without_letters(text)
}

fn is_refused(rules: Str, story: Str) -> Bool {
  book = book_of(rules)
  _ = read(book, story) catch _ { return true }
  false
}

test "an output is refused as a story just if a word was marked in it" (parts: List<Awkward>) {
  pieces = read(book_of(letters_only + awkward_rules), parts.map(part => part.text).join(""))
  expect is_refused(letters_only + awkward_rules, write(pieces))
    == pieces.any(piece => piece.fate is :word(:doubtful(_)))
}

test "a marked word gets its output refused, whatever its letters and signs are" {
  sign = each("[]?!:'-^\\\u{ad}".char_list())
  letter = each("z", "ʼ", "\u{f20a}")
  word = each("{sign}{letter}", "{letter}{sign}", "7{sign}{letter}", "{letter}?{sign}7")
  rules = letters_only + "consonants {sign} {if sign == '?' { "" } else { "?" }}"
  expect is_refused(rules, converted(rules, word))
}

test "brackets and question marks that aren't a mark come through" {
  expect converted(letters_only + "rule c -> k", "ca [?] [???] [ca?] [?ca ca?]\n")
    == "ka [?] [???] [ka?] [?ka ka?]\n"
  rules = letters_only + "rule c -> k"
  expect converted(rules, "[??] [?12?] [?c]a?] [?c[a?] [?c\u{a0}a?] [?c[??] [?ca?")
    == "[??] [?12?] [?k]a?] [?k[a?] [?k\u{a0}a?] [?k[??] [?ka?"
}

test "a mark is found after one that was only begun" {
  expect converted(letters_only, "[?[?gaba?]?]") fails AlreadyMarked { at: 2 }
}

test "a curly apostrophe at a word's edge may be the straight one that's declared" {
  rules = glottal_rules + "edge ' = letter\nname Cora"
  expect converted(rules, "mag’ ‘ama, 'ama, ‘Cora’, “cuma”.\n")
    == "[?mag’?] [?‘ama?], qama, ‘Cora’, “kuma”.\n"
}

test "an undeclared apostrophe at an edge is read as the declared one would be if it were doubtful" {
  (declared, typed) = (each(Apostrophe.all).text, each(Apostrophe.all).text)
  if declared == typed { return }

  letter = each("'", "ng'", "'r")
  rule = each("", "rule {letter} -> q", "rule {letter} -> 0", "rule a -> e / _ #", "word ra = la")
  rules = letters_only
    + "vowels a:\nconsonants {letter}\nrule c -> k\n{rule}\nname Cora\nborrowed rac cang\n".replace(
      "'",
      declared,
    )
  doubtful = book_of(rules)
  book = book_of(rules + each("", "edge {declared} = letter"))
  for word in ["ca", "ra", "Racang", "RANG", "ca:", "za", "Cora", "rac cang", "12"] {
    for text in ["'{word}", "{word}'", "'{word}'", "''{word}''", "{word}': “'{word}”"] {
      expected = write(read(doubtful, text.replace("'", declared))).replace(declared, typed)
      expect write(read(book, text.replace("'", typed))) == expected
    }
  }
}

test "the committee can say that an undeclared apostrophe quotes" {
  rules = glottal_rules + each("edge ' = punctuation", "edge ‘ = punctuation\nedge ’ = punctuation")
  expect converted(rules, "mag’ ‘ama ‘gaba’") == "mak’ ‘ama ‘[?gaba?]’"
  expect converted(glottal_rules + "edge ‘ = punctuation", "mag’ ‘ama") == "[?mag’?] ‘ama"
  expect converted(letters_only + "rule c -> k", "‘ca’ ‘za’") == "‘ka’ ‘[?za?]’"
}

test "an undeclared apostrophe is read as each declared one that isn't punctuation" {
  rules = letters_only + "consonants ' ’\nrule c -> k\nrule ’ -> q\n"
  expect converted(rules + each("", "edge ' = punctuation"), "‘ca") == "[?‘ca?]"
  expect converted(rules + "edge ’ = punctuation", "‘ca") == "‘ka"
}

test "the readings agree if the rules turn the declared apostrophe into the one that was typed" {
  expect converted(letters_only + "consonants '\nrule ' -> ’\nrule c -> k", "ca’ ‘ca")
    == "ka’ [?‘ca?]"
}

test "only a word line with the undeclared apostrophe says that it's a letter" {
  expect converted(glottal_rules + "word mag' = maghq", "mag' mag’") == "maghq [?mag’?]"
  expect converted(glottal_rules + "word mag’ = maghq", "Mag’") == "Maghq"
  expect converted(glottal_rules + "word mag' = mak'", "mag’") == "mak’"
}

test "a name that has an apostrophe at its edge is kept when that's curled" {
  rules = glottal_rules + "name 'Aca\nname Caca'\nedge ' = {each("letter", "doubtful")}"
  expect converted(rules, "‘Aca Caca’ ‘Acane") == "‘Aca Caca’ [?‘Acane?]"
}

test "a name's stem settles an undeclared apostrophe only if the word line agrees" {
  rules = glottal_rules + "name Cora\nword ‘corane = ‘acorane\n"
  expect converted(rules + "stem ‘Corane = ‘Acorane\nword Corane = Acorane", "‘Corane")
    == "‘Acorane"
  expect converted(rules + "stem ‘Corane = ‘Corane\nword Corane = Corane", "‘Corane")
    == "[?‘Corane?]"
}
