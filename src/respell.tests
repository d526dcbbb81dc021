import ./helpers { book_of, letters_only }

test "capitals carry over to the new spelling" {
  book = book_of(letters_only + "rule ng -> ŋ\nrule c -> ts\nrule h -> 0")
  expect word(book, "ngaca") == :spelled("ŋatsa")
  expect word(book, "Ngaca") == :spelled("Ŋatsa")
  expect word(book, "Cang") == :spelled("Tsaŋ")
  expect word(book, "CANG") == :spelled("TSAŊ")
  expect word(book, "Hama") == :spelled("Ama")
  expect word(book, "McKa") == :doubtful(:mixed_capitals)
}

test "an accent is the same letter however it's typed" {
  expect word(book_of(letters_only + "rule é -> ee"), each("mé", "me\u{301}")) == :spelled("mee")
  expect word(book_of(letters_only + "rule e -> i"), "me\u{301}") == :spelled("me\u{301}")
}

test "an accent that a rule writes is composed with its letter" {
  book = book_of(letters_only + "consonants '\nrule n -> \u{303} / V _ .")
  expect word(book, "Man") == :spelled("Mã")
  expect word(book, "man") == :spelled("mã")
  expect word(book, "'man") == :spelled("'mã")
}

test "a word that the letters don't explain is left to a speaker" {
  book = book_of(letters_only + "consonants gw")
  expect word(book, "zaga") == :doubtful(:unknown_letter("z"))
  expect word(book, "ag\u{331}a") == :doubtful(:unknown_letter("\u{331}"))
  expect word(book, "angwa") == :doubtful(:overlapping_letters("ngw"))
}

test "a word never disappears" {
  expect word(book_of(letters_only + "rule h -> 0"), "hh") == :doubtful(:nothing_left)
}

test "a rule can ask for the end or the start of a syllable" {
  expect word(book_of(letters_only + "rule b -> p / _ ."), "babrabab") == :spelled("baprabap")
  expect word(book_of(letters_only + "rule b -> p / _ .\nonsets br"), "babrabab")
    == :spelled("babrabap")
  expect word(book_of(letters_only + "rule w -> v / . _"), "wawtawa") == :spelled("vawtava")
}

test "a rule can ask for the edge after any prefix, or after one" {
  book = book_of(
    letters_only + "prefixes na ma\nrule b -> w / na+ _\nrule b -> p / + _\nrule a -> 0 / _ + V"
  )
  expect word(book, "nababa") == :spelled("nawaba")
  expect word(book, "mababa") == :spelled("mapaba")
  expect word(book, "tababa") == :spelled("tababa")
  expect word(book, "naoba") == :spelled("noba")
}

test "a word has one prefix, and something after it" {
  book = book_of(letters_only + "prefixes na\nrule a -> e / _ +")
  expect word(book, "nanana") == :spelled("nenana")
  expect word(book, "na") == :spelled("na")
}

test "a prefix doesn't end inside a pair" {
  book = book_of(letters_only + "prefixes an\nrule a -> e / _ C +")
  expect word(book, "anka") == :spelled("enka")
  expect word(book, "anga") == :spelled("anga")
}

test "where two prefixes fit, a word is spelled only if they agree" {
  book = book_of(letters_only + "prefixes na nam\nrule b -> p / + _\nrule c -> k")
  expect word(book, "namaca") == :spelled("namaka")
  expect word(book, "namba") == :doubtful(:several_prefixes(["namba", "nampa"]))
}

test "a letter that stands for two sounds is never guessed" {
  book = book_of(letters_only + "rule g -> k / _ #\nrule g -> g | gh\nrule c -> k")
  expect word(book, "Cagaga") == :doubtful(:two_sounds(["ka(g|gh)a(g|gh)a"]))
  expect word(book, "cangag") == :spelled("kangak")
}

test "two sounds in just one reading are enough to leave a word to a speaker" {
  book = book_of(letters_only + "prefixes na nam\nrule g -> g | gh / + _")
  expect word(book, "namga") == :doubtful(:two_sounds(["namga", "nam(g|gh)a"]))
}

test "the word list decides, and no rule touches its spelling" {
  book = book_of(letters_only + "rule g -> g | gh\nrule c -> k\nword gaca = ghaca\nword ca = ca")
  expect word(book, "gaca") == :spelled("ghaca")
  expect word(book, "Gaca") == :spelled("Ghaca")
  expect word(book, "GACA") == :spelled("GHACA")
  expect word(book, "ca") == :spelled("ca")
  expect word(book, "gacan") is :doubtful(:two_sounds(_))
}

test "the word list settles any other doubt too" {
  book = book_of(letters_only + "word zu = su\nword naMa = na Ma\nword mé = mé")
  expect word(book, "Zu") == :spelled("Su")
  expect word(book, "naMa") == :spelled("na Ma")
  expect word(book, "me\u{301}") == :spelled("me\u{301}")
}

test "a word that is listed with two spellings, or none yet, stays doubtful" {
  book = book_of(
    letters_only + "rule g -> g | gh\nword ga = ga | gha\nword go = ?\nword gu = ?\nword gu = ghu"
  )
  expect word(book, "Ga") == :doubtful(:two_words(["Ga", "Gha"]))
  expect word(book, "go") is :doubtful(:two_sounds(_))
  expect word(book, "gu") == :spelled("ghu")
}

test "an entry with a capital is for the name, and not for the common word" {
  book = book_of(letters_only + "word Gabi = Ghabi\nword Cara = Sara\nword cara = kara")
  expect word(book, "Gabi") == :spelled("Ghabi")
  expect word(book, "GABI") == :spelled("GHABI")
  expect word(book, "gabi") == :spelled("gabi")
  expect word(book, "CARA") == :doubtful(:two_words(["SARA", "KARA"]))
}

test "the rules don't change a name that has an ending, or part of a name" {
  book = book_of(letters_only + "rule c -> k\nrule p -> b\nname Cora\nname Cape C Lae")
  expect word(book, each("Corapa", "CORAPA")) == :doubtful(:holds_exception("cora"))
  expect word(book, "Cape") == :doubtful(:holds_exception("cape"))
  expect word(book, "Laepa") == :spelled("Laeba")
  expect word(book, "corapa") == :spelled("koraba")
  expect word(book, "Cupa") == :spelled("Kuba")
}

test "the rules don't change a name whose last letter makes a pair with its ending" {
  book =
    book_of(letters_only + "vowels ai\nrule c -> k\nrule ng -> ŋ\nname Cora\nname Lin\nname Mala")
  expect word(book, "Corai") == :doubtful(:holds_exception("cora"))
  expect word(book, "Linga") == :doubtful(:holds_exception("lin"))
  expect word(book, "Malaica") == :spelled("Malaika")
}

test "the rules don't add to the end of a name that has an ending" {
  expect word(book_of(letters_only + "rule n -> ng\nname Lin"), "Linpa")
    == :doubtful(:holds_exception("lin"))
  expect word(book_of(letters_only + "vowels ai\nrule ai -> aa\nname Cora"), "Corai")
    == :doubtful(:holds_exception("cora"))
  expect word(
    book_of(letters_only + "rule h -> 0\nrule n -> \u{303}\nname Cora"),
    each("Coran", "Corahn"),
  ) == :doubtful(:holds_exception("cora"))
}

test "the rules don't add to the start of an exception that has a prefix" {
  book = book_of(letters_only + "prefixes na\nrule b -> mb\nname Ben\nborrowed bas\nword bu = bu")
  stem = each("ben", "bas", "bu")
  expect word(book, "na{stem}") == :doubtful(:holds_exception(stem))
}

test "an initial doesn't guard every word that begins with it" {
  book = book_of(letters_only + "rule ŋ -> ng\nname Ŋ. Mala")
  expect word(book, "Ŋama") == :spelled("Ngama")
}

test "the rules don't change an exception that has a prefix" {
  rules = letters_only
    + "prefixes ca\nrule c -> k\nname Cora\nborrowed coco\nborrowed loli\nword cim = sim"
  book = book_of(rules)
  expect word(book, "cacora") == :doubtful(:holds_exception("cora"))
  expect word(book, "cacoco") == :doubtful(:holds_exception("coco"))
  expect word(book, "cacim") == :doubtful(:holds_exception("cim"))
  expect word(book, "caloli") == :spelled("kaloli")
  expect word(book, "tacoco") == :spelled("takoko")
  expect word(book_of(rules + "\nword cacoco = kacoco"), "cacoco") == :spelled("kacoco")
}

test "after a prefix, a stem that is both a name and a listed word isn't guessed" {
  book = book_of(
    letters_only + "prefixes na\nrule c -> k\nname Cin\nword cin = kin\nname Lin\nword lin = rin"
  )
  expect word(book, "nacin") == :doubtful(:holds_exception("cin"))
  expect word(book, "nalin") == :doubtful(:holds_exception("lin"))
}

type Picks = List<u8> where 1 <= it.size <= 6

fn picked(scraps: [Text], picks: Picks) -> Text {
  picks.map(pick => scraps[Int(pick) % scraps.size]).join("")
}

test "a word that changes comes out composed" (for_n: Picks, for_a: Picks, letters: Picks) {
  scraps: List<Text> = ["a", "é", "n", "\u{301}", "\u{303}", "\u{323}"]
  book =
    book_of(letters_only + "rule n -> {picked(scraps, for_n)}\nrule a -> {picked(scraps, for_a)}")
  written = each(capitals.Capitals.all).put_on(picked(scraps[..3], letters))
  expect word(book, written) is :spelled(spelling) and spelling == unicode.nfc(spelling)
}

test "the rules don't change an exception whose first letter makes a pair with its prefix" {
  book = book_of(
    letters_only + "vowels ai\nprefixes na\nrule c -> k\nname Ica\nborrowed ice\nword icu = isu"
  )
  stem = each("ica", "ice", "icu")
  expect word(book, "na{stem}") == :doubtful(:holds_exception(stem))
}

test "the rules don't change a name between a prefix and an ending, or after a sign" {
  book =
    book_of(letters_only + "consonants ' -\nedge ' = letter\nprefixes na\nrule c -> k\nname Cora")
  expect word(book, each("NACORAPA", "Nacorapa", "'Cora", "MA-CORA"))
    == :doubtful(:holds_exception("cora"))
}

test "after a prefix, the rules don't change the first word of a borrowed phrase" {
  book = book_of(letters_only + "prefixes na\nrule c -> k\nborrowed coca-cola")
  expect word(book, "nacoca") == :doubtful(:holds_exception("coca"))
  expect word(book, "nacola") == :spelled("nakola")
}

test "after a prefix, the rules don't overrule a name in the word list" {
  book = book_of(letters_only + "prefixes na\nrule c -> k\nword Cora = Sora\nword Cim = Kim")
  expect word(book, "nacora") == :doubtful(:holds_exception("Cora"))
  expect word(book, "nacim") == :spelled("nakim")
}
