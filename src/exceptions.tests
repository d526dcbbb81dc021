import ./helpers { converted, ending_rules }

test "an exception with endings is marked if the rules would spell it another way" {
  rules = ending_rules + "name Cora\nborrowed jip\nborrowed jin\nword tama = taama"
  expect converted(rules, "jip jipne najipneka jinga jipa, tamane, nacorane corane")
    == "jip [?jipne?] [?najipneka?] [?jinga?] yipa, [?tamane?], [?nacorane?] korane"
}

test "the endings of an exception are converted if the rules agree with it" {
  rules = ending_rules + "borrowed bom\nborrowed job\nword cam = kam\nname Rina"
  expect converted(rules, "bomca Camcane narinaca jobne") == "bomka Kamkane narinaka [?jobne?]"
}

test "the rules have to agree with an exception where it stands" {
  expect converted(ending_rules + "word cab = kap\nword tom = tom", "cabne nacab tomne natomne")
    == "[?cabne?] nakap tomne [?natomne?]"
}

test "a word that's listed with two spellings is marked with endings too" {
  expect converted(ending_rules + "word mapa = mapa | maapa", "mapane") == "[?mapane?]"
}

test "an ending that makes a pair with a listed word has to leave it as it's listed" {
  rules = ending_rules + "vowels ai\nsuffixes i an\nword man = man\nword ca = ka\nword ra = raa"
  expect converted(rules, "manga cai rai raanga") == "[?manga?] kai [?rai?] [?raanga?]"
}

test "an ending puts no accent on an exception" {
  rules = ending_rules + "rule n -> \u{303} / V _\nborrowed bo\nword ma = ma"
  expect converted(rules, "bone mane mine") == "[?bone?] [?mane?] mĩe"
}

test "with endings, an entry covers the capitals that it does without" {
  rules = ending_rules + "borrowed jip\nword Rama = Raama\nword tama = taama\nword E = O\nname cana"
  expect converted(rules, "Jipne JIPNE Tamane TAMANE ENE canane")
    == "[?Jipne?] [?JIPNE?] [?Tamane?] [?TAMANE?] [?ENE?] [?canane?]"
  expect converted(rules, "Ramane RAMANE naramane ramane")
    == "[?Ramane?] [?RAMANE?] [?naramane?] ramane"
}

test "in a borrowed phrase with endings, the words that would change are marked" {
  rules = ending_rules + "borrowed jam bun"
  expect converted(rules, "jam bunne, Jam\nBunneca, najam bunca, jam buni, jamne")
    == "[?jam?] bunne, [?Jam?]\n[?Bunneca?], [?najam?] [?bunca?], yam buni, yamne"
}

test "a phrase's ending is found with or without a doubtful sign" {
  rules = ending_rules + "consonants '\nsuffixes a'\nborrowed jam bun"
  expect converted(rules, "'jam bunne' jam buna'") == "[?'jam?] bunne' [?jam?] buna'"
}

test "across a pair, a stem is guarded like a listed word" {
  rules = ending_rules + "vowels ai\nstem man = maan\nstem ica = ika\nstem ira = iraa"
  expect converted(rules, "manga naica naira") == "[?manga?] naika [?naira?]"
}
