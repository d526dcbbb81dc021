import ./helpers { converted, ending_rules }

test "a stem decides its forms, and no rule touches its spelling" {
  rules = ending_rules + "stem gaba = ghaba\nstem doga = joca\nstem natog = natogh"
  expect converted(rules, "gaba Gabane NAGABANECA, dogaca natogne")
    == "ghaba Ghabane NAGHABANEKA, jocaka natoghne"
}

test "a stem settles the forms of a protected word, unless it's still a question" {
  kept = "borrowed jip\nborrowed job\nborrowed coffee\nname Cora\nborrowed jin\n"
  lines = "stem jip = jip\nstem job = job\nstem coffee = coffee\nstem Cora = Cora\nstem jin = ?"
  expect converted(ending_rules + kept + lines, "najipca jobne coffeeca Coraca CORACA jinne")
    == "najipka jobne coffeeka Coraka CORAKA [?jinne?]"
}

test "a form is marked if its stem isn't enough to decide it" {
  rules = ending_rules + "stem gaba = ghaba\nstem gab = ghap\nstem togo = togho\nstem man = maan"
  expect converted(rules, "gabaga gab gabne togone natogo manne manga gaBane gabai")
    == "[?gabaga?] ghap [?gabne?] toghone [?natogo?] maanne [?manga?] [?gaBane?] [?gabai?]"
  expect converted(ending_rules + "stem cab = kap", "cab cabne") == "kap [?cabne?]"
}

test "a form is marked if it's spelled differently when it's read another way" {
  rules = ending_rules + "word goca = goka\nstem go = gho\nstem gone = gone\nstem goka = ghoka"
  expect converted(rules, "go nago gone goneka goka gokane goca gocane, go-\nka go-\nne")
    == "gho nagho [?gone?] [?goneka?] ghoka ghokane goka [?gocane?], gho-\nka [?go?]-\n[?ne?]"
  expect converted(ending_rules + "name Cora\nstem cora = kora", "corane Corane nacora nacorane")
    == "korane [?Corane?] [?nacora?] [?nacorane?]"
  expect converted(ending_rules + "stem go = gho\nstem nago = nago", "nagone") == "[?nagone?]"
}

test "a form is marked if another way of reading it is in doubt" {
  expect converted(ending_rules + "stem go = gho\nstem goga = ghoga", "goga") == "[?goga?]"
  expect converted(ending_rules + "stem go = gho\nword gone = ghone | gone", "goneka")
    == "[?goneka?]"
  expect converted(ending_rules + "stem go = gho\nword go = gho\nword gone = ghone", "goneka")
    == "ghoneka"
}

test "the rules see the stem's old letters, and only the form's own prefix" {
  rules = ending_rules
    + "rule n -> m / i _\nrule a -> e / _ +\nrule k -> d / + C V _\nstem gi = gho\nstem nagu = naghu"
  expect converted(rules, "gine nagika naguka") == "ghome neghoda naghuka"
}

test "a stem with a capital is for the name, and takes no prefix" {
  rules = ending_rules
    + "stem Gabi = Kabi\nstem gabi = ghabi\nstem Rami = de Rami\nname Cora\nstem Cora = Cora"
  expect converted(rules, "Gabine gabine GABINE Nagabi") == "Kabine ghabine [?GABINE?] Naghabi"
  expect converted(rules, "Ramine RAMINE ramine narami Nacorane")
    == "de Ramine DE RAMINE ramine [?narami?] [?Nacorane?]"
  expect converted(ending_rules + "stem g = gh", "G Gne GNE") == "Gh Ghne GHNE"
}

test "a stem doesn't change a name that has an unknown ending" {
  rules = ending_rules
    + "name Cora\nname Ma\nname Gu\nstem coram = koram\nstem mago = magho\nstem guba = gu\u{331}ba"
  expect converted(rules, "coramne Coramne Magone Gubane")
    == "koramne [?Coramne?] Maghone [?Gubane?]"
}

test "across a pair, a stem outranks only a listed word or stem that lies within it" {
  lines =
    "suffixes nga\nword man = maan\nstem ma = ma\nstem ji = ji\nstem ran = raan\nstem ranga = raŋa"
  expect converted(ending_rules + "borrowed jin\n" + lines, "manga jinga ranga")
    == "[?manga?] [?jinga?] raŋa"
  expect converted(ending_rules + "borrowed jin\nstem jinga = yiŋa", "jingane") == "[?jingane?]"
  expect converted(ending_rules + "borrowed jin\nstem jinga = jingha", "jingane") == "jinghane"
}

test "an ending may put an accent on a stem, unless that's protected" {
  rules = ending_rules + "rule n -> \u{303} / V _\nname Cora\nstem Cora = Cora\nstem gaba = ghaba"
  expect converted(rules, "gabane Corane") == "ghabãe [?Corane?]"
}

test "a stem is found however its accents were typed" {
  rules = ending_rules + "stem gé = ghé\nstem me\u{301} = mé"
  expect converted(rules, "ge\u{301}ne me\u{301}ne") == "ghéne me\u{301}ne"
}

test "a doubtful sign or a phrase puts a form in doubt" {
  lines = "consonants '\nsuffixes ka'\nstem gaba = ghaba\nstem 'ama = qama\nstem jam = yam"
  rules = ending_rules + "borrowed jam bun\n" + lines
  expect converted(rules, "'gabane gabaka' 'amane jamne jam bunne najam bun")
    == "[?'gabane?] ghabaka' [?'amane?] yamne [?jam?] bunne [?najam?] bun"
}

test "a thousand endings that stack in many ways are read" {
  stack = "ne".repeat(1000)
  rules = ending_rules + "suffixes nene\nborrowed jip\nstem gaba = ghaba"
  expect converted(rules, "gaba{stack}ca jip{stack}") == "ghaba{stack}ka [?jip{stack}?]"
}
