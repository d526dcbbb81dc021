import ./helpers { converted }

test "a stem decides its forms, and no rule touches its spelling" {
  lines = "stem gaba = ghaba\nstem doga = joca\nstem natog = natogh"
  expect converted(lines, "gaba Gabane NAGABANECA, dogaca natogne")
    == "ghaba Ghabane NAGHABANEKA, jocaka natoghne"
}

test "a stem settles the forms of a protected word, unless it's still a question" {
  lines = "stem jip = jip\nstem job = job\nstem coffee = coffee\nstem Cora = Cora\nstem jin = ?"
  expect converted(lines, "najipca jobne coffeeca Coraca CORACA jinne")
    == "najipka jobne coffeeka Coraka CORAKA [?jinne?]"
}

test "a form is marked if its stem isn't enough to decide it" {
  lines = "stem gaba = ghaba\nstem gab = ghap\nstem togo = togho\nstem man = maan"
  expect converted(lines, "gabaga gab gabne togone natogo manne manga gaBane gabai")
    == "[?gabaga?] ghap [?gabne?] toghone [?natogo?] maanne [?manga?] [?gaBane?] [?gabai?]"
  expect converted("stem cab = kap", "cab cabne") == "kap [?cabne?]"
}

test "a form is marked if it's spelled differently when it's read another way" {
  lines = "word goca = goka\nstem go = gho\nstem gone = gone\nstem goka = ghoka"
  expect converted(lines, "go nago gone goneka goka gokane goca gocane, go-\nka go-\nne")
    == "gho nagho [?gone?] [?goneka?] ghoka ghokane goka [?gocane?], gho-\nka [?go?]-\n[?ne?]"
  expect converted("stem cora = kora", "corane Corane nacora nacorane")
    == "korane [?Corane?] [?nacora?] [?nacorane?]"
  expect converted("stem go = gho\nstem nago = nago", "nagone") == "[?nagone?]"
}

test "a form is marked if another way of reading it is in doubt" {
  expect converted("stem go = gho\nstem goga = ghoga", "goga") == "[?goga?]"
  expect converted("stem go = gho\nword gone = ghone | gone", "goneka") == "[?goneka?]"
  expect converted("stem go = gho\nword go = gho\nword gone = ghone", "goneka") == "ghoneka"
}

test "the rules see the stem's old letters, and only the form's own prefix" {
  lines =
    "rule n -> m / i _\nrule a -> e / _ +\nrule k -> d / + C V _\nstem gi = gho\nstem nagu = naghu"
  expect converted(lines, "gine nagika naguka") == "ghome neghoda naghuka"
}

test "a stem with a capital is for the name, and takes no prefix" {
  lines = "stem Gabi = Kabi\nstem gabi = ghabi\nstem Rami = de Rami\nstem Cora = Cora"
  expect converted(lines, "Gabine gabine GABINE Nagabi") == "Kabine ghabine [?GABINE?] Naghabi"
  expect converted(lines, "Ramine RAMINE ramine narami Nacorane")
    == "de Ramine DE RAMINE ramine [?narami?] [?Nacorane?]"
  expect converted("stem g = gh", "G Gne GNE") == "Gh Ghne GHNE"
}

test "a stem doesn't change a name that has an unknown ending" {
  lines = "name Ma\nname Gu\nstem coram = koram\nstem mago = magho\nstem guba = gu\u{331}ba"
  expect converted(lines, "coramne Coramne Magone Gubane")
    == "koramne [?Coramne?] Maghone [?Gubane?]"
}

test "across a pair, a stem outranks only a listed word or stem that lies within it" {
  lines =
    "suffixes nga\nword man = maan\nstem ma = ma\nstem ji = ji\nstem ran = raan\nstem ranga = raŋa"
  expect converted(lines, "manga jinga ranga") == "[?manga?] [?jinga?] raŋa"
  expect converted("stem jinga = yiŋa", "jingane") == "[?jingane?]"
  expect converted("stem jinga = jingha", "jingane") == "jinghane"
}

test "an ending may put an accent on a stem, unless that's protected" {
  lines = "rule n -> \u{303} / V _\nstem Cora = Cora\nstem gaba = ghaba"
  expect converted(lines, "gabane Corane") == "ghabãe [?Corane?]"
}

test "a stem is found however its accents were typed" {
  lines = "stem gé = ghé\nstem me\u{301} = mé"
  expect converted(lines, "ge\u{301}ne me\u{301}ne") == "ghéne me\u{301}ne"
}

test "a doubtful sign or a phrase puts a form in doubt" {
  lines = "consonants '\nsuffixes ka'\nstem gaba = ghaba\nstem 'ama = qama\nstem jam = yam"
  expect converted(lines, "'gabane gabaka' 'amane jamne jam bunne najam bun")
    == "[?'gabane?] ghabaka' [?'amane?] yamne [?jam?] bunne [?najam?] bun"
}

test "a thousand endings that stack in many ways are read" {
  stack = "ne".repeat(1000)
  expect converted("suffixes nene\nstem gaba = ghaba", "gaba{stack}ca jip{stack}")
    == "ghaba{stack}ka [?jip{stack}?]"
}
