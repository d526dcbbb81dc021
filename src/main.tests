// These tests run the real main on a simulated machine.
import server/scenarios {
  CommandResult, check_concurrent, main_host, power_loss, read_file, run_command, write_file,
}
import sim
import ./helpers

fn with_tool(scene: fn()) {
  rules = helpers.letters_only + "rule c -> k\nrule ng -> ŋ\n"
  files: [(Str, [u8])] = [("rules", rules), ("story", "Canga, ca!\r\n")]
  scenarios.run(main, autostart: false, files: files, scene)
}

fn failure(message: Str) -> CommandResult {
  CommandResult { exit_code: 2, stderr: "respell: {message}\n" }
}

test "converts a file, or standard input" with scenarios {
  with_tool(() => {
    expect run_command("convert -r rules story") == CommandResult { stdout: "Kaŋa, ka!\r\n" }
    expect run_command("convert -r rules", input: "ca") == CommandResult { stdout: "ka" }
    expect run_command("convert -r rules") == CommandResult {}
  })
}

test "reads rules from several files" with scenarios {
  with_tool(() => {
    write_file("more", "rule a -> aa / _ #")
    expect run_command("convert -r rules -r more story").stdout == "Kaŋaa, kaa!\r\n"
  })
}

test "a list of names whose lines end with CR alone protects them" with scenarios {
  with_tool(() => {
    write_file("names", "# Our names\rname Cora\rborrowed coco\r")
    expect run_command("convert -r rules -r names", input: "Cora coco ca").stdout == "Cora coco ka"
  })
}

test "exits with 1 if a word is marked" with scenarios {
  with_tool(() => {
    expect run_command("convert -r rules", input: "ca za") == CommandResult {
      exit_code: 1,
      stdout: "ka [?za?]",
      stderr: "respell: the input: 1 word marked [?like this?] for a speaker\n",
    }
  })
}

test "prints none of the story if an input is wrong" with scenarios {
  with_tool(() => {
    expect run_command("convert -r rules lost") == failure("lost: no such file or folder")
    expect run_command("convert -r lost story") == failure("lost: no such file or folder")

    write_file("bad", "\nrule c -> s / _ Front")
    expect run_command("convert -r rules -r bad story")
      == failure("bad: line 2: there's no class Front")

    latin_1: List<u8> = ['c', 'a', '\n', 'm', 0xe9]
    write_file("legacy", latin_1)
    expect run_command("convert -r rules legacy")
      == failure("legacy: line 2: this isn't UTF-8. Save the file as plain UTF-8 text")

    write_file("marks", "passage < >")
    expect run_command("convert -r rules -r marks", input: "ca\n<come\nhere")
      == failure("the input: line 2: \"<\" has no matching \">\"")

    no_rules = run_command("convert story")
    expect no_rules.exit_code == 2 and no_rules.stdout == "" and no_rules.stderr.contains("--rules")
  })
}

test "a speaker's answers to ask become a word list" with scenarios {
  with_tool(() => {
    write_file("one", "Za ca")
    write_file("two", "za")
    asked = run_command("ask -r rules one two")
    expect asked.exit_code == 0 and asked.stdout.starts_with("# za, 2 times")

    write_file("words", asked.stdout.replace("= ?", "= sa"))
    expect run_command("convert -r rules -r words one") == CommandResult { stdout: "Sa ka" }
    expect run_command("ask -r rules -r words", input: "za") == CommandResult {}
    expect run_command("ask -r rules one lost") == failure("lost: no such file or folder")
  })
}

test "one answer to ask --stems settles all of a stem's words" with scenarios {
  with_tool(() => {
    write_file("rules", helpers.ending_rules)
    write_file("a.txt", "dogi gaba\nGabane")
    write_file("b.txt", "nagabaka gabane")
    sheet = """
      # gaba, 4 times: it may be the stem of these words
      #   gabane, gaba, nagabaka
      #   a.txt, line 1: dogi [?gaba?] Gabane
      #   a.txt, line 2: dogi gaba [?Gabane?]
      #   b.txt, line 1: [?nagabaka?] gabane
      stem gaba = ?

      # dogi, 1 time: a letter stands for two sounds: do(g|gh)i
      #   a.txt, line 1: [?dogi?] gaba Gabane
      word dogi = ?

      """
    expect run_command("ask --stems -r rules a.txt b.txt") == CommandResult { stdout: sheet }

    write_file("words", sheet.replace("gaba = ?", "gaba = ghaba"))
    expect run_command("convert -r rules -r words b.txt")
      == CommandResult { stdout: "naghabaka ghabane" }

    write_file("words", "word gaba = gaba\nstem gaba = ghaba\n")
    expect run_command("convert -r rules -r words", input: "gaba\n")
      == failure("words: line 2: \"gaba\" is already listed with another spelling")
  })
}

// Returns what's said of a story and its rules, if their lines end like this.
fn report_with(ending: Str, rules: Str, story: [u8]) -> CommandResult {
  write_file("more", rules.replace("\n", ending))
  write_file("typed", story.replace("\n", ending))
  run_command("ask -r rules -r more typed")
}

test "every kind of line ending gives the same questions and mistakes" with scenarios {
  ending = each("\r\n", "\r")
  rules = each("passage < >\n\nname Zo\npassage %\n", "# One\n\nrule x -> k\n")
  latin_1: List<u8> = ['a', '\n', '\n', 0xe9, '\n']
  stories = [copy "Zo\n\n% zu\n<zi\n> za\n".bytes, copy "ca\n\n<ca".bytes, latin_1]
  with_tool(() => {
    for story in stories {
      expect report_with(ending, rules, story) == report_with("\n", rules, story)
    }
  })
}

fn not_utf8(file: Str, line: Int) -> CommandResult {
  failure("{file}: line {line}: this isn't UTF-8. Save the file as plain UTF-8 text")
}

test "UTF-16 with no byte order mark is refused" with scenarios {
  with_tool(() => {
    write_file("names", "name Cora")
    write_file("wide", "C\0o\0r\0a\0 \0c\0a\0c\0a\0\n\0")
    expect run_command("convert -r rules -r names wide") == not_utf8("wide", 1)
  })
}

test "U+0000 is refused at any place in a story or its rules" with scenarios {
  var text = "# é\npassage < >\nname Cora"
  at = text.first_chars(each(0..=text.char_count())).size
  line = text[..at].count("\n") + 1
  text.insert(at, "\0")
  with_tool(() => {
    write_file("bad", text)
    write_file("marks", "passage < >")
    for command in ["convert -r rules -r marks", "ask -r rules -r marks"] {
      expect run_command("{command} bad") == not_utf8("bad", line)
      expect run_command("{command} -r bad story") == not_utf8("bad", line)
      expect run_command(command, input: text) == not_utf8("the input", line)
    }
  })
}

test "a story that has our marks is refused, even if they're in a passage" with scenarios {
  command = each("convert -r rules -r more marked", "ask -r rules -r more story marked")
  rules = each("", "passage [ ]", "passage < >", "passage ( ]")
  ending = each("\n", "\r\n", "\r")
  with_tool(() => {
    write_file("more", rules)
    write_file("marked", "ca{ending}ca <[?gaba?]> ca{ending}[?ga?]")
    expect run_command(command)
      == failure("marked: line 2: a word is already marked for a speaker. Use the original story")
  })
}

const small_language = """
  vowels a e i o u
  consonants b c d g l m n ng r t w y '
  prefixes na
  suffixes ne ca
  rule c -> k
  rule d -> t
  rule ng -> ŋ
  rule ' -> q
  rule g -> g | gh

  """

fn expect_output(command: Str, rules: Str, input: Str, exit_code: u8, output: Str) {
  with_tool(() => {
    write_file("rules", rules)
    result = run_command("{command} -r rules", input: input)
    expect result.exit_code == exit_code and result.stdout == output
  })
}

test "every kind of rule works in one story" with scenarios {
  rules = """
    vowels a e i o u ai
    consonants b c l m n r t
    class Front = e i
    onsets br
    prefixes na
    rule c -> s / _ Front
    rule c -> k
    rule b -> p / _ .
    rule t -> d / na+ _
    rule l -> r
    rule r -> l
    passage %
    """
  story = "Cina cai cabra cabta, nataba mataba LARA % come later\r\ncab\n"
  output = "Sina kai kabla kapta, nadaba mataba RALA % come later\r\nkap\n"
  expect_output("convert", rules, story, 0, output)
}

test "a heading may be either of two lines, but a word line outranks a stem line" with scenarios {
  lines = """
    word gabi = gabi
    word Gabi = Ghabi
    stem gumi = gumi
    stem Gumi = Ghumi
    stem gelo = gelo
    word Gelo = Ghelo
    word gota = gota
    stem Gota = Ghota
    """
  story = "gabi Gabi GABI, gumine Gumine GUMINE, gelo Gelo GELO, gota Gota Gotane.\n"
  output =
    "gabi Ghabi [?GABI?], gumine Ghumine [?GUMINE?], gelo Ghelo GHELO, gota Gota [?Gotane?].\n"
  expect_output("convert", small_language + lines, story, 1, output)
}

test "a name is guarded from a common word's answer only at a word's start" with scenarios {
  lines = """
    name Gora
    name Gima
    word gorane = ghorane
    word Gorane = Gorane
    word nagora = naghora
    word gimane = ghimane
    stem Gima = Gima
    """
  story = "gorane Gorane GORANE, nagora Nagora, gimane Gimane GIMANE.\n"
  output = "ghorane Gorane [?GORANE?], naghora Naghora, ghimane Gimane GIMANE.\n"
  expect_output("convert", small_language + lines, story, 1, output)
}

test "ask --stems asks about a name's stem apart from the common word's" with scenarios {
  sheet = """
    # gora, 2 times: it may be the stem of these words
    #   gorane, goraca
    #   the input, line 1: [?gorane?] Gorane goraca Goraca
    #   the input, line 1: gorane Gorane [?goraca?] Goraca
    stem gora = ?

    # Gora, 2 times: it may be the stem of these words
    #   Gorane, Goraca
    #   the input, line 1: gorane [?Gorane?] goraca Goraca
    #   the input, line 1: gorane Gorane goraca [?Goraca?]
    stem Gora = ?

    """
  story = "gorane Gorane goraca Goraca"
  expect_output("ask --stems", small_language + "name Gora", story, 0, sheet)
}

test "a curly apostrophe at a word's edge needs a line as it's typed" with scenarios {
  lines = "borrowed 'ca\nword mag’ = maghq\nword ‘ama = qama\nword 'ora = qola\n"
  story = "‘ca’ Mag’ ‘Ama 'ora ‘ora ‘cuma’ ma’a\n"
  output = "‘ca’ Maghq Qama qola [?‘ora?] [?‘cuma’?] [?ma’a?]\n"
  expect_output("convert", small_language + lines, story, 1, output)
}

test "curly apostrophes that are called punctuation are no part of a word" with scenarios {
  lines = "borrowed 'ca\nedge ‘ = punctuation\nedge ’ = punctuation\n"
  story = "‘ca’ 'ca ‘Cuma’ ‘gaba’ ma'a\n"
  expect_output("convert", small_language + lines, story, 1, "‘ka’ 'ca ‘Kuma’ ‘[?gaba?]’ maqa\n")
}

test "a phrase is kept as it's listed, and is marked with a prefix or an ending" with scenarios {
  lines = "name Ana de Luna\nborrowed ice cream\n"
  story =
    "Ana de\nLuna, Ana de Lunaca, Naana de Luna, ICE Cream, naice cream, ice creamne, cream de.\n"
  output = "Ana de\nLuna, Ana [?de?] Lunaka, Naana [?de?] Luna, ICE Cream, "
    + "[?naice?] [?cream?], [?ice?] [?creamne?], kream te.\n"
  expect_output("convert", small_language + lines, story, 1, output)
}

fn with_shelf(scene: fn()) {
  rules = """
    vowels a e i o u
    consonants b c d g j k m n ng p r t
    prefixes na
    suffixes ne ca
    rule c -> k
    rule ng -> ŋ
    rule g -> g | gh
    name Cora
    borrowed coffee
    passage \{ }
    """
  files: [(Str, [u8])] = [
    ("rules.txt", rules),
    ("shelf/pig.txt", "Cora canga coffee, \{come back}.\r\nNacabe 12!"),
    ("shelf/sky/moon.txt", "Gabane cina.\ngaba dogi gaba\n"),
    ("sun.txt", "dogi manga\n"),
    ("empty.txt", ""),
    ("bad.txt", "cina\ncina \{come\n"),
    ("other/pig.txt", "cuma\n"),
  ]
  scenarios.run(main, autostart: false, files: files, scene)
}

const new_pig = "Cora kaŋa coffee, \{come back}.\r\nNakabe 12!"
const new_moon = "[?Gabane?] kina.\n[?gaba?] [?dogi?] [?gaba?]\n"
const already_marked = "a word is already marked for a speaker. Use the original story"

fn convert_to(arguments: Str) -> CommandResult {
  run_command("convert -r rules.txt --to {arguments}", input: "cina\n")
}

// Runs a command that mustn't try to make or write anything.
fn run_untouched(command: Str) -> CommandResult {
  before = main_host().edit_disk(disk => disk.changes_tried)
  result = run_command(command, input: "cina\n")
  expect main_host().edit_disk(disk => disk.changes_tried) == before
  result
}

fn expect_refused(arguments: Str, message: Str) {
  expect run_untouched("convert -r rules.txt --to {arguments}") == failure(message)
}

test "--to saves each story, and a later round replaces just its own copies" with scenarios {
  with_shelf(() => {
    expect convert_to("new/book shelf/pig.txt shelf/sky/moon.txt sun.txt empty.txt")
      == CommandResult {
        exit_code: 1,
        stdout: """
          pig.txt: 0 words marked
          moon.txt: 4 words marked
          sun.txt: 1 word marked
          empty.txt: 0 words marked

          """,
      }

    expect read_file("new/book/moon.txt") == new_moon
    expect read_file("new/book/empty.txt") == ""
    expect convert_to("newer new/book/moon.txt")
      == failure("new/book/moon.txt: line 1: {already_marked}")

    write_file("answers.txt", "stem gaba = ghaba\n")
    write_file("last.txt", "word dogi = doghi\n")
    expect convert_to("new/book -r answers.txt -r last.txt shelf/sky/moon.txt")
      == CommandResult { stdout: "moon.txt: 0 words marked\n" }

    expect read_file("new/book/moon.txt") == "Ghabane kina.\nghaba doghi ghaba\n"
    expect read_file("new/book/pig.txt") == new_pig
    expect read_file("new/book/sun.txt") == "[?dogi?] maŋa\n"
  })
}

test "--to makes and writes nothing if an input is wrong" with scenarios {
  has_earlier_run = each(false, true)
  with_shelf(() => {
    if has_earlier_run { expect convert_to("new shelf/pig.txt").exit_code == 0 }
    write_file("wide.txt", "c\0a\0")
    write_file("marked.txt", "[?ga?]")
    write_file("more.txt", "rule c -> s / _ Front")

    expect_refused("new", "--to needs at least one story (see --help)")
    expect_refused(
      "new shelf/pig.txt sun.txt other/pig.txt",
      "two stories have the file name pig.txt",
    )
    expect_refused("new sun.txt sun.txt", "two stories have the file name sun.txt")
    expect_refused("new other/pig.txt bad.txt", `bad.txt: line 2: "{" has no matching "}"`)
    expect_refused("new other/pig.txt marked.txt", "marked.txt: line 1: {already_marked}")
    expect_refused("new other/pig.txt lost.txt", "lost.txt: no such file or folder")
    expect_refused("new other/pig.txt shelf/..", "shelf/..: it's a folder")
    expect_refused("new other/pig.txt -r more.txt", "more.txt: line 1: there's no class Front")
    expect run_untouched("convert -r rules.txt --to new other/pig.txt wide.txt")
      == not_utf8("wide.txt", 1)
    expect read_file("new/pig.txt") == if has_earlier_run { new_pig } else { none }
  })
}

fn would_replace(path: Str, original: Str) -> Text {
  "{path}: this would replace the original {original}. Give --to another folder"
}

test "--to never replaces a story or a rules file that it read" with scenarios {
  with_shelf(() => {
    expect_refused("shelf sun.txt shelf/pig.txt", would_replace("shelf/pig.txt", "shelf/pig.txt"))
    expect_refused(". shelf/pig.txt sun.txt", would_replace("./sun.txt", "sun.txt"))
    expect_refused(
      "shelf/sky/.. shelf/pig.txt",
      would_replace("shelf/sky/../pig.txt", "shelf/pig.txt"),
    )

    write_file("shelf/rules.txt", "cina")
    expect_refused(". shelf/rules.txt", would_replace("./rules.txt", "rules.txt"))

    // A folder may hold originals, as long as none is in a copy's place.
    expect convert_to("shelf shelf/sky/moon.txt").exit_code == 1
    expect read_file("shelf/moon.txt") == new_moon
  })
}

test "--to names the file or folder that it can't write, and prints no lines" with scenarios {
  with_shelf(() => {
    expect convert_to("empty.txt sun.txt") == failure("empty.txt: it isn't a folder")

    write_file("new/sun.txt/notes", "ours")
    expect_refused("new shelf/pig.txt sun.txt empty.txt", not_replaced("new/sun.txt"))
    expect read_file("new/sun.txt/notes") == "ours"

    write_file("long.txt", "ca ".repeat(1000))
    main_host().edit_disk((edit disk) => disk.free_bytes = 1000)
    expect convert_to("new shelf/pig.txt long.txt empty.txt")
      == failure("new/long.txt: the disk is full")
    expect read_file("new/pig.txt") == new_pig and read_file("new/empty.txt") is none
    expect convert_to("new other/pig.txt").exit_code == 0
  })
}

test "without --to, convert takes at most one story, and nothing is written" with scenarios {
  with_shelf(() => {
    expect run_untouched("convert -r lost sun.txt empty.txt")
      == failure("too many arguments for [STORY]: expected at most 1 (see --help)")
    expect run_untouched("convert -r rules.txt shelf/pig.txt") == CommandResult { stdout: new_pig }
    expect run_untouched("ask -r rules.txt sun.txt empty.txt").exit_code == 0
  })
}

test "no story takes another's place on a disk that ignores capitals" with scenarios {
  ignores_case = each(false, true)
  (first, second) = each(("Pig.txt", "pig.txt"), ("pé.txt", "pe\u{301}.txt"))
  with_shelf(() => {
    main_host().edit_disk((edit disk) => disk.ignores_case = ignores_case)
    write_file("one/{first}", "ca")
    write_file("two/{second}", "co")
    for _round in 0..2 {
      result = convert_to("new one/{first} two/{second}")
      expect read_file("new/{first}") == "ka"
      if ignores_case {
        expect result
          == failure("new/{second}: this disk takes that for the same name as new/{first}")
      } else {
        expect result.exit_code == 0 and read_file("new/{second}") == "ko"
      }
    }
  })
}

test "an original is spared on a disk that ignores capitals" with scenarios {
  with_shelf(() => {
    main_host().edit_disk((edit disk) => disk.ignores_case = true)
    expect_refused("Shelf shelf/pig.txt", would_replace("Shelf/pig.txt", "shelf/pig.txt"))
  })
}

test "whatever fails, each copy is whole, and the next run finishes the shelf" with scenarios {
  with_shelf(() => {
    expect convert_to("new other/pig.txt sun.txt").exit_code == 1
    arguments = "new shelf/pig.txt shelf/sky/moon.txt"
    lines = "pig.txt: 0 words marked\nmoon.txt: 4 words marked\n"
    result = simulate(() => convert_to(arguments))

    (pig, moon) = (read_file("new/pig.txt"), read_file("new/moon.txt"))
    expect pig == "kuma\n" or pig == new_pig
    expect moon is none or moon == new_moon

    // The printing itself may fail, and then lines that were printed can't be taken back.
    expect lines.starts_with(result.stdout)
    if result.stdout != "" { expect pig == new_pig and moon == new_moon }
    if result.exit_code < 2 {
      expect result == CommandResult { exit_code: 1, stdout: lines }
    }

    expect convert_to(arguments) == CommandResult { exit_code: 1, stdout: lines }
    power_loss()
    expect read_file("new/pig.txt") == new_pig and read_file("new/moon.txt") == new_moon
    expect read_file("new/sun.txt") == "[?dogi?] maŋa\n"
  })
}

test "a full disk leaves the earlier copy" with scenarios {
  (room, unsaved) = each((10, ".respell-copies"), (1000, "pig.txt"))
  with_shelf(() => {
    expect convert_to("new other/pig.txt").exit_code == 0
    write_file("shelf/pig.txt", "ca ".repeat(1000))
    main_host().edit_disk((edit disk) => disk.free_bytes = room)
    expect convert_to("new shelf/pig.txt") == failure("new/{unsaved}: the disk is full")
    expect read_file("new/pig.txt") == "kuma\n"
  })
}

test "two runs can save to one folder at once" with scenarios {
  with_shelf(() => {
    check_concurrent(
      "convert -r rules.txt --to new/book sun.txt shelf/pig.txt",
      "convert -r rules.txt --to new/book empty.txt other/pig.txt",
    )
  })
}

const scraps: List<Text> = [
  "cina",
  "Cora",
  "gaba",
  "man",
  "ga",
  "é",
  " ",
  " ",
  "-\n",
  "\r\n",
  "\u{feff}",
  "\{come}",
  "\{",
  "[?ga?]",
]

type Scrap = Int where 0 <= it < scraps.size
type Scraps = List<Scrap> where it.size <= 8

test "a shelf comes out as its stories do alone" (first: Scraps, second: Scraps) with scenarios {
  with_shelf(() => {
    write_file("a", first.map(scrap => scraps[scrap]).join(""))
    write_file("b", second.map(scrap => scraps[scrap]).join(""))
    (a, b) = (run_command("convert -r rules.txt a"), run_command("convert -r rules.txt b"))
    if [a, b].first_where(alone => alone.exit_code == 2) is some(refusal) {
      expect run_untouched("convert -r rules.txt --to new a b") == refusal
      return
    }

    counts = [a, b].map(alone => alone.stdout.count("[?").with_noun("word", "words"))
    expect convert_to("new a b") == CommandResult {
      exit_code: max(a.exit_code, b.exit_code),
      stdout: "a: {counts[0]} marked\nb: {counts[1]} marked\n",
    }

    expect read_file("new/a") == a.stdout and read_file("new/b") == b.stdout
  })
}

fn not_replaced(path: Str) -> Text {
  "{path}: this wasn't replaced, as it isn't just what --to wrote there. "
    + "Move it, or give --to another folder"
}

test "--to replaces neither an original nor a copy that was corrected by hand" with scenarios {
  with_shelf(() => {
    write_file("rules.txt", helpers.glottal_rules)
    write_file("shelf/pig.txt", "cuma yawa\n")
    expect convert_to("new shelf/pig.txt") == CommandResult { stdout: "pig.txt: 0 words marked\n" }

    expect_refused("shelf new/pig.txt", not_replaced("shelf/pig.txt"))
    expect read_file("shelf/pig.txt") == "cuma yawa\n"

    write_file("new/pig.txt", "kuma wave\n")
    expect_refused("new sun.txt shelf/pig.txt", not_replaced("new/pig.txt"))
    expect read_file("new/pig.txt") == "kuma wave\n"
  })
}

type Folder = left | right
type Story = pig | moon
data Spot { folder: Folder, story: Story }

fn Spot.path(self) -> Text { "{@folder.name}/{@story.name}" }

table Wording | typed: Str | converted: Str {
  short       | "ca"       | "ka"
  same_size   | "co"       | "ko"
  empty       | ""         | ""
}

// A person may type just what `--to` would write, or once wrote.
type Step =
  | save(Spot, Wording)
  | save_both(Folder, Wording)
  | type_by_hand(Spot, Wording)
  | remove(Spot)

type Steps = List<Step> where it.size <= 10

// What each file holds, and what `--to` last wrote there.
data Folders { held: Map<Spot, Text> = Map(), written: Map<Spot, Text> = Map() }

fn Folders.expect_run(edit self, spots: [Spot], wording: Wording) {
  for spot in spots { write_file(spot.story.name, wording.typed) }
  arguments = "{spots[0].folder.name} {spots.map(spot => spot.story.name).join(" ")}"
  foreign = spots.first_where(spot => @held.has(spot) and @held.get(spot) != @written.get(spot))
  if foreign is some(spot) { return expect_refused(arguments, not_replaced(spot.path())) }

  expect convert_to(arguments).exit_code == 0
  for spot in spots {
    @held[spot] = wording.converted
    @written[spot] = wording.converted
  }
}

fn expect_only_own_copies_replaced(steps: [Step]) {
  var model = Folders {}
  for step in steps {
    match step {
      :save(spot, wording) => model.expect_run([spot], wording)
      :save_both(folder, wording) =>
        model.expect_run(Story.all.map(which => Spot { folder, story: which }), wording)
      :type_by_hand(spot, wording) => {
        write_file(spot.path(), wording.converted)
        model.held[spot] = wording.converted
      }
      :remove(spot) => {
        _ = main_host().edit_disk((edit disk) => disk.files.swap_remove(spot.path()))
        _ = model.held.swap_remove(spot)
      }
    }

    for spot, text in model.held { expect read_file(spot.path()) == text }
  }
}

test "--to replaces a file just if it holds what --to last wrote" (steps: Steps) with scenarios {
  with_shelf(() => expect_only_own_copies_replaced(steps))
}

test "a copy that's changed back to an earlier wording counts as corrected" with scenarios {
  spot = Spot { folder: :left, story: :pig }
  with_shelf(() => expect_only_own_copies_replaced([
    :save(spot, :short),
    :save(spot, :same_size),
    :type_by_hand(spot, :short),
    :save(spot, :same_size),
  ]))
}

test "a copy from before there was a record is refused, even if it wouldn't change" with scenarios {
  with_shelf(() => {
    write_file("new/pig.txt", new_pig)
    expect_refused("new shelf/pig.txt", not_replaced("new/pig.txt"))
  })
}

test "the record replaces nobody's text, and no story replaces it" with scenarios {
  with_shelf(() => {
    text = each("cuma", "our notes\n", "\{}", `{"sha256_by_name":{},"note":"ours"}`)
    write_file("new/.respell-copies", text)
    expect_refused("new sun.txt", not_replaced("new/.respell-copies"))
    expect_refused(
      "newer new/.respell-copies",
      "newer/.respell-copies: this is kept for the record of what --to wrote",
    )
  })
}

test "wherever two runs stop, a third with other answers replaces their copies" with scenarios {
  with_shelf(() => {
    write_file("moon.txt", "dogi")
    for answer in ["one", "two", "three"] { write_file(answer, "word dogi = {answer}") }
    simulate(() => {
      _ = convert_to("new -r one sun.txt moon.txt")
      _ = convert_to("new -r two sun.txt moon.txt")
    })

    expect convert_to("new -r three sun.txt moon.txt").exit_code == 0
    expect read_file("new/sun.txt") == "three maŋa\n" and read_file("new/moon.txt") == "three"
  })
}

test "a copy that's corrected while earlier stories are being saved is kept" with scenarios {
  operation = each(1..=80)
  with_shelf(() => {
    expect convert_to("new other/pig.txt").exit_code == 0
    (result, was_corrected) = sim.pause_at_file_operation(
      operation,
      1m,
      () => convert_to("new sun.txt shelf/pig.txt"),
      _ => {
        is_early = read_file("new/sun.txt") is none
        if is_early { write_file("new/pig.txt", "ours") }
        is_early
      },
    )

    if operation == 80 { expect was_corrected != true }  // So no operation was left out.
    if was_corrected == true {
      expect result == failure(not_replaced("new/pig.txt")) and read_file("new/pig.txt") == "ours"
    }
  })
}

test "--to works on a disk that has no locks or links" with scenarios {
  with_shelf(() => {
    main_host().edit_disk((edit disk) => {
      (disk.has_flock, disk.supports_links) = (false, false)
      (disk.supports_swaps, disk.supports_new_renames) = (false, false)
    })

    expect convert_to("new other/pig.txt").exit_code == 0
    expect convert_to("new shelf/pig.txt").exit_code == 0 and read_file("new/pig.txt") == new_pig
  })
}
