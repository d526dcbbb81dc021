# Reviews

Both bugs below have since been fixed. So have three of the points for the owner: an original that
`--to` could destroy, an unsure answer, and a curly apostrophe at a word's edge.

## 2027-01-07, at ebeb36e

Two bugs, both wrong words with no mark and exit code 0. None was found in `convert --to`. Each case
uses example/rules.txt and a second rules file with the lines shown. ⏎ is a line end.

### Bugs

**1. A word that's hyphenated at a line's end, beside an apostrophe, is converted as two words.**

| Lines | Story | Output | On one line, it gives |
|-|-|-|-|
| `edge ' = punctuation` | `ma-⏎'a` | `ma-⏎'a` | `maqa` |
| the same | `ma'-⏎la` | `ma'-⏎la` | `maqla` |
| that, and `name Ca'ora` | `Ca-⏎'ora` | `Ka-⏎'ora` | `Ca'ora` |
| that `edge` line, `consonants ng'`, `rule ng' -> ngg` | `mang-⏎'a` | `maŋ-⏎'a` | `mangga` |
| only `name Ca'ora` | `Ca-⏎’ora` | `Ka-⏎’ora` | `Ca’ora` |

Both parts should be marked, as in `[?Ca?]-⏎[?'ora?]`, which is what the third row gives without its
`edge` line. README.md says that such a word "is read both whole and in parts", and none of its limits
covers this. Instead an old letter stays, a name is changed or a pair is split (rules 1 and 4), and
`ask` has nothing to show. NOTES.md's definition of a break can be read to leave this out, but a
glottal stop is a natural place for a typist to divide a word.

**2. `ask` hides a name with an ending under a common word, so a right answer respells the name.**

With `name Gora`, let pig.txt be `gorane, gorane, gorane.` and moon.txt be `Ngai Gorane.` With or
without `--stems`, `ask` puts one question, `word gorane = ?`: "4 times: a letter stands for two
sounds". It shows pig.txt's three places, and never mentions the name. The speaker rightly answers
`ghorane`. Then `convert --to` says `moon.txt: 0 words marked`, and writes `Ŋai Ghorane.`

`Gorane` should stay as it is, stay marked or get a question of its own, since it's a protected name
with a known ending (SPEC.md, rule 4). With `name Cora`, `Corane` does get its own question, which
mentions the name. The answer `stem gora = ghora` leaves `Gorane` marked. Even where only the name
occurs, the question misleads: with `name Coga`, `Cogane` is asked about as `cogane`, and both
spellings on offer, `ko(g|gh)ane`, change the name.

### For the owner to decide

Each was seen, and could hurt a user. The first group is named in README.md, NOTES.md or a ticket.

- **`--to` can destroy an original that the command doesn't name.** With the folders swapped,
  `--to shelf new/pig.txt` replaced the original `cuma yawa` with the twice-converted `kuma [?wava?]`.
  `--to . shelf/words.txt` replaced a word list that wasn't passed with `-r`.
- **A `word` line outranks a `stem` line that has other capitals.** With `stem gabi = gabi` and
  `word Gabi = Ghabi`, the heading `GABI` could be either, and becomes `GHABI`. Two `word` lines, or
  two `stem` lines, get it marked. With `word gabi = gabi` and `stem Gabi = Ghabi`, `Gabi` stays `Gabi`.
- **A break has to have just one line end.** With `name Cora`, `Co-⏎⏎ra` in a double-spaced story gives
  `Ko-⏎⏎ra`. A page break, a no-break space or the hyphen U+2011 hides a break too.
- **A borrowed word is guarded only with one known prefix and known endings.** With `borrowed cola`,
  `colapa` gives `kolapa`, and `namacola` gives `namakola`.
- README.md's other limits are as it says. `borrowed coca-cola` doesn't protect `coca-⏎co-⏎la`, `\c 1`
  gives `\k 1`, and with `edge ' = letter` the borrowed `'cola'` gives `qkolaq`.

These two aren't named anywhere:

- **An unsure answer is taken as a spelling.** `word wagi = waghi?`, `word gaba = ?ghaba` and
  `word gai = gai or ghai` are accepted, and put just that text in the story, with no mark.
- **A phrase's hyphen has to be typed as it's listed.** With `borrowed coca-cola`, that word with U+2010
  or U+2011 becomes `koka‐kola`.

### What else was tried, with no fault found

- `--to` with 29 odd file names, odd folders, `..`, symbolic and hard links, a pipe or a folder in a
  copy's place, a folder inside the shelf, a byte order mark, empty and cut-off stories, a refused
  story after a good one, its own marked output, a write that fails part way, and three runs at once.
- 40,000 random sets of rules, each with a story, mixing signs, accents, capitals, names, stems and
  breaks. Nothing panicked. `--to` matched `convert` and counted its marks, a marked copy was refused,
  an unanswered sheet changed nothing, and no answered question was asked again.
- A million words in 500 stories, with breaks, 2,000 names and some 190 prefixes and endings. Each
  command took 12 to 29 s and at most 580 MB.

## 2027-01-07, a second review, at 4632468

No new bug. The two above are still open, and each reaches further than it was reported. The cases
again use example/rules.txt and the lines shown, and each wrong word has no mark.

### More inputs for the two open bugs

- **Bug 1 isn't only about apostrophes, and needs no `edge` line.** With `vowels a:`, `rule a: -> aa`
  and `edge : = punctuation`, `ca:-⏎la` gives `ka:-⏎la`, where `ca:la` gives `kaala`. If `ng'` and its
  rule take the place of `'` and its rule, `mang-⏎'a` gives `maŋ-⏎'a`. Both parts should be marked.
- **Bug 2 needs no ending.** With `name Ana Gaba`, the story `gaba gaba gaba. Ngai Gaba.` gets one
  question, which shows only the common word. Its answer, `word gaba = ghaba`, gives `Ŋai Ghaba.`, and
  turns `Ana GABA` into `Ana GHABA`. The name should be kept, marked or asked about.

### For the owner to decide

Each was seen, and could hurt a user. The likeliest come first.

- **A choice between two words has nowhere safe to go.** With `word ya = wa | waa`, `ask` says "choose
  in each story". Typed into the original, the choice `wa` is converted again, to `va`. Typed into the
  copy, it's lost at the next `--to`. README.md doesn't say what to do.
- **A curly apostrophe at a word's edge is taken for punctuation, unless it's declared.** Even with
  `edge ' = letter`, `mag’ ‘ama` gives `mak’ ‘ama`, where `mag' 'ama` gives `[?mag'?] qama`. README.md
  says to declare `’`, but a word processor puts `‘` at a word's start.
- **A right answer for a name can stop a common word from being converted.** With `name Cora`,
  `Corane nacora. cora corane` gets the question `stem cora = ?`, which lists only the name's two
  forms. The answer `cora` also turns the common word's `kora korane` back into `cora corane`.
  README.md's limits allow this, but the sheet gives no warning.
- **Some mistaken `borrowed` lines are accepted, and don't protect what was meant.** With
  `borrowed cola coffee`, `borrowed "coca cola"` and `borrowed car | bus`, the story gets `kola`,
  `koka kola` and `kar`. A comma in such a line is refused.
- **Text that looks like a passage stays in the old spelling.** With `passage * *`, that's a whole
  scene between two `* * *` lines. With `passage { }`, it's all of a story that was saved as RTF, such
  as `{\rtf1\ansi Cina gaba.}`. Both exit with 0.
- **An answer that has a sign also takes closing quotes.** With `word ma' = maq`, a speech that ends in
  `ma'` loses its quote. With `name Cora` and `word cora' = koraq`, one that ends in `Cora'` gets
  `Koraq`, and `ask` never showed that place. NOTES.md allows both.
- **A name is kept only with its listed punctuation and capitals.** `name C. Mara` doesn't keep
  `C.Mara` from becoming `K.Mara`. With `name Ana de Mara` and `rule d -> t`, the heading
  `ANA de MARA` gives `ANA te MARA`.
- **If `-` is a letter, a hyphen ends a borrowed word's protection.** With `consonants -` and
  `borrowed cola`, `cola-ne` gives `kola-ne`.
- A word that only looks prefixed, or like a form, is converted as one, as the documents say: `natu`
  gives `naru`, and with `stem ga = gha`, `gane` gives `ghane`.

### What else was tried, with no fault found

- Some 25,000 random sets of rules, each with 150 words and phrases built from its names, borrowed
  words, stems, prefixes and endings, in quotes and capitals. Accents typed apart, CR LF in the rules
  and shuffled declarations changed nothing. No name was changed but by a `word` line. A break between
  two letters gave the unbroken spelling or a mark, unless a part was protected as it stood.
- `?`, `7`, `-` and `ꞌ` as letters, stacked accents, no-break spaces in names, a byte order mark in the
  rules, and a sheet for a story whose file name has a line end and isn't UTF-8.
- Each way of writing the options, pipes as inputs, closed or full standard streams, `--to` through a
  missing folder or a dangling link, and four kills of `--to`, after which a last run left a clean shelf.
- 10,000 stories with 64 open files allowed, 100,000 listed words, stems and names, 600 rules, a word
  of 2 MB, 200,000 breaks in one word and passages nested 500,000 deep. No command took over 9 s.
