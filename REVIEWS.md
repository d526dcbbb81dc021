# Reviews

## 2027-01-07, at ebeb36e

Two bugs, both wrong words with no mark and exit code 0. None was found in `convert --to`. Each case
uses example/rules.txt and a second rules file with the lines shown. ⏎ is a line end.

### Bugs

**1. A word that's hyphenated at a line's end, beside an apostrophe, is converted as two words.**

| Lines | Story | Output | On one line, it gives |
|-|-|-|-|
| `edge ' = punctuation` | `ma-⏎'a` | `ma-⏎'a` | `maqa` |
| the same | `ma'-⏎la` | `ma'-⏎la` | `maqla` |
| that, and `name Ca'ora` | `Ca-⏎'ora` | `Ka-⏎'ora` | `Ca'ora` |
| that `edge` line, `consonants ng'`, `rule ng' -> ngg` | `mang-⏎'a` | `maŋ-⏎'a` | `mangga` |
| only `name Ca'ora` | `Ca-⏎’ora` | `Ka-⏎’ora` | `Ca’ora` |

Both parts should be marked, as in `[?Ca?]-⏎[?'ora?]`, which is what the third row gives without its
`edge` line. README.md says that such a word "is read both whole and in parts", and none of its limits
covers this. Instead an old letter stays, a name is changed or a pair is split (rules 1 and 4), and
`ask` has nothing to show. NOTES.md's definition of a break can be read to leave this out, but a
glottal stop is a natural place for a typist to divide a word.

**2. `ask` hides a name with an ending under a common word, so a right answer respells the name.**

With `name Gora`, let pig.txt be `gorane, gorane, gorane.` and moon.txt be `Ngai Gorane.` With or
without `--stems`, `ask` puts one question, `word gorane = ?`: "4 times: a letter stands for two
sounds". It shows pig.txt's three places, and never mentions the name. The speaker rightly answers
`ghorane`. Then `convert --to` says `moon.txt: 0 words marked`, and writes `Ŋai Ghorane.`

`Gorane` should stay as it is, stay marked or get a question of its own, since it's a protected name
with a known ending (SPEC.md, rule 4). With `name Cora`, `Corane` does get its own question, which
mentions the name. The answer `stem gora = ghora` leaves `Gorane` marked. Even where only the name
occurs, the question misleads: with `name Coga`, `Cogane` is asked about as `cogane`, and both
spellings on offer, `ko(g|gh)ane`, change the name.

### For the owner to decide

Each was seen, and could hurt a user. The first group is named in README.md, NOTES.md or a ticket.

- **`--to` can destroy an original that the command doesn't name.** With the folders swapped,
  `--to shelf new/pig.txt` replaced the original `cuma yawa` with the twice-converted `kuma [?wava?]`.
  `--to . shelf/words.txt` replaced a word list that wasn't passed with `-r`.
- **A `word` line outranks a `stem` line that has other capitals.** With `stem gabi = gabi` and
  `word Gabi = Ghabi`, the heading `GABI` could be either, and becomes `GHABI`. Two `word` lines, or
  two `stem` lines, get it marked. With `word gabi = gabi` and `stem Gabi = Ghabi`, `Gabi` stays `Gabi`.
- **A break has to have just one line end.** With `name Cora`, `Co-⏎⏎ra` in a double-spaced story gives
  `Ko-⏎⏎ra`. A page break, a no-break space or the hyphen U+2011 hides a break too.
- **A borrowed word is guarded only with one known prefix and known endings.** With `borrowed cola`,
  `colapa` gives `kolapa`, and `namacola` gives `namakola`.
- README.md's other limits are as it says. `borrowed coca-cola` doesn't protect `coca-⏎co-⏎la`, `\c 1`
  gives `\k 1`, and with `edge ' = letter` the borrowed `'cola'` gives `qkolaq`.

These two aren't named anywhere:

- **An unsure answer is taken as a spelling.** `word wagi = waghi?`, `word gaba = ?ghaba` and
  `word gai = gai or ghai` are accepted, and put just that text in the story, with no mark.
- **A phrase's hyphen has to be typed as it's listed.** With `borrowed coca-cola`, that word with U+2010
  or U+2011 becomes `koka‐kola`.

### What else was tried, with no fault found

- `--to` with 29 odd file names, odd folders, `..`, symbolic and hard links, a pipe or a folder in a
  copy's place, a folder inside the shelf, a byte order mark, empty and cut-off stories, a refused
  story after a good one, its own marked output, a write that fails part way, and three runs at once.
- 40,000 random sets of rules, each with a story, mixing signs, accents, capitals, names, stems and
  breaks. Nothing panicked. `--to` matched `convert` and counted its marks, a marked copy was refused,
  an unanswered sheet changed nothing, and no answered question was asked again.
- A million words in 500 stories, with breaks, 2,000 names and some 190 prefixes and endings. Each
  command took 12 to 29 s and at most 580 MB.
