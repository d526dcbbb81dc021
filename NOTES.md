# Notes

## Rules that must always hold

1. Two letters that the committee declared as one sound are never split inside a word: not by a rule,
   not by a stem, and never unmarked at a break. README.md's limits say what isn't a break.
2. A rule's replacement or a listed spelling is never converted again. Every rule looks only at the old
   spelling.
3. An ambiguous word is never guessed. The word list or a stem decides it, or it's marked.
4. Protected names and passages in other languages come through exactly, and no answer for a common
   word respells a name at a word's start.
5. Punctuation, numbers, spaces and line endings come through exactly, and no word is lost.
6. Only `convert --to` writes, and it never destroys text that it didn't write. Nor does it write over
   a story or a rules file that it was given, so our original stories are never changed.
7. An output in which a word was marked is never converted again.
8. A word with a break comes out unmarked only if it's spelled the same whole and in parts, or is
   protected as it stands.
9. A stem never decides a word that, as a form of another listed stem or exception, is spelled
   differently.
10. Each file that `--to` writes holds exactly what `convert` prints for that story alone, and is
    never left half written.
11. If the rules or any story is refused, no file is written and no folder is made.

## Other rules that a user would notice

- A word is a run of letters, accents and digits. A hyphen separates words, unless it's a declared
  letter. An apostrophe or an invisible character inside a word doesn't. The same sign twice, as in
  `ma''a`, does.
- A break is a hyphen (`-`, U+2010 or a soft hyphen), then one line end with any spaces or tabs around
  it, all outside passages. It's straight between two words, or else inside one word once all such are
  taken out. A word may have several. A digit that's in a declared letter doesn't count as a number.
- A part of a broken word that's protected as it stands is kept, even if the other parts are marked.
- If taking the breaks out completes a name or a borrowed phrase, its other words are marked if they
  would change. If it completes a letter that joins the next word on, that word counts as a part.
  It never completes a passage's mark.
- A name or a borrowed phrase is also looked for with only the breaks' line ends and soft hyphens
  taken out, since a line may end at its own hyphen. Its words are then marked if they would change.
- An unlisted word is marked if it has an undeclared letter or digit (`K20`), declared letters that
  overlap (`ng` and `gw` in `ngw`, unless `ngw` is declared too) or mixed capitals (`McKay`), or if
  the rules would leave nothing of it.
- A word that begins like a prefix has that prefix, if a letter follows. One that only looks prefixed
  needs a `word` entry.
- A word has one prefix, so a stack such as `nama` is listed as a prefix of its own. If several fit
  and give different spellings, the word is marked.
- A listed word doesn't decide its prefixed forms. Each that's in doubt is marked until it's listed.
- A rule's accent on a borrowed or listed word with known endings gets it marked, as another spelling
  does, with or without a prefix. The same goes for a word of a name with a prefix and endings. That
  holds even where an ending makes a pair with it, or with another ending.
- In a borrowed phrase with known endings, each word that would change is marked, even the last if
  only its ending would.
- A stem's prefix and endings go through the rules, which see the whole old word, with that form's
  prefix or none. A whole word that's listed or protected isn't decided by a stem. Across a pair, a
  stem is only guarded, like a listed word.
- A form is marked if a letter outside its stem stands for two sounds, or if the rules give a letter
  of the stem other choices than in the bare stem, read with no prefix. The second doesn't apply to
  a protected stem, which is one whose entry is a whole name or borrowed word.
- A form is marked if it's also a form of another stem, or of a listed or protected word, and that
  taken as a stem would give another spelling or none. Mixed capitals, a doubtful sign, a break, and
  a name or a phrase that would change mark it as they do any unlisted word.
- A stem's capitals work as a `word` line's do. One with a capital is guarded after a prefix, as a
  listed name is: with `stem Tami = Taami`, `natami` is marked, unless another stem decides it.
- With `stem man = maan`, `manga` is decided by `stem manga`, which has the whole pair, but not by
  `stem ma` and the ending `nga`. No stem may change a protected word that's held across a pair.
- A stem is refused if it has several spellings, disagrees with a `stem` or `word` line for the same
  text, or respells a protected word. The mistake is reported at the `stem` line.
- A name that's also a common word is the name if it has a capital, even at the start of a sentence.
  A capital alone doesn't protect a word that isn't listed as a name.
- A word with a capital is marked if it has a word of a protected name at its start, or after a
  prefix or a sign, and the rules would replace a letter of that or put an accent on it.
- A lower-case `word` line also has to keep a name that follows a doubtful sign, and put no new accent
  on a name's last letter. If it has several spellings, each has to keep the name.
- If `word gorane` and `word Gorane` give different spellings, the heading `GORANE` is marked, since it
  could be either. `word GORANE` settles it.
- Rule 9 holds for a stem with a capital too. With `word gaba = ghaba`, `stem Gaba = Gaba` settles the
  name `Gaba`, but `Gabane` needs a `word` line.
- A prefixed word is marked if the rules would spell its stem another way, and that is a word of a
  name, the first word of a borrowed phrase, or a listed word or name. So an answer to `ask` can
  raise a new question.
- A name is cut into words as a story is, so `Ana-Cora` has two. An exception is guarded even where
  a prefix or an ending makes a pair with it, as in `naice` and `Corai` with the vowel `ai`.
- If a name of several words has an ending, or a name or a borrowed phrase has a prefix, its other
  words are marked if they would change, even by the word list: `[?de?] Cruzpa`. So is a last word
  in lower case. List that form as a name or as borrowed, or else correct it in the story.
- An undeclared apostrophe is read as each declared one that isn't `punctuation` and would make a
  letter there. So with only `ng'` declared, it's doubtful in `mang’` and not in `ma’`. If the rules
  leave the declared one alone, the typed one stays. It can be called `punctuation`, and nothing else.
- `word mag' = maghq` doesn't settle `mag’`, which needs a line as it's typed. `ask` gives the
  undeclared apostrophe, or else a name, as the reason for the mark, and groups the word under no stem.
- With `borrowed 'ca`, `‘ca’` is kept as that word, just as `'ca'` is, unless there's an
  `edge ‘ = punctuation` line.
- In quotes that are always a `letter`, only a name's words that have a capital are guarded. So the
  rules convert `'coffee'`, and the `de` of `'de Cruz'`.
- Any spaces or line breaks may separate the words of a name or a borrowed phrase. It's also kept
  without the invisible characters of its entry, and with `'`, `’` or `‘` for its apostrophes (one
  kind at the start of its words, and one elsewhere), as long as they're still part of its words.
- An accent is the same whether it's typed as one character or two. A word that changes comes out in
  the composed form (NFC), and one that doesn't is left as it was typed.
- A letter has at most one sign, which is matched exactly. So a sign that NFC would replace with
  another, such as U+0387 for the middle dot, is refused.
- A word of one capital letter counts as capitalized, so `Ŋ` may become `Ng` and not `NG`.
- Passages nest if they have the same closing mark, and inside one, any other mark is just text. Marks
  are matched exactly, and can't have an accent or an invisible character, or begin with something that
  could be part of a word.
- A speaker's mark gets a story refused even if it's in a passage. A mark is `[?`, then characters that
  include a letter and no white space or square bracket, then `?]`. For rule 7, it may also hold a
  square bracket that's the sign of a declared letter, as a marked word then can.
- A passage's mark needn't end a format marker, so `passage \t` also begins at `\tx`.
- Rules are tried in the order of their files and lines. A rule that repeats all of an earlier one's
  surroundings for the same letter is refused, as it could never be used.
- A word can't be listed twice with different spellings, or be both protected and respelled.
- In an unsure answer, a double quote is any of `" “ ” „ ‟ « »`, and `or` may have capitals.
- A line of the rules or of a story ends with LF, CR LF or CR alone.
- `ask` shows up to three places for each word.
- `ask` keeps a word that begins with a name apart from the common word if the name has an undeclared
  letter, or the rules may change it or another exception in the word. Only a stem with a capital
  then counts it. With `name Tama`, `Tamago` is asked about as `tamago`, and again if that loses the name.
- `ask --stems` groups the words that would get a `word` line, except forms of listed stems. Each
  picks the stem that could settle most of them, and a picked stem that could settle two or more is
  asked about. Ties go to the stem with more characters, then the earlier in the word, then the one
  whose capitals are most like the word's.
- A stem could settle a word if some answer would leave the word unmarked, so `Cora` counts `CORANE`,
  and `cora` counts `Corane` and `nacorane`. A stem that has the word's doubtful sign doesn't count it.
- A stem's question lists and counts all that it could settle, even words that picked another stem.
  Words and questions go commonest first, and ties go to the first seen.
- `--to` writes the stories in the order given, and those before one that can't be written stay written.
  A killed or failed run never gets its own copies refused by the next.
- `--to` knows its stories and rules files by any path or link. It's also refused before anything is
  made or written if a copy's place holds a symbolic link, a folder or a pipe, a file that it didn't
  write but has the right text, or a copy that was changed back to an earlier one.
- `--to` is refused if `.respell-copies` in FOLDER isn't a record or is one of its inputs, or if a
  story has that file name. Two runs for one folder take turns, if its disk has locks.
- File names are compared exactly. If FOLDER's disk takes two for the same, as some do `Pig.txt` and
  `pig.txt`, the second story can't be written.
- `--to` counts marks as `convert` does: one for each part of a broken word, and with commas, as in
  `1,200 words marked`.
