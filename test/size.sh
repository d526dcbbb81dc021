#!/bin/sh
# Runs the built program on a shelf's worth of text, and on a few very long pieces.
set -eu
cp "$(dirname "$0")"/../example/rules.txt .

# A million words, with a word list of 50,000, and 5,000 names.
awk 'function stem(n,  s) { s = ""; do { s = s part[n % 8 + 1]; n = int(n / 8) } while (n); return s }
BEGIN {
  split("ma ne di lo su ra ke po", part)
  for (n = 0; n < 50000; n++) print "word go" stem(n), "= gho" stem(n) > "words.txt"
  for (n = 0; n < 5000; n++) print "name Cora Ci" stem(n) > "words.txt"
  for (n = 0; n < 200000; n++) {
    name = "Cora Ci" stem(n % 5000)
    print "Cang" stem(n) "c go" stem(n % 50000) ",", name, "{come}." > "story.txt"
    print "Kaŋ" stem(n) "k gho" stem(n % 50000) ",", name, "{come}." > "expected.txt"
  }
}'
start=$(date +%s)
"$PROGRAM" convert -r rules.txt -r words.txt story.txt > new.txt
cmp expected.txt new.txt
"$PROGRAM" ask -r rules.txt story.txt > sheet.txt
test "$(grep -c '^word go' sheet.txt)" = 50000
echo "a million words took $(( $(date +%s) - start )) s"

# The same words as a shelf of 1,000 stories, and then again over their copies, with marks.
mkdir shelf
split -a 3 -l 200 story.txt shelf/
timeout 60 "$PROGRAM" convert -r rules.txt -r words.txt --to book shelf/* > lines.txt
cat book/* | cmp expected.txt -
ls shelf | sed 's/$/: 0 words marked/' | cmp - lines.txt
code=0
timeout 60 "$PROGRAM" convert -r rules.txt --to book shelf/* story.txt > lines.txt || code=$?
test "$code" = 1
cat book/??? | cmp book/story.txt -
test "$(tail -n 1 lines.txt)" = 'story.txt: 200,000 words marked'

repeat() { awk -v text="$1" 'BEGIN { for (n = 0; n < 200000; n++) printf "%s", text }'; }

# One very long word, number, run of spaces and nest of passages.
{ repeat canga; echo; repeat 12; repeat ' '; repeat '{c'; repeat '}'; } > long.txt
{ repeat kaŋa; echo; repeat 12; repeat ' '; repeat '{c'; repeat '}'; } > expected.txt
"$PROGRAM" convert -r rules.txt long.txt > new.txt
cmp expected.txt new.txt

# A word with 200,000 doubtful letters is one question.
repeat ga | "$PROGRAM" ask -r rules.txt > sheet.txt
test "$(grep -c '^word ' sheet.txt)" = 1

# A word with a name after each of 200,000 signs takes no longer than any other of its size.
printf 'name Ma\n' > name.txt
{ printf Ma; repeat "'ma"; } | timeout 20 "$PROGRAM" convert -r rules.txt -r name.txt > new.txt
{ printf Ma; repeat qma; } | cmp - new.txt

# One word with 200,000 breaks, and then as many words that are marked for one each.
{ repeat 'ca-\n'; echo ca; repeat 'man-\nga '; } > broken.txt
code=0
timeout 60 "$PROGRAM" convert -r rules.txt broken.txt > new.txt || code=$?
test "$code" = 1
{ repeat 'ka-\n'; echo ka; repeat '[?man?]-\n[?ga?] '; } | cmp - new.txt
timeout 60 "$PROGRAM" ask -r rules.txt broken.txt > sheet.txt
test "$(grep -c '200,000 times: the word may be broken' sheet.txt)" = 2

# The same beside a sign that's punctuation in its part.
echo "edge ' = punctuation" > edge.txt
{ repeat "ca'-\n"; echo ca; repeat "ma-\n'a "; } > broken.txt
code=0
timeout 60 "$PROGRAM" convert -r rules.txt -r edge.txt broken.txt > new.txt || code=$?
test "$code" = 1
{ repeat "[?ca?]'-\n"; echo '[?ca?]'; repeat "[?ma?]-\n'[?a?] "; } | cmp - new.txt

# A mark for a speaker is begun 200,000 times, and never ended.
repeat '[?ca' | timeout 20 "$PROGRAM" convert -r rules.txt > new.txt
repeat '[?ka' | cmp - new.txt

# A stem, a borrowed word and a borrowed phrase, each with 200,000 endings that stack in many ways.
printf 'suffixes ne nene ca ga\nborrowed cap\nborrowed ice lolly\n' > endings.txt
printf 'stem gaba = ghaba\nword tama = taama\n' > stem.txt
stack=$(repeat ne)
printf '%s\n' "gaba${stack}ca cap$stack ice lolly$stack" > stacked.txt
code=0
timeout 20 "$PROGRAM" convert -r rules.txt -r endings.txt -r stem.txt stacked.txt > new.txt || code=$?
test "$code" = 1
printf '%s\n' "ghaba${stack}ka [?cap$stack?] [?ice?] [?lolly$stack?]" | cmp - new.txt

# One stem with up to a thousand endings is one question, but no stem settles a doubtful ending.
awk 'BEGIN {
  for (n = 0; n <= 1000; n++) { print "gaba" s; if (n > 800) print "gaba" s "ga"; s = s "ne" }
}' > stacked.txt
timeout 20 "$PROGRAM" ask --stems -r rules.txt -r endings.txt stacked.txt > sheet.txt
test "$(grep '^stem ' sheet.txt)" = 'stem gaba = ?'
test "$(grep -c '^word ' sheet.txt)" = 200

# 60,000 forms of 10,000 stems take one answer for each stem.
awk 'BEGIN {
  split("di lo su ra ke po mi bu", part)
  for (n = 0; n < 10000; n++) {
    s = "go"
    for (k = n; length(s) < 12; k = int(k / 8)) s = s part[k % 8 + 1]
    print s, s "ne", s "ca", "na" s, "ma" s "cane", s "neca"
  }
}' > forms.txt
timeout 60 "$PROGRAM" ask --stems -r rules.txt -r endings.txt forms.txt > sheet.txt
test "$(grep -c ' = ?$' sheet.txt)" = 10000
sed 's/^stem g\(.*\) = ?$/stem g\1 = gh\1/' sheet.txt > answers.txt
"$PROGRAM" convert -r rules.txt -r endings.txt -r answers.txt forms.txt > new.txt
sed 's/g/gh/g; s/c/k/g' forms.txt | cmp - new.txt
