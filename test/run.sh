#!/bin/sh
# Runs the built program on the example, and checks its exit codes.
set -eu
cp "$(dirname "$0")"/../example/*.txt .
cp story.txt original.txt

code=0
"$PROGRAM" convert -r rules.txt -r words.txt story.txt > new.txt || code=$?
test "$code" = 1
diff - new.txt <<'END'
Cecilia naraba Mount Hagen, ŋai coffee sina.
“Ghaba maqa wava kaptak!” {Yu go long we?}
Wagi [?mbogo?], kabra [?mbogo?].
END

code=0
"$PROGRAM" convert -r rules.txt -r words.txt --to new story.txt forms.txt > lines.txt || code=$?
test "$code" = 1
diff - lines.txt <<'END'
story.txt: 2 words marked
forms.txt: 3 words marked
END
cmp new.txt new/story.txt

"$PROGRAM" ask -r rules.txt -r words.txt story.txt > sheet.txt
sed 's/^word mbogo = ?$/word mbogo = mbogho/' sheet.txt > answers.txt
"$PROGRAM" convert -r rules.txt -r words.txt -r answers.txt < story.txt > new.txt
grep -qx 'Wagi mbogho, kabra mbogho.' new.txt
cmp story.txt original.txt

"$PROGRAM" ask --stems -r rules.txt forms.txt > sheet.txt
diff - sheet.txt <<'END'
# dugi, 3 times: it may be the stem of these words
#   dugine, nadugica, dugi
#   forms.txt, line 1: [?Dugine?] cina, nadugica ngai dugi.
#   forms.txt, line 1: Dugine cina, [?nadugica?] ngai dugi.
#   forms.txt, line 1: Dugine cina, nadugica ngai [?dugi?].
stem dugi = ?
END
sed 's/= ?$/= dughi/' sheet.txt > answers.txt
"$PROGRAM" convert -r rules.txt -r answers.txt forms.txt > new.txt
grep -qx 'Dughine sina, nadughika ŋai dughi.' new.txt

# A full disk isn't taken for success.
if [ -c /dev/full ]; then
  code=0
  echo cina | "$PROGRAM" convert -r rules.txt > /dev/full || code=$?
  test "$code" = 2
fi
