#!/bin/sh
# Runs convert --to on a real disk, with links and odd file names.
set -eu
cp "$(dirname "$0")"/../example/rules.txt .
mkdir shelf other links planted
echo cuma > shelf/pig.txt
echo ca > other/pig.txt

refused() {
  code=0
  "$PROGRAM" convert -r rules.txt --to "$@" > out.txt 2> error.txt || code=$?
  test "$code" = 2
  test ! -s out.txt
  test -s error.txt
  test "$(cat shelf/pig.txt)" = cuma
}

# No path or link lets a copy replace an original.
ln -s shelf alias
ln -s ../shelf/pig.txt links/moon.txt
ln -s ../shelf/pig.txt planted/pig.txt
refused "$PWD/shelf/" shelf/pig.txt
refused alias shelf/pig.txt
refused shelf alias/pig.txt
refused missing/../shelf shelf/pig.txt
refused planted shelf/pig.txt
refused planted other/pig.txt
refused shelf links/moon.txt other/pig.txt
grep -q 'shelf/pig.txt: this would replace the original links/moon.txt' error.txt
test "$(ls -A shelf)" = pig.txt
test ! -e missing

# Only a copy that --to wrote is replaced, even after its folder is moved.
"$PROGRAM" convert -r rules.txt --to first shelf/pig.txt > out.txt
refused shelf first/pig.txt
grep -q "shelf/pig.txt: this wasn't replaced" error.txt
test "$(ls -A shelf)" = pig.txt
mv first moved
"$PROGRAM" convert -r rules.txt --to moved other/pig.txt > out.txt
test "$(cat moved/pig.txt)" = ka
ln -s ../moved/.respell-copies links/record.txt
refused moved links/record.txt
grep -q 'kept for the record' error.txt

# Nor is a link to one, a dangling link or a pipe taken for a copy.
mv moved/pig.txt moved/ours.txt
for make in 'ln -s ours.txt' 'ln -s lost.txt' mkfifo; do
  $make moved/pig.txt
  refused moved shelf/pig.txt
  grep -q "moved/pig.txt: this wasn't replaced" error.txt
  rm moved/pig.txt
done

# A file name is kept and printed as it is, even if it isn't UTF-8.
for name in 'the pig’s tale.txt' "$(printf 'caf\351.txt')"; do
  echo cuma > "other/$name" || continue  # Some disks have no such names.
  for _round in 1 2; do
    "$PROGRAM" convert -r rules.txt --to new/book/ "other/$name" > out.txt
    printf '%s: 0 words marked\n' "$name" | cmp - out.txt
    test "$(cat "new/book/$name")" = kuma
  done
done
