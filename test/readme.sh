#!/bin/sh
# Runs each command that README.md shows, and compares what it prints with what's shown below it.
set -eu
project=$(cd "$(dirname "$0")/.." && pwd)
mkdir out example
cp "$project"/example/*.txt example/
ln -s "$PROGRAM" out/respell
cd example

sed -n 's/^    //p' "$project/README.md" > ../shown.txt
test "$(grep -c '^\$ .*respell' ../shown.txt)" -ge 4
sed -n 's/^\$ //p' ../shown.txt | while read -r command; do
  printf '$ %s\n' "$command"
  sh -c "$command" 2>&1 < /dev/null || test $? = 1  # It exits with 1 if a word is marked.
done | grep -v '^$' | diff ../shown.txt -
