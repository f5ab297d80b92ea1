#!/bin/sh
# Stages a book of 2,000 chapters, first by their names and then by a list that reverses them.
set -eu

seq -f 'ch%g' 2000 > names
mkdir book
(cd book && mkdir $(cat ../names))
while read -r chapter; do
  echo "$chapter" > "book/$chapter/1.png"
  : > "book/$chapter/notes.txt"
done < names

"$PROGRAM" book --section 16 --out by-names > preview
cat by-names/* | cmp - names

seq -f 'ch%g' 2000 -1 1 > book/chapters.txt
"$PROGRAM" book --section 16 --out by-list > preview
cat by-list/* | cmp - book/chapters.txt
