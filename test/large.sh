#!/bin/sh
# Stages a book of 2,000 story pages, far more than can be bound, one of which is a 100 MB scan.
set -eu

mkdir -p book/fillers
for filler in $(seq 150); do echo "fillers/$filler.png" > "book/fillers/$filler.png"; done
for chapter in $(seq 100); do
  folder=book/ch$chapter
  mkdir "$folder"
  for page in $(seq 21); do
    echo "ch$chapter/$page.png" > "$folder/$page.png"
    [ "$page" = 21 ] || echo "ch$chapter/$page.png" >> expected
  done
  printf 'ad 21.png\nspread 2.png 3.png\nfiller-before 9.png\nsurprise 12.png\n' > "$folder/notes.txt"
done
head -c 100000000 /dev/urandom > book/fillers/0.tif

"$PROGRAM" book --section 32 --out print > preview
grep -qxF '2,016 pages in 63 sections of 32: 2,000 of story, and 16 of 151 fillers' preview
cat print/*.png | grep -v '^fillers/' | cmp - expected
cmp book/fillers/0.tif print/2001.tif

# Each page that the preview shows, from right to left, is in the folder under that number.
awk -F ' [|] ' 'NR > 1 && NF == 2 {
  split($2, right, " ")
  if (right[1] != "(front") printf "%04d.png:%s\n", right[1], right[2]
  words = split($1, left, " ")
  if (left[1] != "(back") printf "%04d.png:%s\n", left[words], left[1]
}' preview | grep -vxF '2001.png:fillers/0.tif' > shown
(cd print && grep '' *.png) | cmp - shown
