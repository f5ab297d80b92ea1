#!/bin/sh
# Stages a book of 2,000 story pages, far more than can be bound, one of which is a 100 MB scan.
set -eu

mkdir -p book/fillers
for filler in $(seq 150); do echo filler > "book/fillers/$filler.png"; done
for chapter in $(seq 100); do
  folder=book/ch$chapter
  mkdir "$folder"
  for page in $(seq 21); do
    echo "$chapter/$page" > "$folder/$page.png"
    [ "$page" = 21 ] || echo "$chapter/$page" >> expected
  done
  printf 'ad 21.png\nspread 2.png 3.png\nfiller-before 9.png\nsurprise 12.png\n' > "$folder/notes.txt"
done
head -c 100000000 /dev/urandom > book/fillers/0.tif

"$PROGRAM" book --section 32 --out print > preview
grep -qxF '2,016 pages in 63 sections of 32: 2,000 of story, and 16 of 151 fillers' preview
cat print/*.png | grep -vx filler | cmp - expected
cmp book/fillers/0.tif print/2001.tif
