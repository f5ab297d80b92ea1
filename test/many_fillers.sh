#!/bin/sh
# Scatters 1,000 spreads between 1,000 chapters. Each follows a chapter of its own, and their names
# are in the opposite order, so every choice has to pass over all of those that are still waiting.
set -eu

seq -f 'ch%g' 1000 > names
mkdir -p book/fillers
(cd book && mkdir $(cat ../names))
for page in title colophon; do echo "$page" > "book/fillers/$page.png"; done
printf 'back colophon.png\nfront title.png\n' > book/fillers/notes.txt

echo title > expected
for chapter in $(seq 1000); do
  : > "book/ch$chapter/notes.txt"
  spread=fillers/$((1001 - chapter))
  for page in "ch$chapter/1" "ch$chapter/2" "${spread}a" "${spread}b"; do
    echo "$page" > "book/$page.png"
    echo "$page" >> expected
  done
  name=${spread#*/}
  printf 'after ch%s %sa.png\nspread %sa.png %sb.png\n' "$chapter" "$name" "$name" "$name" \
    >> book/fillers/notes.txt
done
echo colophon >> expected

"$PROGRAM" book --section 4002 --scatter --out print > preview
grep -qxF '4,002 pages in 1 section of 4002: 2,000 of story, and 2,002 of 2,002 fillers' preview
cat print/* | cmp - expected
