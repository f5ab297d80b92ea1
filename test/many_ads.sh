#!/bin/sh
# Stages one chapter of 1,000 spreads, all but the first of which need a filler where an ad was.
# Each also has an ad between its halves, and one that ties with a story page.
set -eu

mkdir -p book/ch1 book/fillers
for spread in $(seq 1000); do
  for page in a b c d e f; do echo "$spread$page" > "book/ch1/$spread$page.png"; done
  echo tied > "book/ch1/${spread}a.tif"
  echo "filler $spread" > "book/fillers/$spread.png"
  printf 'ad %s\n' "${spread}a.tif" "${spread}b.png" "${spread}d.png" "${spread}f.png"
  echo "spread ${spread}c.png ${spread}e.png"

  echo "${spread}a" >> expected
  [ "$spread" = 1 ] || echo "filler $((spread - 1))" >> expected
  printf '%s\n' "${spread}c" "${spread}e" >> expected
done > book/ch1/notes.txt
echo 'filler 1000' >> expected

"$PROGRAM" book --section 32 --ad-places --scatter --out print > preview
grep -qxF '4,000 pages in 125 sections of 32: 3,000 of story, and 1,000 of 1,000 fillers' preview
[ "$(grep -c '^Dropped the ad ' preview)" = 4000 ]
cat print/* | cmp - expected
