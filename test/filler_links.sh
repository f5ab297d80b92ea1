#!/bin/sh
# A link gives a filler a second name, which mustn't get around the filler's notes.
set -eu

mkdir -p book/ch1 book/ch2 book/fillers
for file in ch1/1.png ch2/1.png fillers/profile.png fillers/right.png fillers/left.png; do
  echo "$file" > "book/$file"
done
echo 'surprise 1.png' > book/ch1/notes.txt
: > book/ch2/notes.txt
printf 'after ch2 profile.png\nspread right.png left.png\n' > book/fillers/notes.txt

# The book's only filler is its first page.
for target in profile.png right.png left.png; do
  ln -sf "$target" book/fillers/a.png
  code=0
  "$PROGRAM" book --section 1 --out print > out 2> err || code=$?
  [ "$code" = 1 ]
  [ ! -e print ]
  grep -qxF "stager: fillers/a.png is the same file as fillers/$target, which has a note" err
done

# A link that isn't printed does no harm, and nor does one that has the note itself.
echo 0 > book/fillers/0.png
"$PROGRAM" book --section 1 --out unused > out
[ "$(cat unused/* | paste -sd ' ')" = '0 ch1/1.png ch2/1.png' ]

echo 'after ch2 a.png' > book/fillers/notes.txt
"$PROGRAM" book --section 4 --out noted > out
[ "$(cat noted/* | paste -sd ' ')" = '0 ch1/1.png ch2/1.png fillers/left.png' ]
