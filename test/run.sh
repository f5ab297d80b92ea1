#!/bin/sh
# Tests the output and exit codes of the built program, $PROGRAM. It runs in an empty folder.
set -eu

# Runs a command, saves what it prints in the files out and err, and checks its exit code.
expect_exit() {
  expected_code=$1
  shift
  code=0
  "$@" > out 2> err || code=$?
  if [ "$code" != "$expected_code" ]; then
    echo "$*: expected exit code $expected_code, but got $code: $(cat err)"
    exit 1
  fi
}

expect_text() {
  grep -qF -- "$2" "$1" || { echo "expected '$2' in $1, but got: $(cat "$1")"; exit 1; }
}

mkdir -p book/ch1 book/fillers
for page in ch1/1.png ch1/2.png ch1/3.png ch1/4.png fillers/a.jpg; do
  echo "$page" > "book/$page"
done
printf 'spread 1.png 3.png\nad 2.png\n' > book/ch1/notes.txt

expect_exit 0 "$PROGRAM" book --section 4
expect_text out 'ch1/3.png [spread]  3 | 2  ch1/1.png [spread]'

umask 022
expect_exit 0 "$PROGRAM" book --section 4 --out print
[ "$(ls -l print/001.jpg | cut -c 1-10)" = '-rw-r--r--' ]
[ "$(ls -A print | paste -sd ' ')" = '001.jpg 002.png 003.png 004.png' ]
[ "$(cat print/* | paste -sd ' ')" = 'fillers/a.jpg ch1/1.png ch1/3.png ch1/4.png' ]

expect_exit 3 "$PROGRAM" book --section 4 --out print
expect_text err 'already exists'

# A folder that's been made ready for the printer keeps its mode, and a new one can go inside it.
mkdir drop
chmod 2770 drop
before=$(ls -ldi drop)
expect_exit 3 "$PROGRAM" book --section 4 --out drop
expect_text out '4 pages in 1 section'
expect_text err 'drop already exists, and a new folder is needed'
[ "$(ls -ldi drop)" = "$before" ]
[ -z "$(ls -A drop)" ]
expect_exit 0 "$PROGRAM" book --section 4 --out drop/print
diff -r print drop/print

ln -s book/ch1 shortcut
expect_exit 3 "$PROGRAM" book --section 4 --out shortcut/print
expect_text err "inside the book's folder"

# Nothing is copied if the preview couldn't be shown.
expect_exit 3 sh -c '"$PROGRAM" book --section 4 --out unseen >&-'
expect_text err 'the output is incomplete'
[ ! -e unseen ]

expect_exit 1 "$PROGRAM" book --section 8
expect_text err 'needs 5 fillers'

# A named pipe isn't a page, and reading it would hang.
mkfifo book/ch1/5.png
expect_exit 1 "$PROGRAM" book --section 4
expect_text err "5.png isn't a page file"
rm book/ch1/5.png

# A link is followed only while it stays inside the book.
echo private > outside.png
ln -s ../../outside.png book/ch1/5.png
expect_exit 2 "$PROGRAM" book --section 1 --out leaked
expect_text err 'denied'
[ ! -e leaked ]
rm book/ch1/5.png

# A link doesn't get an ad printed, or a chapter printed twice.
ln -s ../ch1/2.png book/fillers/0.png
expect_exit 1 "$PROGRAM" book --section 1
expect_text err 'fillers/0.png is the same file as ch1/2.png'
rm book/fillers/0.png

ln -s ch1 book/latest
printf 'ch1\nlatest\n' > book/chapters.txt
echo b > book/fillers/b.jpg
expect_exit 1 "$PROGRAM" book --section 1
expect_text err 'latest/1.png is the same file as ch1/1.png'
rm book/latest book/chapters.txt book/fillers/b.jpg

# A link has a size of its own, but it's the file that counts.
: > book/spare.png
ln -s ../spare.png book/ch1/5.png
expect_exit 1 "$PROGRAM" book --section 1 --out blank
expect_text err 'ch1/5.png is an empty file'
[ ! -e blank ]

echo linked > book/spare.png
mv book/ch1/notes.txt book/ch1-notes.txt
ln -s ../ch1-notes.txt book/ch1/notes.txt

# An unpacked archive may have names in Shift JIS.
echo legacy > "book/ch1/6$(printf '\202\240').png"
expect_exit 0 "$PROGRAM" book --section 1 --out legacy
[ "$(cat legacy/* | paste -sd ' ')" = 'fillers/a.jpg ch1/1.png ch1/3.png ch1/4.png linked legacy' ]
[ ! -L legacy/005.png ]

expect_exit 0 "$PROGRAM" --help
expect_text out usage
expect_text out --ad-places
