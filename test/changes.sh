#!/bin/sh
# Changes a book on a real disk, after its preview has begun and before its pages are copied.
set -eu

# With these left out, the preview is more than a pipe holds. So the copy waits until it's been read.
mkdir book
padding=$(printf '%0200d' 0)
for number in $(seq 6000); do : > "book/$padding-$number"; done

# Stages a new book, runs a command in ch2 meanwhile, and checks the exit code and what's named.
expect_after() {
  rm -rf book/ch1 book/ch2 print
  mkdir book/ch1 book/ch2
  for page in ch1/p1.tif ch2/p1.tif ch2/p2.tif ch2/p3.tif; do echo "$page" > "book/$page"; done
  touch -t 202601010000 book/ch?/*.tif
  : > book/ch1/notes.txt
  echo 'ad p2.tif' > book/ch2/notes.txt

  { code=0; "$PROGRAM" book --section 1 --out print 2> err || code=$?; echo "$code" > code; } |
    { read -r _heading; (cd book/ch2 && eval "$1"); cat > preview; }

  if [ "$(cat code)" != "$2" ]; then
    echo "$1: expected exit code $2, but got $(cat code): $(cat err)"
    exit 1
  fi

  grep -qxF 'Dropped the ad ch2/p2.tif' preview
  if [ "$2" = 0 ]; then
    [ "$(cat print/* | paste -sd ' ')" = 'ch1/p1.tif ch2/p1.tif ch2/p3.tif' ]
  else
    grep -qF "$3" err
    [ "$(ls -A | paste -sd ' ')" = 'book code err preview' ]
  fi
}

# Renumbering gives the ad the name of a story page.
expect_after 'mv p3.tif p4.tif; mv p2.tif p3.tif; mv p1.tif p2.tif; echo new > p1.tif
  echo "ad p3.tif" > notes.txt' 3 ch2/p1.tif

# Scans often have one size and date, and a new file may get the inode of one that was just removed.
expect_after 'cp -p p2.tif new; mv new p3.tif' 3 ch2/p3.tif
expect_after 'rm p3.tif; cp -p p2.tif p3.tif' 3 ch2/p3.tif

# Reading a named pipe would hang.
expect_after 'rm p3.tif; mkfifo p3.tif' 3 ch2/p3.tif

expect_after ': > p3.tif' 1 'ch2/p3.tif is an empty file'
expect_after 'echo new > p2.tif; rm notes.txt; chmod 444 p1.tif; ln p3.tif backup' 0
