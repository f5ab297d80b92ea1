#!/bin/sh
# Makes each file of a book a link to each other one, and looks at what the printer would get.
set -eu

printed='ch1/1.png ch1/fix.png ch2/1.png fillers/a.png'
dropped='ch1/2.png ch1/ad.png ch2/ad.png'
spare='ch1/raw.png fillers/unused.png loose.png'

is_in() { case " $2 " in *" $1 "*) true ;; *) false ;; esac; }

for link in $printed $dropped $spare; do
  for target in $printed $dropped $spare; do
    [ "$link" != "$target" ] || continue
    rm -rf book print
    mkdir -p book/ch1 book/ch2 book/fillers
    for file in $printed $dropped $spare; do echo "$file" > "book/$file"; done
    printf 'ad ad.png\ncorrection 2.png fix.png\nignore raw.png\n' > book/ch1/notes.txt
    echo 'ad ad.png' > book/ch2/notes.txt
    ln -sf "$(pwd -P)/book/$target" "book/$link"

    # It has to be refused if a page would be printed twice, or both printed and dropped.
    pages=$(cd book && cat $printed)
    expected=0
    [ -z "$(echo "$pages" | sort | uniq -d)" ] || expected=1
    for page in $(cd book && cat $dropped); do
      if is_in "$page" "$(echo $pages)"; then expected=1; fi
    done

    code=0
    "$PROGRAM" book --section 4 --out print > out 2> err || code=$?
    if [ "$code" != "$expected" ]; then
      echo "$link -> $target: expected exit code $expected, but got $code: $(cat err)"
      exit 1
    fi

    if [ "$code" = 0 ]; then [ "$(cat print/*)" = "$pages" ]; else [ ! -e print ]; fi
  done
done
