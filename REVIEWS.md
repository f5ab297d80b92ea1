# Reviews

## 2027-01-07, of ae3aac6
Three bugs, all outside the proved code. I found nothing wrong in the layout or in `--ad-places`.

### What I tried
- About 9,500 random books with every kind of note, each with and without `--scatter` and
  `--ad-places`, against a model of my own. Every preview, folder and exit code agreed. Of the books
  that could be made without `--ad-places`, none changed with it.
- Some 55 ways of numbering chapters and pages, in several scripts and encodings. Odd and damaged
  notes, odd options, and sections up to 2^63 - 1.
- Links inside the book, out of it and back in. `--out` in the book, through a link, and already there.
- A kill, a second run, a page saved again and a folder made at `--out`, each in the middle of a copy.
- A chapter of 40,000 files with 20,000 ads (5 s with `--out`), and 10,000 chapters (2 s).

### Bugs, worst first
In each, a chapter has an empty notes.txt, and no page is empty.

**1. Some circled numbers put the story out of order, with no warning.**
- Input: chapters `ch1①`, `ch1②③`, `ch1④` and `ch2`, with a `1.png` in each, and no chapters.txt.
  Run `stager book -s 4 --out print`.
- Right answer: that order. NOTES.md says "A circled number is a number of its own, so ch1① is like
  ch1-1", and `ch1-1`, `ch1-2-3`, `ch1-4`, `ch2` do come out in order.
- What it did: printed `ch1①`, `ch1④`, `ch1②③`, `ch2`, and exited with 0.
- Likewise, chapters `①`, `①½`, `②`, `③` come out as `①`, `②`, `③`, `①½`. And one chapter's pages
  `p❾.png`, `p❿.png`, `p⓫.png`, `p⓬.png` come out as ⓫, ⓬, ❾, ❿.

**2. An empty folder that's given to `--out` loses its group, which changes who can read the book.**
- Input: a folder made ready for the printer's group, by `mkdir drop; chgrp 50 drop; chmod 2770 drop`.
  With umask 022, run `stager book -s 4 --out drop` on any good book. (I ran it as root.)
- Right answer: the pages are in `drop`, which is still 2770 and group 50, or else the run is refused.
  README.md allows an empty folder, and rule 7 in NOTES.md says that none of my files is changed.
- What it did: exited with 0, and `drop` was a different folder, with mode 750 and my own group. So
  the printer's group is locked out, and my group, which had no access, can read the pages.
- Likewise, a 777 folder becomes 755. And after `cd drop; stager ../book -s 4 --out ../drop`, that
  shell's `ls` shows nothing.

**3. A page that's saved again during its copy doesn't always stop the copy.**
- Input: a 900 MB `ch1/p1.png`, and a small `ch1/p2.png`. Run `stager book -s 2 --out print`. When
  about 10 MB of 001.png is written, save the page as many editors do:
  `echo new > t; mv t book/ch1/p1.png`.
- Right answer: the copy stops, and there's no folder. NOTES.md says "A page that's saved again while
  it's being read stops the copy", and a save in place does stop it.
- What it did: said "Copied 2 pages", and exited with 0. 001.png is the old page. It isn't torn, so the
  harm is only that the printer misses the change.

### For the owner to decide
Each of these ran with exit code 0. Most are gaps that README.md or NOTES.md names.
1. Should pages be refused when words decide their order, as chapters are? `一ページ`, `二ページ`,
   `三ページ` are printed as 1, 3, 2. Arabic and Persian digits count as words too, which no page
   mentions, so `p١٠` is before `p٢`. So is `p１０` before `p２`, if the names are in Shift JIS.
2. Should a misnamed `fillers/Notes.txt` be refused? Its notes are skipped, so a filler that was to
   wait for ch2 went on page 1. The only sign is a "Left out" line.
3. Should a chapter that's still an archive, such as `ch3.cbz`, be refused? Without a chapters.txt, the
   book is made without it, and again there's only a "Left out" line.
4. Should two fillers whose names tie be refused, as two story pages are? `map.png` and `map.psd` were
   both printed, and the fillers' notes have no `ignore`.
5. Should a page that's cut short be refused? One with just the first 4 bytes of a PNG is accepted.
6. Should a hard link to an ad, or a symbolic link to an ignored file, be refused? As a filler, each
   is printed. In the first case the preview still says "Dropped the ad".
7. Should `ch10,25` beside `ch10,5` need a list, as `ch10.25` beside `ch10.5` does? `ch10,5` comes
   first. And `ch1,000` is before `ch999`. (`ch10½` is still before `ch10¼`, as you've settled.)

## 2027-01-07, second review, of c330ca6
Four more bugs, all outside the proved code, and numbered on from those above. The code hasn't changed
since the first review, so I didn't repeat its checks of the layout.

### What I tried
- 6,000 random books with hostile names: control characters, quotes, backslashes, invalid bytes and
  the like. None panicked or put a control character on the terminal. Each of the 3,361 that were
  accepted had every story page once, and no ad.
- About 100 more ways of numbering chapters and pages, some in Shift JIS, EUC-JP, GBK and CP949.
- Some 35 ways of spelling the book's path and `--out`. Other umasks, a shared parent folder, and
  files of my own at `.partial-tree-of-NAME`, which were left alone.
- In the middle of a copy: pages renumbered, swapped, deleted, changed in place or turned into a pipe,
  and Ctrl-C. Also a full standard output, a limit on file size, and a limit of 24 open files.
- A 4.5 GB page (14 MB of memory), notes of 300,000 lines, and 20,000 each of corrections, links,
  front pages and `after` notes (under 3 s each).

### Bugs, worst first
A chapter's notes.txt is empty unless I give it. Bugs 5 and 6 have a `1.png` in each chapter and no
chapters.txt, and were run as `stager book -s 1 --out print`.

**4. Renumbering a chapter during the copy gets an ad printed and a story page lost, with no warning.**
- Input: `ch1` has 20 pages of 30 MB. `ch2` has `p1.tif`, `p2.tif` and `p3.tif`, with `ad p2.tif`. Run
  `stager book -s 2 --out print`. While ch1 is being copied, add a forgotten first page to ch2:
  `mv p3.tif p4.tif; mv p2.tif p3.tif; mv p1.tif p2.tif; echo NEW > p1.tif; echo 'ad p3.tif' > notes.txt`.
- Right answer: the pages that were previewed, or else a stopped copy and no folder. That's rules 1, 2
  and 7 in NOTES.md. The notes call that picture an ad both before and after the change.
- What it did: said "Dropped the ad ch2/p2.tif" and "Copied 22 pages", and exited with 0. 022.tif is
  the ad, 021.tif is the new page, and neither of ch2's previewed pages is in the folder.
- Likewise, renumbering the chapter that's being copied printed one story page twice and lost the next.
  Unlike in bug 3, the wrong pages are ones whose copy hadn't begun.

**5. Some kanji numerals put the story out of order, with no warning.**
- Input: chapters `第百十八話`, `第百十九話` and `第百廿話`, which are 118, 119 and 120.
- Right answer: that order, or a refusal. NOTES.md says "Kanji numerals count as numbers", and with
  `第百二十話` for the last they do come out in order.
- What it did: printed 120, 118, 119, and exited with 0.
- Likewise, chapters `第拾壱話`, `第拾貳話`, `第拾参話` come out as 12, 11, 13, though `第拾弐話` works.
  And pages `第十九頁.png`, `第廿頁.png`, `第廿一頁.png`, `第三十頁.png` come out as 19, 30, 21, 20.

**6. A half chapter that's numbered in kanji can be printed before its whole one.**
- Input: chapters `其の九`, `其の十 7人の侍`, `其の十.五` and `其の十一`.
- Right answer: a refusal. NOTES.md says "If a title's number may have put a chapter after its half
  chapter … the book is refused", and `其の10 7人の侍` beside `其の10.5` is.
- What it did: printed 9, 10.5, 10, 11, and exited with 0. Kanji on either side of the point is enough,
  as in `其の十.5` or `其の10.五`.

**7. A page can reach the printer half old and half new, if it's saved in a way that keeps its date.**
- Input: a 600 MB `ch1/p1.tif` of zeros, and a small `ch1/p2.tif`. Keep its date with
  `touch -r book/ch1/p1.tif was`, and run `stager book -s 2 --out print`. Once 001.tif is being
  written, change a few bytes at the page's start and near its end with `dd conv=notrunc`, and then
  `touch -r was book/ch1/p1.tif`, as a tool that preserves dates does.
- Right answer: the copy stops, and there's no folder, as happens without that last `touch`. NOTES.md
  says so, and README.md says that such a page "is never half old and half new".
- What it did: said "Copied 2 pages", and exited with 0. 001.tif has the old start and the new end, so
  it's neither version. The save has to keep the page's size too, and fall within that page's copy.
- Likewise for a save through a memory map that was already open and written to, with no `touch`.

### For the owner to decide
The first three ran with exit code 0, and follow the rules in NOTES.md as they're written.

8. Should a bonus story whose title has a number in it need a list? Beside `第11話` and `第12話`,
   `第六感` ("Sixth Sense") is taken for chapter 6 and printed first. So are `一話完結` and `4コマ`
   beside `11話` and `12話`, though `四コマ` and `読切` are refused. And `怪盗一味` beside `怪盗参上` is
   ordered as 1 and 3, though those are words, which rule 9 is meant to prevent.
9. Should punctuation that changes a chapter's number need a list? Flashbacks `ch-108`, `ch-107`,
   `ch-106` are printed backwards. A half chapter `ch10_5` or `ch10-5` is before `ch10 7 Samurai`.
   And `第一○話`, with a circle typed for 〇, is before `第八話`.
10. Should pages be refused when a character that's hard to see decides their order? `p−2.png`, with a
    minus sign or a Unicode hyphen, is after `p-3.png`. With a zero-width space or a direction
    mark in its name, `p2.png` is after `p3.png`, and the first of those doesn't show in the preview.
11. Should a note be able to name any file? A chapter with a Mac's `Icon` file, whose name ends in a
    carriage return, or a `メモ.txt` named in Shift JIS, is refused with 'add an "ignore" note'. But
    that note is then refused too ("isn't in this chapter"), so the file has to be renamed or removed.
12. Should a link be followed if it names a file of the book by way of a linked folder above the book?
    With `work` a link to `disk`, and after `cd work; ln -s $PWD/book/s.png book/ch1/1.png`,
    `stager $PWD/book -s 1` works. But `stager book -s 1` is denied, with advice about package.stet.
13. Should `--out` take an empty folder that someone else owns, such as the printer's? README.md allows
    any empty folder, but it's refused with just "it already exists" (exit 3).
