# Reviews

## 2027-01-07, of ae3aac6
Three bugs, all outside the proved code. I found nothing wrong in the layout or in `--ad-places`.

### What I tried
- About 9,500 random books with every kind of note, each with and without `--scatter` and
  `--ad-places`, against a model of my own. Every preview, folder and exit code agreed. Of the books
  that could be made without `--ad-places`, none changed with it.
- Some 55 ways of numbering chapters and pages, in several scripts and encodings. Odd and damaged
  notes, odd options, and sections up to 2^63 - 1.
- Links inside the book, out of it and back in. `--out` in the book, through a link, and already there.
- A kill, a second run, a page saved again and a folder made at `--out`, each in the middle of a copy.
- A chapter of 40,000 files with 20,000 ads (5 s with `--out`), and 10,000 chapters (2 s).

### Bugs, worst first
In each, a chapter has an empty notes.txt, and no page is empty.

**1. Some circled numbers put the story out of order, with no warning.**
- Input: chapters `ch1①`, `ch1②③`, `ch1④` and `ch2`, with a `1.png` in each, and no chapters.txt.
  Run `stager book -s 4 --out print`.
- Right answer: that order. NOTES.md says "A circled number is a number of its own, so ch1① is like
  ch1-1", and `ch1-1`, `ch1-2-3`, `ch1-4`, `ch2` do come out in order.
- What it did: printed `ch1①`, `ch1④`, `ch1②③`, `ch2`, and exited with 0.
- Likewise, chapters `①`, `①½`, `②`, `③` come out as `①`, `②`, `③`, `①½`. And one chapter's pages
  `p❾.png`, `p❿.png`, `p⓫.png`, `p⓬.png` come out as ⓫, ⓬, ❾, ❿.

**2. An empty folder that's given to `--out` loses its group, which changes who can read the book.**
- Input: a folder made ready for the printer's group, by `mkdir drop; chgrp 50 drop; chmod 2770 drop`.
  With umask 022, run `stager book -s 4 --out drop` on any good book. (I ran it as root.)
- Right answer: the pages are in `drop`, which is still 2770 and group 50, or else the run is refused.
  README.md allows an empty folder, and rule 7 in NOTES.md says that none of my files is changed.
- What it did: exited with 0, and `drop` was a different folder, with mode 750 and my own group. So
  the printer's group is locked out, and my group, which had no access, can read the pages.
- Likewise, a 777 folder becomes 755. And after `cd drop; stager ../book -s 4 --out ../drop`, that
  shell's `ls` shows nothing.

**3. A page that's saved again during its copy doesn't always stop the copy.**
- Input: a 900 MB `ch1/p1.png`, and a small `ch1/p2.png`. Run `stager book -s 2 --out print`. When
  about 10 MB of 001.png is written, save the page as many editors do:
  `echo new > t; mv t book/ch1/p1.png`.
- Right answer: the copy stops, and there's no folder. NOTES.md says "A page that's saved again while
  it's being read stops the copy", and a save in place does stop it.
- What it did: said "Copied 2 pages", and exited with 0. 001.png is the old page. It isn't torn, so the
  harm is only that the printer misses the change.

### For the owner to decide
Each of these ran with exit code 0. Most are gaps that README.md or NOTES.md names.
1. Should pages be refused when words decide their order, as chapters are? `一ページ`, `二ページ`,
   `三ページ` are printed as 1, 3, 2. Arabic and Persian digits count as words too, which no page
   mentions, so `p١٠` is before `p٢`. So is `p１０` before `p２`, if the names are in Shift JIS.
2. Should a misnamed `fillers/Notes.txt` be refused? Its notes are skipped, so a filler that was to
   wait for ch2 went on page 1. The only sign is a "Left out" line.
3. Should a chapter that's still an archive, such as `ch3.cbz`, be refused? Without a chapters.txt, the
   book is made without it, and again there's only a "Left out" line.
4. Should two fillers whose names tie be refused, as two story pages are? `map.png` and `map.psd` were
   both printed, and the fillers' notes have no `ignore`.
5. Should a page that's cut short be refused? One with just the first 4 bytes of a PNG is accepted.
6. Should a hard link to an ad, or a symbolic link to an ignored file, be refused? As a filler, each
   is printed. In the first case the preview still says "Dropped the ad".
7. Should `ch10,25` beside `ch10,5` need a list, as `ch10.25` beside `ch10.5` does? `ch10,5` comes
   first. And `ch1,000` is before `ch999`. (`ch10½` is still before `ch10¼`, as you've settled.)
