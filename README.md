# stager

stager collects a comic's magazine chapters into one book that's read from right to left. It drops the
advertisements, substitutes corrected pages, and inserts as few filler pages as will put every spread
and surprise on its proper side and fill the printer's last section. It previews the facing pairs, and
then copies out a numbered folder for the printer.

## Running it
Build it with `stet release -o out/stager`, and preview the book in example/. `--section` is the number
of pages in one of the printer's sections.

    $ out/stager example --section 8
                    left page | right page (read first)
                ch9/p1.svg  1 | (front cover)
       ch9/p3.svg [spread]  3 | 2  ch9/p2.svg [spread]
    fillers/1-sketches.svg  5 | 4  ch9/p5.svg
               ch10/p2.svg  7 | 6  ch10/p1-fixed.svg [corrects p1.svg]
                 (back cover) | 8  ch10/p3.svg [surprise]

    Dropped the ad ch9/p4.svg
    8 pages in 1 section of 8: 7 of story, and 1 of 2 fillers

Page 1 is alone on the left, so even pages are on the right, and 2 faces 3. Read the preview with care,
since the pages' order comes from their names alone, and an ad or a correction that no note mentions is
taken for a story page. When it's right, add `--out`. This prints the preview again, and copies the
pages to 001.svg to 008.svg in a new folder. The covers aren't among them.

    $ out/stager example --section 8 --out out/printer

There are two more options. [`--scatter`](#scattering-the-padding) deals the last section's fillers out
between the chapters, and [`--ad-places`](#where-an-ad-was) lets a filler go where an ad was.

The exit code is 1 if the book can't be made as it stands, 2 for a wrong option or a book that can't
be read, and 3 if the preview or the copy couldn't be written.

## The book's folder
It holds a folder for each chapter, and `fillers/`, whose pages are each used at most once.
Each chapter has its page files (pictures or PDFs, one page in each) and a `notes.txt`, which may be
empty:

| Note | Meaning |
|-|-|
| `ad p4.png` | Drop this page. |
| `correction p1.png p1-fixed.png` | Print the second file in place of the first. Other notes still name the first. |
| `spread p2.png p3.png` | These face each other, with the first on the right. |
| `surprise p7.png` | This follows a page turn, so it's on the right. |
| `filler-before p6.png` | Fillers may go just before this page. |
| `no-filler-before p1.png` | They may not, as when a chapter runs straight on from the last. |
| `ignore script.doc` | This file or folder isn't part of the book. |

Put double quotes around a name that has spaces. A word that starts with `#` begins a comment. A file
that no note can name, such as a Mac's Icon file or one named in Shift JIS, can't be ignored. It has to
be renamed or removed.

A book is refused if a file that would be printed is empty. No other damage is looked for.

## The order
To give the chapters' order, put a `chapters.txt` beside them, with a folder's name on each line.
Quotes and comments work as in notes. It has to name every chapter once, and nothing else.

    # Volume 1
    Prologue
    "ch1 The Gate"
    ch2
    Epilogue

Without it, chapters go in the order of their names, with 9 before 10. But the book is refused unless
each two neighbors are settled, at the first word or number where they differ, in one of these ways:
- One name ends there, as with ch10 and ch10a.
- Both have a number. After a number and a point, those must be in the same order as decimals, so
  ch10.5 and ch10.25 need a list, and so do ch1.9 and ch1.10.
- After a number, one has a word and the other a further number, as with "ch10 The Gate" and ch10.5.

These kanji are read as numerals, so 廿一 is 21. Any other kanji is a word.

| 0 | 1 | 2 | 3 | 4 | 5 | 6 | 7 | 8 | 9 | 10 | 20 | 30 | 40 | 100 | 1,000 |
|-|-|-|-|-|-|-|-|-|-|-|-|-|-|-|-|
| 〇零 | 一壱壹 | 二弐貳貮 | 三参參 | 四肆 | 五伍 | 六陸 | 七漆 | 八捌 | 九玖 | 十拾 | 廿 | 卅 | 卌 | 百佰 | 千仟 |

After a point, a kanji numeral that runs into a word is a title, as in ch10.七人の侍, unless the number
follows 第, as in 第十.五夜. So without a list, 其の十.五の巻 is printed before 其の十.二.

A circled number is a number of its own, whatever stands beside it, so ch1②③ is like ch1-2-3. That goes
for ⓪ to ㊿, ⓿ to ⓴, ➀ to ➉, ➊ to ➓ and ⓵ to ⓾. So the pages p⑨.png and p❾.png tie, and are refused.

Chapters with fractions in their names need `chapters.txt`. A sign such as ½ is read as two numbers,
so without a list ch10½ comes before ch10¼, with no warning. A title with a number in it, such as
第六感, may be taken for that chapter unless there's a list. Digits of other scripts, such as Arabic,
count as words.

Pages and fillers always go by their names alone, and there's no list for them. Where words decide,
they go in the order of their characters with no warning, so back.png is before front.png. And
p10.25.png is after p10.5.png. So number them plainly.

## Where fillers go
Without a note or `--ad-places`, fillers may go only before a chapter and at the end of the book. One
that a spread or a surprise needs goes at the latest chapter break that helps, or else at the latest
`filler-before` place. The fillers that only complete the last section are the padding, which goes at
the end of the story.

### Scattering the padding
`--scatter` deals the padding out in twos: to the end of the story, then to each break between chapters
from last to first, and round again. An odd one stays at the end. It skips a break that
`no-filler-before` closes, and needs no notes.

### Where an ad was
Dropping an ad moves the rest of its chapter to the other side. With `--ad-places`, a filler that a
spread or a surprise then needs may go where an ad was, with no `filler-before` note.

That's the last resort. The latest ad's place that helps is used only if no chapter break or
`filler-before` place would, even an earlier one. So a book that can be made without the option is
exactly the same with it. Padding never goes in an ad's place, even with `--scatter`.

An ad's place is where its name falls among its chapter's story pages, and a corrected page goes by
its own name. Several ads in a row make one place. An ad opens nothing if:
- It's before its chapter's first story page or after the last, as ad1.png is before p1.png.
- Its name ties with a story page's, as p3.tif does with p3.png.
- It's between the halves of a spread.
- The story page after it has a `no-filler-before` note.

### The fillers' notes
`fillers/` may have a `notes.txt` too. It's written like a chapter's, but takes only these:

| Note | Meaning |
|-|-|
| `front title.png` | Always print this, at the very start. `no-filler-before` doesn't stop it. |
| `back colophon.png` | Always print this, at the very end, after any padding. |
| `after "ch1 The Gate" profile.png` | Print this only if it's needed, and only after that chapter's last page. |
| `spread map1.png map2.png` | Print both or neither, facing each other, with the first on the right. |

A filler may have one `front`, `back` or `after` note. A spread's goes on its first half, and covers
both. Several front or back pages go in the order of their lines. The preview marks each noted filler.

The book's length and the fillers' places are settled first, counting the front and back pages. A
front or back spread that would then start on the left is refused. So a book can't open with one, and
nor can a book with an even number of pages close with one.

Then the blank pages are filled, from first to last. Two that face each other take the first unused
spread that may go there, by its first half's name. Otherwise a page takes the first unused filler
that may go there and isn't half of a spread. If there's none, the book is refused, naming that page.

## The printer's folder
The folder that `--out` names has to be new, and outside the book. One that already exists is refused
and left untouched, even if it's empty. To use a folder that's been made ready for the printer, name a
new one inside it.

If a file that's to be printed is saved again, or another takes its name, at any time from the preview
to the end of its own copy, the run stops, names it and leaves no folder. The exit code is then 3, or 1
if the file has been emptied. Changes to files that aren't printed, or that have already been copied,
stop nothing.

Files are compared by their details and not by their bytes. So a change in place that keeps both a
file's size and its date may not be noticed, and that page may then be printed new, or half old and
half new. The same goes for a file that's removed and made again with the same size and date, if its
mode, owner or number of links differs. And a change that's made before the preview, while the book is
still being read, isn't looked for.

## What's proved and what's tested
**These are proved** of a book that's accepted, starting from the names and the notes that were read:
- Each chapter is laid out once, in the list's order or else by name, with no two neighbors ordered by
  words. Each of its story pages appears exactly once, in the order of their names.
- No ad, corrected page or ignored file of a chapter is printed, and every other page file of it is.
  Each note applies to just the page or the filler that it names. The proofs tell files apart by name,
  so a copy of an ad, a hard link to one, or any link to an ignored file can still be printed.
- A spread's halves face each other, with the first on the right, and a surprise follows a page turn.
- Fillers go only where they're allowed, they keep to their notes, and none is used twice. One that a
  page needs goes at the place given above, and each blank page takes the first that may go there.
- The total is a multiple of the section size, and no book that keeps these rules is shorter.
- `--scatter` changes neither the length nor any story page's side. `--ad-places` opens just the places
  given above, and they get no padding. If a story doesn't need it, its page numbers stay the same,
  which is proved of the numbers before `--scatter` moves any padding.
- Copying starts only after the preview, and takes the same layout. It succeeds only if each page's
  file wasn't empty before the preview, and was found to keep its inode, size and date.
- Only copying writes files. It writes one folder, after finding that it's outside the book, and never
  asks to replace one.

It's also proved that, unless there's a filler spread or an `after` note, the layout is refused only if
no book keeps these rules with as many fillers as were counted.

**Two things are checked on every run.** Each half of a spread has to be next to its other half once
the chapters are joined. And no symbolic link may get an ad or a corrected page printed, a file printed
twice, or a noted filler printed under another name. That comparison is proved, but gathering the files
and following their links is only tested.

**The rest is only tested,** partly by comparing generated books with a separate model of the rules:
- Tests cover reading the book: listing its folders, telling pages from folders and from what's skipped,
  counting the fillers and passing each on once, finding fillers/notes.txt and using all of it, reading
  the text of the notes and the list, and matching their names however the accents are spelled.
- They cover which of two names comes first, the fillers' order by name, decimals and half chapters,
  and that words don't order two chapters that aren't neighbors.
- They cover how much padding `--scatter` deals to each place, and that a book which doesn't need
  `--ad-places` gets the same fillers and the same preview with it.
- They cover that notes, names and lists that make sense are accepted, when a book with filler spreads
  or `after` notes is refused, what a refusal says and advises, and the exit codes.
- They cover that each path leads to the book, the folder or the file that was named, the preview's
  text, and each copy's name and bytes. So it's only tested that the folder is what the preview shows.
- They cover looking up a page's details, stopping for a page that's emptied after the preview or made
  again with the same inode, size and date, and carrying on when any other file changes.
- They cover that the folder appears whole or not at all after a kill, a power cut, a failing disk or a
  second run at once, and that whatever is at `--out`, or is made there meanwhile, is left as it was.

`stet prove --list-claims` gives the exact claims. The tests of the whole command are in src/command/,
by subject, and the scripts in test/ try real links and books of thousands of pages.
