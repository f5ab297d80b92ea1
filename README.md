# stager

Collects comic chapters into a book that's read from right to left. It drops the advertisements,
substitutes corrections, and inserts as few fillers as will put every spread and surprise on its
proper side and fill the last section. It previews the facing pairs, and then copies out a numbered
folder for the printer.

Build it with `stet release -o out/stager`, and try it on the book in example/:

    $ out/stager example --section 8
                    left page | right page (read first)
                ch9/p1.svg  1 | (front cover)
       ch9/p3.svg [spread]  3 | 2  ch9/p2.svg [spread]
    fillers/1-sketches.svg  5 | 4  ch9/p5.svg
               ch10/p2.svg  7 | 6  ch10/p1-fixed.svg [corrects p1.svg]
                 (back cover) | 8  ch10/p3.svg [surprise]

    Dropped the ad ch9/p4.svg
    8 pages in 1 section of 8: 7 of story, and 1 of 2 fillers

Read the preview: the pages' order comes from their names alone, and an ad or a correction that no
note mentions is taken for a story page. When it's right, add `--out` to get 001.svg to 008.svg. The
folder has to be new, and outside the book. One that already exists is refused and left untouched, even
if it's empty. To use a folder that's been made ready for the printer, name a new one inside it.

    $ out/stager example --section 8 --out out/printer

If a file that's to be printed is saved again, or another takes its name, at any time from the preview
to the end of its own copy, the run stops, names it and leaves no folder. Changes to files that aren't
printed, or that have already been copied, stop nothing. Files are compared by their details and not
by their bytes. So a change in place that keeps both a file's size and its date may not be noticed,
and that page may then be printed new, or half old and half new. The same goes for a file that's
removed and made again with the same size and date, if its mode, owner or number of links differs.
And a change that's made before the preview, while the book is still being read, isn't looked for.

The exit code is 1 if the book can't be made as it stands, 2 for a wrong option or a book that can't
be read, and 3 if the preview or the copy couldn't be written. A page that changes after the preview
gives 3, or 1 if it's been emptied.

## The book's folder
It holds a folder for each chapter, and `fillers/`, whose pages are each used at most once.
Each chapter has its page files (pictures or PDFs, one page in each) and a `notes.txt`, which may be
empty:

| Note | Meaning |
|-|-|
| `ad p4.png` | Drop this page. |
| `correction p1.png p1-fixed.png` | Print the second file in place of the first. Other notes still name the first. |
| `spread p2.png p3.png` | These face each other, with the first on the right. |
| `surprise p7.png` | This follows a page turn, so it's on the right. |
| `filler-before p6.png` | Fillers may go just before this page. |
| `no-filler-before p1.png` | They may not, as when a chapter runs straight on from the last. |
| `ignore script.doc` | This file or folder isn't part of the book. |

Without a note or `--ad-places`, fillers may go only before a chapter and at the end of the book. Put
double quotes around a name that has spaces. A word that starts with `#` begins a comment. A file that
no note can name, such as a Mac's Icon file or one named in Shift JIS, can't be ignored. It has to be
renamed or removed.

A book is refused if a file that would be printed is empty. No other damage is looked for.

## Where an ad was
Dropping an ad moves the rest of its chapter to the other side. With `--ad-places`, a filler that a
spread or a surprise then needs may go where an ad was, with no `filler-before` note.

That's the last resort. A chapter break that helps comes first, then a `filler-before` place, even an
earlier one, and only then the latest ad's place that helps. So a book that can be made without the
option is exactly the same with it. Padding never goes in an ad's place, even with `--scatter`.

An ad's place is where its name falls among its chapter's story pages, and a corrected page goes by
its own name. Several ads in a row make one place. An ad opens nothing if:
- It's before its chapter's first story page or after the last, as ad1.png is before p1.png.
- Its name ties with a story page's, as p3.tif does with p3.png.
- It's between the halves of a spread.
- The story page after it has a `no-filler-before` note.

## The fillers
`fillers/` may have a `notes.txt` too. It's written like a chapter's, but takes only these:

| Note | Meaning |
|-|-|
| `front title.png` | Always print this, at the very start. `no-filler-before` doesn't stop it. |
| `back colophon.png` | Always print this, at the very end, after any padding. |
| `after "ch1 The Gate" profile.png` | Print this only if it's needed, and only after that chapter's last page. |
| `spread map1.png map2.png` | Print both or neither, facing each other, with the first on the right. |

A filler may have one `front`, `back` or `after` note. A spread's goes on its first half, and covers
both. Several front or back pages go in the order of their lines. The preview marks each noted filler.

The book's length and the fillers' places are settled first, counting the front and back pages. A
front or back spread that would then start on the left is refused. So a book can't open with one, and
nor can a book with an even number of pages close with one.

Then the blank pages are filled, from first to last. Two that face each other take the first unused
spread that may go there, by its first half's name. Otherwise a page takes the first unused filler
that may go there and isn't half of a spread. If there's none, the book is refused, naming that page.

The padding, which is the fillers that only complete the last section, goes at the end of the story.
`--scatter` deals it out in twos: to the end of the story, then to each break between chapters from
last to first, and round again. An odd one stays at the end. It skips a break that `no-filler-before`
closes, and needs no notes.

## The order
To give the chapters' order, put a `chapters.txt` beside them, with a folder's name on each line.
Quotes and comments work as in notes. It has to name every chapter once, and nothing else.

    # Volume 1
    Prologue
    "ch1 The Gate"
    ch2
    Epilogue

Without it, chapters go in the order of their names, with 9 before 10. But the book is refused unless
each two neighbors are settled, at the first word or number where they differ, in one of these ways:
- One name ends there, as with ch10 and ch10a.
- Both have a number. After a number and a point, those must be in the same order as decimals, so
  ch10.5 and ch10.25 need a list, and so do ch1.9 and ch1.10.
- After a number, one has a word and the other a further number, as with "ch10 The Gate" and ch10.5.

These kanji are read as numerals, so 廿一 is 21. Any other kanji is a word.

| 0 | 1 | 2 | 3 | 4 | 5 | 6 | 7 | 8 | 9 | 10 | 20 | 30 | 40 | 100 | 1,000 |
|-|-|-|-|-|-|-|-|-|-|-|-|-|-|-|-|
| 〇零 | 一壱壹 | 二弐貳貮 | 三参參 | 四肆 | 五伍 | 六陸 | 七漆 | 八捌 | 九玖 | 十拾 | 廿 | 卅 | 卌 | 百佰 | 千仟 |

After a point, a kanji numeral that runs into a word is a title, as in ch10.七人の侍, unless the number
follows 第, as in 第十.五夜. So without a list, 其の十.五の巻 is printed before 其の十.二.

A circled number is a number of its own, whatever stands beside it, so ch1②③ is like ch1-2-3. That goes
for ⓪ to ㊿, ⓿ to ⓴, ➀ to ➉, ➊ to ➓ and ⓵ to ⓾. So the pages p⑨.png and p❾.png tie, and are refused.

Chapters with fractions in their names need `chapters.txt`. A sign such as ½ is read as two numbers,
so without a list ch10½ comes before ch10¼, with no warning. A title with a number in it, such as
第六感, may be taken for that chapter unless there's a list. Digits of other scripts, such as Arabic,
count as words.

Pages and fillers always go by their names alone, and there's no list for them. Where words decide,
they go in the order of their characters with no warning, so back.png is before front.png. And
p10.25.png is after p10.5.png. So number them plainly.

## What's proved and what's tested
**Proved of each chapter that's accepted,** from the list of its files and the notes that were read:
- Its story is all of its page files but the ads, the corrections and what's ignored. Each is there
  once, in the order of their names.
- Each note about a correction, a spread, a surprise or a filler's place applies to the page that it
  names, and to no other.
- No ad, corrected page or ignored file is printed. Every other page file is, and only once.
- `--ad-places` opens just the places that "Where an ad was" describes, and changes nothing else in the
  story.

These proofs tell files apart by their names. So a copy of an ad, a hard link to one, or any link to an
ignored file can still be printed.

**Proved of the fillers' notes,** from the lines that were read, if they have no mistakes:
- Each filler follows the notes that name it, and no others. A spread's second half is never a filler
  of its own.
- There's one front or back filler for each such note, in the order of their lines.

**Proved of the layout,** which gives each page its number, for any story pages and any fillers:
- The story pages keep their order, and each appears exactly once.
- A spread's halves face each other, with the first on the right, and a surprise follows a page turn.
  A filler spread is printed whole or not at all.
- Front pages open the book and back pages close it, in their order, and each exactly once.
- No filler is printed before the end of the chapter that it's noted to follow.
- Other fillers go only where they're allowed, and none is used twice. Each blank page takes the first
  unused filler that may go there, and two that face each other take a spread if they can.
- A filler that a spread or a surprise needs goes at the latest chapter break that helps, or else at the
  latest `filler-before` place, or else at the latest ad's place.
- Without `--scatter`, the padding goes at the end of the story.
- With or without `--scatter`, an ad's place gets at most one filler, which a spread or a surprise needs.
- If a story doesn't need `--ad-places`, the option changes none of its page numbers. That's proved of
  the numbers before `--scatter` moves any padding.
- `--scatter` changes neither the book's length nor any story page's side. It takes away no filler that
  a page needs, and moves padding only to the open breaks between chapters.
- The total is a multiple of the section size, and no book that keeps these rules is shorter.
- Unless there's a filler spread or an `after` note, the layout is refused only if no book keeps these
  rules with as many fillers as were counted. Counting them is only tested.

**Proved of the steps from reading the book to copying it:**
- A chapter is assembled from all of the files that were listed in it, and all of its notes.txt.
- Every folder that's found in the book reaches the layout as a chapter, once and whole, apart from
  `fillers` and the names that are always skipped, such as hidden ones.
- If there's a chapters.txt, the chapters are just those that were read from its lines, in that order.
  If not, they're in the order of their names, and no two neighbors were ordered by comparing words.
- The layout gets the fillers with the notes that were read for them, and only if those had no mistakes.
- The preview is made from that layout, for the section size, the `--scatter` and the `--ad-places`
  that were asked for, and only if none of its files was found to be empty.
- Copying starts only after the preview has been printed, and is given the same layout. It takes each
  page in turn with its number, and chooses its correction if it has one. A run with `--out` succeeds
  only if every page's copy did.
- Each page's file is looked up before the preview. Its copy succeeds only if the file that was opened,
  and the one that has its name afterwards, were both found to have that same inode, size and date.
- Only copying writes files. It writes one folder, and only after finding that it's outside the book.
  It never asks to replace a folder, even an empty one.

**Checked on every run:** before the layout, that each half of a spread is still next to its other
half once the chapters have been joined. And before the preview, that no symbolic link gets an ad or
a corrected page printed, any file printed twice, or a noted filler printed under another name. The
comparison is proved, but gathering those files and following their links is only tested.

**Only tested,** since the proofs stop here:
- Telling which names are pages, which are folders and which to skip. Listing a chapter's files, and
  passing each filler to the layout exactly once.
- That the book that's read and the folder that's written are the ones that you named, and that a
  file's name leads to the right file.
- Reading the text of the notes and of chapters.txt, and matching names whose accents are spelled
  differently. Finding fillers/notes.txt, using all of it, and finding the files and chapters that it
  names.
- Splitting a name into words and numbers, and so which of two names comes first. Putting the fillers
  in that order.
- The rules about decimals and half chapters, and that words don't order two chapters that aren't
  neighbors.
- How much of the padding `--scatter` deals to each place.
- That a book which doesn't need `--ad-places` also gets the same fillers and the same preview with it.
- That a book with filler spreads or `after` notes is refused only when the rules above say so.
- Looking up a page's details, and stopping the copy if a page has been emptied since the preview, or
  made again with the same inode, size and date. That no other file's change stops it.
- That notes, names and lists that make sense are accepted, what a refusal says and advises, and the
  exit codes.
- The preview's text, and the name and bytes of each copy. So it's only tested that the folder is
  exactly what the preview shows.
- That the folder appears whole or not at all after a kill, a power cut, a failing disk or a second
  run at the same time. That whatever is already at `--out`, or is made there meanwhile, is left as it
  was.

Generated books are run through the whole command, and each one's preview and folder are compared with
each other and with a separate model of the rules. Each file of a small book is changed in nine ways,
at each step of the copy. A script also compares the preview and the folder of a book with 2,016
pages. Others copy 2,000 chapters with and without a list, scatter 1,000 spreads that each have to
wait for a chapter, and fill the places of 999 ads.
