# Notes

## Rules that must always hold
1. Every story page is in the book exactly once, and in its order.
2. Every chapter is printed exactly once, or else the book is refused. They're in the order of my list
   if there is one, and without it no chapter's place is decided by comparing two words.
3. A number that's read has the same place in the order, however it's written.
4. No advertisement is printed, and nor is a page that has been corrected: its correction is.
5. A spread's halves face each other, with the first on the right.
6. A surprise is the first thing that the reader sees after turning a page.
7. Fillers go only where they're allowed, never before the end of a chapter that they're noted to
   follow, and none is printed twice.
8. Front pages always open the book and back pages close it, each exactly once.
9. The number of pages is a multiple of the printer's section size.
10. `--scatter` changes neither the book's length nor any story page's side.
11. `--ad-places` changes no book that can be made without it. It never puts padding in an ad's place,
    with or without `--scatter`.
12. The printer's folder holds the very files that were previewed, with no empty page, or isn't there
    at all.
13. A run never changes or loses a file of mine, replaces a folder of mine, or changes a folder's group
    or permissions.

## Other rules that a user would notice

### The book's files
- Page files end in ai, avif, bmp, eps, gif, jp2, jpeg, jpg, jxl, pdf, png, psb, psd, svg, tif, tiff
  or webp, in either case. Each counts as one page, even a PDF that has several, so a spread is two.
- Anything else in a chapter is refused unless it's ignored. Other files beside the chapters or among
  the fillers are left out, and the preview lists them. Hidden names, Thumbs.db and desktop.ini are
  skipped everywhere. The preview lists the hidden ones too, apart from a Mac's .DS_Store and ._ files.
- A chapter with no story pages is refused, and so is a book with no chapters.
- Links are followed inside the book's folder. One that leads out of it is denied, unless it's
  ignored. A copy of a filler is a filler of its own.

### Notes and the list
- They're in UTF-8. Any kind of line break ends a note or a comment, including a form feed and
  Unicode's separators.
- chapters.txt and fillers/notes.txt are each read only if it's a file, or a link to one, with exactly
  that name. Neither can name anything hidden.
- The list's lines match folders in the same case, and an empty list names no chapter. A folder has to
  be renamed to be listed if its name isn't UTF-8, or needs quotes and has a `"`.
- A filler's note can name only a page file. Where two of those differ only in how their accents are
  spelled, it can name neither. The preview spells an `after` note's chapter as its folder does.
- A page has at most one correction. If there's an older one, `ignore` it.
- A surprise on either half of a spread is about the whole spread.
- A `filler-before` between a spread's halves is refused. If a page has both `filler-before` and
  `no-filler-before`, no filler goes there.

### The order
- It ignores case, ASCII punctuation, leading zeros and a page's extension. Two story pages that then
  tie, such as p1.png and p01.tif, are refused, and so are two chapters unless there's a list.
- A number comes before a word, unless it follows another number: p10, p10a, p10.5, p11.
- Kanji count as a number in 第十二話 and 十二話, but not where they only begin a word, as in 四コマ, unless
  that follows 第, a number and a point. Kanji and full-width digits aren't read in a name that isn't
  UTF-8.
- Without a list, a book is refused if a title's number may have put a chapter after its half chapter,
  as with "ch10 7 Samurai" and ch10.5. Naming it "ch10.0 7 Samurai" settles it too. The same goes for
  kanji, even where the half only begins a word, as in 其の十.五の巻.
- ch1.5 beside ch1.05a needs a list, and so does ch10_.5 beside ch10_.25.

### The layout
- The section size is any whole number from 1 up, and has no default.
- No blank page is ever made up. Nor is a book made longer, or a filler moved, to suit an `after` or a
  `spread` note. So a book that can be filled as it is may be refused with `--scatter`, or the reverse.
- An ad next to one whose name ties with a story page's may still open a place.
- A book is refused for the first of these that applies: a story page that can't be on its side, too
  few fillers in all, front or back spreads that would start on the left (each is named), a page that
  no filler may go on (the first is named), or empty files among those that it would print.
- If a spread or a surprise can't be put on the right, the refusal names each `no-filler-before` at a
  place that would help. It then advises a `filler-before` only at the latest other such place.

### The copy
- A run with `--out` reads the book afresh, and copies without asking.
- Each copy keeps its file's extension, in lower case, and has the permissions of any new file.
- A page that's removed or renamed before its copy has ended stops the copy. Giving it another mode,
  owner or hard link doesn't, but any other change to its details may, such as a new tag.
- A link at `--out` counts as already there, even a broken one.
- The folder that holds `--out` has to exist. A run that's killed leaves a hidden
  `.partial-tree-of-NAME` there, which the next run with that `--out` removes.
- If only the closing "Copied" line can't be printed, as after `| head`, the exit code is 3 though the
  folder is whole.
