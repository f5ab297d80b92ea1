# Notes

## Rules that must always hold
1. Every story page is in the book exactly once, and in its order.
2. No advertisement is printed, and nor is a page that has been corrected: its correction is.
3. A spread's halves face each other, with the first on the right.
4. A surprise is the first thing that the reader sees after turning a page.
5. Fillers go only where they're allowed, and none is printed twice. Front pages are always allowed.
6. The number of pages is a multiple of the printer's section size.
7. The printer's folder holds the very files that were previewed, or isn't there at all, and none of
   my files is changed or lost in making it.
8. Every chapter is printed exactly once, in the order of my list if there is one, or else the book
   is refused.
9. Without a list, no chapter's place is decided by comparing two words.
10. The printer's folder never holds an empty page.
11. No filler is printed before the end of the chapter that it's noted to follow.
12. Front pages open the book and back pages close it, each exactly once.
13. `--scatter` changes neither the book's length nor any story page's side.
14. A book that can be made without `--ad-places` is exactly the same with it.
15. `--ad-places` never puts padding in an ad's place, with or without `--scatter`.
16. A run never replaces a folder of mine, or changes its group or permissions.
17. A number that's read has the same place in the order, however it's written.

## Other rules that a user would notice
- Page 1 is alone on the left, as in any book that's bound on the right. So even pages are on the
  right, and 2 faces 3. Covers aren't part of the folder.
- Fillers may go before each chapter and at the end of the book. A chapter's notes can open a place
  inside it, or close the one before it. The place of a dropped ad isn't open unless they say so, or
  there's `--ad-places`.
- No filler is used twice, and no blank page is ever made up.
- A spread is always two files. Each file counts as one page, even a PDF that has several.
- A copy or a hard link of an ad is a page of its own.
- A run with `--out` reads and previews the book afresh, and copies without asking.
- A filler that's needed for a spread or a surprise goes at the latest chapter break that helps, or
  else at the latest `filler-before` place, or else, with `--ad-places`, at the latest ad's place.
  Those that only fill the last section are the padding, which goes between the story and the back
  pages unless there's `--scatter`.
- An ad whose name ties with a story page's opens no place, but another ad next to it still may.
- The book's length and the fillers' places are settled before any filler is chosen, counting the
  front and back pages. So a book is never made longer, or a filler moved, to suit an `after` or a
  `spread` note. A book that can be filled as it is may be refused with `--scatter`, or the reverse.
- A layout is refused for the first of these that applies: a story page that can't be on its side,
  too few fillers in all, front or back spreads that would start on the left (each is named), or a
  page that no filler may go on (the first is named).
- A surprise on either half of a spread is about the whole spread.
- An ad may lie between a spread's halves, where it opens no place. A `filler-before` between them is
  refused.
- If a page has both `filler-before` and `no-filler-before`, no filler goes there.
- If a spread or a surprise can't be put on the right, the refusal names each `no-filler-before` at a
  place that would help. It then advises a `filler-before` only at the latest other such place.
- A page has at most one correction. If there's an older one, `ignore` it.
- Page files end in ai, avif, bmp, eps, gif, jp2, jpeg, jpg, jxl, pdf, png, psb, psd, svg, tif, tiff
  or webp, in either case. A copy keeps its extension, in lower case.
- Anything else in a chapter is refused unless it's ignored. Other files beside the chapters or among
  the fillers are left out, and the preview lists them. Hidden names, Thumbs.db and desktop.ini are
  skipped everywhere. The preview lists the hidden ones too, apart from a Mac's .DS_Store and ._ files.
- Order ignores case, ASCII punctuation, leading zeros and a page's extension. Two story pages that
  then tie, such as p1.png and p01.tif, are refused, and so are two chapters unless there's a list.
- Kanji numerals count as numbers, as in 第十二話 or 十二話, but not where they only begin a word, as in
  四コマ. After 第, a number and a point they always count, as in 第十.五夜. Kanji and full-width digits
  aren't read in a name that isn't UTF-8.
- ch1.5 beside ch1.05a is refused without a list. A fraction sign is two numbers, so ½ is 1 and 2.
- In that order, a number comes before a word, unless it follows another number: p10, p10a, p10.5, p11.
  If a title's number may have put a chapter after its half chapter, as with "ch10 7 Samurai" and
  ch10.5, the book is refused. A list settles it, and so does naming it "ch10.0 7 Samurai". The same
  goes for kanji, even where the half only begins a word, as in 其の十.五の巻.
- chapters.txt is read only if it's a file, or a link to one, with exactly that name. Its lines match
  folders in the same case. It can't bring in a hidden folder, and an empty one lists no chapter.
  A folder has to be renamed to be listed if its name isn't UTF-8, or needs quotes and has a `"`.
- A chapter with no story pages is refused, and so is a book with no chapters. Notes are in UTF-8.
- Any kind of line break ends a note or a comment, including a form feed and Unicode's separators.
- Links are followed inside the book's folder. One that leads out of it is denied, unless it's
  ignored. A book is refused if a link would print an ad, a corrected page, or any file twice, or
  a filler that has a note under another name. A copy of a filler is a filler of its own.
- The section size is any whole number from 1 up, and has no default.
- Empty pages are looked for once the layout works, since that decides which fillers are printed. A
  page that's emptied after the preview stops the copy, also with exit code 1.
- A page that's removed or renamed before its copy has ended stops the copy too. Giving it another
  mode, owner or hard link doesn't, but any other change to its details may, such as a new tag.
- The copies have the permissions of any new file.
- fillers/notes.txt is read only if it's a file, or a link to one, with exactly that name. It can name
  only page files that aren't hidden. Where two of those differ only in how their accents are spelled,
  it can name neither. The preview spells an `after` note's chapter as its folder does.
- A link at `--out` counts as already there, even a broken one.
- If only the closing "Copied" line can't be printed, as after `| head`, the exit code is 3 though the
  folder is whole.
- The folder that holds `--out` has to exist. A run that's killed leaves a hidden
  `.partial-tree-of-NAME` there, which the next run with that `--out` removes.
