# Notes

## Open questions about the spec
- **Where are fillers allowed?** The spec doesn't say. Here they may go before each chapter and at
  the end of the book. A chapter's notes can open a place inside it, or close the one before it. The
  place of a dropped advertisement isn't open unless the notes say so.
- **Which side is page 1 on?** Here it's always alone on the left, as in any book that's bound on the
  right. So even pages are on the right, and 2 faces 3. Covers aren't part of the folder.
- **May a filler be used twice?** Here it may not, and no blank page is ever made up.
- **Can a spread be one wide file?** Here it's always two files. No file is looked into, so each
  counts as one page, even a PDF that has several.

## Rules that must always hold
1. Every story page is in the book exactly once, and in its order.
2. No advertisement is printed, and nor is a page that has been corrected: its correction is.
3. A spread's halves face each other, with the first on the right.
4. A surprise is the first thing that the reader sees after turning a page.
5. Fillers go only where they're allowed, and none is printed twice.
6. The number of pages is a multiple of the printer's section size.
7. The printer's folder is exactly what the preview shows, or isn't there at all, and none of my
   files is changed or lost in making it.
