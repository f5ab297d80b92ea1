// What a chapter's folder and notes say about its pages. Only claims use these.
import ./chapter { Entry }
import ./names
import ./notes { Keyword, Note }
import ./ranks
import ./story { Page }

// Whether these are the notes that were written, with each name as the folder spells it.
pub spec fn are_same_notes(written: [Note], resolved: [Note], entries: [Entry]) -> Bool {
  resolved.size == written.size and every at, note in written {
    resolved[at].keyword == note.keyword
      and are_same_files(note.keyword, note.files, resolved[at].files, entries)
  }
}

// Only `ignore` may name what isn't a page file.
pub spec fn are_same_files(
  keyword: Keyword,
  written: [Text],
  resolved: [Text],
  entries: [Entry],
) -> Bool {
  resolved.size == written.size and every at, file in resolved {
    entries.any(entry => entry.name == file and (entry.is_page or keyword == :ignore))
      and if names.normalized(file) returns spelling { spelling == written[at] }
  }
}

// Whether a note of this kind has the file as its first name (at 0) or its second (at 1).
pub spec fn is_named(notes: [Note], keyword: Keyword, at: Int, file: Str) -> Bool {
  any note in notes {
    note.keyword == keyword and 0 <= at < note.files.size and note.files[at] == file
  }
}

pub spec fn is_set_aside(notes: [Note], file: Str) -> Bool {
  is_named(notes, :ad, 0, file)
    or is_named(notes, :ignore, 0, file)
    or is_named(notes, :correction, 1, file)
}

pub spec fn is_page_file(entries: [Entry], file: Str) -> Bool {
  any entry in entries { entry.is_page and entry.name == file }
}

// Whether the names alone put these pages in this order, with no tie.
pub spec fn comes_before(earlier: Str, later: Str) -> Bool {
  opaque
  if ranks.page_rank(earlier) returns a {
    if ranks.page_rank(later) returns b { a < b }
  }
}

// Whether each note that marks a page has a story page to mark, and a spread's are neighbors.
spec fn has_noted_pages(pages: [Page], notes: [Note]) -> Bool {
  every note in notes {
    note.keyword is :ad | :ignore or any at, page in pages {
      page.name == note.files[0]
        and if note.keyword == :spread {
          at + 1 < pages.size and pages[at + 1].name == note.files[1]
        }
    }
  }
}

// Whether each page has the correction that a note gives it, and no other.
spec fn has_corrections(pages: [Page], notes: [Note]) -> Bool {
  every page in pages {
    (page.correction is not none) == is_named(notes, :correction, 0, page.name)
      and every note in notes {
        if note.keyword == :correction and note.files[0] == page.name {
          page.correction == note.files[1]
        }
      }
  }
}

spec fn has_spreads(pages: [Page], notes: [Note]) -> Bool {
  every page in pages {
    (page.half == :first) == is_named(notes, :spread, 0, page.name)
      and (page.half == :second) == is_named(notes, :spread, 1, page.name)
  }
}

// A surprise on either half of a spread is kept on its first half.
spec fn has_surprises(pages: [Page], notes: [Note]) -> Bool {
  every at, page in pages {
    page.is_surprise == match page.half {
      none => is_named(notes, :surprise, 0, page.name)
      some(:first) => is_named(notes, :surprise, 0, page.name)
        or (at + 1 < pages.size and is_named(notes, :surprise, 0, pages[at + 1].name))
      some(:second) => false
    }
  }
}

spec fn has_gaps(pages: [Page], notes: [Note]) -> Bool {
  every at, page in pages {
    if is_named(notes, :no_filler_before, 0, page.name) {
      page.gap == :forbidden
    } else if at == 0 {
      page.gap == :chapter_break
    } else if is_named(notes, :filler_before, 0, page.name) {
      page.gap == :mid_chapter
    } else {
      page.gap == :closed
    }
  }
}

// Whether the pages have all of the marks that the notes ask for, and no others.
pub spec fn is_marked(pages: [Page], notes: [Note]) -> Bool {
  has_noted_pages(pages, notes)
    and has_corrections(pages, notes)
    and has_spreads(pages, notes)
    and has_surprises(pages, notes)
    and has_gaps(pages, notes)
    and story.has_whole_spreads(pages)
}
