// What a chapter's folder and notes say about its pages. Only claims use these.
import ./chapter { Entry }
import ./notes { Keyword, Note }
import ./names

// Whether a note of this kind has the file as its first name (at 0) or its second (at 1).
pub spec fn is_named(notes: [Note], keyword: Keyword, at: Int, file: Str) -> Bool {
  any note in notes {
    note.keyword == keyword and 0 <= at < note.files.size and note.files[at] == file
  }
}

pub spec fn is_set_aside(notes: [Note], file: Str) -> Bool {
  is_named(notes, :ad, 0, file)
    or is_named(notes, :ignore, 0, file)
    or is_named(notes, :correction, 1, file)
}

pub spec fn is_page_file(entries: [Entry], file: Str) -> Bool {
  any entry in entries { entry.is_page and entry.name == file }
}

pub spec fn comes_before(earlier: Str, later: Str) -> Bool {
  opaque
  if names.page_rank(earlier) returns a {
    if names.page_rank(later) returns b { a < b }
  }
}
