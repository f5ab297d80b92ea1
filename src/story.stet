// The story as it will be printed: no advertisements, and each page with what its notes ask for.

// Whether fillers may go just before a page.
pub table Gap   | is_open: Bool {
  closed        | false
  forbidden     | false  // by a "no-filler-before" note, so that no other note can open it
  ad_place      | true   // where an ad was dropped, if those places were asked for
  mid_chapter   | true
  chapter_break | true
}

pub type Half = first | second

pub data Page {
  chapter: Text,
  name: Text,
  correction: Text? = none,  // the file that's printed in its place
  half: Half? = none,
  is_surprise: Bool = false,
  gap: Gap = :closed,
}

pub fn Page.printed_file(self) -> Str { @correction else @name }

// A reader who turns a page sees the right-hand page first.
pub fn Page.must_be_on_right(self) -> Bool { @is_surprise or @half == :first }

pub data Story { pages: List<Page> } where has_whole_spreads(pages)

// Whether each half of a spread is next to its other half, with no place for a filler between them.
pub fn has_whole_spreads(pages: [Page]) -> Bool {
  every at, page in pages {
    match page.half {
      some(:first) => at + 1 < pages.size and pages[at + 1].half == :second
      some(:second) => at > 0 and pages[at - 1].half == :first and not page.gap.is_open
      none => true
    }
  }
}

// Whether they're the same pages, but for ads' places where `plain` has no place at all.
pub spec fn adds_only_ad_places(opened: [Page], plain: [Page]) -> Bool {
  opened.size == plain.size and every at, page in plain {
    opened[at] == page or (page.gap == :closed and opened[at] == Page { ..page, gap: :ad_place })
  }
}
