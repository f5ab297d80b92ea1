// The story as it will be printed: no advertisements, and each page with what its notes ask for.

// Whether fillers may go just before a page.
pub type Gap = closed | mid_chapter | chapter_break

pub type Half = first | second

pub data Page {
  chapter: Text,
  name: Text,
  correction: Text? = none,  // the file that's printed in its place
  half: Half? = none,
  is_surprise: Bool = false,
  gap: Gap = :closed,
}

// A reader who turns a page sees the right-hand page first.
pub fn Page.must_be_on_right(self) -> Bool { @is_surprise or @half == :first }
