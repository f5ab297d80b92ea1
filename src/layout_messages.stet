// Says why a book can't be laid out, and what would mend it.
import ./filler { Filler, fillers_folder, page_count }
import ./notes
import ./sides
import ./story { Page }

pub fn describe_stuck(pages: [Page], stuck: sides.Stuck) -> Text {
  page = pages[stuck.at]
  what = if page.half is none { "surprise" } else { "spread" }
  problem = "the {what} at {name_of(page)} would start on the left"

  // A filler would help before any of these. It can't go between a spread's halves.
  first = stuck.after.map(after => after + 1) else 0
  places = pages[first..=stuck.at].filter(place => place.half != :second)
  forbidden = places.filter(place => place.gap is :forbidden).map(name_of)
  if forbidden.is_empty() {
    after = stuck.after else panic("only a note closes the place before the book's first page")
    others = "a page between {name_of(pages[after])} and it"
    return "{problem}, and needs a \"filler-before\" note on it, or on {others}"
  }

  cause =
    "a filler that would move it is ruled out by \"no-filler-before\" on {forbidden.join(", ")}"
  free = places.last_where(place => place.gap is :closed) else return "{problem}, and {cause}"
  "{problem}, and {cause} (a \"filler-before\" note on {name_of(free)} would allow one there)"
}

// A corrected page goes by its own name here, as it does in the notes.
fn name_of(page: Page) -> Text { "{page.chapter}/{page.name}" }

pub fn describe_too_few(needed: Int, fillers: [Filler]) -> Text {
  wanted = needed.with_noun("filler", "fillers")
  "the book needs {wanted}, but has {page_count(fillers)} in {fillers_folder}/"
}

pub fn describe_on_the_left(first_half: Str) -> Text {
  "the spread at {fillers_folder}/{first_half} would start on the left"
}

pub fn describe_unfilled(number: Int) -> Text {
  cause = "{fillers_folder}/{notes.file_name} rules out each of the unused ones"
  "no filler may go on page {number}, since {cause}"
}
