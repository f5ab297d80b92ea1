// Deals out the fillers that only complete the last section, so that they don't pile up at the end.
import ./story { Page }

// Returns the story's page numbers once `padding` fillers have been dealt out. They go in twos, so
// that no page changes sides. Whatever doesn't move a page stays at the end of the story.
pub fn scatter(pages: [Page], numbers: [Int], padding: Size) -> List<Int> {
  places = dealing_order(pages)
  var dealt = List.filled(pages.size + 1, 0)
  for turn in 0..padding / 2 { dealt[places[turn % places.size]] += 1 }

  var moved = List<Int>(), pairs = 0
  for at, number in numbers {
    pairs += dealt[at]
    moved.push(number + 2 * pairs)
  }

  moved
}

// Returns the end of the story, and then the open breaks between chapters from last to first. Each
// is the position of the page that follows it.
fn dealing_order(pages: [Page]) -> List<Size> {
  var places: List<Size> = [pages.size]
  for at, page in reverse pages {
    if at > 0 and page.gap is :chapter_break { places.push(at) }
  }

  places
}
