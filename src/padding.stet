// Deals out the fillers that only complete the last section, so that they don't pile up at the end.
import ./story { Page }

// Returns the story's page numbers once `padding` fillers have been dealt out. They go in twos, so
// that no page changes sides. Whatever doesn't move a page stays at the end of the story.
pub fn scatter(pages: [Page], numbers: [Int], padding: Size) -> List<Int> {
  proved require numbers.size == pages.size
  claim result.size == numbers.size

  // No page changes sides, and none is moved further than there's padding for.
  claim every at, number in numbers {
    (result[at] - number) % 2 == 0 and number <= result[at] <= number + padding
  }

  // No filler is taken from its place, and more are only put at the open breaks between chapters.
  claim if numbers.size > 0 { result[0] == numbers[0] }
  claim every at in 1..numbers.size {
    result[at] - result[at - 1] == numbers[at] - numbers[at - 1]
      or (result[at] - result[at - 1] > numbers[at] - numbers[at - 1]
        and pages[at].gap == :chapter_break)
  }

  places = dealing_order(pages)
  var dealt = List.filled(pages.size + 1, 0)
  for turn in 0..padding / 2 {
    invariant dealt.size == pages.size + 1 and dealt.sum() == turn
    invariant every at, count in dealt { count == 0 or (count > 0 and places.has(at)) }

    dealt[places[turn % places.size]] += 1
  }

  var moved = List<Int>(), pairs = 0
  for at, number in numbers {
    invariant moved.size == at and pairs == dealt[..at].sum()
    invariant every done in 0..at { moved[done] == numbers[done] + 2 * dealt[..done + 1].sum() }

    pairs += dealt[at]
    moved.push(number + 2 * pairs)
  }

  moved
}

// Returns the end of the story, and then the open breaks between chapters from last to first. Each
// is the position of the page that follows it.
fn dealing_order(pages: [Page]) -> List<Size> {
  claim every at in result {
    at == pages.size or (0 < at < pages.size and pages[at].gap == :chapter_break)
  }

  var places: List<Size> = [pages.size]
  for at, page in reverse pages {
    if at > 0 and page.gap is :chapter_break { places.push(at) }
  }

  places
}
