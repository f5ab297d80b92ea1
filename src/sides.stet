// Numbers the story's pages so that each is on its proper side. A skipped number is a filler.
import ./story { Page }

// The page at `at` would be on the left, and no filler may go anywhere that would move it. `after`
// is the nearest earlier page that must be on the right, if there is one.
pub data Stuck { at: Size, after: Size? }

// The book is bound on the right, so page 1 is alone on the left, and then 2 faces 3.
pub fn is_on_right(number: Int) -> Bool { number % 2 == 0 }

// The number of the page before the one at `at`. The story starts after `front` front pages.
pub spec fn number_before(front: Int, numbers: [Int], at: Int) -> Int {
  if 0 < at <= numbers.size { numbers[at - 1] } else { front }
}

// Whether these page numbers keep the story's order, skip numbers only where fillers are allowed,
// and have every surprise and every spread's first half on the right.
pub spec fn is_proper(pages: [Page], front: Int, numbers: [Int]) -> Bool {
  numbers.size == pages.size and every at, page in pages {
    numbers[at] > number_before(front, numbers, at)
      and (page.gap.is_open or numbers[at] == number_before(front, numbers, at) + 1)
      and (numbers[at] % 2 == 0 or not (page.is_surprise or page.half == :first))
  }
}

spec fn follows_filler(front: Int, numbers: [Int], at: Int) -> Bool {
  0 <= at < numbers.size and numbers[at] > number_before(front, numbers, at) + 1
}

// Whether a filler before one of these pages would move the same spreads and surprises as a filler
// before the other, so that either would help as much.
spec fn move_the_same(pages: [Page], one: Int, other: Int) -> Bool {
  every at, page in pages {
    if page.is_surprise or page.half == :first { (one <= at) == (other <= at) }
  }
}

// Whether none of the places that would help as much is of a better kind, or later and of its own
// kind. A chapter break is best, then a "filler-before" place, and then an ad's.
spec fn is_best_place(pages: [Page], place: Int) -> Bool {
  0 <= place < pages.size and every other, page in pages {
    if move_the_same(pages, place, other) {
      match page.gap {
        :closed | :forbidden => true
        :ad_place => pages[place].gap is :chapter_break | :mid_chapter or other <= place
        :mid_chapter => pages[place].gap == :chapter_break
          or (pages[place].gap == :mid_chapter and other <= place)
        :chapter_break => pages[place].gap == :chapter_break and other <= place
      }
    }
  }
}

spec fn has_no_padding(pages: [Page], front: Int, numbers: [Int]) -> Bool {
  numbers.size == pages.size and every at in 0..pages.size {
    if follows_filler(front, numbers, at) {
      numbers[at] == number_before(front, numbers, at) + 2
        and any later in at..pages.size { pages[later].is_surprise or pages[later].half == :first }
    }
  }
}

// Returns the number of each page in a book that opens with `front` front pages.
pub fn page_numbers(pages: [Page], front: Size) -> List<Int> {
  claim if succeeds { is_proper(pages, front, result) }

  // A filler goes at the latest chapter break that helps, or else at the latest "filler-before"
  // place, or else at the latest ad's place.
  claim if succeeds {
    every at in 0..pages.size {
      if follows_filler(front, result, at) { is_best_place(pages, at) }
    }
  }

  // None is padding: each is alone in its place, and moves a spread or a surprise.
  claim if succeeds { has_no_padding(pages, front, result) }

  // It only fails if there's no way to do it, and no other way has fewer fillers.
  claim every other: List<Int> {
    if is_proper(pages, front, other) {
      succeeds
        and number_before(front, result, pages.size) <= number_before(front, other, pages.size)
    }
  }

  var numbers = List<Int>()
  var last_on_right: Size? = none

  // The best place for a filler that wouldn't move `last_on_right`.
  var opening: Size? = none
  for at, page in pages {
    // The pages so far are properly numbered, and no other numbering ends lower. Unless there's an
    // opening, every other one also ends on the same side, so none can succeed where this fails.
    invariant is_proper(pages[..at], front, numbers)
    invariant front <= number_before(front, numbers, at) <= front + 2 * at
    invariant if opening is some(from) {
      from < at
        and pages[from].gap.is_open
        and every moved in from..at { not pages[moved].must_be_on_right() }
    }

    invariant every other: List<Int> {
      if is_proper(pages, front, other) {
        number_before(front, numbers, at) <= number_before(front, other, at)
          and (opening is not none
            or number_before(front, numbers, at) % 2 == number_before(front, other, at) % 2)
      }
    }

    // Each filler so far is at its best place, and no place since `last_on_right` beats `opening`.
    invariant every place in 0..at {
      if follows_filler(front, numbers, place) { is_best_place(pages, place) }
    }

    invariant if last_on_right is some(last) { last < at and pages[last].must_be_on_right() }
    invariant every other in 0..at {
      if (last_on_right else -1) < other and pages[other].gap.is_open {
        opening is some(from)
          and (pages[other].gap != :chapter_break or pages[from].gap == :chapter_break)
          and (pages[other].gap == :ad_place or pages[from].gap != :ad_place)
          and (other <= from or pages[other].gap != pages[from].gap)
      }
    }

    if is_better_opening(page, opening.map(from => pages[from].gap)) { opening = at }
    numbers.push((numbers.last() else front) + 1)
    if not page.must_be_on_right() { continue }

    if not is_on_right(numbers[at]) {
      from = opening else fail Stuck { at, after: last_on_right }
      for edit number in numbers[from..] { number += 1 }
    }

    last_on_right = at
    opening = none
  }

  numbers
}

// A filler disturbs the reader least between chapters, and an ad's place is the last resort. Among
// equal places, the latest is best.
fn is_better_opening(page: Page, best: story.Gap?) -> Bool {
  match page.gap {
    :closed | :forbidden => false
    :ad_place => best is none or best == :ad_place
    :mid_chapter => best != :chapter_break
    :chapter_break => true
  }
}

// If the story can be numbered without the ads' places, opening them changes no page's number.
pub proof fn ad_places_are_a_last_resort(opened: [Page], plain: [Page], front: Size) {
  require story.adds_only_ad_places(opened, plain), every page in plain { page.gap != :ad_place }
  claim if page_numbers(plain, front) returns numbers {
    page_numbers(opened, front) returns same and same == numbers
  } by {
    if page_numbers(plain, front) returns numbers {
      stays_best(opened, plain, front, numbers)
      if page_numbers(opened, front) returns same {
        agree_up_to(opened, front, numbers, same, opened.size)
      }
    }
  }
}

// Whether the numbers keep all of the rules that `page_numbers` claims for each filler.
spec fn is_best_numbering(pages: [Page], front: Int, numbers: [Int]) -> Bool {
  is_proper(pages, front, numbers)
    and has_no_padding(pages, front, numbers)
    and every at in 0..pages.size {
      if follows_filler(front, numbers, at) { is_best_place(pages, at) }
    }
}

proof fn stays_best(opened: [Page], plain: [Page], front: Int, numbers: [Int]) {
  require story.adds_only_ad_places(opened, plain), every page in plain { page.gap != :ad_place }
  require is_best_numbering(plain, front, numbers)
  claim is_best_numbering(opened, front, numbers)
}

// There's only one such numbering. If just one of two had a filler at `place`, they'd be a page
// apart at the next spread or surprise, so one of them would have it on the left.
proof fn agree_up_to(pages: [Page], front: Int, one: [Int], other: [Int], end: Int) {
  require is_best_numbering(pages, front, one), is_best_numbering(pages, front, other)
  require 0 <= end <= pages.size
  claim (every at in 0..end { one[at] == other[at] }) or any place in 0..end {
    follows_filler(front, one, place) != follows_filler(front, other, place)
      and (one[end - 1] - other[end - 1]) % 2 != 0
      and every at in place..end { not (pages[at].is_surprise or pages[at].half == :first) }
  }

  if end > 0 { agree_up_to(pages, front, one, other, end - 1) }
}
