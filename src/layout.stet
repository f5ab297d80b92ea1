// Lays out the whole book: the story on its proper sides, and fillers up to a whole section.
import ./filler { Filler }
import ./sides { is_proper, number_before }
import ./story { Page, Story }

pub type SectionSize = Int where it >= 1, "has to be at least 1"

// What's printed on one page of the book. Page 1 is at index 0, so odd indexes are on the right.
pub type Slot = story(Page) | filler(Filler)

pub data TooFewFillers { needed: Int }

pub fn Slot.page(self) -> Page? {
  if self is :story(page) { page } else { none }
}

pub fn Slot.as_filler(self) -> Filler? {
  if self is :filler(found) { found } else { none }
}

// Returns the front pages or the back pages, in their order.
fn pages_at(place: filler.Place, fillers: [Filler]) -> List<Slot> {
  fillers.filter(found => found.place == place).map(found => Slot.filler(found))
}

pub fn lay_out(story: Story, fillers: [Filler], section: SectionSize) -> List<Slot> {
  spec opening = pages_at(:front, fillers)
  spec closing = pages_at(:back, fillers)

  // Story pages keep their order, and each appears exactly once.
  claim if succeeds { result.filter_map(slot => slot.page()) == story.pages }

  // A spread's halves face each other, with the first on the right.
  claim if succeeds {
    every at, slot in result {
      if slot is :story(page) and page.half == :first {
        at % 2 == 1
          and at + 1 < result.size
          and result[at + 1] is :story(facing)
          and facing.half == :second
      }
    }
  }

  // A surprise can't be seen while the page before it is being read.
  claim if succeeds {
    every at, slot in result {
      if slot is :story(page) and page.is_surprise { at > 0 and (at + 1) / 2 != at / 2 }
    }
  }

  // Front pages open the book, and back pages close it.
  claim if succeeds { result.starts_with(opening) and result.ends_with(closing) }

  // Other fillers go only where they're allowed, and none is used twice.
  claim if succeeds {
    every at in opening.size + 1..result.size {
      if result[at - 1] is :filler(_) and result[at] is :story(page) { page.gap.is_open }
    }
  }

  claim if succeeds {
    fillers
      .filter(found => not found.place.is_fixed())
      .starts_with(
        result[opening.size..result.size - closing.size].filter_map(slot => slot.as_filler())
      )
  }

  // Each story page is where `page_numbers` put it. So a filler that moves a page is at the best
  // place for it, and all of the others are at the end.
  claim if succeeds {
    sides.page_numbers(story.pages, opening.size) returns numbers
      and every at, page in story.pages { result.get(numbers[at] - 1) == Slot.story(page) }
  }

  claim if succeeds { result.size % section == 0 }

  // If any book keeps these rules with the fillers at hand, there's a result, and it's no longer.
  claim every numbers: List<Int>, total: Int {
    if is_proper(story.pages, opening.size, numbers)
        and number_before(opening.size, numbers, numbers.size) + closing.size <= total
        and total <= story.pages.size + fillers.size
        and total % section == 0 {
      succeeds and result.size <= total
    }
  }

  front = pages_at(:front, fillers)
  back = pages_at(:back, fillers)
  numbers = sides.page_numbers(story.pages, front.size)
  total = ((numbers.last() else front.size) + back.size).round_up(section)
  needed = total - story.pages.size
  if needed > fillers.size { fail TooFewFillers { needed } }

  spare = fillers.filter(found => not found.place.is_fixed())
  var slots = front, placed = 0
  for at in front.size..total - back.size {
    // The slots so far hold the first `placed` story pages and keep each of the rules.
    invariant slots.size == at and 0 <= placed <= min(at, numbers.size)
    invariant placed == numbers.size or at < numbers[placed]
    invariant slots.filter_map(slot => slot.page()) == story.pages[..placed]
    invariant slots[front.size..].filter_map(slot => slot.as_filler())
      == spare[..at - front.size - placed]
    invariant every index in 0..placed {
      slots.get(numbers[index] - 1) == Slot.story(story.pages[index])
    }

    invariant every index in front.size + 1..at {
      if slots[index - 1] is :filler(_) and slots[index] is :story(page) { page.gap.is_open }
    }

    invariant every index, slot in slots {
      if slot is :story(page) and page.half == :first {
        index % 2 == 1
          and if index + 1 < at {
            slots[index + 1] is :story(facing) and facing.half == :second
          } else {
            placed < numbers.size
              and story.pages[placed].half == :second
              and numbers[placed] == at + 1
          }
      }
    }

    if numbers.get(placed) == at + 1 {
      slots.push(:story(story.pages[placed]))
      placed += 1
    } else {
      slots.push(:filler(spare[at - front.size - placed]))
    }
  }

  slots + back
}
