// Lays out the whole book: the story on its proper sides, and fillers up to a whole section.
import ./filler { Filler }
import ./filling
import ./padding
import ./sides { is_proper, number_before }
import ./story { Page, Story }

pub type SectionSize = Int where it >= 1, "has to be at least 1"

// What's printed on one page of the book. Page 1 is at index 0, so odd indexes are on the right.
pub type Slot =
  | story(Page)
  | filler(Filler)  // or the first half, if it's a spread
  | second_half(Filler)

pub data TooFewFillers { needed: Int }

// Front or back spreads would start on the left. These are their first halves.
pub data OnTheLeft { names: List<Text> }

pub fn Slot.page(self) -> Page? {
  if self is :story(page) { page } else { none }
}

pub fn slots_of(found: Filler) -> List<Slot> {
  if found.is_spread() { [:filler(found), :second_half(found)] } else { [:filler(found)] }
}

// Returns the front pages or the back pages, in their order.
fn pages_at(place: filler.Place, fillers: [Filler]) -> List<Slot> {
  fillers.filter(found => found.place == place).flat_map(found => slots_of(found))
}

pub fn lay_out(
  story: Story,
  fillers: [Filler],
  section: SectionSize,
  is_scattered: Bool,
) -> List<Slot> {
  spec opening = pages_at(:front, fillers)
  spec closing = pages_at(:back, fillers)

  // Story pages keep their order, and each appears exactly once.
  claim if succeeds { result.filter_map(slot => slot.page()) == story.pages }

  // A spread's halves face each other, with the first on the right.
  claim if succeeds {
    every at, slot in result {
      if slot is :story(page) and page.half == :first {
        at % 2 == 1
          and at + 1 < result.size
          and result[at + 1] is :story(facing)
          and facing.half == :second
      }
    }
  }

  // A surprise can't be seen while the page before it is being read.
  claim if succeeds {
    every at, slot in result {
      if slot is :story(page) and page.is_surprise { at > 0 and (at + 1) / 2 != at / 2 }
    }
  }

  // Front pages open the book, and back pages close it.
  claim if succeeds { result.starts_with(opening) and result.ends_with(closing) }

  // Other fillers go only where they're allowed.
  claim if succeeds {
    every at in opening.size + 1..result.size {
      if result[at - 1] is not :story(_) and result[at] is :story(page) { page.gap.is_open }
    }
  }

  // None is used twice.
  claim if succeeds {
    every found: Filler {
      result.count_of(Slot.filler(found)) <= fillers.count_of(found)
    }
  }

  // Unless the padding is scattered, each story page is where `page_numbers` put it. So a filler
  // that moves a page is at the best place for it, and all of the others are at the end.
  claim if succeeds and not is_scattered {
    sides.page_numbers(story.pages, opening.size) returns numbers
      and every at, page in story.pages { result.get(numbers[at] - 1) == Slot.story(page) }
  }

  claim if succeeds { result.size % section == 0 }

  // If any book keeps these rules with as many fillers as there are, the result is no longer. It
  // can then only be refused for the notes of the fillers.
  claim every numbers: List<Int>, total: Int {
    if is_proper(story.pages, opening.size, numbers)
        and number_before(opening.size, numbers, numbers.size) + closing.size <= total
        and total <= story.pages.size + filler.page_count(fillers)
        and total % section == 0 {
      if succeeds {
        result.size <= total
      } else {
        fillers.any(found => found.place is :after(_) or found.is_spread())
      }
    }
  }

  front = pages_at(:front, fillers)
  back = pages_at(:back, fillers)
  var numbers = sides.page_numbers(story.pages, front.size)
  unpadded = (numbers.last() else front.size) + back.size
  total = unpadded.round_up(section)
  needed = total - story.pages.size
  if needed > filler.page_count(fillers) { fail TooFewFillers { needed } }

  names = spreads_on_left(front, 1) + spreads_on_left(back, total - back.size + 1)
  if not names.is_empty() { fail OnTheLeft { names } }

  if is_scattered {
    numbers = padding.scatter(story.pages, numbers, total - unpadded)
  }

  filling.fill(plan(front, story, numbers, back, total), fillers)
}

fn spreads_on_left(slots: [Slot], first_number: Int) -> List<Text> {
  var names = List<Text>()
  for at, slot in slots {
    if slot is :filler(found) and found.is_spread() and not sides.is_on_right(first_number + at) {
      names.push(found.name)
    }
  }

  names
}

// Puts the pages that are always printed in their slots, and leaves the other slots blank.
fn plan(front: [Slot], story: Story, numbers: [Int], back: [Slot], total: Int) -> List<Slot?> {
  var slots = List<Slot?>()
  for slot in front { slots.push(slot) }
  for at, page in story.pages {
    slots.grow_to(numbers[at] - 1, none)
    slots.push(Slot.story(page))
  }

  slots.grow_to(total - back.size, none)
  for slot in back { slots.push(slot) }
  slots
}
