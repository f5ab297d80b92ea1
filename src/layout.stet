// Lays out the whole book: the story on its proper sides, and fillers up to a whole section.
import ./filler { Filler, Place, page_count }
import ./filling
import ./layout_rules {
  filler_in, has_place, holds_spare, is_easy_to_place, is_spare, is_whole_at, starts_spread,
}
import ./padding
import ./sides { is_proper, number_before }
import ./story { Page, Story }

pub type SectionSize = Int where it >= 1, "has to be at least 1"

// What's printed on one page of the book. Page 1 is at index 0, so odd indexes are on the right.
pub type Slot =
  | story(Page)
  | filler(Filler)  // or the first half, if it's a spread
  | second_half(Filler)

pub data TooFewFillers { needed: Int }

// Front or back spreads would start on the left. These are their first halves.
pub data OnTheLeft { names: List<Text> }

pub fn Slot.page(self) -> Page? {
  if self is :story(page) { page } else { none }
}

// Returns the filler that's printed here, unless this is its second half.
pub fn Slot.started(self) -> Filler? {
  if self is :filler(filler) { filler } else { none }
}

pub fn slots_of(filler: Filler) -> List<Slot> {
  if filler.is_spread() { [:filler(filler), :second_half(filler)] } else { [:filler(filler)] }
}

// Returns the front pages or the back pages, in their order.
fn pages_at(place: Place, fillers: [Filler]) -> List<Slot> {
  // Each filler with that place is there once, with its second half if it has one.
  claim result.filter_map(slot => slot.started()) == fillers.filter(filler => filler.place == place)
  claim every at, slot in result { has_place(slot, place) and is_whole_at(result, at) }
  claim result.size
    == fillers.count(filler => filler.place == place)
      + fillers.count(filler => filler.place == place and filler.is_spread())

  var slots = List<Slot>()
  for done, filler in fillers {
    invariant slots.filter_map(slot => slot.started())
      == fillers[..done].filter(other => other.place == place)
    invariant every at, slot in slots { has_place(slot, place) and is_whole_at(slots, at) }
    invariant slots.size
      == fillers[..done].count(other => other.place == place)
        + fillers[..done].count(other => other.place == place and other.is_spread())

    if filler.place == place { slots.append(slots_of(filler)) }
  }

  slots
}

pub fn lay_out(
  story: Story,
  fillers: [Filler],
  section: SectionSize,
  is_scattered: Bool,
) -> List<Slot> {
  spec opening = pages_at(:front, fillers)
  spec closing = pages_at(:back, fillers)

  // Story pages keep their order, and each appears exactly once.
  claim if succeeds { result.filter_map(slot => slot.page()) == story.pages }

  // A spread's halves face each other, with the first on the right.
  claim if succeeds {
    every at, slot in result {
      if slot is :story(page) and page.half == :first {
        at % 2 == 1
          and at + 1 < result.size
          and result[at + 1] is :story(facing)
          and facing.half == :second
      }
    }
  }

  // A surprise can't be seen while the page before it is being read.
  claim if succeeds {
    every at, slot in result {
      if slot is :story(page) and page.is_surprise { at > 0 and (at + 1) / 2 != at / 2 }
    }
  }

  // A filler spread's halves face each other too, and neither is printed without the other.
  claim if succeeds {
    every at, slot in result {
      is_whole_at(result, at) and (at % 2 == 1 or not starts_spread(slot))
    }
  }

  // Front pages open the book and back pages close it, and they're nowhere else.
  claim if succeeds { result.starts_with(opening) and result.ends_with(closing) }
  claim if succeeds {
    every at, slot in result {
      has_place(slot, :front) == (at < opening.size)
        and has_place(slot, :back) == (at >= result.size - closing.size)
    }
  }

  // No filler gives away any of the chapter that it's noted to follow.
  claim if succeeds {
    every at, slot in result {
      if slot is :story(page) {
        every earlier in 0..at { not has_place(result[earlier], :after(page.chapter)) }
      }
    }
  }

  // Other fillers go only where they're allowed.
  claim if succeeds {
    every at in opening.size + 1..result.size {
      if result[at - 1] is not :story(_) and result[at] is :story(page) { page.gap.is_open }
    }
  }

  // Scattered or not, an ad's place never gets more than the one filler that moves a page.
  claim if succeeds {
    every at in opening.size + 2..result.size {
      if result[at] is :story(page) and page.gap == :ad_place {
        result[at - 1] is :story(_) or result[at - 2] is :story(_)
      }
    }
  }

  // None of them is used twice, and `fill` has the last word on which goes where.
  claim if succeeds {
    every filler: Filler {
      if is_spare(filler) {
        result.count_of(Slot.filler(filler)) <= fillers.count_of(filler)
      }
    }
  }

  claim if succeeds {
    last filling.fill(_, fillers) returned filled and filled == result
  }

  // Unless the padding is scattered, each story page is where `page_numbers` put it. So a filler
  // that moves a page is at the best place for it, and all of the others are at the end.
  claim if succeeds and not is_scattered {
    sides.page_numbers(story.pages, opening.size) returns numbers
      and every at, page in story.pages { result.get(numbers[at] - 1) == Slot.story(page) }
  }

  // Whether or not it's scattered, the book has the same length, and each page the same side.
  claim if succeeds {
    sides.page_numbers(story.pages, opening.size) returns numbers
      and 0
        <= result.size - closing.size - number_before(opening.size, numbers, numbers.size)
        < section
  }

  claim if succeeds and is_scattered {
    sides.page_numbers(story.pages, opening.size) returns numbers
      and last padding.scatter(pages, unmoved, _) returned moved
      and pages == story.pages
      and unmoved == numbers
      and every at, page in story.pages {
        result.get(moved[at] - 1) == Slot.story(page) and (moved[at] - numbers[at]) % 2 == 0
      }
  }

  claim if succeeds { result.size % section == 0 }

  // If any book keeps these rules with as many fillers as there are, the result is no longer. It
  // can then only be refused for the notes of the fillers.
  claim every numbers: List<Int>, total: Int {
    if is_proper(story.pages, opening.size, numbers)
        and number_before(opening.size, numbers, numbers.size) + closing.size <= total
        and total <= story.pages.size + page_count(fillers)
        and total % section == 0 {
      if succeeds {
        result.size <= total
      } else {
        (fails OnTheLeft or fails filling.Unfilled)
          and not fillers.all(filler => is_easy_to_place(filler))
      }
    }
  }

  front = pages_at(:front, fillers)
  back = pages_at(:back, fillers)
  var numbers = sides.page_numbers(story.pages, front.size)
  unpadded = (numbers.last() else front.size) + back.size
  total = unpadded.round_up(section)
  needed = total - story.pages.size
  if needed > page_count(fillers) { fail TooFewFillers { needed } }

  names = spreads_on_left(front, 1) + spreads_on_left(back, total - back.size + 1)
  if not names.is_empty() { fail OnTheLeft { names } }

  if is_scattered {
    numbers = padding.scatter(story.pages, numbers, total - unpadded)
  }

  // A spread's second half has no place for a filler before it, so it has the very next number.
  prove every at, page in story.pages {
    if page.half == :first {
      at + 1 < numbers.size
        and story.pages[at + 1].half == :second
        and numbers[at + 1] == numbers[at] + 1
    }
  }

  filling.fill(plan(front, story, numbers, back, total), fillers)
}

fn spreads_on_left(slots: [Slot], first_number: Int) -> List<Text> {
  proved require first_number > 0
  claim result.is_empty()
    == every at, slot in slots { (first_number + at) % 2 == 0 or not starts_spread(slot) }

  var names = List<Text>()
  for at, slot in slots {
    if slot is :filler(filler) and filler.is_spread() and not sides.is_on_right(first_number + at) {
      names.push(filler.name)
    }
  }

  names
}

// Puts the pages that are always printed in their slots, and leaves the other slots blank.
fn plan(front: [Slot], story: Story, numbers: [Int], back: [Slot], total: Int) -> List<Slot?> {
  proved require is_proper(story.pages, front.size, numbers)
  proved require number_before(front.size, numbers, numbers.size) + back.size <= total
  proved require every slot in front { slot is not :story(_) }
  proved require every slot in back { slot is not :story(_) }
  claim result.size == total
  claim every at, slot in front { result[at] == slot }
  claim every at in total - back.size..total { result[at] == back[at - (total - back.size)] }
  claim every at, page in story.pages {
    result.get(numbers[at] - 1) == some(some(Slot.story(page)))
  }

  claim result.filter_map(planned => planned?.page()) == story.pages
  claim every at in front.size..total - back.size {
    is_numbered_at(result, at, story.pages, numbers)
  }

  claim result.count(planned => planned is none)
    == total - front.size - story.pages.size - back.size

  var slots = front.map(slot => some(slot))
  prove slots.filter_map(planned => planned?.page()) == []
  for at, page in story.pages {
    invariant slots.size == number_before(front.size, numbers, at) and slots.size >= front.size
    invariant every index, slot in front { slots[index] == slot }
    invariant every done in 0..at {
      slots.get(numbers[done] - 1) == some(some(Slot.story(story.pages[done])))
    }

    invariant slots.filter_map(planned => planned?.page()) == story.pages[..at]
    invariant slots.count(planned => planned is none) == slots.size - front.size - at
    invariant every index in front.size..slots.size {
      is_numbered_at(slots, index, story.pages, numbers)
    }

    slots.grow_to(numbers[at] - 1, none)
    slots.push(Slot.story(page))
  }

  slots.grow_to(total - back.size, none)
  slots + back.map(slot => some(slot))
}

// Whether this slot is blank, or has the story page with its number.
spec fn is_numbered_at(slots: [Slot?], at: Int, pages: [Page], numbers: [Int]) -> Bool {
  0 <= at < slots.size
    and numbers.size == pages.size
    and (slots[at] is none
      or any index, page in pages { numbers[index] == at + 1 and slots[at] == Slot.story(page) })
}
