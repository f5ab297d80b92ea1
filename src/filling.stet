// Chooses a filler for each page that the layout has left blank.
import ./filler { Filler }
import ./layout { Slot }
import ./sides

// No unused filler may go on the page with this number.
pub data Unfilled { number: Int }

// In `plan`, a blank page is none.
pub fn fill(plan: [Slot?], fillers: [Filler]) -> List<Slot> {
  earliest = earliest_slots(plan, fillers)
  var singles = spares(fillers, are_spreads: false), spreads = spares(fillers, are_spreads: true)
  var slots = List<Slot>()
  while slots.size < plan.size {
    at = slots.size
    if plan[at] is some(slot) {
      slots.push(slot)
    } else if faces_blank(plan, at) and take_first(edit spreads, earliest, at) is some(index) {
      slots.push(:filler(fillers[index]))
      slots.push(:second_half(fillers[index]))
    } else {
      index = take_first(edit singles, earliest, at) else fail Unfilled { number: at + 1 }
      slots.push(:filler(fillers[index]))
    }
  }

  slots
}

// Whether this slot is on the right, with a blank on its left.
fn faces_blank(plan: [Slot?], at: Size) -> Bool {
  sides.is_on_right(at + 1) and at + 1 < plan.size and plan[at + 1] is none
}

// Returns the index of the first slot that each filler may go in.
fn earliest_slots(plan: [Slot?], fillers: [Filler]) -> List<Int> {
  var ends = Map<Text, Int>()
  for at, planned in plan {
    if planned is some(:story(page)) { ends[page.chapter] = at + 1 }
  }

  fillers.map(found => match found.place {
    :after(chapter) => ends.get(chapter) else panic("the notes name only chapters of the book")
    :anywhere | :front | :back => 0
  })
}

// Returns the indexes of the spreads, or else of the single pages, that are only printed if they're
// needed. The first is at the end, where it's quick to remove.
fn spares(fillers: [Filler], are_spreads: Bool) -> List<Size> {
  var unused = List<Size>()
  for index, found in reverse fillers {
    if not found.place.is_fixed() and found.is_spread() == are_spreads { unused.push(index) }
  }

  unused
}

fn take_first(edit unused: List<Size>, earliest: [Int], at: Int) -> Size? {
  unused.remove(try unused.find_last_where(index => earliest[index] <= at))
}
