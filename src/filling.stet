// Chooses a filler for each page that the layout has left blank.
import ./filler { Filler }
import ./layout { Slot }
import ./layout_rules {
  filler_in, holds_spare, is_easy_to_place, is_spare, is_whole_at, starts_spread,
}
import ./sides

// No unused filler may go on the page with this number.
pub data Unfilled { number: Int }

// Whether the chapter that it's noted to follow, if there is one, has no page at `at` or later.
pub spec fn may_go(filler: Filler, plan: [Slot?], at: Int) -> Bool {
  every later, planned in plan {
    if later >= at and planned is some(:story(page)) { filler.place != :after(page.chapter) }
  }
}

// Whether it's unused, and may go in the slot after those that are `done`.
spec fn is_free(filler: Filler, plan: [Slot?], done: [Slot]) -> Bool {
  is_spare(filler) and may_go(filler, plan, done.size) and not done.has(Slot.filler(filler))
}

// Whether no free filler of its kind comes before it, and no spread could have gone there instead.
spec fn is_first_choice(chosen: Filler, fillers: [Filler], plan: [Slot?], done: [Slot]) -> Bool {
  opaque
  at = done.size
  has_room = at % 2 == 1 and at + 1 < plan.size and plan[at + 1] is none
  (any index, filler in fillers {
    filler == chosen and every earlier in 0..index {
      fillers[earlier].is_spread() != chosen.is_spread()
        or not is_free(fillers[earlier], plan, done)
    }
  })
    and if has_room and not chosen.is_spread() {
      every filler in fillers { not (filler.is_spread() and is_free(filler, plan, done)) }
    }
}

// Whether the planned slots are kept, and each blank has a spare filler that may go there.
pub spec fn follows_plan(slots: [Slot], plan: [Slot?]) -> Bool {
  slots.size <= plan.size and every at, slot in slots {
    match plan[at] {
      some(planned) => slot == planned
      none => filler_in(slot) is some(filler) and is_spare(filler) and may_go(filler, plan, at)
    }
  }
}

pub spec fn fills_with_whole_spreads(slots: [Slot], plan: [Slot?]) -> Bool {
  slots.size <= plan.size and every at, slot in slots {
    if plan[at] is none {
      is_whole_at(slots, at) and (at % 2 == 1 or not starts_spread(slot))
    }
  }
}

spec fn has_first_choices(slots: [Slot], fillers: [Filler], plan: [Slot?]) -> Bool {
  every at, slot in slots {
    if slot is :filler(chosen) and is_spare(chosen) {
      is_first_choice(chosen, fillers, plan, slots[..at])
    }
  }
}

// In `plan`, a blank page is none.
pub fn fill(plan: [Slot?], fillers: [Filler]) -> List<Slot> {
  proved require every planned in plan {
    if planned is some(slot) { not holds_spare(slot) }
  }

  claim if succeeds { result.size == plan.size and follows_plan(result, plan) }
  claim if succeeds {
    result.filter_map(slot => slot.page()) == plan.filter_map(planned => planned?.page())
  }

  claim if succeeds { fills_with_whole_spreads(result, plan) }

  // Each blank takes the first unused filler that may go there, and none is used twice.
  claim if succeeds { has_first_choices(result, fillers, plan) }
  claim if succeeds {
    every filler: Filler {
      if is_spare(filler) {
        result.count_of(Slot.filler(filler)) <= fillers.count_of(filler)
      }
    }
  }

  // If there are enough fillers, only their notes can leave a page without one.
  claim if fillers.all(filler => is_easy_to_place(filler))
      and plan.count(planned => planned is none) <= fillers.count(filler => is_spare(filler)) {
    succeeds
  }

  earliest = earliest_slots(plan, fillers)
  var singles = spares(fillers, are_spreads: false), spreads = spares(fillers, are_spreads: true)
  var slots = List<Slot>()
  while slots.size < plan.size {
    // The slots so far keep the rules, and each spare filler is either in one of them or unused.
    invariant follows_plan(slots, plan)
    invariant slots.filter_map(slot => slot.page())
      == plan[..slots.size].filter_map(planned => planned?.page())
    invariant are_spares(singles, fillers, false) and are_spares(spreads, fillers, true)
    invariant are_left(singles, fillers, false, slots)
    invariant are_left(spreads, fillers, true, slots)
    invariant has_first_choices(slots, fillers, plan)
    invariant every filler: Filler {
      if is_spare(filler) {
        slots.count_of(Slot.filler(filler))
            + copies(singles, fillers, filler)
            + copies(spreads, fillers, filler)
          <= fillers.count_of(filler)
      }
    }

    invariant if fillers.all(filler => is_easy_to_place(filler)) {
      singles.size + plan[..slots.size].count(planned => planned is none)
        == fillers.count(filler => is_spare(filler))
    }

    at = slots.size
    if plan[at] is some(slot) {
      slots.push(slot)
    } else if faces_blank(plan, at) and take_first(edit spreads, earliest, at) is some(index) {
      slots.push(:filler(fillers[index]))
      slots.push(:second_half(fillers[index]))
    } else {
      prove if singles.size > 0 and fillers.all(filler => is_easy_to_place(filler)) {
        may_go(fillers[singles[0]], plan, at) and earliest[singles[0]] <= at
      }

      index = take_first(edit singles, earliest, at) else fail Unfilled { number: at + 1 }
      slots.push(:filler(fillers[index]))
    }
  }

  slots
}

// Whether this slot is on the right, with a blank on its left.
fn faces_blank(plan: [Slot?], at: Size) -> Bool {
  sides.is_on_right(at + 1) and at + 1 < plan.size and plan[at + 1] is none
}

// Returns the index of the first slot that each filler may go in.
fn earliest_slots(plan: [Slot?], fillers: [Filler]) -> List<Int> {
  claim result.size == fillers.size
  claim every index, filler in fillers {
    every at in 0..=plan.size { (result[index] <= at) == may_go(filler, plan, at) }
  }

  var ends = Map<Text, Int>()
  for at, planned in plan {
    invariant every chapter, end in ends {
      0 < end <= at and plan[end - 1] is some(:story(page)) and page.chapter == chapter
    }

    invariant every done in 0..at {
      if plan[done] is some(:story(page)) { ends.get(page.chapter) is some(end) and done < end }
    }

    if planned is some(:story(page)) { ends[page.chapter] = at + 1 }
  }

  fillers.map(filler => match filler.place {
    :after(chapter) => ends.get(chapter) else panic("the notes name only chapters of the book")
    :anywhere | :front | :back => 0
  })
}

// Whether these are indexes of spare fillers of one kind, from last to first.
spec fn are_spares(unused: [Size], fillers: [Filler], are_spreads: Bool) -> Bool {
  every at, index in unused {
    index < fillers.size
      and is_spare(fillers[index])
      and fillers[index].is_spread() == are_spreads
      and every earlier in 0..at { unused[earlier] > index }
  }
}

// Whether every spare filler of that kind is either among them or in a slot.
spec fn are_left(unused: [Size], fillers: [Filler], are_spreads: Bool, slots: [Slot]) -> Bool {
  every index, filler in fillers {
    if is_spare(filler) and filler.is_spread() == are_spreads {
      unused.has(index) or slots.has(Slot.filler(filler))
    }
  }
}

spec fn copies(unused: [Size], fillers: [Filler], filler: Filler) -> Int {
  unused.count(index => index < fillers.size and fillers[index] == filler)
}

// Returns the indexes of the spreads, or else of the single pages, that are only printed if they're
// needed. The first is at the end, where it's quick to remove.
fn spares(fillers: [Filler], are_spreads: Bool) -> List<Size> {
  claim are_spares(result, fillers, are_spreads) and are_left(result, fillers, are_spreads, [])
  claim every filler: Filler {
    copies(result, fillers, filler)
      <= if filler.is_spread() == are_spreads { fillers.count_of(filler) } else { 0 }
  }

  claim if not are_spreads and fillers.all(filler => is_easy_to_place(filler)) {
    result.size == fillers.count(filler => is_spare(filler))
  }

  var unused = List<Size>()
  for index, filler in reverse fillers {
    invariant are_spares(unused, fillers, are_spreads) and unused.all(later => later >= index)

    invariant every other: Filler {
      copies(unused, fillers, other)
        <= if other.is_spread() == are_spreads { fillers[index..].count_of(other) } else { 0 }
    }

    if not filler.place.is_fixed() and filler.is_spread() == are_spreads { unused.push(index) }
  }

  unused
}

fn take_first(edit unused: List<Size>, earliest: [Int], at: Int) -> Size? {
  unused.remove(try unused.find_last_where(index => earliest[index] <= at))
}
