// What the rules say about the fillers in a book's slots. Only claims use these.
import ./filler { Filler, Place }
import ./layout { Slot }

pub spec fn filler_in(slot: Slot) -> Filler? {
  match slot {
    :story(_) => none
    :filler(found) | :second_half(found) => found
  }
}

pub spec fn has_place(slot: Slot, place: Place) -> Bool {
  filler_in(slot) is some(found) and found.place == place
}

// Whether it's only printed if it's needed.
pub spec fn is_spare(found: Filler) -> Bool { found.place is :anywhere | :after(_) }

pub spec fn holds_spare(slot: Slot) -> Bool { filler_in(slot) is some(found) and is_spare(found) }

// Whether no note can keep it off a page that needs a filler.
pub spec fn is_easy_to_place(found: Filler) -> Bool {
  found.second is none and found.place is not :after(_)
}

// Whether this slot is next to its other half, if it's half of a filler spread.
pub spec fn is_whole_at(slots: [Slot], at: Int) -> Bool {
  0 <= at < slots.size and match slots[at] {
    :story(_) => true
    :filler(found) =>
      found.second is none or (at + 1 < slots.size and slots[at + 1] == Slot.second_half(found))
    :second_half(found) =>
      found.second is not none and at > 0 and slots[at - 1] == Slot.filler(found)
  }
}

pub spec fn starts_spread(slot: Slot) -> Bool {
  slot is :filler(found) and found.second is not none
}
