// What the rules say about the fillers in a book's slots. Only claims use these.
import ./filler { Filler, Place }
import ./layout { Slot }

pub spec fn filler_in(slot: Slot) -> Filler? {
  match slot {
    :story(_) => none
    :filler(filler) | :second_half(filler) => filler
  }
}

pub spec fn has_place(slot: Slot, place: Place) -> Bool {
  filler_in(slot) is some(filler) and filler.place == place
}

// Whether it's only printed if it's needed.
pub spec fn is_spare(filler: Filler) -> Bool { filler.place is :anywhere | :after(_) }

pub spec fn holds_spare(slot: Slot) -> Bool { filler_in(slot) is some(filler) and is_spare(filler) }

// Whether no note can keep it off a page that needs a filler.
pub spec fn is_easy_to_place(filler: Filler) -> Bool {
  filler.second is none and filler.place is not :after(_)
}

// Whether this slot is next to its other half, if it's half of a filler spread.
pub spec fn is_whole_at(slots: [Slot], at: Int) -> Bool {
  0 <= at < slots.size and match slots[at] {
    :story(_) => true
    :filler(filler) =>
      filler.second is none or (at + 1 < slots.size and slots[at + 1] == Slot.second_half(filler))
    :second_half(filler) =>
      filler.second is not none and at > 0 and slots[at - 1] == Slot.filler(filler)
  }
}

pub spec fn starts_spread(slot: Slot) -> Bool {
  slot is :filler(filler) and filler.second is not none
}
