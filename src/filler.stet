// The pages that aren't part of the story, each with what fillers/notes.txt asks for.

pub const fillers_folder = "fillers"

// Front and back pages are always printed, and the others only if they're needed.
pub type Place = anywhere | front | back | after(chapter: Text)

// One page, or a spread if it has a second half.
pub data Filler { name: Text, place: Place = :anywhere, second: Text? = none }

pub fn Filler.is_spread(self) -> Bool { @second is not none }

pub fn Filler.has_note(self) -> Bool { @place != :anywhere or @is_spread() }

pub fn page_count(fillers: [Filler]) -> Int {
  fillers.size + fillers.count(filler => filler.is_spread())
}

pub fn Place.is_fixed(self) -> Bool { self is :front | :back }
