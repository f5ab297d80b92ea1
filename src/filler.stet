// The pages that aren't part of the story, each with what fillers/notes.txt asks for.

// Front and back pages are always printed, and the others only if they're needed.
pub type Place = anywhere | front | back | after(chapter: Text)

pub data Filler { name: Text, place: Place = :anywhere }

pub fn Place.is_fixed(self) -> Bool { self is :front | :back }
