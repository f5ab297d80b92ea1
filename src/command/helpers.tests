// Puts books on the simulated machine. Each page file holds its own path, so that a copy shows
// where it came from.
import server/scenarios { write_file }
import ../drafts { Written }

// Puts these files in a folder of book/, and a notes.txt only if its text is given.
pub fn put(folder: Str, listing: Str, notes_text: Str? = none) {
  for name in listing.words() { write_file("book/{folder}/{name}", "{folder}/{name}") }
  if notes_text is some(text) { write_file("book/{folder}/notes.txt", text) }
}

// Each has one page and no notes.
pub fn put_chapters(folders: [Str]) {
  for folder in folders { put(folder, "1.png", "") }
}

pub fn put_generated(
  folder: Str,
  written: Written,
  filler_files: [Text] = [],
  filler_notes: Str? = none,
) {
  for file in written.files + filler_files { write_file("{folder}/{file}", file) }
  for (file, text) in written.notes { write_file("{folder}/{file}", text) }
  if filler_notes is some(text) { write_file("{folder}/fillers/notes.txt", text) }
}
