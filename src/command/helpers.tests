// Puts books on the simulated machine, and says what a run should leave there. Each page file holds
// its own path, so that a copy shows where it came from.
import server/scenarios { CommandResult, main_host, write_file }
import ../drafts { Written }
import ../main { with_machine }

// Puts these files in a folder of book/, and a notes.txt only if its text is given.
pub fn put(folder: Str, listing: Str, notes_text: Str? = none) {
  for name in listing.words() { write_file("book/{folder}/{name}", "{folder}/{name}") }
  if notes_text is some(text) { write_file("book/{folder}/notes.txt", text) }
}

// Each has one page and no notes.
pub fn put_chapters(folders: [Str]) {
  for folder in folders { put(folder, "1.png", "") }
}

pub fn put_generated(
  folder: Str,
  written: Written,
  filler_files: [Text] = [],
  filler_notes: Str? = none,
) {
  for file in written.files + filler_files { write_file("{folder}/{file}", file) }
  for (file, text) in written.notes { write_file("{folder}/{file}", text) }
  if filler_notes is some(text) { write_file("{folder}/fillers/notes.txt", text) }
}

// Such as "p1.png p2.png p3.png".
pub fn numbered(prefix: Str, count: Size) -> Text {
  List.filled_by(count, at => "{prefix}{at + 1}.png").join(" ")
}

pub fn with_book(scene: fn()) {
  with_machine(() => {
    put("ch9", "1.png 2.png 3.png 4.png", "ad 1.png\nspread 2.png 3.png")
    put("ch10", "1.png 2.png new.TIF", "surprise 2.png\ncorrection 1.png new.TIF")
    put("fillers", "a.jpg b.jpg c.jpg d.jpg")
    scene()
  })
}

// What `with_book` gives in sections of 4.
pub const expected_preview = """
                         left page | right page (read first)
                  fillers/a.jpg  1 | (front cover)
             ch9/3.png [spread]  3 | 2  ch9/2.png [spread]
  ch10/new.TIF [corrects 1.png]  5 | 4  ch9/4.png
                  fillers/b.jpg  7 | 6  ch10/2.png [surprise]
                      (back cover) | 8  fillers/c.jpg

  Dropped the ad ch9/1.png
  8 pages in 2 sections of 4: 5 of story, and 3 of 4 fillers

  """

pub fn with_small_book(scene: fn()) {
  with_machine(() => {
    put("ch1", "1.png 2.png", "")
    put("fillers", "a.png")
    scene()
  })
}

// Every kind of file that a book may have. Those that are printed are in the book's order.
pub table Kind  | path: Str       | is_printed: Bool {
  early_filler  | "fillers/a.png" | true
  first_half    | "ch1/1.png"     | true
  second_half   | "ch1/2.png"     | true
  correction    | "ch1/fix.png"   | true
  plain_page    | "ch2/1.png"     | true
  last_filler   | "fillers/b.png" | true
  corrected     | "ch1/3.png"     | false
  ad            | "ch1/4.png"     | false
  ignored       | "ch1/5.png"     | false
  hidden        | "ch2/.2.png"    | false
  unused_filler | "fillers/c.png" | false
  left_out      | "cover.png"     | false
}

pub fn put_every_kind(contents: fn(Kind) -> Text) {
  put("ch1", "", "spread 1.png 2.png\ncorrection 3.png fix.png\nad 4.png\nignore 5.png")
  put("ch2", "", "")
  for kind in Kind.all { write_file("book/{kind.path}", contents(kind)) }
}

pub fn refusal(message: Str) -> CommandResult {
  CommandResult { exit_code: 1, stderr: "stager: {message}\n" }
}

pub fn in_doubt(earlier: Str, later: Str) -> Text {
  "can't tell whether {earlier} or {later} comes first (list the chapters in chapters.txt)"
}

// Returns each file whose path starts like this, with its contents.
pub fn files_under(prefix: Str) -> List<Text> {
  var files = List<Text>()
  main_host().edit_disk(disk => {
    for path, contents in disk.files {
      if path.starts_with(prefix) { files.push("{path}={contents.utf8_lossy()}") }
    }
  })

  files.sorted()
}
