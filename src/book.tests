import file_details
import system { FakeDisk }

with Fs, Disk, FileInfo, FileControl = FakeDisk.new()

fn put(folder: Str, listing: Str, notes_text: Str? = "") {
  for name in listing.words() { Fs.files["book/{folder}/{name}"] = [] }
  if notes_text is some(text) { Fs.files["book/{folder}/notes.txt"] = copy text.bytes }
}

test "reads chapters and fillers in order, and skips clutter" {
  put("ch10", "1.png Thumbs.db")
  put("ch9", "1.png 2.png ._2.png", "ad 1.png")
  put("fillers", "10.png 2.png list.txt", none)
  put(".git", "HEAD", none)
  Fs.files["book/ch11.zip"] = []

  book = read("book")
  expect book.story().pages.map(page => "{page.chapter}/{page.name}") == ["ch9/2.png", "ch10/1.png"]
  expect book.fillers == ["2.png", "10.png"]
  expect book.left_out == ["ch11.zip", "fillers/list.txt"]
}

test "reports the mistakes of every chapter at once" {
  put("ch01", "1.png", none)
  put("ch1", "1.png 2.png/inside.png", "\nad 3.png")
  put("ch2", "1.png")
  Fs.files["book/ch2/notes.txt"] = [0xff, 0xfe]
  expect read("book") fails Refusal {
    messages: [
      "can't tell whether ch01 or ch1 comes first",
      "ch01: there's no notes.txt (a chapter needs one, even if it's empty)",
      "ch1/notes.txt:2: 3.png isn't in this chapter",
      "ch1: 2.png isn't a page file (to leave it out, add an \"ignore\" note)",
      "ch2: notes.txt has to be saved as UTF-8",
    ],
  }
}

test "a book needs a chapter" {
  put("fillers", "1.png", none)
  expect read("book") fails Refusal { messages: ["book has no chapter folders"] }
}

test "a chapter or a page that can't be reached is never skipped" {
  put("ch1", "1.png")
  if each(true, false) {
    file_details.make_symlink("gone", "book/ch2")
  } else {
    file_details.make_symlink("gone", "book/ch1/2.png")
  }

  expect read("book") fails io.Error { reason: :missing, .. }
}
