// Finds a file in one of a book's folders, such as the one that a slot prints.
import ./filler { fillers_folder }
import ./layout { Slot }

// The folder is a chapter's or the fillers'.
pub data BookFile { folder: Str, name: Str }

pub fn printed_in(slot: Slot) -> BookFile {
  claim match slot {
    :story(page) =>
      result.folder == page.chapter and result.name == (page.correction else page.name)
    :filler(filler) => result.folder == fillers_folder and result.name == filler.name
    :second_half(spread) => result.folder == fillers_folder and result.name == spread.second
  }

  match slot {
    :story(page) => BookFile { folder: page.chapter, name: page.printed_file() }
    :filler(filler) => BookFile { folder: fillers_folder, name: filler.name }
    :second_half(spread) => BookFile {
      folder: fillers_folder,
      name: spread.second else panic("only a spread has one"),
    }
  }
}

// Such as "ch1/p1.png", which is also what the preview and the messages call it.
pub fn BookFile.path_in_book(self) -> Text { "{@folder}/{@name}" }

// Joining the names one at a time would deny a link to anywhere else in the book.
pub fn BookFile.path(self, book_folder: Path) -> Path {
  book_folder.inside(@path_in_book()) else panic("both names came from listings")
}
