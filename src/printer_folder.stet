// Copies a book's pages into a numbered folder for the printer.
import file_trees
import io
import system
import ./book
import ./layout { Slot }
import ./names

// The numbers all have the same width, so that the files are in order in any listing.
fn file_name(number: Int, total: Int, source: Str) -> Text {
  "{number.zero_pad(max("{total}".size, 3))}.{names.extension(source)}"
}

// The folder appears whole or not at all. It never replaces one that has anything in it.
pub fn save(book_folder: Path, slots: [Slot], out: Path) {
  options = system.TreeOptions {
    max_total_bytes: Size.largest(),
    max_entries: Size.largest(),
    mode: 0o666,
    allow_empty_target: true,
  }

  file_trees.save_tree_with(out, options, tree => {
    for at, slot in slots {
      (folder, name) = book.source_of(slot)
      source = io.open("{book_folder}/{folder}/{name}")
      tree.add_file(file_name(at + 1, slots.size, name), add => {
        source.fail_if_changed(() => source.read_with(chunk => add(chunk)))
      })
    }
  })
}
