// Copies a book's pages into a numbered folder for the printer.
import file_trees
import io
import system
import ./book { Refusal }
import ./layout { Slot }
import ./names

// The numbers all have the same width, so that the files are in order in any listing.
fn file_name(number: Int, total: Int, source: Str) -> Text {
  "{number.zero_pad(max("{total}".size, 3))}.{names.extension(source)}"
}

// Refuses a book in which any file that would be printed has no bytes, as after a failed download.
pub fn refuse_empty_pages(book_folder: Path, slots: [Slot]) {
  claim if succeeds {
    every slot in slots {
      any size_of(folder, sized) returned size {
        folder == book_folder and sized == slot and size != 0
      }
    }
  }

  var messages = List<Text>()
  for slot in slots {
    if size_of(book_folder, slot) == 0 { messages.push(describe_empty(slot)) }
  }

  if not messages.is_empty() { fail Refusal { messages } }
}

fn size_of(book_folder: Path, slot: Slot) -> Int {
  (folder, name) = book.source_of(slot)
  path = book.path_of(book_folder, folder, name)
  io.stat(path)?.size else fail io.error(path, :missing)
}

fn describe_empty(slot: Slot) -> Text {
  (folder, name) = book.source_of(slot)
  "{folder}/{name} is an empty file"
}

// The folder appears whole or not at all. It never replaces one that has anything in it.
pub fn save(book_folder: Path, slots: [Slot], out: Path) {
  // All that it writes is one new folder, which replaces nothing.
  claim never uses files except [
    files.read,
    file_trees.save_tree_with,
    file_trees.TreeWriter.add_file,
  ]
  claim before file_trees.save_tree_with(to, chosen, _) { to == out and not chosen.replace_target }

  // The slots are copied in order, each under its own number, and none is passed over.
  claim before copy_page(_, from, slot, number, total) {
    from == book_folder
      and total == slots.size
      and number == copy_page.calls.size + 1
      and slots.get(number - 1) == slot
  }

  claim if succeeds {
    copy_page.calls.size == slots.size and copy_page never failed
  }

  options = system.TreeOptions {
    max_total_bytes: Size.largest(),
    max_entries: Size.largest(),
    mode: 0o666,
    allow_empty_target: true,
  }

  file_trees.save_tree_with(out, options, tree => {
    for at, slot in slots { copy_page(edit tree, book_folder, slot, at + 1, slots.size) }
  })
}

fn copy_page(
  edit tree: file_trees.TreeWriter,
  book_folder: Path,
  slot: Slot,
  number: Int,
  total: Int,
) {
  // It opens the file that this slot prints, and names the copy for this number.
  claim before io.open(opened) {
    last book.path_of(book_folder, from, file) returned path
      and path == opened
      and (from, file) == book.source_of(slot)
  }

  claim before file_trees.TreeWriter.add_file(_, added, _) {
    last file_name(number, total, _) returned numbered and numbered == added
  }

  // A page that's saved again while it's being read isn't passed off as whole.
  claim if succeeds { io.File.fail_if_changed returned _ }

  (folder, name) = book.source_of(slot)
  source = io.open(book.path_of(book_folder, folder, name))
  var has_bytes = false
  tree.add_file(file_name(number, total, name), add => {
    source.fail_if_changed(() => source.read_with(chunk => {
      add(chunk)
      if not chunk.is_empty() { has_bytes = true }
    }))
  })

  // It may have been emptied since the preview.
  if not has_bytes { fail Refusal { messages: [describe_empty(slot)] } }
}
