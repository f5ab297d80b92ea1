// Copies a book's pages into a numbered folder for the printer.
import error
import file_details
import file_trees
import io
import system
import unix { Metadata }
import ./book { Refusal }
import ./book_file { BookFile, printed_in }
import ./file_identity
import ./layout { Slot }
import ./names

// The numbers all have the same width, so that the files are in order in any listing.
fn file_name(number: Int, total: Int, source: Str) -> Text {
  "{number.zero_pad(max("{total}".size, 3))}.{names.extension(source)}"
}

// Something already has the folder's name, or took it during the copy.
pub data AlreadyExists {}

// The folder would change a chapter, or be taken for one by the next run.
pub data InsideBook {}

// A file that was to be printed has been saved again since the preview, or another has its name.
pub data Changed { file: Text }

// Returns the details of the file that each slot prints, as they are now.
pub fn look_up_pages(book_folder: Path, slots: [Slot]) -> List<Metadata> {
  claim if succeeds {
    result.size == slots.size and every at, slot in slots {
      any look_up(folder, sought) returned file {
        folder == book_folder and sought == slot and file == result[at]
      }
    }
  }

  var files = List<Metadata>()
  for slot in slots { files.push(look_up(book_folder, slot)) }
  files
}

// Refuses a book in which any of the slots' files has no bytes, as after a failed download.
pub fn refuse_empty_pages(slots: [Slot], files: [Metadata]) {
  require files.size == slots.size
  claim succeeds == every file in files { file.size != 0 }

  var messages = List<Text>()
  for at, file in files {
    if file.size == 0 { messages.push(describe_empty(printed_in(slots[at]))) }
  }

  if not messages.is_empty() { fail Refusal { messages } }
}

fn look_up(book_folder: Path, slot: Slot) -> Metadata {
  path = printed_in(slot).path(book_folder)
  file_details.metadata(path, follow: true) else fail io.error(path, :missing)
}

fn describe_empty(page: BookFile) -> Text { "{page.path_in_book()} is an empty file" }

// The folder appears whole or not at all. It never replaces one, even an empty one.
pub fn save(book_folder: Path, slots: [Slot], previewed: [Metadata], out: Path) {
  require previewed.size == slots.size

  // All that it writes is one new folder, which replaces nothing.
  claim never uses files except [
    files.read,
    file_trees.save_tree_with,
    file_trees.TreeWriter.add_file,
  ]
  claim before file_trees.save_tree_with(to, chosen, _) {
    to == out and not chosen.replace_target and not chosen.allow_empty_target
  }

  // It never writes inside the book.
  claim before file_trees.save_tree_with(_, _, _) { io.is_within(out, book_folder) returned false }

  // The slots are copied in order, each under its own number, and none is passed over.
  claim before copy_page(_, from, slot, file, number, total) {
    from == book_folder
      and total == slots.size
      and number == copy_page.calls.size + 1
      and slots.get(number - 1) == slot
      and previewed.get(number - 1) == file
  }

  claim if succeeds {
    copy_page.calls.size == slots.size and copy_page never failed
  }

  if io.exists(out) {
    clear_up_after_killed_run(book_folder, out) catch _ {}  // It's refused either way.
    fail AlreadyExists {}
  }

  if io.is_within(out, book_folder) { fail InsideBook {} }
  file_trees.save_tree_with(out, tree_options, tree => {
    for at, slot in slots {
      copy_page(edit tree, book_folder, slot, previewed[at], at + 1, slots.size)
    }
  }) catch error.Error { code: "exists", .. } {
    fail AlreadyExists {}
  }
}

const tree_options = system.TreeOptions {
  max_total_bytes: Size.largest(),
  max_entries: Size.largest(),
  mode: 0o666,
}

// A run that's killed leaves a hidden folder beside `out`, and each save starts by removing it. So
// this starts one, and abandons it.
fn clear_up_after_killed_run(book_folder: Path, out: Path) {
  if io.is_within(out, book_folder) { return }
  file_trees.save_tree_with(out, tree_options, _ => fail AlreadyExists {})
}

fn copy_page(
  edit tree: file_trees.TreeWriter,
  book_folder: Path,
  slot: Slot,
  previewed: Metadata,
  number: Int,
  total: Int,
) {
  // It opens the file that this slot prints, and names the copy for this number.
  claim before io.open(opened) {
    last BookFile.path(file, book_folder) returned path
      and path == opened
      and file == printed_in(slot)
  }

  claim before file_trees.TreeWriter.add_file(_, added, _) {
    last file_name(number, total, _) returned numbered and numbered == added
  }

  // The file that it has opened is the one that was previewed.
  claim before file_trees.TreeWriter.add_file(_, _, _) {
    last file_details.metadata_of returned file and file_identity.is_same(previewed, file)
  }

  // Once it's been copied, that file still has its name, and hasn't been saved again.
  claim after file_trees.TreeWriter.add_file returned _ { look_up(book_folder, slot) called }
  claim if succeeds {
    file_trees.TreeWriter.add_file returned _
      and last look_up(book_folder, slot) returned file
      and file_identity.is_same(previewed, file)
  }

  page = printed_in(slot)
  source = io.open(page.path(book_folder))
  refuse_emptied_or_changed(page, previewed, file_details.metadata_of(source))
  reading = add_copy(edit tree, file_name(number, total, page.name), source)

  // A change is reported first, since a read also fails if the file has become shorter.
  refuse_emptied_or_changed(page, previewed, look_up(book_folder, slot))
  match reading {
    :whole => {}
    :empty => fail Refusal { messages: [describe_empty(page)] }
    :failed(problem) => fail problem
  }
}

// How the reading of a page ended. Its file may have been empty just while it was read.
type Reading = whole | empty | failed(io.Error)

// Only fails if the copy can't be written.
fn add_copy(edit tree: file_trees.TreeWriter, name: Str, source: io.File) -> Reading {
  var reading = Reading.empty
  tree.add_file(name, add => {
    source.read_with(chunk => {
      add(chunk)
      if not chunk.is_empty() { reading = :whole }
    })
  }) catch io.Error(problem) {
    return :failed(problem)
  }

  reading
}

fn refuse_emptied_or_changed(page: BookFile, previewed: Metadata, now: Metadata) {
  if now.kind is :file and now.size == 0 { fail Refusal { messages: [describe_empty(page)] } }
  if not file_identity.is_same(previewed, now) { fail Changed { file: page.path_in_book() } }
}
