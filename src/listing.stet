// Lists a book's folders, and sorts out what's in them.
import io
import system
import ./book_file { BookFile }
import ./chapter { Entry }
import ./filler { fillers_folder }
import ./names
import ./notes
import ./order
import ./ranks

// What a book's folder holds, short of what's in its chapters.
pub data Survey {
  chapter_names: List<Text>,
  is_listed: Bool,  // whether there's a list of the chapters
  filler_files: List<Text>,
  filler_notes: List<u8>,
  left_out: List<Text>,
  hidden: List<Text>,
}

// Something in the book's own folder.
pub data Item { name: Text, kind: system.FileKind }

pub spec fn chapter_folders(items: [Item]) -> [Text] {
  items.filter(item => item.kind == :folder and item.name != fillers_folder).map(item => item.name)
}

pub spec fn has_list(items: [Item]) -> Bool {
  any item in items { item.kind == :file and item.name == order.list_name }
}

pub fn survey(book_folder: Path) -> Survey {
  claim if succeeds {
    last list_items(book_folder) returned items
      and result.chapter_names == chapter_folders(items)
      and result.is_listed == has_list(items)
  }

  items = list_items(book_folder)

  // fillers/ is read at its name's turn among the other folders. That keeps what's left out in the
  // order of the names, and a failure is about the first folder that can't be read.
  turn = items.find_where(item => item.role() is :fillers) else items.size
  (earlier, later) = (items[..turn], items[turn..])
  hidden_earlier = list_hidden(book_folder) + list_hidden_inside(book_folder, earlier)
  fillers = if turn < items.size { read_fillers(book_folder) } else { FillersFolder {} }
  hidden_later = list_hidden_inside(book_folder, later)

  Survey {
    chapter_names: names_with(:chapter, items),
    is_listed: items.any(item => item.role() is :list),
    filler_files: ranks.in_order(fillers.page_files, ranks.page_rank),
    filler_notes: fillers.notes,
    left_out: names_with(:left_out, earlier) + fillers.left_out + names_with(:left_out, later),
    hidden: hidden_earlier + hidden_later,
  }
}

pub fn list_items(folder: Path) -> List<Item> {
  // Only clutter is passed over.
  claim if succeeds {
    last io.list_names(folder) returned listed
      and result.map(item => item.name) == listed.filter(name => not names.is_clutter(name))
  }

  io.list_names(folder)
    .filter(name => not names.is_clutter(name))
    .map(name => Item { name, kind: kind_of("{folder}/{name}") })
}

type Role = chapter | fillers | list | left_out

fn Item.role(self) -> Role {
  match @kind {
    :folder => if @name == fillers_folder { :fillers } else { :chapter }
    :file if @name == order.list_name => :list
    else => :left_out
  }
}

fn names_with(role: Role, items: [Item]) -> List<Text> {
  items.filter(item => item.role() == role).map(item => item.name)
}

data FillersFolder { page_files: List<Text> = [], notes: List<u8> = [], left_out: List<Text> = [] }

fn read_fillers(book_folder: Path) -> FillersFolder {
  var fillers = FillersFolder {}
  for entry in list_entries(book_folder, fillers_folder, ignored: Set()) {
    file = BookFile { folder: fillers_folder, name: entry.name }
    if entry.is_page {
      fillers.page_files.push(entry.name)
    } else if entry.name == notes.file_name and kind_of(file.path(book_folder)) is :file {
      fillers.notes = io.read(file.path(book_folder))
    } else {
      fillers.left_out.push(file.path_in_book())
    }
  }

  fillers
}

// What's ignored isn't looked up, since it may be a broken link. It's listed even if it's clutter,
// so that its note finds it.
pub fn list_entries(book_folder: Path, folder: Str, ignored: Set<Text>) -> List<Entry> {
  var entries = List<Entry>()
  for name in io.list_names("{book_folder}/{folder}") {
    if ignored.has(names.normalized(name)) {
      entries.push(Entry { name, is_page: names.is_page(name) })
    } else if not names.is_clutter(name) {
      is_page =
        names.is_page(name) and kind_of(BookFile { folder, name }.path(book_folder)) is :file
      entries.push(Entry { name, is_page })
    }
  }

  entries
}

fn list_hidden(folder: Path) -> List<Text> {
  io.list_names(folder).filter(name => names.is_hidden_work(name))
}

// Returns what's hidden in those of the items that are folders.
fn list_hidden_inside(book_folder: Path, items: [Item]) -> List<Text> {
  items.filter(item => item.kind is :folder).flat_map(folder => {
    list_hidden("{book_folder}/{folder.name}").map(name => "{folder.name}/{name}")
  })
}

// A broken link is a failure, since it may stand for a page or a whole chapter.
fn kind_of(path: Path) -> system.FileKind { io.stat(path)?.kind else fail io.error(path, :missing) }
