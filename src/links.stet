// Everywhere else, files are told apart by their names. But a link gives a file a second name.
import file_details
import ./book { Book, Refusal }
import ./layout { Slot }

// A file's path in the book, and its path once every link has been followed.
data Followed { path: Text, target: Text }

// Refuses a book in which a link would get a file printed twice, or printed though it was dropped.
pub fn refuse_repeats(book_folder: Path, source: Book, slots: [Slot]) {
  claim if succeeds { last find_repeats returned found and found.is_empty() }

  printed = slots.map(slot => {
    (folder, name) = book.source_of(slot)
    follow(book_folder, "{folder}/{name}")
  })

  dropped = source.chapters.flat_map(chapter => {
    corrected = chapter.pages.filter(page => page.correction is not none).map(page => page.name)
    (chapter.ads + corrected).map(name => follow(book_folder, "{chapter.name}/{name}"))
  })

  messages = find_repeats(printed, dropped)
  if not messages.is_empty() { fail Refusal { messages } }
}

fn follow(book_folder: Path, path: Str) -> Followed {
  Followed { path, target: file_details.resolve_inside_text(book_folder, path, :follow) }
}

spec fn leads_to(files: [Followed], target: Str) -> Bool {
  any file in files { file.target == target }
}

spec fn has_no_repeats(printed: [Followed], dropped: [Followed]) -> Bool {
  every at, file in printed {
    not leads_to(printed[..at], file.target) and not leads_to(dropped, file.target)
  }
}

fn find_repeats(printed: [Followed], dropped: [Followed]) -> List<Text> {
  claim result.is_empty() == has_no_repeats(printed, dropped)

  var seen = Map<Text, Text>(), messages = List<Text>()
  for done, file in dropped {
    invariant every target: Text { seen.has(target) == leads_to(dropped[..done], target) }

    seen[file.target] = "{file.path}, which mustn't be printed"
  }

  for done, file in printed {
    // There's a message as soon as one of the files so far is a repeat.
    invariant messages.is_empty() == has_no_repeats(printed[..done], dropped)
    invariant every target: Text {
      seen.has(target) == (leads_to(dropped, target) or leads_to(printed[..done], target))
    }

    if seen.get(file.target) is some(other) {
      messages.push("{file.path} is the same file as {other}")
    } else {
      seen[file.target] = "{file.path} (to print a page twice, use a copy and not a link)"
    }
  }

  messages
}
