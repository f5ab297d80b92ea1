// Everywhere else, files are told apart by their names. But a link gives a file a second name.
import file_details
import ./book { Book, Refusal }
import ./book_file { BookFile, printed_in }
import ./filler { Filler }
import ./layout { Slot }

// What a message calls a file, and its path once every link has been followed.
data Followed { label: Text, target: Text }

// Refuses a book in which a link would get a file printed twice, printed though it was dropped, or
// printed without regard to its note as a filler.
pub fn refuse_repeats(book_folder: Path, source: Book, slots: [Slot]) {
  claim if succeeds { last find_repeats returned repeats and repeats.is_empty() }

  printed = slots.map(slot => follow(book_folder, printed_in(slot)))
  dropped = source.chapters.flat_map(chapter => {
    corrected = chapter.pages.filter(page => page.correction is not none).map(page => page.name)
    (chapter.ads + corrected).map(name => {
      follow(book_folder, BookFile { folder: chapter.name, name }, ", which mustn't be printed")
    })
  })

  held_back = unused_with_notes(source.fillers, slots)
    .map(slot => { follow(book_folder, printed_in(slot), ", which has a note") })

  messages = find_repeats(printed, dropped + held_back)
  if not messages.is_empty() { fail Refusal { messages } }
}

fn unused_with_notes(fillers: [Filler], slots: [Slot]) -> List<Slot> {
  used = Set.of(slots.filter_map(slot => if slot is :filler(filler) { filler.name } else { none }))
  fillers
    .filter(filler => filler.has_note() and not used.has(filler.name))
    .flat_map(filler => layout.slots_of(filler))
}

fn follow(book_folder: Path, file: BookFile, remark: Str = "") -> Followed {
  path = file.path_in_book()
  target = file_details.resolve_inside_text(book_folder, path, :follow)
  Followed { label: "{path}{remark}", target }
}

spec fn leads_to(files: [Followed], target: Str) -> Bool {
  any file in files { file.target == target }
}

spec fn has_no_repeats(printed: [Followed], dropped: [Followed]) -> Bool {
  every at, file in printed {
    not leads_to(printed[..at], file.target) and not leads_to(dropped, file.target)
  }
}

fn find_repeats(printed: [Followed], dropped: [Followed]) -> List<Text> {
  claim result.is_empty() == has_no_repeats(printed, dropped)

  var seen = Map<Text, Text>(), messages = List<Text>()
  for done, file in dropped {
    invariant every target: Text { seen.has(target) == leads_to(dropped[..done], target) }

    seen[file.target] = file.label
  }

  for done, file in printed {
    // There's a message as soon as one of the files so far is a repeat.
    invariant messages.is_empty() == has_no_repeats(printed[..done], dropped)
    invariant every target: Text {
      seen.has(target) == (leads_to(dropped, target) or leads_to(printed[..done], target))
    }

    if seen.get(file.target) is some(other) {
      messages.push("{file.label} is the same file as {other}")
    } else {
      seen[file.target] = "{file.label} (to print a page twice, use a copy and not a link)"
    }
  }

  messages
}
