// A book's chapters and fillers. It's read from a folder that holds a folder for each chapter and
// one for the fillers.
import io
import ./ad_places
import ./book_file { BookFile }
import ./chapter { Chapter, Unusable }
import ./filler { Filler, fillers_folder }
import ./filler_notes
import ./filling
import ./layout { SectionSize, Slot }
import ./layout_messages {
  describe_on_the_left, describe_stuck, describe_too_few, describe_unfilled,
}
import ./listing { chapter_folders, has_list, list_entries, list_items }
import ./mistakes { Mistake }
import ./notes
import ./order
import ./sides
import ./story { Page, Story }

pub data Book {
  chapters: List<Chapter>,
  fillers: List<Filler>,
  left_out: List<Text>,  // what's neither a chapter nor a filler
  hidden: List<Text>,    // what was skipped for the dot at the start of its name
}

// The book can't be made as it stands. Each message names something to mend.
pub data Refusal { messages: List<Text> }

pub fn Book.story(self, opens_ads: Bool = false) -> Story {
  // Opening the ads' places changes nothing else.
  claim story.adds_only_ad_places(result.pages, @chapters.flat_map(chapter => chapter.pages))

  var pages = List<Page>()
  for chapter in @chapters {
    pages.append(if opens_ads { ad_places.opened(chapter) } else { chapter.pages })
  }

  Story { pages }
}

pub fn Book.lay_out(self, section: SectionSize, is_scattered: Bool, opens_ads: Bool) -> List<Slot> {
  // The layout gets every chapter's pages and every filler, and has the last word. The ads' places
  // are open just when that's asked for.
  claim before layout.lay_out(whole, fillers, size, scatters) {
    (opens_ads or whole.pages == @chapters.flat_map(chapter => chapter.pages))
      and (not opens_ads or whole.pages == @chapters.flat_map(chapter => ad_places.opened(chapter)))
      and fillers == @fillers
      and size == section
      and scatters == is_scattered
  }

  claim if succeeds {
    last layout.lay_out returned slots and slots == result
  } else {
    layout.lay_out failed _
  }

  whole = @story(opens_ads)
  layout.lay_out(whole, @fillers, section, is_scattered) catch e {
    messages: List<Text> = match e {
      sides.Stuck(stuck) => [describe_stuck(whole.pages, stuck)]
      layout.TooFewFillers(short) => [describe_too_few(short.needed, @fillers)]
      layout.OnTheLeft(spreads) => spreads.names.map(describe_on_the_left)
      filling.Unfilled(blank) => [describe_unfilled(blank.number)]
    }

    fail Refusal { messages }
  }
}

pub fn read(folder: Path) -> Book {
  claim if succeeds {
    last read_chapters returned chapters and identical(chapters, result.chapters)
  }

  // Every chapter folder reaches the book, and only once.
  claim if succeeds {
    last list_items(folder) returned items
      and is_permutation(result.chapters.map(chapter => chapter.name), chapter_folders(items))
  }

  // They're in the order of the whole list if there is one, and otherwise of their names.
  claim if succeeds {
    last list_items(folder) returned items
      and if has_list(items) {
        last read_list(folder) returned contents
          and order.is_by_list(result.chapters.map(chapter => chapter.name), contents)
      } else {
        order.is_by_names(result.chapters.map(chapter => chapter.name))
      }
  }

  // The fillers are as their notes left them, and those had no mistakes.
  claim if succeeds {
    last filler_notes.assemble returned noted
      and noted.mistakes.is_empty()
      and noted.fillers == result.fillers
  }

  survey = listing.survey(folder)
  noted = filler_notes.assemble(survey.filler_files, survey.chapter_names, survey.filler_notes)
  messages = notes.describe_mistakes(fillers_folder, noted.mistakes)
  list: List<u8>? = if survey.is_listed { read_list(folder) } else { none }
  chapters = read_chapters(folder, survey.chapter_names, list) catch Refusal(refusal) {
    fail Refusal { messages: refusal.messages + messages }
  }

  if not messages.is_empty() { fail Refusal { messages } }
  Book { chapters, fillers: noted.fillers, left_out: survey.left_out, hidden: survey.hidden }
}

fn read_list(folder: Path) -> List<u8> {
  claim if succeeds { last io.read returned contents and contents == result }

  io.read("{folder}/{order.list_name}")
}

// Goes on past a chapter that has mistakes, so that one run reports them all.
fn read_chapters(folder: Path, chapter_names: [Text], list: List<u8>?) -> List<Chapter> {
  // Each chapter is there once, in its order, and just as it was assembled.
  claim if succeeds {
    is_permutation(result.map(chapter => chapter.name), chapter_names)
  }

  claim if succeeds {
    match list {
      some(contents) => order.is_by_list(result.map(chapter => chapter.name), contents)
      none => order.is_by_names(result.map(chapter => chapter.name))
    }
  }

  claim if succeeds {
    every chapter in result {
      any read_chapter returned assembled { identical(assembled, chapter) }
    }
  }

  chapter_order = match list {
    some(contents) => order.by_list(chapter_names, contents)
    none => order.by_names(chapter_names)
  }

  ordered = chapter_order.chapter_names
  var chapters = List<Chapter>(), messages = chapter_order.messages
  if ordered.is_empty() { messages.push("{folder} has no chapter folders") }
  spec is_in_doubt = not messages.is_empty()
  for done, name in ordered {
    invariant if is_in_doubt { not messages.is_empty() }
    invariant if messages.is_empty() {
      chapters.size == done and every at, chapter in chapters {
        chapter.name == ordered[at]
          and any read_chapter returned assembled { identical(assembled, chapter) }
      }
    }

    chapter = read_chapter(folder, name) catch Unusable(unusable) {
      messages.append(notes.describe_mistakes(name, unusable.mistakes))
      continue
    }

    chapters.push(chapter)
  }

  if not messages.is_empty() { fail Refusal { messages } }
  prove chapters.map(chapter => chapter.name) == ordered
  chapters
}

fn read_chapter(book_folder: Path, name: Str) -> Chapter {
  claim if succeeds {
    result.name == name
      and last chapter.assemble returned assembled
      and identical(assembled, result)
  }

  // It's assembled from the whole of its own listing, and the whole of its own notes.
  claim before chapter.assemble(_, listed, text) {
    last list_entries(book_folder, name, _) returned whole_listing
      and whole_listing == listed
      and last BookFile.path(
        BookFile { folder: name, name: notes.file_name },
        book_folder,
      ) returned path
      and last io.read(path, _) returned contents
      and contents == text.bytes
  }

  // If notes were optional, a chapter that had lost them would be printed with its ads.
  notes_path = BookFile { folder: name, name: notes.file_name }.path(book_folder)
  if io.stat(notes_path)?.kind != :file {
    fail only_mistake("there's no {notes.file_name} (a chapter needs one, even if it's empty)")
  }

  notes_text = io.read(notes_path).into_text()
    else fail only_mistake("{notes.file_name} has to be saved as UTF-8")
  entries = list_entries(book_folder, name, notes.ignored_files(notes_text))
  chapter.assemble(name, entries, notes_text)
}

fn only_mistake(message: Str) -> Unusable { Unusable { mistakes: [Mistake { message }] } }
