// Works out a chapter's story pages from the names in its folder and from its notes.
import ./names
import ./notes { Mistake, Note }
import ./story { Page }

pub data Entry { name: Text, is_page: Bool }

pub data Chapter { name: Text, pages: List<Page>, ads: List<Text> }

// Fails with all of the mistakes that were found.
pub data Mistakes { found: List<Mistake> }

pub fn assemble(name: Str, entries: [Entry], notes_text: Str) -> Chapter {
  var mistakes = List<Mistake>()
  written = notes.parse(notes_text, edit mistakes)
  resolved = resolve_files(written, entries, edit mistakes)
  story_files = find_story_files(entries, set_aside(resolved, edit mistakes), edit mistakes)

  var pages = story_files.map(file => Page { chapter: name, name: file })
  if edit pages.first() is some(first) { first.gap = :chapter_break }
  mark_pages(edit pages, resolved, edit mistakes)

  if not mistakes.is_empty() {
    fail Mistakes { found: mistakes.sorted_by(mistake => mistake.line else Int.max_value()) }
  }

  ads = resolved.filter(note => note.keyword is :ad).map(note => note.files[0])
  Chapter { name, pages, ads: names.in_order(ads, names.page_rank) }
}

// Returns the notes whose files are all in the folder, with their names as the folder spells them.
fn resolve_files(written: [Note], entries: [Entry], edit mistakes: List<Mistake>) -> List<Note> {
  var by_name = Map<Text, Entry>()
  for entry in entries {
    key = names.normalized(entry.name)
    if by_name.has(key) {
      mistakes.push(Mistake { message: "two files are named {key}" })
    }

    by_name[key] = entry
  }

  var resolved = List<Note>()
  for note in written {
    var files = List<Text>()
    for file in note.files {
      entry = by_name.get(file) else {
        mistakes.push(Mistake { line: note.line, message: "{file} isn't in this chapter" })
        continue
      }

      if note.keyword is :ignore or entry.is_page {
        files.push(entry.name)
      } else {
        mistakes.push(Mistake { line: note.line, message: "{file} isn't a page file" })
      }
    }

    if files.size == note.files.size { resolved.push(Note { ..note, files }) }
  }

  resolved
}

// Returns the files that have no place of their own in the story.
fn set_aside(resolved: [Note], edit mistakes: List<Mistake>) -> Set<Text> {
  var files = Set<Text>()
  for note in resolved {
    file = match note.keyword {
      :ad | :ignore => note.files[0]
      :correction => note.files[1]
      :spread | :surprise | :filler_before | :no_filler_before => continue
    }

    if files.has(file) {
      message = "{file} is already an ad, a correction or ignored"
      mistakes.push(Mistake { line: note.line, message })
    }

    files.add(file)
  }

  files
}

// An unknown file is a mistake: skipping it could lose a page, and keeping it could add one.
fn find_story_files(
  entries: [Entry],
  aside: Set<Text>,
  edit mistakes: List<Mistake>,
) -> List<Text> {
  var files = List<Text>()
  for entry in entries {
    if aside.has(entry.name) or entry.name == notes.file_name { continue }
    if entry.is_page {
      files.push(entry.name)
    } else {
      message = "{entry.name} isn't a page file (to leave it out, add an \"ignore\" note)"
      mistakes.push(Mistake { message })
    }
  }

  sorted = names.in_order(files, names.page_rank)
  for (a, b) in names.ties(sorted, names.page_rank) {
    mistakes.push(Mistake { message: "can't tell whether {a} or {b} comes first" })
  }

  if sorted.is_empty() {
    mistakes.push(Mistake { message: "there are no story pages" })
  }

  sorted
}

fn mark_pages(edit pages: List<Page>, resolved: [Note], edit mistakes: List<Mistake>) {
  var positions = Map<Text, Size>()
  for at, page in pages { positions[page.name] = at }

  for note in resolved.sorted_by(note => marking_order(note.keyword)) {
    mark(edit pages, positions, note) catch mistake { mistakes.push(mistake) }
  }
}

// Notes are applied in this order, so that it doesn't matter which was written first.
table marking_order(keyword: notes.Keyword) -> Int {
  :spread        => 0
  :filler_before => 1
  else           => 2
}

fn mark(edit pages: List<Page>, positions: Map<Text, Size>, note: Note) {
  if note.keyword is :ad | :ignore { return }
  line = note.line
  file = note.files[0]
  at = position_of(file, positions, note)
  match note.keyword {
    :ad | :ignore => {}
    :correction => {
      if pages[at].correction is some(earlier) {
        fail Mistake { line, message: "{file} is already corrected by {earlier}" }
      }

      pages[at].correction = note.files[1]
    }
    :spread => {
      if position_of(note.files[1], positions, note) != at + 1 {
        fail Mistake { line, message: "{note.files[1]} isn't the story page just after {file}" }
      }

      if pages[at..=at + 1].first_where(page => page.half is not none) is some(taken) {
        fail Mistake { line, message: "{taken.name} is already half of a spread" }
      }

      pages[at].half = :first
      pages[at + 1].half = :second
    }
    // A spread is one picture, which is all revealed by the same page turn.
    :surprise => pages[if pages[at].half == :second { at - 1 } else { at }].is_surprise = true
    :filler_before => {
      if pages[at].half == :second {
        fail Mistake { line, message: "a filler before {file} would split its spread" }
      }

      if pages[at].gap is :closed { pages[at].gap = :mid_chapter }
    }
    :no_filler_before => pages[at].gap = :closed
  }
}

fn position_of(file: Str, positions: Map<Text, Size>, note: Note) -> Size {
  positions.get(file) else fail Mistake {
    line: note.line,
    message: "{file} isn't a story page, since it's an ad, a correction or ignored",
  }
}
