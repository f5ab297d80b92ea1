// Works out a chapter's story pages from the names in its folder and from its notes.
import ./chapter_rules {
  are_same_notes, comes_before, is_marked, is_named, is_page_file, is_set_aside,
}
import ./mistakes { Mistake }
import ./names
import ./notes { Note }
import ./ranks
import ./story { Page }

pub data Entry { name: Text, is_page: Bool }

pub data Chapter {
  name: Text,
  pages: List<Page>,
  ads: List<Text>,
  notes: ProofOnly<List<Note>>,  // with their names as the folder spells them
}

// The chapter can't be assembled as it stands. These are all of its mistakes.
pub data Unusable { mistakes: List<Mistake> } where not mistakes.is_empty()

pub fn assemble(name: Str, entries: [Entry], notes_text: Str) -> Chapter {
  // No line is passed over. Each could be read, and names files that are in the folder.
  claim if succeeds {
    notes.parse(notes_text).mistakes.is_empty()
      and are_same_notes(notes.parse(notes_text).notes, result.notes, entries)
  }

  // The story is all of the page files but the ads, the corrections and what's ignored.
  claim if succeeds {
    every file: Text {
      result.pages.any(page => page.name == file)
        == (is_page_file(entries, file) and not is_set_aside(result.notes, file))
    }
  }

  // Each is there once, and in the order of their names.
  claim if succeeds { result.pages.all_distinct(page => page.name) }
  claim if succeeds {
    every at in 1..result.pages.size {
      comes_before(result.pages[at - 1].name, result.pages[at].name)
    }
  }

  claim if succeeds {
    result.name == name and every page in result.pages { page.chapter == name }
  }

  // The ads are just the files that the notes call ads.
  claim if succeeds {
    every file: Text { result.ads.has(file) == is_named(result.notes, :ad, 0, file) }
  }

  // Each correction, spread, surprise and filler note reaches its page, and marks no other.
  claim if succeeds { is_marked(result.pages, result.notes) }

  // However the notes overlap, no ad, corrected page or ignored file is printed, and nothing twice.
  claim if succeeds {
    every page in result.pages {
      not is_named(result.notes, :ad, 0, page.printed_file())
        and not is_named(result.notes, :correction, 0, page.printed_file())
        and not is_named(result.notes, :ignore, 0, page.printed_file())
    }
  }

  claim if succeeds { result.pages.all_distinct(page => page.printed_file()) }

  // Nor is a page file lost: it's printed, unless it's one of those.
  claim if succeeds {
    every entry in entries {
      not entry.is_page
        or result.pages.any(page => page.printed_file() == entry.name)
        or is_named(result.notes, :ad, 0, entry.name)
        or is_named(result.notes, :correction, 0, entry.name)
        or is_named(result.notes, :ignore, 0, entry.name)
    }
  }

  parsed = notes.parse(notes_text)
  var mistakes = parsed.mistakes
  resolved = resolve_files(parsed.notes, entries, edit mistakes)
  story_files = find_story_files(entries, set_aside(resolved, edit mistakes), edit mistakes)

  var pages = story_files.map(file => Page { chapter: name, name: file })
  if edit pages.first() is some(first) { first.gap = :chapter_break }
  mark_pages(edit pages, resolved, edit mistakes)

  if not mistakes.is_empty() { fail Unusable { mistakes } }

  ads = resolved.filter(note => note.keyword is :ad).map(note => note.files[0])
  Chapter { name, pages, ads: ranks.in_order(ads, ranks.page_rank), notes: proof_only(resolved) }
}

// Returns the notes whose files are all in the folder, with their names as the folder spells them.
fn resolve_files(written: [Note], entries: [Entry], edit mistakes: List<Mistake>) -> List<Note> {
  claim if mistakes.is_empty() { entries.all_distinct(entry => entry.name) }
  claim if mistakes.is_empty() { are_same_notes(written, result, entries) }
  claim mistakes.size >= old mistakes.size

  var by_name = Map<Text, Entry>()
  for at, entry in entries {
    invariant every earlier in entries[..at] { by_name.has(names.normalized(earlier.name)) }
    invariant if mistakes.is_empty() { entries[..at].all_distinct(earlier => earlier.name) }

    invariant every key, kept in by_name {
      entries.has(kept) and names.normalized(kept.name) == key
    }

    key = names.normalized(entry.name)
    if by_name.has(key) {
      mistakes.push(Mistake { message: "two files are named {key}" })
    }

    by_name[key] = entry
  }

  var resolved = List<Note>()
  for done, note in written {
    invariant if mistakes.is_empty() { are_same_notes(written[..done], resolved, entries) }

    var files = List<Text>()
    for at, file in note.files {
      invariant if mistakes.is_empty() {
        chapter_rules.are_same_files(note.keyword, note.files[..at], files, entries)
      }

      entry = by_name.get(file) else {
        mistakes.push(Mistake { line: note.line, message: "{file} isn't in this chapter" })
        continue
      }

      if note.keyword is :ignore or entry.is_page {
        files.push(entry.name)
      } else {
        mistakes.push(Mistake { line: note.line, message: "{file} isn't a page file" })
      }
    }

    if files.size == note.files.size { resolved.push(Note { ..note, files }) }
  }

  resolved
}

// Returns the files that have no place of their own in the story.
fn set_aside(resolved: [Note], edit mistakes: List<Mistake>) -> Set<Text> {
  claim mistakes.size >= old mistakes.size
  claim every file: Text { result.has(file) == is_set_aside(resolved, file) }
  claim if mistakes.is_empty() { has_own_corrections(resolved) }

  var files = Set<Text>()
  for at, note in resolved {
    invariant every other: Text { files.has(other) == is_set_aside(resolved[..at], other) }

    file = match note.keyword {
      :ad | :ignore => note.files[0]
      :correction => note.files[1]
      :spread | :surprise | :filler_before | :no_filler_before => continue
    }

    if files.has(file) {
      message = "{file} is already an ad, a correction or ignored"
      mistakes.push(Mistake { line: note.line, message })
    }

    files.add(file)
  }

  files
}

// Whether no file that corrects a page is also an ad, ignored or the correction of another.
spec fn has_own_corrections(resolved: [Note]) -> Bool {
  every a, one in resolved {
    every b, other in resolved {
      if a != b and one.keyword is :correction {
        match other.keyword {
          :ad | :ignore => other.files[0] != one.files[1]
          :correction => other.files[1] != one.files[1]
          else => true
        }
      }
    }
  }
}

// An unknown file is a mistake: skipping it could lose a page, and keeping it could add one.
fn find_story_files(
  entries: [Entry],
  aside: Set<Text>,
  edit mistakes: List<Mistake>,
) -> List<Text> {
  claim every file: Text {
    result.has(file) == (is_page_file(entries, file) and not aside.has(file))
  }

  claim mistakes.size >= old mistakes.size
  claim if mistakes.is_empty() {
    every at in 1..result.size { comes_before(result[at - 1], result[at]) }
  }

  claim if entries.all_distinct(entry => entry.name) { result.all_distinct(file => file) }

  var files = List<Text>()
  for at, entry in entries {
    invariant every file: Text {
      files.has(file) == (is_page_file(entries[..at], file) and not aside.has(file))
    }

    invariant if entries.all_distinct(each => each.name) { files.all_distinct(file => file) }

    if aside.has(entry.name) { continue }
    if entry.is_page {
      files.push(entry.name)
    } else if entry.name != notes.file_name {
      message = "{entry.name} isn't a page file (to leave it out, add an \"ignore\" note)"
      mistakes.push(Mistake { message })
    }
  }

  sorted = ranks.in_order(files, ranks.page_rank)
  for (a, b) in ranks.ties(sorted, ranks.page_rank) {
    mistakes.push(Mistake { message: "can't tell whether {a} or {b} comes first" })
  }

  if sorted.is_empty() {
    mistakes.push(Mistake { message: "there are no story pages" })
  }

  sorted
}

fn mark_pages(edit pages: List<Page>, resolved: [Note], edit mistakes: List<Mistake>) {
  proved require is_marked(pages, [])
  proved require if mistakes.is_empty() { pages.all_distinct(page => page.name) }
  claim if mistakes.is_empty() { is_marked(pages, resolved) }
  claim are_same_pages(pages, old pages)
  claim mistakes.size >= old mistakes.size

  var positions = Map<Text, Size>()
  for at, page in pages {
    invariant are_positions(positions, pages)

    positions[page.name] = at
  }

  ordered = resolved.sorted_by(note => marking_order(note.keyword))
  for done, note in ordered {
    invariant if mistakes.is_empty() { is_marked(pages, ordered[..done]) }

    mark(edit pages, positions, note) catch mistake { mistakes.push(mistake) }
  }

  proof order_is_ignored(pages, ordered, resolved)
}

spec fn are_same_pages(now: [Page], before: [Page]) -> Bool {
  now.size == before.size and every at, page in now {
    page.name == before[at].name and page.chapter == before[at].chapter
  }
}

spec fn are_positions(positions: Map<Text, Size>, pages: [Page]) -> Bool {
  every file, at in positions { at < pages.size and pages[at].name == file }
}

proof fn order_is_ignored(pages: [Page], one: [Note], other: [Note]) {
  require is_permutation(one, other)
  claim if is_marked(pages, one) { is_marked(pages, other) }
}

// Notes are applied in this order, so that it doesn't matter which was written first.
table marking_order(keyword: notes.Keyword) -> Int {
  :spread        => 0
  :filler_before => 1
  else           => 2
}

fn mark(edit pages: List<Page>, positions: Map<Text, Size>, note: Note) {
  proved require are_positions(positions, pages)
  claim are_same_pages(pages, old pages)

  // If the pages were right for the notes so far, they're right with this one too.
  claim every done: List<Note> {
    if succeeds
        and is_marked(old pages, done)
        and pages.all_distinct(page => page.name)
        and done.all(earlier => marking_order(earlier.keyword) <= marking_order(note.keyword)) {
      is_marked(pages, done + [note])
    }
  }

  line = note.line
  file = note.files[0]
  match note.keyword {
    :ad | :ignore => {}  // Their files have been set aside, so there's no page to mark.
    :correction => {
      at = position_of(file, positions, note)
      if pages[at].correction is some(earlier) {
        fail Mistake { line, message: "{file} is already corrected by {earlier}" }
      }

      pages[at].correction = note.files[1]
    }
    :spread => {
      at = position_of(file, positions, note)
      if position_of(note.files[1], positions, note) != at + 1 {
        fail Mistake { line, message: "{note.files[1]} isn't the story page just after {file}" }
      }

      if pages[at..=at + 1].first_where(page => page.half is not none) is some(taken) {
        fail Mistake { line, message: "{taken.name} is already half of a spread" }
      }

      pages[at].half = :first
      pages[at + 1].half = :second
    }
    :surprise => {
      // A spread is one picture, which is all revealed by the same page turn.
      at = position_of(file, positions, note)
      pages[if pages[at].half == :second { at - 1 } else { at }].is_surprise = true
    }
    :filler_before => {
      at = position_of(file, positions, note)
      if pages[at].half == :second {
        fail Mistake { line, message: "a filler before {file} would split its spread" }
      }

      if pages[at].gap is :closed { pages[at].gap = :mid_chapter }
    }
    :no_filler_before => pages[position_of(file, positions, note)].gap = :forbidden
  }
}

fn position_of(file: Str, positions: Map<Text, Size>, note: Note) -> Size {
  positions.get(file) else fail Mistake {
    line: note.line,
    message: "{file} isn't a story page, since it's an ad, a correction or ignored",
  }
}
