// Generated fillers with notes, and the book that the rules make of them. Like drafts.tests, it
// uses none of the program's code or types.
import ./drafts { Wanted }

// The number picks one of the book's chapters.
pub type Note = no_note | front | back | after(u8)

// A page or a spread. Its notes' lines are sorted by `line_key`, so they aren't in its name's
// order.
pub data Extra { note: Note, is_spread: Bool, line_key: u8 }

pub type Extras = List<Extra> where it.size <= 6

// Enough single pages with no notes that a generated book seldom runs out.
pub const plain_fillers = List.filled(24, Extra { note: :no_note, is_spread: false, line_key: 0 })

// One page of the book, with what the preview says of it in square brackets.
pub data Shown { source: Text, labels: List<Text> }

// A page or a spread, as it's saved and noted.
pub data Saved { pages: List<Shown>, note: Text, chapter: Text?, line_key: u8 }

// A refusal has the words that its message must have.
pub type Outcome = printed(List<Shown>) | refused(Text)

fn chapter_of(page: Wanted) -> Str { page.source.cut('/').0 }

// Returns them in the order of their names. The second halves' names are in the opposite order.
pub fn write_out(extras: [Extra], story: [Wanted]) -> List<Saved> {
  chapters = story.filter(page => page.starts_chapter).map(page => copy chapter_of(page))
  List.filled_by(extras.size, at => {
    extra = extras[at]
    chapter: Text? = if extra.note is :after(n) { chapters[n % chapters.size] } else { none }
    note: Text = match extra.note {
      :no_note => ""
      :front => "front"
      :back => "back"
      :after(_) => "after {chapter else panic("it was picked")}"
    }

    var labels = List<Text>(), files: List<Text> = ["fillers/{100 + at}.jpg"]
    if note != "" { labels.push(note) }
    if extra.is_spread {
      labels.push("spread")
      files.push("fillers/{99 - at}.jpg")
    }

    pages = files.map(source => Shown { source, labels })
    Saved { pages, note, chapter, line_key: extra.line_key }
  })
}

pub fn files_of(saved: [Saved]) -> List<Text> { pages_of(saved).map(page => page.source) }

pub fn notes_text(saved: [Saved]) -> Text {
  var text = ""
  for extra in saved.sorted_by(each_one => each_one.line_key) {
    files = extra.pages.map(page => copy page.source.trim_prefix("fillers/"))
    if extra.note != "" { text.add("{extra.note} {files[0]}\n") }
    if files.size == 2 { text.add("spread {files.join(" ")}\n") }
  }

  text
}

fn noted_as(note: Str, saved: [Saved]) -> List<Saved> {
  saved.filter(extra => extra.note == note).sorted_by(extra => extra.line_key)
}

fn pages_of(saved: [Saved]) -> List<Shown> { saved.flat_map(extra => extra.pages) }

// Returns the story pages that have a filler before them, or none if no fillers would do.
fn needed_places(story: [Wanted], front_count: Int) -> List<Int>? {
  stand_in = Wanted { ..story[0], starts_pair: false, may_follow_filler: false }
  moved = List.filled(front_count, stand_in) + story
  _ = try drafts.shortest_total(moved, moved.size, 1)
  drafts.filler_places(moved).map(place => place - front_count)
}

// Returns where each filler of the padding goes. The end of the story is at `story.size`.
fn padding_places(story: [Wanted], count: Int, is_scattered: Bool) -> List<Int> {
  var places = List<Int>(), place = story.size
  while is_scattered and places.size + 2 <= count {
    places.extend([place, place])
    place =
      story[..place].find_last_where(page => page.starts_chapter and page.may_follow_filler) else 0
    if place == 0 { place = story.size }
  }

  places + List.filled(count - places.size, story.size)
}

pub fn outcome(story: [Wanted], saved: [Saved], section: Int, is_scattered: Bool) -> Outcome {
  front = pages_of(noted_as("front", saved))
  back = pages_of(noted_as("back", saved))
  needed = needed_places(story, front.size) else return :refused("filler-before")
  var count = 0
  while (front.size + story.size + needed.size + count + back.size) % section != 0 { count += 1 }
  places = needed + padding_places(story, count, is_scattered)
  in_all = front.size + places.size + back.size
  if in_all > pages_of(saved).size { return :refused("the book needs {in_all} filler") }

  var book = front.map(page => some(page))
  for at in 0..=story.size {
    book.grow_by(places.count(place => place == at), none)
    if story.get(at) is some(page) {
      book.push(Shown { source: page.source, labels: page.labels })
    }
  }

  for page in back { book.push(page) }
  for extra in noted_as("front", saved) + noted_as("back", saved) {
    number = 1 + (book.find(extra.pages[0]) else panic("it was put in"))
    if extra.pages.size == 2 and number % 2 == 1 {
      return :refused("{extra.pages[0].source} would start on the left")
    }
  }

  fill(book, saved)
}

fn fill(book: [Shown?], saved: [Saved]) -> Outcome {
  var pages = copy book
  for number in 1..=pages.size {
    if pages[number - 1] is not none { continue }
    to_come = pages[number..].filter_map(page => page).map(page => copy page.source.cut('/').0)
    allowed = saved.filter(extra => {
      not pages.has(extra.pages[0])
        and not (extra.chapter is some(chapter) and to_come.has(chapter))
    })

    has_room = number % 2 == 0 and number < pages.size and pages[number] is none
    chosen = allowed.first_where(extra => has_room and extra.pages.size == 2)
      else allowed.first_where(extra => extra.pages.size == 1)
      else return :refused("page {number},")
    for half, page in chosen.pages { pages[number - 1 + half] = page }
  }

  :printed(pages.filter_map(page => page))
}
