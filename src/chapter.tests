import ./mistakes { as_reported }

// A name that ends in a slash is a folder.
fn chapter_of(listing: Str, notes_text: Str) -> Chapter {
  entries = listing.words().map(word => {
    Entry { name: word.trim_suffix("/"), is_page: names.is_page(word) }
  })

  assemble("c", entries, notes_text)
}

fn printed(listing: Str, notes_text: Str) -> Text {
  chapter_of(listing, notes_text).pages.map(page => page.printed_file()).join(" ")
}

fn mistakes_in(listing: Str, notes_text: Str) -> List<Text> {
  _ = chapter_of(listing, notes_text) catch e { return as_reported(e.mistakes) }

  []
}

test "puts the pages in order, drops ads and substitutes corrections" {
  listing = "10.png 9.png 8.png notes.txt new.tif 1.png raw/"
  notes_text = "ad 8.png\ncorrection 9.png new.tif\nignore raw"
  expect printed(listing, notes_text) == "1.png new.tif 10.png"
  expect chapter_of(listing, notes_text).ads == ["8.png"]
}

test "a correction may be named like its page" {
  expect printed("1.png 1.tif 2.png", "correction 1.png 1.tif") == "1.tif 2.png"
}

test "a note finds a file whose accents are spelled another way" {
  expect printed("1.png か\u{3099}.png", "correction 1.png が.png") == "か\u{3099}.png"
  expect mistakes_in("が.png か\u{3099}.png", "ad が.png") == ["0: two files are named が.png"]
}

test "refuses a folder whose pages are in doubt" {
  expect mistakes_in("1.png 01.jpg 2.doc 3.png/", "") == [
    "0: 2.doc isn't a page file (to leave it out, add an \"ignore\" note)",
    "0: 3.png isn't a page file (to leave it out, add an \"ignore\" note)",
    "0: can't tell whether 01.jpg or 1.png comes first",
  ]
  expect mistakes_in("1.png", "ad 1.png") == ["0: there are no story pages"]
}

test "refuses notes about files that aren't pages" {
  expect mistakes_in("1.png notes.txt", "ad 2.png\ncorrection 1.png notes.txt")
    == ["1: 2.png isn't in this chapter", "2: notes.txt isn't a page file"]
}

test "refuses corrections that would lose a page or print one twice" {
  listing = "1.png 2.png x.png y.png"
  not_story = "isn't a story page, since it's an ad, a correction or ignored"
  expect mistakes_in(listing, "correction 1.png x.png\ncorrection 2.png x.png")
    == ["2: x.png is already an ad, a correction or ignored"]
  expect mistakes_in(listing, "correction 1.png x.png\ncorrection 1.png y.png")
    == ["2: 1.png is already corrected by x.png"]
  expect mistakes_in(listing, "correction 1.png x.png\ncorrection x.png y.png")
    == ["2: x.png {not_story}"]
  expect mistakes_in(listing, "correction 1.png 1.png") == ["1: 1.png {not_story}"]
  expect mistakes_in(listing, "correction 1.png x.png\nad 1.png") == ["1: 1.png {not_story}"]
}

// Writes the pages as `sketches.sketch` reads them, with a `!` before a spread that's a surprise.
// An `x` is a place that a note has closed.
fn marks(listing: Str, notes_text: Str) -> Text {
  var text = ""
  for page in chapter_of(listing, notes_text).pages {
    text.add(match page.gap {
      :closed => ""
      :forbidden => "x"
      :ad_place => "$"
      :mid_chapter => "_"
      :chapter_break => "|"
    })

    if page.is_surprise { text.add("!") }
    text.add(match page.half {
      some(:first) => "("
      some(:second) => ")"
      none => if page.is_surprise { "" } else { "." }
    })
  }

  text
}

const four_pages = "1.png 2.png 3.png 4.png"

test "marks spreads, surprises and places for fillers" {
  expect marks(four_pages, "") == "|...."
  expect marks(four_pages, "spread 1.png 2.png\nsurprise 4.png\nfiller-before 3.png") == "|()_.!"
  expect marks(four_pages, "filler-before 1.png") == "|...."
  expect marks(four_pages, "no-filler-before 1.png") == "x...."
}

test "a spread may have had an ad between its halves, and either half may be corrected" {
  notes_text = "spread 1.png 3.png\nad 2.png\ncorrection 3.png 4.png"
  expect marks(four_pages, notes_text) == "|()"
  expect printed(four_pages, notes_text) == "1.png 4.png"
}

test "a surprise on either half is about the whole spread" {
  expect marks(four_pages, "surprise {each(2, 3)}.png\nspread 2.png 3.png") == "|.!()."
}

test "where notes disagree about fillers, none may go there" {
  expect marks(four_pages, "no-filler-before 2.png\nfiller-before 2.png") == "|.x..."
}

test "refuses spreads that can't face each other" {
  expect mistakes_in(four_pages, "spread 2.png 1.png\nspread 1.png 3.png\nspread 4.png 4.png") == [
    "1: 1.png isn't the story page just after 2.png",
    "2: 3.png isn't the story page just after 1.png",
    "3: 4.png isn't the story page just after 4.png",
  ]
  expect mistakes_in(four_pages, "spread 2.png 3.png\nspread 1.png 2.png\nspread 3.png 4.png")
    == ["2: 2.png is already half of a spread", "3: 3.png is already half of a spread"]
  expect mistakes_in(four_pages, "filler-before 2.png\nspread 1.png 2.png")
    == ["1: a filler before 2.png would split its spread"]
  expect mistakes_in(four_pages, "spread 1.png 2.png\nad 2.png")
    == ["1: 2.png isn't a story page, since it's an ad, a correction or ignored"]
}

type FileNumber = Int where 1 <= it <= 6

test "any notes are refused, or give whole spreads and account for each file once" (
  lines: List<(notes.Keyword, FileNumber, FileNumber)>,
) {
  listing = "{four_pages} 5.png 6.png"

  // A line that's refused is left out, so that long notes get through too.
  var notes_text = "", ignored = List<Text>()
  for (keyword, a, b) in lines {
    second = if keyword.name_count == 2 { "{b}.png" } else { "" }
    longer = "{notes_text}{keyword.word} {a}.png {second}\n"
    if not mistakes_in(listing, longer).is_empty() { continue }
    notes_text = longer
    if keyword is :ignore { ignored.push("{a}.png") }
  }

  chapter = chapter_of(listing, notes_text)
  _ = story.Story { pages: chapter.pages }
  originals = chapter.pages.map(page => page.name)
  corrections = chapter.pages.filter_map(page => page.correction)
  expect originals.is_sorted()
  expect (originals + corrections + chapter.ads + ignored).sorted().join(" ") == listing
}

// A note about the files 1.png to 5.png, of which 5.png isn't in the folder.
data Jotted { keyword: notes.Keyword, first: Int, second: Int }

fn files_in(jotted: [Jotted], keyword: notes.Keyword) -> List<Int> {
  jotted.filter(note => note.keyword == keyword).map(note => note.first)
}

// Whether some chapter could do all that these notes ask, and no file is given two jobs.
fn make_sense(jotted: [Jotted]) -> Bool {
  corrections = jotted.filter(note => note.keyword is :correction)
  spreads = jotted.filter(note => note.keyword is :spread)
  aside = files_in(jotted, :ad) + files_in(jotted, :ignore) + corrections.map(note => note.second)
  halves = spreads.flat_map(note => [note.first, note.second])
  story_files = [1, 2, 3, 4].filter(file => not aside.has(file))
  not story_files.is_empty()
    and not aside.has(5)
    and [aside, halves, files_in(jotted, :correction)].all(
      files => Set.of(files).size == files.size
    )
    and jotted.all(note => note.keyword is :ad | :ignore or story_files.has(note.first))
    and spreads.all(note => story_files.first_where(file => file > note.first) == note.second)
    and spreads.all(note => not files_in(jotted, :filler_before).has(note.second))
}

fn is_accepted(jotted: [Jotted]) -> Bool {
  lines = jotted.map(note => {
    second = if note.keyword.name_count == 2 { "{note.second}.png" } else { "" }
    "{note.keyword.word} {note.first}.png {second}"
  })

  mistakes_in(four_pages, lines.join("\n")).is_empty()
}

// The claims would all hold if every chapter were refused.
test "notes are refused only if they make no sense" (lines: List<(notes.Keyword, u8, u8)>) {
  // Each line is tried before and after those that have been accepted so far.
  var kept = List<Jotted>()
  for (keyword, a, b) in lines {
    note = Jotted { keyword, first: a % 5 + 1, second: b % 5 + 1 }
    is_sensible = make_sense(kept + [note])
    expect is_accepted(kept + [note]) == is_sensible and is_accepted([note] + kept) == is_sensible
    if is_sensible { kept.push(note) }
  }
}

test "every pair of notes is refused only if it makes no sense" {
  var all = List<Jotted>()
  for keyword in notes.Keyword.all {
    for first in 1..=5 {
      for second in 1..=(if keyword.name_count == 2 { 5 } else { 1 }) {
        all.push(Jotted { keyword, first, second })
      }
    }
  }

  for one in all {
    for other in all { expect is_accepted([one, other]) == make_sense([one, other]) }
  }
}
