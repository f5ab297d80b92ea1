// A name that ends in a slash is a folder.
fn chapter_of(listing: Str, notes_text: Str) -> Chapter {
  entries = listing.words().map(word => {
    Entry { name: word.trim_suffix("/"), is_file: not word.ends_with("/") }
  })

  assemble("c", entries, notes_text)
}

fn printed(listing: Str, notes_text: Str) -> Text {
  chapter_of(listing, notes_text).pages.map(page => page.printed_file()).join(" ")
}

fn mistakes_in(listing: Str, notes_text: Str) -> List<Text> {
  _ = chapter_of(listing, notes_text) catch e {
    return e.found.map(mistake => "{mistake.line else 0}: {mistake.message}")
  }

  []
}

test "puts the pages in order, drops ads and substitutes corrections" {
  listing = "10.png 9.png 8.png notes.txt new.tif 1.png raw/"
  notes_text = "ad 8.png\ncorrection 9.png new.tif\nignore raw"
  expect printed(listing, notes_text) == "1.png new.tif 10.png"
  expect chapter_of(listing, notes_text).ads == ["8.png"]
}

test "a correction may be named like its page" {
  expect printed("1.png 1.tif 2.png", "correction 1.png 1.tif") == "1.tif 2.png"
}

test "a note finds a file whose accents are spelled another way" {
  expect printed("1.png か\u{3099}.png", "correction 1.png が.png") == "か\u{3099}.png"
  expect mistakes_in("が.png か\u{3099}.png", "ad が.png") == ["0: two files are named が.png"]
}

test "refuses a folder whose pages are in doubt" {
  expect mistakes_in("1.png 01.jpg 2.doc 3.png/", "") == [
    "0: 2.doc isn't a page file (to leave it out, add an \"ignore\" note)",
    "0: 3.png isn't a page file (to leave it out, add an \"ignore\" note)",
    "0: can't tell whether 01.jpg or 1.png comes first",
  ]
  expect mistakes_in("1.png", "ad 1.png") == ["0: there are no story pages"]
}

test "refuses notes about files that aren't pages" {
  expect mistakes_in("1.png notes.txt", "ad 2.png\ncorrection 1.png notes.txt")
    == ["1: 2.png isn't in this chapter", "2: notes.txt isn't a page file"]
}

test "refuses corrections that would lose a page or print one twice" {
  listing = "1.png 2.png x.png y.png"
  not_story = "isn't a story page, since it's an ad, a correction or ignored"
  expect mistakes_in(listing, "correction 1.png x.png\ncorrection 2.png x.png")
    == ["2: x.png is already an ad, a correction or ignored"]
  expect mistakes_in(listing, "correction 1.png x.png\ncorrection 1.png y.png")
    == ["2: 1.png is already corrected by x.png"]
  expect mistakes_in(listing, "correction 1.png x.png\ncorrection x.png y.png")
    == ["2: x.png {not_story}"]
  expect mistakes_in(listing, "correction 1.png 1.png") == ["1: 1.png {not_story}"]
  expect mistakes_in(listing, "correction 1.png x.png\nad 1.png") == ["1: 1.png {not_story}"]
}
