import ./mistakes { as_reported }

const files: List<Text> = ["a.png", "b c.png", "d.png", "か\u{3099}.png"]
const chapters: List<Text> = ["ch1", "ch2 The Gate", "き\u{3099}"]

fn fillers_by(text: Str) -> List<Filler> {
  Noted { fillers, mistakes } = assemble(files, chapters, text)
  expect mistakes == []
  fillers
}

fn mistakes_in(text: Str) -> List<Text> { as_reported(assemble(files, chapters, text).mistakes) }

test "without notes, every file is a filler that may go anywhere" {
  expect fillers_by("") == files.map(name => Filler { name })
}

test "front and back pages are in the order of their lines, written as in a chapter's notes" {
  expect fillers_by("\u{feff}# Volume 1\r\nfront が.png\n\nback d.png  # last\rfront \"b c.png\"")
    == [
      Filler { name: "か\u{3099}.png", place: :front },
      Filler { name: "d.png", place: :back },
      Filler { name: "b c.png", place: :front },
      Filler { name: "a.png" },
    ]
}

test "an after note names its chapter as chapters.txt does, and doesn't change the order" {
  expect fillers_by("after ぎ d.png\nafter \"ch2 The Gate\" a.png") == [
    Filler { name: "a.png", place: :after("ch2 The Gate") },
    Filler { name: "b c.png" },
    Filler { name: "d.png", place: :after("き\u{3099}") },
    Filler { name: "か\u{3099}.png" },
  ]
}

test "every mistake in an after note is reported" {
  expect mistakes_in("after a.png\nafter ch2 x.png\nafter fillers a.png\nafter ch1 a.png") == [
    "1: \"after\" takes a chapter's name and a file name (put quotes around one with spaces)",
    "2: ch2 isn't a chapter folder",
    "2: x.png isn't a filler",
    "3: fillers isn't a chapter folder",
    "4: a.png already has its place, from line 3",
  ]
}

test "reports every line that it can't read, and every name that it can't find" {
  expect mistakes_in("ad a.png\nfront\nback b c.png\nfront \"a.png\nback A.png") == [
    "1: \"ad\" isn't one of: front, back, after, spread",
    "2: \"front\" takes 1 file name (put quotes around one with spaces)",
    "3: \"back\" takes 1 file name (put quotes around one with spaces)",
    "4: a quotation mark isn't closed",
    "5: A.png isn't a filler",
  ]
}

test "a filler has only one place, even if its notes agree" {
  expect mistakes_in("front a.png\nback x.png\n{each("front", "back", "after ch1")} a.png")
    == ["2: x.png isn't a filler", "3: a.png already has its place, from line 1"]
}

test "a spread is one filler, which goes by its first half's name and note" {
  expect fillers_by("spread d.png a.png\nspread が.png \"b c.png\"\nback が.png") == [
    Filler { name: "か\u{3099}.png", place: :back, second: "b c.png" },
    Filler { name: "d.png", second: "a.png" },
  ]
}

test "a filler is half of a spread only once" {
  expect mistakes_in("spread a.png a.png\nspread x.png d.png\nspread d.png a.png") == [
    "1: a.png is already half of a spread, from line 1",
    "2: x.png isn't a filler",
    "3: d.png is already half of a spread, from line 2",
    "3: a.png is already half of a spread, from line 1",
  ]
}

test "a second half has no place of its own, whichever note comes first" {
  placing = "{each("front", "back", "after ch1")} d.png"
  problem = "d.png can't have a place of its own, since it's the second half of the spread on line"
  expect mistakes_in("spread a.png d.png\n{placing}") == ["2: {problem} 1"]
  expect mistakes_in("{placing}\nspread a.png d.png") == ["1: {problem} 2"]
}

test "two files that are spelled alike are only a mistake if a note names them" {
  alike: List<Text> = ["か\u{3099}.png", "が.png"]
  expect assemble(alike, chapters, "").mistakes == []
  expect assemble(alike, chapters, "front が.png").mistakes
    == [Mistake { line: 1, message: "two fillers are named が.png" }]
}

test "notes that aren't in UTF-8 are refused at the first line that shows it" {
  message = "the notes have to be saved as UTF-8"
  expect assemble(files, chapters, [0xff, 0xfe]).mistakes == [Mistake { line: 1, message }]
  expect assemble(files, chapters, ['#', '\r', '\n', 0xe3]).mistakes
    == [Mistake { line: 2, message }]
}

test "whatever the notes hold, each mistake has a line" (contents: List<u8>) {
  expect assemble(files, chapters, contents).mistakes.all(mistake => mistake.line is not none)
}
