import ./mistakes { as_reported }

fn notes_in(text: Str) -> List<Note> {
  Parsed { notes, mistakes } = parse(text)
  expect mistakes == []
  notes
}

fn mistakes_in(text: Str) -> List<Text> { as_reported(parse(text).mistakes) }

test "reads notes between comments and blank lines" {
  expect notes_in("# From issue 12\n\n  ad p#3.png  # games\nspread\t\"a #1.png\" b.png") == [
    Note { line: 3, keyword: :ad, files: ["p#3.png"] },
    Note { line: 4, keyword: :spread, files: ["a #1.png", "b.png"] },
  ]
}

test "reads what any editor saves" {
  line_end = each("\n", "\r\n", "\r", "\u{b}", "\u{c}", "\u{85}", "\u{2028}", "\u{2029}")
  expect notes_in("\u{feff}# notes{line_end}ad\u{3000}か\u{3099}.png{line_end}")
    == [Note { line: 2, keyword: :ad, files: ["が.png"] }]
}

test "reports every line that it can't read" {
  expect mistakes_in("advert a.png\nad a.png\nspread a.png\nad my page.png\nad \"a.png") == [
    "1: \"advert\" isn't one of: ad, correction, spread, surprise, filler-before, no-filler-before, ignore",
    "3: \"spread\" takes 2 file names (put quotes around one with spaces)",
    "4: \"ad\" takes 1 file name (put quotes around one with spaces)",
    "5: a quotation mark isn't closed",
  ]
}

test "whatever follows a keyword, the line is never skipped" (rest: Text) {
  Parsed { notes, mistakes } = parse("ad {rest}")
  expect notes.any(note => note.line == 1) != mistakes.any(mistake => mistake.line == 1)
}

const awkward_names: List<Text> = [
  "1.png",
  "p#2.png",
  "#3.png",
  "my page.png",
  "ad",
  "表紙\u{3000}1.tif",
]

type NameNumber = Int where 0 <= it < 6

data Line { keyword: Keyword, files: [NameNumber; 2], is_quoted: Bool, has_comments: Bool }

test "any notes read back as they were written, however they're spaced and quoted" (
  lines: List<Line>,
  space_number: u8,
) {
  space = [" ", "\t", " \u{3000} "][space_number % 3]
  var text = "", expected = List<Note>()
  for line in lines {
    files = line.files[..line.keyword.name_count].map(number => awkward_names[number])
    words = files.map(file => {
      needs_quotes = file.starts_with("#") or file.chars.any(char => char.is_space())
      if line.is_quoted or needs_quotes { "\"{file}\"" } else { file }
    })

    if line.has_comments { text.add("# ad \"1.png\n\n{space}") }
    text.add("{line.keyword.word}{space}{words.join(space)}")
    text.add(if line.has_comments { "{space}# not \"2.png\n" } else { "\n" })
    expected.push(Note { line: text.count("\n"), keyword: line.keyword, files })
  }

  expect notes_in(text) == expected
}
