// Reads a chapter's notes, which have a keyword and one or two file names on each line.
import unicode
import ./mistakes { Mistake, describe }
import ./names

pub const file_name = "notes.txt"

pub table Keyword  | word: Str          | name_count: Int {
  ad               | "ad"               | 1
  correction       | "correction"       | 2
  spread           | "spread"           | 2
  surprise         | "surprise"         | 1
  filler_before    | "filler-before"    | 1
  no_filler_before | "no-filler-before" | 1
  ignore           | "ignore"           | 1
}

pub data Note { line: Int, keyword: Keyword, files: List<Text> }
  where files.size == keyword.name_count

// Whatever an editor may show as a new line has to end one, or a comment could swallow the notes
// that follow it.
const other_line_ends: List<Text> = ["\r", "\u{b}", "\u{c}", "\u{85}", "\u{2028}", "\u{2029}"]

pub fn split_lines(text: Str) -> List<Text> {
  var lines = text.trim_prefix("\u{feff}").replace("\r\n", "\n")
  for line_end in other_line_ends { lines = lines.replace(line_end, "\n") }
  lines.lines().map(line => copy line)
}

// The notes that can be read, and a mistake for each line that can't.
pub data Parsed { notes: List<Note>, mistakes: List<Mistake> }

pub fn parse(text: Str) -> Parsed {
  var notes = List<Note>(), mistakes = List<Mistake>()
  for at, line in split_lines(text) {
    note = parse_line(line, at + 1) catch mistake {
      mistakes.push(mistake)
      continue
    }

    if note is some(found) { notes.push(found) }
  }

  Parsed { notes, mistakes }
}

// Returns a message for each of the mistakes in this folder and in its notes.
pub fn describe_mistakes(folder: Str, mistakes: [Mistake]) -> List<Text> {
  describe(mistakes, subject: folder, file: "{folder}/{file_name}")
}

pub fn ignored_files(text: Str) -> Set<Text> {
  Set.of(parse(text).notes.filter(note => note.keyword is :ignore).map(note => note.files[0]))
}

fn parse_line(text: Str, line: Int) -> Note? {
  words = split_words(text) else fail Mistake { line, message: "a quotation mark isn't closed" }
  word = try words.first()
  keyword = Keyword.all.first_where(known => known.word == word) else {
    choices = Keyword.all.map(known => known.word).join(", ")
    fail Mistake { line, message: "\"{word}\" isn't one of: {choices}" }
  }

  files = words[1..].map(file => names.normalized(file))
  if files.size != keyword.name_count {
    wanted = keyword.name_count.with_noun("file name", "file names")
    fail Mistake { line, message: "\"{word}\" takes {wanted} (put quotes around one with spaces)" }
  }

  Note { line, keyword, files }
}

// Returns the words before any comment, or none if a quotation mark isn't closed.
pub fn split_words(line: Str) -> List<Text>? {
  var words = List<Text>(), rest = unicode.trim(line)
  while not rest.is_empty() and not rest.starts_with("#") {
    if rest.strip_prefix("\"") is some(quoted) {
      (word, after) = quoted.cut('"')
      words.push(word)
      rest = unicode.trim(try after)
    } else {
      (word, after) = unicode.split_prefix_where(rest, char => not char.is_space())
      words.push(word)
      rest = unicode.trim(after)
    }
  }

  words
}
