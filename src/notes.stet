// Reads a chapter's notes, which have a keyword and one or two file names on each line.
import ./lines
import ./mistakes { Mistake, describe }
import ./names

// The fillers' notes have this name too, but filler_notes.stet reads them.
pub const file_name = "notes.txt"

pub table Keyword  | word: Str          | name_count: Int {
  ad               | "ad"               | 1
  correction       | "correction"       | 2
  spread           | "spread"           | 2
  surprise         | "surprise"         | 1
  filler_before    | "filler-before"    | 1
  no_filler_before | "no-filler-before" | 1
  ignore           | "ignore"           | 1
}

Keyword is lines.Keyword {
  fn spelling(self) -> Str { @word }
  fn names_wanted(self) -> Int { @name_count }
  fn describe_names(self) -> Text { @name_count.with_noun("file name", "file names") }
}

pub data Note { line: Int, keyword: Keyword, files: List<Text> }
  where files.size == keyword.name_count

// The notes that can be read, and a mistake for each line that can't.
pub data Parsed { notes: List<Note>, mistakes: List<Mistake> }

pub fn parse(text: Str) -> Parsed {
  var notes = List<Note>()
  mistakes = lines.read_each(text, line => {
    keyword = line.keyword(Keyword.all)
    files = line.words[1..].map(file => names.normalized(file))
    notes.push(Note { line: line.number, keyword, files })
  })

  Parsed { notes, mistakes }
}

// Returns a message for each of the mistakes in this folder and in its notes.
pub fn describe_mistakes(folder: Str, mistakes: [Mistake]) -> List<Text> {
  describe(mistakes, subject: folder, file: "{folder}/{file_name}")
}

pub fn ignored_files(text: Str) -> Set<Text> {
  Set.of(parse(text).notes.filter(note => note.keyword is :ignore).map(note => note.files[0]))
}
