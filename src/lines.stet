// Reads the files that an editor writes: a chapter's notes, the fillers' notes and the list of
// chapters. Their lines hold words, which may be in quotes and may be followed by a comment.
import unicode
import ./mistakes { Mistake }

pub data Line { number: Int, words: List<Text> } where not words.is_empty()

// Passes each line that has words to `read`. Returns a mistake for each line that can't be split
// into words, or that `read` fails on.
pub fn read_each(text: Str, read: fn(Line) fails Mistake) -> List<Mistake> {
  var mistakes = List<Mistake>()
  for at, written in with_plain_ends(text).lines() {
    number = at + 1
    match split_words(written) {
      none => mistakes.push(Mistake { line: number, message: "a quotation mark isn't closed" })
      some([]) => {}
      some(words) => read(Line { number, words }) catch mistake { mistakes.push(mistake) }
    }
  }

  mistakes
}

// The word that a note begins with, which says how many names follow it.
pub trait Keyword {
  spelling(self) -> Str
  names_wanted(self) -> Int
  describe_names(self) -> Text
}

// Returns the keyword that the line begins with, if it has the right number of names for it.
pub fn Line.keyword<K: Keyword + Plain>(self, keywords: [K]) -> K {
  word = @words[0]
  keyword = keywords.first_where(known => known.spelling() == word) else {
    choices = keywords.map(known => known.spelling()).join(", ")
    fail Mistake { line: @number, message: "\"{word}\" isn't one of: {choices}" }
  }

  if @words.size - 1 != keyword.names_wanted() {
    fail @miscounted("\"{word}\"", takes: keyword.describe_names())
  }

  keyword
}

// The mistake of having too few names or too many.
pub fn Line.miscounted(self, subject: Str, takes: Str) -> Mistake {
  Mistake { line: @number, message: "{subject} takes {takes} (put quotes around one with spaces)" }
}

// Whatever an editor may show as a new line has to end one, or a comment could swallow the notes
// that follow it.
const other_line_ends: List<Text> = ["\r", "\u{b}", "\u{c}", "\u{85}", "\u{2028}", "\u{2029}"]

// Returns the text with a line feed for each line's end, and with no byte-order mark.
pub fn with_plain_ends(text: Str) -> Text {
  var plain = text.trim_prefix("\u{feff}").replace("\r\n", "\n")
  for line_end in other_line_ends { plain = plain.replace(line_end, "\n") }
  plain
}

// Returns the words before any comment, or none if a quotation mark isn't closed.
fn split_words(line: Str) -> List<Text>? {
  var words = List<Text>(), rest = unicode.trim(line)
  while not rest.is_empty() and not rest.starts_with("#") {
    if rest.strip_prefix("\"") is some(quoted) {
      (word, after) = quoted.cut('"')
      words.push(word)
      rest = unicode.trim(try after)
    } else {
      (word, after) = unicode.split_prefix_where(rest, char => not char.is_space())
      words.push(word)
      rest = unicode.trim(after)
    }
  }

  words
}
