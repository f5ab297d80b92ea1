// What an editor has to mend in a folder, or in the notes or the list that describe it.

// It has a line if it's on one.
pub data Mistake { line: Int? = none, message: Text }

// Returns a message for each, in the order of their lines in `file`. Those that have no line come
// last, and are said of `subject`.
pub fn describe(mistakes: [Mistake], subject: Str, file: Str) -> List<Text> {
  claim result.size == mistakes.size

  mistakes.sorted_by(mistake => mistake.line else Int.max_value()).map(mistake => {
    line = mistake.line else return "{subject}: {mistake.message}"
    "{file}:{line}: {mistake.message}"
  })
}
