// Returns the messages in the order that they're reported, each after its line or else a 0.
pub fn as_reported(mistakes: [Mistake]) -> List<Text> {
  describe(mistakes, subject: "0", file: "").map(message => copy message.trim_prefix(":"))
}

test "mistakes are reported by line, and otherwise in the order that they were found" {
  mistakes = [
    Mistake { message: "e" },
    Mistake { line: 10, message: "d" },
    Mistake { line: 9, message: "c" },
    Mistake { message: "b" },
    Mistake { line: 9, message: "a" },
  ]

  expect describe(mistakes, "ch1", "notes")
    == ["notes:9: c", "notes:9: a", "notes:10: d", "ch1: e", "ch1: b"]
}
