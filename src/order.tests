test "a list is read as notes are, whichever way its accents are spelled" {
  line_end = each("\n", "\r\n", "\r", "\u{b}", "\u{c}", "\u{85}", "\u{2028}", "\u{2029}")
  (folder, written) = each(("が", "か\u{3099}"), ("か\u{3099}", "が"))
  lines: List<Text> = ["\u{feff}# Volume 1", "\u{3000}{written}", "", "\"#1 a\"  # \"b", "ch#2\t"]
  expect by_list(["#1 a", "ch#2", folder], lines.join(line_end))
    == Order { chapter_names: [folder, "#1 a", "ch#2"], messages: [] }
}

test "one run names every mistake in a list" {
  text = "ch1\nfillers\nch2 Rain\nch1\n\"ch3\nCH4\nが\n\"\""
  expect by_list(["ch1", "ch2 Rain", "ch3", "ch4", "が", "か\u{3099}"], text).messages == [
    "chapters.txt:2: fillers isn't a chapter folder",
    "chapters.txt:3: a line takes 1 folder name (put quotes around one with spaces)",
    "chapters.txt:4: ch1 is already listed",
    "chapters.txt:5: a quotation mark isn't closed",
    "chapters.txt:6: CH4 isn't a chapter folder",
    "chapters.txt:7: two folders are named が",
    "chapters.txt:8:  isn't a chapter folder",
    "chapters.txt: ch2 Rain isn't listed",
    "chapters.txt: ch3 isn't listed",
    "chapters.txt: ch4 isn't listed",
    "chapters.txt: が isn't listed",
    "chapters.txt: か\u{3099} isn't listed",
  ]
}

test "a list that's empty or isn't UTF-8 doesn't leave the order to the names" {
  expect by_list(["ch1"], "").messages == ["chapters.txt: ch1 isn't listed"]
  expect by_list(["ch1"], [0xff, 0xfe]).messages == ["chapters.txt has to be saved as UTF-8"]
}

test "every short list gives the order if it has each chapter once, and is refused otherwise" {
  folders: List<Text> = ["Prologue", "ch01", "ch1"]
  choices = folders + ["ch2"]
  for size in 0..=5 {
    for number in 0..4.pow(size) {
      lines = List.filled_by(size, at => choices[number / 4.pow(at) % 4])
      found = by_list(folders, lines.join("\n"))
      wrong = lines.count(line => line == "ch2")
        + folders.sum(folder => (lines.count(line => line == folder) - 1).abs())
      expect found.messages.size == wrong
      expect found.chapter_names.sorted() == folders
      if wrong == 0 { expect found.chapter_names == lines }
    }
  }
}
