test "a list is read as notes are, whichever way its accents are spelled" {
  line_end = each("\n", "\r\n", "\r", "\u{b}", "\u{c}", "\u{85}", "\u{2028}", "\u{2029}")
  (folder, written) = each(("が", "か\u{3099}"), ("か\u{3099}", "が"))
  lines: List<Text> = ["\u{feff}# Volume 1", "\u{3000}{written}", "", "\"#1 a\"  # \"b", "ch#2\t"]
  expect by_list(["#1 a", "ch#2", folder], lines.join(line_end))
    == Order { chapter_names: [folder, "#1 a", "ch#2"], messages: [] }
}

test "one run names every mistake in a list" {
  text = "ch1\nfillers\nch2 Rain\nch1\n\"ch3\nCH4\nが\n\"\""
  expect by_list(["ch1", "ch2 Rain", "ch3", "ch4", "が", "か\u{3099}"], text).messages == [
    "chapters.txt:2: fillers isn't a chapter folder",
    "chapters.txt:3: a line takes 1 folder name (put quotes around one with spaces)",
    "chapters.txt:4: ch1 is already listed",
    "chapters.txt:5: a quotation mark isn't closed",
    "chapters.txt:6: CH4 isn't a chapter folder",
    "chapters.txt:7: two folders are named が",
    "chapters.txt:8:  isn't a chapter folder",
    "chapters.txt: ch2 Rain isn't listed",
    "chapters.txt: ch3 isn't listed",
    "chapters.txt: ch4 isn't listed",
    "chapters.txt: が isn't listed",
    "chapters.txt: か\u{3099} isn't listed",
  ]
}

test "a list that's empty or isn't UTF-8 doesn't leave the order to the names" {
  expect by_list(["ch1"], "").messages == ["chapters.txt: ch1 isn't listed"]
  expect by_list(["ch1"], [0xff, 0xfe]).messages == ["chapters.txt has to be saved as UTF-8"]
}

test "every short list gives the order if it has each chapter once, and is refused otherwise" {
  folders: List<Text> = ["Prologue", "ch01", "ch1"]
  choices = folders + ["ch2"]
  for size in 0..=5 {
    for number in 0..4.pow(size) {
      lines = List.filled_by(size, at => choices[number / 4.pow(at) % 4])
      order = by_list(folders, lines.join("\n"))
      wrong = lines.count(line => line == "ch2")
        + folders.sum(folder => (lines.count(line => line == folder) - 1).abs())
      expect order.messages.size == wrong
      expect order.chapter_names.sorted() == folders
      if wrong == 0 { expect order.chapter_names == lines }
    }
  }
}

// A model of which names settle their order. A name is a list of these words and numbers.
table Term | text: Str | value: Int? | hundredths: Int? {
  gate     | " Gate"   | none        | none
  rain     | ".rain"   | none        | none
  five     | " 5"      | 5           | none
  ten      | "-10"     | 10          | none
  point_05 | ".05"     | 5           | 5
  point_25 | ".25"     | 25          | 25
  point_5  | ".5"      | 5           | 50
  point_50 | ".50"     | 50          | 50
  point_75 | ".75"     | 75          | 75
}

fn name_of(terms: [Term]) -> Text { "_{terms.map(term => term.text).join("")}" }

fn surely_precedes(one: [Term], other: [Term]) -> Bool {
  var have_same_points = true
  for at, term in one {
    rival = other.get(at) else return false
    follows_number = at > 0 and one[at - 1].value is not none
    (some(x), some(y)) = (term.value, rival.value) else {
      if term == rival { continue }
      return follows_number and rival.value is not none
    }

    if follows_number {
      match (term.hundredths, rival.hundredths) {
        (some(p), some(q)) => if p > q or (p == q and x != y) { return false }
        // The other's number may be part of its title, as in ch10.5 and "ch10 7 Samurai".
        (some(_), none) => if have_same_points { return false }
        (none, some(_)) => have_same_points = false
        (none, none) => {}
      }
    }

    if x != y { return x < y }
  }

  one.size < other.size
}

fn short_names() -> List<List<Term>> {
  var term_lists: List<List<Term>> = [[]]
  for first in Term.all {
    term_lists.push([first])
    for second in Term.all { term_lists.push([first, second]) }
  }

  term_lists
}

test "two chapters are accepted just if their names settle which is first" {
  start: List<Term> = each([], [:gate, :ten])
  all = short_names().map(end => start + end)
  for at, one in all {
    for other in all[..at] {
      order = by_names([name_of(one), name_of(other)])
      if surely_precedes(one, other) {
        expect order == Order { chapter_names: [name_of(one), name_of(other)], messages: [] }
      } else if surely_precedes(other, one) {
        expect order == Order { chapter_names: [name_of(other), name_of(one)], messages: [] }
      } else {
        [message] = order.messages else panic("{order.chapter_names} needs one message")
        expect (order.chapter_names + [list_name]).all(name => message.contains(name))
      }
    }
  }
}

// Only neighbors are compared, which mustn't let a third chapter hide a guess about two others.
test "no chapter of an accepted book is put before another by a word or against its decimals" (
  ends: List<List<Term>>,
) {
  // A name that's refused is left out, so that long books get through too.
  var kept = Map<Text, List<Term>>()
  for end in ends {
    terms = [Term.ten] + end.first_items(3)
    if by_names(kept.keys() + [name_of(terms)]).messages.is_empty() { kept[name_of(terms)] = terms }
  }

  book = by_names(kept.keys()).chapter_names.map(name => kept.get(name) else panic("it was kept"))
  expect book.size == kept.size
  for at, later in book {
    for earlier in book[..at] {
      var same = 0
      while same < earlier.size and later.get(same) == earlier[same] { same += 1 }
      (some(x), some(y)) = (earlier.get(same), later.get(same)) else {
        expect earlier.size == same
        continue
      }

      expect y.value is not none
      if earlier[same - 1].value is not none
          and (x.hundredths, y.hundredths) is (some(p), some(q)) {
        expect p < q
      }
    }
  }
}

// Where each of the chapters goes, or none if they're refused.
fn places_of(chapter_names: [Text]) -> List<Size?>? {
  order = by_names(chapter_names)
  if not order.messages.is_empty() { return none }
  chapter_names.map(name => order.chapter_names.find(name))
}

// What may follow a chapter's number, in digits and in kanji.
const fractions: List<[Text; 2]> = [
  [".0", ".〇"],
  [".05", ".〇五"],
  [".25", ".二十五"],
  [".5", ".五"],
  ["．5", "．五"],
  [".50", ".五〇"],
]

const other_endings: List<[Text; 2]> = [
  ["", ""],
  [" 7", " 七"],
  ["-2", "-二"],
  ["_5", "_五"],
  ["_.5", "_.五"],
  ["._25", "._二五"],
]

fn expect_same_as_digits(start: Str, endings: [[Text; 2]], end: Str) {
  (one, other) = (each(endings), each(endings))
  in_digits = places_of(["{start}10{one[0]}{end}", "{start}10{other[0]}{end}"])
  for a in one.flat_map(ending => ["{start}10{ending}{end}", "{start}十{ending}{end}"]) {
    for b in other.flat_map(ending => ["{start}10{ending}{end}", "{start}十{ending}{end}"]) {
      expect places_of([a, b]) == in_digits
    }
  }
}

test "two chapters get the same answer, whichever of their numbers are in kanji" {
  (start, end) = each(("其の", ""), ("", ""), ("ch", " Rain"), ("第", "話"))
  expect_same_as_digits(start, fractions + other_endings, end)
}

test "after 第, a half chapter in kanji is read whatever counts it" {
  expect_same_as_digits("第", fractions + [["", ""], [" 7", " 7"]], each("夜", "幕"))
}

test "a half chapter that runs into its title isn't put before its whole one" {
  half = "其の{each("10", "十")}.{each("5", "五")}{each("の巻", "番外編")}"
  whole = "其の十{each("", " 侍", " 3人の侍", " 7人の侍")}"
  expect places_of([whole, half]) is none | some([some(0), some(1)])
}
