fn is_rising(names: [Str], rank: fn(Str) -> Rank) -> Bool {
  every at in 1..names.size { rank(names[at - 1]) < rank(names[at]) }
}

test "pages sort by their numbers, whatever their extensions" {
  expect is_rising(["p9.tif", "p10.png", "p10a.jpg", "P10B.jpg", "p10.5.png", "p011.ai"], page_rank)
  expect is_rising(["99999999999999999999.png", "100000000000000000000.png"], page_rank)
}

test "chapters sort by their numbers, whatever their punctuation" {
  expect is_rising(["00 prologue", "ch1", "Ch 2", "ch_03", "ch10", "ch10.5", "ch11"], chapter_rank)
  expect is_rising(["第９話", "第10話", "第１１話"], chapter_rank)
}

test "numbers sort by value" (a: u32, b: u32, zeros: u8) {
  expect (page_rank("p{a.zero_pad(zeros)}.png") < page_rank("p{b}.png")) == (a < b)
}

test "finds names that don't say which is first" {
  expect ties(["p01.png", "p1.psd", "p2.png"], page_rank) == [("p01.png", "p1.psd")]
  expect ties([], page_rank) == []
}

test "knows pages and clutter by their names" {
  expect is_page("a.b.TIF") and not is_page("png") and not is_page("script.txt")
  expect is_clutter("._p1.png") and is_clutter("Thumbs.db") and not is_clutter("p1.png")
}

test "a half chapter follows its whole one, even if their names go on" {
  expect is_rising(["ch10 The Gate", "ch10.5 Bonus", "ch11 Rain"], chapter_rank)
  expect is_rising(["第10話", "第10.5話", "第11話"], chapter_rank)
}
