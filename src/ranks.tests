import unicode
import ./kanji

fn is_rising(names: [Str], rank: fn(Str) -> Rank) -> Bool {
  every at in 1..names.size { rank(names[at - 1]) < rank(names[at]) }
}

test "pages sort by their numbers, whatever their extensions" {
  expect is_rising(["p9.tif", "p10.png", "p10a.jpg", "P10B.jpg", "p10.5.png", "p011.ai"], page_rank)
  expect is_rising(["99999999999999999999.png", "100000000000000000000.png"], page_rank)
}

test "chapters sort by their numbers, whatever their punctuation" {
  expect is_rising(["00 prologue", "ch1", "Ch 2", "ch_03", "ch10", "ch10.5", "ch11"], chapter_rank)
  expect is_rising(["第９話", "第10話", "第１１話"], chapter_rank)
}

test "numbers sort by value" (a: u32, b: u32, zeros: u8) {
  expect (page_rank("p{a.zero_pad(zeros)}.png") < page_rank("p{b}.png")) == (a < b)
}

test "finds names that don't say which is first" {
  expect ties(["p01.png", "p1.psd", "p2.png"], page_rank) == [("p01.png", "p1.psd")]
  expect ties([], page_rank) == []
}

test "a half chapter follows its whole one, even if their names go on" {
  expect is_rising(["ch10 The Gate", "ch10.5 Bonus", "ch11 Rain"], chapter_rank)
  expect is_rising(["第10話", "第10.5話", "第11話"], chapter_rank)
}

// The claims about order take the ranks as given, so a model checks those. A name is a list of
// these terms, in any spelling.
type Term = number(SmallNumber) | word(Word)
type SmallNumber = Int where 0 <= it <= 11

// These are in order. The last two only begin with the kanji for 3 and 2, so they aren't numbers.
table Word | plain: Str | other: Str {
  a        | "a"        | "A"
  ab       | "ab"       | "Ａb"
  ga       | "が"       | "か\u{3099}"
  crescent | "三日月"   | "三日月"
  couple   | "二人"     | "二人"
}

fn spell(terms: [Term], style: u8) -> Text {
  separator = [" ", ".", "_", " - "][style % 4]
  is_plain = style / 4 % 2 == 0
  is_tight = style / 8 % 2 == 0
  var name = ""
  for at, term in terms {
    is_new_kind = at == 0 or (terms[at - 1] is :word(_)) != (term is :word(_))
    if not (is_tight and is_new_kind) { name.add(separator) }
    name.add(match term {
      :number(number) => number.zero_pad(if is_plain { 1 } else { 3 })
      :word(word) => if is_plain { word.plain } else { word.other }
    })
  }

  name
}

// The first term that differs decides.
fn is_earlier(one: [Term], other: [Term]) -> Bool {
  for at, term in one {
    rival = other.get(at) else return false
    if term == rival { continue }
    follows_number = at > 0 and one[at - 1] is :number(_)
    return match (term, rival) {
      (:number(x), :number(y)) => x < y
      (:word(x), :word(y)) => Int(x) < Int(y)
      (:number(_), :word(_)) => not follows_number
      (:word(_), :number(_)) => follows_number
    }
  }

  one.size < other.size
}

test "names sort by their words and numbers, and tie only if those are the same" (
  start: List<Term>,
  ends: [List<Term>; 2],
  styles: [u8; 2],
) {
  one = start + ends[0]
  for other in [one, start + ends[1]] {
    a = spell(one, styles[0])
    b = spell(other, styles[1])
    for (left, right) in [
      (chapter_rank(a), chapter_rank(b)),
      (page_rank("{a}.tif"), page_rank("{b}.png")),
    ] {
      expect (left < right) == is_earlier(one, other)
      expect (left == right) == (one == other)
    }
  }
}

test "chapters that are numbered in kanji sort by their numbers" {
  expect is_rising(["第一話", "第二話", "第三話", "第四話", "第十話", "第十一話"], chapter_rank)
  expect is_rising(["第壱話", "第弐話", "第参話", "第伍話", "第拾話", "第弐拾話"], chapter_rank)
}

const kanji_digits: List<Text> = ["〇", "一", "二", "三", "四", "五", "六", "七", "八", "九"]

// Writes 210 as 二百十, and as 二一〇.
fn in_kanji(number: Int) -> [Text; 2] {
  var with_units = "", by_digit = ""
  for (size, unit) in [(1000, "千"), (100, "百"), (10, "十"), (1, "")] {
    digit = number / size % 10
    if number >= size { by_digit.add(kanji_digits[digit]) }
    if digit > 1 or (digit == 1 and size == 1) { with_units.add(kanji_digits[digit]) }
    if digit > 0 { with_units.add(unit) }
  }

  [with_units, by_digit]
}

test "a number has the same place in kanji as in digits" {
  (start, end) =
    each(("第", "話"), ("第", "夜"), ("其の", ""), ("", "話"), ("ch ", " Rain"), ("", ""))
  for number in 1..=2100 {
    for numeral in in_kanji(number) {
      expect chapter_rank("{start}{numeral}{end}") == chapter_rank("{start}{number}{end}")
    }
  }
}

// Each other way to write a numeral, after its plain form.
const other_numerals: List<(Text, Text)> = [
  ("二十", "廿"),
  ("三十", "卅"),
  ("四十", "卌"),
  ("〇", "零"),
  ("一", "壱壹"),
  ("二", "弐貳貮"),
  ("三", "参參"),
  ("四", "肆"),
  ("五", "伍"),
  ("六", "陸"),
  ("七", "漆"),
  ("八", "捌"),
  ("九", "玖"),
  ("十", "拾"),
  ("百", "佰"),
  ("千", "仟"),
]

test "a number has the same place whichever of its numerals are written another way" {
  number = each(1..=2100)
  [with_units, by_digit] = in_kanji(number)

  // A zero may stand for a place that's skipped, as in 百〇五.
  with_zero = if number / 100 % 10 == 0 {
    with_units.replace("千", "千〇")
  } else if number / 10 % 10 == 0 {
    with_units.replace("百", "百〇")
  } else {
    with_units
  }

  var spellings = Set.of([with_units, by_digit, with_zero])
  for (plain, others) in other_numerals {
    for spelling in spellings.keys() {
      for other in others.chars { _ = spellings.add(spelling.replace(plain, "{other}")) }
    }
  }

  for spelling in spellings {
    expect chapter_rank("第{spelling}話") == chapter_rank("第{number}話")
  }
}

test "no other kanji is read as a number" {
  numerals = other_numerals.map(((plain, others)) => plain + others).join("")
  for code in 0x3400..0xa000 {
    kanji_text = "{Char.of(u32(code)) else panic("it's below the surrogates")}"
    is_one_word = chapter_rank("第{kanji_text}話").size == 1
    expect is_one_word != numerals.contains(kanji_text)
  }
}

test "a word that begins with a numeral isn't put among the numbered chapters" {
  expect is_rising(["01", "10_七人の侍", "10.5", "四コマ"], chapter_rank)
}

test "formal numerals have the same values as plain ones" {
  for number, numeral in "零壱弐参肆伍陸漆捌玖拾".char_list() {
    expect page_rank("{numeral}.png") == page_rank("{number}.png")
  }
}

test "a circled number or a fraction doesn't run into the number before it" {
  expect is_rising(["ch1①", "ch1②", "ch2", "ch10", "ch10½", "ch13"], chapter_rank)
}

test "no character but a digit changes the number that it's next to" {
  for code in 1..0x20000 {
    mark = Char.of(u32(code)) else continue
    if unicode.is_digit(mark) { continue }
    expect is_rising(["ch1{mark}", "ch2"], chapter_rank)
    expect chapter_rank("ch{mark}10") == chapter_rank("ch{mark}-10")
  }
}

// Each style of circled number, after the value of its first.
const circled_styles: List<(Int, Text)> = [
  (0, "⓪①②③④⑤⑥⑦⑧⑨⑩⑪⑫⑬⑭⑮⑯⑰⑱⑲⑳㉑㉒㉓㉔㉕"),
  (26, "㉖㉗㉘㉙㉚㉛㉜㉝㉞㉟㊱㊲㊳㊴㊵㊶㊷㊸㊹㊺㊻㊼㊽㊾㊿"),
  (0, "⓿❶❷❸❹❺❻❼❽❾❿⓫⓬⓭⓮⓯⓰⓱⓲⓳⓴"),
  (1, "➀➁➂➃➄➅➆➇➈➉"),
  (1, "➊➋➌➍➎➏➐➑➒➓"),
  (1, "⓵⓶⓷⓸⓹⓺⓻⓼⓽⓾"),
]

test "every circled number is a number of its own, whatever stands beside it" {
  (first, signs) = each(circled_styles)
  beside = each("", "p", "0", "7", "７", "十", "話", ".", "½", "²", "⒈", "⑴", "③", "⑳", "❾")
  for at, sign in signs.char_list() {
    expect chapter_rank("{beside}{sign}{beside}") == chapter_rank("{beside}-{first + at}-{beside}")
  }
}

test "any other sign is read as its plain form is" {
  circled_signs = circled_styles.map(style => style.1).join("")
  for code in 0x80..0x20000 {
    sign = Char.of(u32(code)) else continue
    if circled_signs.contains("{sign}") { continue }
    plain = unicode.nfkc("{sign}")
    expect chapter_rank("{sign}") == chapter_rank(plain)
    has_number = chapter_rank("{sign}").any(part => part.kind != word_kind)
    expect not has_number or plain.chars.any(char => char.is_digit() or kanji.is_numeral(char))
  }
}
