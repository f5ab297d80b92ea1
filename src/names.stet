// What a file's name says: whether it's a page, and where it comes in the order.
import unicode
import ./kanji

const page_extensions: List<Text> = [
  "ai", "avif", "bmp", "eps", "gif", "jp2", "jpeg", "jpg", "jxl", "pdf", "png", "psb", "psd", "svg",
  "tif", "tiff", "webp",
]

// Returns the name's extension in lower case, or "" if it has none.
pub fn extension(name: Str) -> Text { (name.cut_last('.').1 else "").lower_ascii() }

pub fn is_page(name: Str) -> Bool { page_extensions.has(extension(name)) }

// Whether it's hidden, or something that a file manager leaves in folders.
pub fn is_clutter(name: Str) -> Bool {
  name.starts_with(".") or name.lower_ascii() is "thumbs.db" | "desktop.ini"
}

// Whether it's hidden and may be someone's work, unlike the files that a Mac makes for itself.
pub fn is_hidden_work(name: Str) -> Bool {
  name.starts_with(".") and not name.starts_with("._") and name != ".DS_Store"
}

// A Mac may spell "が" as two characters in a file's name, where an editor writes one.
pub fn normalized(name: Str) -> Text { unicode.nfc(name) }

// The words and numbers of a name, which sort as a person expects: p9, p10, p10a, p10.5, p11.
pub type Rank = List<(Int, Int, Text)>

// The kinds of part in a Rank, in their order. A number that follows another comes after any word,
// so that "ch10 The Gate" is before "ch10.5 Bonus".
type Part = number | word | further_number | fraction

pub fn chapter_rank(name: Str) -> Rank { rank_of(name, after_point: :further_number) }

// `after_point` is the kind of part that the 5 in 10.5 is taken for.
fn rank_of(name: Str, after_point: Part) -> Rank {
  var rank = List<(Int, Int, Text)>(), next_number = Part.number
  for run in plain_runs(name) {
    text = text_of(run)
    match kind_of(run[0]) {
      :separator => if text == "." and next_number is :further_number { next_number = after_point }
      :letter => {
        // The 五 of 十.五の巻 begins a word, but may make a half chapter all the same.
        may_be_fraction = next_number is :fraction and kanji.is_numeral(run[0])
        rank.push((Int(if may_be_fraction { Part.fraction } else { Part.word }), 0, text))
        next_number = :number
      }
      :digit => {
        // Comparing sizes and then digits works for numbers of any length.
        digits = text[text.skip(0, "0")..]
        rank.push((Int(next_number), digits.size, digits))
        next_number = :further_number
      }
    }
  }

  rank
}

pub fn page_rank(name: Str) -> Rank { chapter_rank(name.cut_last('.').0) }

// Splits a name into runs of one kind of character, in lower case and with its numbers in plain
// digits. Its own digits are split off first, or "1½" would begin with 11. Each circled number is a
// run of its own.
fn plain_runs(name: Str) -> List<List<Char>> {
  var runs = List<List<Char>>()
  chars = name.char_list()
  for piece in chars.chunks_by(char => (unicode.is_digit(char), circled_value(char) is none)) {
    circled = piece.filter_map(char => circled_value(char))
    if not circled.is_empty() {
      runs.append(circled.map(number => "{number}".char_list()))
      continue
    }

    plain = unicode.lower(unicode.nfkc(text_of(piece))).char_list()
    for run in plain.chunks_by(char => kind_of(char)) {
      runs.append(kanji.split_at_numbers(run, continues_number: awaits_fraction(runs)))
    }
  }

  runs
}

// Whether they end like "第10.". A counter has yet to come, as in 第十.五夜, so what's next isn't a
// title, as it is in 10.七人の侍.
fn awaits_fraction(runs: [List<Char>]) -> Bool {
  runs.last_items(3) is [word, number, point]
    and word.last() == '第'
    and kind_of(number[0]) is :digit
    and point == ['.']
}

fn circled_value(char: Char) -> Int? {
  (first, value) = match char {
    '⓪' | '⓿' => (char, 0)
    '①'..='⑳' => ('①', 1)
    '㉑'..='㉟' => ('㉑', 21)
    '㊱'..='㊿' => ('㊱', 36)
    '❶'..='❿' => ('❶', 1)
    '⓫'..='⓴' => ('⓫', 11)
    '➀'..='➉' => ('➀', 1)
    '➊'..='➓' => ('➊', 1)
    '⓵'..='⓾' => ('⓵', 1)
    else => return none
  }

  value + Int(char) - Int(first)
}

fn text_of(chars: [Char]) -> Text { chars.map(char => "{char}").join("") }

type CharKind = digit | letter | separator

fn kind_of(char: Char) -> CharKind {
  match char {
    '0'..='9' => :digit
    'a'..='z' => :letter
    else => if Int(char) < 128 { :separator } else { :letter }
  }
}

pub fn in_order(names: [Text], rank: fn(Str) -> Rank) -> List<Text> {
  claim is_permutation(result, names)
  claim every at in 1..result.size { rank(result[at - 1]) <= rank(result[at]) }

  pairs = names.map(name => (rank(name), copy name))
  spec unsorted = pairs
  proof ranks_can_be_sorted(unsorted)
  ranked = pairs.sorted()
  prove unsorted.map(pair => pair.1) == names
  proof permutation_map(ranked, unsorted, pair => pair.1)
  prove every pair in ranked { rank(pair.1) == pair.0 }
  prove every at in 1..ranked.size { not (ranked[at] < ranked[at - 1]) }
  prove every at in 1..ranked.size { ranked[at - 1].0 <= ranked[at].0 }
  ranked.map(pair => pair.1)
}

proof fn ranks_can_be_sorted(pairs: [(Rank, Text)]) {
  claim is_strict_weak_order(pairs, (a, b) => a < b)
}

// Returns the neighbors in a sorted list whose names don't say which is first, as with p1 and p01.
pub fn ties(sorted: [Text], rank: fn(Str) -> Rank) -> List<(Text, Text)> {
  claim result.is_empty() == every at in 1..sorted.size { rank(sorted[at - 1]) != rank(sorted[at]) }

  var found = List<(Text, Text)>()
  for at in 1..sorted.size {
    if rank(sorted[at - 1]) == rank(sorted[at]) { found.push((sorted[at - 1], sorted[at])) }
  }

  found
}

pub spec fn comes_before_without_words(earlier: Str, later: Str) -> Bool {
  if chapter_rank(earlier) returns a {
    if chapter_rank(later) returns b { a < b and not first_differ_at_words(a, b) }
  }
}

spec fn first_differ_at_words(a: Rank, b: Rank) -> Bool {
  any at in 0..min(a.size, b.size) {
    a[..at] == b[..at] and a[at] != b[at] and a[at].0 == Int(Part.word) and b[at].0 == a[at].0
  }
}

// Whether the names alone leave no doubt that these chapters come in this order.
pub fn is_settled(earlier: Str, later: Str) -> Bool {
  claim if result { comes_before_without_words(earlier, later) }

  at = settling_part(chapter_rank(earlier), chapter_rank(later)) else return false
  not is_doubtful_half(earlier, later) and decimals_agree(earlier, later, at)
}

// Returns where two ranks first differ, if that puts `a` first without comparing two words: it ends
// there, both have a number, or it has a word where `b` has a further number.
fn settling_part(a: Rank, b: Rank) -> Size? {
  claim if result is not none { a < b and not first_differ_at_words(a, b) }

  for at, part in b {
    rival = a.get(at) else return at
    if rival != part {
      return if rival < part and part.0 != Int(Part.word) { at } else { none }
    }
  }

  none
}

// Whether they would change places if only a point could make a half chapter. The 7 in
// "ch10 7 Samurai" may put it after ch10.5, or be part of its title.
fn is_doubtful_half(earlier: Str, later: Str) -> Bool {
  rank_of(earlier, :fraction) > rank_of(later, :fraction)
}

// Whether reading them as decimals gives the order that their part at `settled_at` does. The parts
// before it count too, since a rank can't tell 1.5 from 1.05.
fn decimals_agree(earlier: Str, later: Str, settled_at: Size) -> Bool {
  theirs = decimals_of(later)
  for at, decimals in decimals_of(earlier).first_items(settled_at + 1) {
    (some(a), some(b)) = (decimals, theirs[at]) else continue
    if a > b or (a == b and at == settled_at) { return false }
  }

  true
}

// Returns an item for each part of the name's rank. For a number that follows a number and a point,
// it's the digits without their trailing zeros, which then sort as decimals do.
fn decimals_of(name: Str) -> List<Text?> {
  runs = plain_runs(name)
  var found = List<Text?>()
  for at, run in runs {
    if kind_of(run[0]) is :separator { continue }

    // Underscores around the point are passed over, so that 10_.5 beside 10_.25 needs a list too.
    is_decimal = at >= 2
      and kind_of(runs[at - 2][0]) is :digit
      and text_of(runs[at - 1]).trim_chars("_") == "."
      and kind_of(run[0]) is :digit
    size = run.find_last_where(char => char != '0').map(last => last + 1) else 0
    found.push(if is_decimal { text_of(run[..size]) } else { none })
  }

  found
}
