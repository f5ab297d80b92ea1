// What a file's name says: whether it's a page, and where it comes in the order.
import unicode
import ./tokens { Token }

const page_extensions: List<Text> = [
  "ai", "avif", "bmp", "eps", "gif", "jp2", "jpeg", "jpg", "jxl", "pdf", "png", "psb", "psd", "svg",
  "tif", "tiff", "webp",
]

// Returns the name's extension in lower case, or "" if it has none.
pub fn extension(name: Str) -> Text { (name.cut_last('.').1 else "").lower_ascii() }

pub fn is_page(name: Str) -> Bool { page_extensions.has(extension(name)) }

// Whether it's hidden, or something that a file manager leaves in folders.
pub fn is_clutter(name: Str) -> Bool {
  name.starts_with(".") or name.lower_ascii() is "thumbs.db" | "desktop.ini"
}

// Whether it's hidden and may be someone's work, unlike the files that a Mac makes for itself.
pub fn is_hidden_work(name: Str) -> Bool {
  name.starts_with(".") and not name.starts_with("._") and name != ".DS_Store"
}

// A Mac may spell "が" as two characters in a file's name, where an editor writes one.
pub fn normalized(name: Str) -> Text { unicode.nfc(name) }

// The words and numbers of a name, which sort as a person expects: p9, p10, p10a, p10.5, p11.
pub type Rank = List<(Int, Int, Text)>

// The kinds of part in a Rank, in their order. A number that follows another comes after any word,
// so that "ch10 The Gate" is before "ch10.5 Bonus".
type Part = number | word | further_number | fraction

pub fn chapter_rank(name: Str) -> Rank { rank_of(tokens.split(name)) }

// Each token gives the part at its own position.
fn rank_of(name: [Token]) -> Rank { name.map(part_of) }

fn part_of(token: Token) -> (Int, Int, Text) {
  if not token.is_number { return (Int(Part.word), 0, token.text) }

  // Comparing sizes and then digits works for numbers of any length.
  digits = token.text[token.text.skip(0, "0")..]
  (Int(if token.follows_number { Part.further_number } else { Part.number }), digits.size, digits)
}

pub fn page_rank(name: Str) -> Rank { chapter_rank(name.cut_last('.').0) }

pub fn in_order(names: [Text], rank: fn(Str) -> Rank) -> List<Text> {
  claim is_permutation(result, names)
  claim every at in 1..result.size { rank(result[at - 1]) <= rank(result[at]) }

  pairs = names.map(name => (rank(name), copy name))
  spec unsorted = pairs
  proof ranks_can_be_sorted(unsorted)
  ranked = pairs.sorted()
  prove unsorted.map(pair => pair.1) == names
  proof permutation_map(ranked, unsorted, pair => pair.1)
  prove every pair in ranked { rank(pair.1) == pair.0 }
  prove every at in 1..ranked.size { not (ranked[at] < ranked[at - 1]) }
  prove every at in 1..ranked.size { ranked[at - 1].0 <= ranked[at].0 }
  ranked.map(pair => pair.1)
}

proof fn ranks_can_be_sorted(pairs: [(Rank, Text)]) {
  claim is_strict_weak_order(pairs, (a, b) => a < b)
}

// Returns the neighbors in a sorted list whose names don't say which is first, as with p1 and p01.
pub fn ties(sorted: [Text], rank: fn(Str) -> Rank) -> List<(Text, Text)> {
  claim result.is_empty() == every at in 1..sorted.size { rank(sorted[at - 1]) != rank(sorted[at]) }

  var found = List<(Text, Text)>()
  for at in 1..sorted.size {
    if rank(sorted[at - 1]) == rank(sorted[at]) { found.push((sorted[at - 1], sorted[at])) }
  }

  found
}

pub spec fn comes_before_without_words(earlier: Str, later: Str) -> Bool {
  if chapter_rank(earlier) returns a {
    if chapter_rank(later) returns b { a < b and not first_differ_at_words(a, b) }
  }
}

spec fn first_differ_at_words(a: Rank, b: Rank) -> Bool {
  any at in 0..min(a.size, b.size) {
    a[..at] == b[..at] and a[at] != b[at] and a[at].0 == Int(Part.word) and b[at].0 == a[at].0
  }
}

// Whether the names alone leave no doubt that these chapters come in this order.
pub fn is_settled(earlier: Str, later: Str) -> Bool {
  claim if result { comes_before_without_words(earlier, later) }

  (a, b) = (tokens.split(earlier), tokens.split(later))
  at = settling_part(rank_of(a), rank_of(b)) else return false
  not is_doubtful_half(a, b) and decimals_agree(a, b, at)
}

// Returns where two ranks first differ, if that puts `a` first without comparing two words: it ends
// there, both have a number, or it has a word where `b` has a further number.
fn settling_part(a: Rank, b: Rank) -> Size? {
  claim if result is not none { a < b and not first_differ_at_words(a, b) }

  for at, part in b {
    rival = a.get(at) else return at
    if rival != part {
      return if rival < part and part.0 != Int(Part.word) { at } else { none }
    }
  }

  none
}

// Whether they would change places if only a point could make a half chapter. The 7 in
// "ch10 7 Samurai" may put it after ch10.5, or be part of its title.
fn is_doubtful_half(earlier: [Token], later: [Token]) -> Bool {
  rank_with_fractions(earlier) > rank_with_fractions(later)
}

fn rank_with_fractions(name: [Token]) -> Rank {
  name.map(token => {
    part = part_of(token)
    if token.may_be_fraction() { (Int(Part.fraction), part.1, part.2) } else { part }
  })
}

// Whether reading them as decimals gives the order that their tokens at `settled_at` do. The tokens
// before it count too, since a rank can't tell 1.5 from 1.05.
fn decimals_agree(earlier: [Token], later: [Token], settled_at: Size) -> Bool {
  for at, token in earlier.first_items(settled_at + 1) {
    (some(a), some(b)) = (token.decimals(), later[at].decimals()) else continue
    if a > b or (a == b and at == settled_at) { return false }
  }

  true
}
