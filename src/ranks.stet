// Gives each name a rank, which says where it comes in the order.
import ./tokens { Token }

// The words and numbers of a name, which sort as a person expects: p9, p10, p10a, p10.5, p11.
pub type Rank = List<Part>

// Parts are compared field by field. With no leading zeros, that orders numbers of any length.
pub data Part { kind: Kind, digit_count: Size = 0, text: Text }

Part is Ordered

// The kinds of part, in their order. They're numbers because a variant's cases can't be compared. A
// number that follows another comes after any word, so that "ch10 The Gate" is before "ch10.5".
pub type Kind = Int where 0 <= it <= 3

const number_kind: Kind = 0
pub const word_kind: Kind = 1
const further_number_kind: Kind = 2
pub const fraction_kind: Kind = 3  // only for telling whether a half chapter is in doubt

pub fn chapter_rank(name: Str) -> Rank { rank_of(tokens.split(name)) }

pub fn page_rank(name: Str) -> Rank { chapter_rank(name.cut_last('.').0) }

// Each token gives the part at its own position.
pub fn rank_of(name: [Token]) -> Rank { name.map(part_of) }

pub fn part_of(token: Token) -> Part {
  if not token.is_number { return Part { kind: word_kind, text: token.text } }

  digits = token.text[token.text.skip(0, "0")..]
  kind = if token.follows_number { further_number_kind } else { number_kind }
  Part { kind, digit_count: digits.size, text: digits }
}

pub fn in_order(names: [Text], rank: fn(Str) -> Rank) -> List<Text> {
  claim is_permutation(result, names)
  claim every at in 1..result.size { rank(result[at - 1]) <= rank(result[at]) }

  pairs = names.map(name => (rank(name), copy name))
  spec unsorted = pairs
  proof ranks_can_be_sorted(unsorted)
  ranked = pairs.sorted()
  prove unsorted.map(pair => pair.1) == names
  proof permutation_map(ranked, unsorted, pair => pair.1)
  prove every pair in ranked { rank(pair.1) == pair.0 }
  prove every at in 1..ranked.size { not (ranked[at] < ranked[at - 1]) }
  prove every at in 1..ranked.size { ranked[at - 1].0 <= ranked[at].0 }
  ranked.map(pair => pair.1)
}

proof fn ranks_can_be_sorted(pairs: [(Rank, Text)]) {
  claim is_strict_weak_order(pairs, (a, b) => a < b)
}

// Returns the neighbors in a sorted list whose names don't say which is first, as with p1 and p01.
pub fn ties(sorted: [Text], rank: fn(Str) -> Rank) -> List<(Text, Text)> {
  claim result.is_empty() == every at in 1..sorted.size { rank(sorted[at - 1]) != rank(sorted[at]) }

  var pairs = List<(Text, Text)>()
  for at in 1..sorted.size {
    if rank(sorted[at - 1]) == rank(sorted[at]) { pairs.push((sorted[at - 1], sorted[at])) }
  }

  pairs
}
