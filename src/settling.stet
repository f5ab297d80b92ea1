// Tells whether two chapters' names settle which is first, or leave it to a list.
import ./ranks { Part, Rank, chapter_rank, fraction_kind, part_of, rank_of, word_kind }
import ./tokens { Token }

pub spec fn comes_before_without_words(earlier: Str, later: Str) -> Bool {
  if chapter_rank(earlier) returns a {
    if chapter_rank(later) returns b { a < b and not first_differ_at_words(a, b) }
  }
}

spec fn first_differ_at_words(a: Rank, b: Rank) -> Bool {
  any at in 0..min(a.size, b.size) {
    a[..at] == b[..at] and a[at] != b[at] and a[at].kind == word_kind and b[at].kind == word_kind
  }
}

// Whether the names alone leave no doubt that these chapters come in this order.
pub fn is_settled(earlier: Str, later: Str) -> Bool {
  claim if result { comes_before_without_words(earlier, later) }

  (a, b) = (tokens.split(earlier), tokens.split(later))
  at = settling_part(rank_of(a), rank_of(b)) else return false
  not is_doubtful_half(a, b) and decimals_agree(a, b, at)
}

// Returns where two ranks first differ, if that puts `a` first without comparing two words: it ends
// there, both have a number, or it has a word where `b` has a further number.
fn settling_part(a: Rank, b: Rank) -> Size? {
  claim if result is not none { a < b and not first_differ_at_words(a, b) }

  for at, part in b {
    rival = a.get(at) else return at
    if rival != part {
      return if rival < part and part.kind != word_kind { at } else { none }
    }
  }

  none
}

// Whether they would change places if only a point could make a half chapter. The 7 in
// "ch10 7 Samurai" may put it after ch10.5, or be part of its title.
fn is_doubtful_half(earlier: [Token], later: [Token]) -> Bool {
  rank_with_fractions(earlier) > rank_with_fractions(later)
}

fn rank_with_fractions(name: [Token]) -> Rank {
  name.map(token => {
    part = part_of(token)
    if token.may_be_fraction() { Part { ..part, kind: fraction_kind } } else { part }
  })
}

// Whether reading them as decimals gives the order that their tokens at `settled_at` do. The tokens
// before it count too, since a rank can't tell 1.5 from 1.05.
fn decimals_agree(earlier: [Token], later: [Token], settled_at: Size) -> Bool {
  for at, token in earlier.first_items(settled_at + 1) {
    (some(a), some(b)) = (token.decimals(), later[at].decimals()) else continue
    if a > b or (a == b and at == settled_at) { return false }
  }

  true
}
