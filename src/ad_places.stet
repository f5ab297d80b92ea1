// Opens the places inside a chapter where its ads were dropped.
import ./chapter { Chapter }
import ./chapter_rules { comes_before }
import ./ranks { Rank, page_rank }
import ./story { Page }

// Whether an ad's name falls between this page's and the one before it, and ties with neither.
spec fn follows_ad(chapter: Chapter, at: Int) -> Bool {
  0 < at < chapter.pages.size and any ad in chapter.ads {
    comes_before(chapter.pages[at - 1].name, ad) and comes_before(ad, chapter.pages[at].name)
  }
}

// Returns the chapter's pages, with a place for a filler before each one that followed an ad. What
// the notes say about a place stands, and a spread is never split.
pub fn opened(chapter: Chapter) -> List<Page> {
  claim result.size == chapter.pages.size
  claim every at, page in chapter.pages {
    if follows_ad(chapter, at) and page.gap == :closed and page.half != :second {
      result[at] == Page { ..page, gap: :ad_place }
    } else {
      result[at] == page
    }
  }

  // So nothing else changes, and no spread gets a place for a filler between its halves.
  claim story.adds_only_ad_places(result, chapter.pages)
  claim if story.has_whole_spreads(chapter.pages) { story.has_whole_spreads(result) }

  ads = sorted_ranks(chapter.ads)
  ranks = chapter.pages.map(page => page_rank(page.name))
  var pages = chapter.pages
  for at in 1..pages.size {
    prove follows_ad(chapter, at) == any rank in ads { ranks[at - 1] < rank and rank < ranks[at] }

    if pages[at].gap is :closed
        and pages[at].half != :second
        and has_between(ads, ranks[at - 1], ranks[at]) {
      pages[at].gap = :ad_place
    }
  }

  pages
}

fn sorted_ranks(files: [Text]) -> List<Rank> {
  claim every file in files { page_rank(file) returns _ and result.has(page_rank(file)) }

  claim every rank in result {
    any file in files { page_rank(file) == rank }
  }

  claim is_ascending(result)

  ranks = files.map(file => page_rank(file))
  prove is_strict_weak_order(ranks, (a, b) => a < b)
  ranks.sorted()
}

spec fn is_ascending(ranks: [Rank]) -> Bool {
  every at, rank in ranks {
    every earlier in 0..at { not (rank < ranks[earlier]) }
  }
}

// Whether one of these ranks comes after `low` and before `high`, and ties with neither.
fn has_between(sorted: [Rank], low: Rank, high: Rank) -> Bool {
  proved require is_ascending(sorted)
  claim result == any rank in sorted { low < rank and rank < high }

  first = sorted.partition_point(rank => not (low < rank))
  prove every at in 0..first { not (low < sorted[at]) }
  first < sorted.size and sorted[first] < high
}
