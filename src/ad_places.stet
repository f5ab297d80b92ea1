// Opens the places inside a chapter where its ads were dropped.
import ./chapter { Chapter }
import ./names
import ./story { Page }

// Returns the chapter's pages, with a place for a filler before each one that followed an ad. What
// the notes say about a place stands, and a spread is never split.
pub fn opened(found: Chapter) -> List<Page> {
  ads = found.ads.map(ad => names.page_rank(ad)).sorted()
  ranks = found.pages.map(page => names.page_rank(page.name))
  var pages = found.pages
  for at in 1..pages.size {
    if pages[at].gap is :closed
        and pages[at].half != :second
        and has_between(ads, ranks[at - 1], ranks[at]) {
      pages[at].gap = :ad_place
    }
  }

  pages
}

// Whether one of these ranks comes after `low` and before `high`, and ties with neither.
fn has_between(sorted: [names.Rank], low: names.Rank, high: names.Rank) -> Bool {
  sorted.get(sorted.partition_point(rank => rank <= low)) is some(next) and next < high
}
