// Short ways to write a story in a test.
import ./story { Gap, Half, Page }

// Each `.` is a plain page, `!` a surprise, and `()` a spread. Fillers may go at a `|`, which is a
// chapter break, at a `_`, and at a `$`, which is an ad's place. The pages are named 1, 2, 3 and so
// on.
pub fn sketch(marks: Str) -> List<Page> {
  var pages = List<Page>(), gap = Gap.closed
  for mark in marks.bytes {
    if mark is '|' | '_' | '$' {
      gap = match mark {
        '|' => :chapter_break
        '_' => :mid_chapter
        else => :ad_place
      }

      continue
    }

    half: Half? = match mark {
      '(' => :first
      ')' => :second
      else => none
    }

    pages.push(Page { chapter: "c", name: "{pages.size + 1}", half, is_surprise: mark == '!', gap })
    gap = :closed
  }

  pages
}
