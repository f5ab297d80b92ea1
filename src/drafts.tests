// Generated books, and what the rules say about them. It uses none of the program's code or types.

// One story page. Its correction, if it has one, is a file of another kind.
pub data Sheet { is_surprise: Bool, is_corrected: Bool, follows_ad: Bool }

pub type FillerNotes = neither | allowed | forbidden | both

// A page, or a spread if it has a second half.
pub data Piece { first: Sheet, second: Sheet?, filler_notes: FillerNotes }

pub table Ignored | file: Str {
  page            | "6a.png"  // which would come between the halves of an opening spread
  document        | "script.doc"
  folder          | "scans/1.png"
}

pub data Draft { pieces: Pieces, ends_with_ad: Bool, ignored: Ignored?, are_notes_reversed: Bool }

pub type Pieces = List<Piece> where 1 <= it.size <= 4
pub type Drafts = List<Draft> where 1 <= it.size <= 3

// What the rules say about one story page.
pub data Wanted {
  source: Text,
  noted_as: Text,      // its folder, and the name that notes know it by
  labels: List<Text>,  // what the preview says of it
  starts_pair: Bool,
  may_follow_filler: Bool,
  starts_chapter: Bool,
  is_second_half: Bool,
  has_no_filler_note: Bool,
  is_ad_place: Bool,  // only an ad lets a filler go before it
}

// A book's chapters as they're saved, with paths that start at the book's folder.
pub data Written {
  files: List<Text> = [],
  notes: List<(Text, Text)> = [],  // each notes file, with its text
  story: List<Wanted> = [],
  ads: List<Text> = [],
}

// With `opens_ads`, the rules are those of --ad-places.
pub fn write_out(drafts: [Draft], opens_ads: Bool = false) -> Written {
  var written = Written {}

  // Chapter and page numbers pass from one digit to two, where a plain sort would go wrong.
  for at, draft in drafts { written.add_chapter("ch{at + 9}", draft, opens_ads) }
  written
}

fn Written.add_chapter(edit self, folder: Str, draft: Draft, opens_ads: Bool) {
  var files = List<Text>(), lines = List<Text>(), ads = List<Text>()
  for at, piece in draft.pieces {
    sheets = [piece.first, piece.second].filter_map(sheet => sheet)
    start = 4 * at + 6
    for half, sheet in sheets {
      number = start + 2 * half
      page = "{number}.png"
      fix = "fix{number}.TIF"
      files.push(page)
      if sheet.follows_ad { ads.push("{number - 1}.png") }
      if sheet.is_surprise { lines.push("surprise {page}") }
      if sheet.is_corrected {
        files.push(fix)
        lines.push("correction {page} {fix}")
      }

      var labels = List<Text>()
      if sheet.is_corrected { labels.push("corrects {page}") }
      if sheets.size == 2 { labels.push("spread") }
      if half == 0 and sheets.any(either => either.is_surprise) { labels.push("surprise") }

      is_ad_place =
        opens_ads and sheet.follows_ad and at > 0 and half == 0 and piece.filler_notes is :neither
      @story.push(Wanted {
        source: "{folder}/{if sheet.is_corrected { fix } else { page }}",
        noted_as: "{folder}/{page}",
        labels,
        starts_pair: half == 0 and (sheets.size == 2 or sheet.is_surprise),
        may_follow_filler: is_ad_place or (half == 0 and piece.filler_notes.allow_fillers(at == 0)),
        starts_chapter: at == 0 and half == 0,
        is_second_half: half == 1,
        has_no_filler_note: half == 0 and piece.filler_notes is :forbidden | :both,
        is_ad_place,
      })
    }

    if sheets.size == 2 { lines.push("spread {start}.png {start + 2}.png") }
    if piece.filler_notes is :allowed | :both { lines.push("filler-before {start}.png") }
    if piece.filler_notes is :forbidden | :both { lines.push("no-filler-before {start}.png") }
  }

  if draft.ends_with_ad { ads.push("99.png") }
  for ad in ads {
    files.push(ad)
    lines.push("ad {ad}")
    @ads.push("{folder}/{ad}")
  }

  if draft.ignored is some(ignored) {
    files.push(ignored.file)
    lines.push("ignore {ignored.file.cut('/').0}")
  }

  if draft.are_notes_reversed { lines.reverse() }
  @files.append(files.map(file => "{folder}/{file}"))
  @notes.push(("{folder}/notes.txt", lines.join("\n")))
}

table FillerNotes.allow_fillers(self, starts_chapter: Bool) -> Bool {
  :allowed | _    => true
  :neither | true => true
  _        | _    => false
}

// Follows every number of fillers that could have been used so far, page by page.
pub fn shortest_total(wanted: [Wanted], filler_count: Int, section: Int) -> Int? {
  counts = List.filled_by(filler_count + 1, used => used)
  var possible: List<Int> = [0]
  for at, page in wanted {
    possible = counts.filter(used => {
      possible.any(before => before == used or (before < used and page.may_follow_filler))
        and (not page.starts_pair or (at + used + 1) % 2 == 0)
    })
  }

  counts
    .filter(used => possible.any(before => before <= used))
    .map(used => wanted.size + used)
    .filter(total => total % section == 0)
    .min()
}

// Returns the story pages that have a filler before them, by their positions. Whenever a page is on
// the wrong side, it tries every allowed place, and takes the best of those that help.
pub fn filler_places(wanted: [Wanted]) -> List<Int> {
  var places = List<Int>()
  for at in 0..wanted.size {
    if are_on_their_sides(wanted[..=at], places) { continue }
    helpful = List.filled_by(at + 1, place => place).filter(place => {
      wanted[place].may_follow_filler and are_on_their_sides(wanted[..=at], places + [place])
    })

    best = helpful.last_where(place => wanted[place].starts_chapter)
      else helpful.last_where(place => not wanted[place].is_ad_place)
      else helpful.last()
    places.push(best else panic("the book can be made"))
  }

  places
}

fn are_on_their_sides(wanted: [Wanted], places: [Int]) -> Bool {
  every at, page in wanted {
    not page.starts_pair or (at + 1 + places.count(place => place <= at)) % 2 == 0
  }
}

// Whether enough fillers would put every page on its side.
pub fn can_be_made(drafts: [Draft], opens_ads: Bool) -> Bool {
  can_be_numbered(write_out(drafts, opens_ads).story)
}

fn can_be_numbered(story: [Wanted]) -> Bool { shortest_total(story, story.size, 1) is not none }

// Finds the first page that can't be on its side, and returns each page before which allowing a
// filler would put it there. That's empty if the book can be made.
pub fn helpful_places(wanted: [Wanted]) -> List<Wanted> {
  places = List.filled_by(wanted.size, at => at)
  stuck = places.first_where(at => not can_be_numbered(wanted[..=at])) else return []
  places[..=stuck].filter_map(place => {
    var opened = copy wanted[..=stuck]
    opened[place].may_follow_filler = not wanted[place].is_second_half
    if can_be_numbered(opened) { wanted[place] } else { none }
  })
}

// Most generated books can't be made. This allows a filler before each piece that gets in the way.
// With `opens_ads`, it does that by an ad wherever one would do.
pub fn mended(drafts: [Draft], opens_ads: Bool = false) -> List<Draft> {
  var chapters = List<Draft>()
  for at, draft in drafts {
    chapters.push(draft)
    for last in 0..draft.pieces.size {
      so_far = Draft { ..draft, pieces: copy chapters[at].pieces[..=last] }
      if can_be_made(chapters[..at] + [so_far], opens_ads) { continue }

      edit piece = chapters[at].pieces[last]
      if opens_ads and last > 0 {
        piece.first.follows_ad = true
        piece.filler_notes = :neither
      } else {
        piece.filler_notes = :allowed
      }
    }
  }

  chapters
}
