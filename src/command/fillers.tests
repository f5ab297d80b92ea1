// How many fillers a book gets and where they go, with their notes and with --scatter.
import server/scenarios { CommandResult, run_command, write_file }
import ../drafts { Draft, Drafts }
import ../extras { Extra, Extras, plain_fillers }
import ../main { with_machine }
import ./helpers { files_under, put, refusal }
import ./model_checks { Small, check_book, check_extras }

type Few = Int where 0 <= it <= 8
type Section = Int where 1 <= it <= 32

fn unfilled(number: Int) -> CommandResult {
  refusal(
    "no filler may go on page {number}, since fillers/notes.txt rules out each of the unused ones"
  )
}

test "any book is copied out by the rules, or refused because it can't be" (
  chapters: Drafts,
  filler_count: Few,
  section: Section,
) with scenarios {
  with_machine(() => check_book("book", chapters, filler_count, section))
}

test "a book that can be made needs just so many fillers, and leaves any others" (
  chapters: Drafts,
  spare: Few,
  section: Section,
) with scenarios {
  possible = drafts.mended(chapters)
  story = drafts.write_out(possible).story
  total = drafts.shortest_total(story, story.size + section, section) else panic("it was mended")
  needed = total - story.size
  with_machine(() => {
    check_book("enough", possible, needed + spare, section)
    if needed > 0 { check_book("short", possible, needed - 1, section) }
  })
}

test "front pages open the book, and back pages close it after the padding" with scenarios {
  with_machine(() => {
    put("ch1", "p1.png p2.png p3.png", "spread p2.png p3.png\n")
    put("ch2", "p1.png", "")
    put(
      "fillers",
      "a.png b.png colophon.png contents.png title.png z.png",
      "front title.png\nfront contents.png\nback colophon.png\n",
    )

    expect run_command("book -s 8 -o out") == CommandResult {
      stdout: """
                           left page | right page (read first)
        fillers/title.png [front]  1 | (front cover)
                       ch1/p1.png  3 | 2  fillers/contents.png [front]
              ch1/p3.png [spread]  5 | 4  ch1/p2.png [spread]
                    fillers/a.png  7 | 6  ch2/p1.png
                        (back cover) | 8  fillers/colophon.png [back]

        8 pages in 1 section of 8: 4 of story, and 4 of 6 fillers
        Copied 8 pages to out

        """,
    }

    expect files_under("out") == [
      "out/001.png=fillers/title.png",
      "out/002.png=fillers/contents.png",
      "out/003.png=ch1/p1.png",
      "out/004.png=ch1/p2.png",
      "out/005.png=ch1/p3.png",
      "out/006.png=ch2/p1.png",
      "out/007.png=fillers/a.png",
      "out/008.png=fillers/colophon.png",
    ]
  })
}

test "a filler can't be both a front page and a back page" with scenarios {
  with_machine(() => {
    put("ch1", "p1.png p2.png p3.png", "")
    put("fillers", "a.png", "front a.png\nback a.png\n")
    expect run_command("book -s 4")
      == refusal("fillers/notes.txt:2: a.png already has its place, from line 1")
  })
}

test "a book can't open with a front spread" with scenarios {
  with_machine(() => {
    put("ch1", "p1.png p2.png", "")
    put("fillers", "map1.png map2.png", "front map1.png\nspread map1.png map2.png\n")
    expect run_command("book -s 4")
      == refusal("the spread at fillers/map1.png would start on the left")
  })
}

test "a filler waits for the end of the chapter that it follows" with scenarios {
  with_machine(() => {
    put("ch1", "p1.png p2.png", "")
    put("ch2", "p1.png p2.png p3.png", "surprise p1.png\n")
    put("fillers", "a.png b.png c.png", "after ch2 a.png\n")
    expect run_command("book -s 4") == CommandResult {
      stdout: """
                           left page | right page (read first)
                       ch1/p1.png  1 | (front cover)
                    fillers/b.png  3 | 2  ch1/p2.png
                       ch2/p2.png  5 | 4  ch2/p1.png [surprise]
        fillers/a.png [after ch2]  7 | 6  ch2/p3.png
                        (back cover) | 8  fillers/c.png

        8 pages in 2 sections of 4: 5 of story, and 3 of 3 fillers

        """,
    }
  })
}

test "a book is refused at the first page that no filler may go on" with scenarios {
  with_machine(() => {
    put("ch1", "p1.png p2.png", "")
    put("ch2", "p1.png", "surprise p1.png\n")
    put("fillers", "a.png b.png", "after ch2 a.png\nafter ch2 b.png\n")
    expect run_command("book -s 4 -o out") == unfilled(3)
    expect files_under("out") == []
  })
}

test "a filler spread waits for two pages that face each other" with scenarios {
  with_machine(() => {
    put("ch1", "p1.png p2.png p3.png p4.png", "")
    put("fillers", "a.png b.png c.png d.png e.png", "spread a.png b.png\nafter ch1 a.png\n")
    expect run_command("book -s 8") == CommandResult {
      stdout: """
                                    left page | right page (read first)
                                ch1/p1.png  1 | (front cover)
                                ch1/p3.png  3 | 2  ch1/p2.png
                             fillers/c.png  5 | 4  ch1/p4.png
        fillers/b.png [after ch1] [spread]  7 | 6  fillers/a.png [after ch1] [spread]
                                 (back cover) | 8  fillers/d.png

        8 pages in 1 section of 8: 4 of story, and 4 of 5 fillers

        """,
    }

    expect run_command("book -s 10") == refusal("the book needs 6 fillers, but has 5 in fillers/")
  })
}

test "--scatter deals out the padding, and needs no notes" with scenarios {
  with_machine(() => {
    put("ch1", "p1.png", "")
    put("ch2", "p1.png p2.png", "filler-before p2.png\n")
    put("ch3", "p1.png", "no-filler-before p1.png\n")
    put("ch4", "p1.png p2.png", "surprise p1.png\n")
    put("fillers", "a.png b.png c.png d.png e.png f.png g.png h.png i.png j.png")
    expect run_command("book -s 16 --scatter") == CommandResult {
      stdout: """
                left page | right page (read first)
           ch1/p1.png   1 | (front cover)
        fillers/b.png   3 | 2   fillers/a.png
           ch2/p2.png   5 | 4   ch2/p1.png
        fillers/c.png   7 | 6   ch3/p1.png
        fillers/e.png   9 | 8   fillers/d.png
           ch4/p2.png  11 | 10  ch4/p1.png [surprise]
        fillers/g.png  13 | 12  fillers/f.png
        fillers/i.png  15 | 14  fillers/h.png
             (back cover) | 16  fillers/j.png

        16 pages in 1 section of 16: 6 of story, and 10 of 10 fillers

        """,
    }
  })
}

test "--scatter works with a list of chapters and every kind of filler note" with scenarios {
  filler_notes = """
    front title.png
    spread map1.png map2.png
    front map1.png
    back colophon.png
    after "ch1 The Gate" a.png
    spread c.png d.png
    after Prologue c.png

    """
  with_machine(() => {
    put("Prologue", "p1.png p2.png", "no-filler-before p1.png\n")
    put("ch1 The Gate", "p1.png p2.png p3.png", "ad p2.png\n")
    put("Epilogue", "p1.png", "")
    put("fillers", "a.png b.png c.png colophon.png d.png e.png f.png")
    put("fillers", "map1.png map2.png title.png z.png", filler_notes)
    write_file("book/chapters.txt", "Prologue\n\"ch1 The Gate\"\nEpilogue\n")
    expect run_command("book -s 16 --scatter") == CommandResult {
      stdout: """
                                          left page | right page (read first)
                      fillers/title.png [front]   1 | (front cover)
              fillers/map2.png [front] [spread]   3 | 2   fillers/map1.png [front] [spread]
                                Prologue/p2.png   5 | 4   Prologue/p1.png
        fillers/d.png [after Prologue] [spread]   7 | 6   fillers/c.png [after Prologue] [spread]
                            ch1 The Gate/p3.png   9 | 8   ch1 The Gate/p1.png
                                  fillers/b.png  11 | 10  fillers/a.png [after ch1 The Gate]
                                  fillers/e.png  13 | 12  Epilogue/p1.png
                                  fillers/z.png  15 | 14  fillers/f.png
                                       (back cover) | 16  fillers/colophon.png [back]

        Dropped the ad ch1 The Gate/p2.png
        16 pages in 1 section of 16: 5 of story, and 11 of 11 fillers

        """,
    }
  })
}

test "any fillers are placed by their notes, or refused because they can't be" (
  chapters: Drafts,
  noted: Extras,
  section: Small,
) with scenarios {
  check_extras(drafts.mended(chapters), noted, section)
}

// Most of the books above run out of fillers, or have a front or back spread on the left.
test "with fillers to spare, each page takes the first that may go there" (
  chapters: Drafts,
  noted: Extras,
  section: Small,
) with scenarios {
  fitting = noted.map(extra => {
    Extra { ..extra, is_spread: extra.is_spread and extra.note is not :front | :back }
  })

  check_extras(drafts.mended(chapters), fitting + plain_fillers, section + 8)
}

test "any three fillers are placed by their notes, in a book with room for them" with scenarios {
  sheet = drafts.Sheet { is_surprise: false, is_corrected: false, follows_ad: false }
  piece = drafts.Piece { first: sheet, second: none, filler_notes: :neither }
  chapter = Draft { pieces: [piece], ends_with_ad: false, ignored: none, are_notes_reversed: false }
  noted = List.filled_by(3, at => Extra {
    note: each(extras.Note.front, :back, :after(u8(at % 2))),
    is_spread: each(false, true),
    line_key: u8(2 - at),
  })

  // After an odd number of front pages, this needs a filler between its two pages.
  surprise = drafts.Sheet { ..sheet, is_surprise: true }
  opening = Draft {
    ..chapter,
    pieces: [
      drafts.Piece { ..piece, filler_notes: :forbidden },
      drafts.Piece { ..piece, first: surprise, filler_notes: :allowed },
    ],
  }

  check_extras([opening, chapter], noted + plain_fillers[..5], 9)
}
