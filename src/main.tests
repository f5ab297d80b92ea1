// These tests run the real main on a simulated machine.
import server/scenarios { CommandResult, run_command, write_file }
import ./drafts { Draft, Drafts }
import ./extras { Extra, Extras, plain_fillers }
import ./command/helpers {
  Kind, expected_preview, files_under, put, put_every_kind, refusal, with_book,
}
import ./command/model_checks { Small, check_advice, check_book, check_extras }

pub fn with_machine(scene: fn()) { scenarios.run(main, autostart: false, scene) }

test "previews the facing pairs" with scenarios {
  with_book(() => {
    expect run_command("book --section 4") == CommandResult { stdout: expected_preview }
  })
}

test "lines up wide names, defuses odd ones, and says what it left out" with scenarios {
  with_machine(() => {
    put("第1話", "1.png 2\u{1b}.png 3.png", "")
    write_file("book/ch2.zip", "")
    expect run_command("book -s 1").stdout.lines() == [
      "     left page | right page (read first)",
      "第1話/1.png  1 | (front cover)",
      "第1話/3.png  3 | 2  第1話/2\u{fffd}.png",
      "",
      "Left out ch2.zip, which isn't a chapter or a filler",
      "3 pages in 3 sections of 1: 3 of story, and 0 of 0 fillers",
    ]
  })
}

test "no name can forge a line of the summary or of a refusal" with scenarios {
  with_machine(() => {
    put("ch1", "1.png", "")
    write_file("book/a\nb", "")
    expect run_command("book -s 1").stdout.lines().last_items(2) == [
      "Left out a\u{fffd}b, which isn't a chapter or a filler",
      "1 page in 1 section of 1: 1 of story, and 0 of 0 fillers",
    ]

    write_file("book/ch1/a\nb", "")
    expect run_command("book -s 1")
      == refusal("ch1: a\u{fffd}b isn't a page file (to leave it out, add an \"ignore\" note)")
  })
}

test "says why a book can't be made" with scenarios {
  with_book(() => {
    expect run_command("book -s 16") == refusal("the book needs 11 fillers, but has 4 in fillers/")

    put("ch9", "", "no-filler-before 1.png\nspread 1.png 2.png")
    expect run_command("book -s 4") == refusal(
      "the spread at ch9/1.png would start on the left, and a filler that would move it is ruled out by \"no-filler-before\" on ch9/1.png"
    )

    put("ch9", "", "spread 1.png 2.png\nsurprise 4.png")
    expect run_command("book -s 4") == refusal(
      "the surprise at ch9/4.png would start on the left, and needs a \"filler-before\" note on it, or on a page between ch9/1.png and it"
    )

    put("ch9", "", "ad 5.png")
    expect run_command("book -s 4") == refusal("ch9/notes.txt:1: 5.png isn't in this chapter")
  })
}

test "exits with 2 for a wrong command line or a book that can't be read" with scenarios {
  with_book(() => {
    expect run_command("gone -s 4")
      == CommandResult { exit_code: 2, stderr: "stager: gone: no such file or folder\n" }
    expect run_command("book").exit_code == 2
    expect run_command("book -s 0").exit_code == 2
  })
}

type Few = Int where 0 <= it <= 8
type Section = Int where 1 <= it <= 32

test "any book is copied out by the rules, or refused because it can't be" (
  chapters: Drafts,
  filler_count: Few,
  section: Section,
) with scenarios {
  with_machine(() => check_book("book", chapters, filler_count, section))
}

test "a book that can be made needs just so many fillers, and leaves any others" (
  chapters: Drafts,
  spare: Few,
  section: Section,
) with scenarios {
  possible = drafts.mended(chapters)
  story = drafts.write_out(possible).story
  total = drafts.shortest_total(story, story.size + section, section) else panic("it was mended")
  needed = total - story.size
  with_machine(() => {
    check_book("enough", possible, needed + spare, section)
    if needed > 0 { check_book("short", possible, needed - 1, section) }
  })
}

test "a refusal names just the notes that are in the way, and advises only what works" (
  chapters: Drafts,
) with scenarios {
  check_advice(chapters)
  check_advice(chapters, opens_ads: true)
}

// Generated books seldom have both a place that's ruled out and one that could be opened.
test "the advice works, whatever notes and chapter break are between two surprises" with scenarios {
  pieces = List.filled_by(4, at => drafts.Piece {
    first: drafts.Sheet { is_surprise: at is 0 | 3, is_corrected: false, follows_ad: false },
    second: none,
    filler_notes: if at == 0 { :neither } else { each(drafts.FillerNotes.all) },
  })

  check_advice(pieces.chunks(each(2..=4)).map(part => {
    Draft { pieces: copy part, ends_with_ad: false, ignored: none, are_notes_reversed: false }
  }))
}

test "a chapter whose name starts with a dot isn't dropped without a word" with scenarios {
  with_machine(() => {
    put("ch1", "1.png", "")
    put("...and then", "1.png", "")
    expect run_command("book -s 1").stdout.lines().last_items(2) == [
      "Left out ...and then, since its name starts with a dot",
      "1 page in 1 section of 1: 1 of story, and 0 of 0 fillers",
    ]
  })
}

test "however a page or its folder is named, the preview accounts for it" with scenarios {
  start = each("", ".", "..", ".hack", "_", "~", "#")
  (folder, file, shown) = each(
    ("ch1", "{start}2.png", "ch1/{start}2.png"),
    ("fillers", "{start}2.png", "fillers/{start}2.png"),
    ("{start}ch2", "1.png", "{start}ch2"),
  )

  with_machine(() => {
    put("ch1", "1.png", "")
    put("fillers", "z.png")
    put(folder, file, "")
    expect run_command("book -s 2").stdout.contains(shown)
  })
}

const example = embed "../example/"

test "the example book is previewed as README.md shows" with scenarios {
  with_machine(() => {
    for (name, contents) in example { write_file("example/{name}", contents) }
    expect run_command("example --section 8").stdout.lines() == [
      "                left page | right page (read first)",
      "            ch9/p1.svg  1 | (front cover)",
      "   ch9/p3.svg [spread]  3 | 2  ch9/p2.svg [spread]",
      "fillers/1-sketches.svg  5 | 4  ch9/p5.svg",
      "           ch10/p2.svg  7 | 6  ch10/p1-fixed.svg [corrects p1.svg]",
      "             (back cover) | 8  ch10/p3.svg [surprise]",
      "",
      "Dropped the ad ch9/p4.svg",
      "8 pages in 1 section of 8: 7 of story, and 1 of 2 fillers",
    ]
  })
}

test "an empty page isn't sent to the printer" with scenarios {
  with_machine(() => {
    put("ch1", "p1.png", "")
    write_file("book/ch1/p2.png", "")
    expect run_command("book -s 2 -o out") == refusal("ch1/p2.png is an empty file")
    expect files_under("out") == []
  })
}

test "a book is refused for just those of its empty files that would be printed" (empty: List<Kind>)
    with scenarios {
  with_machine(() => {
    put_every_kind(kind => if empty.has(kind) { "" } else { "x" })
    before = files_under("")
    previewed = run_command("book -s 6")
    copied = run_command("book -s 6 -o print")
    harmful = Kind.all.filter(kind => kind.is_printed and empty.has(kind))
    if harmful.is_empty() {
      expect previewed.exit_code == 0 and copied.exit_code == 0
      expect files_under("print") == List.filled_by(6, at => "print/00{at + 1}.png=x")
    } else {
      stderr = harmful.map(kind => "stager: {kind.path} is an empty file\n").join("")
      expect previewed == CommandResult { exit_code: 1, stderr } and copied == previewed
      expect files_under("") == before
    }
  })
}

test "empty files that aren't printed do no harm" with scenarios {
  with_machine(() => {
    put("ch9", "p1.png p3-fixed.png", "ad p2.png\ncorrection p3.png p3-fixed.png\n")
    for folder in ["ch10 The Gate", "ch10.5 Bonus", "ch11"] { put(folder, "p1.png", "") }
    put("fillers", "a.png")
    for file in ["ch9/p2.png", "ch9/p3.png", "fillers/b.png"] { write_file("book/{file}", "") }
    expect run_command("book -s 2") == CommandResult {
      stdout: """
                      left page | right page (read first)
                  ch9/p1.png  1 | (front cover)
        ch10 The Gate/p1.png  3 | 2  ch9/p3-fixed.png [corrects p3.png]
                 ch11/p1.png  5 | 4  ch10.5 Bonus/p1.png
                   (back cover) | 6  fillers/a.png

        Dropped the ad ch9/p2.png
        6 pages in 3 sections of 2: 5 of story, and 1 of 2 fillers

        """,
    }
  })
}

test "a refusal names the no-filler-before that's in the way" with scenarios {
  with_machine(() => {
    put("ch1", "p1.png p2.png", "surprise p2.png\n")
    put(
      "ch2",
      "p1.png",
      "surprise p1.png\nno-filler-before p1.png\n{each("", "filler-before p1.png")}",
    )
    put("fillers", "a.png")
    expect run_command("book -s 1") == refusal(
      "the surprise at ch2/p1.png would start on the left, and a filler that would move it is ruled out by \"no-filler-before\" on ch2/p1.png"
    )
  })
}

test "a refusal offers another place, and blames no note that's inside a spread" with scenarios {
  with_machine(() => {
    spreads = "spread 1.png 2.png\nspread 4.png 5.png\nno-filler-before 2.png"
    put("ch1", "1.png 2.png 3.png 4.png 5.png", "{spreads}\nno-filler-before 4.png")
    put("fillers", "a.png b.png")
    expect run_command("book -s 1") == refusal(
      "the spread at ch1/4.png would start on the left, and a filler that would move it is ruled out by \"no-filler-before\" on ch1/4.png (a \"filler-before\" note on ch1/3.png would allow one there)"
    )

    put("ch1", "", "{spreads}\nno-filler-before 4.png\nfiller-before 3.png")
    expect run_command("book -s 1").exit_code == 0
  })
}

test "front pages open the book, and back pages close it after the padding" with scenarios {
  with_machine(() => {
    put("ch1", "p1.png p2.png p3.png", "spread p2.png p3.png\n")
    put("ch2", "p1.png", "")
    put(
      "fillers",
      "a.png b.png colophon.png contents.png title.png z.png",
      "front title.png\nfront contents.png\nback colophon.png\n",
    )

    expect run_command("book -s 8 -o out") == CommandResult {
      stdout: """
                           left page | right page (read first)
        fillers/title.png [front]  1 | (front cover)
                       ch1/p1.png  3 | 2  fillers/contents.png [front]
              ch1/p3.png [spread]  5 | 4  ch1/p2.png [spread]
                    fillers/a.png  7 | 6  ch2/p1.png
                        (back cover) | 8  fillers/colophon.png [back]

        8 pages in 1 section of 8: 4 of story, and 4 of 6 fillers
        Copied 8 pages to out

        """,
    }

    expect files_under("out") == [
      "out/001.png=fillers/title.png",
      "out/002.png=fillers/contents.png",
      "out/003.png=ch1/p1.png",
      "out/004.png=ch1/p2.png",
      "out/005.png=ch1/p3.png",
      "out/006.png=ch2/p1.png",
      "out/007.png=fillers/a.png",
      "out/008.png=fillers/colophon.png",
    ]
  })
}

test "a filler can't be both a front page and a back page" with scenarios {
  with_machine(() => {
    put("ch1", "p1.png p2.png p3.png", "")
    put("fillers", "a.png", "front a.png\nback a.png\n")
    expect run_command("book -s 4")
      == refusal("fillers/notes.txt:2: a.png already has its place, from line 1")
  })
}

test "a filler waits for the end of the chapter that it follows" with scenarios {
  with_machine(() => {
    put("ch1", "p1.png p2.png", "")
    put("ch2", "p1.png p2.png p3.png", "surprise p1.png\n")
    put("fillers", "a.png b.png c.png", "after ch2 a.png\n")
    expect run_command("book -s 4") == CommandResult {
      stdout: """
                           left page | right page (read first)
                       ch1/p1.png  1 | (front cover)
                    fillers/b.png  3 | 2  ch1/p2.png
                       ch2/p2.png  5 | 4  ch2/p1.png [surprise]
        fillers/a.png [after ch2]  7 | 6  ch2/p3.png
                        (back cover) | 8  fillers/c.png

        8 pages in 2 sections of 4: 5 of story, and 3 of 3 fillers

        """,
    }
  })
}

fn unfilled(number: Int) -> CommandResult {
  refusal(
    "no filler may go on page {number}, since fillers/notes.txt rules out each of the unused ones"
  )
}

test "a book is refused at the first page that no filler may go on" with scenarios {
  with_machine(() => {
    put("ch1", "p1.png p2.png", "")
    put("ch2", "p1.png", "surprise p1.png\n")
    put("fillers", "a.png b.png", "after ch2 a.png\nafter ch2 b.png\n")
    expect run_command("book -s 4 -o out") == unfilled(3)
    expect files_under("out") == []
  })
}

test "a filler spread waits for two pages that face each other" with scenarios {
  with_machine(() => {
    put("ch1", "p1.png p2.png p3.png p4.png", "")
    put("fillers", "a.png b.png c.png d.png e.png", "spread a.png b.png\nafter ch1 a.png\n")
    expect run_command("book -s 8") == CommandResult {
      stdout: """
                                    left page | right page (read first)
                                ch1/p1.png  1 | (front cover)
                                ch1/p3.png  3 | 2  ch1/p2.png
                             fillers/c.png  5 | 4  ch1/p4.png
        fillers/b.png [after ch1] [spread]  7 | 6  fillers/a.png [after ch1] [spread]
                                 (back cover) | 8  fillers/d.png

        8 pages in 1 section of 8: 4 of story, and 4 of 5 fillers

        """,
    }

    expect run_command("book -s 10") == refusal("the book needs 6 fillers, but has 5 in fillers/")
  })
}

test "a book can't open with a front spread" with scenarios {
  with_machine(() => {
    put("ch1", "p1.png p2.png", "")
    put("fillers", "map1.png map2.png", "front map1.png\nspread map1.png map2.png\n")
    expect run_command("book -s 4")
      == refusal("the spread at fillers/map1.png would start on the left")
  })
}

test "--scatter deals out the padding, and needs no notes" with scenarios {
  with_machine(() => {
    put("ch1", "p1.png", "")
    put("ch2", "p1.png p2.png", "filler-before p2.png\n")
    put("ch3", "p1.png", "no-filler-before p1.png\n")
    put("ch4", "p1.png p2.png", "surprise p1.png\n")
    put("fillers", "a.png b.png c.png d.png e.png f.png g.png h.png i.png j.png")
    expect run_command("book -s 16 --scatter") == CommandResult {
      stdout: """
                left page | right page (read first)
           ch1/p1.png   1 | (front cover)
        fillers/b.png   3 | 2   fillers/a.png
           ch2/p2.png   5 | 4   ch2/p1.png
        fillers/c.png   7 | 6   ch3/p1.png
        fillers/e.png   9 | 8   fillers/d.png
           ch4/p2.png  11 | 10  ch4/p1.png [surprise]
        fillers/g.png  13 | 12  fillers/f.png
        fillers/i.png  15 | 14  fillers/h.png
             (back cover) | 16  fillers/j.png

        16 pages in 1 section of 16: 6 of story, and 10 of 10 fillers

        """,
    }
  })
}

test "--scatter works with a list of chapters and every kind of filler note" with scenarios {
  filler_notes = """
    front title.png
    spread map1.png map2.png
    front map1.png
    back colophon.png
    after "ch1 The Gate" a.png
    spread c.png d.png
    after Prologue c.png

    """
  with_machine(() => {
    put("Prologue", "p1.png p2.png", "no-filler-before p1.png\n")
    put("ch1 The Gate", "p1.png p2.png p3.png", "ad p2.png\n")
    put("Epilogue", "p1.png", "")
    put("fillers", "a.png b.png c.png colophon.png d.png e.png f.png")
    put("fillers", "map1.png map2.png title.png z.png", filler_notes)
    write_file("book/chapters.txt", "Prologue\n\"ch1 The Gate\"\nEpilogue\n")
    expect run_command("book -s 16 --scatter") == CommandResult {
      stdout: """
                                          left page | right page (read first)
                      fillers/title.png [front]   1 | (front cover)
              fillers/map2.png [front] [spread]   3 | 2   fillers/map1.png [front] [spread]
                                Prologue/p2.png   5 | 4   Prologue/p1.png
        fillers/d.png [after Prologue] [spread]   7 | 6   fillers/c.png [after Prologue] [spread]
                            ch1 The Gate/p3.png   9 | 8   ch1 The Gate/p1.png
                                  fillers/b.png  11 | 10  fillers/a.png [after ch1 The Gate]
                                  fillers/e.png  13 | 12  Epilogue/p1.png
                                  fillers/z.png  15 | 14  fillers/f.png
                                       (back cover) | 16  fillers/colophon.png [back]

        Dropped the ad ch1 The Gate/p2.png
        16 pages in 1 section of 16: 5 of story, and 11 of 11 fillers

        """,
    }
  })
}

test "any fillers are placed by their notes, or refused because they can't be" (
  chapters: Drafts,
  noted: Extras,
  section: Small,
) with scenarios {
  check_extras(drafts.mended(chapters), noted, section)
}

// Most of the books above run out of fillers, or have a front or back spread on the left.
test "with fillers to spare, each page takes the first that may go there" (
  chapters: Drafts,
  noted: Extras,
  section: Small,
) with scenarios {
  fitting = noted.map(extra => {
    Extra { ..extra, is_spread: extra.is_spread and extra.note is not :front | :back }
  })

  check_extras(drafts.mended(chapters), fitting + plain_fillers, section + 8)
}

test "any three fillers are placed by their notes, in a book with room for them" with scenarios {
  sheet = drafts.Sheet { is_surprise: false, is_corrected: false, follows_ad: false }
  piece = drafts.Piece { first: sheet, second: none, filler_notes: :neither }
  chapter = Draft { pieces: [piece], ends_with_ad: false, ignored: none, are_notes_reversed: false }
  noted = List.filled_by(3, at => Extra {
    note: each(extras.Note.front, :back, :after(u8(at % 2))),
    is_spread: each(false, true),
    line_key: u8(2 - at),
  })

  // After an odd number of front pages, this needs a filler between its two pages.
  surprise = drafts.Sheet { ..sheet, is_surprise: true }
  opening = Draft {
    ..chapter,
    pieces: [
      drafts.Piece { ..piece, filler_notes: :forbidden },
      drafts.Piece { ..piece, first: surprise, filler_notes: :allowed },
    ],
  }

  check_extras([opening, chapter], noted + plain_fillers[..5], 9)
}
