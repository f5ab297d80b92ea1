// These tests run the real main on a simulated machine.
import server/scenarios { CommandResult, run_command, write_file }
import ./drafts { Draft, Drafts }
import ./command/helpers {
  Kind, expected_preview, files_under, put, put_every_kind, refusal, with_book,
}
import ./command/model_checks { check_advice }

pub fn with_machine(scene: fn()) { scenarios.run(main, autostart: false, scene) }

test "previews the facing pairs" with scenarios {
  with_book(() => {
    expect run_command("book --section 4") == CommandResult { stdout: expected_preview }
  })
}

test "lines up wide names, defuses odd ones, and says what it left out" with scenarios {
  with_machine(() => {
    put("第1話", "1.png 2\u{1b}.png 3.png", "")
    write_file("book/ch2.zip", "")
    expect run_command("book -s 1").stdout.lines() == [
      "     left page | right page (read first)",
      "第1話/1.png  1 | (front cover)",
      "第1話/3.png  3 | 2  第1話/2\u{fffd}.png",
      "",
      "Left out ch2.zip, which isn't a chapter or a filler",
      "3 pages in 3 sections of 1: 3 of story, and 0 of 0 fillers",
    ]
  })
}

test "no name can forge a line of the summary or of a refusal" with scenarios {
  with_machine(() => {
    put("ch1", "1.png", "")
    write_file("book/a\nb", "")
    expect run_command("book -s 1").stdout.lines().last_items(2) == [
      "Left out a\u{fffd}b, which isn't a chapter or a filler",
      "1 page in 1 section of 1: 1 of story, and 0 of 0 fillers",
    ]

    write_file("book/ch1/a\nb", "")
    expect run_command("book -s 1")
      == refusal("ch1: a\u{fffd}b isn't a page file (to leave it out, add an \"ignore\" note)")
  })
}

test "says why a book can't be made" with scenarios {
  with_book(() => {
    expect run_command("book -s 16") == refusal("the book needs 11 fillers, but has 4 in fillers/")

    put("ch9", "", "no-filler-before 1.png\nspread 1.png 2.png")
    expect run_command("book -s 4") == refusal(
      "the spread at ch9/1.png would start on the left, and a filler that would move it is ruled out by \"no-filler-before\" on ch9/1.png"
    )

    put("ch9", "", "spread 1.png 2.png\nsurprise 4.png")
    expect run_command("book -s 4") == refusal(
      "the surprise at ch9/4.png would start on the left, and needs a \"filler-before\" note on it, or on a page between ch9/1.png and it"
    )

    put("ch9", "", "ad 5.png")
    expect run_command("book -s 4") == refusal("ch9/notes.txt:1: 5.png isn't in this chapter")
  })
}

test "exits with 2 for a wrong command line or a book that can't be read" with scenarios {
  with_book(() => {
    expect run_command("gone -s 4")
      == CommandResult { exit_code: 2, stderr: "stager: gone: no such file or folder\n" }
    expect run_command("book").exit_code == 2
    expect run_command("book -s 0").exit_code == 2
  })
}

test "a refusal names just the notes that are in the way, and advises only what works" (
  chapters: Drafts,
) with scenarios {
  check_advice(chapters)
  check_advice(chapters, opens_ads: true)
}

// Generated books seldom have both a place that's ruled out and one that could be opened.
test "the advice works, whatever notes and chapter break are between two surprises" with scenarios {
  pieces = List.filled_by(4, at => drafts.Piece {
    first: drafts.Sheet { is_surprise: at is 0 | 3, is_corrected: false, follows_ad: false },
    second: none,
    filler_notes: if at == 0 { :neither } else { each(drafts.FillerNotes.all) },
  })

  check_advice(pieces.chunks(each(2..=4)).map(part => {
    Draft { pieces: copy part, ends_with_ad: false, ignored: none, are_notes_reversed: false }
  }))
}

test "a chapter whose name starts with a dot isn't dropped without a word" with scenarios {
  with_machine(() => {
    put("ch1", "1.png", "")
    put("...and then", "1.png", "")
    expect run_command("book -s 1").stdout.lines().last_items(2) == [
      "Left out ...and then, since its name starts with a dot",
      "1 page in 1 section of 1: 1 of story, and 0 of 0 fillers",
    ]
  })
}

test "however a page or its folder is named, the preview accounts for it" with scenarios {
  start = each("", ".", "..", ".hack", "_", "~", "#")
  (folder, file, shown) = each(
    ("ch1", "{start}2.png", "ch1/{start}2.png"),
    ("fillers", "{start}2.png", "fillers/{start}2.png"),
    ("{start}ch2", "1.png", "{start}ch2"),
  )

  with_machine(() => {
    put("ch1", "1.png", "")
    put("fillers", "z.png")
    put(folder, file, "")
    expect run_command("book -s 2").stdout.contains(shown)
  })
}

const example = embed "../example/"

test "the example book is previewed as README.md shows" with scenarios {
  with_machine(() => {
    for (name, contents) in example { write_file("example/{name}", contents) }
    expect run_command("example --section 8").stdout.lines() == [
      "                left page | right page (read first)",
      "            ch9/p1.svg  1 | (front cover)",
      "   ch9/p3.svg [spread]  3 | 2  ch9/p2.svg [spread]",
      "fillers/1-sketches.svg  5 | 4  ch9/p5.svg",
      "           ch10/p2.svg  7 | 6  ch10/p1-fixed.svg [corrects p1.svg]",
      "             (back cover) | 8  ch10/p3.svg [surprise]",
      "",
      "Dropped the ad ch9/p4.svg",
      "8 pages in 1 section of 8: 7 of story, and 1 of 2 fillers",
    ]
  })
}

test "an empty page isn't sent to the printer" with scenarios {
  with_machine(() => {
    put("ch1", "p1.png", "")
    write_file("book/ch1/p2.png", "")
    expect run_command("book -s 2 -o out") == refusal("ch1/p2.png is an empty file")
    expect files_under("out") == []
  })
}

test "a book is refused for just those of its empty files that would be printed" (empty: List<Kind>)
    with scenarios {
  with_machine(() => {
    put_every_kind(kind => if empty.has(kind) { "" } else { "x" })
    before = files_under("")
    previewed = run_command("book -s 6")
    copied = run_command("book -s 6 -o print")
    harmful = Kind.all.filter(kind => kind.is_printed and empty.has(kind))
    if harmful.is_empty() {
      expect previewed.exit_code == 0 and copied.exit_code == 0
      expect files_under("print") == List.filled_by(6, at => "print/00{at + 1}.png=x")
    } else {
      stderr = harmful.map(kind => "stager: {kind.path} is an empty file\n").join("")
      expect previewed == CommandResult { exit_code: 1, stderr } and copied == previewed
      expect files_under("") == before
    }
  })
}

test "empty files that aren't printed do no harm" with scenarios {
  with_machine(() => {
    put("ch9", "p1.png p3-fixed.png", "ad p2.png\ncorrection p3.png p3-fixed.png\n")
    for folder in ["ch10 The Gate", "ch10.5 Bonus", "ch11"] { put(folder, "p1.png", "") }
    put("fillers", "a.png")
    for file in ["ch9/p2.png", "ch9/p3.png", "fillers/b.png"] { write_file("book/{file}", "") }
    expect run_command("book -s 2") == CommandResult {
      stdout: """
                      left page | right page (read first)
                  ch9/p1.png  1 | (front cover)
        ch10 The Gate/p1.png  3 | 2  ch9/p3-fixed.png [corrects p3.png]
                 ch11/p1.png  5 | 4  ch10.5 Bonus/p1.png
                   (back cover) | 6  fillers/a.png

        Dropped the ad ch9/p2.png
        6 pages in 3 sections of 2: 5 of story, and 1 of 2 fillers

        """,
    }
  })
}

test "a refusal names the no-filler-before that's in the way" with scenarios {
  with_machine(() => {
    put("ch1", "p1.png p2.png", "surprise p2.png\n")
    put(
      "ch2",
      "p1.png",
      "surprise p1.png\nno-filler-before p1.png\n{each("", "filler-before p1.png")}",
    )
    put("fillers", "a.png")
    expect run_command("book -s 1") == refusal(
      "the surprise at ch2/p1.png would start on the left, and a filler that would move it is ruled out by \"no-filler-before\" on ch2/p1.png"
    )
  })
}

test "a refusal offers another place, and blames no note that's inside a spread" with scenarios {
  with_machine(() => {
    spreads = "spread 1.png 2.png\nspread 4.png 5.png\nno-filler-before 2.png"
    put("ch1", "1.png 2.png 3.png 4.png 5.png", "{spreads}\nno-filler-before 4.png")
    put("fillers", "a.png b.png")
    expect run_command("book -s 1") == refusal(
      "the spread at ch1/4.png would start on the left, and a filler that would move it is ruled out by \"no-filler-before\" on ch1/4.png (a \"filler-before\" note on ch1/3.png would allow one there)"
    )

    put("ch1", "", "{spreads}\nno-filler-before 4.png\nfiller-before 3.png")
    expect run_command("book -s 1").exit_code == 0
  })
}
