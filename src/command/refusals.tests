// Books that are refused for their notes, their layout or an empty page, and what each refusal
// says.
import server/scenarios { CommandResult, run_command, write_file }
import ../drafts { Draft, Drafts }
import ../extras { Extras }
import ../main { with_machine }
import ./helpers { Kind, files_under, put, put_chapters, put_every_kind, refusal, with_book }
import ./model_checks { check_advice }

test "says why a book can't be made" with scenarios {
  with_book(() => {
    expect run_command("book -s 16") == refusal("the book needs 11 fillers, but has 4 in fillers/")

    put("ch9", "", "no-filler-before 1.png\nspread 1.png 2.png")
    expect run_command("book -s 4") == refusal(
      "the spread at ch9/1.png would start on the left, and a filler that would move it is ruled out by \"no-filler-before\" on ch9/1.png"
    )

    put("ch9", "", "spread 1.png 2.png\nsurprise 4.png")
    expect run_command("book -s 4") == refusal(
      "the surprise at ch9/4.png would start on the left, and needs a \"filler-before\" note on it, or on a page between ch9/1.png and it"
    )

    put("ch9", "", "ad 5.png")
    expect run_command("book -s 4") == refusal("ch9/notes.txt:1: 5.png isn't in this chapter")
  })
}

test "one run names the mistakes in a chapter's notes, and then in the fillers'" with scenarios {
  with_machine(() => {
    put_chapters(["ch1 The Gate"])
    put("ch2", "1.png", "ad 2.png\n")
    put("fillers", "a.png", "# Extras\n\nafter ch1 The Gate a.png\n")
    expect run_command("book -s 2") == refusal(
      "ch2/notes.txt:1: 2.png isn't in this chapter\nstager: fillers/notes.txt:3: \"after\" takes a chapter's name and a file name (put quotes around one with spaces)"
    )
  })
}

test "a refusal names the no-filler-before that's in the way" with scenarios {
  with_machine(() => {
    put("ch1", "p1.png p2.png", "surprise p2.png\n")
    put(
      "ch2",
      "p1.png",
      "surprise p1.png\nno-filler-before p1.png\n{each("", "filler-before p1.png")}",
    )
    put("fillers", "a.png")
    expect run_command("book -s 1") == refusal(
      "the surprise at ch2/p1.png would start on the left, and a filler that would move it is ruled out by \"no-filler-before\" on ch2/p1.png"
    )
  })
}

test "a refusal offers another place, and blames no note that's inside a spread" with scenarios {
  with_machine(() => {
    spreads = "spread 1.png 2.png\nspread 4.png 5.png\nno-filler-before 2.png"
    put("ch1", "1.png 2.png 3.png 4.png 5.png", "{spreads}\nno-filler-before 4.png")
    put("fillers", "a.png b.png")
    expect run_command("book -s 1") == refusal(
      "the spread at ch1/4.png would start on the left, and a filler that would move it is ruled out by \"no-filler-before\" on ch1/4.png (a \"filler-before\" note on ch1/3.png would allow one there)"
    )

    put("ch1", "", "{spreads}\nno-filler-before 4.png\nfiller-before 3.png")
    expect run_command("book -s 1").exit_code == 0
  })
}

test "a refusal names just the notes that are in the way, and advises only what works" (
  chapters: Drafts,
) with scenarios {
  check_advice(chapters)
  check_advice(chapters, opens_ads: true)
}

// Generated books seldom have both a place that's ruled out and one that could be opened.
test "the advice works, whatever notes and chapter break are between two surprises" with scenarios {
  pieces = List.filled_by(4, at => drafts.Piece {
    first: drafts.Sheet { is_surprise: at is 0 | 3, is_corrected: false, follows_ad: false },
    second: none,
    filler_notes: if at == 0 { :neither } else { each(drafts.FillerNotes.all) },
  })

  check_advice(pieces.chunks(each(2..=4)).map(part => {
    Draft { pieces: copy part, ends_with_ad: false, ignored: none, are_notes_reversed: false }
  }))
}

test "an empty page isn't sent to the printer" with scenarios {
  with_machine(() => {
    put("ch1", "p1.png", "")
    write_file("book/ch1/p2.png", "")
    expect run_command("book -s 2 -o out") == refusal("ch1/p2.png is an empty file")
    expect files_under("out") == []
  })
}

test "a book is refused for just those of its empty files that would be printed" (empty: List<Kind>)
    with scenarios {
  with_machine(() => {
    put_every_kind(kind => if empty.has(kind) { "" } else { "x" })
    before = files_under("")
    previewed = run_command("book -s 6")
    copied = run_command("book -s 6 -o print")
    harmful = Kind.all.filter(kind => kind.is_printed and empty.has(kind))
    if harmful.is_empty() {
      expect previewed.exit_code == 0 and copied.exit_code == 0
      expect files_under("print") == List.filled_by(6, at => "print/00{at + 1}.png=x")
    } else {
      stderr = harmful.map(kind => "stager: {kind.path} is an empty file\n").join("")
      expect previewed == CommandResult { exit_code: 1, stderr } and copied == previewed
      expect files_under("") == before
    }
  })
}

test "empty files that aren't printed do no harm" with scenarios {
  with_machine(() => {
    put("ch9", "p1.png p3-fixed.png", "ad p2.png\ncorrection p3.png p3-fixed.png\n")
    for folder in ["ch10 The Gate", "ch10.5 Bonus", "ch11"] { put(folder, "p1.png", "") }
    put("fillers", "a.png")
    for file in ["ch9/p2.png", "ch9/p3.png", "fillers/b.png"] { write_file("book/{file}", "") }
    expect run_command("book -s 2") == CommandResult {
      stdout: """
                      left page | right page (read first)
                  ch9/p1.png  1 | (front cover)
        ch10 The Gate/p1.png  3 | 2  ch9/p3-fixed.png [corrects p3.png]
                 ch11/p1.png  5 | 4  ch10.5 Bonus/p1.png
                   (back cover) | 6  fillers/a.png

        Dropped the ad ch9/p2.png
        6 pages in 3 sections of 2: 5 of story, and 1 of 2 fillers

        """,
    }
  })
}
