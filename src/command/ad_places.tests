// The fillers that --ad-places lets go where an ad was.
import server/scenarios { CommandResult, run_command }
import ../drafts { Draft, Drafts }
import ../extras { Extras, plain_fillers }
import ../main { with_machine }
import ./helpers { files_under, numbered, put, put_generated, refusal }
import ./model_checks { Small, check_extras }

fn expect_refused_as_without_ad_places(message: Str) {
  put("fillers", numbered("f", 4))
  expect run_command("book -s 4") == refusal(message)
  expect run_command("book -s 4 --ad-places") == refusal(message)
}

test "a filler stands where an ad was, but only with --ad-places" with scenarios {
  with_machine(() => {
    put("ch1", numbered("p", 8), "spread p2.png p3.png\nad p4.png\nspread p6.png p7.png\n")
    put("fillers", numbered("f", 2))
    expect run_command("book -s 8") == refusal(
      "the spread at ch1/p6.png would start on the left, and needs a \"filler-before\" note on it, or on a page between ch1/p2.png and it"
    )

    expect run_command("book -s 8 --ad-places -o out") == CommandResult {
      stdout: """
                     left page | right page (read first)
                 ch1/p1.png  1 | (front cover)
        ch1/p3.png [spread]  3 | 2  ch1/p2.png [spread]
                 ch1/p5.png  5 | 4  fillers/f1.png
        ch1/p7.png [spread]  7 | 6  ch1/p6.png [spread]
                  (back cover) | 8  ch1/p8.png

        Dropped the ad ch1/p4.png
        8 pages in 1 section of 8: 7 of story, and 1 of 2 fillers
        Copied 8 pages to out

        """,
    }

    expect files_under("out") == [
      "out/001.png=ch1/p1.png",
      "out/002.png=ch1/p2.png",
      "out/003.png=ch1/p3.png",
      "out/004.png=fillers/f1.png",
      "out/005.png=ch1/p5.png",
      "out/006.png=ch1/p6.png",
      "out/007.png=ch1/p7.png",
      "out/008.png=ch1/p8.png",
    ]
  })
}

test "a chapter break or a filler-before place comes before a later ad's place" with scenarios {
  with_machine(() => {
    put("ch1", numbered("p", 2), "surprise p2.png\n")
    put(
      "ch2",
      numbered("p", 8),
      "ad p2.png\nsurprise p4.png\nfiller-before p5.png\nad p6.png\nsurprise p8.png\n",
    )
    put("fillers", numbered("f", 4))
    ran = run_command("book -s 4 --ad-places")
    expect ran == run_command("book -s 4")
    expect ran == CommandResult {
      stdout: """
                 left page | right page (read first)
            ch1/p1.png   1 | (front cover)
        fillers/f1.png   3 | 2   ch1/p2.png [surprise]
            ch2/p3.png   5 | 4   ch2/p1.png
        fillers/f2.png   7 | 6   ch2/p4.png [surprise]
            ch2/p7.png   9 | 8   ch2/p5.png
        fillers/f3.png  11 | 10  ch2/p8.png [surprise]
              (back cover) | 12  fillers/f4.png

        Dropped the ad ch2/p2.png
        Dropped the ad ch2/p6.png
        12 pages in 3 sections of 4: 8 of story, and 4 of 4 fillers

        """,
    }
  })
}

test "the latest ad's place is used, and a corrected page goes by its own name" with scenarios {
  with_machine(() => {
    ads = "ad p3.png\nad p6.png\nad p7.png"
    put(
      "ch1",
      "{numbered("p", 11)} fixed.png",
      "surprise p2.png\n{ads}\ncorrection p8.png fixed.png\nsurprise p10.png\n",
    )
    put("fillers", numbered("f", 4))
    expect run_command("book -s 4 --ad-places") == CommandResult {
      stdout: """
                 left page | right page (read first)
            ch1/p1.png   1 | (front cover)
            ch1/p4.png   3 | 2   ch1/p2.png [surprise]
        fillers/f1.png   5 | 4   ch1/p5.png
            ch1/p9.png   7 | 6   ch1/fixed.png [corrects p8.png]
           ch1/p11.png   9 | 8   ch1/p10.png [surprise]
        fillers/f3.png  11 | 10  fillers/f2.png
              (back cover) | 12  fillers/f4.png

        Dropped the ad ch1/p3.png
        Dropped the ad ch1/p6.png
        Dropped the ad ch1/p7.png
        12 pages in 3 sections of 4: 8 of story, and 4 of 4 fillers

        """,
    }
  })
}

test "no-filler-before keeps an ad's place closed" with scenarios {
  with_machine(() => {
    put(
      "ch1",
      numbered("p", 6),
      "surprise p2.png\nad p3.png\nno-filler-before p4.png\nsurprise p6.png\n",
    )
    expect_refused_as_without_ad_places(
      "the surprise at ch1/p6.png would start on the left, and a filler that would move it is ruled out by \"no-filler-before\" on ch1/p4.png (a \"filler-before\" note on ch1/p6.png would allow one there)"
    )
  })
}

test "ads at the ends of their chapters open no place between them" with scenarios {
  with_machine(() => {
    put("ch1", numbered("p", 3), "surprise p2.png\nad p3.png\n")
    put("ch2", numbered("p", 3), "ad p1.png\nno-filler-before p2.png\nsurprise p2.png\n")
    expect_refused_as_without_ad_places(
      "the surprise at ch2/p2.png would start on the left, and a filler that would move it is ruled out by \"no-filler-before\" on ch2/p2.png"
    )
  })
}

test "an ad whose name ties with a story page's opens no place" with scenarios {
  with_machine(() => {
    put("ch1", "{numbered("p", 5)} p3.tif", "surprise p2.png\nad p3.tif\nsurprise p5.png\n")
    expect_refused_as_without_ad_places(
      "the surprise at ch1/p5.png would start on the left, and needs a \"filler-before\" note on it, or on a page between ch1/p2.png and it"
    )
  })
}

test "no filler goes where an ad was between a spread's halves" with scenarios {
  with_machine(() => {
    put("ch1", numbered("p", 6), "spread p2.png p4.png\nad p3.png\nsurprise p6.png\n")
    expect_refused_as_without_ad_places(
      "the surprise at ch1/p6.png would start on the left, and needs a \"filler-before\" note on it, or on a page between ch1/p2.png and it"
    )
  })
}

test "--scatter deals no padding to an ad's place" with scenarios {
  with_machine(() => {
    put("ch1", numbered("p", 4), "surprise p2.png\nad p3.png\nsurprise p4.png\n")
    put("ch2", numbered("p", 4), "ad p2.png\n")
    put("fillers", numbered("f", 10))
    expect run_command("book -s 16 --ad-places --scatter") == CommandResult {
      stdout: """
                 left page | right page (read first)
            ch1/p1.png   1 | (front cover)
        fillers/f1.png   3 | 2   ch1/p2.png [surprise]
        fillers/f2.png   5 | 4   ch1/p4.png [surprise]
        fillers/f4.png   7 | 6   fillers/f3.png
            ch2/p1.png   9 | 8   fillers/f5.png
            ch2/p4.png  11 | 10  ch2/p3.png
        fillers/f7.png  13 | 12  fillers/f6.png
        fillers/f9.png  15 | 14  fillers/f8.png
              (back cover) | 16  fillers/f10.png

        Dropped the ad ch1/p3.png
        Dropped the ad ch2/p2.png
        16 pages in 1 section of 16: 6 of story, and 10 of 10 fillers

        """,
    }
  })
}

test "with --ad-places, any book is laid out by the rules, or refused because it can't be" (
  chapters: Drafts,
  noted: Extras,
  section: Small,
  is_mended: Bool,
) with scenarios {
  book_chapters: List<Draft> = if is_mended {
    drafts.mended(chapters, opens_ads: true)
  } else {
    chapters
  }

  check_extras(book_chapters, noted + plain_fillers, section, opens_ads: true)
}

// Generated books seldom have several kinds of place that would help.
test "the best place is used, whatever ads and notes are between two surprises" with scenarios {
  pieces = List.filled_by(4, at => {
    (follows_ad, filler_notes) = if at == 0 {
      (false, drafts.FillerNotes.neither)
    } else {
      each<(Bool, drafts.FillerNotes)>(
        (false, :neither),
        (true, :neither),
        (true, :allowed),
        (true, :forbidden),
      )
    }

    first = drafts.Sheet { is_surprise: at is 0 | 3, is_corrected: false, follows_ad }
    drafts.Piece { first, second: none, filler_notes }
  })

  chapters = pieces.chunks(each(2, 4)).map(part => {
    Draft { pieces: copy part, ends_with_ad: false, ignored: none, are_notes_reversed: false }
  })

  check_extras(chapters, plain_fillers[..8], 12, opens_ads: true)
}

test "a book that needs no ad's place is exactly the same with --ad-places" (
  chapters: Drafts,
  noted: Extras,
  section: Small,
  is_scattered: Bool,
) with scenarios {
  written = drafts.write_out(drafts.mended(chapters))
  saved = extras.write_out(noted + plain_fillers, written.story)
  command = "book -s {section}{if is_scattered { " --scatter" } else { "" }}"
  with_machine(() => {
    put_generated("book", written, extras.files_of(saved), extras.notes_text(saved))

    without = run_command(command)

    // Front pages may have moved a spread or a surprise to the left again.
    if without.stderr.contains("filler-before") { return }
    expect run_command("{command} --ad-places") == without
  })
}
