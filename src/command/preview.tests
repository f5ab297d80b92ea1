// What the preview shows, and what it says was left out.
import server/scenarios { CommandResult, run_command, write_file }
import ../main { with_machine }
import ./helpers { expected_preview, put, refusal, with_book }

test "previews the facing pairs" with scenarios {
  with_book(() => {
    expect run_command("book --section 4") == CommandResult { stdout: expected_preview }
  })
}

test "lines up wide names, defuses odd ones, and says what it left out" with scenarios {
  with_machine(() => {
    put("第1話", "1.png 2\u{1b}.png 3.png", "")
    write_file("book/ch2.zip", "")
    expect run_command("book -s 1").stdout.lines() == [
      "     left page | right page (read first)",
      "第1話/1.png  1 | (front cover)",
      "第1話/3.png  3 | 2  第1話/2\u{fffd}.png",
      "",
      "Left out ch2.zip, which isn't a chapter or a filler",
      "3 pages in 3 sections of 1: 3 of story, and 0 of 0 fillers",
    ]
  })
}

test "no name can forge a line of the summary or of a refusal" with scenarios {
  with_machine(() => {
    put("ch1", "1.png", "")
    write_file("book/a\nb", "")
    expect run_command("book -s 1").stdout.lines().last_items(2) == [
      "Left out a\u{fffd}b, which isn't a chapter or a filler",
      "1 page in 1 section of 1: 1 of story, and 0 of 0 fillers",
    ]

    write_file("book/ch1/a\nb", "")
    expect run_command("book -s 1")
      == refusal("ch1: a\u{fffd}b isn't a page file (to leave it out, add an \"ignore\" note)")
  })
}

test "lists the ads, then what's left out and then what's hidden, each by name" with scenarios {
  with_machine(() => {
    put(
      "ch1",
      "p1.png p2.png p3.png .p4.png ._p1.png Thumbs.db raw/p1.psd",
      "ignore raw\nad p2.png\n",
    )
    put("ch2", "p1.png", "")
    put(".old", "p1.png")
    put("fillers", "a.png list.txt .b.png")
    for name in ["ch3.cbz", ".DS_Store", "volume.txt"] { write_file("book/{name}", name) }
    expect run_command("book -s 4") == CommandResult {
      stdout: """
            left page | right page (read first)
        ch1/p1.png  1 | (front cover)
        ch2/p1.png  3 | 2  ch1/p3.png
         (back cover) | 4  fillers/a.png

        Dropped the ad ch1/p2.png
        Left out ch3.cbz, which isn't a chapter or a filler
        Left out fillers/list.txt, which isn't a chapter or a filler
        Left out volume.txt, which isn't a chapter or a filler
        Left out .old, since its name starts with a dot
        Left out ch1/.p4.png, since its name starts with a dot
        Left out fillers/.b.png, since its name starts with a dot
        4 pages in 1 section of 4: 3 of story, and 1 of 1 filler

        """,
    }
  })
}

test "a chapter whose name starts with a dot isn't dropped without a word" with scenarios {
  with_machine(() => {
    put("ch1", "1.png", "")
    put("...and then", "1.png", "")
    expect run_command("book -s 1").stdout.lines().last_items(2) == [
      "Left out ...and then, since its name starts with a dot",
      "1 page in 1 section of 1: 1 of story, and 0 of 0 fillers",
    ]
  })
}

test "however a page or its folder is named, the preview accounts for it" with scenarios {
  start = each("", ".", "..", ".hack", "_", "~", "#")
  (folder, file, shown) = each(
    ("ch1", "{start}2.png", "ch1/{start}2.png"),
    ("fillers", "{start}2.png", "fillers/{start}2.png"),
    ("{start}ch2", "1.png", "{start}ch2"),
  )

  with_machine(() => {
    put("ch1", "1.png", "")
    put("fillers", "z.png")
    put(folder, file, "")
    expect run_command("book -s 2").stdout.contains(shown)
  })
}
