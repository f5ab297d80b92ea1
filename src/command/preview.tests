// What the preview shows, and what it says was left out.
import server/scenarios { CommandResult, run_command, write_file }
import ../main { with_machine }
import ./helpers { expected_preview, put, refusal, with_book }

test "previews the facing pairs" with scenarios {
  with_book(() => {
    expect run_command("book --section 4") == CommandResult { stdout: expected_preview }
  })
}

test "lines up wide names, defuses odd ones, and says what it left out" with scenarios {
  with_machine(() => {
    put("第1話", "1.png 2\u{1b}.png 3.png", "")
    write_file("book/ch2.zip", "")
    expect run_command("book -s 1").stdout.lines() == [
      "     left page | right page (read first)",
      "第1話/1.png  1 | (front cover)",
      "第1話/3.png  3 | 2  第1話/2\u{fffd}.png",
      "",
      "Left out ch2.zip, which isn't a chapter or a filler",
      "3 pages in 3 sections of 1: 3 of story, and 0 of 0 fillers",
    ]
  })
}

test "no name can forge a line of the summary or of a refusal" with scenarios {
  with_machine(() => {
    put("ch1", "1.png", "")
    write_file("book/a\nb", "")
    expect run_command("book -s 1").stdout.lines().last_items(2) == [
      "Left out a\u{fffd}b, which isn't a chapter or a filler",
      "1 page in 1 section of 1: 1 of story, and 0 of 0 fillers",
    ]

    write_file("book/ch1/a\nb", "")
    expect run_command("book -s 1")
      == refusal("ch1: a\u{fffd}b isn't a page file (to leave it out, add an \"ignore\" note)")
  })
}

test "a chapter whose name starts with a dot isn't dropped without a word" with scenarios {
  with_machine(() => {
    put("ch1", "1.png", "")
    put("...and then", "1.png", "")
    expect run_command("book -s 1").stdout.lines().last_items(2) == [
      "Left out ...and then, since its name starts with a dot",
      "1 page in 1 section of 1: 1 of story, and 0 of 0 fillers",
    ]
  })
}

test "however a page or its folder is named, the preview accounts for it" with scenarios {
  start = each("", ".", "..", ".hack", "_", "~", "#")
  (folder, file, shown) = each(
    ("ch1", "{start}2.png", "ch1/{start}2.png"),
    ("fillers", "{start}2.png", "fillers/{start}2.png"),
    ("{start}ch2", "1.png", "{start}ch2"),
  )

  with_machine(() => {
    put("ch1", "1.png", "")
    put("fillers", "z.png")
    put(folder, file, "")
    expect run_command("book -s 2").stdout.contains(shown)
  })
}
