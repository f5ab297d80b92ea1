// The order of chapters and of pages, by a list or by their names.
import server/scenarios { CommandResult, run_command, write_file }
import ../book
import ../main { with_machine }
import ./helpers { files_under, in_doubt, put, put_chapters, refusal }

fn with_named_chapters(scene: fn()) {
  with_machine(() => {
    put("Prologue", "p1.png p2.png", "")
    put("ch1 The Gate", "p1.png p2.png", "spread p1.png p2.png\n")
    put("ch2", "p1.png", "")
    put("Epilogue", "p1.png", "")
    put("fillers", "a.png b.png")
    scene()
  })
}

test "chapters.txt gives the order, and isn't reported as left out" with scenarios {
  with_named_chapters(() => {
    list = "# Volume 1\nPrologue\n\n\"ch1 The Gate\"  # opens on a spread\nch2\nEpilogue\n"
    write_file("book/chapters.txt", list)
    expect run_command("book -s 4") == CommandResult {
      stdout: """
                              left page | right page (read first)
                     Prologue/p1.png  1 | (front cover)
                       fillers/a.png  3 | 2  Prologue/p2.png
        ch1 The Gate/p2.png [spread]  5 | 4  ch1 The Gate/p1.png [spread]
                     Epilogue/p1.png  7 | 6  ch2/p1.png
                           (back cover) | 8  fillers/b.png

        8 pages in 2 sections of 4: 6 of story, and 2 of 2 fillers

        """,
    }
  })
}

test "a book is refused if chapters.txt leaves out a chapter" with scenarios {
  with_named_chapters(() => {
    write_file("book/chapters.txt", "Prologue\n\"ch1 The Gate\"\nch2\n")
    expect run_command("book -s 4") == refusal("chapters.txt: Epilogue isn't listed")
  })
}

test "without a list, a prologue isn't printed after the epilogue" with scenarios {
  with_named_chapters(() => {
    expect run_command("book -s 4")
      == refusal("{in_doubt("ch2", "Epilogue")}\nstager: {in_doubt("Epilogue", "Prologue")}")
  })
}

test "without a list, the last chapter isn't printed before the first" with scenarios {
  with_machine(() => {
    for folder in ["第一話", "最終話"] { put(folder, "p1.png", "") }
    expect run_command("book -s 1") == refusal(in_doubt("最終話", "第一話"))
  })
}

test "each of 201 chapters reaches the book" with scenarios {
  var rows = "        left page | right page (read first)\n  ch1/p1.png    1 | (front cover)\n"
  for right in 2..=200 by 2 {
    left = "ch{right + 1}/p1.png  {"{right + 1}".pad_start(3)}"
    rows.add("{left.pad_start(17)} | {"{right}".pad_end(3)}  ch{right}/p1.png\n")
  }

  with_machine(() => {
    for number in 1..=201 { put("ch{number}", "p1.png", "") }
    expect run_command("book -s 3") == CommandResult {
      stdout: "{rows}\n201 pages in 67 sections of 3: 201 of story, and 0 of 0 fillers\n",
    }
  })
}

test "without a list, ch10.25 isn't printed after ch10.5" with scenarios {
  with_machine(() => {
    for folder in ["ch10", "ch10.25", "ch10.5"] { put(folder, "p1.png", "") }
    expect run_command("book -s 1") == refusal(in_doubt("ch10.5", "ch10.25"))
  })
}

test "an underscore beside the point doesn't hide that two chapters are decimals" with scenarios {
  with_machine(() => {
    put_chapters(["ch10_.5", "ch10_.25"])
    expect run_command("book -s 2") == refusal(in_doubt("ch10_.5", "ch10_.25"))
  })
}

test "a title that starts with a number doesn't put its chapter after the half chapter"
    with scenarios {
  with_machine(() => {
    put("ch10 7 Samurai", "1.png", "")
    put("ch10.5 Bonus", "1.png", "")
    expect book.read("book") fails book.Refusal {
      messages: [in_doubt("ch10.5 Bonus", "ch10 7 Samurai")],
    }
  })
}

test "whatever its title, a chapter is never put after its half chapter" with scenarios {
  with_machine(() => {
    separator = each(" ", "_", " - ", ". ", "\u{3000}", " #")
    title = each("Rain", "3 Kings", "5 Aces", "5 Rings", "20th Century", "1984", "七", "七人の侍")
    whole = "ch10{separator}{title}"
    half = "ch10.5{each("", "{separator}Bonus")}"
    for name in [whole, half] { put(name, "1.png", "") }

    accepted = book.read("book") catch book.Refusal(refusal) {
      expect title is not "Rain" | "七人の侍" | "3 Kings"

      // Only the words Aces and Bonus would have put this whole chapter first.
      message = if title == "5 Aces" and half.ends_with("Bonus") {
        in_doubt(whole, half)
      } else {
        in_doubt(half, whole)
      }

      expect refusal.messages == [message]
      return
    }

    expect accepted.chapters.map(chapter => chapter.name) == [whole, half]
  })
}

test "chapters in parts keep their order, but need a list if they could be decimals"
    with scenarios {
  with_machine(() => {
    separator = each(" ", "_", "-", ".")
    chapter_names = [(1, 9), (1, 10), (2, 1)].map(((whole, part)) => "ch{whole}{separator}{part}")
    for name in chapter_names { put(name, "1.png", "") }
    if separator == "." {
      expect book.read("book") fails book.Refusal { messages: [in_doubt("ch1.9", "ch1.10")] }

      write_file("book/chapters.txt", chapter_names.join("\n"))
    }

    expect book.read("book").chapters.map(chapter => chapter.name) == chapter_names
  })
}

test "a half chapter in kanji follows its whole one" with scenarios {
  with_machine(() => {
    put_chapters(["其の九", "其の十", "其の十.五", "其の十一"])
    expect run_command("book -s 4") == CommandResult {
      stdout: """
                 left page | right page (read first)
           其の九/1.png  1 | (front cover)
        其の十.五/1.png  3 | 2  其の十/1.png
              (back cover) | 4  其の十一/1.png

        4 pages in 1 section of 4: 4 of story, and 0 of 0 fillers

        """,
    }
  })
}

test "after 第, a numeral that follows a point is a fraction, whatever it runs into"
    with scenarios {
  with_machine(() => {
    put_chapters(["第十夜", "第十.五夜", "第10.7夜", "第十一夜"])
    expect run_command("book -s 4") == CommandResult {
      stdout: """
                left page | right page (read first)
          第十夜/1.png  1 | (front cover)
        第10.7夜/1.png  3 | 2  第十.五夜/1.png
             (back cover) | 4  第十一夜/1.png

        4 pages in 1 section of 4: 4 of story, and 0 of 0 fillers

        """,
    }
  })
}

test "without 第, a numeral that runs into a word after a point is a title" with scenarios {
  with_machine(() => {
    put_chapters(["ch9", "ch10.七人の侍", "ch10.8", "ch11"])
    expect run_command("book -s 4") == CommandResult {
      stdout: """
              left page | right page (read first)
           ch9/1.png  1 | (front cover)
        ch10.8/1.png  3 | 2  ch10.七人の侍/1.png
           (back cover) | 4  ch11/1.png

        4 pages in 1 section of 4: 4 of story, and 0 of 0 fillers

        """,
    }
  })
}

test "without a list, 其の十.五の巻 is printed before 其の十.二" with scenarios {
  with_machine(() => {
    put_chapters(["其の十.二", "其の十.五の巻"])
    expect book.read("book").chapters.map(chapter => chapter.name) == ["其の十.五の巻", "其の十.二"]
  })
}

test "without a list, 其の十.五 isn't printed before a whole chapter with a number in its title"
    with scenarios {
  with_machine(() => {
    put_chapters(["其の九", "其の十 7人の侍", "其の十.五", "其の十一"])
    expect run_command("book -s 4") == refusal(in_doubt("其の十.五", "其の十 7人の侍"))
  })
}

test "第百廿話 is printed after 第百十九話" with scenarios {
  with_machine(() => {
    put_chapters(["第百十八話", "第百十九話", "第百廿話", "第百廿一話"])
    write_file("drop/order.txt", "500 copies\n")
    expect run_command("book -s 4 -o drop/print") == CommandResult {
      stdout: """
                  left page | right page (read first)
        第百十八話/1.png  1 | (front cover)
          第百廿話/1.png  3 | 2  第百十九話/1.png
               (back cover) | 4  第百廿一話/1.png

        4 pages in 1 section of 4: 4 of story, and 0 of 0 fillers
        Copied 4 pages to drop/print

        """,
    }

    expect files_under("drop") == [
      "drop/order.txt=500 copies\n",
      "drop/print/001.png=第百十八話/1.png",
      "drop/print/002.png=第百十九話/1.png",
      "drop/print/003.png=第百廿話/1.png",
      "drop/print/004.png=第百廿一話/1.png",
    ]
  })
}

test "chapters in the old forms of formal numerals are printed in order" with scenarios {
  with_machine(() => {
    put_chapters(["第拾壹話", "第拾貳話", "第拾参話", "第廿貮話", "第廿參話", "第廿四話"])
    expect run_command("book -s 2") == CommandResult {
      stdout: """
                left page | right page (read first)
        第拾壹話/1.png  1 | (front cover)
        第拾参話/1.png  3 | 2  第拾貳話/1.png
        第廿參話/1.png  5 | 4  第廿貮話/1.png
             (back cover) | 6  第廿四話/1.png

        6 pages in 3 sections of 2: 6 of story, and 0 of 0 fillers

        """,
    }
  })
}

test "pages numbered with 廿, 卅 and 卌 are printed in order" with scenarios {
  with_machine(() => {
    put("ch1", "第十九頁.png 第廿頁.png 第廿一頁.png 第三十頁.png 第卅一頁.png 第卌頁.png", "")
    expect run_command("book -s 2") == CommandResult {
      stdout: """
                  left page | right page (read first)
        ch1/第十九頁.png  1 | (front cover)
        ch1/第廿一頁.png  3 | 2  ch1/第廿頁.png
        ch1/第卅一頁.png  5 | 4  ch1/第三十頁.png
               (back cover) | 6  ch1/第卌頁.png

        6 pages in 3 sections of 2: 6 of story, and 0 of 0 fillers

        """,
    }
  })
}

test "ch1②③ is printed between ch1① and ch1④" with scenarios {
  with_machine(() => {
    put_chapters(["ch1①", "ch1②③", "ch1④", "ch2"])
    expect run_command("book -s 4") == CommandResult {
      stdout: """
            left page | right page (read first)
        ch1①/1.png  1 | (front cover)
        ch1④/1.png  3 | 2  ch1②③/1.png
         (back cover) | 4  ch2/1.png

        4 pages in 1 section of 4: 4 of story, and 0 of 0 fillers

        """,
    }
  })
}

test "circled numbers of several styles are printed in order" with scenarios {
  with_machine(() => {
    put("①", "p❾.png p❿.png p⓫.png p⓬.png", "")
    put_chapters(["①½", "②", "➂", "➍"])
    expect run_command("book -s 8") == CommandResult {
      stdout: """
           left page | right page (read first)
         ①/p❾.png  1 | (front cover)
         ①/p⓫.png  3 | 2  ①/p❿.png
         ①½/1.png  5 | 4  ①/p⓬.png
          ➂/1.png  7 | 6  ②/1.png
        (back cover) | 8  ➍/1.png

        8 pages in 1 section of 8: 8 of story, and 0 of 0 fillers

        """,
    }
  })
}

test "two pages with the same circled number are refused" with scenarios {
  with_machine(() => {
    put("ch1", "p⑧.png p⑨.png p❾.png p❿.png", "")
    expect run_command("book -s 4")
      == refusal("ch1: can't tell whether p⑨.png or p❾.png comes first")
  })
}
