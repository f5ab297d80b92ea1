// Runs the real main on a simulated machine. The tests of what it does with a book are in command/,
// with a file for each subject.
import file_details
import server/scenarios { CommandResult, run_command, write_file }
import ./command/helpers { put, with_book }

pub fn with_machine(scene: fn()) { scenarios.run(main, autostart: false, scene) }

test "exits with 2 for a wrong command line or a book that can't be read" with scenarios {
  with_book(() => {
    expect run_command("gone -s 4")
      == CommandResult { exit_code: 2, stderr: "stager: gone: no such file or folder\n" }
    expect run_command("book").exit_code == 2
    expect run_command("book -s 0").exit_code == 2
  })
}

test "if a chapter's folder and the fillers can't be read, the first by name is reported"
    with scenarios {
  (closed, reported) = each(("ch1", "book/ch1"), ("prologue", "book/fillers/b.png"))
  with_machine(() => {
    put(closed, "1.png", "")
    put("fillers", "a.png")
    file_details.make_symlink("gone", "book/fillers/b.png")
    file_details.chmod("book/{closed}", 0o300)
    expect run_command("book -s 1").stderr.starts_with("stager: {reported}: ")
  })
}

const example = embed "../example/"

test "the example book is previewed as README.md shows" with scenarios {
  with_machine(() => {
    for (name, contents) in example { write_file("example/{name}", contents) }
    expect run_command("example --section 8").stdout.lines() == [
      "                left page | right page (read first)",
      "            ch9/p1.svg  1 | (front cover)",
      "   ch9/p3.svg [spread]  3 | 2  ch9/p2.svg [spread]",
      "fillers/1-sketches.svg  5 | 4  ch9/p5.svg",
      "           ch10/p2.svg  7 | 6  ch10/p1-fixed.svg [corrects p1.svg]",
      "             (back cover) | 8  ch10/p3.svg [surprise]",
      "",
      "Dropped the ad ch9/p4.svg",
      "8 pages in 1 section of 8: 7 of story, and 1 of 2 fillers",
    ]
  })
}
