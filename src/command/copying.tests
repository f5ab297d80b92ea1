// The printer's folder: what it holds, where it may go, and what stops the copy.
import file_details
import io
import sim
import unix
import server/scenarios {
  CommandResult, check_all_or_nothing, check_concurrent, main_host, run_command, write_file,
}
import ../main { with_machine }
import ./helpers {
  Kind, expected_preview, files_under, numbered, put, put_chapters, put_every_kind, with_book,
  with_small_book,
}

fn exists_message(out: Str) -> Text {
  "stager: couldn't copy the pages: {out} already exists, and a new folder is needed\n"
}

fn names_in(folder: Path) -> List<Text> { main_host().run_function(() => io.list_names(folder)) }

// Everything on the disk that's in the working folder, with all that's recorded of it.
fn all_details() -> List<(Text, unix.Metadata?)> {
  here: Path = "."
  io.walk(here, _ => true).map(entry => {
    path = here.inside(entry.name) else panic("it was listed")
    details = file_details.metadata(path, follow: false)
    (entry.name, details.map(known => unix.Metadata { ..known, accessed: known.modified }))
  })
}

fn operations_of(command: Str) -> Int {
  before = sim.file_operations()
  expect run_command(command).exit_code == 0
  sim.file_operations() - before
}

// Stages the book in print/, and calls `meddle` once. A test that calls this is run again for each
// file operation that follows the preview, with `meddle` just before it.
fn copy_while<T: Owned>(section: Int, meddle: concurrent fn() -> T) -> (CommandResult, T) {
  command = "book -s {section}"
  operation = each(operations_of(command) + 1..=operations_of("{command} -o trial"))
  main_host().run_function(() => io.remove_tree("trial"))
  (ran, result) = sim.pause_at_file_operation(
    operation,
    1m,
    () => run_command("{command} -o print"),
    _ => main_host().run_function(() => meddle()),
  )

  (ran, result else panic("the trial had this operation"))
}

// What each of the copies holds so far, whether or not their folder has its name yet.
fn copies_so_far() -> List<Text> {
  (files_under(".partial-tree-of-print/") + files_under("print/"))
    .filter(file => file.contains(".png="))
    .map(file => file.cut('=').1 else panic("it has one"))
}

const printed_kinds = Kind.all.filter(kind => kind.is_printed)

fn expect_as_previewed(ran: CommandResult) {
  expect ran.exit_code == 0 and ran.stderr == ""
  expect files_under("print/")
    == List.filled_by(6, at => "print/00{at + 1}.png={printed_kinds[at].path}")
}

// What may be done to a file, and the exit code if that's one which has yet to be copied.
table Change      | exit_code: Int {
  saved           | 3  // in place, at the same size
  grown           | 3  // in place, keeping its date
  renamed_over    | 3  // by another of the same size and date
  made_again      | 3  // likewise, but after it's removed, so that it may get the same inode
  linked_to_ad    | 3
  removed         | 3
  emptied         | 1
  made_read_only  | 0
  given_hard_link | 0
}

fn Change.apply(self, file: Str) {
  book_folder: Path = "book"
  path = book_folder.inside(file) else panic("it's in the book")
  was = io.stat(path) else panic("the book has every kind of file")
  other = List.filled(was.size, u8('?'))
  match self {
    :saved => io.open_to_write(path).write_at(0, other)
    :grown => io.open_to_write(path).add("?")
    :renamed_over => io.save(path, other)
    :made_again => {
      io.remove(path)
      io.open_to_write(path).add(other)
    }
    :linked_to_ad => {
      io.remove(path)
      file_details.make_symlink("/here/book/ch1/4.png", path)
    }
    :removed => io.remove(path)
    :emptied => io.open_to_write(path).resize(0)
    :made_read_only => file_details.chmod(path, 0o444)
    :given_hard_link => file_details.make_hard_link(path, "{path}.bak")
  }

  if self is :grown | :renamed_over | :made_again {
    file_details.set_times(path, was.modified, was.modified)
  }
}

test "copies what it previewed, and leaves the book as it was" with scenarios {
  with_book(() => {
    before = files_under("")
    expect run_command("book -s 4").exit_code == 0
    expect files_under("") == before

    expect run_command("book -s 4 --out print")
      == CommandResult { stdout: "{expected_preview}Copied 8 pages to print\n" }
    expect files_under("")
      == before + [
        "print/001.jpg=fillers/a.jpg",
        "print/002.png=ch9/2.png",
        "print/003.png=ch9/3.png",
        "print/004.png=ch9/4.png",
        "print/005.tif=ch10/new.TIF",
        "print/006.png=ch10/2.png",
        "print/007.jpg=fillers/b.jpg",
        "print/008.jpg=fillers/c.jpg",
      ]
  })
}

test "each copy is the file that was previewed, with every kind of note at once" with scenarios {
  lines: List<Text> = [
    "\u{feff}# From issue 12",
    "surprise p4.png",
    "correction p4.png \"new p4.TIF\"  # relettered",
    "spread p2.png p4.png",
    "ad p3.png",
    "surprise p6.png",
    "filler-before p6.png",
  ]

  with_machine(() => {
    put("ch1", numbered("p", 6), lines.join("\r\n") + "\r\n")
    write_file("book/ch1/new p4.TIF", "ch1/new p4.TIF")
    put("fillers", "a.JPG")
    expect run_command("book -s 2 -o out") == CommandResult {
      stdout: """
                                           left page | right page (read first)
                                       ch1/p1.png  1 | (front cover)
        ch1/new p4.TIF [corrects p4.png] [spread]  3 | 2  ch1/p2.png [spread] [surprise]
                                    fillers/a.JPG  5 | 4  ch1/p5.png
                                        (back cover) | 6  ch1/p6.png [surprise]

        Dropped the ad ch1/p3.png
        6 pages in 3 sections of 2: 5 of story, and 1 of 1 filler
        Copied 6 pages to out

        """,
    }

    expect files_under("out") == [
      "out/001.png=ch1/p1.png",
      "out/002.png=ch1/p2.png",
      "out/003.tif=ch1/new p4.TIF",
      "out/004.png=ch1/p5.png",
      "out/005.jpg=fillers/a.JPG",
      "out/006.png=ch1/p6.png",
    ]
  })
}

test "writes nothing over earlier files, inside the book or for a refused book" with scenarios {
  with_book(() => {
    write_file("old/009.png", "from an earlier run")
    before = files_under("")
    for (out, reason) in [
      ("old", "old already exists, and a new folder is needed"),
      ("book/print", "book/print is inside the book's folder"),
    ] {
      expect run_command("book -s 4 -o {out}") == CommandResult {
        exit_code: 3,
        stdout: expected_preview,
        stderr: "stager: couldn't copy the pages: {reason}\n",
      }
    }

    expect run_command("book -s 16 -o print").exit_code == 1
    expect files_under("") == before
  })
}

test "an --out that's inside the book is refused for that, unless it already exists"
    with scenarios {
  (out, stderr) = each(
    ("book/ch2", exists_message("book/ch2")),
    ("book/print", "stager: couldn't copy the pages: book/print is inside the book's folder\n"),
  )

  with_machine(() => {
    put_chapters(["ch1", "ch2"])
    before = all_details()
    expect run_command("book -s 2 -o {out}") == CommandResult {
      exit_code: 3,
      stdout: """
           left page | right page (read first)
        ch1/1.png  1 | (front cover)
        (back cover) | 2  ch2/1.png

        2 pages in 1 section of 2: 2 of story, and 0 of 0 fillers

        """,
      stderr,
    }

    expect all_details() == before
  })
}

test "whatever is already at --out is refused and left untouched" with scenarios {
  out = each(
    "drop",
    "drop/",
    "drop/.",
    "./drop",
    "theirs",
    "full",
    "full/file",
    "link",
    "link/",
    "broken",
    "looped",
    ".",
    "book",
    "book/ch9",
  )

  with_book(() => {
    write_file("full/file", "mine")
    before = main_host().run_function(() => {
      file_details.make_folder("drop", 0o2770)
      file_details.chown("drop", none, 50)
      file_details.make_folder("theirs", 0o777)
      file_details.chown("theirs", 50, 50)
      file_details.make_symlink("drop", "link")
      file_details.make_symlink("gone", "broken")
      file_details.make_symlink("looped", "looped")
      all_details()
    })

    expect run_command("book -s 4 -o {out}")
      == CommandResult { exit_code: 3, stdout: expected_preview, stderr: exists_message(out) }
    expect main_host().run_function(() => all_details()) == before
  })
}

test "whenever a folder is made at --out during the copy, it isn't replaced" with scenarios {
  with_machine(() => {
    put_every_kind(kind => kind.path)
    (ran, mine) = copy_while(6, () => {
      if io.exists("print") { return none }
      file_details.make_folder("print", 0o2770)
      file_details.metadata("print", follow: false)
    })

    if mine is none {
      expect_as_previewed(ran)
    } else {
      expect ran.exit_code == 3 and ran.stderr == exists_message("print")
      expect main_host().run_function(() => file_details.metadata("print", follow: false)) == mine
      expect files_under("print") + files_under(".partial") == []
    }
  })
}

test "a run that's refused for its --out still clears up after one that was killed" with scenarios {
  with_small_book(() => {
    halfway = (operations_of("book -s 3") + operations_of("book -s 3 -o trial")) / 2
    _ = sim.pause_at_file_operation(
      halfway,
      1m,
      () => run_command("book -s 3 -o print"),
      caller => sim.kill(caller),
    )

    expect names_in(".").has(".partial-tree-of-print")
    main_host().run_function(() => io.make_folders("print"))
    expect run_command("book -s 3 -o print").stderr == exists_message("print")
    expect not names_in(".").has(".partial-tree-of-print")
  })
}

test "a page that can't be read leaves no folder" with scenarios {
  with_book(() => {
    before = files_under("")
    main_host().edit_disk(disk => disk.denied = ["book/ch10/2.png"])
    expect run_command("book -s 4 -o print")
      == CommandResult { exit_code: 2, stderr: "stager: book/ch10/2.png: access is denied\n" }
    expect files_under("") == before
  })
}

test "whatever fails, the printer's folder is whole or isn't there" with scenarios {
  with_small_book(() => check_all_or_nothing("book -s 3 -o print"))
}

test "two runs at once never mix their pages" with scenarios {
  with_small_book(() => {
    check_concurrent("book -s 2 -o print", "book -s 3 -o print", busy: ["busy"])
  })
}

test "whenever a page changes, the folder has the files that were previewed, or isn't there"
    with scenarios {
  change = each(Change.all)
  at = each(0..printed_kinds.size)
  file = printed_kinds[at].path
  with_machine(() => {
    put_every_kind(kind => kind.path)
    before = names_in(".")
    (ran, copies) = copy_while(6, () => {
      change.apply(file)
      copies_so_far()
    })

    // A copy ends some time after its last byte is written, and before the next one begins.
    may_have_ended = copies.get(at) == file
    has_ended = copies.size > at + 1
    if change.exit_code == 0 or has_ended or (may_have_ended and ran.exit_code == 0) {
      expect_as_previewed(ran)
    } else {
      expect ran.exit_code == change.exit_code and ran.stderr.contains(file)
      expect names_in(".") == before
    }
  })
}

test "no change to a file that isn't printed stops the copy" with scenarios {
  change = each(Change.all)
  unprinted = Kind.all.filter(kind => not kind.is_printed).map(kind => kind.path)
  with_machine(() => {
    put_every_kind(kind => kind.path)
    (ran, _) = copy_while(6, () => {
      for file in unprinted + ["ch1/notes.txt"] { change.apply(file) }
    })

    expect_as_previewed(ran)
  })
}
