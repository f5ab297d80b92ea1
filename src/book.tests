import file_details
import server/scenarios { write_file }
import ./command/helpers { in_doubt, put }
import ./main { with_machine }

test "reads chapters and fillers in order, and skips clutter" with scenarios {
  with_machine(() => {
    put("ch10", "1.png Thumbs.db", "")
    put("ch9", "1.png 2.png ._2.png .DS_Store", "ad 1.png")
    put("fillers", "10.png 2.png list.txt")
    put(".git", "HEAD")
    write_file("book/ch11.zip", "")

    book = read("book")
    expect book.story().pages.map(page => "{page.chapter}/{page.name}")
      == ["ch9/2.png", "ch10/1.png"]
    expect book.fillers.map(filler => filler.name) == ["2.png", "10.png"]
    expect book.left_out == ["ch11.zip", "fillers/list.txt"]
    expect book.hidden == [".git"]
  })
}

type Role = story | filler | notes | left_out | clutter

// Files that a book's folder may hold, in the order that they should be read or listed.
table Sample     | path: Str               | role: Role {
  early_page     | "ch1/1.PDF"             | :story
  hidden_page    | "ch1/.1.png"            | :clutter
  late_page      | "ch1/10.png"            | :story
  page_chapter   | "ch2.png/1.png"         | :story
  late_chapter   | "ch10/1.png"            | :story
  hidden_chapter | ".ch3/1.png"            | :clutter
  loose_page     | "cover.png"             | :left_out
  icon_list      | "desktop.ini"           | :clutter
  early_filler   | "fillers/9.png"         | :filler
  tied_filler    | "fillers/9.tif"         | :filler
  next_filler    | "fillers/9a.jpg"        | :filler
  late_filler    | "fillers/10.png"        | :filler
  hidden_filler  | "fillers/._9.png"       | :clutter
  filler_notes   | "fillers/notes.txt"     | :notes
  filler_folder  | "fillers/old.png/1.png" | :left_out
  loose_notes    | "notes.txt"             | :left_out
}

// A folder among the fillers is listed as a whole.
fn paths_with(role: Role, present: [Sample]) -> List<Text> {
  present
    .filter(file => file.role == role)
    .map(file => file.path.split('/').list().first_items(2).join("/"))
}

// The claims start from the listings, so they wouldn't notice a name that never got into one.
test "all but clutter and notes is a story page, a filler or listed as left out" (
  missing: List<Sample>,
) with scenarios {
  with_machine(() => {
    put("ch1", "0.png", "")
    present = Sample.all.filter(file => not missing.has(file))
    for file in present {
      write_file("book/{file.path}", "")
      if file.role is :story { put(file.path.cut('/').0, "", "") }
    }

    book = read("book")
    pages = book.story().pages.map(page => "{page.chapter}/{page.name}")
    expect pages[0] == "ch1/0.png" and pages[1..] == paths_with(:story, present)
    expect book.fillers.map(filler => "fillers/{filler.name}") == paths_with(:filler, present)
    expect book.left_out == paths_with(:left_out, present)
  })
}

test "a folder that's named like the fillers' notes is listed as left out" with scenarios {
  with_machine(() => {
    put("ch1", "1.png", "")
    put("fillers", "notes.txt/a.png")
    expect read("book").left_out == ["fillers/notes.txt"]
  })
}

test "a link that leads nowhere can be ignored, even if it's named like a page" with scenarios {
  with_machine(() => {
    put("ch1", "1.png", "ignore master.psd")
    file_details.make_symlink("gone", "book/ch1/master.psd")
    expect read("book").story().pages.map(page => page.name) == ["1.png"]
  })
}

type Thing = file | folder | broken_link | looped_link

test "whatever is in a chapter's folder, ignoring it leaves the story as it was" with scenarios {
  with_machine(() => {
    name = each("2.png", "script.doc", ".2.png", "._1.png", "Thumbs.db", "か\u{3099}.psd")
    put("ch1", "1.png", "ignore {name}")
    match each(Thing.all) {
      :file => put("ch1", name)
      :folder => put("ch1/{name}", "3.png", "")
      :broken_link => file_details.make_symlink("gone", "book/ch1/{name}")
      :looped_link => {
        file_details.make_symlink(".loop", "book/ch1/{name}")
        file_details.make_symlink(".loop", "book/ch1/.loop")
      }
    }

    expect read("book").story().pages.map(page => page.name) == ["1.png"]
  })
}

test "a chapter or a page that can't be reached is never skipped" with scenarios {
  with_machine(() => {
    put("ch1", "1.png", "")
    if each(true, false) {
      file_details.make_symlink("gone", "book/ch2")
    } else {
      file_details.make_symlink("gone", "book/ch1/2.png")
    }

    expect read("book") fails io.Error { reason: :missing, .. }
  })
}

test "a list that can't be reached doesn't leave the order to the names" with scenarios {
  with_machine(() => {
    put("ch1", "1.png", "")
    file_details.make_symlink("gone", "book/chapters.txt")
    expect read("book") fails io.Error { reason: :missing, .. }
  })
}

test "fillers' notes that can't be reached aren't passed over" with scenarios {
  with_machine(() => {
    put("ch1", "1.png", "")
    put("fillers", "a.png")
    file_details.make_symlink("gone", "book/fillers/notes.txt")
    expect read("book") fails io.Error { reason: :missing, .. }
  })
}

test "a book needs a chapter" with scenarios {
  with_machine(() => {
    put("fillers", "1.png")
    expect read("book") fails Refusal { messages: ["book has no chapter folders"] }
  })
}

test "reports the mistakes of every chapter at once" with scenarios {
  with_machine(() => {
    put("ch01", "1.png")
    put("ch1", "1.png 2.png/inside.png", "\nad 3.png")
    put("ch2", "1.png", "")
    write_file("book/ch2/notes.txt", [0xff, 0xfe])
    expect read("book") fails Refusal {
      messages: [
        in_doubt("ch01", "ch1"),
        "ch01: there's no notes.txt (a chapter needs one, even if it's empty)",
        "ch1/notes.txt:2: 3.png isn't in this chapter",
        "ch1: 2.png isn't a page file (to leave it out, add an \"ignore\" note)",
        "ch2: notes.txt has to be saved as UTF-8",
      ],
    }
  })
}

test "a list's mistakes are reported with those of every chapter, listed or not" with scenarios {
  with_machine(() => {
    put("ch1", "1.png", "ad 2.png")
    put("ch2", "1.png", "ad 3.png")
    put("fillers", "1.png")
    put(".ch3", "1.png", "")
    write_file("book/ch4.zip", "")
    write_file("book/chapters.txt", "ch2\nfillers\n.ch3\nch4.zip")
    expect read("book") fails Refusal {
      messages: [
        "chapters.txt:2: fillers isn't a chapter folder",
        "chapters.txt:3: .ch3 isn't a chapter folder",
        "chapters.txt:4: ch4.zip isn't a chapter folder",
        "chapters.txt: ch1 isn't listed",
        "ch2/notes.txt:1: 3.png isn't in this chapter",
        "ch1/notes.txt:1: 2.png isn't in this chapter",
      ],
    }
  })
}

test "the fillers' mistakes are reported with those of the chapters" with scenarios {
  with_machine(() => {
    put("ch1", "1.png", "ad 2.png")
    put("fillers", "a.png .b.png c.txt d.png/1.png", "front .b.png\nfront c.txt\nafter ch1 d.png")
    expect read("book") fails Refusal {
      messages: [
        "ch1/notes.txt:1: 2.png isn't in this chapter",
        "fillers/notes.txt:1: .b.png isn't a filler",
        "fillers/notes.txt:2: c.txt isn't a filler",
        "fillers/notes.txt:3: d.png isn't a filler",
      ],
    }
  })
}
