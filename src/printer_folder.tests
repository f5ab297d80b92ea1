import sim
import system { FakeDisk }
import tasks
import unix
import ./filler { Filler }

test "numbers have one width, and files keep their kind" {
  expect file_name(7, 16, "p.1.TIF") == "007.tif"
  expect file_name(7, 1000, "p.png") == "0007.png"
}

with Fs, Disk, FileInfo, FileControl = FakeDisk.new(), Process = unix.FakeProcess.new()

test "a page that has gone since the preview leaves no folder" {
  Fs.files["book/fillers/a.png"] = [1]
  Fs.files["book/fillers/b.png"] = [2]
  slots: List<Slot> = [:filler(Filler { name: "a.png" }), :filler(Filler { name: "b.png" })]
  previewed = look_up_pages("book", slots)
  io.remove("book/fillers/b.png")
  expect save("book", slots, previewed, "print") fails io.Error { path: "book/fillers/b.png", .. }
  expect io.list_names(".") == ["book"]
}

test "a page that has been emptied since the preview is named, and leaves no folder" {
  Fs.files["book/fillers/a.png"] = [1]
  slots: List<Slot> = [:filler(Filler { name: "a.png" })]
  previewed = look_up_pages("book", slots)
  Fs.files["book/fillers/a.png"] = []
  expect save("book", slots, previewed, "print") fails Refusal {
    messages: ["fillers/a.png is an empty file"],
  }

  expect io.list_names(".") == ["book"]
}

test "a page that's saved at another size during the copy is printed as it was, or not at all" {
  // It has to be too long to read at once.
  before = List.filled(300_000, u8(1))
  after = List.filled(300_001, u8(2))
  Fs.files["book/fillers/a.png"] = before
  slots: List<Slot> = [:filler(Filler { name: "a.png" })]
  previewed = look_up_pages("book", slots)
  simulate(only: [], () => {
    _ = tasks.all(
      () => save("book", slots, previewed, "print") catch _ {},
      () => {
        for _ in 0..Sim.below(16) { _ = tasks.yield_now() }
        io.open_to_write("book/fillers/a.png", durable: false).write_at(0, after)
      },
    )
  })

  if Fs.files.get("print/001.png") is some(printed) {
    expect printed == before
  } else {
    expect io.list_names(".") == ["book"]
  }
}

test "whenever a page is emptied after the preview, the folder has no empty page" {
  Fs.files["book/fillers/a.png"] = [1]
  Fs.files["book/fillers/b.png"] = [2]
  slots: List<Slot> = [:filler(Filler { name: "a.png" }), :filler(Filler { name: "b.png" })]
  previewed = look_up_pages("book", slots)
  simulate(only: [], () => {
    _ = tasks.all(
      () => save("book", slots, previewed, "print") catch _ {},
      () => {
        for _ in 0..Sim.below(32) { _ = tasks.yield_now() }
        io.open_to_write("book/fillers/b.png", durable: false).resize(0)
      },
    )
  })

  if io.list_names(".") != ["book"] { expect io.read("print/002.png") == [2] }
}
