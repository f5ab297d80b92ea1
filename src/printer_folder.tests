import system { FakeDisk }
import unix

test "numbers have one width, and files keep their kind" {
  expect file_name(7, 16, "p.1.TIF") == "007.tif"
  expect file_name(7, 1000, "p.png") == "0007.png"
}

with Fs, Disk, FileInfo, FileControl = FakeDisk.new(), Process = unix.FakeProcess.new()

test "a page that has gone since the preview leaves no folder" {
  Fs.files["book/fillers/a.png"] = [1]
  slots: List<Slot> = [:filler("a.png"), :filler("b.png")]
  expect save("book", slots, "print") fails io.Error { path: "book/fillers/b.png", .. }
  expect io.list_names(".") == ["book"]
}
