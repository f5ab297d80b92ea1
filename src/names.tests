test "knows pages and clutter by their names" {
  expect is_page("a.b.TIF") and not is_page("png") and not is_page("script.txt")
  expect is_clutter("._p1.png") and is_clutter("Thumbs.db") and not is_clutter("p1.png")
  expect is_clutter("desktop.ini") and not is_clutter("thumbs.db.png") and not is_clutter("_1.png")
}

test "page files are the kinds that NOTES.md lists, in either case" {
  listed = "ai avif bmp eps gif jp2 jpeg jpg jxl pdf png psb psd svg tif tiff webp"
  expect page_extensions.join(" ") == listed
  for kind in listed.words() {
    expect is_page("1.{kind}") and is_page("1.{kind.upper_ascii()}") and not is_page("1.{kind}.bak")
  }
}
