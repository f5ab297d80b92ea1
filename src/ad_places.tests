// Returns the names of the story pages that have an ad's place before them.
fn places(listing: Str, ads: Str, other_notes: Str = "") -> Text {
  entries = "{listing} {ads}".words().map(name => chapter.Entry { name, is_page: true })
  notes_text = ads.words().map(ad => "ad {ad}\n").join("") + other_notes
  opened(chapter.assemble("c", entries, notes_text))
    .filter(page => page.gap is :ad_place)
    .map(page => page.name)
    .join(" ")
}

test "an ad's place is where its name falls, and several in a row make one" {
  expect places("p1.png p9.png p11.png", "") == ""
  expect places("p1.png p9.png p11.png", "p10.png") == "p11.png"
  expect places("p1.png p9.png p11.png", "p2.png P03.tif p9a.png") == "p9.png p11.png"
}

test "an ad opens nothing before the first story page or after the last" {
  expect places("p2.png p3.png", "ad.png p1.png p4.png z.png") == ""
  expect places("p2.png", "p1.png p3.png") == ""
}

test "an ad that ties with a story page opens nothing, but one next to it does" {
  listing = "p1.png p3.png p5.png"
  tied = each("p3.tif", "p3.jpg", "P03.png")
  expect places(listing, "p1.tif {tied} p5.jpg") == ""
  expect places(listing, "p2.png {tied}") == "p3.png"
  expect places(listing, "{tied} p4.png") == "p5.png"
}

test "a corrected page goes by its own name, and neither its correction nor an ignored file counts" {
  expect places("p1.png p3.png p5.png p9.png", "p2.png", "correction p3.png p9.png") == "p3.png"
  expect places("p1.png p3.png p3.tif", "p3.jpg", "correction p3.png p3.tif") == ""
  expect places("p1.png p3.png p2.tif", "p2.png", "correction p3.png p2.tif") == "p3.png"
  expect places("p1.png p3.png p2.tif", "p2.png", "ignore p2.tif") == "p3.png"
  expect places("p1.png p3.png p2.tif", "", "ignore p2.tif") == ""
}

test "an ad doesn't split a spread, or change what a note says about its place" {
  listing = "p1.png p3.png p5.png"
  expect places(listing, "p2.png p4.png", "spread p1.png p3.png") == "p5.png"
  expect places(listing, "p2.png p4.png", "spread p3.png p5.png") == "p3.png"
  expect places(listing, "p2.png p4.png", "no-filler-before p3.png") == "p5.png"
  expect places(listing, "p2.png p4.png", "filler-before p3.png") == "p5.png"
}
