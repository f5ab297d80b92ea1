import ./sketches { sketch }

test "pages that are already on their sides need no fillers" {
  expect page_numbers([], 0) == []
  expect page_numbers(sketch("|..."), 0) == [1, 2, 3]
  expect page_numbers(sketch("|.()!|.()"), 0) == [1, 2, 3, 4, 5, 6, 7]
}

test "page 1 is on the left, so a book can't open with a spread or a surprise" {
  expect page_numbers(sketch("|()"), 0) == [2, 3]
  expect page_numbers(sketch("|!"), 0) == [2]
  expect page_numbers(sketch("()"), 0) fails Stuck { at: 0, after: none }
}

test "a filler goes at the latest chapter break that helps, or else the latest other place" {
  expect page_numbers(sketch("|.|.!"), 0) == [1, 3, 4]
  expect page_numbers(sketch("|.|._!"), 0) == [1, 3, 4]
  expect page_numbers(sketch("._._!"), 0) == [1, 2, 4]
}

test "an ad's place is the last resort, and then the latest one is used" {
  expect page_numbers(sketch("|.$.$!"), 0) == [2, 3, 4]
  expect page_numbers(sketch("._.$!"), 0) == [1, 3, 4]
  expect page_numbers(sketch(".$._!"), 0) == [1, 2, 4]
  expect page_numbers(sketch(".$.$.$..!"), 1) == [2, 3, 4, 6, 7, 8]
  expect page_numbers(sketch("|._!.$.$.!"), 0) == [1, 2, 3, 4, 5, 6]
  expect page_numbers(sketch("|._!$.$.!"), 0) == [1, 2, 3, 5, 6]
  expect page_numbers(sketch(".$!!"), 0) fails Stuck { at: 2, after: some(1) }
}

test "a filler never moves an earlier spread or surprise" {
  expect page_numbers(sketch("|.()_.!"), 0) == [1, 2, 3, 5, 6]
  expect page_numbers(sketch("|.().!"), 0) fails Stuck { at: 4, after: some(1) }
  expect page_numbers(sketch("|.!!"), 0) fails Stuck { at: 2, after: some(1) }
}

test "front pages move the story along, whether or not a filler may go before it" {
  expect page_numbers(sketch("()"), 1) == [2, 3]
  expect page_numbers(sketch("|()"), 2) == [4, 5]
  expect page_numbers(sketch(".!"), 1) fails Stuck { at: 1, after: none }
}
