import ./sketches { sketch }

test "twos go to the end and then to each break backwards, and an odd one stays at the end" {
  odd = each(0, 1)
  for pairs, expected in [
    [1, 2, 3],
    [1, 2, 3],
    [1, 2, 5],
    [1, 4, 7],
    [1, 4, 7],
    [1, 4, 9],
    [1, 6, 11],
  ] {
    expect scatter(sketch("|.|.|."), [1, 2, 3], 2 * pairs + odd) == expected
  }
}

test "no padding goes before the first chapter or inside one" {
  expect scatter(sketch("|._.."), [1, 2, 3], 20) == [1, 2, 3]
  expect scatter(sketch("|.$.$!"), [1, 2, 4], 20) == [1, 2, 4]
  expect scatter([], [], 20) == []
}

test "the fillers that a page needs keep their places" {
  expect scatter(sketch("|!_!|!"), [2, 4, 6], 4) == [2, 4, 8]
}
