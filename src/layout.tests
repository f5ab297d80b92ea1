import ./sketches { sketch }

const fillers: List<Filler> = ["a", "b", "c", "d", "e"].map(name => Filler { name })

fn laid_out(marks: Str, section: SectionSize, noted: [Filler] = []) -> Text {
  lay_out(Story { pages: sketch(marks) }, noted + fillers, section, is_scattered: false)
    .map(slot => match slot {
      :story(page) => page.name
      :filler(filler) => filler.name
      :second_half(filler) => filler.second else panic("it's a spread")
    })
    .join(" ")
}

test "fillers put pages on their sides, and then fill the last section" {
  expect laid_out("|....", 4) == "1 2 3 4"
  expect laid_out("|.....", 4) == "1 2 3 4 5 a b c"
  expect laid_out("|()|.!", 8) == "a 1 2 b 3 4 c d"
  expect laid_out("|.()", 1) == "1 2 3"
}

test "says how many fillers the book needs" {
  expect laid_out("|...", 8) == "1 2 3 a b c d e"
  expect laid_out("|..", 8) fails TooFewFillers { needed: 6 }
  expect laid_out("|.", Int.max_value()) fails TooFewFillers { needed: Int.max_value() - 1 }
}

const title = Filler { name: "T", place: :front }
const colophon = Filler { name: "C", place: :back }

test "front and back pages are always printed, outside all of the other fillers" {
  expect laid_out("|..", 1, [colophon, title]) == "T 1 2 C"
  expect laid_out("|.()", 8, [colophon, title]) == "T a 1 2 3 b c C"
  expect laid_out("()", 1, [title]) == "T 1 2"
  expect laid_out("|..", 9, [colophon, title]) == "T 1 2 a b c d e C"
  expect laid_out("|..", 10, [colophon, title]) fails TooFewFillers { needed: 8 }
}

test "a front or a back spread has to start on the right, and no filler is added to move it" {
  map = Filler { name: "M", second: "m", place: :front }
  poster = Filler { name: "P", second: "p", place: :back }
  expect laid_out("|.", 8, [title, map, poster, colophon]) == "T M m 1 a P p C"
  expect laid_out("|.", 3, [poster]) == "1 P p"
  expect laid_out("|.", 4, [poster]) fails OnTheLeft { names: ["P"] }
  expect laid_out("|.", 6, [map, poster]) fails OnTheLeft { names: ["M", "P"] }
  expect laid_out("|.", 9, [map]) fails TooFewFillers { needed: 8 }
}

// Tries every way to put `spare` fillers after `book`, in which `placed` story pages have been put.
fn can_finish(pages: [Page], book: [Slot], placed: Int, spare: Int) -> Bool {
  page = pages.get(placed) else return true
  is_right_next = book.size % 2 == 1
  fits = is_right_next or not (page.is_surprise or page.half == :first)
  if fits and can_finish(pages, book + [Slot.story(page)], placed + 1, spare) { return true }
  page.gap.is_open
    and spare > 0
    and can_finish(pages, book + [Slot.filler(fillers[0])], placed, spare - 1)
}

test "is as short as the shortest book that a search finds" {
  pieces: List<Text> = [".", "!", "()", "|.", "|!", "_.", "_()"]
  for section in 1..=4 {
    for choice in 0..pieces.size.pow(4) {
      marks = List.filled_by(4, at => pieces[choice / pieces.size.pow(at) % pieces.size]).join("")
      pages = sketch(marks)
      shortest = List
        .filled_by(fillers.size + 1, spare => pages.size + spare)
        .first_where(total => {
          total % section == 0 and can_finish(pages, [], 0, total - pages.size)
        })

      size: Int? = lay_out(Story { pages }, fillers, section, is_scattered: false).size catch _ {
        none
      }

      expect size == shortest
    }
  }
}
