import ./story { Page }

// Each digit is a page of that chapter, and each `_` is a blank.
fn filled(marks: Str, fillers: [Filler]) -> Text {
  plan = marks.char_list().map(mark => {
    if mark == '_' { none } else { some(Slot.story(Page { chapter: "{mark}", name: "{mark}" })) }
  })

  fill(plan, fillers)
    .map(slot => match slot {
      :story(page) => page.name
      :filler(filler) => filler.name
      :second_half(filler) => filler.second else panic("it's a spread")
    })
    .join("")
}

fn after(chapter: Str, name: Str) -> Filler { Filler { name, place: :after(chapter) } }

test "a page takes the first unused filler that may go there" {
  fillers = [after("2", "a"), after("1", "b"), Filler { name: "c" }, Filler { name: "d" }]
  expect filled("12____", fillers) == "12abcd"
  expect filled("_1_2__", fillers) == "c1b2ad"
  expect filled("1__2", fillers) == "1bc2"
}

test "a filler doesn't go inside the chapter that it follows" {
  expect filled("1_12_2", [after("1", "a"), Filler { name: "b" }]) == "1b12a2"
  expect filled("1_1_", [after("1", "a"), after("1", "b")]) fails Unfilled { number: 2 }
}

const singles: List<Filler> = ["a", "b", "c"].map(name => Filler { name })
const spread = Filler { name: "(", second: ")" }

test "only two blanks that face each other take a spread, and they take it first" {
  expect filled("1__", singles + [spread]) == "1()"
  expect filled("__1", singles + [spread]) == "ab1"
  expect filled("11____", singles + [spread]) == "11a()b"
  expect filled("1_2", [spread]) fails Unfilled { number: 2 }
}

test "a spread waits for its chapter, and is used only once" {
  late = Filler { name: "[", second: "]", place: :after("2") }
  expect filled("1__22____", singles + [late, spread]) == "1()22[]ab"
  expect filled("1__22__", singles + [late]) == "1ab22[]"
  expect filled("1__22", [singles[0], late]) fails Unfilled { number: 3 }
}
