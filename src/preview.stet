// Shows the book as it will lie open, with a row for each pair of facing pages.
import printf
import unicode
import ./book { Book }
import ./book_file { printed_in }
import ./filler { Filler, page_count }
import ./layout { SectionSize, Slot }

pub fn render(source: Book, slots: [Slot], section: SectionSize) -> Text {
  lines = facing_pairs(slots) + [""] + summary(source, slots, section)
  lines.map(line => "{line}\n").join("")
}

fn facing_pairs(slots: [Slot]) -> List<Text> {
  digits = "{slots.size}".size
  var rows: List<(Text, Text)> = [("left page", "right page (read first)")]
  for right in 0..=slots.size by 2 {
    left = right + 1
    rows.push(
      (
        if left > slots.size {
          "(back cover)"
        } else {
          "{describe(slots[left - 1])}  {"{left}".pad_start(digits)}"
        },
        if right == 0 {
          "(front cover)"
        } else {
          "{"{right}".pad_end(digits)}  {describe(slots[right - 1])}"
        },
      )
    )
  }

  width = rows.map(row => unicode.display_width(row.0)).max() else panic("there's a heading")
  rows.map(((left, right)) => "{unicode.pad_start(left, width)} | {right}")
}

fn describe(slot: Slot) -> Text {
  var text = printed_in(slot).path_in_book()
  match slot {
    :story(page) => {
      if page.correction is not none { text.add(" [corrects {page.name}]") }
      if page.half is not none { text.add(" [spread]") }
      if page.is_surprise { text.add(" [surprise]") }
    }
    :filler(filler) | :second_half(filler) => text.add(marks_of(filler))
  }

  printf.replace_control_chars(text)
}

fn marks_of(filler: Filler) -> Text {
  place = match filler.place {
    :anywhere => ""
    :front => " [front]"
    :back => " [back]"
    :after(chapter) => " [after {chapter}]"
  }

  if filler.is_spread() { "{place} [spread]" } else { place }
}

fn summary(source: Book, slots: [Slot], section: SectionSize) -> List<Text> {
  used = slots.count(slot => slot is not :story(_))
  pages = slots.size.with_noun("page", "pages")
  sections = (slots.size / section).with_noun("section", "sections")
  story_pages = (slots.size - used).with_commas()
  at_hand = page_count(source.fillers).with_noun("filler", "fillers")
  fillers = "{used.with_commas()} of {at_hand}"

  var lines: List<Text> = []
  for chapter in source.chapters {
    for ad in chapter.ads { lines.push("Dropped the ad {chapter.name}/{ad}") }
  }

  for name in source.left_out {
    lines.push("Left out {name}, which isn't a chapter or a filler")
  }

  for name in source.hidden {
    lines.push("Left out {name}, since its name starts with a dot")
  }

  lines.push("{pages} in {sections} of {section}: {story_pages} of story, and {fillers}")
  lines.map(line => printf.replace_control_chars(line))
}
