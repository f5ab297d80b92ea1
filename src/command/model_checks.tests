// Runs a generated book through the command, and compares the outcome with the models in
// drafts.tests and extras.tests.
import server/scenarios { CommandResult, run_command }
import ../drafts { Draft }
import ../extras { Extra, Shown }
import ../main { with_machine }
import ./helpers { files_under, put_generated }

// Stages a book in a folder of its own, and compares the outcome with the rules.
pub fn check_book(folder: Str, chapters: [Draft], filler_count: Int, section: Int) {
  written = drafts.write_out(chapters)
  wanted = written.story
  put_generated(folder, written, List.filled_by(filler_count, at => "fillers/{at}.jpg"))

  before = files_under("")
  out = "print-{folder}"
  previewed = run_command("{folder} -s {section}")
  copied = run_command("{folder} -s {section} -o {out}")
  total = drafts.shortest_total(wanted, filler_count, section) else {
    expect previewed.exit_code == 1 and previewed.stdout == "" and copied == previewed
    expect files_under("") == before
    return
  }

  pages = total.with_noun("page", "pages")
  expect previewed.exit_code == 0
  expect copied == CommandResult { stdout: "{previewed.stdout}Copied {pages} to {out}\n" }
  (rows, some(summary)) = previewed.stdout.cut_text("\n\n") else panic("there's a summary")
  shown = read_preview(rows.lines())
  expect shown.size == total

  // The folder is exactly what the preview shows, and nothing else has changed.
  var expected_files = before
  for at, page in shown {
    extension = page.source.last_bytes(3).lower_ascii()
    expected_files.push("{out}/{(at + 1).zero_pad(3)}.{extension}={page.source}")
  }

  expect files_under("") == expected_files.sorted()

  var placed = 0, used = 0, places = List<Int>()
  for at, page in shown {
    if page == (Shown { source: "fillers/{used}.jpg", labels: [] }) {
      expect placed == wanted.size or wanted[placed].may_follow_filler
      if placed < wanted.size { places.push(placed) }
      used += 1
    } else {
      expect page == Shown { source: wanted[placed].source, labels: wanted[placed].labels }
      expect (at + 1) % 2 == 0 or not wanted[placed].starts_pair
      placed += 1
    }
  }

  expect placed == wanted.size
  expect places == drafts.filler_places(wanted)

  sections = (total / section).with_noun("section", "sections")
  fillers = filler_count.with_noun("filler", "fillers")
  expect summary
    == written.ads.map(ad => "Dropped the ad {ad}\n").join("")
      + "{pages} in {sections} of {section}: {placed} of story, and {used} of {fillers}\n"
}

// Stages a book with and without --scatter, and compares each outcome with the rules.
pub fn check_extras(chapters: [Draft], noted: [Extra], section: Int, opens_ads: Bool = false) {
  written = drafts.write_out(chapters, opens_ads)
  saved = extras.write_out(noted, written.story)
  with_machine(() => {
    put_generated("book", written, extras.files_of(saved), extras.notes_text(saved))

    var books = List<List<Shown>>()
    for (out, option) in [("plain", ""), ("scattered", " --scatter")] {
      ran = run_command("book -s {section} -o {out}{option}{ad_option(opens_ads)}")
      match extras.outcome(written.story, saved, section, option != "") {
        :refused(words) => {
          expect ran.exit_code == 1 and ran.stdout == "" and ran.stderr.contains(words)
          expect files_under(out) == []
        }
        :printed(pages) => {
          expect ran.exit_code == 0 and ran.stderr == ""
          shown = read_preview(ran.stdout.cut_text("\n\n").0.lines())
          expect shown == pages
          expect files_under(out).map(file => copy file.cut('=').1)
            == pages.map(page => some(page.source))
          used = pages.size - written.story.size
          expect ran.stdout.contains("of story, and {used} of {extras.files_of(saved).size} filler")
          books.push(shown)
        }
      }
    }

    if books is [plain, scattered] {
      expect plain.size == scattered.size and story_sides(plain) == story_sides(scattered)
    }
  })
}

// If the book can't be made, compares the notes that its refusal blames and advises with the rules.
pub fn check_advice(chapters: [Draft], opens_ads: Bool = false) {
  written = drafts.write_out(chapters, opens_ads)
  helpful = drafts.helpful_places(written.story)
  if helpful.is_empty() { return }

  with_machine(() => {
    put_generated("book", written)
    message = run_command("book -s 1{ad_option(opens_ads)}").stderr
    (problem, advice) = message.cut_text("\"filler-before\"")
    blamed = pages_in(problem.cut_text("\"no-filler-before\"").1 else "", written.story)
    expect blamed == helpful.filter(page => page.has_no_filler_note)

    free = helpful.filter(page => not page.has_no_filler_note)
    expect (advice is none) == free.is_empty()
    if not blamed.is_empty() and advice is some(text) {
      // "On it" or "between" could take in a page that was blamed.
      expect not text.contains("on it") and not text.contains("between")
      advised = pages_in(text, written.story)
      expect not advised.is_empty() and advised.all(page => free.has(page))
    }
  })
}

// A section's size.
pub type Small = Int where 1 <= it <= 12

// Reads the preview's rows as a reader would: from right to left, and from cover to cover.
fn read_preview(rows: [Str]) -> List<Shown> {
  var pages = List<Shown>()
  expect rows[0].trim() == "left page | right page (read first)"
  for at, row in rows[1..] {
    (left, some(right)) = row.cut_text(" | ") else panic("a row has two sides")
    if at == 0 {
      expect right == "(front cover)"
    } else {
      cell = right.strip_prefix("{pages.size + 1} ") else panic("{row} is misnumbered")
      pages.push(read_shown(cell.trim()))
    }

    if left.trim() == "(back cover)" {
      expect at == rows.size - 2
    } else {
      cell = left.strip_suffix(" {pages.size + 1}") else panic("{row} is misnumbered")
      pages.push(read_shown(cell.trim()))
    }
  }

  pages
}

fn read_shown(cell: Str) -> Shown {
  parts = cell.split_text(" [").list()
  Shown { source: parts[0], labels: parts[1..].map(label => copy label.trim_suffix("]")) }
}

fn story_sides(pages: [Shown]) -> List<(Text, Int)> {
  List
    .filled_by(pages.size, at => (pages[at].source, at % 2))
    .filter(((source, _)) => not source.starts_with("fillers/"))
}

// Returns the story pages that this part of a message names.
fn pages_in(text: Str, story: [drafts.Wanted]) -> List<drafts.Wanted> {
  story.filter(page => text.contains(page.noted_as))
}

fn ad_option(opens_ads: Bool) -> Str {
  if opens_ads { " --ad-places" } else { "" }
}
