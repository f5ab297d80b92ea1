// Works out the fillers from the names of their files and from fillers/notes.txt.
import ./filler { Filler, Place }
import ./lines { Line }
import ./mistakes { Mistake }
import ./names

table Keyword | name_count: Int | takes: Str {
  front       | 1               | "1 file name"
  back        | 1               | "1 file name"
  after       | 2               | "a chapter's name and a file name"
  spread      | 2               | "2 file names"
}

Keyword is lines.Keyword {
  fn spelling(self) -> Str { @name }
  fn names_wanted(self) -> Int { @name_count }
  fn describe_names(self) -> Text { @takes }
}

// A note that says where a filler goes.
data Placing { line: Int, file: Text, place: Place }

data Spread { line: Int, first: Text, second: Text }

// The notes that can be read, with their names as the folders spell them. A name that isn't found
// is a mistake, but its note is kept, so that the same run finds any clash with another note.
data Parsed {
  placings: List<Placing> = [],
  spreads: List<Spread> = [],
  mistakes: List<Mistake> = [],
}

// The fillers are only right if there are no mistakes.
pub data Noted { fillers: List<Filler>, mistakes: List<Mistake> }

// Whether each line of the notes can be read, and the fillers have just what those lines ask for.
pub spec fn is_noted(
  fillers: [Filler],
  files: [Text],
  chapter_names: [Text],
  contents: [u8],
) -> Bool {
  contents.utf8() is some(text)
    and if parse(text, files, chapter_names) returns parsed {
      parsed.mistakes.is_empty() and follow_notes(fillers, parsed.placings, parsed.spreads)
    }
}

spec fn follow_notes(fillers: [Filler], placings: [Placing], spreads: [Spread]) -> Bool {
  are_in_line_order(:front, fillers, placings)
    and are_in_line_order(:back, fillers, placings)
    and every filler in fillers {
      has_its_place(filler, placings) and has_its_half(filler, spreads)
    }
}

spec fn has_its_place(filler: Filler, placings: [Placing]) -> Bool {
  every placing in placings {
    filler.second != placing.file
      and if placing.file == filler.name { placing.place == filler.place }
  } and (filler.place == :anywhere or any placing in placings { placing.file == filler.name })
}

spec fn has_its_half(filler: Filler, spreads: [Spread]) -> Bool {
  every spread in spreads {
    filler.name != spread.second
      and filler.second != spread.first
      and (filler.name == spread.first) == (filler.second == spread.second)
  } and (filler.second is none or any spread in spreads { spread.first == filler.name })
}

spec fn are_in_line_order(place: Place, fillers: [Filler], placings: [Placing]) -> Bool {
  fillers.filter(filler => filler.place == place).map(filler => filler.name)
    == placings.filter(placing => placing.place == place).map(placing => placing.file)
}

pub fn assemble(files: [Text], chapter_names: [Text], contents: [u8]) -> Noted {
  claim if result.mistakes.is_empty() { is_noted(result.fillers, files, chapter_names, contents) }

  text = contents.utf8() else return Noted { fillers: [], mistakes: [not_utf8(contents)] }
  parsed = parse(text, files, chapter_names)
  var mistakes = parsed.mistakes
  fillers = arrange(files, parsed.placings, parsed.spreads, edit mistakes)
  Noted { fillers, mistakes }
}

// Front and back pages come first, in the order of their lines. The rest keep the order of `files`.
fn arrange(
  files: [Text],
  placings: [Placing],
  spreads: [Spread],
  edit mistakes: List<Mistake>,
) -> List<Filler> {
  claim mistakes.size >= old mistakes.size
  claim if mistakes.is_empty() { follow_notes(result, placings, spreads) }

  places = find_places(placings, edit mistakes)
  halves = find_halves(spreads, places, edit mistakes)
  fixing = placings.filter(placing => placing.place.is_fixed())
  fixed = fixing.map(placing => filler_of(placing.file, places, halves))
  spare = files
    .filter(name => halves.get(name)?.second != name)
    .map(name => filler_of(name, places, halves))
    .filter(filler => not filler.place.is_fixed())

  prove if mistakes.is_empty() {
    every filler in fixed {
      has_its_place(filler, placings) and has_its_half(filler, spreads)
    }
  }

  prove if mistakes.is_empty() {
    every filler in spare {
      has_its_place(filler, placings) and has_its_half(filler, spreads)
    }
  }

  prove if mistakes.is_empty() { are_in_line_order(:front, fixed + spare, placings) } by {
    lines_give_order(:front, fixed, spare, placings)
  }

  prove if mistakes.is_empty() { are_in_line_order(:back, fixed + spare, placings) } by {
    lines_give_order(:back, fixed, spare, placings)
  }

  fixed + spare
}

fn filler_of(name: Str, places: Map<Text, Placing>, halves: Map<Text, Spread>) -> Filler {
  Filler { name, place: places.get(name)?.place else :anywhere, second: halves.get(name)?.second }
}

fn not_utf8(contents: [u8]) -> Mistake {
  text = lines.with_plain_ends(contents.utf8_lossy())
  at = text.lines().find_where(line => line.contains("\u{fffd}")) else panic("a byte was replaced")
  Mistake { line: at + 1, message: "the notes have to be saved as UTF-8" }
}

// The names in a folder, by the spelling that notes are matched with.
data Listing { kind: Text, spellings: Map<Text, List<Text>> }

fn Listing.new(kind: Str, listed: [Text]) -> Listing {
  Listing { kind, spellings: listed.group_by(name => names.normalized(name)) }
}

fn parse(text: Str, files: [Text], chapter_names: [Text]) -> Parsed {
  fillers = Listing("filler", files)
  chapters = Listing("chapter folder", chapter_names)
  var parsed = Parsed {}
  unreadable = lines.read_each(text, line => parsed.add_note(line, fillers, chapters))
  parsed.mistakes.append(unreadable)
  parsed
}

fn Parsed.add_note(edit self, written: Line, fillers: Listing, chapters: Listing) {
  keyword = written.keyword(Keyword.all)
  Line { number: line, words } = written
  place: Place = match keyword {
    :front => :front
    :back => :back
    :after => :after(@look_up(words[1], chapters, line))
    :spread => {
      first = @look_up(words[1], fillers, line)
      second = @look_up(words[2], fillers, line)
      @spreads.push(Spread { line, first, second })
      return
    }
  }

  file = @look_up(words[keyword.name_count], fillers, line)
  @placings.push(Placing { line, file, place })
}

fn Parsed.look_up(edit self, written: Str, listing: Listing, line: Int) -> Text {
  name = names.normalized(written)
  message = match listing.spellings.get(name) {
    some([spelled]) => return spelled
    some(_) => "two {listing.kind}s are named {name}"
    none => "{name} isn't a {listing.kind}"
  }

  @mistakes.push(Mistake { line, message })
  name
}

spec fn are_places(places: Map<Text, Placing>, placings: [Placing]) -> Bool {
  every placing in placings { places.get(placing.file) == placing }
    and every file, placing in places { placings.has(placing) and placing.file == file }
}

// Returns each file's note. It may have only one.
fn find_places(placings: [Placing], edit mistakes: List<Mistake>) -> Map<Text, Placing> {
  claim mistakes.size >= old mistakes.size
  claim if mistakes.is_empty() { are_places(result, placings) }

  var places = Map<Text, Placing>()
  for placing in placings {
    if places.get(placing.file) is some(earlier) {
      message = "{placing.file} already has its place, from line {earlier.line}"
      mistakes.push(Mistake { line: placing.line, message })
    } else {
      places[placing.file] = placing
    }
  }

  places
}

spec fn are_halves(halves: Map<Text, Spread>, spreads: [Spread]) -> Bool {
  every spread in spreads {
    spread.first != spread.second
      and halves.get(spread.first) == spread
      and halves.get(spread.second) == spread
  }
    and every file, spread in halves {
      spreads.has(spread) and (spread.first == file or spread.second == file)
    }
}

// Returns the spread that each file is half of. A second half goes wherever its first half does.
fn find_halves(
  spreads: [Spread],
  places: Map<Text, Placing>,
  edit mistakes: List<Mistake>,
) -> Map<Text, Spread> {
  claim mistakes.size >= old mistakes.size
  claim if mistakes.is_empty() {
    are_halves(result, spreads) and every spread in spreads { not places.has(spread.second) }
  }

  var halves = Map<Text, Spread>()
  for done, spread in spreads {
    invariant if mistakes.is_empty() { are_halves(halves, spreads[..done]) }
    invariant if mistakes.is_empty() {
      every earlier in spreads[..done] { not places.has(earlier.second) }
    }

    add_half(edit halves, spread.first, spread, edit mistakes)
    add_half(edit halves, spread.second, spread, edit mistakes)
    if places.get(spread.second) is some(placing) {
      cause = "it's the second half of the spread on line {spread.line}"
      message = "{spread.second} can't have a place of its own, since {cause}"
      mistakes.push(Mistake { line: placing.line, message })
    }
  }

  halves
}

fn add_half(
  edit halves: Map<Text, Spread>,
  file: Str,
  spread: Spread,
  edit mistakes: List<Mistake>,
) {
  if halves.get(file) is some(earlier) {
    message = "{file} is already half of a spread, from line {earlier.line}"
    mistakes.push(Mistake { line: spread.line, message })
  } else {
    halves[file] = spread
  }
}

spec fn are_placed_by(fillers: [Filler], placings: [Placing]) -> Bool {
  fillers.size == placings.size and every at, filler in fillers {
    filler.name == placings[at].file and filler.place == placings[at].place
  }
}

proof fn lines_give_order(place: Place, fixed: [Filler], spare: [Filler], placings: [Placing]) {
  require place.is_fixed(), every filler in spare { not filler.place.is_fixed() }
  require are_placed_by(fixed, placings.filter(placing => placing.place.is_fixed()))
  claim are_in_line_order(place, fixed + spare, placings)

  matches_keep_order(place, fixed, placings.filter(placing => placing.place.is_fixed()))
  fixed_keep_order(place, placings)
}

proof fn matches_keep_order(place: Place, fillers: [Filler], placings: [Placing]) {
  require are_placed_by(fillers, placings)
  claim are_in_line_order(place, fillers, placings)

  last = fillers.size - 1
  if last >= 0 { matches_keep_order(place, fillers[..last], placings[..last]) }
}

proof fn fixed_keep_order(place: Place, placings: [Placing]) {
  require place.is_fixed()
  claim placings
      .filter(placing => placing.place.is_fixed())
      .filter(placing => placing.place == place)
    == placings.filter(placing => placing.place == place)
}
