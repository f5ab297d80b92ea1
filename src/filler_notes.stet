// Works out the fillers from the names of their files and from fillers/notes.txt.
import ./filler { Filler, Place }
import ./names
import ./notes { Mistake }

// The fillers are only right if there are no mistakes.
pub data Noted { fillers: List<Filler>, mistakes: List<Mistake> }

// Front and back pages come first, in the order of their lines. The rest keep the order of `files`.
pub fn assemble(files: [Text], chapter_names: [Text], contents: [u8]) -> Noted {
  text = contents.utf8() else return Noted {
    fillers: [],
    mistakes: [Mistake { message: "{notes.file_name} has to be saved as UTF-8" }],
  }

  parsed = parse(text, files, chapter_names)
  var mistakes = parsed.mistakes
  places = find_places(parsed.placings, edit mistakes)
  halves = find_halves(parsed.spreads, places, edit mistakes)
  fixed = parsed.placings
    .filter(placing => placing.place.is_fixed())
    .map(placing => filler_of(placing.file, places, halves))
  spare = files
    .filter(name => halves.get(name)?.second != name)
    .map(name => filler_of(name, places, halves))
    .filter(found => not found.place.is_fixed())
  Noted { fillers: fixed + spare, mistakes: mistakes.sorted_by(mistake => mistake.line else 0) }
}

fn filler_of(name: Str, places: Map<Text, Placing>, halves: Map<Text, Spread>) -> Filler {
  Filler { name, place: places.get(name)?.place else :anywhere, second: halves.get(name)?.second }
}

table Keyword | name_count: Int | takes: Str {
  front       | 1               | "1 file name"
  back        | 1               | "1 file name"
  after       | 2               | "a chapter's name and a file name"
  spread      | 2               | "2 file names"
}

// A note that says where a filler goes.
data Placing { line: Int, file: Text, place: Place }

data Spread { line: Int, first: Text, second: Text }

// The notes that can be read, with their names as the folders spell them. A name that isn't found
// is a mistake, but its note is kept, so that the same run finds any clash with another note.
data Parsed {
  placings: List<Placing> = [],
  spreads: List<Spread> = [],
  mistakes: List<Mistake> = [],
}

// The names in a folder, by the spelling that notes are matched with.
data Listing { kind: Text, spellings: Map<Text, List<Text>> }

fn Listing.new(kind: Str, listed: [Text]) -> Listing {
  Listing { kind, spellings: listed.group_by(name => names.normalized(name)) }
}

fn parse(text: Str, files: [Text], chapter_names: [Text]) -> Parsed {
  fillers = Listing("filler", files)
  chapters = Listing("chapter folder", chapter_names)
  var parsed = Parsed {}
  for at, written in notes.split_lines(text) {
    parsed.add_line(written, at + 1, fillers, chapters) catch mistake {
      parsed.mistakes.push(mistake)
    }
  }

  parsed
}

fn Parsed.add_line(edit self, text: Str, line: Int, fillers: Listing, chapters: Listing) {
  words = notes.split_words(text)
    else fail Mistake { line, message: "a quotation mark isn't closed" }
  word = words.first() else return
  keyword = Keyword.from_name(word) else {
    choices = Keyword.all.map(known => known.name).join(", ")
    fail Mistake { line, message: "\"{word}\" isn't one of: {choices}" }
  }

  if words.size - 1 != keyword.name_count {
    message = "\"{word}\" takes {keyword.takes} (put quotes around one with spaces)"
    fail Mistake { line, message }
  }

  place: Place = match keyword {
    :front => :front
    :back => :back
    :after => :after(@look_up(words[1], chapters, line))
    :spread => {
      first = @look_up(words[1], fillers, line)
      second = @look_up(words[2], fillers, line)
      @spreads.push(Spread { line, first, second })
      return
    }
  }

  file = @look_up(words[keyword.name_count], fillers, line)
  @placings.push(Placing { line, file, place })
}

fn Parsed.look_up(edit self, written: Str, listing: Listing, line: Int) -> Text {
  name = names.normalized(written)
  message = match listing.spellings.get(name) {
    some([found]) => return found
    some(_) => "two {listing.kind}s are named {name}"
    none => "{name} isn't a {listing.kind}"
  }

  @mistakes.push(Mistake { line, message })
  name
}

// Returns each file's note. It may have only one.
fn find_places(placings: [Placing], edit mistakes: List<Mistake>) -> Map<Text, Placing> {
  var places = Map<Text, Placing>()
  for placing in placings {
    if places.get(placing.file) is some(earlier) {
      message = "{placing.file} already has its place, from line {earlier.line}"
      mistakes.push(Mistake { line: placing.line, message })
    } else {
      places[placing.file] = placing
    }
  }

  places
}

// Returns the spread that each file is half of. A second half goes wherever its first half does.
fn find_halves(
  spreads: [Spread],
  places: Map<Text, Placing>,
  edit mistakes: List<Mistake>,
) -> Map<Text, Spread> {
  var halves = Map<Text, Spread>()
  for spread in spreads {
    add_half(edit halves, spread.first, spread, edit mistakes)
    add_half(edit halves, spread.second, spread, edit mistakes)
    if places.get(spread.second) is some(placing) {
      cause = "it's the second half of the spread on line {spread.line}"
      message = "{spread.second} can't have a place of its own, since {cause}"
      mistakes.push(Mistake { line: placing.line, message })
    }
  }

  halves
}

fn add_half(
  edit halves: Map<Text, Spread>,
  file: Str,
  spread: Spread,
  edit mistakes: List<Mistake>,
) {
  if halves.get(file) is some(earlier) {
    message = "{file} is already half of a spread, from line {earlier.line}"
    mistakes.push(Mistake { line: spread.line, message })
  } else {
    halves[file] = spread
  }
}
