// Puts a book's chapters in reading order, by the editor's list or else by their names.
import ./lines
import ./mistakes { Mistake, describe }
import ./names
import ./ranks
import ./settling

pub const list_name = "chapters.txt"

// The order is only right if there are no messages. Each names something to mend.
pub data Order { chapter_names: List<Text>, messages: List<Text> }

pub spec fn is_by_names(chapter_names: [Text]) -> Bool {
  every at in 1..chapter_names.size {
    settling.comes_before_without_words(chapter_names[at - 1], chapter_names[at])
  }
}

pub fn by_names(chapter_names: [Text]) -> Order {
  claim if result.messages.is_empty() {
    is_permutation(result.chapter_names, chapter_names) and is_by_names(result.chapter_names)
  }

  sorted = ranks.in_order(chapter_names, ranks.chapter_rank)
  var messages = List<Text>()
  for at in 1..sorted.size {
    (a, b) = (sorted[at - 1], sorted[at])
    if not settling.is_settled(a, b) {
      messages.push("can't tell whether {a} or {b} comes first (list the chapters in {list_name})")
    }
  }

  Order { chapter_names: sorted, messages }
}

// A line of the list that has a name on it.
data Listed { line: Int, name: Text }

// The lines that can be read, and a mistake for each that can't.
data Parsed { listed: List<Listed>, mistakes: List<Mistake> }

fn parse(text: Str) -> Parsed {
  var listed = List<Listed>()
  mistakes = lines.read_each(text, line => {
    [name] = line.words else fail line.miscounted("a line", takes: "1 folder name")
    listed.push(Listed { line: line.number, name: names.normalized(name) })
  })

  Parsed { listed, mistakes }
}

// Whether each line of the list can be read, and they name just these chapters in this order.
pub spec fn is_by_list(chapter_names: [Text], contents: [u8]) -> Bool {
  contents.utf8() is some(text)
    and if parse(text) returns parsed {
      parsed.mistakes.is_empty() and are_named(chapter_names, parsed.listed)
    }
}

spec fn are_named(chapter_names: [Text], listed: [Listed]) -> Bool {
  chapter_names.size == listed.size and every at, name in chapter_names {
    if names.normalized(name) returns spelling { spelling == listed[at].name }
  }
}

// Chapters that aren't listed come last, so that their own mistakes can be found in the same run.
pub fn by_list(chapter_names: [Text], contents: [u8]) -> Order {
  claim if result.messages.is_empty() {
    is_permutation(result.chapter_names, chapter_names)
      and is_by_list(result.chapter_names, contents)
  }

  text = contents.utf8()
    else return Order { chapter_names, messages: ["{list_name} has to be saved as UTF-8"] }
  parsed = parse(text)
  var mistakes = parsed.mistakes
  named = find_folders(parsed.listed, chapter_names, edit mistakes)
  unlisted = chapter_names.filter(name => not named.has(name))
  mistakes.append(unlisted.map(name => Mistake { message: "{name} isn't listed" }))
  messages = describe(mistakes, subject: list_name, file: list_name)
  Order { chapter_names: named.keys() + unlisted, messages }
}

// Returns the folders that the lines name, in the lines' order.
fn find_folders(
  listed: [Listed],
  chapter_names: [Text],
  edit mistakes: List<Mistake>,
) -> Set<Text> {
  claim if mistakes.is_empty() {
    are_named(result.keys(), listed) and every name in result { chapter_names.count_of(name) == 1 }
  }

  claim mistakes.size >= old mistakes.size

  folders = chapter_names.group_by(name => names.normalized(name))
  var named = Set<Text>()
  for done, Listed { line, name } in listed {
    invariant if mistakes.is_empty() { are_named(named.keys(), listed[..done]) }

    match folders.get(name) {
      none => mistakes.push(Mistake { line, message: "{name} isn't a chapter folder" })
      some([folder]) => if not named.add(folder) {
        mistakes.push(Mistake { line, message: "{name} is already listed" })
      }
      some(_) => mistakes.push(Mistake { line, message: "two folders are named {name}" })
    }
  }

  named
}
