import cli
import io
import printf
import ./book
import ./layout
import ./preview

// Assembles comic chapters into a book that's read from right to left, and shows its facing pages.
data Options {
  book: cli.File,               // holds a folder for each chapter, and one named fillers
  section: layout.SectionSize,  // the number of pages in one of the printer's sections
}

Options is cli.Cli { book as "BOOK", section as "-s --section PAGES" }

table Exit    | code: u8 {
  refused     | 1
  unreadable  | 2
  not_written | 3
}

type Failure { exit: Exit, messages: List<Text> }

fn run(options: Options) {
  source = book.read(options.book.path()) catch io.Error(e) {
    fail Failure { exit: :unreadable, messages: [e.unquoted()] }
  }

  slots = source.lay_out(options.section)
  print(preview.render(source, slots, options.section))
}

fn print(text: Str) {
  io.write_stdout(text) catch e {
    fail Failure { exit: :not_written, messages: ["the output is incomplete: {e.unquoted()}"] }
  }
}

fn report(exit: Exit, messages: [Text]) -> u8 {
  for message in messages {
    io.print_error("stager: {printf.replace_control_chars(message)}")
  }

  exit.code
}

fn main() -> u8 {
  options = cli.read<Options>("stager") catch e { return cli.report(e) }
  run(options) catch e {
    return match e {
      book.Refusal(refusal) => report(:refused, refusal.messages)
      Failure(failure) => report(failure.exit, failure.messages)
    }
  }

  0
}
