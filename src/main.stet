import cli
import error
import io
import printf
import unix { Metadata }
import ./book
import ./layout
import ./links
import ./preview
import ./printer_folder

// Nothing is written until the preview has been printed, and then only the pages that it showed.
claim before printer_folder.save(_, saved, _, _) {
  last preview.render(_, saved, _) returned text and print(text) returned _
}

// Those pages are the layout of the book that was read, with the options that were asked for.
claim before preview.render(source, slots, section) {
  last cli.read<Options>(_, _, _, _, _) returned options
    and section == options.section
    and last book.read returned as_read
    and identical(as_read, source)
    and last book.Book.lay_out(laid_out, size, is_scattered, opens_ads) returned pages
    and identical(laid_out, source)
    and size == section
    and is_scattered == options.scatter
    and opens_ads == options.ad_places
    and pages == slots
}

// Their links have been checked.
claim before preview.render(source, slots, _) {
  last links.refuse_repeats(book_folder, checked, slots) returned _
    and identical(checked, source)
    and last book.read(book_folder) returned _
}

// None of them was found to be empty.
claim before preview.render(_, slots, _) {
  last printer_folder.look_up_pages(book_folder, slots) returned files
    and files.all(file => file.size != 0)
    and last book.read(book_folder) returned _
}

// The copy is held to their files as they were before the preview.
claim before printer_folder.look_up_pages(_, _) { preview.render never called }

claim before printer_folder.save(book_folder, slots, previewed, _) {
  last printer_folder.look_up_pages(book_folder, slots) returned files and files == previewed
}

// They're copied from that book, and `save` claims that they're never copied into it.
claim before printer_folder.save(book_folder, _, _, _) { last book.read(book_folder) returned _ }

claim never uses files except [files.read, printer_folder.save]

// Assembles comic chapters into a book that's read from right to left, and shows its facing pages.
data Options {
  book: cli.File,               // holds a folder for each chapter, and one named fillers
  section: layout.SectionSize,  // the number of pages in one of the printer's sections
  scatter: Bool,                // deal the padding out between the chapters, and not all at the end
  ad_places: Bool,              // let a filler that a spread or surprise needs go where an ad was
  out: cli.File?,               // then copy the numbered pages into this new folder
}

Options is cli.Cli {
  book as "BOOK", section as "-s --section PAGES", out as "-o --out FOLDER"
}

table Exit    | code: u8 {
  refused     | 1
  unreadable  | 2
  not_written | 3
}

type Failure { exit: Exit, messages: List<Text> }

fn run(options: Options) {
  // It only succeeds once it has done all that was asked for.
  claim if succeeds { preview.render returned _ }
  claim if succeeds and options.out is not none { printer_folder.save returned _ }

  book_folder = options.book.path()
  source = book.read(book_folder)
  slots = source.lay_out(options.section, options.scatter, options.ad_places)
  previewed = printer_folder.look_up_pages(book_folder, slots)
  printer_folder.refuse_empty_pages(slots, previewed)
  links.refuse_repeats(book_folder, source, slots)
  print(preview.render(source, slots, options.section))
  if options.out is some(out) { copy_out(book_folder, slots, previewed, out.path()) }
}

fn copy_out(book_folder: Path, slots: [layout.Slot], previewed: [Metadata], out: Path) {
  printer_folder.save(book_folder, slots, previewed, out) catch e {
    fail match e {
      printer_folder.AlreadyExists(_) =>
        not_copied("{out} already exists, and a new folder is needed")
      printer_folder.InsideBook(_) => not_copied("{out} is inside the book's folder")
      printer_folder.Changed(changed) => not_copied("{changed.file} has changed since the preview")
      book.Refusal(refusal) => Failure { exit: :refused, messages: refusal.messages }
      io.Error(problem) => not_copied(problem.unquoted())
      error.Error(problem) => not_copied(problem.operator_message())
    }
  }

  print("Copied {slots.size.with_noun("page", "pages")} to {out}\n")
}

fn not_copied(reason: Str) -> Failure {
  Failure { exit: :not_written, messages: ["couldn't copy the pages: {reason}"] }
}

fn print(text: Str) {
  claim if succeeds { io.write_stdout(text) returned _ }

  io.write_stdout(text) catch e {
    fail Failure { exit: :not_written, messages: ["the output is incomplete: {e.unquoted()}"] }
  }
}

fn report(exit: Exit, messages: [Text]) -> u8 {
  for message in messages {
    io.print_error("stager: {printf.replace_control_chars(message)}")
  }

  exit.code
}

fn main() -> u8 {
  options = cli.read<Options>("stager") catch e { return cli.report(e) }
  run(options) catch e {
    return match e {
      book.Refusal(refusal) => report(:refused, refusal.messages)
      io.Error(problem) => report(:unreadable, [problem.unquoted()])
      Failure(failure) => report(failure.exit, failure.messages)
    }
  }

  0
}
