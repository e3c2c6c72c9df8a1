// The command line. Each command does its work on a book, and returns the report to print.
import cli
import io
import system
import ./book { BadFile }
import ./tables

// Builds direct debit files, and marks each collection as the first on its mandate or recurring.
data Options { command: Command }

type Command =
  | init(book: cli.File)  // start a book, with an empty mandate history
  | results(book: cli.File, file: cli.File)  // take in the bank's results
  | status(book: cli.File)  // list how each mandate's next collection would be marked

Options is cli.Cli { command as "COMMAND" }

fn init(folder: Path) -> Text {
  book.create(folder)
  ""
}

fn take_results(folder: Path, results: Path) -> Text {
  opened = book.open(folder)
  var history = opened.read_history()
  counts = book.read_table(results, text => tables.apply_results(text, edit history))
  opened.save_history(history)
  "results: {counts.new} new, {counts.known} already known\n"
}

fn status(folder: Path) -> Text { tables.write_mandates(book.open(folder).read_history()) }

fn run(command: Command) -> Text {
  match command {
    :init(folder) => init(folder.path())
    :results(folder, file) => take_results(folder.path(), file.path())
    :status(folder) => status(folder.path())
  }
}

fn report_error(exit_code: u8, message: Str) -> u8 {
  io.report(exit_code, "sequencer: {system.unquoted_line(message)}")
}

fn main() -> u8 {
  options = cli.read<Options>("sequencer") catch e { return cli.report(e) }
  report = run(options.command) catch failure {
    return match failure {
      BadFile(bad) => report_error(1, "{bad.path}: {bad.message}")
      io.Error(error) => report_error(2, "{error.unquoted()}")
    }
  }

  io.write_stdout(report) catch e {
    return report_error(3, "the work is done, but its report was lost: {e}")
  }

  0
}
