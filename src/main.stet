// The command line. Each command does its work on a book, and returns the report to print.
import cli
import cores
import io
import time
import ./bank_file { TotalTooLarge }
import ./book/book
import ./book/commit { EditInTheWay }
import ./book/recovery { AlreadyFiled }
import ./book/runs { NoNextRun }
import ./build { HistoryHasForgotten }
import ./build_report
import ./calendar { UnknownScheme }
import ./input { BadFile, Input }
import ./intake { IdInUse }
import ./messages { exit_with }
import ./tables
import ./workers { WorkerCount }

must only panic explicitly

// Only these change any file.
claim never uses files except [
  files.read,
  book.create,
  book.open,
  book.Book.save_history,
  book.Book.save_run,
]

// No command waits for its input while it has the book, since another may need that to write it.
claim before input.buffer_if_stream(_) { book.open never called }

// The exit codes for a command that fails. A wrong command line gets 2 as well, from `cli.report`.
const input_refused: u8 = 1
const file_trouble: u8 = 2
const report_lost: u8 = 3

// Builds direct debit files, and marks each collection as the first on its mandate or recurring.
data Options { command: Command }

type Command =
  | init(book: cli.File)  // start a book, with an empty mandate history
  | build(book: cli.File, Build)  // build the bank's files for the due collections
  | results(book: cli.File, file: cli.File)  // take in the bank's results
  | correct(book: cli.File, file: cli.File)  // put right the results that were entered wrongly
  | status(book: cli.File)  // list how each mandate's next collection would be marked
  | missing(book: cli.File)  // list the rows that the history needs for what was sent

data Build {
  due: List<cli.File>,
  today: time.Date?,      // go by the bank's calendar on this date, and take up all that's held
  workers: WorkerCount?,  // share the creditors among N workers, and not one for each core
} where due.size > 0 or today is not none, "a build needs due files, --today or both"

Options is cli.Cli { command as "COMMAND" }

Build is cli.Cli {
  due as "DUE", today as "--today DATE", workers as "--workers N"
}

fn init(folder: Path) -> Text {
  book.create(folder)
  ""
}

fn take_results(folder: Path, results: Input) -> Text {
  var opened = book.open(folder)
  var history = opened.read_history()
  counts = results.read_table(text => tables.apply_results(text, edit history))
  opened.save_history(history)
  "results: {counts.new} new, {counts.known} already known\n"
}

fn correct(folder: Path, file: Input) -> Text {
  // What's saved is the book's history with all of the file's corrections, and no other change.
  claim before book.Book.save_history(_, saved) {
    last book.Book.read_history returned as_read
      and last tables.parse_corrections returned listed
      and saved.corrects(as_read, listed)
  }

  claim if succeeds { book.Book.save_history returned _ }
  claim never uses files except [files.read, book.open, book.Book.save_history]

  var opened = book.open(folder)
  var history = opened.read_history()
  corrections = file.read_table(tables.parse_corrections)
  changed = history.correct(corrections) catch bad {
    fail BadFile { path: file.path, message: "collection {bad.id} {bad.fault.message}" }
  }

  opened.save_history(history)
  "corrected: {changed} changed, {corrections.size - changed} already right\n"
}

fn status(folder: Path) -> Text {
  var opened = book.open(folder)
  tables.write_mandates(opened.read_history())
}

fn list_missing(folder: Path) -> Text {
  claim never uses files except [files.read, book.open]

  var opened = book.open(folder)
  history = opened.read_history()
  tables.write_records(opened.find_missing(history).map(missing => missing.row))
}

fn run(command: Command) -> Text {
  match command {
    :init(folder) => init(folder.path())
    :build(folder, options) => {
      due_files = options.due.map(file => input.buffer_if_stream(file.path()))
      worker_count = options.workers else cores.count()
      build_report.write(build.run(folder.path(), due_files, options.today, worker_count))
    }
    :results(folder, file) => take_results(folder.path(), input.buffer_if_stream(file.path()))
    :correct(folder, file) => correct(folder.path(), input.buffer_if_stream(file.path()))
    :status(folder) => status(folder.path())
    :missing(folder) => list_missing(folder.path())
  }
}

fn main() -> u8 {
  claim cli.read<Options> failed _ or run called

  // A lost report exits with 3, and a command that fails never exits with 0 or 3.
  claim if run returned _ {
    result == if io.write_stdout failed _ { 3 } else { 0 }
  }

  claim if run failed _ { result is 1 | 2 }

  // The exit code 1 says that the command saved nothing.
  claim if result == 1 {
    book.create never called
      and book.Book.save_history never called
      and book.Book.save_run never called
  }

  options = cli.read<Options>(messages.program) catch e { return cli.report(e) }
  report = run(options.command) catch failure {
    return match failure {
      BadFile(_) | HistoryHasForgotten(_) | IdInUse(_) | UnknownScheme(_) | TotalTooLarge(_) =>
        exit_with(input_refused, "{failure}")
      EditInTheWay(_) | AlreadyFiled(_) | NoNextRun(_) => exit_with(file_trouble, "{failure}")
      io.Error(error) => exit_with(file_trouble, "{error.unquoted()}")
    }
  }

  io.write_stdout(report) catch e {
    return exit_with(report_lost, "the work is done, but its report was lost: {e}")
  }

  0
}
