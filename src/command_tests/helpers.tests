// Helpers for the tests in this folder, which run the real main on a simulated machine.
import file_details
import sim
import system
import server/scenarios { CommandResult, main_host, read_file, run_command, write_file }
import ../main
import ../samples { due_header }

// Each has a path and its contents.
pub type Files = List<(Str, [u8])>

// Runs a test's commands on a machine that starts with these files.
pub fn with_files(files: Files, scene: fn()) {
  scenarios.run(main.main, autostart: false, files: files, scene)
}

pub fn all_files() -> Map<Text, List<u8>> { main_host().edit_disk(disk => disk.files) }

// Reads a file that has to be there.
pub fn contents_of(path: Str) -> Text { read_file(path) else panic("{path} is missing") }

pub fn times_filed(id: Str) -> Int {
  all_files()
    .count((path, contents) => path.starts_with("book/runs/") and contents.contains("\"{id}\""))
}

pub fn make_link(target: Str, at: Str) {
  main_host().run_function(() => {
    file_details.make_symlink(system.any_path(target), system.any_path(at)) catch e { panic("{e}") }
  })
}

pub fn printed(stdout: Str) -> CommandResult { CommandResult { stdout } }

pub fn failed(exit_code: Int, message: Str) -> CommandResult {
  CommandResult { exit_code, stderr: "sequencer: {message}\n" }
}

// Expects the command to fail with the message, and to save nothing.
pub fn expect_failure(command: Str, exit_code: Int, message: Str) {
  before = all_files()
  expect run_command(command) == failed(exit_code, message)
  expect all_files() == before
}

// How a build ends if the history lacks entries of the sent files.
pub fn forgotten(how_many: Str, first: Str) -> CommandResult {
  failed(
    1,
    "history.csv lacks or misstates {how_many}, starting with {first}. "
      + "`sequencer missing` lists the rows to put back",
  )
}

pub const warning =
  "sequencer: warning: a stopped build's collections go out even if they've since "
    + "been deleted from held.csv\n"

// How a command ends if it leaves a committed build unfinished.
pub fn warned(message: Str) -> CommandResult {
  CommandResult { exit_code: 2, stderr: "{warning}sequencer: {message}\n" }
}

// What a command says when it finishes a stopped build, and that adds the book's first run.
pub const finished_first_run =
  warning + "sequencer: finished an earlier build, whose files are in book/runs/0001\n"

pub const most_file_operations = 260  // More than any command here makes.

// Runs the command, and calls `interrupt` with its process just before the given file operation.
// The second result is none if the command makes fewer than that.
pub fn run_interrupted<T: Owned>(
  command: Str,
  operation: Int,
  interrupt: concurrent fn(Int) -> T,
) -> (CommandResult, T?) {
  outcome = sim.pause_at_file_operation(
    operation,
    1m,
    () => run_command(command),
    caller => interrupt(caller),
  )
  if operation == most_file_operations { expect outcome.1 is none }
  outcome
}

pub fn run_killed(command: Str, operation: Int) -> CommandResult {
  run_interrupted(command, operation, caller => sim.kill(caller)).0
}

// Each command that opens a book.
pub table Command | arguments: Str {
  build           | "build book due.csv"
  results         | "results book results.csv"
  correct         | "correct book results.csv"
  status          | "status book"
  missing         | "missing book"
}

// Gives the command no work of its own, so that it only clears up after a stopped build.
pub fn Command.run_with_no_rows(self) -> CommandResult {
  write_file("due.csv", due_header)
  write_file("results.csv", "id,outcome\n")
  run_command(@arguments)
}
