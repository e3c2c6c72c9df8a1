// Prints all that the program says on standard error. A failure's wording is beside its type.
import io
import system

pub const program = "sequencer"

// Says why the command failed, on one line, and returns the exit code.
pub fn exit_with(exit_code: u8, message: Str) -> u8 {
  claim result == exit_code

  io.report(exit_code, "{system.unquoted_line(program)}: {system.unquoted_line(message)}")
}

// The rest are printed at once, and not left for the command's report, since the command may yet
// fail or be killed.
pub fn warn_of_deletions() {
  tell(
    "warning: a stopped build's collections go out even if they've since been deleted from held.csv"
  )
}

pub fn tell_of_added_run(run: Path) { tell("finished an earlier build, whose files are in {run}") }

pub fn tell_of_existing_run(run: Path) {
  tell("finished an earlier build, whose files were already in {run}")
}

fn tell(message: Str) { io.print_error("{program}: {message}") }
