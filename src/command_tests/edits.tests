// Edits by hand to history.csv and held.csv, while a command runs or after a build was stopped.
import fnv
import server/scenarios {
  CommandResult, read_file, remove_file, run_command, set_disk_fault, start_command, write_file,
}
import ../samples { due_header }
import ./books {
  ann_due, ann_row, bo_due, commit_ann, fail_a_build, new_book, schemes, usual_book, usual_history,
}
import ./helpers {
  Command, all_files, contents_of, finished_first_run, most_file_operations, run_interrupted,
  run_killed, times_filed, warned, warning, with_files,
}

const daily_build = "build book due.csv --today 2027-01-07"

// Holds the rows in a book that has a calendar, with nothing else due.
fn hold(rows: Str) {
  write_file("book/held.csv", due_header + rows)
  write_file("book/schemes.csv", schemes)
  write_file("due.csv", due_header)
}

table HandEdit      | file_name: Str {
  add_past          | "history.csv"
  enter_ann_as_sent | "history.csv"
  add_held          | "held.csv"
  drop_ann          | "held.csv"
  drop_all_held     | "held.csv"
  delete_table      | "held.csv"
}

// Returns false, and edits nothing, if the table already is as the edit is meant to leave it. The
// table is deleted only to drop ann-1.
fn HandEdit.make(self) -> Bool {
  path = "book/{@file_name}"
  had = contents_of(path)
  has_ann = had.contains("ann-1")
  match self {
    :add_past => write_file(path, "{had}di-1,di,gym,2026-01-05,core,5,first,settled\n")
    :enter_ann_as_sent if not has_ann => write_file(path, had + ann_row)
    :add_held => write_file(path, "{had}di-1,di,gym,2027-01-05,core,5\n")
    :drop_ann if has_ann => write_file(path, had.replace(ann_due, ""))
    :drop_all_held if had != due_header => write_file(path, due_header)
    :delete_table if has_ann => remove_file(path)
    else => return false
  }

  true
}

// Leaves a new book as a daily build of the held ann-1 does if it's killed just after its commit,
// and the operator then deletes that row.
fn drop_ann_after_commit() {
  hold("")
  commit_ann()
  write_file("book/.committed/held.csv.replaces", fnv.hash_64(due_header + ann_due).hex(16))
}

// Edits the table at `path` once the command has read the book, and is waiting for its input.
fn expect_edit_is_kept(command: Str, input: Str, path: Str, make_edit: fn()) {
  set_disk_fault(:stalled(input))
  process = start_command(command)
  expect process.wait_for_exit(1s) is none
  make_edit()
  edited = read_file(path)
  set_disk_fault(:ok)
  expect process.wait_for_exit(10s) == 2
  expect read_file(path) == edited
}

test "an edit by hand isn't undone by a command that read the book before it" with scenarios {
  (command, input) = each(
    ("build book due.csv", "due.csv"),
    ("results book results.csv", "results.csv"),
    ("correct book results.csv", "results.csv"),
  )
  with_files(
    usual_book,
    () => expect_edit_is_kept(
      command,
      input,
      "book/history.csv",
      () => expect HandEdit.add_past.make(),
    ),
  )
}

const large_table_rows = 50_000

test "an edit anywhere in a large table isn't saved over, even one that keeps its size"
    with scenarios {
  set_time_limit(120s)
  (command, input, path) = each(
    ("build book due.csv", "due.csv", "book/history.csv"),
    ("build book due.csv", "due.csv", "book/held.csv"),
    ("results book results.csv", "results.csv", "book/history.csv"),
  )
  row = each(0, large_table_rows / 2, large_table_rows - 1)
  (start, ending, edited_ending) = if path == "book/held.csv" {
    (due_header, "5", "7")
  } else {
    (usual_history, "5,first,pending", "5,first,settled")
  }

  rows = List.filled_by(large_table_rows, at => "old-{at},m-{at},gym,2026-01-05,core,")
  was = start + rows.map(each => "{each}{ending}\n").join("")
  edited = was.replace(rows[row] + ending, rows[row] + edited_ending)
  expect edited != was and edited.size == was.size
  with_files(usual_book, () => {
    write_file(path, was)
    expect_edit_is_kept(command, input, path, () => write_file(path, edited))
  })
}

test "a held collection that's deleted during a build isn't charged" with scenarios {
  other = each("", bo_due)
  with_files(new_book, () => {
    hold(ann_due + other)
    set_disk_fault(:stalled("due.csv"))
    process = start_command(daily_build)
    expect process.wait_for_exit(1s) is none
    write_file("book/held.csv", due_header + other)
    edited = all_files()
    set_disk_fault(:ok)
    expect process.wait_for_exit(10s) == 2
    expect process.stderr().starts_with("sequencer: book/held.csv: ")
    expect all_files() == edited

    expect run_command(daily_build).exit_code == 0
    expect times_filed("ann-1") == 0 and times_filed("bo-1") == Int(other == bo_due)
  })
}

// The fake disk keeps a file that was deleted while it was open, by a name that starts with a NUL.
fn without_deleted(take files: Map<Text, List<u8>>) -> Map<Text, List<u8>> {
  files.retain((path, _) => not path.starts_with("\0"))
  files
}

test "whenever a table is edited during a build, the edit counts or there's a warning"
    with scenarios {
  set_time_limit(300s)

  // Each of these edits should keep ann-1 out of the files.
  (hand_edit, other, command) = each(
    (HandEdit.drop_ann, "", daily_build),
    (HandEdit.drop_ann, bo_due, daily_build),
    (HandEdit.drop_ann, "", "build book book/held.csv"),
    (HandEdit.delete_table, "", daily_build),
    (HandEdit.enter_ann_as_sent, bo_due, daily_build),
  )
  operation = each(1..=most_file_operations)
  with_files(new_book, () => {
    hold(ann_due + other)
    (ran, paused) = run_interrupted(command, operation, _ => (hand_edit.make(), all_files()))
    some((true, files)) = paused else return
    var edited = copy files
    has_drafted =
      edited.any((path, contents) => path.ends_with(".json") and not contents.is_empty())
    is_committed = edited.any((path, _) => path.starts_with("book/.committed/"))

    // Nothing can be done about an edit in the very moment that its table is replaced.
    is_next = hand_edit is :enter_ann_as_sent or not edited.has("book/.committed/history.csv")
    if is_committed and is_next and ran.exit_code == 0 { return }
    if ran.stderr.contains(warning) {
      expect has_drafted and ran.exit_code == 2
      return
    }

    // The build read the edit, or else it saved nothing.
    if ran.exit_code != 0 {
      edited.retain((path, _) => not path.starts_with("book/.draft/"))
      expect ran.exit_code == 2 and without_deleted(all_files()) == without_deleted(edited)
    }

    expect run_command(daily_build).exit_code == 0
    expect times_filed("ann-1") == 0 and times_filed("bo-1") == Int(other == bo_due)
  })
}

test "a held collection that's deleted after a build's commit is charged, but with a warning"
    with scenarios {
  with_files(new_book, () => {
    drop_ann_after_commit()
    expect run_command(daily_build) == CommandResult {
      stdout: "no new files, and the latest are in book/runs/0001\n",
      stderr: finished_first_run,
    }
  })
}

fn edit_in_the_way(name: Str) -> CommandResult {
  warned(
    "book/{name} was edited before a build could replace it. "
      + "Move book/.committed/{name} over it, and make the edit again"
  )
}

test "a held.csv that's made after a build was stopped keeps it from being finished"
    with scenarios {
  with_files(new_book, () => {
    commit_ann()
    write_file("book/held.csv", due_header + bo_due)
    expect run_command("status book") == edit_in_the_way("held.csv")
    expect read_file("book/held.csv") == due_header + bo_due and times_filed("ann-1") == 0
  })
}

test "a held collection that's dropped after a failed build isn't charged" with scenarios {
  with_files(usual_book, () => {
    fail_a_build()
    write_file("book/held.csv", due_header)
    expect run_command("results book results.csv").exit_code == 0
    expect run_command("build book book/held.csv").stdout
      == "no new files, and the latest are in book/runs/0001\n"
  })
}

test "wherever a build is killed, no command undoes what's then edited by hand" with scenarios {
  set_time_limit(120s)
  operation = each(1..=most_file_operations)
  hand_edit = each(HandEdit.add_past, HandEdit.add_held, HandEdit.drop_all_held)
  (path, unfinished) = ("book/{hand_edit.file_name}", "book/.committed/{hand_edit.file_name}")
  with_files(usual_book, () => {
    write_file("book/held.csv", due_header)
    _ = run_killed("build book due.csv", operation)
    if not hand_edit.make() { return }
    edited = read_file(path)

    next = run_command("status book")
    expect read_file(path) == edited
    if next.exit_code == 0 { return }

    // It may fail if the edit was to the old file, but then its advice has to work.
    expect next == edit_in_the_way(hand_edit.file_name)
    write_file(path, contents_of(unfinished))
    remove_file(unfinished)
    expect run_command("build book due.csv").stdout
      .starts_with("no new files, and the latest are in book/runs/0001\n")
    expect (read_file("book/history.csv") else "").contains("cy-1")
    expect (read_file("book/held.csv") else "").contains("cy-2")
  })
}

test "wherever a build is killed, what's then deleted isn't charged without a warning"
    with scenarios {
  set_time_limit(300s)
  (other, command) = each(("", Command.status), ("", Command.build), (bo_due, Command.results))
  operation = each(1..=most_file_operations)
  with_files(new_book, () => {
    hold(ann_due + other)
    _ = run_killed(daily_build, operation)
    if not HandEdit.drop_ann.make() { return }
    if command.run_with_no_rows().stderr.contains(warning) { return }
    expect run_command(daily_build).exit_code == 0 and times_filed("ann-1") == 0
  })
}

test "wherever the finishing of a build is killed, a deleted row isn't charged without a warning"
    with scenarios {
  set_time_limit(120s)
  operation = each(1..=most_file_operations)
  with_files(new_book, () => {
    drop_ann_after_commit()
    killed = run_killed("status book", operation)
    expect killed.stderr.contains(warning) or times_filed("ann-1") == 0
  })
}
