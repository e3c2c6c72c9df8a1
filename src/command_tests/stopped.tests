// These tests stop or pause a build on a simulated machine, and change the book before it's
// finished.
import fnv
import io
import server/scenarios {
  CommandResult, check_all_or_nothing, main_host, read_file, remove_file, run_command,
  set_disk_fault, start_command, write_file,
}
import ../samples { due_header, history_header }
import ./books { new_book, schemes }
import ./helpers {
  all_files, contents_of, finished_first_run, most_file_operations, printed, run_interrupted,
  run_killed, warning, with_files,
}

const ann_due = "ann-1,ann,gym,2027-01-14,core,2500\n"
const ann_row = "ann-1,ann,gym,2027-01-14,core,2500,first,pending\n"
const ann_name = "2027-01-14_core_gym.json"

const ann_file = `{"creditor":"gym","date":"2027-01-14","scheme":"core","count":1,`
  + `"control_total_cents":2500,`
  + `"entries":[{"id":"ann-1","mandate":"ann","sequence":"first","amount_cents":2500}]}`

const bo_due = "bo-1,bo,pool,2027-01-18,core,700\n"
const bo_row = "bo-1,bo,pool,2027-01-18,core,700,first,pending\n"
const bo_name = "2027-01-18_core_pool.json"

const bo_file = `{"creditor":"pool","date":"2027-01-18","scheme":"core","count":1,`
  + `"control_total_cents":700,`
  + `"entries":[{"id":"bo-1","mandate":"bo","sequence":"first","amount_cents":700}]}`

const build = "build book due.csv"

// Leaves a new book as a build of ann-1 does if it's killed just after its commit.
fn commit_ann() {
  write_file("book/.committed/held.csv", due_header)
  write_file("book/.committed/held.csv.replaces", "missing")
  write_file("book/.committed/history.csv", history_header + ann_row)
  write_file("book/.committed/history.csv.replaces", "38657bcd6105d722")
  write_file("book/.committed/files/{ann_name}", ann_file)
}

test "a stopped build whose files are already a run is finished without another" with scenarios {
  with_files(new_book, () => {
    commit_ann()
    write_file("book/runs/0001/{ann_name}", ann_file)
    write_file("due.csv", due_header + ann_due)
    again = run_command(build)
    expect again.exit_code == 0
    expect again.stdout == """
      no new files, and the latest are in book/runs/0001
      skipped: 1 already sent or listed twice

      """
    expect again.stderr.ends_with(
      "sequencer: finished an earlier build, whose files were already in book/runs/0001\n"
    )

    write_file("due.csv", "{due_header}{ann_due}ann-2,ann,gym,2027-02-15,core,2500\n{bo_due}")
    expect run_command(build) == printed("""
      book/runs/0002/2027-01-18_core_pool.json: 1 first, 0 recurring, 700 cents
      skipped: 1 already sent or listed twice
      held: 1 in book/held.csv

      """)
  })
}

test "one that has only some of its files in runs/ stops a command, which names an id"
    with scenarios {
  with_files(new_book, () => {
    write_file("book/held.csv", due_header)
    write_file("book/history.csv", history_header + ann_row + bo_row)
    write_file("book/.committed/held.csv.replaces", "missing")
    write_file("book/.committed/history.csv.replaces", "38657bcd6105d722")
    write_file("book/.committed/files/{ann_name}", ann_file)
    write_file("book/.committed/files/{bo_name}", bo_file)
    write_file("book/runs/0001/{ann_name}", ann_file)
    before = all_files()
    expect run_command("status book") == CommandResult {
      exit_code: 2,
      stderr: "sequencer: a stopped build can't be finished, since its collection ann-1 is already "
        + "in book/runs/0001/{ann_name}. If that file hasn't gone to the bank, move it out of the "
        + "book. If it has, move book/.committed out instead, delete that build's unsent "
        + "collections from history.csv, and list all of its collections again\n",
    }

    expect all_files() == before
  })
}

test "a stopped build that has no fingerprints, as an earlier release left it, is finished"
    with scenarios {
  with_files(new_book, () => {
    commit_ann()
    for name in ["history.csv", "held.csv"] { remove_file("book/.committed/{name}.replaces") }

    // Nothing says which held.csv that build read, so any is replaced.
    if each(false, true) { write_file("book/held.csv", due_header + ann_due) }
    expect run_command("status book")
      == CommandResult { stdout: "mandate,next,pending\nann,held,1\n", stderr: finished_first_run }

    expect read_file("book/runs/0001/{ann_name}") == ann_file
    expect read_file("book/held.csv") == due_header
    expect not all_files().any((path, _) => path.starts_with("book/."))
  })
}

test "a held.csv that's made after a build was stopped keeps it from being finished"
    with scenarios {
  with_files(new_book, () => {
    commit_ann()
    write_file("book/held.csv", due_header + bo_due)
    expect run_command("status book") == CommandResult {
      exit_code: 2,
      stderr: "{warning}sequencer: book/held.csv was edited before a build could replace it. "
        + "Move book/.committed/held.csv over it, and make the edit again\n",
    }

    expect read_file("book/held.csv") == due_header + bo_due and times_filed("ann-1") == 0
  })
}

fn times_filed(id: Str) -> Int {
  all_files()
    .count((path, contents) => path.starts_with("book/runs/") and contents.contains("\"{id}\""))
}

test "wherever a build is killed, putting back a backup from then charges nobody twice"
    with scenarios {
  set_time_limit(120s)
  operation = each(1..=most_file_operations)
  with_files(new_book, () => {
    write_file("due.csv", due_header + ann_due + bo_due)
    _ = run_killed(build, operation)
    backup = all_files()
    expect run_command(build).exit_code == 0
    for path, contents in backup { write_file(path, contents) }

    // A backup from before the commit has only a history that has forgotten the run.
    is_committed = ["book/history.csv", "book/.committed/history.csv"].any(
      path => backup.get(path) is some(history) and history.contains(ann_row)
    )
    expect run_command(build).exit_code == if is_committed { 0 } else { 1 }
    expect times_filed("ann-1") == 1 and times_filed("bo-1") == 1
  })
}

table Command | arguments: Str {
  build       | "build book none.csv"
  results     | "results book no-results.csv"
  correct     | "correct book no-results.csv"
  status      | "status book"
  missing     | "missing book"
}

fn Command.run(self) -> CommandResult {
  write_file("none.csv", due_header)
  write_file("no-results.csv", "id,outcome\n")
  run_command(@arguments)
}

// Commits a build of ann-1 and bo-1, and may go on to put its tables in place.
fn commit_two(has_placed_tables: Bool) {
  commit_ann()
  write_file("book/.committed/history.csv", history_header + ann_row + bo_row)
  write_file("book/.committed/files/{bo_name}", bo_file)
  if not has_placed_tables { return }
  for name in ["history.csv", "held.csv"] {
    write_file("book/{name}", contents_of("book/.committed/{name}"))
    remove_file("book/.committed/{name}")
  }
}

// A file that may be in runs/ beside that stopped build.
table Stray   | file_name: Str              | id: Str? {
  ann         | "2027-01-14_core_gym.json"  | "ann-1"
  bo          | "2027-01-18_core_pool.json" | "bo-1"
  ann_renamed | "copy.json"                 | "ann-1"
  bo_altered  | "2027-01-18_core_pool.json" | "bo-1"
  unrelated   | "2027-01-14_core_gym.json"  | none
  receipt     | "receipt.txt"               | none
}

fn Stray.contents(self) -> Text {
  match self {
    :ann | :ann_renamed => ann_file
    :bo => bo_file
    :bo_altered => bo_file.replace("700", "800")
    :unrelated => ann_file.replace("ann", "cy")
    :receipt => "received\n"
  }
}

// `runs` has the files of each numbered folder. Of two with one name, the last is kept.
fn expect_nothing_filed_again(runs: [List<Stray>], command: Command, has_placed_tables: Bool) {
  commit_two(has_placed_tables)
  var has_run = false, in_the_way = List<(Str, Text)>()
  for at, strays in runs {
    var by_path = Map<Text, Stray>()
    for stray in strays { by_path["book/runs/000{at + 1}/{stray.file_name}"] = stray }
    for path, stray in by_path { write_file(path, stray.contents()) }

    sent = by_path.values().filter(stray => stray is not :receipt).map(stray => stray.contents())
    if sent.sorted() == ["{ann_file}", "{bo_file}"].sorted() {
      has_run = true
    } else {
      for path, stray in by_path {
        if stray.id is some(id) { in_the_way.push((id, path)) }
      }
    }
  }

  counts = (times_filed("ann-1"), times_filed("bo-1"))
  ran = command.run()
  if in_the_way.is_empty() {
    expect ran.stderr.contains("finished an earlier build")
    expect not all_files().any((path, _) => path.starts_with("book/."))
    expect read_file("book/history.csv") == history_header + ann_row + bo_row
    expect (times_filed("ann-1"), times_filed("bo-1")) == if has_run { counts } else { (1, 1) }
  } else {
    expect ran.exit_code == 2 and ran.stdout == ""
    expect in_the_way.any(((id, path)) => ran.stderr.contains(" {id} is already in {path}. "))
    expect (times_filed("ann-1"), times_filed("bo-1")) == counts
  }
}

type Strays = List<Stray> where it.size <= 3
type Runs = List<Strays> where it.size <= 3

test "whatever is in runs/, no command files it again by finishing a stopped build" (
  runs: Runs,
  command: Command,
  has_placed_tables: Bool,
) with scenarios {
  set_time_limit(120s)
  with_files(
    new_book,
    () => expect_nothing_filed_again(runs.map(run => run), command, has_placed_tables),
  )
}

// Generated folders seldom have just the build's files.
test "nor does it when they're all there, with any other file beside them or in another run"
    with scenarios {
  set_time_limit(120s)
  (other, command) = (each(Stray.all), each(Command.all))
  runs: List<List<Stray>> =
    each([[:ann, :bo, other]], [[other], [:ann_renamed, :bo]], [[:ann, :bo], [other]])
  with_files(new_book, () => expect_nothing_filed_again(runs, command, has_placed_tables: false))
}

test "whatever fails, a build whose files are already a run can still be finished" with scenarios {
  set_time_limit(300s)
  with_files(new_book, () => {
    commit_two(has_placed_tables: false)
    write_file("book/runs/0001/{ann_name}", ann_file)
    write_file("book/runs/0001/{bo_name}", bo_file)
    write_file("no-results.csv", "id,outcome\n")
    check_all_or_nothing("results book no-results.csv", reads: ["status book", "missing book"])
  })
}

test "no folder is added for files that were moved into runs/ by hand" with scenarios {
  with_files(new_book, () => {
    commit_ann()
    write_file("book/runs/0001/{ann_name}", ann_file)
    remove_file("book/.committed/files/{ann_name}")
    main_host().edit_disk((edit disk) => disk.folders["book/.committed/files"] = true)
    expect Command.build.run().stdout == "no new files, and the latest are in book/runs/0001\n"
  })
}

test "a sent file that's damaged keeps a stopped build waiting, as it may have one of its ids"
    with scenarios {
  with_files(new_book, () => {
    commit_ann()
    write_file("book/runs/0001/{ann_name}", ann_file.trim_suffix("}"))
    ran = each(Command.all).run()
    expect ran.exit_code == 1
    expect ran.stderr.starts_with(
      "sequencer: book/runs/0001/{ann_name}: it isn't a valid bank file"
    )
    expect times_filed("ann-1") == 1 and read_file("book/history.csv") == history_header
  })
}

test "following the advice files each collection once, whether or not the file has gone"
    with scenarios {
  (has_gone, has_placed_tables) = (each(false, true), each(false, true))
  with_files(new_book, () => {
    commit_two(has_placed_tables)
    write_file("book/runs/0001/{ann_name}", ann_file)
    write_file("due.csv", due_header + ann_due + bo_due)
    expect run_command(build).exit_code == 2
    if has_gone {
      main_host()
        .run_function(() => io.rename("book/.committed", "book/aside") catch e { panic("{e}") })

      // With the old history in place, the usual repair puts back the row for what has gone.
      rows = if has_placed_tables {
        history_header + ann_row
      } else {
        run_command("missing book").stdout
      }

      write_file("book/history.csv", rows)
    } else {
      remove_file("book/runs/0001/{ann_name}")
    }

    expect run_command(build).exit_code == 0
    expect times_filed("ann-1") == 1 and times_filed("bo-1") == 1
    expect read_file("book/history.csv") == history_header + ann_row + bo_row
  })
}

const daily_build = "build book due.csv --today 2027-01-07"

// Holds the rows in a book that has a calendar, with nothing else due.
fn hold(rows: Str) {
  write_file("book/held.csv", due_header + rows)
  write_file("book/schemes.csv", schemes)
  write_file("due.csv", due_header)
}

test "a held collection that's deleted during a build isn't charged" with scenarios {
  other = each("", bo_due)
  with_files(new_book, () => {
    hold(ann_due + other)
    set_disk_fault(:stalled("due.csv"))
    process = start_command(daily_build)
    expect process.wait_for_exit(1s) is none
    write_file("book/held.csv", due_header + other)
    edited = all_files()
    set_disk_fault(:ok)
    expect process.wait_for_exit(10s) == 2
    expect process.stderr().starts_with("sequencer: book/held.csv: ")
    expect all_files() == edited

    expect run_command(daily_build).exit_code == 0
    expect times_filed("ann-1") == 0 and times_filed("bo-1") == Int(other == bo_due)
  })
}

test "one that's deleted once a build has been committed is charged, but with a warning"
    with scenarios {
  with_files(new_book, () => {
    hold("")
    commit_ann()
    write_file("book/.committed/held.csv.replaces", fnv.hash_64(due_header + ann_due).hex(16))
    expect run_command(daily_build) == CommandResult {
      stdout: "no new files, and the latest are in book/runs/0001\n",
      stderr: finished_first_run,
    }
  })
}

// Each of these should keep ann-1 out of the files.
table Stopper   | file_name: Str {
  delete_row    | "held.csv"
  delete_table  | "held.csv"
  enter_as_sent | "history.csv"
}

// Returns false if the build has already moved ann-1 from that table or into it.
fn Stopper.make(self) -> Bool {
  path = "book/{@file_name}"
  had = contents_of(path)
  if had.contains("ann-1") == (self is :enter_as_sent) { return false }
  match self {
    :delete_row => write_file(path, had.replace(ann_due, ""))
    :delete_table => remove_file(path)
    :enter_as_sent => write_file(path, had + ann_row)
  }

  true
}

// The fake disk keeps a file that was deleted while it was open, by a name that starts with a NUL.
fn without_deleted(take files: Map<Text, List<u8>>) -> Map<Text, List<u8>> {
  files.retain((path, _) => not path.starts_with("\0"))
  files
}

test "whenever a table is edited during a build, the edit counts or there's a warning"
    with scenarios {
  set_time_limit(300s)
  (stopper, other, command) = each(
    (Stopper.delete_row, "", daily_build),
    (Stopper.delete_row, bo_due, daily_build),
    (Stopper.delete_row, "", "build book book/held.csv"),
    (Stopper.delete_table, "", daily_build),
    (Stopper.enter_as_sent, bo_due, daily_build),
  )
  operation = each(1..=most_file_operations)
  with_files(new_book, () => {
    hold(ann_due + other)
    (ran, paused) = run_interrupted(command, operation, _ => (stopper.make(), all_files()))
    some((true, files)) = paused else return
    var edited = copy files
    has_drafted =
      edited.any((path, contents) => path.ends_with(".json") and not contents.is_empty())
    is_committed = edited.any((path, _) => path.starts_with("book/.committed/"))

    // Nothing can be done about an edit in the very moment that its table is replaced.
    is_next = stopper is :enter_as_sent or not edited.has("book/.committed/history.csv")
    if is_committed and is_next and ran.exit_code == 0 { return }
    if ran.stderr.contains(warning) {
      expect has_drafted and ran.exit_code == 2
      return
    }

    // The build read the edit, or else it saved nothing.
    if ran.exit_code != 0 {
      edited.retain((path, _) => not path.starts_with("book/.draft/"))
      expect ran.exit_code == 2 and without_deleted(all_files()) == without_deleted(edited)
    }

    expect run_command(daily_build).exit_code == 0
    expect times_filed("ann-1") == 0 and times_filed("bo-1") == Int(other == bo_due)
  })
}

test "wherever a build is killed, what's then deleted isn't charged without a warning"
    with scenarios {
  set_time_limit(300s)
  (other, command) = each(("", Command.status), ("", Command.build), (bo_due, Command.results))
  operation = each(1..=most_file_operations)
  with_files(new_book, () => {
    hold(ann_due + other)
    _ = run_killed(daily_build, operation)
    if not Stopper.delete_row.make() { return }
    if command.run().stderr.contains(warning) { return }
    expect run_command(daily_build).exit_code == 0 and times_filed("ann-1") == 0
  })
}

test "nor is it if the command that finishes the build is killed too" with scenarios {
  set_time_limit(120s)
  operation = each(1..=most_file_operations)
  with_files(new_book, () => {
    hold("")
    commit_ann()
    write_file("book/.committed/held.csv.replaces", fnv.hash_64(due_header + ann_due).hex(16))
    killed = run_killed("status book", operation)
    expect killed.stderr.contains(warning) or times_filed("ann-1") == 0
  })
}
