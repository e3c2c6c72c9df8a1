// Finishing a stopped build, which is one that was killed or failed after its commit.
import io
import server/scenarios {
  CommandResult, check_all_or_nothing, main_host, read_file, remove_file, run_command, write_file,
}
import ../samples { due_header, history_header }
import ./books {
  ann_due, ann_file, ann_name, ann_row, bo_due, bo_file, bo_name, bo_row, commit_ann,
  empty_history_fingerprint, fail_a_build, new_book, usual_book, usual_history,
}
import ./helpers {
  Command, all_files, contents_of, finished_first_run, forgotten, printed, times_filed, with_files,
}

test "the next day's build tells of the failed one that it finishes" with scenarios {
  with_files(usual_book, () => {
    fail_a_build()
    write_file("one.csv", "{due_header}di-1,di,gym,2027-01-12,core,5\n")
    expect run_command("build book one.csv") == CommandResult {
      stdout: "book/runs/0002/2027-01-12_core_gym.json: 1 first, 0 recurring, 5 cents\n"
        + "held: 2 in book/held.csv\n",
      stderr: finished_first_run,
    }
  })
}

test "a stopped build is finished before the check, and so its files are checked" with scenarios {
  with_files(usual_book, () => {
    fail_a_build()
    write_file("book/history.csv", usual_history)
    expect run_command("build book due.csv") == CommandResult {
      exit_code: 1,
      stderr: finished_first_run
        + forgotten("3 sent entries", "ann-2 in book/runs/0001/2027-01-11_core_gym.json").stderr,
    }
  })
}

test "a stopped build that has no fingerprints, as an earlier release left it, is finished"
    with scenarios {
  with_files(new_book, () => {
    commit_ann()
    for name in ["history.csv", "held.csv"] { remove_file("book/.committed/{name}.replaces") }

    // Nothing says which held.csv that build read, so any is replaced.
    if each(false, true) { write_file("book/held.csv", due_header + ann_due) }
    expect run_command("status book")
      == CommandResult { stdout: "mandate,next,pending\nann,held,1\n", stderr: finished_first_run }

    expect read_file("book/runs/0001/{ann_name}") == ann_file
    expect read_file("book/held.csv") == due_header
    expect not all_files().any((path, _) => path.starts_with("book/."))
  })
}

test "a stopped build whose files are already a run is finished without another" with scenarios {
  with_files(new_book, () => {
    commit_ann()
    write_file("book/runs/0001/{ann_name}", ann_file)
    write_file("due.csv", due_header + ann_due)
    again = run_command("build book due.csv")
    expect again.exit_code == 0
    expect again.stdout == """
      no new files, and the latest are in book/runs/0001
      skipped: 1 already sent or listed twice

      """
    expect again.stderr.ends_with(
      "sequencer: finished an earlier build, whose files were already in book/runs/0001\n"
    )

    write_file("due.csv", "{due_header}{ann_due}ann-2,ann,gym,2027-02-15,core,2500\n{bo_due}")
    expect run_command("build book due.csv") == printed("""
      book/runs/0002/2027-01-18_core_pool.json: 1 first, 0 recurring, 700 cents
      skipped: 1 already sent or listed twice
      held: 1 in book/held.csv

      """)
  })
}

test "a stopped build with only some of its files in runs/ isn't finished, and an id is named"
    with scenarios {
  with_files(new_book, () => {
    write_file("book/held.csv", due_header)
    write_file("book/history.csv", history_header + ann_row + bo_row)
    write_file("book/.committed/held.csv.replaces", "missing")
    write_file("book/.committed/history.csv.replaces", empty_history_fingerprint)
    write_file("book/.committed/files/{ann_name}", ann_file)
    write_file("book/.committed/files/{bo_name}", bo_file)
    write_file("book/runs/0001/{ann_name}", ann_file)
    before = all_files()
    expect run_command("status book") == CommandResult {
      exit_code: 2,
      stderr: "sequencer: a stopped build can't be finished, since its collection ann-1 is already "
        + "in book/runs/0001/{ann_name}. If that file hasn't gone to the bank, move it out of the "
        + "book. If it has, move book/.committed out instead, delete that build's unsent "
        + "collections from history.csv, and list all of its collections again\n",
    }

    expect all_files() == before
  })
}

// Commits a build of ann-1 and bo-1, and may go on to put its tables in place.
fn commit_two(has_placed_tables: Bool) {
  commit_ann()
  write_file("book/.committed/history.csv", history_header + ann_row + bo_row)
  write_file("book/.committed/files/{bo_name}", bo_file)
  if not has_placed_tables { return }
  for name in ["history.csv", "held.csv"] {
    write_file("book/{name}", contents_of("book/.committed/{name}"))
    remove_file("book/.committed/{name}")
  }
}

// A file that may be in runs/ beside that stopped build.
table Stray   | file_name: Str              | id: Str? {
  ann         | "2027-01-14_core_gym.json"  | "ann-1"
  bo          | "2027-01-18_core_pool.json" | "bo-1"
  ann_renamed | "copy.json"                 | "ann-1"
  bo_altered  | "2027-01-18_core_pool.json" | "bo-1"
  unrelated   | "2027-01-14_core_gym.json"  | none
  receipt     | "receipt.txt"               | none
}

fn Stray.contents(self) -> Text {
  match self {
    :ann | :ann_renamed => ann_file
    :bo => bo_file
    :bo_altered => bo_file.replace("700", "800")
    :unrelated => ann_file.replace("ann", "cy")
    :receipt => "received\n"
  }
}

// `runs` has the files of each numbered folder. Of two with one name, the last is kept.
fn expect_nothing_filed_again(runs: [List<Stray>], command: Command, has_placed_tables: Bool) {
  commit_two(has_placed_tables)
  var has_run = false, in_the_way = List<(Str, Text)>()
  for at, strays in runs {
    var by_path = Map<Text, Stray>()
    for stray in strays { by_path["book/runs/000{at + 1}/{stray.file_name}"] = stray }
    for path, stray in by_path { write_file(path, stray.contents()) }

    sent = by_path.values().filter(stray => stray is not :receipt).map(stray => stray.contents())
    if sent.sorted() == ["{ann_file}", "{bo_file}"].sorted() {
      has_run = true
    } else {
      for path, stray in by_path {
        if stray.id is some(id) { in_the_way.push((id, path)) }
      }
    }
  }

  counts = (times_filed("ann-1"), times_filed("bo-1"))
  ran = command.run_with_no_rows()
  if in_the_way.is_empty() {
    expect ran.stderr.contains("finished an earlier build")
    expect not all_files().any((path, _) => path.starts_with("book/."))
    expect read_file("book/history.csv") == history_header + ann_row + bo_row
    expect (times_filed("ann-1"), times_filed("bo-1")) == if has_run { counts } else { (1, 1) }
  } else {
    expect ran.exit_code == 2 and ran.stdout == ""
    expect in_the_way.any(((id, path)) => ran.stderr.contains(" {id} is already in {path}. "))
    expect (times_filed("ann-1"), times_filed("bo-1")) == counts
  }
}

type Strays = List<Stray> where it.size <= 3
type Runs = List<Strays> where it.size <= 3

test "whatever is in runs/, no command files it again by finishing a stopped build" (
  runs: Runs,
  command: Command,
  has_placed_tables: Bool,
) with scenarios {
  set_time_limit(120s)
  with_files(
    new_book,
    () => expect_nothing_filed_again(runs.map(run => run), command, has_placed_tables),
  )
}

// Generated folders seldom have just the build's files.
test "a stopped build whose files are all in runs/ isn't filed again, whatever else is there"
    with scenarios {
  set_time_limit(120s)
  (other, command) = (each(Stray.all), each(Command.all))
  runs: List<List<Stray>> =
    each([[:ann, :bo, other]], [[other], [:ann_renamed, :bo]], [[:ann, :bo], [other]])
  with_files(new_book, () => expect_nothing_filed_again(runs, command, has_placed_tables: false))
}

test "whatever fails, a build whose files are already a run can still be finished" with scenarios {
  set_time_limit(300s)
  with_files(new_book, () => {
    commit_two(has_placed_tables: false)
    write_file("book/runs/0001/{ann_name}", ann_file)
    write_file("book/runs/0001/{bo_name}", bo_file)
    write_file("no-results.csv", "id,outcome\n")
    check_all_or_nothing("results book no-results.csv", reads: ["status book", "missing book"])
  })
}

test "no folder is added for files that were moved into runs/ by hand" with scenarios {
  with_files(new_book, () => {
    commit_ann()
    write_file("book/runs/0001/{ann_name}", ann_file)
    remove_file("book/.committed/files/{ann_name}")
    main_host().edit_disk((edit disk) => disk.folders["book/.committed/files"] = true)
    expect Command.build.run_with_no_rows().stdout
      == "no new files, and the latest are in book/runs/0001\n"
  })
}

test "a sent file that's damaged keeps a stopped build waiting, as it may have one of its ids"
    with scenarios {
  with_files(new_book, () => {
    commit_ann()
    write_file("book/runs/0001/{ann_name}", ann_file.trim_suffix("}"))
    ran = each(Command.all).run_with_no_rows()
    expect ran.exit_code == 1
    expect ran.stderr.starts_with(
      "sequencer: book/runs/0001/{ann_name}: it isn't a valid bank file"
    )
    expect times_filed("ann-1") == 1 and read_file("book/history.csv") == history_header
  })
}

test "the advice for a stopped build's id in runs/ files it once, whether or not that has gone"
    with scenarios {
  (has_gone, has_placed_tables) = (each(false, true), each(false, true))
  with_files(new_book, () => {
    commit_two(has_placed_tables)
    write_file("book/runs/0001/{ann_name}", ann_file)
    write_file("due.csv", due_header + ann_due + bo_due)
    expect run_command("build book due.csv").exit_code == 2
    if has_gone {
      main_host()
        .run_function(() => io.rename("book/.committed", "book/aside") catch e { panic("{e}") })

      // With the old history in place, the usual repair puts back the row for what has gone.
      rows = if has_placed_tables {
        history_header + ann_row
      } else {
        run_command("missing book").stdout
      }

      write_file("book/history.csv", rows)
    } else {
      remove_file("book/runs/0001/{ann_name}")
    }

    expect run_command("build book due.csv").exit_code == 0
    expect times_filed("ann-1") == 1 and times_filed("bo-1") == 1
    expect read_file("book/history.csv") == history_header + ann_row + bo_row
  })
}
