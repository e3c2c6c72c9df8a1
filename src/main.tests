// These tests run the real main on a simulated machine.
import file_details
import system
import server/scenarios {
  CommandResult, check_all_or_nothing, check_concurrent, main_host, read_file, remove_file,
  run_command, set_disk_fault, start_command, write_file,
}
import ./samples { due_header }
import ./command_tests/books { usual_book, usual_history }
import ./command_tests/helpers {
  all_files, contents_of, failed, finished_first_run, forgotten, most_file_operations, printed,
  run_killed, warned, with_files,
}

test "a new book goes through a build, its results, a build of what's held and a wrong correction"
    with scenarios {
  with_files([], () => {
    expect run_command("init book") == printed("")
    expect run_command("init book") == failed(2, "book/history.csv: it already exists")

    write_file(
      "due.csv",
      """
        amount_cents,id,mandate,creditor,date,scheme
        700,ann-2,ann,pool,2027-01-18,core
        2500,ann-1,ann,gym_east,2027-01-11,core
        900,big-1,Ann,"Spa, Ltd",2027-01-11,b2b
        2500,ann-1,ann,gym_east,2027-01-11,core

        """,
    )
    expect run_command("build book due.csv --workers 3") == printed("""
      book/runs/0001/2027-01-11_b2b_Spa%2C%20Ltd.json: 1 first, 0 recurring, 900 cents
      book/runs/0001/2027-01-11_core_gym%5Feast.json: 1 first, 0 recurring, 2500 cents
      skipped: 1 already sent or listed twice
      held: 1 in book/held.csv

      """)

    write_file("results.csv", "id,outcome\nann-1,returned\nbig-1,settled\nann-1,settled\n")
    expect run_command("results book results.csv") == printed("results: 2 new, 1 already known\n")
    expect run_command("build book book/held.csv")
      == printed("book/runs/0002/2027-01-18_core_pool.json: 1 first, 0 recurring, 700 cents\n")

    write_file("fix.csv", "id,outcome\nbig-1,returned\nann-1,pending\n")
    expect run_command("correct book fix.csv")
      == failed(1, "fix.csv: collection ann-1 would be a second pending first on its mandate")
  })
}

test "a lost report exits with 3, and the work is done" with scenarios {
  (command, saved_row) = each(
    ("build book due.csv", "cy-1,cy,gym,2027-01-11,core,1999,first,pending"),
    ("results book results.csv", "bo-1,bo,gym,2027-01-04,core,2500,first,returned"),
    ("correct book results.csv", "bo-1,bo,gym,2027-01-04,core,2500,first,returned"),
  )
  with_files(usual_book, () => {
    process = start_command(command, has_piped_output: true)
    process.close_output()
    expect process.wait_for_exit(10s) == 3
    expect process.stderr().starts_with("sequencer: the work is done, but its report was lost: ")
    expect (read_file("book/history.csv") else "").contains(saved_row)
  })
}

test "whatever fails, a build's history, held list and files are all saved or none" with scenarios {
  set_time_limit(300s)
  with_files(usual_book, () => check_all_or_nothing("build book due.csv", reads: ["status book"]))
}

// Fails after its commit, as its run can't be numbered, and then clears the way for the next
// command.
fn fail_a_build() {
  last = "book/runs/{Int.max_value()}"
  write_file(last, "")
  expect run_command("build book due.csv")
    == warned("no run's number can follow {last}, so rename it")
  remove_file(last)
}

test "a held collection that's dropped after a failed build isn't charged" with scenarios {
  with_files(usual_book, () => {
    fail_a_build()
    write_file("book/held.csv", due_header)
    expect run_command("results book results.csv").exit_code == 0
    expect run_command("build book book/held.csv").stdout
      == "no new files, and the latest are in book/runs/0001\n"
  })
}

test "the next day's build tells of the failed one that it finishes" with scenarios {
  with_files(usual_book, () => {
    fail_a_build()
    write_file("one.csv", "{due_header}di-1,di,gym,2027-01-12,core,5\n")
    expect run_command("build book one.csv") == CommandResult {
      stdout: "book/runs/0002/2027-01-12_core_gym.json: 1 first, 0 recurring, 5 cents\n"
        + "held: 2 in book/held.csv\n",
      stderr: finished_first_run,
    }
  })
}

test "a stopped build is finished before the check, and so its files are checked" with scenarios {
  with_files(usual_book, () => {
    fail_a_build()
    write_file("book/history.csv", usual_history)
    expect run_command("build book due.csv") == CommandResult {
      exit_code: 1,
      stderr: finished_first_run
        + forgotten("3 sent entries", "ann-2 in book/runs/0001/2027-01-11_core_gym.json").stderr,
    }
  })
}

test "wherever a build is killed, putting the old history back charges nobody twice"
    with scenarios {
  set_time_limit(120s)
  with_files(usual_book, () => {
    _ = run_killed("build book due.csv", each(1..=most_file_operations))
    write_file("book/history.csv", usual_history)
    next = run_command("build book due.csv")
    expect next.exit_code == if next.stderr.contains("lacks or misstates 3 sent") { 1 } else { 0 }
    expect all_files()
        .count((path, contents) => path.ends_with(".json") and contents.contains("cy-1"))
      == 1
  })
}

table HandEdit  | file_name: Str {
  add_past      | "history.csv"
  add_held      | "held.csv"
  drop_all_held | "held.csv"
}

fn HandEdit.make(self) {
  path = "book/{@file_name}"
  had = contents_of(path)
  write_file(path, match self {
    :add_past => "{had}di-1,di,gym,2026-01-05,core,5,first,settled\n"
    :add_held => "{had}di-1,di,gym,2027-01-05,core,5\n"
    :drop_all_held => due_header
  })
}

test "wherever a build is killed, no command undoes what's then edited by hand" with scenarios {
  set_time_limit(120s)
  (operation, hand_edit) = (each(1..=most_file_operations), each(HandEdit.all))
  (path, unfinished) = ("book/{hand_edit.file_name}", "book/.committed/{hand_edit.file_name}")
  with_files(usual_book, () => {
    write_file("book/held.csv", due_header)
    _ = run_killed("build book due.csv", operation)
    unedited = read_file(path)
    hand_edit.make()
    edited = read_file(path)
    if edited == unedited { return }

    next = run_command("status book")
    expect read_file(path) == edited
    if next.exit_code == 0 { return }

    // It may stop if the edit was to the old file, but then its advice has to work.
    expect next == warned(
      "{path} was edited before a build could replace it. "
        + "Move {unfinished} over it, and make the edit again"
    )
    write_file(path, read_file(unfinished) else panic("the advice names a file that's missing"))
    remove_file(unfinished)
    expect run_command("build book due.csv").stdout
      .starts_with("no new files, and the latest are in book/runs/0001\n")
    expect (read_file("book/history.csv") else "").contains("cy-1")
    expect (read_file("book/held.csv") else "").contains("cy-2")
  })
}

// Edits the table at `path` once the command has read the book, and is waiting for its input.
fn expect_edit_is_kept(command: Str, input: Str, path: Str, make_edit: fn()) {
  set_disk_fault(:stalled(input))
  process = start_command(command)
  expect process.wait_for_exit(1s) is none
  make_edit()
  edited = read_file(path)
  set_disk_fault(:ok)
  expect process.wait_for_exit(10s) == 2
  expect read_file(path) == edited
}

test "an edit by hand isn't undone by a command that read the book before it" with scenarios {
  (command, input) = each(
    ("build book due.csv", "due.csv"),
    ("results book results.csv", "results.csv"),
    ("correct book results.csv", "results.csv"),
  )
  with_files(
    usual_book,
    () => expect_edit_is_kept(command, input, "book/history.csv", () => HandEdit.add_past.make()),
  )
}

const large_table_rows = 50_000

test "nor is an edit anywhere in a large table, even one that keeps its size" with scenarios {
  set_time_limit(120s)
  (command, input, path) = each(
    ("build book due.csv", "due.csv", "book/history.csv"),
    ("build book due.csv", "due.csv", "book/held.csv"),
    ("results book results.csv", "results.csv", "book/history.csv"),
  )
  row = each(0, large_table_rows / 2, large_table_rows - 1)
  (start, ending, edited_ending) = if path == "book/held.csv" {
    (due_header, "5", "7")
  } else {
    (usual_history, "5,first,pending", "5,first,settled")
  }

  rows = List.filled_by(large_table_rows, at => "old-{at},m-{at},gym,2026-01-05,core,")
  was = start + rows.map(each => "{each}{ending}\n").join("")
  edited = was.replace(rows[row] + ending, rows[row] + edited_ending)
  expect edited != was and edited.size == was.size
  with_files(usual_book, () => {
    write_file(path, was)
    expect_edit_is_kept(command, input, path, () => write_file(path, edited))
  })
}

test "wherever a build is killed, a command that adds to runs/ names the folder" with scenarios {
  set_time_limit(120s)
  command = each(
    "status book",
    "missing book",
    "results book results.csv",
    "correct book results.csv",
    "build book one.csv",
    "build book typo.csv",
  )
  with_files(usual_book, () => {
    write_file("one.csv", "{due_header}di-1,di,gym,2027-01-12,core,5\n")
    _ = run_killed("build book due.csv", each(1..=most_file_operations))
    before = all_files()
    next = run_command(command)
    for path, _ in all_files() {
      if path.starts_with("book/runs/") and not before.has(path) {
        expect (next.stdout + next.stderr).contains(path.cut_last('/').0)
      }
    }
  })
}

fn mode_of(path: Str) -> Int? {
  details = main_host()
    .run_function(() => file_details.metadata(system.any_path(path), follow: false) catch e {
      panic("{e}")
    })

  details?.mode
}

test "a private history is never copied to where others can read it" with scenarios {
  with_files(usual_book, () => {
    main_host()
      .run_function(() => file_details.chmod("book/history.csv", 0o600) catch e { panic("{e}") })
    _ = run_killed("build book due.csv", each(1..=most_file_operations))
    for path, contents in all_files() {
      if contents.contains("ann-1") { expect mode_of(path) == 0o600 }
    }
  })
}

table Concurrent | arguments: Str {
  build          | "build book due.csv"
  results        | "results book results.csv"
  status         | "status book"
  missing        | "missing book"
}

test "two commands at once act as if one ran after the other" (
  first: Concurrent,
  second: Concurrent,
) with scenarios {
  set_time_limit(120s)
  with_files(usual_book, () => check_concurrent(first.arguments, second.arguments))
}

test "a build of held.csv reads it as another build left it" with scenarios {
  set_time_limit(120s)
  with_files(usual_book, () => {
    write_file("book/held.csv", "{due_header}ann-9,ann,gym,2027-01-05,core,5\n")
    write_file("moved.csv", "{due_header}ann-9,ann,gym,2027-01-20,core,5\n")
    check_concurrent("build book book/held.csv", "build book moved.csv")
  })
}
