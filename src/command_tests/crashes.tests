// A build that's killed, loses its power or has its disk fail, at any point.
import file_details
import system
import server/scenarios { check_all_or_nothing, main_host, run_command, write_file }
import ../samples { due_header }
import ./books { ann_due, ann_row, bo_due, new_book, usual_book, usual_history }
import ./helpers { all_files, most_file_operations, run_killed, times_filed, with_files }

test "whatever fails, a build's history, held list and files are all saved or none" with scenarios {
  set_time_limit(300s)
  with_files(usual_book, () => check_all_or_nothing("build book due.csv", reads: ["status book"]))
}

test "wherever a build is killed, putting the old history back charges nobody twice"
    with scenarios {
  set_time_limit(120s)
  with_files(usual_book, () => {
    _ = run_killed("build book due.csv", each(1..=most_file_operations))
    write_file("book/history.csv", usual_history)
    next = run_command("build book due.csv")
    expect next.exit_code == if next.stderr.contains("lacks or misstates 3 sent") { 1 } else { 0 }
    expect all_files()
        .count((path, contents) => path.ends_with(".json") and contents.contains("cy-1"))
      == 1
  })
}

test "wherever a build is killed, putting back a backup from then charges nobody twice"
    with scenarios {
  set_time_limit(120s)
  operation = each(1..=most_file_operations)
  with_files(new_book, () => {
    write_file("due.csv", due_header + ann_due + bo_due)
    _ = run_killed("build book due.csv", operation)
    backup = all_files()
    expect run_command("build book due.csv").exit_code == 0
    for path, contents in backup { write_file(path, contents) }

    // A backup from before the commit has only a history that has forgotten the run.
    is_committed = ["book/history.csv", "book/.committed/history.csv"].any(
      path => backup.get(path) is some(history) and history.contains(ann_row)
    )
    expect run_command("build book due.csv").exit_code == if is_committed { 0 } else { 1 }
    expect times_filed("ann-1") == 1 and times_filed("bo-1") == 1
  })
}

test "wherever a build is killed, a command that adds to runs/ names the folder" with scenarios {
  set_time_limit(120s)
  command = each(
    "status book",
    "missing book",
    "results book results.csv",
    "correct book results.csv",
    "build book one.csv",
    "build book typo.csv",
  )
  with_files(usual_book, () => {
    write_file("one.csv", "{due_header}di-1,di,gym,2027-01-12,core,5\n")
    _ = run_killed("build book due.csv", each(1..=most_file_operations))
    before = all_files()
    next = run_command(command)
    for path, _ in all_files() {
      if path.starts_with("book/runs/") and not before.has(path) {
        expect (next.stdout + next.stderr).contains(path.cut_last('/').0)
      }
    }
  })
}

fn mode_of(path: Str) -> Int? {
  details = main_host()
    .run_function(() => file_details.metadata(system.any_path(path), follow: false) catch e {
      panic("{e}")
    })

  details?.mode
}

test "a private history is never copied to where others can read it" with scenarios {
  with_files(usual_book, () => {
    main_host()
      .run_function(() => file_details.chmod("book/history.csv", 0o600) catch e { panic("{e}") })
    _ = run_killed("build book due.csv", each(1..=most_file_operations))
    for path, contents in all_files() {
      if contents.contains("ann-1") { expect mode_of(path) == 0o600 }
    }
  })
}
