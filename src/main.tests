// These tests run the real main on a simulated machine.
import server/scenarios {
  CommandResult, check_all_or_nothing, check_concurrent, read_file, run_command, write_file,
}

const history = """
  id,mandate,creditor,date,scheme,amount_cents,sequence,status
  ann-1,ann,gym,2026-12-11,core,2500,first,settled
  bo-1,bo,gym,2027-01-04,core,2500,first,pending

  """

const bo_returned = "id,outcome\nbo-1,returned\n"

// Runs a test's commands on a machine that has a book, in which Bo's first is pending.
fn with_book(scene: fn()) {
  files: List<(Str, [u8])> = [("book/history.csv", history), ("results.csv", bo_returned)]
  scenarios.run(main, autostart: false, files: files, scene)
}

fn printed(stdout: Str) -> CommandResult { CommandResult { stdout } }

fn stopped(exit_code: Int, message: Str) -> CommandResult {
  CommandResult { exit_code, stderr: "sequencer: {message}\n" }
}

test "init starts an empty book, and never replaces a history" with scenarios {
  with_book(() => {
    expect run_command("init fresh") == printed("")
    expect run_command("status fresh") == printed("mandate,next,pending\n")
    expect run_command("init book").exit_code == 2
    expect read_file("book/history.csv") == history
  })
}

test "a folder without a history isn't taken for an empty book" with scenarios {
  with_book(() => {
    write_file("other/notes.txt", "")
    expect run_command("status other") == stopped(2, "other/history.csv: no such file or folder")
  })
}

test "results change what's next, and can be given again" with scenarios {
  with_book(() => {
    expect run_command("status book")
      == printed("mandate,next,pending\nann,recurring,0\nbo,held,1\n")
    expect run_command("results book results.csv") == printed("results: 1 new, 0 already known\n")
    expect run_command("results book results.csv") == printed("results: 0 new, 1 already known\n")
    expect run_command("status book")
      == printed("mandate,next,pending\nann,recurring,0\nbo,first,0\n")
  })
}

test "one bad result keeps out the whole file" with scenarios {
  with_book(() => {
    write_file("bad.csv", "{bo_returned}ann-1,rejected\n")
    expect run_command("results book bad.csv") == stopped(
      1,
      "bad.csv: a collection can't be both rejected and settled or returned, on line 3",
    )
    expect read_file("book/history.csv") == history
  })
}

test "whatever fails, all of the results are taken in or none" with scenarios {
  with_book(() => check_all_or_nothing("results book results.csv", reads: ["status book"]))
}

table Concurrent | arguments: Str {
  results        | "results book results.csv"
  status         | "status book"
}

test "two commands at once act as if one ran after the other" (
  first: Concurrent,
  second: Concurrent,
) with scenarios {
  with_book(() => check_concurrent(first.arguments, second.arguments))
}
