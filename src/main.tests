// These tests run the real main on a simulated machine.
import file_details
import system
import server/scenarios {
  CommandResult, check_all_or_nothing, check_concurrent, main_host, read_file, remove_file,
  run_command, set_disk_fault, start_command, write_file,
}
import ./collection { Collection }
import ./samples { due_header, history_header }
import ./tables
import ./command_tests/helpers {
  Files, all_files, contents_of, failed, finished_first_run, forgotten, make_link,
  most_file_operations, printed, run_killed, warned, with_files,
}

const history = """
  id,mandate,creditor,date,scheme,amount_cents,sequence,status
  ann-1,ann,gym,2026-12-11,core,2500,first,settled
  bo-1,bo,gym,2027-01-04,core,2500,first,pending

  """

const due = """
  id,mandate,creditor,date,scheme,amount_cents
  ann-2,ann,gym,2027-01-11,core,2500
  bo-2,bo,gym,2027-01-11,core,2500
  cy-1,cy,gym,2027-01-11,core,1999
  cy-2,cy,pool,2027-01-12,core,700
  ann-3,ann,pool,2027-01-12,core,700

  """

const bo_returned = "id,outcome\nbo-1,returned\n"

// Ann is recurring, and Bo's first is pending.
const usual_book: Files = [
  ("book/history.csv", history),
  ("due.csv", due),
  ("results.csv", bo_returned),
]

test "a new book goes through a build, its results, a build of what's held and a wrong correction"
    with scenarios {
  with_files([], () => {
    expect run_command("init book") == printed("")
    expect run_command("init book") == failed(2, "book/history.csv: it already exists")

    write_file(
      "due.csv",
      """
        amount_cents,id,mandate,creditor,date,scheme
        700,ann-2,ann,pool,2027-01-18,core
        2500,ann-1,ann,gym_east,2027-01-11,core
        900,big-1,Ann,"Spa, Ltd",2027-01-11,b2b
        2500,ann-1,ann,gym_east,2027-01-11,core

        """,
    )
    expect run_command("build book due.csv --workers 3") == printed("""
      book/runs/0001/2027-01-11_b2b_Spa%2C%20Ltd.json: 1 first, 0 recurring, 900 cents
      book/runs/0001/2027-01-11_core_gym%5Feast.json: 1 first, 0 recurring, 2500 cents
      skipped: 1 already sent or listed twice
      held: 1 in book/held.csv

      """)

    write_file("results.csv", "id,outcome\nann-1,returned\nbig-1,settled\nann-1,settled\n")
    expect run_command("results book results.csv") == printed("results: 2 new, 1 already known\n")
    expect run_command("build book book/held.csv")
      == printed("book/runs/0002/2027-01-18_core_pool.json: 1 first, 0 recurring, 700 cents\n")

    write_file("fix.csv", "id,outcome\nbig-1,returned\nann-1,pending\n")
    expect run_command("correct book fix.csv")
      == failed(1, "fix.csv: collection ann-1 would be a second pending first on its mandate")
  })
}

test "init starts an empty book, and never replaces a history" with scenarios {
  with_files(usual_book, () => {
    expect run_command("init fresh") == printed("")
    expect run_command("status fresh") == printed("mandate,next,pending\n")
    expect run_command("init book").exit_code == 2
    expect read_file("book/history.csv") == history
    write_file("lived-in/notes.txt", "")
    expect run_command("init lived-in") == printed("")
  })
}

test "a book that has lost its history isn't started afresh, to charge everyone again"
    with scenarios {
  with_files(usual_book, () => {
    _ = run_command("build book due.csv")
    remove_file("book/history.csv")
    expect run_command("init book").exit_code == 2
    expect run_command("build book due.csv")
      == failed(2, "book/history.csv: no such file or folder")
  })
}

test "a folder without a history isn't taken for an empty book" with scenarios {
  with_files(usual_book, () => {
    write_file("other/notes.txt", "")
    expect run_command("status other") == failed(2, "other/history.csv: no such file or folder")
  })
}

test "nothing is removed from a folder that isn't a book, or added to it" with scenarios {
  command = each(
    "status other",
    "missing other",
    "build other due.csv",
    "results other results.csv",
    "correct other results.csv",
  )
  with_files(usual_book, () => {
    write_file("other/.draft/novel.txt", "chapter 1")
    write_file("other/.committed/history.csv", history)
    before = all_files()
    expect run_command(command) == failed(2, "other/history.csv: no such file or folder")
    expect all_files() == before
  })
}

test "results change what's next, and can be given again" with scenarios {
  with_files(usual_book, () => {
    expect run_command("status book")
      == printed("mandate,next,pending\nann,recurring,0\nbo,held,1\n")
    expect run_command("results book results.csv") == printed("results: 1 new, 0 already known\n")
    expect run_command("results book results.csv") == printed("results: 0 new, 1 already known\n")
    expect run_command("status book")
      == printed("mandate,next,pending\nann,recurring,0\nbo,first,0\n")
  })
}

test "results, status and missing don't need to read held.csv" with scenarios {
  with_files(usual_book, () => {
    write_file("book/held.csv", due_header)
    main_host().edit_disk((edit disk) => disk.denied = ["book/held.csv"])
    expect run_command(each("results book results.csv", "status book", "missing book")).exit_code
      == 0
  })
}

test "one bad result keeps out the whole file" with scenarios {
  with_files(usual_book, () => {
    write_file("bad.csv", "{bo_returned}ann-1,rejected\n")
    expect run_command("results book bad.csv")
      == failed(1, "bad.csv: this result contradicts an earlier one, on line 3")
    expect read_file("book/history.csv") == history
  })
}

test "whatever fails, all of the results are taken in or none" with scenarios {
  with_files(usual_book, () => check_all_or_nothing("results book results.csv", reads: [
    "status book",
  ]))
}

test "a build marks, files and holds the due collections" with scenarios {
  with_files(usual_book, () => {
    expect run_command("build book due.csv --workers 2") == printed("""
      book/runs/0001/2027-01-11_core_gym.json: 1 first, 1 recurring, 4499 cents
      book/runs/0001/2027-01-12_core_pool.json: 0 first, 1 recurring, 700 cents
      held: 2 in book/held.csv

      """)
    expect read_file("book/runs/0001/2027-01-12_core_pool.json")
      == `{"creditor":"pool","date":"2027-01-12","scheme":"core","count":1,"control_total_cents":700,`
        + `"entries":[{"id":"ann-3","mandate":"ann","sequence":"recurring","amount_cents":700}]}`
    expect read_file("book/held.csv")
      == "{due_header}bo-2,bo,gym,2027-01-11,core,2500\ncy-2,cy,pool,2027-01-12,core,700\n"
  })
}

test "a build that's repeated sends nothing twice" with scenarios {
  with_files(usual_book, () => {
    _ = run_command("build book due.csv")
    expect run_command("build book due.csv") == printed("""
      no new files, and the latest are in book/runs/0001
      skipped: 3 already sent or listed twice
      held: 2 in book/held.csv

      """)
  })
}

test "an older history that's put back charges nobody again" with scenarios {
  id = each("di-1", "di-2")  // The same collection, or a second first.
  with_files(usual_book, () => {
    write_file("one.csv", "{due_header}di-1,di,gym,2027-01-11,core,2500\n")
    expect run_command("build book one.csv").exit_code == 0
    write_file("book/history.csv", history)
    write_file("one.csv", "{due_header}{id},di,gym,2027-01-11,core,2500\n")
    before = all_files()
    expect run_command("build book one.csv")
      == forgotten("1 sent entry", "di-1 in book/runs/0001/2027-01-11_core_gym.json")
    expect all_files() == before
  })
}

const sent_path = "book/runs/0001/2027-01-11_core_gym.json"

const sent_to_ann = `{"creditor":"gym","date":"2027-01-11","scheme":"core","count":1,`
  + `"control_total_cents":2500,`
  + `"entries":[{"id":"ann-1","mandate":"ann","sequence":"first","amount_cents":2500}]}`

const row_for_ann = "ann-1,ann,gym,2027-01-11,core,2500,first,pending\n"

// Runs a test's commands on a book that has one sent file, and the given rows in its history.
fn with_sent_file(rows: Str, scene: fn()) {
  with_files(usual_book, () => {
    write_file("book/history.csv", history_header + rows)
    write_file(sent_path, sent_to_ann)
    scene()
  })
}

test "while an entry is missing, a build is refused whatever is due" with scenarios {
  with_sent_file("", () => {
    write_file("again.csv", "{due_header}ann-1,ann,gym,2027-01-11,core,2500\n")
    write_file("empty.csv", due_header)
    before = all_files()
    for name in ["again.csv", "due.csv", "empty.csv", "results.csv", "typo.csv"] {
      expect run_command("build book {name}") == forgotten("1 sent entry", "ann-1 in {sent_path}")
    }

    expect run_command("missing book") == printed(history_header + row_for_ann)
    expect all_files() == before
  })
}

test "a mandate that a spreadsheet has saved as a number isn't taken for a new one" with scenarios {
  with_sent_file("ann-1,7,gym,2027-01-11,core,2500,first,pending\n", () => {
    write_file(sent_path, sent_to_ann.replace(`"ann"`, `"007"`))
    write_file("due.csv", "{due_header}ann-2,007,gym,2027-02-11,core,2500\n")
    expect run_command("build book due.csv") == forgotten("1 sent entry", "ann-1 in {sent_path}")
  })
}

test "only the .json files in numbered folders count as sent" with scenarios {
  rows = "old-1,cy,gym,2026-12-11,core,900,first,settled\n"
    + "ann-1,ann,gym,2027-01-11,core,2500,first,returned\n"
  with_sent_file(rows, () => {
    for other in [
      "0001/receipt.txt", "0001/a.json.bak", "0001/a.JSON", "0001/old/a.json", "0001/b.json/a.json",
      "notes/todo.json", "-1/a.json", "1a/a.json", "index.json", "0000",
    ] {
      write_file("book/runs/{other}", "not a bank file\n")
    }

    write_file(
      "due.csv",
      """
        id,mandate,creditor,date,scheme,amount_cents
        ann-1,ann,gym,2027-01-11,core,2500
        ann-2,ann,gym,2027-02-11,core,2500
        cy-1,cy,gym,2027-02-11,core,900

        """,
    )
    expect run_command("build book due.csv") == printed("""
      book/runs/0002/2027-02-11_core_gym.json: 1 first, 1 recurring, 3400 cents
      skipped: 1 already sent or listed twice

      """)
    expect run_command("missing book") == printed(history_header)
  })
}

test "a book with no runs/ has nothing missing" with scenarios {
  with_files(usual_book, () => expect run_command("missing book") == printed(history_header))
}

test "missing lists the rows to put back, and results and status work meanwhile" with scenarios {
  with_files(usual_book, () => {
    write_file(
      "book/history.csv",
      history_header + """
        old-1,cy,gym,2026-12-11,core,900,first,settled
        ann-1,ann,gym,2027-01-11,core,2500,first,returned
        bo-1,bo,pool,2027-01-11,core,70,first,settled
        cy-1,cy,gym,2027-01-11,core,900,first,settled

        """,
    )
    write_file(
      "book/runs/9999/2027-01-11_core_gym.json",
      `{"creditor":"gym","date":"2027-01-11","scheme":"core","count":3,"control_total_cents":3500,`
        + `"entries":[{"id":"zed-1","mandate":"zed","sequence":"first","amount_cents":100},`
        + `{"id":"ann-1","mandate":"ann","sequence":"first","amount_cents":2500},`
        + `{"id":"cy-1","mandate":"cy","sequence":"recurring","amount_cents":900}]}`,
    )
    write_file(
      "book/runs/9999/2027-01-11_core_pool.json",
      `{"creditor":"pool","date":"2027-01-11","scheme":"core","count":1,"control_total_cents":700,`
        + `"entries":[{"id":"bo-1","mandate":"bo","sequence":"first","amount_cents":700}]}`,
    )
    write_file(
      "book/runs/10000/2027-01-08_b2b_gym.json",
      `{"creditor":"gym","date":"2027-01-08","scheme":"b2b","count":1,"control_total_cents":40000,`
        + `"entries":[{"id":"di-1","mandate":"di, ltd","sequence":"first","amount_cents":40000}]}`,
    )
    expect run_command("missing book") == printed(
      history_header + """
        zed-1,zed,gym,2027-01-11,core,100,first,pending
        cy-1,cy,gym,2027-01-11,core,900,recurring,pending
        bo-1,bo,pool,2027-01-11,core,700,first,pending
        di-1,"di, ltd",gym,2027-01-08,b2b,40000,first,pending

        """
    )
    expect run_command("build book due.csv")
      == forgotten("4 sent entries", "zed-1 in book/runs/9999/2027-01-11_core_gym.json")

    write_file("book/runs/9999/damaged.json", "")
    write_file("results.csv", "id,outcome\nbo-1,returned\nann-1,returned\n")
    expect run_command("results book results.csv") == printed("results: 1 new, 1 already known\n")
    expect run_command("status book").exit_code == 0
  })
}

test "two folders with one number are one run, whose files go by name" with scenarios {
  with_sent_file("", () => {
    write_file("book/runs/1/1.json", sent_to_ann.replace("ann", "bo"))
    expect run_command("missing book")
      == printed(history_header + row_for_ann.replace("ann", "bo") + row_for_ann)
  })
}

test "an entry that was sent twice is listed twice, and one row does for both" with scenarios {
  with_sent_file("", () => {
    write_file("book/runs/0002/again.json", sent_to_ann)
    expect run_command("missing book") == printed(history_header + row_for_ann + row_for_ann)
    write_file("book/history.csv", history_header + row_for_ann)
    expect run_command("missing book") == printed(history_header)
  })
}

test "if sent files disagree about an id, one of them has to be moved out" with scenarios {
  other_path = "book/runs/0002/again.json"
  with_sent_file(row_for_ann, () => {
    write_file(other_path, sent_to_ann.replace("2500", "700"))
    expect run_command("missing book")
      == printed(history_header + row_for_ann.replace("2500", "700"))
    expect run_command("build book due.csv") == forgotten("1 sent entry", "ann-1 in {other_path}")
    remove_file(other_path)
    expect run_command("build book due.csv").exit_code == 0
  })
}

const checking_commands: List<Text> = ["build book due.csv", "missing book"]

fn damaged_files() -> List<List<u8>> {
  huge = `{"id":"x","mandate":"x","sequence":"first","amount_cents":` + "{Int.max_value()}}"
  texts: List<Text> = [
    "",
    "[]",
    sent_to_ann.trim_suffix("}"),
    sent_to_ann + sent_to_ann,
    `{"creditor":"gym","date":"2027-01-11","scheme":"core"}`,
    sent_to_ann.replace(`"count":1`, `"count":2`),
    sent_to_ann.replace(`total_cents":2500`, `total_cents":3200`),
    // This total would be right if the sum wrapped around.
    sent_to_ann
      .replace(`"count":1`, `"count":3`)
      .replace(`total_cents":2500`, `total_cents":2498`)
      .replace("[", "[{huge},{huge},"),
    sent_to_ann.replace("2500", "0"),
    sent_to_ann.replace("2500", "2500.0"),
    sent_to_ann.replace("first", "final"),
    sent_to_ann.replace("01-11", "02-30"),
    sent_to_ann.replace("ann-1", " ann-1"),
    sent_to_ann.replace(`"count"`, `"currency":"EUR","count"`),
    sent_to_ann.replace(`"count"`, `"entries":[],"count"`),
  ]
  texts.map(text => copy text.bytes) + [sent_to_ann.bytes.replace("gym", [0xff])]
}

test "a sent file that isn't valid is named" with scenarios {
  with_sent_file(row_for_ann, () => {
    write_file(sent_path, each(damaged_files()))
    before = all_files()
    refused = run_command(each(checking_commands))
    expect refused.exit_code == 1 and refused.stdout == ""
    expect refused.stderr.starts_with("sequencer: {sent_path}: it isn't a valid bank file: ")
    expect all_files() == before
  })
}

test "runs that can't be read aren't taken for none" with scenarios {
  path = each("book/runs", "book/runs/0001", sent_path)
  with_sent_file(row_for_ann, () => {
    before = all_files()
    main_host().edit_disk((edit disk) => disk.denied = [path])
    expect run_command(each(checking_commands)) == failed(2, "{path}: access is denied")
    expect all_files() == before
  })
}

test "nor is a runs/ that isn't a folder" with scenarios {
  with_files(usual_book, () => {
    write_file("book/runs", "")
    before = all_files()
    expect run_command(each(checking_commands)) == failed(2, "book/runs: it isn't a folder")
    expect all_files() == before
  })
}

test "a link in runs/ is followed, or else stops the build" with scenarios {
  (link, folder, sent) =
    each(("0002", "book/runs", "0002/a.json"), ("0001/a.json", "book/runs/0001", "0001/a.json"))
  target = if link == "0002" { "moved" } else { "moved/a.json" }
  with_sent_file(row_for_ann, () => {
    make_link(target, "book/runs/{link}")
    expect run_command("build book due.csv")
      == failed(2, "book/runs/{link}: no such file or folder")
    write_file("{folder}/moved/a.json", sent_to_ann.replace("ann", "bo"))
    expect run_command("build book due.csv")
      == forgotten("1 sent entry", "bo-1 in book/runs/{sent}")
  })
}

test "a link that leaves its folder in runs/ stops the build" with scenarios {
  with_sent_file(row_for_ann, () => {
    write_file("book/moved/a.json", sent_to_ann)
    make_link("../moved", "book/runs/0002")
    expect run_command("build book due.csv") == failed(2, "book/runs/0002: access is denied")
  })
}

test "held collections go out once their firsts are answered" with scenarios {
  with_files(usual_book, () => {
    _ = run_command("build book due.csv")
    write_file("results.csv", "{bo_returned}cy-1,settled\n")
    _ = run_command("results book results.csv")
    expect run_command("build book book/held.csv") == printed("""
      book/runs/0002/2027-01-11_core_gym.json: 1 first, 0 recurring, 2500 cents
      book/runs/0002/2027-01-12_core_pool.json: 0 first, 1 recurring, 700 cents

      """)
    expect read_file("book/held.csv") == due_header
  })
}

test "a held collection stays held through builds that don't list it" with scenarios {
  held = List
    .filled_by(31, at => at + 1)
    .map(day => "bo-{100 + day},bo,gym,2027-01-{day.zero_pad(2)},core,{day}\n")
    .join("")
  with_files(usual_book, () => {
    write_file("book/held.csv", "{due_header}{held}")
    write_file("one.csv", "{due_header}ann-2,ann,gym,2027-01-11,core,5\n")
    expect run_command("build book one.csv").stdout.ends_with("held: 31 in book/held.csv\n")
    expect read_file("book/held.csv") == "{due_header}{held}"
  })
}

// Builds one new collection, and expects its file in the given run's folder.
fn expect_next_run(run: Str) {
  write_file("one.csv", "{due_header}for-{run},ann,gym,2027-01-11,core,5\n")
  path = "book/runs/{run}/2027-01-11_core_gym.json"
  expect run_command("build book one.csv") == printed("{path}: 0 first, 1 recurring, 5 cents\n")
  expect (read_file(path) else "").contains("for-{run}")
}

test "runs are numbered in turn, and a build with no files takes no number" with scenarios {
  with_files(
    usual_book,
    () => for number in 1..=12 {
      run = number.zero_pad(4)
      expect_next_run(run)
      expect run_command("build book one.csv").stdout
        .starts_with("no new files, and the latest are in book/runs/{run}\n")
    },
  )
}

test "a run's number is one more than the highest, whatever else is in runs/" with scenarios {
  (highest, next, after) = each(
    ("0041", "0042", "0043"),
    ("9999", "10000", "10001"),
    ("4294967295", "4294967296", "4294967297"),
  )
  with_files(usual_book, () => {
    for name in ["0002", highest, "0007", "sent", "99999.zip"] {
      write_file("book/runs/{name}/note.txt", "")
    }

    expect_next_run(next)
    expect_next_run(after)
  })
}

test "a name in runs/ that leaves no next number is pointed out, and loses no run" with scenarios {
  last = "book/runs/{Int.max_value()}"
  with_files(usual_book, () => {
    write_file(last, "")
    write_file("book/runs/9223372036854775808", "")  // This one is too large to be a run's number.
    expect run_command("build book due.csv")
      == warned("no run's number can follow {last}, so rename it")
    remove_file(last)
    expect run_command("build book due.csv").stdout
      .starts_with("no new files, and the latest are in book/runs/0001\n")
  })
}

test "a day with nothing due makes no run" with scenarios {
  with_files(usual_book, () => {
    write_file("empty.csv", due_header)
    expect run_command("build book empty.csv") == printed("no new files\n")
  })
}

test "a build that's refused changes nothing" with scenarios {
  with_files(usual_book, () => {
    write_file("reused.csv", "{due_header}bo-1,bo,gym,2027-01-11,core,2500\n")
    expect run_command("build book due.csv reused.csv")
      == failed(1, "collection bo-1 was sent with other details, and a new attempt needs a new id")
    write_file("huge.csv", "{due_header}di-1,di,gym,2027-01-11,core,{Int.max_value()}\n")
    expect run_command("build book due.csv huge.csv")
      == failed(1, "the total of 2027-01-11_core_gym.json is too large")
    expect run_command("build book due.csv typo.csv")
      == failed(2, "typo.csv: no such file or folder")
    expect run_command("build book due.csv --workers 0").exit_code == 2
    write_file("book/held.csv", "{due}bo-2,bo,gym,2027-01-11,core,1\n")
    expect run_command("build book due.csv")
      == failed(1, "book/held.csv: another collection has this id, on line 7")

    expect read_file("book/history.csv") == history
    expect read_file("book/runs/0001/2027-01-11_core_gym.json") is none
  })
}

test "two files that a disk can't tell apart are never saved as one" with scenarios {
  with_files(usual_book, () => {
    main_host().edit_disk((edit disk) => disk.ignores_case = true)
    write_file(
      "twins.csv",
      "{due_header}a,ann,gym,2027-01-11,core,5\nb,ann,Gym,2027-01-11,core,7\n",
    )
    expect run_command("build book twins.csv").exit_code == 2
    expect run_command("status book").exit_code == 0
    expect read_file("book/history.csv") == history
    expect not all_files().any((path, _) => path.ends_with(".json"))
  })
}

test "a lost report exits with 3, and the work is done" with scenarios {
  (command, saved_row) = each(
    ("build book due.csv", "cy-1,cy,gym,2027-01-11,core,1999,first,pending"),
    ("results book results.csv", "bo-1,bo,gym,2027-01-04,core,2500,first,returned"),
    ("correct book results.csv", "bo-1,bo,gym,2027-01-04,core,2500,first,returned"),
  )
  with_files(usual_book, () => {
    process = start_command(command, has_piped_output: true)
    process.close_output()
    expect process.wait_for_exit(10s) == 3
    expect process.stderr().starts_with("sequencer: the work is done, but its report was lost: ")
    expect (read_file("book/history.csv") else "").contains(saved_row)
  })
}

test "whatever fails, a build's history, held list and files are all saved or none" with scenarios {
  set_time_limit(300s)
  with_files(usual_book, () => check_all_or_nothing("build book due.csv", reads: ["status book"]))
}

// Fails after its commit, as its run can't be numbered, and then clears the way for the next
// command.
fn fail_a_build() {
  last = "book/runs/{Int.max_value()}"
  write_file(last, "")
  expect run_command("build book due.csv")
    == warned("no run's number can follow {last}, so rename it")
  remove_file(last)
}

test "a held collection that's dropped after a failed build isn't charged" with scenarios {
  with_files(usual_book, () => {
    fail_a_build()
    write_file("book/held.csv", due_header)
    expect run_command("results book results.csv").exit_code == 0
    expect run_command("build book book/held.csv").stdout
      == "no new files, and the latest are in book/runs/0001\n"
  })
}

test "the next day's build tells of the failed one that it finishes" with scenarios {
  with_files(usual_book, () => {
    fail_a_build()
    write_file("one.csv", "{due_header}di-1,di,gym,2027-01-12,core,5\n")
    expect run_command("build book one.csv") == CommandResult {
      stdout: "book/runs/0002/2027-01-12_core_gym.json: 1 first, 0 recurring, 5 cents\n"
        + "held: 2 in book/held.csv\n",
      stderr: finished_first_run,
    }
  })
}

test "whatever fails, the check never refuses a book that only the program has changed"
    with scenarios {
  set_time_limit(300s)
  with_files(usual_book, () => {
    write_file("one.csv", "{due_header}di-1,di,gym,2027-01-12,core,5\n")
    expect run_command("build book one.csv").exit_code == 0

    // What `missing` prints has to be what it was before the command or after it, which is no rows.
    check_all_or_nothing(each("build book due.csv", "results book results.csv"), reads: [
      "missing book", "status book",
    ])
    expect run_command("missing book") == printed(history_header)
  })
}

test "nor does it, whatever the ids, dates and amounts" (collection: Collection) with scenarios {
  with_files(usual_book, () => {
    write_file("book/history.csv", history_header)
    write_file("due.csv", tables.write_collections([collection]))
    expect run_command("build book due.csv").stdout.starts_with("book/runs/0001/")
    expect run_command("missing book") == printed(history_header)

    // The row that's listed for it is the one that was lost.
    saved = contents_of("book/history.csv")
    write_file("book/history.csv", history_header)
    expect run_command("missing book") == printed(saved)
  })
}

test "a stopped build is finished before the check, and so its files are checked" with scenarios {
  with_files(usual_book, () => {
    fail_a_build()
    write_file("book/history.csv", history)
    expect run_command("build book due.csv") == CommandResult {
      exit_code: 1,
      stderr: finished_first_run + forgotten("3 sent entries", "ann-2 in {sent_path}").stderr,
    }
  })
}

test "wherever a build is killed, putting the old history back charges nobody twice"
    with scenarios {
  set_time_limit(120s)
  with_files(usual_book, () => {
    _ = run_killed("build book due.csv", each(1..=most_file_operations))
    write_file("book/history.csv", history)
    next = run_command("build book due.csv")
    expect next.exit_code == if next.stderr.contains("lacks or misstates 3 sent") { 1 } else { 0 }
    expect all_files()
        .count((path, contents) => path.ends_with(".json") and contents.contains("cy-1"))
      == 1
  })
}

table HandEdit  | file_name: Str {
  add_past      | "history.csv"
  add_held      | "held.csv"
  drop_all_held | "held.csv"
}

fn HandEdit.make(self) {
  path = "book/{@file_name}"
  had = contents_of(path)
  write_file(path, match self {
    :add_past => "{had}di-1,di,gym,2026-01-05,core,5,first,settled\n"
    :add_held => "{had}di-1,di,gym,2027-01-05,core,5\n"
    :drop_all_held => due_header
  })
}

test "wherever a build is killed, no command undoes what's then edited by hand" with scenarios {
  set_time_limit(120s)
  (operation, hand_edit) = (each(1..=most_file_operations), each(HandEdit.all))
  (path, unfinished) = ("book/{hand_edit.file_name}", "book/.committed/{hand_edit.file_name}")
  with_files(usual_book, () => {
    write_file("book/held.csv", due_header)
    _ = run_killed("build book due.csv", operation)
    unedited = read_file(path)
    hand_edit.make()
    edited = read_file(path)
    if edited == unedited { return }

    next = run_command("status book")
    expect read_file(path) == edited
    if next.exit_code == 0 { return }

    // It may stop if the edit was to the old file, but then its advice has to work.
    expect next == warned(
      "{path} was edited before a build could replace it. "
        + "Move {unfinished} over it, and make the edit again"
    )
    write_file(path, read_file(unfinished) else panic("the advice names a file that's missing"))
    remove_file(unfinished)
    expect run_command("build book due.csv").stdout
      .starts_with("no new files, and the latest are in book/runs/0001\n")
    expect (read_file("book/history.csv") else "").contains("cy-1")
    expect (read_file("book/held.csv") else "").contains("cy-2")
  })
}

// Edits the table at `path` once the command has read the book, and is waiting for its input.
fn expect_edit_is_kept(command: Str, input: Str, path: Str, make_edit: fn()) {
  set_disk_fault(:stalled(input))
  process = start_command(command)
  expect process.wait_for_exit(1s) is none
  make_edit()
  edited = read_file(path)
  set_disk_fault(:ok)
  expect process.wait_for_exit(10s) == 2
  expect read_file(path) == edited
}

test "an edit by hand isn't undone by a command that read the book before it" with scenarios {
  (command, input) = each(
    ("build book due.csv", "due.csv"),
    ("results book results.csv", "results.csv"),
    ("correct book results.csv", "results.csv"),
  )
  with_files(
    usual_book,
    () => expect_edit_is_kept(command, input, "book/history.csv", () => HandEdit.add_past.make()),
  )
}

const large_table_rows = 50_000

test "nor is an edit anywhere in a large table, even one that keeps its size" with scenarios {
  set_time_limit(120s)
  (command, input, path) = each(
    ("build book due.csv", "due.csv", "book/history.csv"),
    ("build book due.csv", "due.csv", "book/held.csv"),
    ("results book results.csv", "results.csv", "book/history.csv"),
  )
  row = each(0, large_table_rows / 2, large_table_rows - 1)
  (start, ending, edited_ending) = if path == "book/held.csv" {
    (due_header, "5", "7")
  } else {
    (history, "5,first,pending", "5,first,settled")
  }

  rows = List.filled_by(large_table_rows, at => "old-{at},m-{at},gym,2026-01-05,core,")
  was = start + rows.map(each => "{each}{ending}\n").join("")
  edited = was.replace(rows[row] + ending, rows[row] + edited_ending)
  expect edited != was and edited.size == was.size
  with_files(usual_book, () => {
    write_file(path, was)
    expect_edit_is_kept(command, input, path, () => write_file(path, edited))
  })
}

test "init never takes over a file that a build could have left" with scenarios {
  set_time_limit(120s)
  with_files(usual_book, () => {
    _ = run_killed("build book due.csv", each(1..=most_file_operations))
    for path, contents in all_files() {
      inside = path.strip_prefix("book/") else continue
      other = "other-{inside.replace("/", "-")}"
      write_file("{other}/{inside}", contents)
      before = all_files()
      expect run_command("init {other}")
        == failed(2, "{other}/{inside.cut('/').0}: it already exists")
      expect all_files() == before
    }
  })
}

test "wherever a build is killed, a command that adds to runs/ names the folder" with scenarios {
  set_time_limit(120s)
  command = each(
    "status book",
    "missing book",
    "results book results.csv",
    "correct book results.csv",
    "build book one.csv",
    "build book typo.csv",
  )
  with_files(usual_book, () => {
    write_file("one.csv", "{due_header}di-1,di,gym,2027-01-12,core,5\n")
    _ = run_killed("build book due.csv", each(1..=most_file_operations))
    before = all_files()
    next = run_command(command)
    for path, _ in all_files() {
      if path.starts_with("book/runs/") and not before.has(path) {
        expect (next.stdout + next.stderr).contains(path.cut_last('/').0)
      }
    }
  })
}

fn mode_of(path: Str) -> Int? {
  details = main_host()
    .run_function(() => file_details.metadata(system.any_path(path), follow: false) catch e {
      panic("{e}")
    })

  details?.mode
}

test "a private history is never copied to where others can read it" with scenarios {
  with_files(usual_book, () => {
    main_host()
      .run_function(() => file_details.chmod("book/history.csv", 0o600) catch e { panic("{e}") })
    _ = run_killed("build book due.csv", each(1..=most_file_operations))
    for path, contents in all_files() {
      if contents.contains("ann-1") { expect mode_of(path) == 0o600 }
    }
  })
}

table Concurrent | arguments: Str {
  build          | "build book due.csv"
  results        | "results book results.csv"
  status         | "status book"
  missing        | "missing book"
}

test "two commands at once act as if one ran after the other" (
  first: Concurrent,
  second: Concurrent,
) with scenarios {
  set_time_limit(120s)
  with_files(usual_book, () => check_concurrent(first.arguments, second.arguments))
}

test "a build of held.csv reads it as another build left it" with scenarios {
  set_time_limit(120s)
  with_files(usual_book, () => {
    write_file("book/held.csv", "{due_header}ann-9,ann,gym,2027-01-05,core,5\n")
    write_file("moved.csv", "{due_header}ann-9,ann,gym,2027-01-20,core,5\n")
    check_concurrent("build book book/held.csv", "build book moved.csv")
  })
}
