// The check of the history against the sent files in runs/, by `build` and `missing`.
import server/scenarios { check_all_or_nothing, main_host, remove_file, run_command, write_file }
import ../collection { Collection }
import ../samples { due_header, history_header }
import ../tables
import ./books { usual_book, usual_history }
import ./helpers { all_files, contents_of, failed, forgotten, make_link, printed, with_files }

test "an older history that's put back charges nobody again" with scenarios {
  id = each("di-1", "di-2")  // The same collection, or a second first.
  with_files(usual_book, () => {
    write_file("one.csv", "{due_header}di-1,di,gym,2027-01-11,core,2500\n")
    expect run_command("build book one.csv").exit_code == 0
    write_file("book/history.csv", usual_history)
    write_file("one.csv", "{due_header}{id},di,gym,2027-01-11,core,2500\n")
    before = all_files()
    expect run_command("build book one.csv")
      == forgotten("1 sent entry", "di-1 in book/runs/0001/2027-01-11_core_gym.json")
    expect all_files() == before
  })
}

const sent_path = "book/runs/0001/2027-01-11_core_gym.json"

const sent_to_ann = `{"creditor":"gym","date":"2027-01-11","scheme":"core","count":1,`
  + `"control_total_cents":2500,`
  + `"entries":[{"id":"ann-1","mandate":"ann","sequence":"first","amount_cents":2500}]}`

const row_for_ann = "ann-1,ann,gym,2027-01-11,core,2500,first,pending\n"

// Runs a test's commands on a book that has one sent file, and the given rows in its history.
fn with_sent_file(rows: Str, scene: fn()) {
  with_files(usual_book, () => {
    write_file("book/history.csv", history_header + rows)
    write_file(sent_path, sent_to_ann)
    scene()
  })
}

test "while an entry is missing, a build is refused whatever is due" with scenarios {
  with_sent_file("", () => {
    write_file("again.csv", "{due_header}ann-1,ann,gym,2027-01-11,core,2500\n")
    write_file("empty.csv", due_header)
    before = all_files()
    for name in ["again.csv", "due.csv", "empty.csv", "results.csv", "typo.csv"] {
      expect run_command("build book {name}") == forgotten("1 sent entry", "ann-1 in {sent_path}")
    }

    expect run_command("missing book") == printed(history_header + row_for_ann)
    expect all_files() == before
  })
}

test "a mandate that a spreadsheet has saved as a number isn't taken for a new one" with scenarios {
  with_sent_file("ann-1,7,gym,2027-01-11,core,2500,first,pending\n", () => {
    write_file(sent_path, sent_to_ann.replace(`"ann"`, `"007"`))
    write_file("due.csv", "{due_header}ann-2,007,gym,2027-02-11,core,2500\n")
    expect run_command("build book due.csv") == forgotten("1 sent entry", "ann-1 in {sent_path}")
  })
}

test "only the .json files in numbered folders count as sent" with scenarios {
  rows = "old-1,cy,gym,2026-12-11,core,900,first,settled\n"
    + "ann-1,ann,gym,2027-01-11,core,2500,first,returned\n"
  with_sent_file(rows, () => {
    for other in [
      "0001/receipt.txt", "0001/a.json.bak", "0001/a.JSON", "0001/old/a.json", "0001/b.json/a.json",
      "notes/todo.json", "-1/a.json", "1a/a.json", "index.json", "0000",
    ] {
      write_file("book/runs/{other}", "not a bank file\n")
    }

    write_file(
      "due.csv",
      """
        id,mandate,creditor,date,scheme,amount_cents
        ann-1,ann,gym,2027-01-11,core,2500
        ann-2,ann,gym,2027-02-11,core,2500
        cy-1,cy,gym,2027-02-11,core,900

        """,
    )
    expect run_command("build book due.csv") == printed("""
      book/runs/0002/2027-02-11_core_gym.json: 1 first, 1 recurring, 3400 cents
      skipped: 1 already sent or listed twice

      """)
    expect run_command("missing book") == printed(history_header)
  })
}

test "a book with no runs/ has nothing missing" with scenarios {
  with_files(usual_book, () => expect run_command("missing book") == printed(history_header))
}

test "missing lists the rows to put back, and results and status work meanwhile" with scenarios {
  with_files(usual_book, () => {
    write_file(
      "book/history.csv",
      history_header + """
        old-1,cy,gym,2026-12-11,core,900,first,settled
        ann-1,ann,gym,2027-01-11,core,2500,first,returned
        bo-1,bo,pool,2027-01-11,core,70,first,settled
        cy-1,cy,gym,2027-01-11,core,900,first,settled

        """,
    )
    write_file(
      "book/runs/9999/2027-01-11_core_gym.json",
      `{"creditor":"gym","date":"2027-01-11","scheme":"core","count":3,"control_total_cents":3500,`
        + `"entries":[{"id":"zed-1","mandate":"zed","sequence":"first","amount_cents":100},`
        + `{"id":"ann-1","mandate":"ann","sequence":"first","amount_cents":2500},`
        + `{"id":"cy-1","mandate":"cy","sequence":"recurring","amount_cents":900}]}`,
    )
    write_file(
      "book/runs/9999/2027-01-11_core_pool.json",
      `{"creditor":"pool","date":"2027-01-11","scheme":"core","count":1,"control_total_cents":700,`
        + `"entries":[{"id":"bo-1","mandate":"bo","sequence":"first","amount_cents":700}]}`,
    )
    write_file(
      "book/runs/10000/2027-01-08_b2b_gym.json",
      `{"creditor":"gym","date":"2027-01-08","scheme":"b2b","count":1,"control_total_cents":40000,`
        + `"entries":[{"id":"di-1","mandate":"di, ltd","sequence":"first","amount_cents":40000}]}`,
    )
    expect run_command("missing book") == printed(
      history_header + """
        zed-1,zed,gym,2027-01-11,core,100,first,pending
        cy-1,cy,gym,2027-01-11,core,900,recurring,pending
        bo-1,bo,pool,2027-01-11,core,700,first,pending
        di-1,"di, ltd",gym,2027-01-08,b2b,40000,first,pending

        """
    )
    expect run_command("build book due.csv")
      == forgotten("4 sent entries", "zed-1 in book/runs/9999/2027-01-11_core_gym.json")

    write_file("book/runs/9999/damaged.json", "")
    write_file("results.csv", "id,outcome\nbo-1,returned\nann-1,returned\n")
    expect run_command("results book results.csv") == printed("results: 1 new, 1 already known\n")
    expect run_command("status book").exit_code == 0
  })
}

test "two folders with one number are one run, whose files go by name" with scenarios {
  with_sent_file("", () => {
    write_file("book/runs/1/1.json", sent_to_ann.replace("ann", "bo"))
    expect run_command("missing book")
      == printed(history_header + row_for_ann.replace("ann", "bo") + row_for_ann)
  })
}

test "an entry that was sent twice is listed twice, and one row does for both" with scenarios {
  with_sent_file("", () => {
    write_file("book/runs/0002/again.json", sent_to_ann)
    expect run_command("missing book") == printed(history_header + row_for_ann + row_for_ann)
    write_file("book/history.csv", history_header + row_for_ann)
    expect run_command("missing book") == printed(history_header)
  })
}

test "if sent files disagree about an id, one of them has to be moved out" with scenarios {
  other_path = "book/runs/0002/again.json"
  with_sent_file(row_for_ann, () => {
    write_file(other_path, sent_to_ann.replace("2500", "700"))
    expect run_command("missing book")
      == printed(history_header + row_for_ann.replace("2500", "700"))
    expect run_command("build book due.csv") == forgotten("1 sent entry", "ann-1 in {other_path}")
    remove_file(other_path)
    expect run_command("build book due.csv").exit_code == 0
  })
}

const checking_commands: List<Text> = ["build book due.csv", "missing book"]

fn damaged_files() -> List<List<u8>> {
  huge = `{"id":"x","mandate":"x","sequence":"first","amount_cents":` + "{Int.max_value()}}"
  texts: List<Text> = [
    "",
    "[]",
    sent_to_ann.trim_suffix("}"),
    sent_to_ann + sent_to_ann,
    `{"creditor":"gym","date":"2027-01-11","scheme":"core"}`,
    sent_to_ann.replace(`"count":1`, `"count":2`),
    sent_to_ann.replace(`total_cents":2500`, `total_cents":3200`),
    // This total would be right if the sum wrapped around.
    sent_to_ann
      .replace(`"count":1`, `"count":3`)
      .replace(`total_cents":2500`, `total_cents":2498`)
      .replace("[", "[{huge},{huge},"),
    sent_to_ann.replace("2500", "0"),
    sent_to_ann.replace("2500", "2500.0"),
    sent_to_ann.replace("first", "final"),
    sent_to_ann.replace("01-11", "02-30"),
    sent_to_ann.replace("ann-1", " ann-1"),
    sent_to_ann.replace(`"count"`, `"currency":"EUR","count"`),
    sent_to_ann.replace(`"count"`, `"entries":[],"count"`),
  ]
  texts.map(text => copy text.bytes) + [sent_to_ann.bytes.replace("gym", [0xff])]
}

test "a sent file that isn't valid is named" with scenarios {
  with_sent_file(row_for_ann, () => {
    write_file(sent_path, each(damaged_files()))
    before = all_files()
    refused = run_command(each(checking_commands))
    expect refused.exit_code == 1 and refused.stdout == ""
    expect refused.stderr.starts_with("sequencer: {sent_path}: it isn't a valid bank file: ")
    expect all_files() == before
  })
}

test "runs that can't be read aren't taken for none" with scenarios {
  path = each("book/runs", "book/runs/0001", sent_path)
  with_sent_file(row_for_ann, () => {
    before = all_files()
    main_host().edit_disk((edit disk) => disk.denied = [path])
    expect run_command(each(checking_commands)) == failed(2, "{path}: access is denied")
    expect all_files() == before
  })
}

test "a runs/ that isn't a folder isn't taken for an empty one" with scenarios {
  with_files(usual_book, () => {
    write_file("book/runs", "")
    before = all_files()
    expect run_command(each(checking_commands)) == failed(2, "book/runs: it isn't a folder")
    expect all_files() == before
  })
}

test "a link in runs/ is followed, or else the build fails" with scenarios {
  (link, folder, sent) =
    each(("0002", "book/runs", "0002/a.json"), ("0001/a.json", "book/runs/0001", "0001/a.json"))
  target = if link == "0002" { "moved" } else { "moved/a.json" }
  with_sent_file(row_for_ann, () => {
    make_link(target, "book/runs/{link}")
    expect run_command("build book due.csv")
      == failed(2, "book/runs/{link}: no such file or folder")
    write_file("{folder}/moved/a.json", sent_to_ann.replace("ann", "bo"))
    expect run_command("build book due.csv")
      == forgotten("1 sent entry", "bo-1 in book/runs/{sent}")
  })
}

test "a build fails if a link in runs/ leaves its folder" with scenarios {
  with_sent_file(row_for_ann, () => {
    write_file("book/moved/a.json", sent_to_ann)
    make_link("../moved", "book/runs/0002")
    expect run_command("build book due.csv") == failed(2, "book/runs/0002: access is denied")
  })
}

test "whatever fails, the check never refuses a book that only the program has changed"
    with scenarios {
  set_time_limit(300s)
  with_files(usual_book, () => {
    write_file("one.csv", "{due_header}di-1,di,gym,2027-01-12,core,5\n")
    expect run_command("build book one.csv").exit_code == 0

    // What `missing` prints has to be what it was before the command or after it, which is no rows.
    check_all_or_nothing(each("build book due.csv", "results book results.csv"), reads: [
      "missing book", "status book",
    ])
    expect run_command("missing book") == printed(history_header)
  })
}

test "whatever its ids, date and amount, what was just filed isn't missing until its row is lost" (
  collection: Collection,
) with scenarios {
  with_files(usual_book, () => {
    write_file("book/history.csv", history_header)
    write_file("due.csv", tables.write_collections([collection]))
    expect run_command("build book due.csv").stdout.starts_with("book/runs/0001/")
    expect run_command("missing book") == printed(history_header)

    // The row that's listed for it is the one that was lost.
    saved = contents_of("book/history.csv")
    write_file("book/history.csv", history_header)
    expect run_command("missing book") == printed(saved)
  })
}
