// A build with `--today`, which goes by the bank's calendar.
import server/scenarios {
  check_all_or_nothing, check_concurrent, main_host, read_file, remove_file, run_command,
  write_file,
}
import ../samples { due_header, history_header }
import ./books { schemes }
import ./helpers {
  Files, all_files, contents_of, expect_failure, make_link, most_file_operations, printed,
  run_killed, with_files,
}

const history = history_header + "cy-0,cy,gym,2026-12-11,core,900,first,settled\n"
const due = due_header + """
  ann-1,ann,gym,2027-01-11,core,2500
  ann-2,ann,pool,2027-01-18,core,700
  cy-1,cy,gym,2027-01-11,core,900
  cy-2,cy,gym,2027-01-09,core,100
  cy-3,cy,spa,2027-01-21,core,50
  bo-1,bo,gym,2027-01-22,core,1200

  """

const daily_build = "build book due.csv --today 2027-01-07"

// Cy is recurring in this book.
const daily_book: Files = [
  ("book/history.csv", history),
  ("book/schemes.csv", schemes),
  ("due.csv", due),
]

test "a build goes by the calendar, can be repeated, and sends what's held on a later day"
    with scenarios {
  with_files(daily_book, () => {
    expect run_command(daily_build) == printed("""
      book/runs/0001/2027-01-11_core_gym.json: 0 first, 2 recurring, 1000 cents
      book/runs/0001/2027-01-14_core_gym.json: 1 first, 0 recurring, 2500 cents
      book/runs/0001/2027-01-21_core_spa.json: 0 first, 1 recurring, 50 cents
      moved: 2 to a later date
      held: 2 in book/held.csv

      """)
    expect run_command(daily_build) == printed("""
      no new files, and the latest are in book/runs/0001
      skipped: 4 already sent or listed twice
      held: 2 in book/held.csv

      """)
    expect read_file("book/held.csv")
      == "{due_header}ann-2,ann,pool,2027-01-18,core,700\nbo-1,bo,gym,2027-01-22,core,1200\n"

    write_file("results.csv", "id,outcome\ncy-1,settled\ncy-2,settled\nann-1,settled\n")
    expect run_command("results book results.csv").exit_code == 0
    expect read_file("book/history.csv") == history + """
      cy-2,cy,gym,2027-01-11,core,100,recurring,settled
      cy-1,cy,gym,2027-01-11,core,900,recurring,settled
      ann-1,ann,gym,2027-01-14,core,2500,first,settled
      cy-3,cy,spa,2027-01-21,core,50,recurring,pending

      """
    expect run_command("build book --today 2027-01-16") == printed("""
      book/runs/0002/2027-01-20_core_pool.json: 0 first, 1 recurring, 700 cents
      book/runs/0002/2027-01-25_core_gym.json: 1 first, 0 recurring, 1200 cents
      moved: 2 to a later date

      """)

    write_file("due.csv", "{due_header}ann-1,ann,gym,2027-01-15,core,2500\n")
    expect_failure(
      "build book due.csv --today 2027-01-18",
      1,
      "collection ann-1 was sent with other details, and a new attempt needs a new id",
    )
  })
}

test "closed days count for each scheme, and a returned first has a first's lead again"
    with scenarios {
  with_files(daily_book, () => {
    write_file("book/history.csv", "{history}ann-1,ann,gym,2027-03-11,core,2500,first,returned\n")
    write_file("book/schemes.csv", "{schemes}b2b,1,0,14,5\n")
    write_file("book/closed.csv", "date\n2027-03-29\n2027-03-26\n2027-03-29\n2027-04-08\n")
    write_file("book/held.csv", "{due_header}ann-2,ann,gym,2027-03-30,core,2500\n")
    write_file(
      "due.csv",
      due_header + """
        cy-1,cy,gym,2027-03-25,b2b,900
        cy-2,cy,gym,2027-03-26,b2b,100
        cy-3,cy,gym,2027-04-08,core,50
        di-1,di,gym,2027-03-25,b2b,40000

        """,
    )
    expect run_command("build book due.csv --today 2027-03-25") == printed("""
      book/runs/0001/2027-03-25_b2b_gym.json: 0 first, 1 recurring, 900 cents
      book/runs/0001/2027-03-30_b2b_gym.json: 1 first, 1 recurring, 40100 cents
      book/runs/0001/2027-04-05_core_gym.json: 1 first, 0 recurring, 2500 cents
      moved: 3 to a later date
      held: 1 in book/held.csv

      """)
  })
}

test "an overdue collection is named, and held until it's listed with a date that works"
    with scenarios {
  with_files(daily_book, () => {
    write_file("book/history.csv", "{history}bo-1,bo,gym,2026-12-01,core,1200,first,pending\n")
    write_file(
      "book/held.csv",
      due_header + """
        bo-2,bo,gym,2026-12-08,core,1200
        cy-1,cy,gym,2026-12-31,core,900
        cy-2,cy,gym,2027-01-01,core,100
        ann-1,ann,gym,2027-01-03,core,2500
        ann-2,ann,pool,2027-01-04,core,700
        ann-3,ann,gym,2027-01-05,core,300

        """,
    )
    expect run_command("build book --today 2027-01-07") == printed("""
      book/runs/0001/2027-01-11_core_gym.json: 0 first, 1 recurring, 100 cents
      book/runs/0001/2027-01-14_core_pool.json: 1 first, 0 recurring, 700 cents
      moved: 2 to a later date
      held: 4 in book/held.csv
      overdue: cy-1
      overdue: ann-1

      """)
    write_file("due.csv", "{due_header}cy-1,cy,gym,2027-01-15,core,900\n")
    expect run_command("build book due.csv --today 2027-01-08") == printed("""
      book/runs/0002/2027-01-15_core_gym.json: 0 first, 1 recurring, 900 cents
      held: 3 in book/held.csv

      """)
  })
}

test "an overdue collection goes out if its own date comes to work again" with scenarios {
  (path, contents, marks, date) = each(
    (
      "book/history.csv",
      "{history}bo-0,bo,gym,2026-12-11,core,5,first,settled\n",
      "0 first, 1",
      11,
    ),
    ("book/schemes.csv", schemes.replace("14,10", "14,11"), "1 first, 0", 14),
  )
  with_files(daily_book, () => {
    write_file("book/held.csv", "{due_header}bo-1,bo,gym,2027-01-03,core,1200\n")
    expect run_command("build book --today 2027-01-07")
      == printed("no new files\nheld: 1 in book/held.csv\noverdue: bo-1\n")
    write_file(path, contents)
    expect run_command("build book --today 2027-01-07") == printed("""
      book/runs/0001/2027-01-{date}_core_gym.json: {marks} recurring, 1200 cents
      moved: 1 to a later date

      """)
  })
}

test "a scheme with no row is named, even if its collection would only be held" with scenarios {
  with_files(daily_book, () => {
    write_file("book/held.csv", "{due_header}di-1,di,gym,2027-06-01,b2b,40000\n")
    expect_failure(
      daily_build,
      1,
      "collection di-1 has the scheme b2b, which has no row in schemes.csv",
    )
  })
}

test "what was sent needs no row for its scheme, whether it's listed or held" with scenarios {
  with_files(daily_book, () => {
    write_file("book/history.csv", history.replace("core", "old"))
    write_file("book/held.csv", "{due_header}cy-0,cy,gym,2026-12-10,old,900\n")
    write_file("due.csv", "{due_header}cy-0,cy,gym,2026-12-11,old,900\n")
    expect run_command(each(daily_build, "build book --today 2027-01-07"))
      == printed("no new files\nskipped: 1 already sent or listed twice\n")
    expect read_file("book/held.csv") == due_header
  })
}

test "a bad schemes.csv or closed.csv is refused, even if nothing is due" with scenarios {
  (name, contents, message) = each(
    ("schemes.csv", "{schemes}b2b,1,0,366,5\n", "max_ahead: must be 0 to 365, on line 3"),
    ("schemes.csv", "{schemes}core,1,0,14,5\n", "the scheme core has a row already, on line 3"),
    ("closed.csv", "date\n26/03/2027\n", "date: must be a date, such as 2026-01-02, on line 2"),
  )
  with_files(daily_book, () => {
    write_file("book/{name}", contents)
    expect_failure(each(daily_build, "build book --today 2027-01-07"), 1, "book/{name}: {message}")
  })
}

test "schemes.csv has to be there, but the check against runs/ comes first" with scenarios {
  with_files(daily_book, () => {
    expect run_command(daily_build).exit_code == 0
    remove_file("book/schemes.csv")
    expect_failure(daily_build, 2, "book/schemes.csv: no such file or folder")
    write_file("book/history.csv", history)
    expect_failure(
      daily_build,
      1,
      "history.csv lacks or misstates 4 sent entries, starting with cy-2 in "
        + "book/runs/0001/2027-01-11_core_gym.json. `sequencer missing` lists the rows to put back",
    )
  })
}

test "a closed.csv that can't be read isn't taken for none" with scenarios {
  with_files(daily_book, () => {
    make_link("moved.csv", "book/closed.csv")
    expect_failure(daily_build, 2, "book/closed.csv: no such file or folder")
    write_file("book/moved.csv", "date\n")
    main_host().edit_disk((edit disk) => disk.denied = ["book/closed.csv", "book/moved.csv"])
    expect_failure(daily_build, 2, "book/closed.csv: access is denied")
  })
}

test "a build needs due files or a real date" with scenarios {
  with_files(daily_book, () => {
    expect_failure("build book", 2, "a build needs due files, --today or both (see --help)")
    expect_failure(
      "build book due.csv --today {each("2027-02-30", "today")}",
      2,
      "--today must be a date, such as 2026-01-02 (see --help)",
    )
  })
}

test "collections that move into one file are refused if its total is too large" with scenarios {
  with_files(daily_book, () => {
    write_file("due.csv", "{due}cy-4,cy,gym,2027-01-10,core,{Int.max_value()}\n")
    expect_failure(daily_build, 1, "the total of 2027-01-11_core_gym.json is too large")
  })
}

test "without --today, the calendar isn't read, and no date moves" with scenarios {
  with_files(daily_book, () => {
    for name in ["schemes.csv", "closed.csv"] { write_file("book/{name}", "not a table") }
    write_file("book/held.csv", "{due_header}cy-1,cy,gym,2027-01-11,core,900\n")
    write_file("due.csv", "{due_header}cy-2,cy,gym,2027-01-09,b2b,100\n")
    expect run_command("build book due.csv") == printed("""
      book/runs/0001/2027-01-09_b2b_gym.json: 0 first, 1 recurring, 100 cents
      held: 1 in book/held.csv

      """)
    write_file("due.csv", "{due_header}cy-2,cy,gym,2027-01-08,b2b,100\n")
    expect run_command("build book due.csv").stdout.contains("skipped: 1 already sent")
    write_file("due.csv", "{due_header}cy-2,cy,gym,2027-01-10,b2b,100\n")
    expect_failure(
      "build book due.csv",
      1,
      "collection cy-2 was sent with other details, and a new attempt needs a new id",
    )
  })
}

test "a build without --today can be repeated once a daily build has moved one of its rows"
    with scenarios {
  with_files(daily_book, () => {
    rows = "{due_header}ann-1,ann,gym,2027-01-14,core,2500\nann-2,ann,gym,2027-01-16,core,700\n"
    write_file("due.csv", rows)
    expect run_command("build book due.csv").exit_code == 0
    write_file("results.csv", "id,outcome\nann-1,settled\n")
    expect run_command("results book results.csv").exit_code == 0
    expect run_command("build book --today 2027-01-15").stdout
      .starts_with("book/runs/0002/2027-01-19_core_gym.json: 0 first, 1 recurring, 700 cents\n")

    write_file("due.csv", "{rows}ann-3,ann,gym,2027-02-16,core,900\n")
    expect run_command("build book due.csv") == printed("""
      book/runs/0003/2027-02-16_core_gym.json: 0 first, 1 recurring, 900 cents
      skipped: 2 already sent or listed twice

      """)
    write_file("later.csv", "{due_header}ann-2,ann,gym,2027-01-20,core,700\n")
    expect_failure(
      "build book later.csv",
      1,
      "collection ann-2 was sent with other details, and a new attempt needs a new id",
    )
  })
}

// Holds one collection that will be moved, and one that will be overdue.
fn hold_two() {
  write_file(
    "book/held.csv",
    "{due_header}cy-8,cy,gym,2026-12-01,core,5\ncy-9,cy,gym,2027-01-05,core,7\n",
  )
}

test "whatever fails, a daily build is saved whole or not at all" with scenarios {
  set_time_limit(300s)
  with_files(daily_book, () => {
    hold_two()
    check_all_or_nothing(daily_build, reads: ["status book", "missing book"])
  })
}

test "wherever a daily build is killed, running it again leaves the book as one build would"
    with scenarios {
  set_time_limit(120s)
  operation = each(1..=most_file_operations)
  with_files(daily_book, () => {
    hold_two()
    for name in ["history.csv", "held.csv", "schemes.csv"] {
      write_file("calm/{name}", contents_of("book/{name}"))
    }

    expect run_command(daily_build.replace("book", "calm")).exit_code == 0
    _ = run_killed(daily_build, operation)
    again = run_command(daily_build)
    expect again.exit_code == 0 and again.stdout.ends_with("overdue: cy-8\n")
    expect files_in("book/") == files_in("calm/")
  })
}

fn files_in(folder: Str) -> Map<Text, List<u8>> {
  var found = Map<Text, List<u8>>()
  for path, contents in all_files() {
    if path.strip_prefix(folder) is some(inside) { found[inside] = contents }
  }

  found
}

test "a daily build and another at once act as if one ran after the other" with scenarios {
  set_time_limit(120s)
  with_files(daily_book, () => {
    hold_two()
    check_concurrent(
      daily_build,
      each(daily_build, "build book --today 2027-01-08", "build book book/held.csv"),
    )
  })
}
