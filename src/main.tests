// A whole session, and the exit code for a lost report. command_tests/ has the rest, by subject.
import server/scenarios { read_file, run_command, start_command, write_file }
import ./command_tests/books { usual_book }
import ./command_tests/helpers { failed, printed, with_files }

test "a new book goes through a build, its results, a build of what's held and a wrong correction"
    with scenarios {
  with_files([], () => {
    expect run_command("init book") == printed("")
    expect run_command("init book") == failed(2, "book/history.csv: it already exists")

    write_file(
      "due.csv",
      """
        amount_cents,id,mandate,creditor,date,scheme
        700,ann-2,ann,pool,2027-01-18,core
        2500,ann-1,ann,gym_east,2027-01-11,core
        900,big-1,Ann,"Spa, Ltd",2027-01-11,b2b
        2500,ann-1,ann,gym_east,2027-01-11,core

        """,
    )
    expect run_command("build book due.csv --workers 3") == printed("""
      book/runs/0001/2027-01-11_b2b_Spa%2C%20Ltd.json: 1 first, 0 recurring, 900 cents
      book/runs/0001/2027-01-11_core_gym%5Feast.json: 1 first, 0 recurring, 2500 cents
      skipped: 1 already sent or listed twice
      held: 1 in book/held.csv

      """)

    write_file("results.csv", "id,outcome\nann-1,returned\nbig-1,settled\nann-1,settled\n")
    expect run_command("results book results.csv") == printed("results: 2 new, 1 already known\n")
    expect run_command("build book book/held.csv")
      == printed("book/runs/0002/2027-01-18_core_pool.json: 1 first, 0 recurring, 700 cents\n")

    write_file("fix.csv", "id,outcome\nbig-1,returned\nann-1,pending\n")
    expect run_command("correct book fix.csv")
      == failed(1, "fix.csv: collection ann-1 would be a second pending first on its mandate")
  })
}

test "a lost report exits with 3, and the work is done" with scenarios {
  (command, saved_row) = each(
    ("build book due.csv", "cy-1,cy,gym,2027-01-11,core,1999,first,pending"),
    ("results book results.csv", "bo-1,bo,gym,2027-01-04,core,2500,first,returned"),
    ("correct book results.csv", "bo-1,bo,gym,2027-01-04,core,2500,first,returned"),
  )
  with_files(usual_book, () => {
    process = start_command(command, has_piped_output: true)
    process.close_output()
    expect process.wait_for_exit(10s) == 3
    expect process.stderr().starts_with("sequencer: the work is done, but its report was lost: ")
    expect (read_file("book/history.csv") else "").contains(saved_row)
  })
}
