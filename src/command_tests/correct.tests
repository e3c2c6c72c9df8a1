// Correcting results that were entered wrongly.
import server/scenarios {
  check_all_or_nothing, check_concurrent, read_file, run_command, write_file,
}
import ../samples { due_header, history_header }
import ./helpers { Files, all_files, expect_failure, printed, with_files }

const history = history_header + """
  di-0,di,gym,2026-12-11,core,900,first,settled
  ann-1,ann,gym,2027-01-11,core,2500,first,rejected
  bo-1,bo,gym,2027-01-11,core,1200,first,settled
  cy-1,cy,gym,2027-01-11,core,700,first,returned
  di-1,di,gym,2027-01-11,core,900,recurring,returned

  """

const fix = """
  id,outcome
  ann-1,settled
  bo-1,rejected
  cy-1,pending
  di-0,settled
  di-1,pending
  ann-1,settled

  """

const corrected = history_header + """
  di-0,di,gym,2026-12-11,core,900,first,settled
  ann-1,ann,gym,2027-01-11,core,2500,first,settled
  bo-1,bo,gym,2027-01-11,core,1200,first,rejected
  cy-1,cy,gym,2027-01-11,core,700,first,pending
  di-1,di,gym,2027-01-11,core,900,recurring,pending

  """

const due = due_header + """
  ann-2,ann,gym,2027-02-11,core,2500
  bo-1,bo,gym,2027-01-11,core,1200
  bo-2,bo,gym,2027-02-11,core,1200
  cy-2,cy,gym,2027-02-11,core,700

  """

const correct = "correct book fix.csv"

// Four of this book's results are wrong.
const wrong_book: Files = [("book/history.csv", history), ("fix.csv", fix), ("due.csv", due)]

test "corrections change what's next, and can be given again" with scenarios {
  with_files(wrong_book, () => {
    expect run_command(correct) == printed("corrected: 4 changed, 2 already right\n")
    expect read_file("book/history.csv") == corrected
    expect run_command("status book")
      == printed("mandate,next,pending\nann,recurring,0\nbo,first,0\ncy,held,1\ndi,recurring,1\n")
    expect run_command("build book due.csv") == printed("""
      book/runs/0001/2027-02-11_core_gym.json: 1 first, 1 recurring, 3700 cents
      skipped: 1 already sent or listed twice
      held: 1 in book/held.csv

      """)

    write_file("unsent.csv", "id,outcome\nann-2,settled\ncy-2,settled\n")
    expect_failure("correct book unsent.csv", 1, "unsent.csv: collection cy-2 was never sent")
    write_file("twice.csv", "id,outcome\nbo-2,settled\nbo-2,returned\n")
    expect_failure(
      "correct book twice.csv",
      1,
      "twice.csv: collection bo-2 is listed with two different outcomes",
    )
    write_file("results.csv", "id,outcome\ndi-0,pending\n")
    expect_failure(
      "results book results.csv",
      1,
      "results.csv: outcome: must be one of the allowed values (settled, returned, rejected), on line 2",
    )

    before = all_files()
    expect run_command(correct) == printed("corrected: 0 changed, 6 already right\n")
    expect all_files() == before
    expect run_command("status book")
      == printed("mandate,next,pending\nann,recurring,1\nbo,held,1\ncy,held,1\ndi,recurring,1\n")
  })
}

test "results go by the corrected statuses" with scenarios {
  with_files(wrong_book, () => {
    expect run_command(correct).exit_code == 0
    write_file("results.csv", "id,outcome\nbo-1,settled\n")
    expect_failure(
      "results book results.csv",
      1,
      "results.csv: this result contradicts an earlier one, on line 2",
    )
    write_file("results.csv", "id,outcome\nann-1,settled\ncy-1,rejected\n")
    expect run_command("results book results.csv") == printed("results: 1 new, 1 already known\n")
  })
}

test "a file of corrections with only its header gives two zeros" with scenarios {
  with_files(wrong_book, () => {
    write_file("fix.csv", each("id,outcome\n", "outcome,id"))
    expect run_command(correct) == printed("corrected: 0 changed, 0 already right\n")
    expect read_file("book/history.csv") == history
  })
}

test "an answer can't be withdrawn once the next first has gone, unless that's answered too"
    with scenarios {
  with_files(wrong_book, () => {
    expect run_command("build book due.csv").exit_code == 0
    expect_failure(
      correct,
      1,
      "fix.csv: collection cy-1 would be a second pending first on its mandate",
    )
    write_file("fix.csv", "{fix}cy-2,rejected\n")
    expect run_command(correct) == printed("corrected: 5 changed, 2 already right\n")
    expect run_command("status book").stdout.contains("cy,held,1\n")
  })
}

test "correct refuses a bad file just as results does" with scenarios {
  contents = each(
    "",
    "id,status\nbo-1,returned\n",
    "id,outcome,note\nbo-1,returned,\n",
    "id,outcome\nbo-1,returned\n cy-1,returned\n",
    "id,outcome\nbo-1,returned\ncy-1\n",
  )
  with_files(wrong_book, () => {
    write_file("fix.csv", contents)
    refused = run_command(correct)
    expect refused.exit_code == 1 and refused == run_command("results book fix.csv")
    expect read_file("book/history.csv") == history
  })
}

test "correct exits with 1 for an unknown outcome, and with 2 for a file that can't be read"
    with scenarios {
  with_files(wrong_book, () => {
    write_file("fix.csv", "{fix}di-0,held\n")
    expect_failure(
      correct,
      1,
      "fix.csv: outcome: must be one of the allowed values (pending, settled, returned, rejected), "
        + "on line 8",
    )
    expect_failure("correct book typo.csv", 2, "typo.csv: no such file or folder")
    write_file("fix.csv", [0xff])
    expect_failure(correct, 2, "fix.csv: it isn't UTF-8 text")
  })
}

test "correct neither checks nor changes held.csv and runs/" with scenarios {
  with_files(wrong_book, () => {
    write_file("book/held.csv", "not a table\n")
    write_file("book/runs/0001/damaged.json", "")
    var expected = all_files()
    expected["book/history.csv"] = copy corrected.bytes
    expect run_command(correct) == printed("corrected: 4 changed, 2 already right\n")
    expect all_files() == expected
  })
}

test "whatever fails, all of the corrections are saved or none, and nothing goes missing"
    with scenarios {
  set_time_limit(120s)
  with_files(wrong_book, () => {
    write_file("ed.csv", "{due_header}ed-1,ed,gym,2027-01-12,core,5\n")
    expect run_command("build book ed.csv").exit_code == 0
    write_file("fix.csv", "{fix}ed-1,settled\n")

    // Each correction is on a mandate of its own, and shows in its line of `status`.
    check_all_or_nothing(correct, reads: ["status book", "missing book"])
    expect run_command("missing book") == printed(history_header)
  })
}

// Whichever of the build and the correction comes second mustn't give Cy another pending first.
test "a correction and another command at once act as if one ran after the other" with scenarios {
  set_time_limit(120s)
  other = each("build book due.csv", "results book other.csv", "correct book other.csv")
  (first, second) = each((correct, other), (other, correct))
  with_files(wrong_book, () => {
    write_file("other.csv", "id,outcome\nbo-1,returned\n")
    check_concurrent(first, second)
  })
}
