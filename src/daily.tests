// These tests run `build --today` on a simulated machine.
import server/scenarios {
  CommandResult, main_host, read_file, remove_file, run_command, write_file,
}
import ./main

const due_header = "id,mandate,creditor,date,scheme,amount_cents\n"
const history_header = "id,mandate,creditor,date,scheme,amount_cents,sequence,status\n"
const history = history_header + "cy-0,cy,gym,2026-12-11,core,900,first,settled\n"
const schemes = "scheme,first_lead,recurring_lead,max_ahead,max_late\ncore,5,2,14,10\n"

const due = due_header + """
  ann-1,ann,gym,2027-01-11,core,2500
  ann-2,ann,pool,2027-01-18,core,700
  cy-1,cy,gym,2027-01-11,core,900
  cy-2,cy,gym,2027-01-09,core,100
  cy-3,cy,spa,2027-01-21,core,50
  bo-1,bo,gym,2027-01-22,core,1200

  """

const daily_build = "build book due.csv --today 2027-01-07"

// Runs a test's commands on a machine that has a book, in which Cy is recurring.
fn with_book(scene: fn()) {
  files: List<(Str, [u8])> = [
    ("book/history.csv", history),
    ("book/schemes.csv", schemes),
    ("due.csv", due),
  ]
  scenarios.run(main.main, autostart: false, files: files, scene)
}

fn printed(stdout: Str) -> CommandResult { CommandResult { stdout } }

// Expects the command to stop with the message, and to save nothing.
fn expect_stopped(command: Str, exit_code: Int, message: Str) {
  before = main_host().edit_disk(disk => disk.files)
  expect run_command(command) == CommandResult { exit_code, stderr: "sequencer: {message}\n" }
  expect main_host().edit_disk(disk => disk.files) == before
}

test "a build goes by the calendar, can be repeated, and sends what's held on a later day"
    with scenarios {
  with_book(() => {
    expect run_command(daily_build) == printed("""
      book/runs/0001/2027-01-11_core_gym.json: 0 first, 2 recurring, 1000 cents
      book/runs/0001/2027-01-14_core_gym.json: 1 first, 0 recurring, 2500 cents
      book/runs/0001/2027-01-21_core_spa.json: 0 first, 1 recurring, 50 cents
      moved: 2 to a later date
      held: 2 in book/held.csv

      """)
    expect run_command(daily_build) == printed("""
      no new files, and the latest are in book/runs/0001
      skipped: 4 already sent or listed twice
      held: 2 in book/held.csv

      """)
    expect read_file("book/held.csv")
      == "{due_header}ann-2,ann,pool,2027-01-18,core,700\nbo-1,bo,gym,2027-01-22,core,1200\n"

    write_file("results.csv", "id,outcome\ncy-1,settled\ncy-2,settled\nann-1,settled\n")
    expect run_command("results book results.csv").exit_code == 0
    expect read_file("book/history.csv") == history + """
      cy-2,cy,gym,2027-01-11,core,100,recurring,settled
      cy-1,cy,gym,2027-01-11,core,900,recurring,settled
      ann-1,ann,gym,2027-01-14,core,2500,first,settled
      cy-3,cy,spa,2027-01-21,core,50,recurring,pending

      """
    expect run_command("build book --today 2027-01-16") == printed("""
      book/runs/0002/2027-01-20_core_pool.json: 0 first, 1 recurring, 700 cents
      book/runs/0002/2027-01-25_core_gym.json: 1 first, 0 recurring, 1200 cents
      moved: 2 to a later date

      """)

    write_file("due.csv", "{due_header}ann-1,ann,gym,2027-01-15,core,2500\n")
    expect_stopped(
      "build book due.csv --today 2027-01-18",
      1,
      "collection ann-1 was sent with other details, and a new attempt needs a new id",
    )
  })
}

test "closed days count for each scheme, and a returned first has a first's lead again"
    with scenarios {
  with_book(() => {
    write_file("book/history.csv", "{history}ann-1,ann,gym,2027-03-11,core,2500,first,returned\n")
    write_file("book/schemes.csv", "{schemes}b2b,1,0,14,5\n")
    write_file("book/closed.csv", "date\n2027-03-29\n2027-03-26\n2027-03-29\n2027-04-08\n")
    write_file("book/held.csv", "{due_header}ann-2,ann,gym,2027-03-30,core,2500\n")
    write_file(
      "due.csv",
      due_header + """
        cy-1,cy,gym,2027-03-25,b2b,900
        cy-2,cy,gym,2027-03-26,b2b,100
        cy-3,cy,gym,2027-04-08,core,50
        di-1,di,gym,2027-03-25,b2b,40000

        """,
    )
    expect run_command("build book due.csv --today 2027-03-25") == printed("""
      book/runs/0001/2027-03-25_b2b_gym.json: 0 first, 1 recurring, 900 cents
      book/runs/0001/2027-03-30_b2b_gym.json: 1 first, 1 recurring, 40100 cents
      book/runs/0001/2027-04-05_core_gym.json: 1 first, 0 recurring, 2500 cents
      moved: 3 to a later date
      held: 1 in book/held.csv

      """)
  })
}

test "an overdue collection is named, and held until it's listed with a date that works"
    with scenarios {
  with_book(() => {
    write_file("book/history.csv", "{history}bo-1,bo,gym,2026-12-01,core,1200,first,pending\n")
    write_file(
      "book/held.csv",
      due_header + """
        bo-2,bo,gym,2026-12-08,core,1200
        cy-1,cy,gym,2026-12-31,core,900
        cy-2,cy,gym,2027-01-01,core,100
        ann-1,ann,gym,2027-01-03,core,2500
        ann-2,ann,pool,2027-01-04,core,700
        ann-3,ann,gym,2027-01-05,core,300

        """,
    )
    expect run_command("build book --today 2027-01-07") == printed("""
      book/runs/0001/2027-01-11_core_gym.json: 0 first, 1 recurring, 100 cents
      book/runs/0001/2027-01-14_core_pool.json: 1 first, 0 recurring, 700 cents
      moved: 2 to a later date
      held: 4 in book/held.csv
      overdue: cy-1
      overdue: ann-1

      """)
    write_file("due.csv", "{due_header}cy-1,cy,gym,2027-01-15,core,900\n")
    expect run_command("build book due.csv --today 2027-01-08") == printed("""
      book/runs/0002/2027-01-15_core_gym.json: 0 first, 1 recurring, 900 cents
      held: 3 in book/held.csv

      """)
  })
}

test "a scheme with no row is named, even if its collection would only be held" with scenarios {
  with_book(() => {
    write_file("book/held.csv", "{due_header}di-1,di,gym,2027-06-01,b2b,40000\n")
    expect_stopped(
      daily_build,
      1,
      "collection di-1 has the scheme b2b, which has no row in schemes.csv",
    )
  })
}
