// These tests stop a build on a simulated machine, and change the book before it's finished.
import server/scenarios { CommandResult, main_host, run_command, write_file }
import ./main

const due_header = "id,mandate,creditor,date,scheme,amount_cents\n"
const history_header = "id,mandate,creditor,date,scheme,amount_cents,sequence,status\n"

const ann_due = "ann-1,ann,gym,2027-01-14,core,2500\n"
const ann_row = "ann-1,ann,gym,2027-01-14,core,2500,first,pending\n"
const ann_name = "2027-01-14_core_gym.json"

const ann_file = `{"creditor":"gym","date":"2027-01-14","scheme":"core","count":1,`
  + `"control_total_cents":2500,`
  + `"entries":[{"id":"ann-1","mandate":"ann","sequence":"first","amount_cents":2500}]}`

const bo_due = "bo-1,bo,pool,2027-01-18,core,700\n"
const bo_row = "bo-1,bo,pool,2027-01-18,core,700,first,pending\n"
const bo_name = "2027-01-18_core_pool.json"

const bo_file = `{"creditor":"pool","date":"2027-01-18","scheme":"core","count":1,`
  + `"control_total_cents":700,`
  + `"entries":[{"id":"bo-1","mandate":"bo","sequence":"first","amount_cents":700}]}`

const build = "build book due.csv"

// Runs a test's commands on a machine that has a new book.
fn with_book(scene: fn()) {
  files: List<(Str, [u8])> = [("book/history.csv", history_header)]
  scenarios.run(main.main, autostart: false, files: files, scene)
}

fn all_files() -> Map<Text, List<u8>> { main_host().edit_disk(disk => disk.files) }

fn printed(stdout: Str) -> CommandResult { CommandResult { stdout } }

// Leaves a new book as a build of ann-1 does if it's killed just after its commit.
fn commit_ann() {
  write_file("book/.committed/held.csv", due_header)
  write_file("book/.committed/held.csv.replaces", "missing")
  write_file("book/.committed/history.csv", history_header + ann_row)
  write_file("book/.committed/history.csv.replaces", "38657bcd6105d722")
  write_file("book/.committed/files/{ann_name}", ann_file)
}

test "a stopped build whose files are already a run is finished without another" with scenarios {
  with_book(() => {
    commit_ann()
    write_file("book/runs/0001/{ann_name}", ann_file)
    write_file("due.csv", due_header + ann_due)
    again = run_command(build)
    expect again.exit_code == 0
    expect again.stdout == """
      no new files, and the latest are in book/runs/0001
      skipped: 1 already sent or listed twice

      """
    expect again.stderr.ends_with(
      "sequencer: finished an earlier build, whose files were already in book/runs/0001\n"
    )

    write_file("due.csv", "{due_header}{ann_due}ann-2,ann,gym,2027-02-15,core,2500\n{bo_due}")
    expect run_command(build) == printed("""
      book/runs/0002/2027-01-18_core_pool.json: 1 first, 0 recurring, 700 cents
      skipped: 1 already sent or listed twice
      held: 1 in book/held.csv

      """)
  })
}

test "one that has only some of its files in runs/ stops a command, which names an id"
    with scenarios {
  with_book(() => {
    write_file("book/held.csv", due_header)
    write_file("book/history.csv", history_header + ann_row + bo_row)
    write_file("book/.committed/held.csv.replaces", "missing")
    write_file("book/.committed/history.csv.replaces", "38657bcd6105d722")
    write_file("book/.committed/files/{ann_name}", ann_file)
    write_file("book/.committed/files/{bo_name}", bo_file)
    write_file("book/runs/0001/{ann_name}", ann_file)
    before = all_files()
    expect run_command("status book") == CommandResult {
      exit_code: 2,
      stderr: "sequencer: a stopped build can't be finished, since its collection ann-1 is already "
        + "in book/runs/0001/{ann_name}. If that file hasn't gone to the bank, move it out of the "
        + "book. If it has, move book/.committed out instead, delete that build's unsent "
        + "collections from history.csv, and list all of its collections again\n",
    }

    expect all_files() == before
  })
}
