// Books and rows that the tests in this folder share.
import server/scenarios { remove_file, run_command, write_file }
import ../samples { due_header, history_header, schemes_header }
import ./helpers { Files, warned }

pub const new_book: Files = [("book/history.csv", history_header)]

pub const schemes = schemes_header + "core,5,2,14,10\n"

pub const usual_history = history_header + """
  ann-1,ann,gym,2026-12-11,core,2500,first,settled
  bo-1,bo,gym,2027-01-04,core,2500,first,pending

  """

pub const usual_due = due_header + """
  ann-2,ann,gym,2027-01-11,core,2500
  bo-2,bo,gym,2027-01-11,core,2500
  cy-1,cy,gym,2027-01-11,core,1999
  cy-2,cy,pool,2027-01-12,core,700
  ann-3,ann,pool,2027-01-12,core,700

  """

pub const bo_returned = "id,outcome\nbo-1,returned\n"

// Ann is recurring, and Bo's first is pending.
pub const usual_book: Files = [
  ("book/history.csv", usual_history),
  ("due.csv", usual_due),
  ("results.csv", bo_returned),
]

// Has a build of the usual book fail after its commit, as its run can't be numbered, and then
// clears the way for the next command.
pub fn fail_a_build() {
  last = "book/runs/{Int.max_value()}"
  write_file(last, "")
  expect run_command("build book due.csv")
    == warned("no run's number can follow {last}, so rename it")
  remove_file(last)
}

// One collection each for Ann and Bo, as it's due, as the history has it and as it's filed.
pub const ann_due = "ann-1,ann,gym,2027-01-14,core,2500\n"
pub const ann_row = "ann-1,ann,gym,2027-01-14,core,2500,first,pending\n"
pub const ann_name = "2027-01-14_core_gym.json"

pub const ann_file = `{"creditor":"gym","date":"2027-01-14","scheme":"core","count":1,`
  + `"control_total_cents":2500,`
  + `"entries":[{"id":"ann-1","mandate":"ann","sequence":"first","amount_cents":2500}]}`

pub const bo_due = "bo-1,bo,pool,2027-01-18,core,700\n"
pub const bo_row = "bo-1,bo,pool,2027-01-18,core,700,first,pending\n"
pub const bo_name = "2027-01-18_core_pool.json"

pub const bo_file = `{"creditor":"pool","date":"2027-01-18","scheme":"core","count":1,`
  + `"control_total_cents":700,`
  + `"entries":[{"id":"bo-1","mandate":"bo","sequence":"first","amount_cents":700}]}`

// The FNV-1a hash of a history.csv that has only its header. It's written out, since a stopped
// build may have a fingerprint that an earlier release took.
pub const empty_history_fingerprint = "38657bcd6105d722"

// Leaves a new book as a build of ann-1 does if it's killed just after its commit.
pub fn commit_ann() {
  write_file("book/.committed/held.csv", due_header)
  write_file("book/.committed/held.csv.replaces", "missing")
  write_file("book/.committed/history.csv", history_header + ann_row)
  write_file("book/.committed/history.csv.replaces", empty_history_fingerprint)
  write_file("book/.committed/files/{ann_name}", ann_file)
}
