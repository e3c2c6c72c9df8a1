// Books and rows that the tests in this folder share.
import ../samples { due_header, history_header, schemes_header }
import ./helpers { Files }

pub const new_book: Files = [("book/history.csv", history_header)]

pub const schemes = schemes_header + "core,5,2,14,10\n"

pub const usual_history = history_header + """
  ann-1,ann,gym,2026-12-11,core,2500,first,settled
  bo-1,bo,gym,2027-01-04,core,2500,first,pending

  """

pub const usual_due = due_header + """
  ann-2,ann,gym,2027-01-11,core,2500
  bo-2,bo,gym,2027-01-11,core,2500
  cy-1,cy,gym,2027-01-11,core,1999
  cy-2,cy,pool,2027-01-12,core,700
  ann-3,ann,pool,2027-01-12,core,700

  """

pub const bo_returned = "id,outcome\nbo-1,returned\n"

// Ann is recurring, and Bo's first is pending.
pub const usual_book: Files = [
  ("book/history.csv", usual_history),
  ("due.csv", usual_due),
  ("results.csv", bo_returned),
]
