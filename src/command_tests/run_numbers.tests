// How the folders in runs/ are numbered.
// Builds one new collection, and expects its file in the given run's folder.
import server/scenarios { read_file, remove_file, run_command, write_file }
import ../samples { due_header }
import ./books { usual_book }
import ./helpers { printed, warned, with_files }

fn expect_next_run(run: Str) {
  write_file("one.csv", "{due_header}for-{run},ann,gym,2027-01-11,core,5\n")
  path = "book/runs/{run}/2027-01-11_core_gym.json"
  expect run_command("build book one.csv") == printed("{path}: 0 first, 1 recurring, 5 cents\n")
  expect (read_file(path) else "").contains("for-{run}")
}

test "runs are numbered in turn, and a build with no files takes no number" with scenarios {
  with_files(
    usual_book,
    () => for number in 1..=12 {
      run = number.zero_pad(4)
      expect_next_run(run)
      expect run_command("build book one.csv").stdout
        .starts_with("no new files, and the latest are in book/runs/{run}\n")
    },
  )
}

test "a run's number is one more than the highest, whatever else is in runs/" with scenarios {
  (highest, next, after) = each(
    ("0041", "0042", "0043"),
    ("9999", "10000", "10001"),
    ("4294967295", "4294967296", "4294967297"),
  )
  with_files(usual_book, () => {
    for name in ["0002", highest, "0007", "sent", "99999.zip"] {
      write_file("book/runs/{name}/note.txt", "")
    }

    expect_next_run(next)
    expect_next_run(after)
  })
}

test "a name in runs/ that leaves no next number is pointed out, and loses no run" with scenarios {
  last = "book/runs/{Int.max_value()}"
  with_files(usual_book, () => {
    write_file(last, "")
    write_file("book/runs/9223372036854775808", "")  // This one is too large to be a run's number.
    expect run_command("build book due.csv")
      == warned("no run's number can follow {last}, so rename it")
    remove_file(last)
    expect run_command("build book due.csv").stdout
      .starts_with("no new files, and the latest are in book/runs/0001\n")
  })
}
