// These tests give the commands input that's cut short, on a simulated machine.
import server/scenarios { CommandResult, main_host, read_file, run_command, write_file }
import ./main

const due_header = "id,mandate,creditor,date,scheme,amount_cents"
const history_header = "{due_header},sequence,status\n"
const schemes = "scheme,first_lead,recurring_lead,max_ahead,max_late\ncore,5,2,14,10\n"

// Runs a test's commands on a machine that has a new book.
fn with_book(scene: fn()) {
  files: List<(Str, [u8])> = [("book/history.csv", history_header), ("book/schemes.csv", schemes)]
  scenarios.run(main.main, autostart: false, files: files, scene)
}

fn all_files() -> Map<Text, List<u8>> { main_host().edit_disk(disk => disk.files) }

fn expect_cut_short(command: Str, path: Str) {
  before = all_files()
  expect run_command(command) == CommandResult {
    exit_code: 1,
    stderr: "sequencer: {path}: its last row has no line break after it, so the file may be cut "
      + "short, or may just need a line break\n",
  }

  expect all_files() == before
}

test "a due file that's cut off inside its last amount is refused, and the whole one isn't"
    with scenarios {
  with_book(() => {
    write_file("whole.csv", "{due_header}\nbo-1,bo,gym,2027-01-14,core,1200\n")
    write_file("cut.csv", "{due_header}\nann-1,ann,gym,2027-01-14,core,25")
    expect_cut_short("build book whole.csv cut.csv", "cut.csv")

    write_file("cut.csv", "{due_header}\r\nann-1,ann,gym,2027-01-14,core,2500\r\n")
    write_file("none.csv", due_header)
    expect run_command("build book whole.csv cut.csv none.csv") == CommandResult {
      stdout: "book/runs/0001/2027-01-14_core_gym.json: 2 first, 0 recurring, 3700 cents\n",
    }
  })
}

test "so is a held.csv, whether or not the build takes it up" with scenarios {
  command = each("build book --today 2027-01-07", "build book book/held.csv", "build book none.csv")
  with_book(() => {
    write_file("none.csv", due_header)
    write_file("book/held.csv", "{due_header}\nann-1,ann,gym,2027-01-14,core,250")
    expect_cut_short(command, "book/held.csv")
  })
}

test "a header with no rows, and the other tables, need no line break" with scenarios {
  header = each("", "\u{feff}", "\n", "\u{feff}\r\n\n") + due_header
  with_book(() => {
    write_file("book/history.csv", "{history_header}bo-1,bo,gym,2027-01-04,core,5,first,pending")
    write_file("book/schemes.csv", schemes.trim())
    write_file("book/closed.csv", "date\n2027-03-26")
    write_file("book/held.csv", header)
    write_file("none.csv", header)
    write_file("results.csv", "id,outcome\nbo-1,settled")
    expect run_command("build book none.csv --today 2027-01-07")
      == CommandResult { stdout: "no new files\n" }
    expect run_command("{each("results", "correct")} book results.csv").exit_code == 0
  })
}

const columns: List<Text> = ["id", "mandate", "creditor", "date", "scheme", "amount_cents"]

const rows: List<List<Text>> = [
  ["ann-12", "ann", "gym", "2027-01-14", "core", "2500"],
  ["bö-12", `"bö, ltd"`, "café", "2027-01-18", "core", "700"],
]

// Any column can come last, and most would still be valid without their last characters.
fn line_of(cells: [Text], last_column: Int) -> Text {
  (cells[last_column + 1..] + cells[..=last_column]).join(",")
}

test "wherever a file of collections is cut, only its whole rows are filed, or it's refused"
    with scenarios {
  set_time_limit(120s)
  (last_column, line_break) = (each(0..columns.size), each("\n", "\r\n"))
  (path, command) =
    each(("due.csv", "build book due.csv"), ("book/held.csv", "build book --today 2027-01-07"))
  header = line_of(columns, last_column) + line_break
  whole = header + rows.map(row => line_of(row, last_column) + line_break).join("")
  with_book(
    () => for size in header.size..=whole.size {
      kept = whole.bytes[..size]
      write_file(path, kept)
      if not kept.ends_with("\n") {
        expect_cut_short(command, path)
        continue
      }

      expect run_command(command).exit_code == 0
      whole_rows = rows[..kept.count(byte => byte == '\n') - 1]
      expect read_file("book/history.csv")
        == history_header + whole_rows.map(row => "{row.join(",")},first,pending\n").join("")
    }
  )
}

test "a file in another encoding is still refused for that" with scenarios {
  with_book(() => {
    write_file("due.csv", [0xff, 0xfe, 'i', 0, '\n', 0, 'a', 0, '\n', 0])
    expect run_command("build book due.csv")
      == CommandResult { exit_code: 2, stderr: "sequencer: due.csv: it isn't UTF-8 text\n" }
  })
}
