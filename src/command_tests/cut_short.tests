// Input that's cut short, which may still look valid.
import server/scenarios { CommandResult, read_file, run_command, write_file }
import ../samples { due_columns, due_header, history_header }
import ./books { schemes }
import ./helpers { Files, expect_failure, failed, printed, with_files }

const calendar_book: Files = [("book/history.csv", history_header), ("book/schemes.csv", schemes)]

fn expect_cut_short(command: Str, path: Str) {
  expect_failure(
    command,
    1,
    "{path}: its last row has no line break after it, so the file may be cut short, "
      + "or may just need a line break",
  )
}

test "a due file that's cut off inside its last amount is refused, and the whole one isn't"
    with scenarios {
  with_files(calendar_book, () => {
    write_file("whole.csv", "{due_header}bo-1,bo,gym,2027-01-14,core,1200\n")
    write_file("cut.csv", "{due_header}ann-1,ann,gym,2027-01-14,core,25")
    expect_cut_short("build book whole.csv cut.csv", "cut.csv")

    write_file("cut.csv", "{due_columns}\r\nann-1,ann,gym,2027-01-14,core,2500\r\n")
    write_file("none.csv", due_columns)
    expect run_command("build book whole.csv cut.csv none.csv") == CommandResult {
      stdout: "book/runs/0001/2027-01-14_core_gym.json: 2 first, 0 recurring, 3700 cents\n",
    }
  })
}

test "a held.csv that's cut short is refused, whether or not the build takes it up" with scenarios {
  command = each("build book --today 2027-01-07", "build book book/held.csv", "build book none.csv")
  with_files(calendar_book, () => {
    write_file("none.csv", due_columns)
    write_file("book/held.csv", "{due_header}ann-1,ann,gym,2027-01-14,core,250")
    expect_cut_short(command, "book/held.csv")
  })
}

test "a header with no rows, and the other tables, need no line break" with scenarios {
  header = each("", "\u{feff}", "\n", "\u{feff}\r\n\n") + due_columns
  with_files(calendar_book, () => {
    write_file("book/history.csv", "{history_header}bo-1,bo,gym,2027-01-04,core,5,first,pending")
    write_file("book/schemes.csv", schemes.trim())
    write_file("book/closed.csv", "date\n2027-03-26")
    write_file("book/held.csv", header)
    write_file("none.csv", header)
    write_file("results.csv", "id,outcome\nbo-1,settled")
    expect run_command("build book none.csv --today 2027-01-07") == printed("no new files\n")
    expect run_command("{each("results", "correct")} book results.csv").exit_code == 0
  })
}

const columns: List<Text> = ["id", "mandate", "creditor", "date", "scheme", "amount_cents"]

const rows: List<List<Text>> = [
  ["ann-12", "ann", "gym", "2027-01-14", "core", "2500"],
  ["bö-12", `"bö, ltd"`, "café", "2027-01-18", "core", "700"],
]

// Any column can come last, and most would still be valid without their last characters.
fn line_of(cells: [Text], last_column: Int) -> Text {
  (cells[last_column + 1..] + cells[..=last_column]).join(",")
}

test "wherever a file of collections is cut, only its whole rows are filed, or it's refused"
    with scenarios {
  set_time_limit(120s)
  (last_column, line_break) = (each(0..columns.size), each("\n", "\r\n"))
  (path, command) =
    each(("due.csv", "build book due.csv"), ("book/held.csv", "build book --today 2027-01-07"))
  header = line_of(columns, last_column) + line_break
  whole = header + rows.map(row => line_of(row, last_column) + line_break).join("")
  with_files(
    calendar_book,
    () => for size in header.size..=whole.size {
      kept = whole.bytes[..size]
      write_file(path, kept)
      if not kept.ends_with("\n") {
        expect_cut_short(command, path)
        continue
      }

      expect run_command(command).exit_code == 0
      whole_rows = rows[..kept.count(byte => byte == '\n') - 1]
      expect read_file("book/history.csv")
        == history_header + whole_rows.map(row => "{row.join(",")},first,pending\n").join("")
    },
  )
}

test "a due file in another encoding is refused for that, and not as cut short" with scenarios {
  with_files(calendar_book, () => {
    write_file("due.csv", [0xff, 0xfe, 'i', 0, '\n', 0, 'a', 0, '\n', 0])
    expect run_command("build book due.csv") == failed(2, "due.csv: it isn't UTF-8 text")
  })
}
