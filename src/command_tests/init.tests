// Starting a book, and telling one from any other folder.
import server/scenarios { read_file, remove_file, run_command, write_file }
import ./books { usual_book, usual_history }
import ./helpers {
  Command, all_files, failed, most_file_operations, printed, run_killed, with_files,
}

test "init starts an empty book, and never replaces a history" with scenarios {
  with_files(usual_book, () => {
    expect run_command("init fresh") == printed("")
    expect run_command("status fresh") == printed("mandate,next,pending\n")
    expect run_command("init book").exit_code == 2
    expect read_file("book/history.csv") == usual_history
    write_file("lived-in/notes.txt", "")
    expect run_command("init lived-in") == printed("")
  })
}

test "a book that has lost its history isn't started afresh, to charge everyone again"
    with scenarios {
  with_files(usual_book, () => {
    _ = run_command("build book due.csv")
    remove_file("book/history.csv")
    expect run_command("init book").exit_code == 2
    expect run_command("build book due.csv")
      == failed(2, "book/history.csv: no such file or folder")
  })
}

test "a folder without a history isn't taken for an empty book" with scenarios {
  with_files(usual_book, () => {
    write_file("other/notes.txt", "")
    expect run_command("status other") == failed(2, "other/history.csv: no such file or folder")
  })
}

test "nothing is removed from a folder that isn't a book, or added to it" with scenarios {
  command = each(Command.all).arguments.replace("book", "other")
  with_files(usual_book, () => {
    write_file("other/.draft/novel.txt", "chapter 1")
    write_file("other/.committed/history.csv", usual_history)
    before = all_files()
    expect run_command(command) == failed(2, "other/history.csv: no such file or folder")
    expect all_files() == before
  })
}

test "init never takes over a file that a build could have left" with scenarios {
  set_time_limit(120s)
  with_files(usual_book, () => {
    _ = run_killed("build book due.csv", each(1..=most_file_operations))
    for path, contents in all_files() {
      inside = path.strip_prefix("book/") else continue
      other = "other-{inside.replace("/", "-")}"
      write_file("{other}/{inside}", contents)
      before = all_files()
      expect run_command("init {other}")
        == failed(2, "{other}/{inside.cut('/').0}: it already exists")
      expect all_files() == before
    }
  })
}
