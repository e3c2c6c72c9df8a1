// A build without `--today`.
import server/scenarios { main_host, read_file, run_command, write_file }
import ../samples { due_header }
import ./books { bo_returned, usual_book, usual_due, usual_history }
import ./helpers { all_files, failed, printed, with_files }

test "a build marks, files and holds the due collections" with scenarios {
  with_files(usual_book, () => {
    expect run_command("build book due.csv --workers 2") == printed("""
      book/runs/0001/2027-01-11_core_gym.json: 1 first, 1 recurring, 4499 cents
      book/runs/0001/2027-01-12_core_pool.json: 0 first, 1 recurring, 700 cents
      held: 2 in book/held.csv

      """)
    expect read_file("book/runs/0001/2027-01-12_core_pool.json")
      == `{"creditor":"pool","date":"2027-01-12","scheme":"core","count":1,"control_total_cents":700,`
        + `"entries":[{"id":"ann-3","mandate":"ann","sequence":"recurring","amount_cents":700}]}`
    expect read_file("book/held.csv")
      == "{due_header}bo-2,bo,gym,2027-01-11,core,2500\ncy-2,cy,pool,2027-01-12,core,700\n"
  })
}

test "a build that's repeated sends nothing twice" with scenarios {
  with_files(usual_book, () => {
    _ = run_command("build book due.csv")
    expect run_command("build book due.csv") == printed("""
      no new files, and the latest are in book/runs/0001
      skipped: 3 already sent or listed twice
      held: 2 in book/held.csv

      """)
  })
}

test "held collections go out once their firsts are answered" with scenarios {
  with_files(usual_book, () => {
    _ = run_command("build book due.csv")
    write_file("results.csv", "{bo_returned}cy-1,settled\n")
    _ = run_command("results book results.csv")
    expect run_command("build book book/held.csv") == printed("""
      book/runs/0002/2027-01-11_core_gym.json: 1 first, 0 recurring, 2500 cents
      book/runs/0002/2027-01-12_core_pool.json: 0 first, 1 recurring, 700 cents

      """)
    expect read_file("book/held.csv") == due_header
  })
}

test "a held collection stays held through builds that don't list it" with scenarios {
  held = List
    .filled_by(31, at => at + 1)
    .map(day => "bo-{100 + day},bo,gym,2027-01-{day.zero_pad(2)},core,{day}\n")
    .join("")
  with_files(usual_book, () => {
    write_file("book/held.csv", "{due_header}{held}")
    write_file("one.csv", "{due_header}ann-2,ann,gym,2027-01-11,core,5\n")
    expect run_command("build book one.csv").stdout.ends_with("held: 31 in book/held.csv\n")
    expect read_file("book/held.csv") == "{due_header}{held}"
  })
}

test "a day with nothing due makes no run" with scenarios {
  with_files(usual_book, () => {
    write_file("empty.csv", due_header)
    expect run_command("build book empty.csv") == printed("no new files\n")
  })
}

test "a build that's refused changes nothing" with scenarios {
  with_files(usual_book, () => {
    write_file("reused.csv", "{due_header}bo-1,bo,gym,2027-01-11,core,2500\n")
    expect run_command("build book due.csv reused.csv")
      == failed(1, "collection bo-1 was sent with other details, and a new attempt needs a new id")
    write_file("huge.csv", "{due_header}di-1,di,gym,2027-01-11,core,{Int.max_value()}\n")
    expect run_command("build book due.csv huge.csv")
      == failed(1, "the total of 2027-01-11_core_gym.json is too large")
    expect run_command("build book due.csv typo.csv")
      == failed(2, "typo.csv: no such file or folder")
    expect run_command("build book due.csv --workers 0").exit_code == 2
    write_file("book/held.csv", "{usual_due}bo-2,bo,gym,2027-01-11,core,1\n")
    expect run_command("build book due.csv")
      == failed(1, "book/held.csv: another collection has this id, on line 7")

    expect read_file("book/history.csv") == usual_history
    expect read_file("book/runs/0001/2027-01-11_core_gym.json") is none
  })
}

test "two files that a disk can't tell apart are never saved as one" with scenarios {
  with_files(usual_book, () => {
    main_host().edit_disk((edit disk) => disk.ignores_case = true)
    write_file(
      "twins.csv",
      "{due_header}a,ann,gym,2027-01-11,core,5\nb,ann,Gym,2027-01-11,core,7\n",
    )
    expect run_command("build book twins.csv").exit_code == 2
    expect run_command("status book").exit_code == 0
    expect read_file("book/history.csv") == usual_history
    expect not all_files().any((path, _) => path.ends_with(".json"))
  })
}
