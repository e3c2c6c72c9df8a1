// Taking in the bank's results.
import server/scenarios { check_all_or_nothing, main_host, read_file, run_command, write_file }
import ../samples { due_header }
import ./books { bo_returned, usual_book, usual_history }
import ./helpers { failed, printed, with_files }

test "results change what's next, and can be given again" with scenarios {
  with_files(usual_book, () => {
    expect run_command("status book")
      == printed("mandate,next,pending\nann,recurring,0\nbo,held,1\n")
    expect run_command("results book results.csv") == printed("results: 1 new, 0 already known\n")
    expect run_command("results book results.csv") == printed("results: 0 new, 1 already known\n")
    expect run_command("status book")
      == printed("mandate,next,pending\nann,recurring,0\nbo,first,0\n")
  })
}

test "results, status and missing don't need to read held.csv" with scenarios {
  with_files(usual_book, () => {
    write_file("book/held.csv", due_header)
    main_host().edit_disk((edit disk) => disk.denied = ["book/held.csv"])
    expect run_command(each("results book results.csv", "status book", "missing book")).exit_code
      == 0
  })
}

test "one bad result keeps out the whole file" with scenarios {
  with_files(usual_book, () => {
    write_file("bad.csv", "{bo_returned}ann-1,rejected\n")
    expect run_command("results book bad.csv")
      == failed(1, "bad.csv: this result contradicts an earlier one, on line 3")
    expect read_file("book/history.csv") == usual_history
  })
}

test "whatever fails, all of the results are taken in or none" with scenarios {
  with_files(usual_book, () => check_all_or_nothing("results book results.csv", reads: [
    "status book",
  ]))
}
