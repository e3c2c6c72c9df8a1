// Two commands on one book at once.
import server/scenarios { check_concurrent, write_file }
import ../samples { due_header }
import ./books { usual_book }
import ./helpers { Command, with_files }

test "two commands at once act as if one ran after the other" (first: Command, second: Command)
    with scenarios {
  set_time_limit(120s)
  with_files(usual_book, () => check_concurrent(first.arguments, second.arguments))
}

test "a build of held.csv reads it as another build left it" with scenarios {
  set_time_limit(120s)
  with_files(usual_book, () => {
    write_file("book/held.csv", "{due_header}ann-9,ann,gym,2027-01-05,core,5\n")
    write_file("moved.csv", "{due_header}ann-9,ann,gym,2027-01-20,core,5\n")
    check_concurrent("build book book/held.csv", "build book moved.csv")
  })
}
