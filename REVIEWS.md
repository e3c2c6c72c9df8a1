# Reviews

## 2027-01-07, at 527a075
Three bugs were found, all on the built program.

### What was tried
- 12,000 random daily builds, results and corrections in 400 books, against a model written for this
  review. The exit codes, counts, overdue lines, both tables and the bank's files all agreed.
- A kill, an I/O error and a full disk at each file call of a daily build and of a correction, 1,611
  runs in all. Running the command again always left the right book. Power cuts weren't tried.
- Odd amounts, dates, ids, line ends and encodings, stray names in runs/, links, files cut short,
  edits during a build and after a stopped one, and the program piped into itself.
- A million rows on one mandate or a million, 50,000 creditors and 7,500 dates. No command took 3 s.

### Bugs
**1. A held collection that's deleted during a build, or after a stopped one, is still filed, and
the edit isn't reported.**

```sh
header=id,mandate,creditor,date,scheme,amount_cents
sequencer init book
printf 'scheme,first_lead,recurring_lead,max_ahead,max_late\ncore,5,2,14,10\n' > book/schemes.csv
printf '%s\n' $header ann-1,ann,gym,2027-01-14,core,2500 > book/held.csv
mkfifo due.csv  # This only makes the build wait, once it has read the book.
sequencer build book due.csv --today 2027-01-07 &
sleep 1; sed -i /ann-1/d book/held.csv; echo $header > due.csv; wait $!
```

- Right: it stops with 2, says that held.csv was edited, and adds nothing to runs/. README.md says
  "Delete a row to drop it", and that a command fails with 2 if a table was edited between being
  read and being replaced. It does so if another held row goes out too, and isn't deleted.
- Seen: it exits with 0, and runs/0001 charges ann-1 2500 cents. That needs no pipe: with a million
  rows of history, an edit 1 s into the build did the same.
- It also happens with no race. Give the build no due file, and kill or fail it at its second rename
  (`strace -f -e inject=renameat:error=EIO:when=2`). Nothing is in runs/, history.csv lacks ann-1,
  and held.csv still has it. Delete that row, and build again. NOTES.md says that every command then
  stops with 2. It exits with 0 and files ann-1, saying only that it finished an earlier build.

**2. Piping one command into another on the same book can hang for ever.** In a book with one sent
collection, and with `header` as above:

```sh
sequencer status book \
  | awk -F, -v h=$header 'NR == 1 { print h } NR > 1 { print $1 "-2," $1 ",gym,2027-02-11,core,5" }' \
  | sequencer build book /dev/stdin
```

- Right: the two commands take turns and end, as they do in most runs, or one of them is refused.
- Seen: 12 of 40 runs hung. With `sleep 0.2` before `status`, it hung until it was stopped after
  65 s, with only a line about waiting for the lock. The book stays locked meanwhile. `results` and
  `correct` hang in the same way when they read from a delayed `missing`.

**3. A report can name a folder that isn't there.** Build one collection, rename runs/0001 to
runs/7, which NOTES.md allows, and run the same build again.

- Right: `no new files, and the latest are in book/runs/7`.
- Seen: it names `book/runs/0007`. With a plain file called runs/20270107, it says that the latest
  files are in that.

### For the owner to decide
Each of these was seen, and may be deliberate. Most are limits that README.md or NOTES.md gives.

- **Should a changed held.csv be able to stop a run?** When a build does notice that a held row was
  deleted, it says to move its own held.csv into place and "make the edit again". But the row is no
  longer there to delete. It's filed by the next command, and nothing says that it wasn't dropped.
- **Should a table have to end with a line break?** A due file or held.csv that's cut off inside its
  last amount is accepted, and 2500 cents is filed as 25. The right row is then refused for its id.
- **Should a lost held.csv be noticed?** A build takes it for an empty one, and all that was held is
  gone with no warning.
- **Should run numbers never repeat?** Once every run is moved out of the book, as for pruning, the
  next is 0001 again. An operator who sends each folder once may take it for one that has gone. A
  pruned row that's listed again is also filed again.
- **Should a build keep a link?** If history.csv or held.csv is a link to another file in the book,
  a build replaces the link with a plain file, although `results` saves through it. Later edits to
  the other file are ignored: a row that was deleted there was filed, and a mandate that was given a
  settled row there got a first. Neither README.md nor NOTES.md says so.
- **Should replacing a held row be reported?** If next month's row reuses a held id with the same
  amount, it's taken for a change of date, and one of the two collections is lost with no warning.
- **Should a correction be remembered?** Correct a wrong `returned` to `settled`, and give the old
  results file again. It's reported as `1 new`, and the mandate gets a second first.
- **Is a backup safe enough to put back?** A history from just before a return passes the check, and
  the next collection goes as recurring with no successful first. A whole book from before a build
  files the same collections again.
- **Should look-alike mandates, or a `--today` that has passed, draw a warning?** `M1` and `m1` each
  get a first, and on 2027-01-07 `--today 2026-12-27` built a file for 2027-01-04.
