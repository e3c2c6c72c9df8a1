# Reviews

## 2027-01-07, at 527a075
Three bugs were found, all on the built program.

### What was tried
- 12,000 random daily builds, results and corrections in 400 books, against a model written for this
  review. The exit codes, counts, overdue lines, both tables and the bank's files all agreed.
- A kill, an I/O error and a full disk at each file call of a daily build and of a correction, 1,611
  runs in all. Running the command again always left the right book. Power cuts weren't tried.
- Odd amounts, dates, ids, line ends and encodings, stray names in runs/, links, files cut short,
  edits during a build and after a stopped one, and the program piped into itself.
- A million rows on one mandate or a million, 50,000 creditors and 7,500 dates. No command took 3 s.

### Bugs
**1. A held collection that's deleted during a build, or after a stopped one, is still filed, and
the edit isn't reported.**

```sh
header=id,mandate,creditor,date,scheme,amount_cents
sequencer init book
printf 'scheme,first_lead,recurring_lead,max_ahead,max_late\ncore,5,2,14,10\n' > book/schemes.csv
printf '%s\n' $header ann-1,ann,gym,2027-01-14,core,2500 > book/held.csv
mkfifo due.csv  # This only makes the build wait, once it has read the book.
sequencer build book due.csv --today 2027-01-07 &
sleep 1; sed -i /ann-1/d book/held.csv; echo $header > due.csv; wait $!
```

- Right: it stops with 2, says that held.csv was edited, and adds nothing to runs/. README.md says
  "Delete a row to drop it", and that a command fails with 2 if a table was edited between being
  read and being replaced. It does so if another held row goes out too, and isn't deleted.
- Seen: it exits with 0, and runs/0001 charges ann-1 2500 cents. That needs no pipe: with a million
  rows of history, an edit 1 s into the build did the same.
- It also happens with no race. Give the build no due file, and kill or fail it at its second rename
  (`strace -f -e inject=renameat:error=EIO:when=2`). Nothing is in runs/, history.csv lacks ann-1,
  and held.csv still has it. Delete that row, and build again. NOTES.md says that every command then
  stops with 2. It exits with 0 and files ann-1, saying only that it finished an earlier build.

**2. Piping one command into another on the same book can hang for ever.** In a book with one sent
collection, and with `header` as above:

```sh
sequencer status book \
  | awk -F, -v h=$header 'NR == 1 { print h } NR > 1 { print $1 "-2," $1 ",gym,2027-02-11,core,5" }' \
  | sequencer build book /dev/stdin
```

- Right: the two commands take turns and end, as they do in most runs, or one of them is refused.
- Seen: 12 of 40 runs hung. With `sleep 0.2` before `status`, it hung until it was stopped after
  65 s, with only a line about waiting for the lock. The book stays locked meanwhile. `results` and
  `correct` hang in the same way when they read from a delayed `missing`.

**3. A report can name a folder that isn't there.** Build one collection, rename runs/0001 to
runs/7, which NOTES.md allows, and run the same build again.

- Right: `no new files, and the latest are in book/runs/7`.
- Seen: it names `book/runs/0007`. With a plain file called runs/20270107, it says that the latest
  files are in that.

### For the owner to decide
Each of these was seen, and may be deliberate. Most are limits that README.md or NOTES.md gives.

- **Should a changed held.csv be able to stop a run?** When a build does notice that a held row was
  deleted, it says to move its own held.csv into place and "make the edit again". But the row is no
  longer there to delete. It's filed by the next command, and nothing says that it wasn't dropped.
- **Should a table have to end with a line break?** A due file or held.csv that's cut off inside its
  last amount is accepted, and 2500 cents is filed as 25. The right row is then refused for its id.
- **Should a lost held.csv be noticed?** A build takes it for an empty one, and all that was held is
  gone with no warning.
- **Should run numbers never repeat?** Once every run is moved out of the book, as for pruning, the
  next is 0001 again. An operator who sends each folder once may take it for one that has gone. A
  pruned row that's listed again is also filed again.
- **Should a build keep a link?** If history.csv or held.csv is a link to another file in the book,
  a build replaces the link with a plain file, although `results` saves through it. Later edits to
  the other file are ignored: a row that was deleted there was filed, and a mandate that was given a
  settled row there got a first. Neither README.md nor NOTES.md says so.
- **Should replacing a held row be reported?** If next month's row reuses a held id with the same
  amount, it's taken for a change of date, and one of the two collections is lost with no warning.
- **Should a correction be remembered?** Correct a wrong `returned` to `settled`, and give the old
  results file again. It's reported as `1 new`, and the mandate gets a second first.
- **Is a backup safe enough to put back?** A history from just before a return passes the check, and
  the next collection goes as recurring with no successful first. A whole book from before a build
  files the same collections again.
- **Should look-alike mandates, or a `--today` that has passed, draw a warning?** `M1` and `m1` each
  get a first, and on 2027-01-07 `--today 2026-12-27` built a file for 2027-01-04.

## 2027-01-07, second review, at f0ee88d
Two more bugs were found, both on the built program. The code hasn't changed since the review above,
so its bugs and questions still stand.

### What was tried
- Six operators at once on each of 30 books, with 4,500 mixed commands, and 1,200 more that were
  killed by a signal at a random moment. Nothing was lost, filed twice or given a second pending
  first, and every saved result was kept. One repeated build was refused (see the questions).
- A kill or one of three errors at each file call of `init`, `results`, a build without `--today`,
  and the finishing of a stopped build, 5,012 runs in all. Running it again always left the right
  book.
- Read-only and unreadable parts of a book, umasks, limits on open files and file size, closed or
  full output, odd paths, a book inside a book, and a book that's copied, restored or swapped in use.
- 1.1 million different characters in ids, which all read back from the history and the bank's file.
- 10,000 due files, 10,000 runs, 20,000 creditors racing for three mandates, ten closed years and a
  20 MB id. No timed command took 2 s.
- Not tried: power cuts (a trace of one build shows each step synced before the next), a second
  user, and a disk that ignores case.

### Bugs
**1. A run that's already in runs/ is filed again, once a backup of a stopped build is put back.**

```sh
header=id,mandate,creditor,date,scheme,amount_cents
sequencer init book
printf '%s\n' $header ann-1,ann,gym,2027-01-14,core,2500 > due.csv
strace -f -e inject=renameat:signal=KILL:when=2 sequencer build book due.csv  # Or 3, or 4.
cp -a book backup             # A backup is taken after the crash.
sequencer build book due.csv  # This finishes runs/0001, which goes to the bank.
cp -a backup/. book           # The backup is copied over the book, and runs/0001 stays.
sequencer build book due.csv
```

- Right: ann-1 is in one file, whether the last build succeeds or is refused. Rules 4 and 8 of
  NOTES.md say that a collection goes into one file, and that "nothing in runs/ is ever filed
  again". README.md's limit on backups doesn't cover this, since runs/0001 never left the book. With
  `when=1`, the same steps are refused with 1.
- Seen: it exits with 0, and says that it finished an earlier build, in runs/0002. Both runs charge
  ann-1 2500 cents as a first. `missing` lists nothing, and the next build succeeds.
- It also happens with no backup. If runs/ is read-only, a build fails with `book/.committed/files:
  access is denied`. Copy that folder to runs/0001 by hand, make runs/ writable, and build again.

**2. Minor: a book whose path ends in `/.` can be started, but not used.** Run `sequencer init
book/.`, and then `sequencer status book/.`.

- Right: it lists the mandates, as it does for `book`, `book/./`, and `.` inside the book.
- Seen: `init` exits with 0. `status` exits with 2, and says `(an invalid path, such as one with a
  name that's empty, . or .., or contains a slash)`, without naming the path.

### For the owner to decide
Each of these was seen, and may be deliberate.

- **Should held.csv be protected from a spreadsheet too?** README.md has the operator edit it. With
  `001` pending as the first on mandate `007`, save the held row `002,007,…` as `2,7,…`. The next
  daily build files it as another first. Once `001` settles, giving the due file again files `002`
  as well, so the customer pays twice. Both builds exit with 0.
- **Should a stopped build be finished on a later day?** One for 2027-01-07 was finished by the
  build for 2027-01-08. Its first kept the date 2027-01-14, now four open days away with a lead of
  five, and nothing warned of that. The bank may reject the whole file.
- **Should the daily routine say to send every folder that hasn't gone?** Step 3 says "the new
  folder". After a build was killed just as it had added runs/0001, the next day's named only
  runs/0002. The collections in runs/0001 then stay pending, and hold up their mandates.
- **Should README.md warn about .committed?** After a build fails at its last rename, that hidden
  folder has the only copy of the bank's files. Delete it, or move the book with `cp -r book/*`,
  and the collections are skipped as "already sent", although they're in no file.
- **Which of two rules in NOTES.md wins?** Rule 12 says that a repeated build isn't refused. But one
  without `--today` is, if a daily build has since sent one of its rows with a moved date, as
  another rule allows. The message says that "a new attempt needs a new id", and an operator who
  follows that would charge the customer twice.
- **Is the moment in which an edit can be lost short enough?** With a million rows, it lasted over
  40 ms in `results`. A settled row that was appended then was lost, with exit 0.
- **Should `missing` follow the history's order of columns?** It always prints the usual order. Put
  its rows into an imported history that starts `mandate,id`, and each id is read as a mandate. The
  entries stay missing, so builds are still refused.
- **Should permissions go further?** With history.csv at mode 600, a new held.csv and the bank's
  files are still readable by all, under the usual umask. A read-only history.csv stops `results`
  with 2, but a build replaces it.
- **Should books be able to share a calendar?** If schemes.csv is a link to a file outside the book,
  a daily build stops with 2, and says to edit package.stet. A runs/ that links outside does too.
