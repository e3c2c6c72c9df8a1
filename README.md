# First or Recurrent Sequencer

This command is for a company that collects direct debits. You give it the collections that are due,
and it builds the files for your bank, on parallel workers. It marks each collection as the *first*
on its mandate or as *recurring*. That matters because the bank rejects a recurring collection on a
mandate that has had no successful first, and a second first can draw a fee.

It keeps a history of what was sent, and you give it the bank's results between builds. It decides
by this table, so a first that's returned makes the next attempt first again:

| The mandate has | Its next collection is |
|-|-|
| a collection that settled and wasn't returned | recurring |
| none such, and a first that's pending | held until the bank answers |
| neither | first |

It's proved that the history never has two pending firsts on a mandate, that a build neither loses a
collection nor files one twice, and that each file's count and total are right. Reading the input
and saving the results, even through a crash, are only tested. [What's proved](#whats-proved) has
the details, and [NOTES.md](NOTES.md) has the finer rules.

## Building the bank's files
Build the program with `stet build -o tmp/sequencer`, and put it on your PATH. Each example on this
page runs as shown in an empty folder, and its comments are what it prints.

```sh
sequencer init book
cat > due.csv <<END
id,mandate,creditor,date,scheme,amount_cents
ann-1,ann,gym,2027-01-11,core,2500
bo-1,bo,gym,2027-01-11,core,2500
bo-2,bo,pool,2027-01-18,core,700
END
sequencer build book due.csv
# book/runs/0001/2027-01-11_core_gym.json: 2 first, 0 recurring, 5000 cents
# held: 1 in book/held.csv

printf 'id,outcome\nann-1,settled\nbo-1,returned\n' > results.csv
sequencer results book results.csv
# results: 2 new, 0 already known
sequencer status book
# mandate,next,pending
# ann,recurring,0
# bo,first,0

sequencer build book book/held.csv
# book/runs/0002/2027-01-18_core_pool.json: 1 first, 0 recurring, 700 cents
```

The first build holds `bo-2`, since Bo's first is pending. The bank then returns that first, so
`bo-2` goes out as a first. The bank's outcomes are `settled`, `returned` and `rejected`.

`build` takes one or more due files, and `--workers N`, which is one for each core by default. You
can safely repeat it, since a row that was sent before or is listed twice is skipped and counted. An
id that was sent can't be used with other details, so a new attempt after a return or a rejection
needs a new id.

`init` starts a *book*, which is the folder that holds all that the program keeps:

- **runs/0001/** and so on have the files for the bank, in JSON. Each creditor gets one for each
  date and scheme in a run. A file has `creditor`, `date`, `scheme`, `count`, `control_total_cents`
  and `entries`, each with its `id`, `mandate`, `sequence` and `amount_cents`.
- **held.csv** has the collections that wait for a pending first, or for a date that works. A build
  with `--today` takes them all up. Without it, they go out only when you give them to a later
  `build`, so first move on any date that has passed. Delete a row to drop it, but not while a
  [stopped build](#if-a-build-was-stopped) waits to be finished.
- **history.csv** has a due file's columns, and `sequence` (`first` or `recurring`) and `status`
  (`pending` or an outcome). If you already collect on some mandates, add their past collections
  before the first build, or they'll be marked first.

**Send every folder of runs/ that hasn't gone, and not only the new one.** Send it once, and leave
it there. The program doesn't record what you've sent, and a build that's killed just before its
report leaves a folder that no report may name.

The exit code is 1 if an input was refused and nothing changed, 2 for a wrong command line or a file
that can't be read or written, and 3 if the work was done but its report was lost.

## The daily routine
`build BOOK [DUE...] --today DATE` goes by the bank's calendar, and takes up all that's held. Each
morning:
1. Give any results from the bank to `results`.
2. Run `build` with `--today "$(date +%F)"`, and any new due files.
3. Send every folder of runs/ that hasn't gone.
4. For each `overdue` line, list that collection with a date that works, or delete it from held.csv.

You keep the calendar in two more tables in the book. Only `--today` reads them, and nothing writes
them. In schemes.csv, each number is whole, from 0 to 365. The leads are in open days, and the two
limits in calendar days. closed.csv is optional, and the bank is *open* on every Monday to Friday
that isn't in it.

```sh
sequencer init daily
cat > daily/schemes.csv <<END
scheme,first_lead,recurring_lead,max_ahead,max_late
core,5,2,14,10
END
printf 'date\n2027-03-26\n2027-03-29\n' > daily/closed.csv

cat > due.csv <<END
id,mandate,creditor,date,scheme,amount_cents
ann-1,ann,gym,2027-01-11,core,2500
bo-1,bo,gym,2027-01-11,core,2500
bo-2,bo,pool,2027-01-18,core,700
END
sequencer build daily due.csv --today 2027-01-07
# daily/runs/0001/2027-01-14_core_gym.json: 2 first, 0 recurring, 5000 cents
# moved: 2 to a later date
# held: 1 in daily/held.csv

printf 'id,outcome\nann-1,settled\nbo-1,returned\n' > results.csv
sequencer results daily results.csv
# results: 2 new, 0 already known
sequencer build daily --today 2027-01-22
# no new files, and the latest are in daily/runs/0001
# held: 1 in daily/held.csv
# overdue: bo-2

printf 'id,mandate,creditor,date,scheme,amount_cents\nbo-2,bo,pool,2027-02-01,core,700\n' > new.csv
sequencer build daily new.csv --today 2027-01-22
# daily/runs/0002/2027-02-01_core_pool.json: 1 first, 0 recurring, 700 cents
```

Files reach the bank on the first open day on or after today. A collection's *bank date* is the
earliest open day that's on or after its own date, and at least its lead after the files reach the
bank. Its lead is its scheme's, for the mark that it would get as its mandate stood when the build
began. The first of these rows that fits says what becomes of it:

| If | The collection is |
|-|-|
| its mandate was waiting for a pending first | held |
| its bank date is more than `max_late` days after its own | held, and reported as `overdue` |
| its bank date is more than `max_ahead` days after today | held for a later build |
| its mandate is recurring | sent as recurring |
| it has the earliest own date of those that are left on its mandate | sent as first |
| none of those | held |

What's sent has its bank date, in its file and in history.csv, and what's held keeps its own. So a
row that differs from what was sent only by an earlier date is skipped as already sent, with or
without `--today`. `moved` counts the entries whose bank date isn't their own, and `held` counts all
of held.csv.

A row with a later date than what was sent is refused. That can happen when you repeat a build whose
held row has since gone with an earlier date. **Leave that row out.** The message speaks of a new
id, but that would charge it twice.

A bad row in either table exits with 1, as does a scheme that's there twice, or a listed or held
collection that hasn't been sent and whose scheme has no row. A missing schemes.csv exits with 2.

## Correcting a result
Use `results` for all that the bank reports, including a return after a settlement. It never takes
an answer back, and refuses `pending`. Use `correct BOOK FILE` only when the history is wrong,
because you gave `results` a wrong row or the bank has withdrawn an answer.

```sh
sequencer init mended
cat > due.csv <<END
id,mandate,creditor,date,scheme,amount_cents
ann-1,ann,gym,2027-01-11,core,2500
END
sequencer build mended due.csv
# mended/runs/0001/2027-01-11_core_gym.json: 1 first, 0 recurring, 2500 cents
printf 'id,outcome\nann-1,settled\n' > wrong.csv
sequencer results mended wrong.csv
# results: 1 new, 0 already known

printf 'id,outcome\nann-1,pending\n' > fix.csv
sequencer correct mended fix.csv
# corrected: 1 changed, 0 already right
sequencer status mended
# mandate,next,pending
# ann,held,1
```

The file has a results file's columns, and an outcome may also be `pending`. Each listed collection
gets that status, whatever it had and in whatever order the rows are. `changed` counts the
collections whose status is now different, and `already right` all the other rows, including
repeats. What has been sent keeps its mark, even if a wrong result led to it.

`correct` exits with 1, names an id and saves nothing if that id was never sent, is listed with two
different outcomes, or would be a second pending first on its mandate. So to withdraw the answer to
a first once the next first has gone, wait for the bank to answer one of them. That answer can go in
the same file.

Don't give the wrong row to `results` again, since it may undo the correction or be refused.

## If a build was stopped
After a crash or a failed write, run the same command again. It finishes the work, and sends nothing
twice. Do that before you edit the book, or it may stop and ask you to make the edit again.

A build that's killed or fails while saving may leave its work in the book's .committed folder. The
next command finishes it, after comparing its files with the sent files in runs/. **That hidden
folder can have the only copy of a run's files,** so don't delete it, or leave it behind when you
move the book. A build that's finished on a later day keeps its dates, so its lead may be too short.

**That build's collections go out even if you've since deleted them from held.csv.** A command that
finishes it, or stops for an edit in its way, warns of that on standard error. An edit in the very
moment that a build replaces a table can be lost with no warning.

If its files are already there as a run, as after a backup is copied over the book, no folder is
added. If one of their ids is in a sent file in any other way, every command exits with 2, and names
the id and the file. Then:
- **If that file hasn't gone to the bank,** move it out of the book, and run the command again. If
  it has collections of another build, delete those from history.csv, and list them again.
- **If it has gone,** move .committed out of the book instead. Its files/ folder has the stopped
  build's collections. Delete from history.csv those that are in no sent file, and put back any rows
  that `missing` lists (see below). Then list all of that build's collections again, both those in
  its files and those in its due files. What has gone is skipped, or is refused if it went with
  other details, and then has to be left out.

A sent file that's damaged or can't be read keeps the build from being finished too, since it may
have one of the ids.

## If the history forgets what was sent
That can happen when an older history.csv is put back, or a spreadsheet saves the id `001` as `1`.
So every build first checks the history against the *sent files*, which are the `.json` files
directly inside the numbered folders of runs/. An entry is *missing* unless history.csv has its id
with the same mandate, creditor, date, scheme, amount and sequence, in any status. Rows that are in
no sent file are fine.

While any entry is missing, `build` exits with 1 and saves nothing. `results`, `correct` and
`status` don't check for that, so they still work. To repair the book:

1. Run `sequencer missing book`. It prints the header and a `pending` row for each missing entry, by
   run number, then file name, then order in the file. It exits with 0 whether or not there are any.
   The columns are always in the usual order, even if your history.csv has another.
2. Put the rows in history.csv, replacing any with the same id. A row that's listed twice was filed
   twice, and goes in once. If an id itself was changed, delete the row that has the wrong one.
3. Where that leaves a mandate two pending firsts, the bank has answered one, usually the earlier.
   Enter its outcome by hand, since no command reads such a history.
4. Give the bank's results again, with `sequencer results`, but leave out any collection that you've
   corrected. Then give those their right statuses, with `sequencer correct`.

If two sent files disagree about one id, no row matches both, so move one of them out of the book. A
sent file that isn't a valid bank file, or whose count or control total is wrong, stops `build` and
`missing` with 1. If runs/ or a sent file can't be read, they stop with 2.

The check has limits:
- Lost results aren't noticed, since any status will do.
- Nor is a whole book that's put back from a backup, since its history and its runs agree.
- Old rows can be pruned only once their runs are moved out of the book. Their ids can then be sent
  again, and a mandate that's left with no settled row is first again.

## Limits
- Ids are compared exactly, so `M1` and `m1` are two mandates, and each gets its own first.
- A build refuses a due file or held.csv whose last row has no line break after it, since the file
  may be cut short. **A cut between rows isn't noticed.** A header with no rows, and the other
  tables, need no line break at the end.
- A lost held.csv counts as empty, and ids that a spreadsheet changes there aren't noticed.
- If you edit held.csv or history.csv between a build's reading and saving, it exits with 2 and
  saves nothing, and the next build goes by your edit.
- A build replaces a history.csv or held.csv that's a link with a plain file. A link out of the book
  is refused.
- Run numbers start again at 0001 once runs/ is emptied.
- A file that you give to `build`, `results` or `correct` may be a pipe, such as /dev/stdin, even if
  it's fed by another command on the same book.

Each command reads the whole history into memory. Building a million collections takes about 5 s
and 1.3 GB, and most of that time goes to the CSV files, which more workers don't speed up. Checking
a million entries in runs/ adds about 1 s, or 3 s if they're spread over 200,000 files. With
`--today`, a build takes about a fifth longer. A million corrections take about 4 s and 0.6 GB.

## What's proved
The proofs cover what the program decides, once it has read its input. It's only tested that it
reads the right input, which includes finding the sent files, and giving the calendar the date from
`--today` and the rows of schemes.csv and closed.csv. It's also only tested that it saves what was
decided, which includes what history.csv and held.csv end up holding, and where each file goes.

**The history**
- It never has two pending firsts on a mandate, and it decides by the table above.
- It never forgets a collection, or changes its details or its mark. A result changes only its own
  collection's status. It settles a collection only if it says `settled`, and never one that's
  returned or rejected. That takes a correction.

**A correction**
- Each listed collection gets its listed status, and nothing else in the history changes. If they
  all have those statuses already, the file is accepted and changes nothing.
- The rows are refused only for a listed id that was never sent, has two different outcomes, or
  would be one of two pending firsts on its mandate once all of them were applied.
- It does no writing but to save the history, and to clear up after a stopped build.

**A build without `--today`**
- Each collection in the due files was sent before with the same details and no earlier date, or
  else is in exactly one file or is held. A file has it with its own mandate, creditor, date, scheme
  and amount. Nothing goes into a file that wasn't listed.
- A held collection stays held until it's listed again.

**A build with `--today`**
- Each collection that's listed or held was sent before with the same details and no earlier date,
  or else is in exactly one file with only its date changed, or is held with its own. Nothing else
  goes into a file.
- Each entry has its bank date: the earliest open day that isn't before its own date, and gives the
  lead for how its mandate stood when the build began. That date is within both limits. It's only
  tested that the workers then give it the mark that its lead was for.
- At most one collection goes out on a mandate that isn't recurring. One that the calendar allows is
  held only if another on its mandate goes instead, whose own date is the same or earlier.
- A held collection is overdue exactly when its bank date is more than `max_late` days after its
  own, and its mandate wasn't waiting for a pending first.

**Every build**
- No id goes into two entries, or is both filed and held, or is filed if it's in the history.
- When a held collection is listed, only its date can differ. A row is refused for its id only if a
  sent, held or listed collection has that id with other details, and never just because it was sent
  with a later date.
- The workers share one history. They mark each entry as it says, hold a collection only if it says
  to, and add each entry to it once, with the same mark and amount. They add nothing else. It's only
  tested that this history starts as the book's, and keeps what they add.
- A file's count is its number of entries, its control total is their sum, and its JSON reads back
  with the same values.
- A run takes effect only after its history, its held list and all its files have been written, and
  a sync to the disk has succeeded.
- A run's number is one more than the highest in runs/, of those that fit in a signed 64-bit number.

**The check against runs/**
- A build saves nothing unless it has read every sent file that it found, and the history that it
  read has each of their entries, with the same details and mark. None of their ids goes into a new
  file.
- The check finds just the entries of those files that the history lacks or misstates, each as a
  pending row with the file's details.

**The commands**
- Every command but `init` removes and changes nothing until it has found the folder's history.csv.
  `missing` changes nothing but to clear up after a stopped build.
- The exit code is 3 exactly when the work was done and its report couldn't be written. After 1 the
  command has saved none of its own work.

Clearing up after a stopped build can mean finishing it. So any command but `init`, even one that
exits with 1, may replace history.csv and held.csv, and add a folder to runs/ that has to be sent.

## What's only tested
The tests use simulated races, crashes and disk failures, a plain model of the rules, and the built
program on real cores. They check these things, which aren't proved.

**Building**
- Exactly one of the workers gets a mandate's first, its earliest collection is the one, and the
  saved history agrees with the files.
- A build can be repeated, even after a crash or a daily build, and is refused only for a row with a
  later date than what was sent.
- The `moved` count is right, the `overdue` lines are in order, and the right collection wins a tie
  for a first.
- A creditor gets one file for each date and scheme, with the right name.
- A build is refused for its total only if a file's total is too large.

**Saving**
- The history, the held list and the files are saved together or not at all, through kills, power
  cuts and disk failures, and earlier runs are left alone.
- All of a file's results or corrections are saved, or none, through the same faults. Saving
  corrections leaves held.csv and runs/ alone.
- Finishing a stopped build files nothing that's in a sent file, and adds no folder if its files are
  already a run. A command names the run that it finishes for another.
- An edit by hand isn't saved over, anywhere in history.csv or held.csv. A row that's deleted from
  held.csv, during a build or after a stopped one, isn't filed without a warning.
- The history's permissions are kept, and `init` takes over no part of a book.
- Commands on one book take turns, and two of them both end when one is piped into the other.

**Reading and reporting**
- The right files count as sent, `missing` prints the right rows in order, and the repair restores
  the book.
- The check against runs/ never refuses a book that only this program has changed, even after a
  crash.
- CSV is read and written correctly, and bad rows are refused. So is a due file or held.csv that's
  cut inside a row.
- The reports and their counts are right, as is what `status` lists, and whether a failure exits
  with 1 or 2.

## What's checked at run time
- The ids, dates and amounts in every input are checked as it's read, and so are the rows of
  schemes.csv and closed.csv. No scheme may be there twice.
- A history.csv with a repeated id or a second pending first is refused. If a worker added either,
  the build would panic, and save nothing.
- A build with `--today` would also panic if the workers held something that was given a bank date.
- Each sent file's form, count and control total are checked as it's read.
- A command fails with 2 if a table was edited between being read and being replaced. A build looks
  just before it commits, and again just before it replaces each table.
- A build fails with 2, and commits nothing, if two files of its run have one name on the disk.

## Finding your way in the code
- src/main.stet has the commands and the exit codes. src/build.stet has a build's steps.
- src/plan.stet decides what a build does, with intake, schedule, calendar, history and workers.
- src/book/ keeps the book on the disk. Its layout.stet names the parts, commit.stet saves a run,
  and recovery.stet finishes a stopped one.
- src/command_tests/ runs the commands on a simulated machine, with a file for each subject. Its
  helpers.tests and books.tests have what those share. The scripts in test/ run the built program.

A change has to pass `stet prove --thorough` and `stet test --thorough --scripts`. Keep each spec
function, and the tests' model, apart from the code that it checks, so that one slip can't change
both.
