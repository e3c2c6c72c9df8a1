# First or Recurrent Sequencer

Builds direct debit files for the bank on parallel workers, and marks each collection as the first
on its mandate or recurring. It keeps the mandate history, and takes in the bank's results between
runs. [NOTES.md](NOTES.md) has the open questions and the finer rules.

| The mandate has | Its next collection is |
|-|-|
| a collection that settled and wasn't returned | recurring |
| none such, and a first that's pending | held |
| neither | first |

## Running it
Build it with `stet build -o tmp/sequencer`, and put that on your PATH.

```sh
cat > due.csv <<END
id,mandate,creditor,date,scheme,amount_cents
ann-1,ann,gym,2027-01-11,core,2500
bo-1,bo,gym,2027-01-11,core,2500
bo-2,bo,pool,2027-01-18,core,700
END
sequencer init book
sequencer build book due.csv
# book/runs/0001/2027-01-11_core_gym.json: 2 first, 0 recurring, 5000 cents
# held: 1 in book/held.csv

printf 'id,outcome\nann-1,settled\nbo-1,returned\n' > results.csv
sequencer results book results.csv
# results: 2 new, 0 already known
sequencer status book
# mandate,next,pending
# ann,recurring,0
# bo,first,0

sequencer build book book/held.csv
# book/runs/0002/2027-01-18_core_pool.json: 1 first, 0 recurring, 700 cents
```

`build` takes several due files, and `--workers N`, which is one for each core by default. An
outcome is `settled`, `returned` or `rejected`. The book is a folder:

- **runs/0001/** and so on have the files for the bank, in JSON. Send each folder once, and leave it
  there. A file has `creditor`, `date`, `scheme`, `count`, `control_total_cents` and `entries`, each
  with its `id`, `mandate`, `sequence` and `amount_cents`.
- **held.csv** has the collections that wait for a pending first. They go out only when you give
  them to a later `build`, so first move on any date that has passed. Delete a row to drop it.
- **history.csv** has a due file's columns, and `sequence` (`first` or `recurring`) and `status`
  (`pending` or an outcome). If you already collect on some mandates, add their past collections
  before the first build, or they'll be marked first.

The exit code is 1 if an input was refused and nothing changed, 2 for a wrong command line or a file
that can't be read or written, and 3 if the work was done but its report was lost. After a crash or
a failed write, run the same command again. It finishes the work, and sends nothing twice. Do that
before you edit the book, or it may stop and ask you to make the edit again.

Each command reads the whole history into memory. Building a million collections takes about 5 s
and 1.1 GB, and most of that time goes to the CSV files, which more workers don't speed up.

## What's proved
The proofs begin with the rows that were read from the CSV files, and end at the calls that write
the book.

**The history**
- It never has two pending firsts on a mandate, and it decides by the table above.
- It never forgets a collection, or changes its details or its mark. A result changes only its own
  collection's status. A collection only becomes settled when the bank says so, and a returned or
  rejected one never does.

**A build**
- Each collection in the due files was sent before with the same details, or else is in exactly one
  file or is held, and not both. A file has it with its own mandate, creditor, date, scheme and
  amount. Nothing goes into a file that wasn't listed, or whose id is in the history.
- A held collection stays held until it's listed again, and then only its date can differ. An id is
  refused only if it belongs to another collection.
- Each entry has the mark that the workers' shared history gave it, and a collection is held only if
  that gave it none. The workers add just the files' entries to that history, once each, with the
  same marks and amounts, and it's read back after they've all finished. A proof can't look inside
  shared state, so it's only tested that this starts as the book's history and keeps what's added.
- A file's count is its number of entries, its control total is their sum, and its JSON reads back
  with the same values.
- A run is committed only after that history, the held list and every file have been written and a
  sync has succeeded. Which paths they go to is only tested.
- A run's number is one more than the highest in runs/, of those that fit in a signed 64-bit number.

**The commands**
- `build`, `results` and `status` remove and change nothing until they've found the folder's
  history.csv.
- The exit code is 3 exactly when the work was done and its report couldn't be written. After 1 the
  command has saved nothing, though it may have cleared up after one that was stopped.

## What's only tested
- That exactly one of the workers gets a mandate's first, that its earliest collection does, and
  that the saved history agrees with the files. This is tried in simulated races, against a plain
  model, and on real cores.
- That a creditor gets one file for each date and scheme, and how it's named.
- That the history, the held list and the files are saved together or not at all, through kills,
  power cuts and disk failures, that earlier runs are left alone, and that commands on one book take
  turns.
- That an edit by hand isn't saved over, that the history's permissions are kept, that a command
  names the run that it finishes for another, and that `init` takes over no part of a book.
- That a build is refused for its total only if a file's total is too large.
- That `results` takes in and saves all of a file's results or none, and what `status` lists.
- Reading and writing CSV, which rows are refused, the reports, and whether a failure exits with 1
  or 2.

## What's checked at run time
- The ids, dates and amounts in every input, as it's read, and that history.csv has no repeated id
  or second pending first.
- That no worker adds either of those to the history. The build would panic, and save nothing.
- That a table wasn't edited between being read and being replaced. The command fails with 2.
- That no two files of a run have one name on the disk. The build fails with 2, and commits nothing.
