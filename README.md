# First or Recurrent Sequencer

Builds direct debit files for the bank on parallel workers, and marks each collection as the first
on its mandate or recurring. It keeps the mandate history, and takes in the bank's results between
runs. [NOTES.md](NOTES.md) has the open questions and the finer rules.

| The mandate has | Its next collection is |
|-|-|
| a collection that settled and wasn't returned | recurring |
| none such, and a first that's pending | held |
| neither | first |

## Running it
Build it with `stet build -o tmp/sequencer`, and put that on your PATH.

```sh
cat > due.csv <<END
id,mandate,creditor,date,scheme,amount_cents
ann-1,ann,gym,2027-01-11,core,2500
bo-1,bo,gym,2027-01-11,core,2500
bo-2,bo,pool,2027-01-18,core,700
END
sequencer init book
sequencer build book due.csv
# book/runs/0001/2027-01-11_core_gym.json: 2 first, 0 recurring, 5000 cents
# held: 1 in book/held.csv

printf 'id,outcome\nann-1,settled\nbo-1,returned\n' > results.csv
sequencer results book results.csv
# results: 2 new, 0 already known
sequencer status book
# mandate,next,pending
# ann,recurring,0
# bo,first,0

sequencer build book book/held.csv
# book/runs/0002/2027-01-18_core_pool.json: 1 first, 0 recurring, 700 cents
```

`build` takes several due files, and `--workers N`, which is one for each core by default. An
outcome is `settled`, `returned` or `rejected`. The book is a folder:

- **runs/0001/** and so on have the files for the bank, in JSON. Send each folder once, and leave it
  there. A file has `creditor`, `date`, `scheme`, `count`, `control_total_cents` and `entries`, each
  with its `id`, `mandate`, `sequence` and `amount_cents`.
- **held.csv** has the collections that wait for a pending first. They go out only when you give
  them to a later `build`, so first move on any date that has passed. Delete a row to drop it.
- **history.csv** has a due file's columns, and `sequence` (`first` or `recurring`) and `status`
  (`pending` or an outcome). If you already collect on some mandates, add their past collections
  before the first build, or they'll be marked first.

The exit code is 1 if an input was refused and nothing changed, 2 for a wrong command line or a file
that can't be read or written, and 3 if the work was done but its report was lost. After a crash or
a failed write, run the same command again. It finishes the work, and sends nothing twice.

Each command reads the whole history into memory. Building a million collections takes about 5 s
and 1.1 GB, and most of that time goes to the CSV files, which more workers don't speed up.

## What's proved
- The history never has two pending firsts on a mandate, and it decides by the table above.
- A result changes only its own collection's status. A returned or rejected collection never counts
  as settled again.
- A file's count is its number of entries, its control total is their sum, and its JSON reads back
  with the same values.
- When due collections are accepted, just those whose ids aren't in the history are picked for
  sending, and the rest were sent before with the same details.

## What's only tested
- That the workers put each picked collection in the right file with the history's mark, or else
  hold it, and that exactly one of them gets a mandate's first. This is tried in simulated races,
  against a plain model, and on real cores.
- That the history, the held list and the files are saved together or not at all, through kills,
  power cuts and disk failures, and that commands on one book take turns.
- Which inputs are refused, reading and writing CSV, the reports and the exit codes.

The ids, dates and amounts in every input are checked at run time, as it's read.
