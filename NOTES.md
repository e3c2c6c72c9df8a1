# Notes

## Open questions
None.

## Rules that must always hold
1. No mandate ever has two pending firsts, however many workers or commands run at once.
2. A collection is marked first exactly when no collection on its mandate has settled without being
   returned. So a returned or rejected first makes the next attempt first again, unless another
   collection has settled.
3. A file's control total is the sum of its amounts in cents, and its count is its number of
   entries.
4. Nobody is charged twice: a collection goes into one file, once. Nothing that's in a sent file is
   ever filed again, by a build, by repeating one or by finishing one.
5. No due collection is lost: it's in a file, or it's held where the operator can see it. With
   `--today`, every held collection is due.
6. The history and the files agree, even after a crash or a power cut.
7. Nothing is removed from a folder that isn't a book, which is one with no history.csv.
8. No build succeeds while history.csv lacks or misstates an entry of a sent file.
9. A book that only this program has changed is never refused by that check, even after a crash.
10. Once the rows that `missing` lists are put back, nothing is missing, unless sent files disagree
    about one id.
11. With `--today`, every entry is dated on an open day, with the lead for the mark that it really
    has, within `max_ahead` and `max_late`, and never before its own date.
12. Running the same build again, even after a crash or a daily build, isn't refused, with one
    exception. A row with a later date than what was sent is always refused, even if this build held
    it and it has since gone with an earlier date.
13. A correction changes only the status of the collections that it lists. Their details and marks,
    held.csv and runs/ stay as they were.
14. All of a file's corrections are saved or none, even after a crash, and giving the same file
    again changes nothing.
15. What's deleted from held.csv isn't filed unless it's listed again or the operator is warned,
    barring an edit in the very moment of a save.

## Other rules
These are the ones that neither SPEC.md nor README.md gives.

### Input
- A CSV file has exactly the documented columns, in any order. One bad row refuses the whole
  command.
- A line break is LF or CR LF. A file that's cut short is refused for that before any of its rows is
  judged, even if it ends inside a character.
- Ids, creditors and schemes are any text, and two encodings of an accented letter differ. One
  that's blank, or has spaces around it or invisible characters in it, is refused. Collection ids
  and mandate ids are each one set for all creditors.
- An amount is at least 1 cent, and has no decimal point. A file's total has to fit in a signed
  64-bit number.
- A command waits while another is using the book. Before that, it reads each pipe or terminal to
  its end, in the order given, even if the book turns out not to be one. It reads a plain file with
  the book locked, so a build of the book's own held.csv gets it as the last command left it.
- A wrong command line is refused before the check against runs/, and all else after it.

### Builds
- Of several collections that could be a mandate's first, one with the earliest date gets it.
  Without `--today`, a tie between creditors goes to whichever worker comes first, so it can differ
  between runs. With it, a tie goes to one that was held and isn't listed, and then to the first
  that's listed.
- To change more than a held collection's date, edit held.csv. A copy of held.csv, in a pipe or
  another file, lists its rows again, even any that have since been deleted.
- With `--today`, a row of held.csv whose id was sent is skipped or refused as a listed one would
  be. One that's skipped leaves held.csv.
- The program takes the date of `--today` on trust, and never reads the clock. Without it, any date
  will do.
- Each build judges "overdue" afresh, so such a collection goes out if its own date comes to work
  again. One can be overdue while that date is still far ahead, as a Saturday's is with a `max_late`
  of 0 or 1.
- A collection whose bank date would be after 9999-12-31 is held, or is overdue by the usual rule.
- With `--today`, schemes.csv is needed even if nothing is due, and a number in it may be written as
  `5.0`. A closed.csv that can't be read, or is a link that leads nowhere, fails the build with 2.
- A file is named DATE_SCHEME_CREDITOR.json, with `_` and unusual characters percent-encoded. A name
  of more than 255 bytes is cut short, and ends with `+` and a hash of the whole. On a disk that
  ignores case, creditors such as `gym` and `Gym` on one date and scheme have to be built
  separately.

### Results and corrections
- A result may be repeated, and a return stands even if its settlement is reported later. A result
  is refused if its id is unknown, or if it makes a collection both rejected and not.
- A refused correction names one id, even if several are at fault. For two pending firsts, that's
  one that the file would make pending.

### runs/
- A name in runs/ is a run's number if it's just digits and fits in a signed 64-bit number. So
  folders `7` and `0007` both hold run 7, and a report names either as `0007`. A plain file with
  such a name uses up its number too, and a build with no files takes none.
- A sent file is valid only if it has each documented field once, and no other, with ids, dates and
  amounts that a due file could have. Its name isn't compared with its contents.
- A link in place of a numbered folder or a sent file is followed. If it leads nowhere, or out of
  the folder that it's in, it counts as one that can't be read.
- An entry that's in two sent files counts as missing once for each.

### The book
- `init` refuses a folder that has history.csv, held.csv, runs, .draft or .committed. So a history
  that's lost has to be restored, with all that's in runs/. In a book, the last two names are the
  program's own, and it removes them.
- A book's path can't end in `/.`, although `init` accepts one that does.
- history.csv and held.csv keep their permissions, and so do their drafts.
- Editors take no lock, so an edit in the very moment that any command saves a table can be lost.

### Stopped builds
- If a table was edited before a committed build replaced it, every command exits with 2, and says
  how to go on. A table that has changed since a backup of a stopped build counts as edited once
  that backup is copied over the book, even if the build's files are already a run.
- The warning about held.csv is given for every stopped build that was committed, even if nothing
  was deleted or the build has no files. A build that fails after its commit gives it too.
- The command that finishes a build names, on standard error, the folder of runs/ that it adds or
  that had the files already. A folder has them if its sent files are just those, by their values
  and under any names. If any other folder has one of the ids, the command exits with 2 all the
  same.
- While a sent file that's damaged or can't be read keeps a build with files waiting, every command
  fails as `missing` would, even `status`.
