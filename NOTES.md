# Notes

## Open questions
None.

## Rules that must always hold
1. No mandate ever has two pending firsts, however many workers or commands run at once.
2. A collection is marked first exactly when no collection on its mandate has settled without being
   returned. So a returned or rejected first makes the next attempt first again, unless another
   collection has settled.
3. A file's control total is the sum of its amounts in cents, and its count is its number of
   entries.
4. Nobody is charged twice: a collection goes into one file, once, even if a run is repeated.
5. No due collection is lost: it's in a file, or it's held where the operator can see it. With
   `--today`, every held collection is due.
6. The history and the files agree, even after a crash or a power cut.
7. Nothing is removed from a folder that isn't a book, which is one with no history.csv.
8. No build succeeds while history.csv lacks or misstates an entry of a sent file. Nothing that's in
   a sent file is ever filed again, by a build or by finishing one.
9. A book that only this program has changed is never refused by that check, even after a crash.
10. Once the rows that `missing` lists are put back, nothing is missing, unless sent files disagree
    about one id.
11. With `--today`, every entry is dated on an open day, with the lead for the mark that it really
    has, within `max_ahead` and `max_late`, and never before its own date.
12. Running the same build again, even after a crash or a daily build, sends nothing twice and isn't
    refused. The exception is a row that it held, and that has since gone with an earlier date. That
    is refused, like any row with a later date than what was sent.
13. A correction changes only the status of the collections that it lists. Their details and marks,
    held.csv and runs/ stay as they were.
14. All of a file's corrections are saved or none, even after a crash, and giving the same file
    again changes nothing.
15. What's deleted from held.csv isn't filed unless it's listed again or the operator is warned,
    barring an edit in the very moment of a save.

## Other rules
- If a first is returned after a recurring collection has settled, the mandate stays recurring.
- A collection that would be a second pending first is held. Without `--today`, it goes out only
  when the operator lists it again, since its date may have passed by the time of the bank's answer.
- Creditors don't share a file. Each gets one for each date and scheme in a run.
- The bank's files are JSON.
- Of several collections that could be a mandate's first, one with the earliest date gets it. If
  different creditors tie, whichever worker comes first wins, so that can differ between runs.
- With `--today`, only the collections that are within both limits compete for a first, by their own
  dates. In a tie, one that was held and isn't listed comes first, and then the first that's listed.
- Collection ids and mandate ids are each one set for all creditors.
- Ids, creditors and schemes are any text, and are compared exactly. So `M1` and `m1` differ, as do
  two encodings of an accented letter, and each spelling of a mandate gets its own first. One that's
  blank, or has spaces around it or invisible characters in it, is refused.
- An amount is at least 1 cent, and has no decimal point. A file's total has to fit in a signed
  64-bit number.
- Dates are compared with today's and with the bank's calendar only with `--today`. The program
  takes that date on trust, and never reads the clock.
- A collection that's past both limits is overdue, even if its own date is still far ahead. So with
  a `max_late` of 0 or 1, any that's dated on a Saturday is.
- Each build judges "overdue" afresh. So a collection goes out if its own date comes to work again,
  as when its mandate turns recurring and has a shorter lead, or the calendar's tables are edited.
- A collection whose bank date would be after 9999-12-31 is held, or is overdue by the usual rule.
- A number in schemes.csv may be written as `5.0`, but not as `5.5`.
- With `--today`, schemes.csv is needed even if nothing is due. A closed.csv that can't be read
  stops the build with 2, and so does a link in its place that leads nowhere.
- A wrong command line is refused before the check against runs/, and all else after it.
- A CSV file has exactly the documented columns, in any order. One bad row refuses the whole
  command.
- A line break is LF or CR LF. A due file or held.csv whose last row has none is refused as cut
  short before any of its rows is judged, even if it ends inside a character.
- A row that was sent before, or is listed twice, is skipped and counted. With any other details
  its id is refused, so a new attempt after a return or a rejection needs a new id.
- A row that differs from what was sent only by an earlier date is skipped too.
- With `--today`, a row of held.csv whose id was sent is skipped or refused as a listed one would
  be. One that's skipped leaves held.csv.
- A held collection can be listed with another date. To change anything else, edit held.csv.
- A result may be repeated, and a return stands even if its settlement is reported later. A result
  is refused if its id is unknown, or if it makes a collection both rejected and not.
- `correct` refuses a file that would leave a mandate with two pending firsts (rule 1). It goes by
  the statuses after the whole file, so one file can answer a first and make another pending.
- A refused correction names one id, even if several are at fault. For two pending firsts, that's
  one that the file would make pending.
- The book doesn't record that a status was corrected, so `results` treats it as any other.
- A run's number is one more than the highest in runs/, of the names that are just digits and fit in
  a signed 64-bit number. A build with no files takes no number.
- A folder in runs/ is numbered if its name is such a number, so `7` and `0007` both hold run 7.
- A sent file is valid only if it has each documented field once, and no other, with ids, dates and
  amounts that a due file could have. Its name isn't compared with its contents.
- A link in place of a numbered folder or a sent file is followed. If it leads nowhere, or out of
  the folder that it's in, it counts as one that can't be read.
- An entry that's in two sent files is counted and listed once for each.
- `missing` and `correct` refuse a history.csv that the other commands would, such as one with a
  repeated id or two pending firsts on a mandate.
- A file is named DATE_SCHEME_CREDITOR.json, with `_` and unusual characters percent-encoded. A name
  of more than 255 bytes is cut short, and ends with `+` and a hash of the whole.
- On a disk that ignores case, a build fails if two of its files' names differ only in case, as with
  `gym` and `Gym` on one date and scheme. Those have to be built separately.
- The program doesn't record which runs went to the bank. A build that's killed just before its
  report leaves a folder that no later report may name, so the operator goes by runs/ itself.
- `init` refuses a folder that has history.csv, held.csv, runs, .draft or .committed. A history
  that's lost has to be restored, with all that's in runs/.
- In a book, the names .draft and .committed are the program's own, and it removes them.
- A command doesn't save over an edit that was made by hand since it read the book. If a build was
  committed but hadn't yet replaced the edited file, every command stops with 2, and says how to go
  on. Editors take no lock, so an edit in the very moment of a save can still be lost.
- The warning about held.csv is given for every stopped build that was committed, even if nothing
  was deleted or the build has no files. A build that fails after its commit gives it too.
- history.csv and held.csv keep their permissions, and so do their drafts.
- Any command may finish a build that was stopped. It names the folder of runs/ that it adds, or
  that had the files already, on standard error.
- A stopped build's files are already a run if one numbered folder's sent files are just those, by
  their values and under any names. If any other folder has one of its ids, the command stops with
  2, even if there's such a run too.
- A stopped build with files isn't finished until every sent file can be read and is valid, since
  one might have its ids. Until then every command stops as `missing` would, even `status`.
- A table that has changed since a backup of a stopped build counts as edited, once that backup is
  copied over the book. That's so even if the build's files are already a run.
- A command waits while another is using the book.
- A pipe or a terminal is read to its end before the command looks at the book, even if the book
  turns out not to be one. Several are read in the order given. A plain file is read with the book
  locked, so a build of the book's own held.csv gets it as the last command left it. A copy of
  held.csv, in a pipe or another file, lists its rows again, even any that have since been deleted.
