// The work of the `build` command. It checks the history against the sent files, plans a run and
// saves it.
import time
import ./audit
import ./book/book { Book }
import ./book/runs { Missing }
import ./calendar { Calendar }
import ./collection { Collection, Id }
import ./history { History }
import ./input { Input }
import ./plan { Plan }
import ./tables
import ./workers { BuiltFile, WorkerCount, times_filed }

// `latest_run` is this build's folder in runs/, or an earlier one's if this has no files.
pub data Built { saved: Plan, latest_run: Path?, held_path: Path }

pub data HistoryHasForgotten { count: Int, first: Missing }

pub HistoryHasForgotten is Shown {
  fn text(self) -> Text {
    "history.csv lacks or misstates {@count} sent {if @count == 1 { "entry" } else { "entries" }}, "
      + "starting with {@first.row.collection.id} in {@first.file}. "
      + "`sequencer missing` lists the rows to put back"
  }
}

pub fn run(
  folder: Path,
  due_files: [Input],
  today: time.Date?,
  worker_count: WorkerCount,
) -> Built {
  // The plan is made from all that the book and the due files hold, and is saved as it is.
  claim before plan.make(history, held, listed, _, _) { was_read(history, held, listed, due_files) }
  claim before plan.make(_, _, _, calendar, _) { is_calendar_for(today, calendar) }
  claim before Book.save_run(_, history, held, files) { was_planned(history, held, files) }
  claim if succeeds { Book.save_run returned _ }

  // The lock comes first, since one of the due files may be the book's own held.csv.
  claim before read_due(_) { book.open returned _ }

  // These two are about the check against runs/, so they count only what's read after `book.open`.
  // That reads bank files too, if it finishes a stopped build, but not to compare with the history.
  claim before plan.make(history, _, _, _, _) {
    book.open returned _ and after book.open returned _ { remembers_every_sent_file(history) }
  }

  claim before Book.save_run(_, _, _, files) {
    after book.open returned _ { has_no_sent_id(files) }
  }

  var opened = book.open(folder)
  history = opened.read_history()
  missing = opened.find_missing(history)
  if missing.first() is some(first) { fail HistoryHasForgotten { count: missing.size, first } }

  calendar = today.map(date => opened.read_calendar(date))
  earlier_held = opened.read_held()
  listed = read_due(due_files)
  made = plan.make(history, earlier_held, listed, calendar, worker_count)
  opened.save_run(made.history, made.held, made.files)
  Built { saved: made, latest_run: opened.latest_run(), held_path: opened.held_path() }
}

fn read_due(files: [Input]) -> List<Collection> {
  claim if succeeds { tables.parse_collections.calls.size == files.size }
  claim if succeeds {
    every tables.parse_collections(_) returned rows {
      every row in rows { result.has(row) }
    }
  }

  // Nothing is listed that no file had.
  claim if succeeds {
    every row in result {
      any tables.parse_collections(_) returned rows { rows.has(row) }
    }
  }

  files.flat_map(file => file.read_uncut_table(tables.parse_collections))
}

// The rest are the terms of `run`'s claims. Each asks about the calls that it has made so far.
spec fn was_read(
  history: History,
  held: Map<Id, Collection>,
  listed: List<Collection>,
  due_files: [Input],
) -> Bool {
  (last Book.read_history returned as_read and identical(as_read, history))
    and (last Book.read_held returned waiting and identical(waiting, held))
    and (last read_due(files) returned rows and identical(files, due_files) and rows == listed)
}

// A build goes by the book's calendar just when there's a date.
spec fn is_calendar_for(today: time.Date?, calendar: Calendar?) -> Bool {
  if today is some(date) {
    calendar is some(bank)
      and last Book.read_calendar(_, date) returned kept
      and identical(kept, bank)
  } else {
    calendar is none and Book.read_calendar never called
  }
}

spec fn was_planned(history: History, held: [Collection], files: [BuiltFile]) -> Bool {
  last plan.make returned made
    and identical(history, made.history)
    and held == made.held
    and identical(files, made.files)
}

// Every sent file has been read, and the history has each of their entries.
spec fn remembers_every_sent_file(history: History) -> Bool {
  (last runs.sent_files returned paths
      and every path in paths { runs.read_sent_file(path) returned _ })
    and every runs.read_sent_file(_) returned sent {
      every entry in sent.entries { audit.remembers(history, sent, entry) }
    }
}

// No id that's in a sent file is in one of these.
spec fn has_no_sent_id(files: [BuiltFile]) -> Bool {
  every runs.read_sent_file(_) returned sent {
    every entry in sent.entries {
      every collection: Collection {
        collection.id != entry.id or times_filed(files, collection) == 0
      }
    }
  }
}
