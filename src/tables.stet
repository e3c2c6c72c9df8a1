// Parses and writes the text of the CSV files: collections, the mandate history, the bank's
// results, corrections to those, and the bank's calendar.
import csv
import format { Flat }
import time
import ./calendar { Scheme }
import ./collection { Collection, Id, Outcome, Record, Sequence, Status }
import ./history { Conflict, Correction, History }

data HistoryRow { collection: Flat<Collection>, sequence: Sequence, status: Status }
data ResultRow { id: Id, outcome: Outcome }
data CorrectionRow { id: Id, outcome: Status }
data ClosedRow { date: time.Date }
data MandateRow { mandate: Id, next: Text, pending: Int }

HistoryRow is csv.Csv { is_saved = true }
ResultRow is csv.Csv
CorrectionRow is csv.Csv
ClosedRow is csv.Csv
MandateRow is csv.Csv

// `message` says where in the file the problem is, and what it is.
pub data BadTable { message: Text }

// How many of the bank's results changed the history, and how many it had already.
pub data ResultCounts { new: Int = 0, known: Int = 0 }

// Says whether a table has rows, and the last has no line break after it. It takes bytes, since a
// cut can be inside a character, but doesn't judge a file that's in another encoding.
pub fn may_be_cut_short(contents: [u8]) -> Bool {
  if contents.ends_with("\n") or contents.trim_partial_char().utf8() is none { return false }
  (contents.strip_prefix("\u{feff}") else contents).trim_start().has('\n')
}

pub fn parse_collections(text: Str) -> List<Collection> {
  var collections = List<Collection>()
  each_row<Collection>(text, (collection, _) => collections.push(collection))
  collections
}

pub fn parse_held(text: Str) -> Map<Id, Collection> {
  claim if succeeds {
    every id, collection in result { collection.id == id }
  }

  var held = Map<Id, Collection>()
  each_row<Collection>(text, (collection, line) => {
    if held.has(collection.id) { fail at_line(line, Conflict.repeated_id.message) }
    held[collection.id] = collection
  })

  held
}

pub fn write_collections(collections: [Collection]) -> Text { write_rows(collections) }

pub fn parse_history(text: Str) -> History {
  var history = History.new()
  each_row<HistoryRow>(text, (row, line) => {
    record = Record { collection: row.collection.value, sequence: row.sequence, status: row.status }
    history.add(record) catch conflict { fail at_line(line, conflict.message) }
  })

  history
}

// Sorts the rows, so that their order doesn't depend on which worker was quicker.
pub fn write_history(history: History) -> Text {
  var rows = history.records.map((_, record) => history_row(record))
  rows.sort_by(row => (row.collection.value.date, row.collection.value.creditor[..]))
  write_rows(rows)
}

// Writes rows for history.csv, in the given order.
pub fn write_records(records: [Record]) -> Text { write_rows(records.map(history_row)) }

fn history_row(record: Record) -> HistoryRow {
  HistoryRow {
    collection: Flat(record.collection),
    sequence: record.sequence,
    status: record.status,
  }
}

// Lists each mandate in the history, with what would happen to its next collection.
pub fn write_mandates(history: History) -> Text {
  var pending_counts = Map<Id, Int>()
  for _, record in history.records {
    edit pending = pending_counts.get_or_insert(record.collection.mandate, 0)
    if record.status is :pending { pending += 1 }
  }

  var rows = pending_counts.map((mandate, pending) => MandateRow {
    mandate,
    next: history.next_sequence(mandate)?.name else "held",
    pending,
  })

  rows.sort_by(row => row.mandate[..])
  write_rows(rows)
}

// After a failure the history has only some of the results, and shouldn't be saved.
pub fn apply_results(text: Str, edit history: History) -> ResultCounts {
  var counts = ResultCounts {}
  each_row<ResultRow>(text, (row, line) => {
    is_new = history.report(row.id, row.outcome) catch conflict {
      fail at_line(line, conflict.message)
    }

    if is_new { counts.new += 1 } else { counts.known += 1 }
  })

  counts
}

pub fn parse_corrections(text: Str) -> List<Correction> {
  var corrections = List<Correction>()
  each_row<CorrectionRow>(text, (row, _) => {
    corrections.push(Correction { id: row.id, status: row.outcome })
  })

  corrections
}

pub fn parse_schemes(text: Str) -> Map<Id, Scheme> {
  var schemes = Map<Id, Scheme>()
  each_row<Scheme>(text, (row, line) => {
    if schemes.has(row.scheme) {
      fail at_line(line, "the scheme {row.scheme} has a row already")
    }

    schemes[row.scheme] = row
  })

  schemes
}

pub fn parse_closed(text: Str) -> List<time.Date> {
  var dates = List<time.Date>()
  each_row<ClosedRow>(text, (row, _) => dates.push(row.date))
  dates
}

// Passes each row to `handle`, with its line number. A column that T lacks is refused, since saving
// the file would drop it, and since it may say something that matters, such as a currency.
fn each_row<T: csv.Csv + Owned>(text: Str, handle: fn(T, Int) fails BadTable) fails BadTable {
  {
    var reader = csv.named_reader(text, ',')
    columns = csv.column_names<T>()
    if reader.names.sorted() != columns.sorted() {
      fail BadTable { message: "the header must have these columns: {columns.join(",")}" }
    }

    while reader.next() {
      // The library would read 12.00 as 12, where its writer probably meant 1200.
      if reader.get("amount_cents") is some(amount) and amount.contains(".") {
        fail at_line(reader.line, "amount_cents: must be in cents, with no decimal point")
      }

      handle(reader.decode<T>(), reader.line)
    }
  } catch failure {
    match failure {
      csv.ParseError(problem) => fail BadTable { message: "{problem}" }
      csv.RecordError(problem) => fail BadTable { message: "{problem}" }
      BadTable(problem) => fail problem
    }
  }
}

fn at_line(line: Int, message: Str) -> BadTable {
  BadTable { message: "{message}, on line {line}" }
}

fn write_rows<T: csv.Csv>(rows: [T]) -> Text {
  var writer = csv.Writer.for_programs(',', line_ending: :lf)
  writer.write_header<T>()
  for row in rows {
    writer.write_record(row) catch _ { panic("each field fits in a cell") }
  }

  writer.take_text()
}
