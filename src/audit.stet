// Compares the history, or a stopped build, with the files that were sent. A history that has
// forgotten one of their entries would have it charged again, or give its mandate a second first.
import ./bank_file { BankFile, Entry }
import ./collection { Collection, Id, Record }
import ./history { History }

// The history has the entry's id, with the same details and the same mark.
pub spec fn remembers(history: History, file: BankFile, entry: Entry) -> Bool {
  history.records.get(entry.id) is some(kept)
    and Record { ..kept, status: :pending } == file.record_of(entry)
}

// Returns the row to put back for each of the file's entries that the history lacks or misstates.
pub fn missing_rows(history: History, file: BankFile) -> List<Record> {
  claim every entry in file.entries {
    remembers(history, file, entry) or result.has(file.record_of(entry))
  }

  claim every row in result {
    any entry in file.entries {
      row == file.record_of(entry) and not remembers(history, file, entry)
    }
  }

  file.entries.map(entry => row_for(file, entry)).filter(row => not has_row(history, row))
}

fn row_for(file: BankFile, entry: Entry) -> Record {
  Entry { id, mandate, sequence, amount_cents } = entry
  BankFile { creditor, date, scheme, .. } = file
  collection = Collection { id, mandate, creditor, date, scheme, amount_cents }
  Record { collection, sequence, status: :pending }
}

// Any status will do.
fn has_row(history: History, row: Record) -> Bool {
  history.records.get(row.collection.id) is some(kept)
    and kept.collection == row.collection
    and kept.sequence == row.sequence
}

// Returns the position of the first file that has one of the ids, and that id.
pub fn find_any_id(files: [BankFile], ids: Set<Id>) -> (Int, Id)? {
  claim match result {
    some((at, id)) => 0 <= at < files.size
      and ids.has(id)
      and any entry in files[at].entries { entry.id == id }
    none => every file in files {
      every entry in file.entries { not ids.has(entry.id) }
    }
  }

  for at, file in files {
    if file.entries.first_where(entry => ids.has(entry.id)) is some(entry) { return (at, entry.id) }
  }

  none
}

// Their order doesn't matter, since it comes from their names.
pub fn are_same_files(some_files: [BankFile], others: [BankFile]) -> Bool {
  some_files.map(file => file.contents()).sorted() == others.map(file => file.contents()).sorted()
}
