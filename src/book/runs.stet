// Reads runs/, to find the files that were sent and to number the next run. It changes nothing.
import io
import json
import system
import ../audit
import ../bank_file { BankFile }
import ../collection { Record }
import ../history { History }
import ../input { BadFile }
import ./layout { Layout }

// An entry of a sent file that the history lacks or misstates, as the row that it should have.
pub data Missing { row: Record, file: Path }

pub data NoNextRun { after: Path }

pub NoNextRun is Shown {
  fn text(self) -> Text { "no run's number can follow {@after}, so rename it" }
}

// Goes by run number, then file name, then the order in the file.
internal fn find_missing(layout: Layout, history: History) -> List<Missing> {
  // Every sent file is read, and none that's damaged is passed over.
  claim if succeeds {
    last sent_files returned paths and every path in paths { read_sent_file(path) returned _ }
  }

  // Just the entries that the history doesn't remember are listed.
  claim if succeeds {
    every read_sent_file(path) returned sent {
      every entry in sent.entries {
        audit.remembers(history, sent, entry) or any missing in result {
          missing.row == sent.record_of(entry) and missing.file == path
        }
      }
    }
  }

  claim if succeeds {
    every missing in result {
      any read_sent_file(path) returned sent {
        missing.file == path and any entry in sent.entries {
          missing.row == sent.record_of(entry) and not audit.remembers(history, sent, entry)
        }
      }
    }
  }

  sent_files(layout)
    .flat_map(file => audit.missing_rows(history, read_sent_file(file))
      .map(row => Missing { row, file }))
}

// Lists the .json files that are directly inside a numbered folder of runs/.
fn sent_files(layout: Layout) -> List<Path> {
  var found = List<(Int, Text, Path)>()
  for (number, folder) in numbered_folders(layout) {
    for name in json_names(folder) { found.push((number, name, "{folder}/{name}")) }
  }

  found.sort_by(each => (each.0, each.1[..]))
  found.map(each => each.2)
}

// Only a folder can have sent files, and a book that has had no build has no runs/.
internal fn numbered_folders(layout: Layout) -> List<(Int, Path)> {
  if not io.exists(layout.runs()) { return [] }
  var found = List<(Int, Path)>()
  for name in io.list_names(layout.runs()) {
    number = name.parse_digits(10) else continue
    folder: Path = "{layout.runs()}/{name}"
    if kind_of(folder) is :folder { found.push((number, folder)) }
  }

  found
}

fn json_names(folder: Path) -> List<Text> {
  io.list_names(folder)
    .filter(name => name.ends_with(".json") and kind_of("{folder}/{name}") is :file)
}

internal fn json_files(folder: Path) -> List<Path> {
  json_names(folder).map(name => "{folder}/{name}")
}

// Follows links. It fails for one that leads nowhere, since that may hide what was sent.
fn kind_of(path: Path) -> system.FileKind {
  (io.stat(path) else fail io.error(path, :missing)).kind
}

// The reader tests the count and the control total, since they're claims of the type.
internal fn read_sent_file(path: Path) -> BankFile {
  claim if succeeds {
    io.read(path) returned _
      and last io.read returned contents
      and json.means_strictly(json.unmarked(contents), result)
  }

  contents = io.read(path)
  json.decode_strict<BankFile>(contents) catch problem {
    fail BadFile { path, message: "it isn't a valid bank file: {problem}" }
  }
}

// Returns the folder of the last run that built any files.
internal fn latest(layout: Layout) -> Path? { layout.run(try highest_taken_number(layout)) }

// Returns the folder for the next run's files.
internal fn next(layout: Layout) -> Path {
  highest = highest_taken_number(layout) else 0
  layout.run(highest.checked_add(1) else fail NoNextRun { after: layout.run(highest) })
}

// Unlike `numbered_folders`, this counts any name, since a plain file would be in the way of a run
// with its number too. A build has made runs/ before it asks.
fn highest_taken_number(layout: Layout) -> Int? { highest_number(io.list_names(layout.runs())) }

// Leaves out the names that aren't just digits, or are too large for an Int.
internal fn highest_number(names: [Text]) -> Int? {
  claim (result is none) == every name in names { name.parse_digits(10) is none }
  claim if result is some(highest) {
    (any name in names { name.parse_digits(10) == highest })
      and every name in names { (name.parse_digits(10) else 0) <= highest }
  }

  names.filter_map(name => name.parse_digits(10)).max()
}
