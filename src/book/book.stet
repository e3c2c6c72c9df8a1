// A book is the folder that holds all that's kept between commands. This module locks it and reads
// its tables, and is the commands' only way to the others in this folder.
import io
import time
import ../calendar { Calendar }
import ../collection { Collection, Id }
import ../history { History }
import ../input
import ../tables
import ../workers { BuiltFile }
import ./commit
import ./edits { AsRead }
import ./layout { Layout, Table }
import ./recovery
import ./runs { Missing }

// No other command can use the book while this value lives.
pub unique type Book { layout: Layout, lock: io.Lock, as_read: AsRead = AsRead {} }

// Fails if the folder has any part of a book. An empty history beside old runs would have their
// collections sent again.
pub fn create(folder: Path) {
  layout = Layout { folder }
  folders: List<Path> = [layout.runs(), layout.draft().folder, layout.committed().folder]
  for path in Table.all.map(table => layout.confined_table(table)) + folders {
    if io.exists(path) { fail io.error(path, :exists) }
  }

  io.make_folders(folder)
  io.save_new(layout.table(:history), tables.write_history(History.new()))
}

// Waits for any other command that has the book open, and clears up after one that was stopped.
pub fn open(folder: Path) -> Book {
  // Nothing may be removed from a folder that isn't a book, or changed in one.
  claim before io.remove_tree(_, _) { has_found_history(folder) }
  claim before recovery.finish_stopped_run(_) { has_found_history(folder) }
  claim if succeeds { has_found_history(folder) }
  claim never uses files except [files.read, io.lock, io.remove_tree, recovery.finish_stopped_run]

  layout = Layout { folder }
  opened = Book { layout, lock: io.lock("{folder}/") }

  history = layout.table(:history)
  if not io.exists(history) { fail io.error(history, :missing) }

  if io.exists(layout.draft().folder) { io.remove_tree(layout.draft().folder) }
  if io.exists(layout.committed().folder) { recovery.finish_stopped_run(layout) }
  opened
}

spec fn has_found_history(folder: Path) -> Bool {
  any io.exists(path) returned true { path == Layout { folder }.table(:history) }
}

pub fn Book.read_history(edit self) -> History {
  @as_read.remember(@layout, :history)
  input.on_disk(@layout.table(:history)).read_table(tables.parse_history)
}

pub fn Book.save_history(self, history: History) {
  contents = tables.write_history(history)
  @as_read.fail_if_edited(@layout, :history)
  io.save(@layout.table(:history), contents)
}

pub fn Book.held_path(self) -> Path { @layout.table(:held) }

pub fn Book.read_held(edit self) -> Map<Id, Collection> {
  claim if succeeds {
    every id, collection in result { collection.id == id }
  }

  @as_read.remember(@layout, :held)
  if io.exists(@held_path()) {
    input.on_disk(@held_path()).read_uncut_table(tables.parse_held)
  } else {
    Map()
  }
}

pub fn Book.read_calendar(self, today: time.Date) -> Calendar {
  schemes = input.on_disk(@layout.schemes()).read_table(tables.parse_schemes)
  closed_path = @layout.closed()
  closed = if io.exists(closed_path) {
    input.on_disk(closed_path).read_table(tables.parse_closed)
  } else {
    []
  }

  Calendar.new(today, schemes, closed)
}

pub fn Book.find_missing(self, history: History) -> List<Missing> {
  claim if succeeds {
    last runs.find_missing(_, checked) returned found
      and identical(checked, history)
      and identical(found, result)
  }

  runs.find_missing(@layout, history)
}

pub fn Book.latest_run(self) -> Path? { runs.latest(@layout) }

pub fn Book.save_run(self, history: History, held: [Collection], files: [BuiltFile]) {
  claim if succeeds { commit.save_run returned _ }
  claim before commit.save_run(_, _, saved, waiting, built) {
    identical(saved, history) and waiting == held and identical(built, files)
  }

  commit.save_run(@layout, @as_read, history, held, files)
}
