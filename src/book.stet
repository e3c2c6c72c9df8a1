// A book is the folder that holds all that's kept between commands:
//
//     history.csv   every collection that went into a file, and what became of it
//     held.csv      the collections that wait for a pending first
//     runs/0001/    the files that one run built for the bank
//
// A run has to change all three or none. So it's written to .draft/, and committed by renaming that
// to .committed/. Only then are its parts put in place, by the next command if this one is stopped.
import io
import ./collection { Collection, Id }
import ./history { History }
import ./tables { BadTable }
import ./workers { BuiltFile }

// No other command can use the book while this value lives.
pub unique type Book { folder: Path, lock: io.Lock }

// A file that could be read, but whose contents can't be accepted.
pub data BadFile { path: Path, message: Text }

// Fails if the folder has a history already.
pub fn create(folder: Path) {
  io.make_folders(folder)
  io.save_new(history_path(folder), tables.write_history(History.new()))
}

// Waits for any other command that has the book open, and clears up after one that was stopped.
pub fn open(folder: Path) -> Book {
  // Nothing may be removed from a folder that isn't a book, or changed in one.
  claim before io.remove_tree(_, _) { has_found_history(folder) }
  claim before Book.finish_run(_) { has_found_history(folder) }
  claim if succeeds { has_found_history(folder) }
  claim never uses files except [files.read, io.lock, io.remove_tree, Book.finish_run]

  opened = Book { folder, lock: io.lock("{folder}/") }

  history = history_path(folder)
  if not io.exists(history) { fail io.error(history, :missing) }

  if io.exists("{folder}/.draft") { io.remove_tree("{folder}/.draft") }
  if io.exists("{folder}/.committed") { opened.finish_run() }
  opened
}

spec fn has_found_history(folder: Path) -> Bool {
  any io.exists(path) returned true { path == history_path(folder) }
}

fn history_path(folder: Path) -> Path { "{folder}/history.csv" }

pub fn Book.read_history(self) -> History { read_table(history_path(@folder), tables.read_history) }

pub fn Book.save_history(self, history: History) {
  io.save(history_path(@folder), tables.write_history(history))
}

pub fn Book.held_path(self) -> Path { "{@folder}/held.csv" }

pub fn Book.read_held(self) -> Map<Id, Collection> {
  claim if succeeds {
    every id, collection in result { collection.id == id }
  }

  if io.exists(@held_path()) { read_table(@held_path(), tables.read_held) } else { Map() }
}

// Returns the folder of the last run that built any files.
pub fn Book.latest_run(self) -> Path? { @run_folder(try @latest_run_number()) }

pub fn Book.save_run(self, history: History, held: [Collection], files: [BuiltFile]) {
  // A run is only committed once all of it has been written, and then synced.
  claim before io.sync_tree(_) {
    (any io.save(_, contents, _) returned _ { contents == tables.write_history(history).bytes })
      and (any io.save(_, contents, _) returned _ {
        contents == tables.write_collections(held).bytes
      })
      and every file in files { io.File.add(_, file.contents) returned _ }
  }

  claim before io.rename(_, _) { io.sync_tree returned _ }
  claim if succeeds { Book.finish_run returned _ }

  draft: Path = "{@folder}/.draft"
  io.make_folders(draft)
  io.save("{draft}/history.csv", tables.write_history(history), durable: false)
  io.save("{draft}/held.csv", tables.write_collections(held), durable: false)
  if not files.is_empty() { io.make_folders("{draft}/files") }
  for file in files {
    // On a disk that ignores case, two creditors' files could have one name, and this then fails.
    io.create_new("{draft}/files/{file.name}", replacing: none).add(file.contents)
  }

  io.sync_tree(draft)
  io.rename(draft, "{@folder}/.committed")
  @finish_run()
}

// This can be stopped anywhere and called again. The files come last, so that nobody can send one
// that the history doesn't have.
fn Book.finish_run(self) {
  // The files' folder is numbered one more than the highest in runs/.
  claim before io.rename(_, to) {
    last io.list_names(runs) returned names and runs == @runs_path() and any number: Int {
      to == @run_folder(number) and number == (highest_number(names) else 0) + 1
    }
  }

  // Each step is on the disk before the next one relies on it.
  claim before io.copy_file(_, _, _) { io.sync(@folder) returned _ and not io.rename called }
  claim before io.remove_tree(_, _) { io.sync(@runs_path()) returned _ }

  committed: Path = "{@folder}/.committed"
  io.sync(@folder)  // The command that committed the run may have been stopped before its sync.
  for name in ["history.csv", "held.csv"] {
    // A copy keeps the permissions that the operator gave the old file, and a rename wouldn't.
    if io.exists("{committed}/{name}") { io.copy_file("{committed}/{name}", "{@folder}/{name}") }
  }

  io.make_folders(@runs_path())
  if io.exists("{committed}/files") {
    io.rename("{committed}/files", @run_folder((@latest_run_number() else 0) + 1))
  }

  io.sync(@runs_path())
  io.remove_tree(committed)
}

fn Book.runs_path(self) -> Path { "{@folder}/runs" }

fn Book.run_folder(self, number: Int) -> Path { "{@runs_path()}/{number.zero_pad(4)}" }

fn Book.latest_run_number(self) -> Int? { highest_number(io.list_names(@runs_path())) }

// Leaves out the names that aren't just digits.
fn highest_number(names: [Text]) -> Int? {
  claim (result is none) == every name in names { name.parse_digits(10) is none }
  claim if result is some(highest) {
    (any name in names { name.parse_digits(10) == highest })
      and every name in names { (name.parse_digits(10) else 0) <= highest }
  }

  names.filter_map(name => name.parse_digits(10)).max()
}

pub fn read_table<T: Owned>(path: Path, parse: fn(Str) -> T fails BadTable) -> T {
  text = io.read_text(path)
  parse(text) catch bad { fail BadFile { path, message: bad.message } }
}
