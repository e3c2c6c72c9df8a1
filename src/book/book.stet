// Opens a book, reads it and saves it. layout.stet says what a book holds.
//
// A run has to change all three or none. So it's written to .draft/, and committed by renaming that
// to .committed/. Only then are its parts put in place, by the next command if this one is stopped.
//
// The operator may edit the two tables at any time. An edit before the commit calls the run off,
// but after that its files are bound to go out. Beside each new table, NAME.replaces has the
// fingerprint of the one that it was made from, and it replaces no other.
import fnv
import io
import time
import ../audit
import ../calendar { Calendar }
import ../collection { Collection, Id }
import ../history { History }
import ../input { in_book }
import ../messages
import ../tables
import ../workers { BuiltFile }
import ./layout { Layout, Table }
import ./runs { Missing }

// No other command can use the book while this value lives.
pub unique type Book {
  layout: Layout,
  lock: io.Lock,
  as_read: Map<Table, Text> = Map(),  // The fingerprint of each table that was read.
}

// A committed run can't be finished, since that would undo an edit to `path`.
pub data EditInTheWay { path: Path, replacement: Path }

pub EditInTheWay is Shown {
  fn text(self) -> Text {
    "{@path} was edited before a build could replace it. "
      + "Move {@replacement} over it, and make the edit again"
  }
}

// A committed run can't be finished, since `file` has one of its ids and isn't in a copy of it.
pub data AlreadyFiled { id: Id, file: Path, committed: Path }

pub AlreadyFiled is Shown {
  fn text(self) -> Text {
    "a stopped build can't be finished, since its collection {@id} is already in {@file}. "
      + "If that file hasn't gone to the bank, move it out of the book. "
      + "If it has, move {@committed} out instead, delete that build's unsent "
      + "collections from history.csv, and list all of its collections again"
  }
}

// Fails if the folder has any part of a book. An empty history beside old runs would have their
// collections sent again.
pub fn create(folder: Path) {
  layout = Layout { folder }
  folders: List<Path> = [layout.runs(), layout.draft().folder, layout.committed().folder]
  for path in Table.all.map(table => layout.confined_table(table)) + folders {
    if io.exists(path) { fail io.error(path, :exists) }
  }

  io.make_folders(folder)
  io.save_new(layout.table(:history), tables.write_history(History.new()))
}

// Waits for any other command that has the book open, and clears up after one that was stopped.
pub fn open(folder: Path) -> Book {
  // Nothing may be removed from a folder that isn't a book, or changed in one.
  claim before io.remove_tree(_, _) { has_found_history(folder) }
  claim before Book.finish_stopped_run(_) { has_found_history(folder) }
  claim if succeeds { has_found_history(folder) }
  claim never uses files except [files.read, io.lock, io.remove_tree, Book.finish_stopped_run]

  layout = Layout { folder }
  opened = Book { layout, lock: io.lock("{folder}/") }

  history = layout.table(:history)
  if not io.exists(history) { fail io.error(history, :missing) }

  if io.exists(layout.draft().folder) { io.remove_tree(layout.draft().folder) }
  if io.exists(layout.committed().folder) { opened.finish_stopped_run() }
  opened
}

spec fn has_found_history(folder: Path) -> Bool {
  any io.exists(path) returned true { path == Layout { folder }.table(:history) }
}

fn fingerprint(path: Path) -> Text {
  if not io.exists(path) { return "missing" }
  var hash = fnv.hash_64("")
  io.open(path).read_with(chunk => hash = fnv.hash_64(chunk, hash))
  hash.hex(16)
}

fn Book.fingerprint_as_read(self, table: Table) -> Text {
  @as_read.get(table) else panic("a table is read before it's replaced")
}

fn Book.fail_if_edited(self, table: Table) {
  path = @layout.confined_table(table)
  if fingerprint(path) != @fingerprint_as_read(table) { fail io.error(path, :changed) }
}

pub fn Book.read_history(edit self) -> History {
  @as_read[:history] = fingerprint(@layout.table(:history))
  in_book(@layout.table(:history)).read_table(tables.read_history)
}

pub fn Book.save_history(self, history: History) {
  contents = tables.write_history(history)
  @fail_if_edited(:history)
  io.save(@layout.table(:history), contents)
}

pub fn Book.held_path(self) -> Path { @layout.table(:held) }

pub fn Book.read_held(edit self) -> Map<Id, Collection> {
  claim if succeeds {
    every id, collection in result { collection.id == id }
  }

  @as_read[:held] = fingerprint(@held_path())
  if io.exists(@held_path()) {
    in_book(@held_path()).read_collections(tables.read_held)
  } else {
    Map()
  }
}

pub fn Book.read_calendar(self, today: time.Date) -> Calendar {
  schemes = in_book(@layout.schemes()).read_table(tables.read_schemes)
  closed_path = @layout.closed()
  closed = if io.exists(closed_path) {
    in_book(closed_path).read_table(tables.read_closed)
  } else {
    []
  }

  Calendar.new(today, schemes, closed)
}

pub fn Book.find_missing(self, history: History) -> List<Missing> {
  runs.find_missing(@layout, history)
}

pub fn Book.latest_run(self) -> Path? { runs.latest(@layout) }

pub fn Book.save_run(self, history: History, held: [Collection], files: [BuiltFile]) {
  // A run is only committed once all of it has been written, and then synced.
  claim before io.sync_tree(_) {
    (any io.stage(_, contents, _, _) returned _ { contents == tables.write_history(history).bytes })
      and (any io.stage(_, contents, _, _) returned _ {
        contents == tables.write_collections(held).bytes
      })
      and every file in files { io.File.add(_, file.contents) returned _ }
  }

  claim before io.rename(_, _) { io.sync_tree returned _ }
  claim if succeeds { Book.finish_run returned _ }

  // The sync can be slow, so the look for edits comes after it.
  claim before io.rename(_, to) {
    to != @layout.committed().folder or after io.sync_tree returned _ {
      Book.fail_if_edited(_, :history) returned _ and Book.fail_if_edited(_, :held) returned _
    }
  }

  draft = @layout.draft()
  io.make_folders(draft.folder)
  io.stage(
    @layout.table(:history),
    tables.write_history(history),
    draft.table(:history),
    durable: false,
  )
  io.stage(@layout.table(:held), tables.write_collections(held), draft.table(:held), durable: false)
  for table in Table.all {
    io.create_new(draft.made_from(table), replacing: none).add(@fingerprint_as_read(table))
  }

  if not files.is_empty() { io.make_folders(draft.files()) }
  for file in files {
    // On a disk that ignores case, two creditors' files could have one name, and this then fails.
    io.create_new("{draft.files()}/{file.name}", replacing: none).add(file.contents)
  }

  io.sync_tree(draft.folder)
  {
    @fail_if_edited(:history)
    @fail_if_edited(:held)
  } catch failure {
    io.remove_tree(draft.folder)
    fail failure
  }

  io.rename(draft.folder, @layout.committed().folder)
  _ = @finish_run(was_stopped: false) catch failure {
    messages.warn_of_deletions()
    fail failure
  }
}

// Anything may have happened to runs/ since the run was committed. It may have been finished
// already, and then come back with a backup, or the operator may have copied its files.
fn Book.finish_stopped_run(self) {
  // The warning comes first, since this command may be stopped too.
  claim before Book.finish_run(_, _, _) { messages.warn_of_deletions called }

  copy_in_runs = @find_copy_of_committed()
  messages.warn_of_deletions()
  if @finish_run(was_stopped: true, copy_in_runs: copy_in_runs) is some(run) {
    messages.tell_of_added_run(run)
  } else if copy_in_runs is some(run) {
    messages.tell_of_existing_run(run)
  }
}

// Returns a folder of runs/ whose sent files are just the committed run's, under any names. Fails
// if a sent file in any other folder has one of their ids.
fn Book.find_copy_of_committed(self) -> Path? {
  if not io.exists(@layout.committed().files()) { return none }
  committed = runs.json_files(@layout.committed().files()).map(runs.read_sent_file)
  ids = Set.of(committed.flat_map(file => file.entries.map(entry => entry.id)))
  var found: Path? = none
  for (_, folder) in runs.numbered_folders(@layout) {
    paths = runs.json_files(folder)
    run = paths.map(runs.read_sent_file)
    (at, id) = audit.find_any_id(run, ids) else continue
    if not audit.are_same_files(run, committed) {
      fail AlreadyFiled { id, file: paths[at], committed: @layout.committed().folder }
    }

    found = folder
  }

  found
}

// This can be stopped anywhere and called again. The files come last, so that nobody can send one
// that the history doesn't have. Returns the folder that it added to runs/, if any.
fn Book.finish_run(self, was_stopped: Bool, copy_in_runs: Path? = none) -> Path? {
  // Each step is on the disk before the next one relies on it.
  claim before Book.place_table(_, _, _) {
    io.sync(@layout.folder) returned _ and not Book.place_files called
  }

  claim before io.remove_tree(_, _) { io.sync(@layout.runs()) returned _ }
  claim never uses io.rename except [Book.place_table, Book.place_files, Book.drop_files]

  // The command that committed the run may have been stopped before its sync.
  io.sync(@layout.folder)
  for table in Table.all { @place_table(table, was_stopped) }
  io.make_folders(@layout.runs())
  if copy_in_runs is some(folder) { @drop_files(folder) }
  run = @place_files()
  io.sync(@layout.runs())
  io.remove_tree(@layout.committed().folder)
  run
}

// The table is moved and not copied, so that it's never put in place again over a later edit.
fn Book.place_table(self, table: Table, was_stopped: Bool) {
  path = @layout.confined_table(table)
  replacement = @layout.committed().table(table)
  if not io.exists(replacement) { return }

  // A run that an earlier release committed has no fingerprints.
  made_from = @layout.committed().made_from(table)
  if io.exists(made_from) {
    // A power cut during the rename can leave the new table under both names. Otherwise they're
    // alike only if the operator has deleted from held.csv just what the run files.
    now = fingerprint(path)
    if now != io.read_text(made_from) and not (was_stopped and now == fingerprint(replacement)) {
      fail EditInTheWay { path, replacement }
    }
  }

  io.rename(replacement, path)
}

fn Book.place_files(self) -> Path? {
  // The files' folder is numbered one more than the highest in runs/.
  claim before io.rename(_, to) {
    last io.list_names(listed) returned names and listed == @layout.runs() and any number: Int {
      to == @layout.run(number) and number == (runs.highest_number(names) else 0) + 1
    }
  }

  // The folder is empty if the operator has moved its files by hand.
  files = @layout.committed().files()
  if not io.exists(files) or io.list_names(files).is_empty() { return none }
  run = runs.next(@layout)
  io.rename(files, run)
  run
}

// The files leave .committed/ in one step, since some of them would no longer match their copy.
fn Book.drop_files(self, copy_in_runs: Path) {
  // A copy that was made by hand may not be on the disk yet.
  claim before io.rename(_, _) {
    io.sync_tree(copy_in_runs) returned _ and io.sync(@layout.runs()) returned _
  }

  io.sync_tree(copy_in_runs)
  io.sync(@layout.runs())
  io.rename(@layout.committed().files(), @layout.draft().folder)
  io.remove_tree(@layout.draft().folder)
}
