// Finishes a stopped build, which is one that was killed or failed after its commit.
//
// It takes the steps of commit.stet, but anything may have happened since. Some of them may be
// done, the run may have been finished and then come back with a backup, or the operator may have
// edited a table or copied the files.
import io
import ../audit
import ../collection { Id }
import ../messages
import ./commit
import ./edits { fingerprint }
import ./layout { Layout, Table }
import ./runs

// A committed run can't be finished, since `file` has one of its ids and isn't in a copy of it.
pub data AlreadyFiled { id: Id, file: Path, committed: Path }

pub AlreadyFiled is Shown {
  fn text(self) -> Text {
    "a stopped build can't be finished, since its collection {@id} is already in {@file}. "
      + "If that file hasn't gone to the bank, move it out of the book. "
      + "If it has, move {@committed} out instead, delete that build's unsent "
      + "collections from history.csv, and list all of its collections again"
  }
}

// This can be stopped anywhere and called again.
internal fn finish_stopped_run(layout: Layout) {
  // The warning comes first, since this command may be stopped too.
  claim before put_rest_in_place(_, _) { messages.warn_of_deletions called }

  copy_in_runs = find_copy_in_runs(layout)
  messages.warn_of_deletions()
  if put_rest_in_place(layout, copy_in_runs) is some(run) {
    messages.tell_of_added_run(run)
  } else if copy_in_runs is some(run) {
    messages.tell_of_existing_run(run)
  }
}

// Returns the folder that it adds to runs/, if any.
fn put_rest_in_place(layout: Layout, copy_in_runs: Path?) -> Path? {
  // Each step is on the disk before the next one relies on it.
  claim before commit.place_table(_, _) {
    io.sync(layout.folder) returned _ and not commit.place_files called
  }

  claim before io.remove_tree(_, _) { io.sync(layout.runs()) returned _ }
  claim never uses io.rename except [commit.place_table, commit.place_files, drop_files]

  io.sync(layout.folder)  // The build may have been stopped before its own sync.
  for table in Table.all {
    if not io.exists(layout.committed().table(table)) { continue }  // It's in place already.
    if is_edited(layout, table) { fail commit.edit_in_the_way(layout, table) }
    commit.place_table(layout, table)
  }

  io.make_folders(layout.runs())
  if copy_in_runs is some(folder) { drop_files(layout, folder) }
  run: Path? = if has_files_left(layout) { commit.place_files(layout) } else { none }
  commit.remove_committed(layout)
  run
}

// Returns a folder of runs/ whose sent files are just the committed run's, under any names. Fails
// if a sent file in any other folder has one of their ids.
fn find_copy_in_runs(layout: Layout) -> Path? {
  if not io.exists(layout.committed().files()) { return none }
  committed = runs.json_files(layout.committed().files()).map(runs.read_sent_file)
  ids = Set.of(committed.flat_map(file => file.entries.map(entry => entry.id)))
  var found: Path? = none
  for (_, folder) in runs.numbered_folders(layout) {
    paths = runs.json_files(folder)
    run = paths.map(runs.read_sent_file)
    (at, id) = audit.find_any_id(run, ids) else continue
    if not audit.are_same_files(run, committed) {
      fail AlreadyFiled { id, file: paths[at], committed: layout.committed().folder }
    }

    found = folder
  }

  found
}

// Says whether the table differs from the one that the run was made from.
fn is_edited(layout: Layout, table: Table) -> Bool {
  // A run that an earlier release committed has no fingerprints, and so replaces any table.
  made_from = layout.committed().made_from(table)
  if not io.exists(made_from) { return false }

  // A power cut during the rename can leave the new table under both names, which is no edit.
  // They're also alike if the operator has deleted from held.csv just what the run files, and was
  // warned.
  now = fingerprint(layout.confined_table(table))
  now != io.read_text(made_from) and now != fingerprint(layout.committed().table(table))
}

// The files leave .committed/ in one step, since some of them would no longer match their copy.
fn drop_files(layout: Layout, copy_in_runs: Path) {
  // A copy that was made by hand may not be on the disk yet.
  claim before io.rename(_, _) {
    io.sync_tree(copy_in_runs) returned _ and io.sync(layout.runs()) returned _
  }

  io.sync_tree(copy_in_runs)
  io.sync(layout.runs())
  io.rename(layout.committed().files(), layout.draft().folder)
  io.remove_tree(layout.draft().folder)
}

// The folder is empty if the operator has moved its files by hand.
fn has_files_left(layout: Layout) -> Bool {
  files = layout.committed().files()
  io.exists(files) and not io.list_names(files).is_empty()
}
