// Saves a run, which has to change history.csv, held.csv and runs/ together or not at all.
//
// So it's written to .draft/, and committed by renaming that to .committed/. Only then are its
// parts put in place. An edit to a table before the commit calls the run off, but after that its
// files are bound to go out. If the build is stopped then, recovery.stet finishes it for the next
// command.
import io
import ../collection { Collection }
import ../history { History }
import ../messages
import ../tables
import ../workers { BuiltFile }
import ./edits { AsRead }
import ./layout { Layout, Table }
import ./runs

// A committed run can't be finished, since that would undo an edit to `path`.
pub data EditInTheWay { path: Path, replacement: Path }

pub EditInTheWay is Shown {
  fn text(self) -> Text {
    "{@path} was edited before a build could replace it. "
      + "Move {@replacement} over it, and make the edit again"
  }
}

internal fn edit_in_the_way(layout: Layout, table: Table) -> EditInTheWay {
  EditInTheWay { path: layout.confined_table(table), replacement: layout.committed().table(table) }
}

internal fn save_run(
  layout: Layout,
  as_read: AsRead,
  history: History,
  held: [Collection],
  files: [BuiltFile],
) {
  // A run is only committed once all of it has been written, and then synced.
  claim before io.sync_tree(_) {
    (any io.stage(_, contents, _, _) returned _ { contents == tables.write_history(history).bytes })
      and (any io.stage(_, contents, _, _) returned _ {
        contents == tables.write_collections(held).bytes
      })
      and every file in files { io.File.add(_, file.contents) returned _ }
  }

  claim before io.rename(_, _) { io.sync_tree returned _ }
  claim if succeeds { put_in_place returned _ }

  // The sync can be slow, so the look for edits comes after it.
  claim before io.rename(_, to) {
    to != layout.committed().folder or after io.sync_tree returned _ {
      AsRead.fail_if_edited(_, _, :history) returned _
        and AsRead.fail_if_edited(_, _, :held) returned _
    }
  }

  write_draft(layout, as_read, history, held, files)
  commit_draft(layout, as_read)
  put_in_place(layout, as_read, has_files: not files.is_empty()) catch failure {
    messages.warn_of_deletions()
    fail failure
  }
}

fn write_draft(
  layout: Layout,
  as_read: AsRead,
  history: History,
  held: [Collection],
  files: [BuiltFile],
) {
  draft = layout.draft()
  io.make_folders(draft.folder)
  write_table(layout, :history, tables.write_history(history))
  write_table(layout, :held, tables.write_collections(held))
  for table in Table.all {
    io.create_new(draft.made_from(table), replacing: none).add(as_read.get(table))
  }

  if not files.is_empty() { io.make_folders(draft.files()) }
  for file in files {
    // On a disk that ignores case, two creditors' files could have one name, and this then fails.
    io.create_new("{draft.files()}/{file.name}", replacing: none).add(file.contents)
  }
}

// The draft gets the permissions of the table that it will replace.
fn write_table(layout: Layout, table: Table, contents: Str) {
  io.stage(layout.table(table), contents, layout.draft().table(table), durable: false)
}

fn commit_draft(layout: Layout, as_read: AsRead) {
  draft = layout.draft().folder
  io.sync_tree(draft)
  {
    as_read.fail_if_edited(layout, :history)
    as_read.fail_if_edited(layout, :held)
  } catch failure {
    io.remove_tree(draft)
    fail failure
  }

  io.rename(draft, layout.committed().folder)
}

// The files come last, so that nobody can send one that the history doesn't have.
fn put_in_place(layout: Layout, as_read: AsRead, has_files: Bool) {
  // Each step is on the disk before the next one relies on it.
  claim before place_table(_, _) { io.sync(layout.folder) returned _ and not place_files called }
  claim before io.remove_tree(_, _) { io.sync(layout.runs()) returned _ }
  claim never uses io.rename except [place_table, place_files]

  io.sync(layout.folder)
  for table in Table.all {
    if as_read.is_edited(layout, table) { fail edit_in_the_way(layout, table) }
    place_table(layout, table)
  }

  io.make_folders(layout.runs())
  if has_files { _ = place_files(layout) }
  remove_committed(layout)
}

// The table is moved and not copied, so that it's never put in place again over a later edit.
internal fn place_table(layout: Layout, table: Table) {
  io.rename(layout.committed().table(table), layout.confined_table(table))
}

// Returns the folder that it adds to runs/.
internal fn place_files(layout: Layout) -> Path {
  // The files' folder is numbered one more than the highest in runs/.
  claim before io.rename(_, to) {
    last io.list_names(listed) returned names and listed == layout.runs() and any number: Int {
      to == layout.run(number) and number == (runs.highest_number(names) else 0) + 1
    }
  }

  run = runs.next(layout)
  io.rename(layout.committed().files(), run)
  run
}

internal fn remove_committed(layout: Layout) {
  io.sync(layout.runs())
  io.remove_tree(layout.committed().folder)
}
