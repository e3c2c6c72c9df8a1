// Notices an edit by hand. The operator may make one at any time, since editors take no lock.
import fnv
import io
import ./layout { Layout, Table }

// A stopped build leaves these in .committed/, so a later release has to work them out the same
// way.
internal fn fingerprint(path: Path) -> Text {
  if not io.exists(path) { return "missing" }
  var hash = fnv.hash_64("")
  io.open(path).read_with(chunk => hash = fnv.hash_64(chunk, hash))
  hash.hex(16)
}

// The fingerprint of each table that a command has read.
internal data AsRead { by_table: Map<Table, Text> = Map() }

// Call this before the table is read, so that an edit between the two is noticed.
internal fn AsRead.remember(edit self, layout: Layout, table: Table) {
  @by_table[table] = fingerprint(layout.table(table))
}

internal fn AsRead.get(self, table: Table) -> Text {
  @by_table.get(table) else panic("a table is read before it's replaced")
}

internal fn AsRead.is_edited(self, layout: Layout, table: Table) -> Bool {
  fingerprint(layout.confined_table(table)) != @get(table)
}

internal fn AsRead.fail_if_edited(self, layout: Layout, table: Table) {
  if @is_edited(layout, table) { fail io.error(layout.confined_table(table), :changed) }
}
