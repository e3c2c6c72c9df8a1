// Where everything is in a book, which is the folder that holds all that's kept between commands:
//
//     history.csv   every collection that went into a file, and what became of it
//     held.csv      the collections that wait for a pending first, or for a date that works
//     schemes.csv   with closed.csv, the bank's calendar, which is only ever read
//     runs/0001/    the files that one run built for the bank
//     .draft/       a run that's being written
//     .committed/   a run that has been written whole, and isn't all in place yet

// The tables that a run replaces, in the order that it does so.
internal table Table | file_name: Str {
  history            | "history.csv"
  held               | "held.csv"
}

internal data Layout { folder: Path }

// Use this path to read a table or to write its new contents.
internal fn Layout.table(self, table: Table) -> Path {
  match table {
    :history => "{@folder}/history.csv"
    :held => "{@folder}/held.csv"
  }
}

// Use this one to look for an edit or to put a run's table in place. It names the same file, but a
// name that comes from data follows no link out of the book, even to a file on the command line.
internal fn Layout.confined_table(self, table: Table) -> Path { "{@folder}/{table.file_name}" }

internal fn Layout.schemes(self) -> Path { "{@folder}/schemes.csv" }

internal fn Layout.closed(self) -> Path { "{@folder}/closed.csv" }

internal fn Layout.runs(self) -> Path { "{@folder}/runs" }

internal fn Layout.run(self, number: Int) -> Path { "{@runs()}/{number.zero_pad(4)}" }

internal fn Layout.draft(self) -> StagedRun { StagedRun { folder: "{@folder}/.draft" } }

internal fn Layout.committed(self) -> StagedRun { StagedRun { folder: "{@folder}/.committed" } }

// A run on its way into the book.
internal data StagedRun { folder: Path }

internal fn StagedRun.table(self, table: Table) -> Path { "{@folder}/{table.file_name}" }

// This file has the fingerprint of the table that the new one was made from, and may replace.
internal fn StagedRun.made_from(self, table: Table) -> Path {
  "{@folder}/{table.file_name}.replaces"
}

// This folder has the bank's files. It isn't there if the run has none.
internal fn StagedRun.files(self) -> Path { "{@folder}/files" }
