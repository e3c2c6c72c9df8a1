// A book is the folder that holds all that's kept between commands:
//
//     history.csv   every collection that went into a file, and what became of it
//     held.csv      the collections that wait for a pending first
//     runs/0001/    the files that one run built for the bank
import io
import ./history { History }
import ./tables { BadTable }

// No other command can use the book while this value lives.
pub unique type Book { folder: Path, lock: io.Lock }

// A file that could be read, but whose contents can't be accepted.
pub data BadFile { path: Path, message: Text }

// Fails if the folder has a history already.
pub fn create(folder: Path) {
  io.make_folders(folder)
  io.save_new("{folder}/history.csv", tables.write_history(History.new()))
}

// Waits for any other command that has the book open.
pub fn open(folder: Path) -> Book { Book { folder, lock: io.lock("{folder}/") } }

// A missing history is an error and not an empty one, which would make every mandate first again.
pub fn Book.read_history(self) -> History {
  read_table("{@folder}/history.csv", tables.read_history)
}

pub fn Book.save_history(self, history: History) {
  io.save("{@folder}/history.csv", tables.write_history(history))
}

pub fn read_table<T: Owned>(path: Path, parse: fn(Str) -> T fails BadTable) -> T {
  text = io.read_text(path)
  parse(text) catch bad { fail BadFile { path, message: bad.message } }
}
