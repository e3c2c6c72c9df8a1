// Reads the tables that a command is given, and the book's own.
//
// A pipe may be fed by another command that needs the book, so it's read before the book is locked.
// A plain file is read afterwards, since it may be the book's held.csv, which a build can replace.
import io
import ./tables { BadTable }

pub type Input { pub readonly path: Path, contents: Contents }

type Contents = on_disk | buffered(List<u8>) | failed(io.Error)

// A file that could be read, but whose contents can't be accepted.
pub data BadFile { path: Path, message: Text }

pub BadFile is Shown {
  fn text(self) -> Text { "{@path}: {@message}" }
}

// Reads nothing yet. The file is read from the disk when its table is asked for.
pub fn on_disk(path: Path) -> Input { Input { path, contents: :on_disk } }

// Reads a pipe or a terminal to its end now, and leaves a plain file on the disk. A failure is kept
// until the table is read, so that it's reported at the same point as a plain file's.
pub fn buffer_if_stream(path: Path) -> Input {
  claim before io.read(_, _) { last is_stream(path) returned true }

  if not is_stream(path) { return on_disk(path) }
  Input { path, contents: Contents.buffered(io.read(path)) catch error { :failed(error) } }
}

// A path that can't be looked up fails again when it's read.
fn is_stream(path: Path) -> Bool {
  stat = io.stat(path) catch _ { none }
  stat is some(found) and found.kind is :pipe | :socket | :char_device
}

pub fn Input.read_table<T: Owned>(self, parse: fn(Str) -> T fails BadTable) -> T {
  @parse_table(@read(), parse)
}

// Like `read_table`, but refuses a file that may be cut short. That's for a due file or held.csv,
// where an amount or an id that has lost its end would still be valid.
pub fn Input.read_uncut_table<T: Owned>(self, parse: fn(Str) -> T fails BadTable) -> T {
  contents = @read()
  if tables.may_be_cut_short(contents) {
    fail BadFile {
      path: @path,
      message: "its last row has no line break after it, so the file may be cut short, "
        + "or may just need a line break",
    }
  }

  @parse_table(contents, parse)
}

fn Input.read(self) -> List<u8> {
  match @contents {
    :on_disk => io.read(@path)
    :buffered(contents) => contents
    :failed(error) => fail error
  }
}

fn Input.parse_table<T: Owned>(self, contents: [u8], parse: fn(Str) -> T fails BadTable) -> T {
  text = contents.utf8() else fail io.error(@path, :not_utf8)
  parse(text) catch bad { fail BadFile { path: @path, message: bad.message } }
}
