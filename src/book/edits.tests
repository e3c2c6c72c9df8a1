import system { FakeDisk }

with Fs, Disk, FileInfo, FileControl = FakeDisk.new()

// This is more than 50,000 rows, and a file of this size is read in many chunks.
const large_size = 3_000_000

type Offset = Int where 0 <= it < large_size

fn fingerprint_of(take contents: List<u8>) -> Text {
  Fs.files["table.csv"] = contents
  fingerprint("table.csv")
}

test "a change to any one byte of a large table changes its fingerprint" (at: Offset) {
  var contents = List.filled(large_size, u8('a'))
  before = fingerprint_of(contents)
  contents[at] = 'b'
  expect fingerprint_of(contents) != before
}

// So no byte is left out, and nor is their order. A committed run may also hold a fingerprint that
// an earlier release took.
test "a fingerprint is the hash of the whole file, however it's read in chunks" {
  size = each(0, 1, 4096, 65_535, 65_536, 65_537, 1 << 20, (1 << 20) + 1, large_size, 20_000_000)
  contents = List.filled_by(size, at => u8(at % 251))
  expect fingerprint_of(contents) == fnv.hash_64(contents).hex(16)
}
