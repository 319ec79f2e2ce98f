// Reads a whole file that may be changing, and gives one version of it, never a mix of two.
import io
import random
import ./versions

const piece_size = 64 * 1024

// Compares the pieces in a random order, so that it can't keep in step with a writer's loop.
fn begins_with(file: io.File, bytes: [u8]) -> Bool {
  var starts = List.filled_by(bytes.size.ceil_div(piece_size), number => number * piece_size)
  var rng = random.new(Random.bytes(8).load_le64(0)), buffer = List.filled(piece_size, u8(0))
  rng.shuffle(edit starts)
  for start in starts {
    piece = bytes[start..].first_items(piece_size)
    count = file.read_at(start, edit buffer[..piece.size])
    if buffer[..count] != piece { return false }
  }

  true
}

// A log may never hold still, and its size and times can't show that it was only added to. Nor can
// a second read, since two may agree on a mix if some bytes go back and forth. So it takes this
// many.
const comparisons_of_log = 16

// Adds what the file has gained to `bytes`, and returns whether they're then a version of it.
fn catch_up(file: io.File, edit bytes: List<u8>) -> Bool {
  first_size = bytes.size
  for _ in 0..comparisons_of_log {
    before = versions.of(file)

    // Following a very fast log any further would make each comparison longer than the last.
    if bytes.size <= 2 * first_size {
      while file.read_more(bytes.size, edit bytes) {}
    }

    if not begins_with(file, bytes) { return false }
    if versions.of(file) == before { return true }
  }

  // It never held still, but it began with these bytes every time. If it has grown too, it's taken
  // for a log, which would otherwise never be searched. If it hasn't, it's being written over.
  bytes.size > first_size
}

// A file that changes during this many reads in a row is one that keeps changing.
const max_reads = 8

// `read_all` alone starts again if a file's size or stated time changes, but misses a writer who
// puts that time back. `io.read` takes it on trust that a file which has grown was only added to.
pub fn read(file: io.File) -> List<u8> {
  if file.stat().kind is not :file { return file.read_all() }
  for _ in 0..max_reads {
    before = versions.of(file)
    var bytes = file.read_all()
    if versions.of(file) == before or catch_up(file, edit bytes) { return bytes }
  }

  fail file.error(:changed)
}
