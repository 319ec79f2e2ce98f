// A file to search, which is read a section at a time if it's large and has offsets to read at.
import io
import random
import ./sections { SectionSize }
import ./spans { copy_step }
import ./versions { Version }

// The version from before the first read shows whether the file has changed since.
pub type Input = loaded(List<u8>) | on_disk(io.File, Version)

// A file that changes during this many reads in a row is one that keeps changing.
const max_reads = 8

const piece_size = 64 * 1024

// Compares the pieces in a random order, so that it can't keep in step with a writer's loop.
fn begins_with(file: io.File, bytes: [u8]) -> Bool {
  var starts = List.filled_by(bytes.size.ceil_div(piece_size), number => number * piece_size)
  var rng = random.new(Random.bytes(8).load_le64(0)), buffer = List.filled(piece_size, u8(0))
  rng.shuffle(edit starts)
  for start in starts {
    piece = bytes[start..].first_items(piece_size)
    count = file.read_at(start, edit buffer[..piece.size])
    if buffer[..count] != piece { return false }
  }

  true
}

// A log may never hold still, and its size and times can't show that it was only added to. Nor can
// a second read, since two may agree on a mix if some bytes go back and forth. So it takes this
// many.
const comparisons_of_log = 16

// Adds what the file has gained to `bytes`, and returns whether they're then a version of it.
fn catch_up(file: io.File, edit bytes: List<u8>) -> Bool {
  first_size = bytes.size
  for _ in 0..comparisons_of_log {
    before = versions.of(file)

    // Following a very fast log any further would make each comparison longer than the last.
    if bytes.size <= 2 * first_size {
      while file.read_more(bytes.size, edit bytes) {}
    }

    if not begins_with(file, bytes) { return false }
    if versions.of(file) == before { return true }
  }

  bytes.size > first_size
}

// `read_all` starts again if a file's size or stated time changes, but misses a writer who puts
// that time back.
fn read_one_version(file: io.File) -> List<u8> {
  if file.stat().kind is not :file { return file.read_all() }
  for _ in 0..max_reads {
    before = versions.of(file)
    var bytes = file.read_all()
    if versions.of(file) == before or catch_up(file, edit bytes) { return bytes }
  }

  fail file.error(:changed)
}

// Unlike `io.read`, this never takes it on trust that a file which has grown was only added to.
pub fn read_whole(path: Path) -> List<u8> { read_one_version(io.open(path)) }

// How much to read on each side of a section's stretch. Its last break is nearly always that close.
const margin = 1024

// The files in /proc and /sys don't have the sizes that they state, but those are small.
fn is_read_in_sections(stat: io.Stat) -> Bool {
  stat.kind is :file and stat.size > sections.usual_size
}

pub fn in_sections(take file: io.File) -> Input {
  version = versions.of(file)
  :on_disk(file, version)
}

pub fn of_file(take file: io.File) -> Input {
  if is_read_in_sections(file.stat()) { in_sections(file) } else { :loaded(read_one_version(file)) }
}

pub fn open(path: Path) -> Input { of_file(io.open(path)) }

// Returns none if standard input isn't a regular file, or if the system doesn't say what it is.
fn stdin_version() -> Version? {
  version = try (versions.at("/dev/stdin") catch io.Error { reason: :denied, .. } { none })
  if version.stat.kind is :file { version } else { none }
}

// Returns where standard input stands in its file, or none if the system doesn't say.
fn stdin_position() -> Size? {
  details = io.open("/proc/self/fdinfo/0") catch io.Error { reason: :missing | :denied, .. } {
    return none
  }

  line = try details.read_all().split('\n').first_where(line => line.starts_with("pos:"))
  Size.of(try line["pos:".size..].trim().to_int())
}

// Standard input only comes in order if it's open for writing too or has been partly read. It may
// still be a file that changes, and then that's opened anew, to read it again.
fn read_rest_of_stdin() -> List<u8> {
  before = stdin_version() else return io.read_stdin()
  position = stdin_position()
  var bytes = io.read_stdin()
  if stdin_version() == before { return bytes }

  name = "standard input"
  start = position else fail io.Error { path: name, reason: :changed }
  bytes = []  // So that two copies aren't held at once.
  bytes = read_one_version(io.File.of(io.open("/dev/stdin").into_handle(), name))
  bytes.remove_range(0, min(start, bytes.size))
  bytes
}

pub fn open_stdin() -> Input {
  match take io.open_stdin() {
    some(file) => of_file(file)
    none => :loaded(read_rest_of_stdin())
  }
}

// Reads all of the file into memory, where it can't change.
pub fn Input.load(edit self) {
  if self is :on_disk(file, _) { self = :loaded(read_one_version(file)) }
}

// Fails with `changed` if the sections that were read may be from different versions of the file.
pub fn Input.check_unchanged(self) {
  if self is :on_disk(file, version) and versions.of(file) != version { fail file.error(:changed) }
}

pub fn Input.section_count(self, size: SectionSize) -> Size {
  match self {
    :loaded(bytes) => bytes.size.ceil_div(size)
    :on_disk(_, version) => version.stat.size.ceil_div(size)
  }
}

// The buffer starts at `base` in the file, and `start..end` in it is a copy of the section that
// begins in `from..from + size`, with spare bytes after it.
spec fn has_section(
  buffer: [u8],
  place: (Size, Size, Size),
  file: [u8],
  from: Int,
  size: Int,
) -> Bool {
  (base, start, end) = place
  start <= end
    and end + copy_step <= buffer.size
    and base + end <= file.size
    and sections.is_section(base + start, base + end, file, from, size)
    and buffer[start..end] == file[base + start..base + end]
}

// Reads the section that begins in `from..from + size`. Returns where the buffer starts in the
// file, and where the section starts and ends in the buffer.
fn read_section(
  file: io.File,
  file_size: Size,
  from: Size,
  size: SectionSize,
  edit buffer: List<u8>,
) -> (Size, Size, Size) {
  require from <= file_size
  claim never uses files except [files.read]

  // This holds if nothing changes the file meanwhile.
  claim every contents: List<u8> {
    if succeeds and io.holds(file.name, contents) and contents.size == file_size {
      has_section(buffer, result, contents, from, size)
    }
  }

  base = max(from - margin, 0)
  var filled: Size = 0, wanted = from - base + size + margin
  loop {
    invariant filled <= wanted and filled <= buffer.size and wanted > from - base
    invariant every contents: List<u8> {
      if io.holds(file.name, contents) and contents.size == file_size {
        base + filled <= file_size and buffer[..filled] == contents[base..base + filled]
      }
    }

    wanted = min(wanted, file_size - base)
    buffer.grow_to(wanted + copy_step, 0)
    if file.read_at(base + filled, edit buffer[filled..wanted]) < wanted - filled {
      fail file.error(:changed)
    }

    (start, end) = sections.find(buffer[..wanted], from - base, size)
    prove every contents: List<u8> {
      if io.holds(file.name, contents) and contents.size == file_size {
        buffer[..wanted] == contents[base..base + wanted]
      }
    }

    prove every contents: List<u8> {
      if io.holds(file.name, contents)
          and contents.size == file_size
          and (end < wanted or base + wanted == file_size) {
        sections.is_section(base + start, base + end, contents, from, size)
      }
    } by {
      sections.window_has_section(contents, base, buffer[..wanted], from, size, start, end)
    }

    if end < wanted or base + wanted == file_size { return (base, start, end) }

    // The last string goes on past what has been read.
    (filled, wanted) = (wanted, wanted + wanted / 2)
  }
}

// Does the same for a file that's in memory.
fn copy_section(
  bytes: [u8],
  from: Size,
  size: SectionSize,
  edit buffer: List<u8>,
) -> (Size, Size, Size) {
  claim has_section(buffer, result, bytes, from, size)

  (start, end) = sections.find(bytes, from, size)
  buffer.grow_to(end - start + copy_step, 0)
  buffer[..end - start].copy_from(bytes[start..end])
  (start, 0, end - start)
}

// Passes `visit` a section's offset, and a copy of its bytes with `copy_step` spare ones after
// them. `buffer` is only scratch space.
pub inline fn Input.with_section(
  self,
  number: Size,
  size: SectionSize,
  edit buffer: List<u8>,
  visit: fn(Size, edit [u8]),
) {
  (base, start, end) = match self {
    :loaded(bytes) => copy_section(bytes, number * size, size, edit buffer)
    :on_disk(file, version) =>
      read_section(file, version.stat.size, number * size, size, edit buffer)
  }

  visit(base + start, edit buffer[start..end + copy_step])
}
