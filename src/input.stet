// A file to search, which is read a section at a time if it's large and has offsets to read at.
import io
import ./sections { SectionSize }
import ./snapshots
import ./spans { copy_step }
import ./standard_input
import ./versions { Version }

// The version from before the first read shows whether the file has changed since.
pub type Input = loaded(List<u8>) | on_disk(io.File, Version)

// The files in /proc and /sys don't have the sizes that they state, but those are small.
fn is_read_in_sections(stat: io.Stat) -> Bool {
  stat.kind is :file and stat.size > sections.usual_size
}

pub fn in_sections(take file: io.File) -> Input {
  version = versions.of(file)
  :on_disk(file, version)
}

pub fn of_file(take file: io.File) -> Input {
  if is_read_in_sections(file.stat()) { in_sections(file) } else { :loaded(snapshots.read(file)) }
}

pub fn open(path: Path) -> Input { of_file(io.open(path)) }

pub fn open_stdin() -> Input {
  match take io.open_stdin() {
    some(file) => of_file(file)
    none => :loaded(standard_input.read_rest())
  }
}

// Reads all of the file into memory, where it can't change.
pub fn Input.load(edit self) {
  if self is :on_disk(file, _) { self = :loaded(snapshots.read(file)) }
}

// Fails with `changed` if the sections that were read may be from different versions of the file.
pub fn Input.check_unchanged(self) {
  if self is :on_disk(file, version) and versions.of(file) != version { fail file.error(:changed) }
}

pub fn Input.section_count(self, size: SectionSize) -> Size {
  match self {
    :loaded(bytes) => bytes.size.ceil_div(size)
    :on_disk(_, version) => version.stat.size.ceil_div(size)
  }
}

// The buffer starts at `base` in the file, and `start..end` in it is a copy of the section that
// begins in `from..from + size`, with spare bytes after it.
spec fn has_section(
  buffer: [u8],
  place: (Size, Size, Size),
  file: [u8],
  from: Int,
  size: Int,
) -> Bool {
  (base, start, end) = place
  start <= end
    and end + copy_step <= buffer.size
    and base + end <= file.size
    and sections.is_section(base + start, base + end, file, from, size)
    and buffer[start..end] == file[base + start..base + end]
}

// How much to read on each side of a section's stretch. Its last break is nearly always that close.
const margin = 1024

// Reads the section that begins in `from..from + size`. Returns where the buffer starts in the
// file, and where the section starts and ends in the buffer.
fn read_section(
  file: io.File,
  file_size: Size,
  from: Size,
  size: SectionSize,
  edit buffer: List<u8>,
) -> (Size, Size, Size) {
  require from <= file_size
  claim never uses files except [files.read]

  // This holds if nothing changes the file meanwhile.
  claim every contents: List<u8> {
    if succeeds and io.holds(file.name, contents) and contents.size == file_size {
      has_section(buffer, result, contents, from, size)
    }
  }

  base = max(from - margin, 0)
  var filled: Size = 0, wanted = from - base + size + margin
  loop {
    invariant filled <= wanted and filled <= buffer.size and wanted > from - base
    invariant every contents: List<u8> {
      if io.holds(file.name, contents) and contents.size == file_size {
        base + filled <= file_size and buffer[..filled] == contents[base..base + filled]
      }
    }

    wanted = min(wanted, file_size - base)
    buffer.grow_to(wanted + copy_step, 0)
    if file.read_at(base + filled, edit buffer[filled..wanted]) < wanted - filled {
      fail file.error(:changed)
    }

    (start, end) = sections.find(buffer[..wanted], from - base, size)
    prove every contents: List<u8> {
      if io.holds(file.name, contents) and contents.size == file_size {
        buffer[..wanted] == contents[base..base + wanted]
      }
    }

    prove every contents: List<u8> {
      if io.holds(file.name, contents)
          and contents.size == file_size
          and (end < wanted or base + wanted == file_size) {
        sections.is_section(base + start, base + end, contents, from, size)
      }
    } by {
      sections.window_has_section(contents, base, buffer[..wanted], from, size, start, end)
    }

    if end < wanted or base + wanted == file_size { return (base, start, end) }

    // The last string goes on past what has been read.
    (filled, wanted) = (wanted, wanted + wanted / 2)
  }
}

// Does the same for a file that's in memory.
fn copy_section(
  bytes: [u8],
  from: Size,
  size: SectionSize,
  edit buffer: List<u8>,
) -> (Size, Size, Size) {
  claim has_section(buffer, result, bytes, from, size)

  (start, end) = sections.find(bytes, from, size)
  buffer.grow_to(end - start + copy_step, 0)
  buffer[..end - start].copy_from(bytes[start..end])
  (start, 0, end - start)
}

// Passes `visit` a section's offset, and a copy of its bytes with `copy_step` spare ones after
// them. `buffer` is only scratch space.
pub inline fn Input.with_section(
  self,
  number: Size,
  size: SectionSize,
  edit buffer: List<u8>,
  visit: fn(Size, edit [u8]),
) {
  (base, start, end) = match self {
    :loaded(bytes) => copy_section(bytes, number * size, size, edit buffer)
    :on_disk(file, version) =>
      read_section(file, version.stat.size, number * size, size, edit buffer)
  }

  visit(base + start, edit buffer[start..end + copy_step])
}
