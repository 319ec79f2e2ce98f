import file_details
import system { FakeDisk }
import tasks
import ./helpers { Piece, file_of }

// Saves a file, and opens it to be read in sections, however small it is.
pub fn on_disk(name: Path, bytes: [u8]) -> Input {
  io.save(name, bytes)
  in_sections(io.open(name))
}

fn all_sections(input: Input, size: SectionSize) -> List<(Size, List<u8>)> {
  var found = List<(Size, List<u8>)>(), buffer = List<u8>()
  for number in 0..input.section_count(size) {
    input.with_section(number, size, edit buffer, (offset, edit bytes) => {
      found.push((offset, copy bytes[..bytes.size - copy_step]))
    })
  }

  found
}

with Fs, Disk, FileInfo, FileControl = FakeDisk.new()

test "a file on disk has the sections that it would have in memory" (
  pieces: List<Piece>,
  long_size: u16,
  size: u8,
) {
  file = concat([file_of(pieces), "a".repeat(long_size % (4 * margin)), file_of(pieces)])
  expect all_sections(on_disk("app", file), 64 + Int(size))
    == all_sections(:loaded(file), 64 + Int(size))
}

test "a file that changes meanwhile is noticed, and can then be loaded" {
  var input = on_disk("app", "first message")
  input.check_unchanged()
  io.open_to_write("app").resize(5)
  expect all_sections(input, 4) fails io.Error { reason: :changed, .. }
  expect input.check_unchanged() fails io.Error { reason: :changed, .. }

  input.load()
  expect all_sections(input, 100) == [(0, copy "first".bytes)]
}

test "a rewrite is noticed though it keeps the size and puts the time back, as cp -p does" {
  io.save("app", List.filled(sections.usual_size + 1, u8(0)))
  input = open("app")
  modified = io.open("app").stat().modified
  _ = tasks.sleep(1s)
  input.check_unchanged()

  io.open_to_write("app").write_at(0, "other")
  file_details.set_times("app", modified, modified)
  expect input.check_unchanged() fails io.Error { reason: :changed, .. }
}
