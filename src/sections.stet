// Divides a file into sections that can each be searched without the others.
//
// A section begins and ends at a *break*, which is a place that no run crosses. Each has the breaks
// in one stretch of `size` bytes, so it can be found without looking at the sections before it.
part proofs/sections

import masks
import ./findings { is_string }
import ./runs { Run, is_printable }

// A section of this size stays in a core's own cache from its scan to its ranking.
pub const usual_size = 512 * 1024

pub type SectionSize = Size where it > 0

// Says, of three bytes in a row, whether no run has both of the first two.
inline fn is_break(before: u8, byte: u8, after: u8) -> Bool {
  may_be_in_wide_run = (before == 0) & is_printable(byte) & (after == 0)
  not (is_printable(before) | may_be_in_wide_run)
}

spec fn is_break_at(file: [u8], at: Int) -> Bool {
  at <= 0
    or at >= file.size
    or (at + 1 < file.size and is_break(file[at - 1], file[at], file[at + 1]))
}

// The first break from `at` on. The two ends of the file count as breaks.
pub spec fn break_from(file: [u8], at: Int) -> Int {
  opaque

  decreases file.size - at
  claim min(at, file.size) <= result <= file.size and result >= 0 and is_break_at(file, result)
  claim every before in at..result { before < 0 or not is_break_at(file, before) }

  if is_break_at(file, at) { min(max(at, 0), file.size) } else { break_from(file, at + 1) }
}

// `start..end` is the section that begins in `from..from + size`. An empty one may be anywhere.
pub spec fn is_section(start: Int, end: Int, file: [u8], from: Int, size: Int) -> Bool {
  (first, last) = (break_from(file, from), break_from(file, from + size))
  if first < last { start == first and end == last } else { start == end }
}

// Returns the first break in `from..to`, or `to` if there's none. The first byte begins a section.
simd fn next_break(bytes: [u8], from: Size, to: Size) -> Size {
  proved require from <= to <= bytes.size
  claim result == min(break_from(bytes, from), to)

  if from == 0 { return 0 }

  // The last byte has none after it to show whether it's a wide character.
  end = min(to, bytes.size - 1)
  var at = from
  while at + 64 <= end {
    invariant from <= at <= break_from(bytes, from)

    window = bytes[at - 1..at + 65]
    breaks = masks.bitmask_x64(k => is_break(window[k], window[k + 1], window[k + 2]))
    if breaks != 0 { return at + masks.first_set_bit(breaks) }
    at += 64
  }

  for i in at..end {
    if is_break(bytes[i - 1], bytes[i], bytes[i + 1]) { return i }
  }

  to
}

// Returns the start and the end of the section that begins in `from..from + size`. It's empty if
// that stretch is in the middle of a long string.
pub fn find(bytes: [u8], from: Size, size: SectionSize) -> (Size, Size) {
  require from <= bytes.size
  claim is_section(result.0, result.1, bytes, from, size) and result.0 <= result.1 <= bytes.size
  claim result.0 < result.1 or result.1 == min(from + size, bytes.size)

  to = min(from + size, bytes.size)
  start = next_break(bytes, from, to)
  (start, if start == to { to } else { next_break(bytes, to, bytes.size) })
}

// Each byte is in exactly one section.
pub proof fn sections_hold_each_byte_once(file: [u8], size: SectionSize, at: Size) {
  require at < file.size
  claim any number in 0..file.size.ceil_div(size) {
    is_in_section(at, file, number * size, size) and every other in 0..file.size.ceil_div(size) {
      other == number or not is_in_section(at, file, other * size, size)
    }
  }

  number = section_of(file, size, at, file.size.ceil_div(size))
  prove every other in 0..file.size.ceil_div(size) {
    other == number or not is_in_section(at, file, other * size, size)
  } by {
    sections_are_in_order(file, size, min(other, number), max(other, number))
  }
}

spec fn is_in_section(at: Int, file: [u8], from: Int, size: Int) -> Bool {
  break_from(file, from) <= at < break_from(file, from + size)
}

// No run of text has bytes on both sides of a section's start or end.
pub proof fn sections_cut_no_run(run: Run, file: [u8], from: Size) {
  require run.is_text_in(file)
  claim not run.start < break_from(file, from) < run.end
}

// Searching a section alone finds just the strings of the whole file that start in it. `run` is a
// place in the section, and `in_file` is the same place in the file.
pub proof fn sections_change_no_string(
  file: [u8],
  from: Size,
  size: SectionSize,
  min_length: Int,
  run: Run,
  in_file: Run,
) {
  spec start = break_from(file, from)
  spec end = break_from(file, from + size)

  require file.size <= Size.max_items(),
    min_length >= 2,
    start <= end,
    is_moved(run, start, in_file)

  claim is_string(run, file[start..end], min_length)
    == (in_file.start < end and is_string(in_file, file, min_length))

  if is_string(run, file[start..end], min_length) {
    string_is_the_files(file, start, end, min_length, run, in_file)
  }

  if in_file.start < end and is_string(in_file, file, min_length) {
    string_is_the_sections(file, start, end, min_length, run, in_file)
  }
}

spec fn is_moved(run: Run, distance: Int, moved: Run) -> Bool {
  moved.start == run.start + distance
    and moved.end == run.end + distance
    and moved.encoding == run.encoding
}
