// Divides a file into sections that can each be searched without the others.
//
// A section begins and ends at a *break*, which is a place that no run crosses. Each has the breaks
// in one stretch of `size` bytes, so it can be found without looking at the sections before it.
import ./runs { is_printable }

// A section of this size stays in a core's own cache from its scan to its ranking.
pub const usual_size = 512 * 1024

pub type SectionSize = Size where it > 0

// Says whether no run has both the byte before `at` and the byte at `at`.
fn is_break(bytes: [u8], at: Int) -> Bool {
  require 1 <= at < bytes.size - 1

  may_be_in_wide_run = bytes[at - 1] == 0 and is_printable(bytes[at]) and bytes[at + 1] == 0
  not is_printable(bytes[at - 1]) and not may_be_in_wide_run
}

// Returns the first break in `from..to`, or `to` if there's none. The first byte begins a section.
fn next_break(bytes: [u8], from: Size, to: Size) -> Size {
  if from == 0 { return 0 }
  for at in from..min(to, bytes.size - 1) {
    if is_break(bytes, at) { return at }
  }

  to
}

// Returns the start and the end of the section that begins in `from..from + size`. It's empty if
// that stretch is in the middle of a long string.
pub fn find(bytes: [u8], from: Size, size: SectionSize) -> (Size, Size) {
  to = min(from + size, bytes.size)
  start = next_break(bytes, from, to)
  (start, if start == to { to } else { next_break(bytes, to, bytes.size) })
}
