// Divides a file into sections that can each be searched without the others.
//
// A section begins and ends at a *break*, which is a place that no run crosses. Each has the breaks
// in one stretch of `size` bytes, so it can be found without looking at the sections before it.
import masks
import ./runs { is_printable }

// A section of this size stays in a core's own cache from its scan to its ranking.
pub const usual_size = 512 * 1024

pub type SectionSize = Size where it > 0

// Says, of three bytes in a row, whether no run has both of the first two.
inline fn is_break(before: u8, byte: u8, after: u8) -> Bool {
  may_be_in_wide_run = (before == 0) & is_printable(byte) & (after == 0)
  not (is_printable(before) | may_be_in_wide_run)
}

// Returns the first break in `from..to`, or `to` if there's none. The first byte begins a section.
simd fn next_break(bytes: [u8], from: Size, to: Size) -> Size {
  if from == 0 { return 0 }

  // The last byte has none after it to show whether it's a wide character.
  end = min(to, bytes.size - 1)
  var at = from
  while at + 64 <= end {
    window = bytes[at - 1..at + 65]
    breaks = masks.bitmask_x64(k => is_break(window[k], window[k + 1], window[k + 2]))
    if breaks != 0 { return at + masks.first_set_bit(breaks) }
    at += 64
  }

  for i in at..end {
    if is_break(bytes[i - 1], bytes[i], bytes[i + 1]) { return i }
  }

  to
}

// Returns the start and the end of the section that begins in `from..from + size`. It's empty if
// that stretch is in the middle of a long string.
pub fn find(bytes: [u8], from: Size, size: SectionSize) -> (Size, Size) {
  to = min(from + size, bytes.size)
  start = next_break(bytes, from, to)
  (start, if start == to { to } else { next_break(bytes, to, bytes.size) })
}
