// Finds the runs of printable characters in a file, 64 bytes at a time.
//
// Each block becomes two masks with a bit for each byte: one of the bytes that are narrow
// characters, and one of the bytes that are half of a wide character. In both, a run is just a row
// of set bits. That holds for wide text at either alignment, because two wide runs can't touch: if
// one began where another ended, they would be the same run.
import masks
import ./runs { Encoding, MinLength, Run, Width, is_printable }

const block_size = 64

// Pads the last block. It's neither printable nor zero, so it ends every run.
const padding: u8 = 0xff

// Follows one encoding's mask from block to block.
type Track {
  mask: u64 = 0,
  previous_mask: u64 = 0,
  block_start: Size = 0,
  // Where the row of set bits that reaches `block_start` began, or `block_start` if there's none.
  open_start: Size = 0,
}

// Moves on to the block that starts at `block_start`, which follows the current one.
inline fn Track.advance(edit self, block_start: Size, mask: u64) {
  if @mask != u64.max_value() { @open_start = block_start - (~@mask).leading_zeros() }
  @previous_mask = @mask
  @mask = mask
  @block_start = block_start
}

// Returns a mask whose bit k is the bit of the byte that's `distance` before byte k.
inline fn Track.behind(self, distance: Int) -> u64 {
  require 0 < distance < 64

  (@mask <<% distance) | (@previous_mask >> (64 - distance))
}

// Returns a mask of the bytes that come just after a run. Most runs in a binary are too short to
// report, so this leaves out most that have fewer than `chars` characters, with no branch.
inline fn Track.ends(self, width: Width, chars: Int) -> u64 {
  require 2 <= chars <= 4

  ~@mask & @behind(1) & @behind(2 * width) & @behind(min(3, chars) * width) & @behind(chars * width)
}

// Returns the run that ends just before this bit.
inline fn Track.run_before(self, bit: masks.Lane64, encoding: Encoding) -> Run {
  gaps = ~@mask & ((u64(1) << bit) - 1)
  start = if gaps == 0 { @open_start } else { @block_start + gaps.bit_width() }
  Run { start, end: @block_start + bit, encoding }
}

type Scanner {
  min_length: MinLength,
  narrow: Track = Track {},
  wide: Track = Track {},
  // 1 if the last block ended halfway through a wide character.
  wide_carry: u64 = 0,
}

// Adds the runs that end in the block at `start`. `window` is that block and the byte after it.
inline fn Scanner.scan_block(edit self, start: Size, window: [u8], edit found: List<Run>) {
  require window.size == block_size + 1

  printable = masks.bitmask_x64(k => is_printable(window[k]))
  wide_starts = printable & masks.bitmask_x64(k => window[k + 1] == 0)
  @narrow.advance(start, printable)
  @wide.advance(start, wide_starts | (wide_starts <<% 1) | @wide_carry)
  @wide_carry = wide_starts >> 63

  // A narrow run's last byte is printable and a wide run's is zero, so they never end together.
  chars = min(@min_length, 4)
  wide_ends = @wide.ends(2, chars)
  var ends = @narrow.ends(1, chars) | wide_ends
  while ends != 0 {
    bit = masks.first_set_bit(ends)
    is_wide = ((wide_ends >> bit) & 1) == 1
    run = if is_wide { @wide.run_before(bit, :wide) } else { @narrow.run_before(bit, :narrow) }
    if run.char_count() >= @min_length { found.push(run) }
    ends = masks.clear_first_set_bit(ends)
  }
}

// Returns every run that has at least `min_length` characters and can't be made longer, in the
// order of the file.
pub simd fn find_candidates(file: [u8], min_length: MinLength) -> List<Run> {
  tested claim every run in result { run.is_text_in(file) and run.char_count() >= min_length }

  var scanner = Scanner { min_length }, found = List<Run>(), at: Size = 0
  while at + block_size < file.size {
    scanner.scan_block(at, file[at..at + block_size + 1], edit found)
    at += block_size
  }

  // Up to a whole block is left, and a run that reaches its end is only seen in the one after it.
  var tail = [padding; 2 * block_size + 1]
  tail[..file.size - at].copy_from(file[at..])
  scanner.scan_block(at, tail[..block_size + 1], edit found)
  scanner.scan_block(at + block_size, tail[block_size..], edit found)
  found
}
