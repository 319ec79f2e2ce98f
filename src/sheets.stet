// A sheet is many texts laid end to end, with a zero after each. Vectors can then work through all
// of them in one loop, though most have only a few characters.
import masks
import ./bit_lists
import ./spans { Span }

pub const block_size = 64

// There's a block of zeros before the first text, and at least one after the last. So a loop can
// read whole blocks, and look a few bytes to either side.
pub const margin = block_size

// How much room to add at a time.
const growth = 16 * 1024

// The texts are in `bytes[margin..end]`. Whatever comes after their margin is spare room.
pub type Sheet {
  pub readonly bytes: List<u8> = [],
  pub readonly end: Size = margin,
  pub readonly text_count: Size = 0,
}

pub fn Sheet.new() -> Sheet { Sheet {} }

// Replaces the texts with these.
pub simd fn Sheet.fill(edit self, source: [u8], strings: [Span]) {
  var at: Size = margin
  for span in strings {
    if at + span.size + 3 * margin > @bytes.size { @bytes.grow_to(at + span.size + growth, 0) }
    spans.copy_in_steps(source, span.start, span.size, edit @bytes, at)
    @bytes[at + span.size] = 0
    at += span.size + 1
  }

  @bytes.grow_to(at + 2 * margin, 0)
  @bytes[..margin].fill(0)
  @bytes[at..at + 2 * margin].fill(0)
  (@end, @text_count) = (at, strings.size)
}

// Divides the texts at each separator. Returns the offset of the zero before the first text, and
// then of the zero after each.
pub inline fn Sheet.split(edit self, is_separator: fn(u8) -> Bool) -> List<Size> {
  var ends: List<Size> = [margin - 1], count: Size = 1
  for start in margin..@end by block_size {
    edit block = @bytes[start..start + block_size]
    for k in 0..block_size {
      block[k] = if is_separator(block[k]) { 0 } else { block[k] }
    }

    zeros = masks.bitmask_x64(k => block[k] == 0) & ~lanes_from(@end - start)
    if count + block_size + bit_lists.step > ends.size { ends.grow_by(4 * block_size, 0) }
    count = bit_lists.add(zeros, edit ends, count, bit => start + bit)
  }

  ends.truncate(count)
  @text_count = count - 1
  ends
}

// A block, with the bytes on each side of it. Lane k of the block is at `reach + k`.
pub const reach = 8
pub const window_size = reach + block_size + reach

pub inline fn Sheet.window(self, block_start: Size) -> [u8] {
  require block_start >= margin

  @bytes[block_start - reach..][..window_size]
}

// Returns a mask of the lanes from `first` on.
inline fn lanes_from(first: Int) -> u64 {
  (u64.max_value() <<% first.clamp(0, block_size - 1)) * u64(first < block_size)
}

// Calls `visit` with the number of the text and the offset of each byte that `mark` sets a bit for
// when it's given a window. `visit` returns where to go on from.
pub inline fn Sheet.each_marked(self, mark: fn([u8]) -> u64, visit: fn(Size, Size) -> Size) {
  var texts_before: Size = 0, from: Size = 0
  for start in margin..@end by block_size {
    window = @window(start)
    ends = masks.bitmask_x64(k => window[reach + k] == 0)
    var marked = mark(window)
    if marked != 0 { marked &= lanes_from(from - start) }
    while marked != 0 {
      bit = masks.first_set_bit(marked)
      from = visit(texts_before + (ends & ~lanes_from(bit)).count_ones(), start + bit)
      marked = masks.clear_first_set_bit(marked) & lanes_from(from - start)
    }

    texts_before += ends.count_ones()
  }
}
