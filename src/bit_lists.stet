// Turns masks into lists of offsets.
import masks

// Offsets are written this many at a time, whether or not a mask has that many bits, since a branch
// for each bit would often be guessed wrong.
pub const step = 6

// Writes the offset of each set bit from `at` on, and returns where they end. It may overwrite
// `step` items after that.
pub inline fn add(mask: u64, block_start: Size, edit offsets: [Size], at: Size) -> Size {
  var left = mask, next = at
  loop {
    for edit offset in offsets[next..next + step] {
      offset = block_start + masks.first_set_bit(left)
      left = masks.clear_first_set_bit(left)
    }

    if left == 0 { return at + mask.count_ones() }
    next += step
  }
}

test "lists exactly the bits that are set" (mask: u64) {
  var offsets = [Size(0); 1 + 64 + step]
  end = add(mask, 100, edit offsets, 1)
  expect offsets[1..end]
    == List.filled_by(64, k => 100 + k).filter(k => ((mask >> (k - 100)) & 1) == 1)
}
