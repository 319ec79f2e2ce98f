// Turns masks into lists, with an item for each set bit.
import masks

// Items are written this many at a time, whether or not a mask has that many bits, since a branch
// for each bit would often be guessed wrong.
pub const step = 6

// The position of a bit, or 64 for an item that's only written to fill a step.
pub type Position = Int where 0 <= it <= 64

// Writes an item for each set bit from `at` on, and returns where they end. It may overwrite `step`
// items after that.
pub inline fn add<T: Plain>(
  mask: u64,
  edit items: [T],
  at: Size,
  item_for: fn(Position) -> T,
) -> Size {
  var left = mask, next = at
  loop {
    for edit item in items[next..next + step] {
      item = item_for(masks.first_set_bit(left))
      left = masks.clear_first_set_bit(left)
    }

    if left == 0 { return at + mask.count_ones() }
    next += step
  }
}

test "lists exactly the bits that are set" (mask: u64) {
  var offsets = [Size(0); 1 + 64 + step]
  end = add(mask, edit offsets, 1, bit => 100 + bit)
  expect offsets[1..end]
    == List.filled_by(64, k => 100 + k).filter(k => ((mask >> (k - 100)) & 1) == 1)
}
