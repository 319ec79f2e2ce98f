// Turns masks into lists, with an item for each set bit.
part proofs/bit_lists

import masks

// Items are written this many at a time, whether or not a mask has that many bits, since a branch
// for each bit would often be guessed wrong.
pub const step = 6

// The position of a bit, or 64 for an item that's only written to fill a step.
pub type Position = Int where 0 <= it <= 64

// The positions of the bits that are set, lowest first.
pub spec fn positions(mask: u64) -> [Position] {
  decreases mask

  if mask == 0 { return [] }
  [masks.first_set_bit(mask)] + positions(masks.clear_first_set_bit(mask))
}

// Writes an item for each set bit from `at` on, and returns where they end. It may overwrite `step`
// items after that.
pub inline fn add<T: Plain>(
  mask: u64,
  edit items: [T],
  at: Size,
  item_for: fn(Position) -> T,
) -> Size {
  claim result == at + positions(mask).size and result <= items.size
  claim every i in 0..at { items[i] == (old items)[i] }
  claim every i in at..result { items[i] == item_for(positions(mask)[i - at]) }

  spec all = positions(mask)
  proof counts_positions(mask)
  var left = mask, next = at
  loop {
    invariant at <= next and positions(left) == all[min(next - at, all.size)..]
    invariant every i in at..min(next, at + all.size) {
      i < items.size and items[i] == item_for(all[i - at])
    }

    edit some_items = items[next..next + step]
    for k in 0..step {
      invariant positions(left) == all[min(next + k - at, all.size)..]
      invariant every j in 0..k {
        if next + j - at < all.size { some_items[j] == item_for(all[next + j - at]) }
      }

      some_items[k] = item_for(masks.first_set_bit(left))
      left = masks.clear_first_set_bit(left)
    }

    if left == 0 { return at + mask.count_ones() }
    next += step
  }
}

test "lists exactly the bits that are set" (mask: u64) {
  var offsets = [Size(0); 1 + 64 + step]
  end = add(mask, edit offsets, 1, bit => 100 + bit)
  expect offsets[1..end]
    == List.filled_by(64, k => 100 + k).filter(k => ((mask >> (k - 100)) & 1) == 1)
}
