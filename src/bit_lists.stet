// Turns masks into lists, with an item for each set bit.
part proofs/bit_lists

import masks

// Items are written this many at a time, whether or not a mask has that many bits, since a branch
// for each bit would often be guessed wrong.
pub const step = 6

// The position of a bit, or 64 for an item that's only written to fill a step.
pub type Position = Int where 0 <= it <= 64

// The positions of the bits that are set, lowest first.
pub spec fn positions(mask: u64) -> [Position] {
  decreases mask

  if mask == 0 { return [] }
  [masks.first_set_bit(mask)] + positions(masks.clear_first_set_bit(mask))
}

// Goes through the positions of a mask's set bits. Those below `from` are done.
pub type SetBits { left: u64, pub readonly mask: ProofOnly<u64>, pub readonly from: ProofOnly<Int> }
  claim 0 <= @from <= 64
    and every k in 0..64 { has_bit(@left, k) == (has_bit(@mask, k) and k >= @from) }

pub inline fn set_bits(mask: u64) -> SetBits {
  claim result.mask == mask and result.from == 0

  SetBits { left: mask, mask: proof_only(mask), from: proof_only(0) }
}

pub SetBits is Iterator {
  inline fn next(edit self) -> masks.Lane64? {
    claim @mask == old @mask and every k in old @from..(result else 64) { not has_bit(@mask, k) }
    claim if result is some(bit) {
      bit >= old @from and has_bit(@mask, bit) and @from == bit + 1
    } else {
      @from == 64
    }

    if @left == 0 {
      @from = proof_only(64)
      return none
    }

    bit = masks.first_set_bit(@left)
    (@left, @from) = (masks.clear_first_set_bit(@left), proof_only(bit + 1))
    bit
  }
}

// Writes an item for each set bit from `at` on, and returns where they end. It may overwrite `step`
// items after that.
pub inline fn add<T: Plain>(
  mask: u64,
  edit items: [T],
  at: Size,
  item_for: fn(Position) -> T,
) -> Size {
  claim result == at + positions(mask).size and result <= items.size
  claim every i in 0..at { items[i] == (old items)[i] }
  claim every i in at..result { items[i] == item_for(positions(mask)[i - at]) }

  spec all = positions(mask)
  proof counts_positions(mask)
  var left = mask, next = at
  loop {
    invariant at <= next and positions(left) == all[min(next - at, all.size)..]
    invariant every i in at..min(next, at + all.size) {
      i < items.size and items[i] == item_for(all[i - at])
    }

    edit some_items = items[next..next + step]
    for k in 0..step {
      invariant positions(left) == all[min(next + k - at, all.size)..]
      invariant every j in 0..k {
        if next + j - at < all.size { some_items[j] == item_for(all[next + j - at]) }
      }

      some_items[k] = item_for(masks.first_set_bit(left))
      left = masks.clear_first_set_bit(left)
    }

    if left == 0 { return at + mask.count_ones() }
    next += step
  }
}

test "lists exactly the bits that are set" (mask: u64) {
  var offsets = [Size(0); 1 + 64 + step]
  end = add(mask, edit offsets, 1, bit => 100 + bit)
  expect offsets[1..end]
    == List.filled_by(64, k => 100 + k).filter(k => ((mask >> (k - 100)) & 1) == 1)
}
