// Lemmas about the positions of a mask's bits.
part of bit_lists

proof fn one_bit_fewer(mask: u64) {
  require mask != 0
  claim masks.clear_first_set_bit(mask).count_ones() == mask.count_ones() - 1
}

proof fn counts_positions(mask: u64) {
  claim positions(mask).size == mask.count_ones()
  decreases mask

  if mask != 0 {
    one_bit_fewer(mask)
    counts_positions(masks.clear_first_set_bit(mask))
  }
}

// If a mask marks the numbers from `base` that pass a test, its positions list just those.
pub proof fn positions_are_a_filter(mask: u64, base: Int, passes: fn(Int) -> Bool) {
  require every k in 0..64 { has_bit(mask, k) == passes(base + k) }
  claim range_list(base, base + 64).filter(passes) == positions(mask).map(k => base + k)

  later_positions(mask, base, 0, passes)
}

proof fn later_positions(mask: u64, base: Int, from: Int, passes: fn(Int) -> Bool) {
  require 0 <= from <= 64
  require every k in 0..64 { has_bit(mask, k) == (k >= from and passes(base + k)) }
  claim range_list(base + from, base + 64).filter(passes) == positions(mask).map(k => base + k)
  decreases 64 - from

  if from < 64 {
    prove range_list(base + from, base + 64)
      == [base + from] + range_list(base + from + 1, base + 64)
    if has_bit(mask, from) {
      prove masks.first_set_bit(mask) == from
      later_positions(masks.clear_first_set_bit(mask), base, from + 1, passes)
    } else {
      later_positions(mask, base, from + 1, passes)
    }
  } else {
    prove masks.first_set_bit(mask) == 64
  }
}
