// Why each step of a short hash can be undone.
part of text_hashes

proof fn same_hash_same_text(a: u64, b: u64, seed: Seed) {
  claim if short_hash(a, seed) == short_hash(b, seed) { a == b }

  (x, y) = (a *% (seed | 1), b *% (seed | 1))
  odd_products_differ(x ^ (x >> 32), y ^ (y >> 32), odd_numbers[0])
  folding_undoes_itself(x, x ^ (x >> 32))
  folding_undoes_itself(y, y ^ (y >> 32))
  odd_products_differ(a, b, seed | 1)
}

proof fn folding_undoes_itself(number: u64, folded: u64) {
  require folded == number ^ (number >> 32)
  claim folded ^ (folded >> 32) == number
}

proof fn odd_products_differ(a: u64, b: u64, odd: u64) {
  require odd % 2 == 1
  claim if a *% odd == b *% odd { a == b }

  if a *% odd == b *% odd {
    (high, low) = (Int(max(a, b)), Int(min(a, b)))
    times = high * odd / (1 << 64) - low * odd / (1 << 64)
    odd_factor_adds_no_twos(high - low, odd, times, 64)
  }
}

proof fn odd_factor_adds_no_twos(number: Int, odd: Int, times: Int, bits: Int) {
  require bits >= 0,
    0 <= number < 1 << bits,
    odd > 0,
    odd % 2 == 1,
    number * odd == times * (1 << bits)
  claim number == 0
  decreases bits

  if bits > 0 { odd_factor_adds_no_twos(number / 2, odd, times, bits - 1) }
}
