// Returns the number that gives 1 when it's multiplied by this odd one, by Newton's method.
fn inverse(odd: u64) -> u64 {
  var found = odd
  for _ in 0..5 { found = found *% (2 -% odd *% found) }
  found
}

test "a short text can be worked out from its hash" (characters: u64, seed: Seed) {
  folded = short_hash(characters, seed) *% inverse(odd_numbers[0])
  expect (folded ^ (folded >> 32)) *% inverse(seed | 1) == characters
}

test "each byte of a long text counts toward its hash" {
  for size in max_short_size + 1..100 {
    hashes =
      List.filled_by(size, at => long_hash("a".repeat(at) + "b" + "a".repeat(size - at - 1), 1))
    expect Set.of(hashes).size == size
  }
}
