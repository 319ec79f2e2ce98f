test "long texts are told apart even if their hashes are the same" {
  set_time_limit(120s)
  sizes = [9, 10, 40, page_size - 64, page_size - 2, page_size - 1, page_size, 2 * page_size, 11]
  var texts = TextSet.new()
  texts.reserve(0, sizes.size)
  for i, size in sizes {
    texts.add_long(7, "a".repeat(size))
    texts.add_long(7, "a".repeat(size))
    for j, other in sizes { expect texts.has_long(7, "a".repeat(other)) == (j <= i) }
    expect not texts.has_long(7, "a".repeat(size - 1) + "b")
  }

  expect texts.long.count == sizes.size
}

test "a set keeps its entries as it grows" (hashes: List<u64>) {
  var texts = TextSet.new(), added = Set<u64>()
  for hash in hashes.filter(hash => hash != 0) {
    expect texts.has_short(hash) == added.has(hash)
    expect texts.has_long(hash, "the text {hash}") == added.has(hash)
    texts.reserve(1, 1)
    texts.add_short(hash)
    texts.add_long(hash, "the text {hash}")
    added.add(hash)
  }

  for hash in added {
    expect texts.has_short(hash) and texts.has_long(hash, "the text {hash}")
  }
}

// Returns the number that gives 1 when it's multiplied by this odd one, by Newton's method.
fn inverse(odd: u64) -> u64 {
  var found = odd
  for _ in 0..5 { found = found *% (2 -% odd *% found) }
  found
}

test "a short text can be worked out from its hash" (characters: u64, seed: Seed) {
  folded = short_hash(characters, seed) *% inverse(odd_numbers[0])
  expect (folded ^ (folded >> 32)) *% inverse(seed | 1) == characters
}

test "each byte of a long text counts toward its hash" {
  for size in max_short_size + 1..100 {
    hashes =
      List.filled_by(size, at => long_hash("a".repeat(at) + "b" + "a".repeat(size - at - 1), 1))
    expect Set.of(hashes).size == size
  }
}
