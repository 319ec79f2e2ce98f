// Returns the text with spare bytes that look like more of it, and its span.
fn padded(text: Str) -> (Text, Span) {
  (text + "a".repeat(copy_step), Span { start: 0, size: text.size })
}

test "long texts are told apart even if their keys are the same" {
  set_time_limit(120s)
  sizes = [9, 10, 31, 32, 33, 64, 3800, 4095, 4096, 40_000, 11]
  count = each(1..=sizes.size)
  var collector = Collector.new(1)
  for size in sizes[..count] {
    (bytes, span) = padded("a".repeat(size))
    collector.add(bytes, [span])
  }

  known = Known.new([collector], 1)

  // Each lookup is given the last text's entry, as it would be if they all had that key.
  key = long_key("a".repeat(sizes[count - 1]), 1)
  entry = known.shards[shard_of(key)].long.find(key)
  for i, size in sizes {
    (bytes, span) = padded("a".repeat(size))
    expect known.has_long(bytes, span, entry) == (i < count)
    (other_bytes, other) = padded("a".repeat(size - 1) + "b")
    expect not known.has_long(other_bytes, other, entry)
  }
}

test "texts whose keys really are the same are told apart" {
  // With this seed, the second eight bytes don't count in a text that begins with eight a's.
  seed = "aaaaaaaa".bytes.load_le64(0) ^ 0x9e37_79b9_7f4a_7c15
  texts = ["previous", "old text", "new text"].map(middle => "aaaaaaaa{middle}and sixteen more")
  expect texts.all(text => long_key(text, seed) == long_key(texts[0], seed))

  bytes = texts.join("") + " ".repeat(copy_step)
  strings = List.filled_by(3, i => Span { start: 32 * i, size: 32 })
  var collector = Collector.new(seed), cache = KeyCache.new()
  collector.add(bytes, strings[..2])
  expect cache.only_new(bytes, strings, Known.new([collector], seed)) == strings[2..]
}
