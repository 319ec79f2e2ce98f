// Returns the text with spare bytes that look like more of it, and its span.
fn padded(text: Str) -> (Text, Span) {
  (text + "a".repeat(copy_step), Span { start: 0, size: text.size })
}

test "long texts are told apart even if their keys are the same" {
  set_time_limit(120s)
  sizes = [9, 10, 31, 32, 33, 64, 3800, 4095, 4096, 40_000, 11]
  count = each(1..=sizes.size)
  var collector = Collector.new(1)
  for size in sizes[..count] {
    (bytes, span) = padded("a".repeat(size))
    collector.add_long(7, bytes, span)
  }

  known = Known.new([collector], 1)
  entry = known.shards[shard_of(7)].long.find(7)
  for i, size in sizes {
    (bytes, span) = padded("a".repeat(size))
    expect known.has_long(bytes, span, entry) == (i < count)
    (other_bytes, other) = padded("a".repeat(size - 1) + "b")
    expect not known.has_long(other_bytes, other, entry)
  }
}
