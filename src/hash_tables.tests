data Pair { hash: u64, value: Int }

Pair is Entry {
  fn key(self) -> u64 { @hash }
}

test "a table has just the keys that it was given" (lists: List<List<u64>>, others: List<u64>) {
  // Keys with all their top bits set have to wrap around from the last slot.
  keys = lists.map(list => list.flat_map(key => [key | 1, ~(key % 4), key | 1]))
  entries = keys.map(list => list.map(key => Pair { hash: key, value: Int(key % 99) }))
  table = Table.new(entries, Pair { hash: 0, value: 0 })
  for entry in entries.flatten() { expect table.find(entry.key()) == entry }
  for key in others {
    if not keys.flatten().has(key) { expect table.find(key).key() == 0 }
  }
}

test "a table grows if its keys are too close together to be counted" {
  entries = List.filled_by(100, i => Pair { hash: u64(i + 1), value: i })
  table = Table.new([copy entries], Pair { hash: 0, value: 0 })
  for entry in entries { expect table.find(entry.key()) == entry }
  expect table.find(101).key() == 0
}
