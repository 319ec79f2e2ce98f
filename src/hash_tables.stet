// A hash table that's built once, and then looked up millions of times.
//
// The caller works out the keys, so that it can prefetch for many of them before it asks about any.

// A key is a hash that isn't zero. Its top bits decide the entry's place.
pub trait Entry { key(self) -> u64 }

// It uses linear probing, and an entry whose key is zero is a free slot.
pub type Table<T: Entry + Plain> { slots: List<T> } where slots.size > 0

inline fn Table.home(self, key: u64) -> Size { Size(key.mul_high(u64(@slots.size))) }

// Returns the place of the entry that has this key, or else of the free slot where it would go.
inline fn Table.place_of(self, key: u64) -> Size {
  var at = @home(key)
  while @slots[at].key() != key and @slots[at].key() != 0 {
    at = if at + 1 == @slots.size { 0 } else { at + 1 }
  }

  at
}

// Most entries are often repeats. This counts the distinct keys, though a few will share a bit.
inline fn count_roughly<T: Entry + Plain>(lists: [List<T>]) -> Int {
  var seen = List.filled(lists.sum(list => list.size) / 4 + 1, u64(0))
  for list in lists {
    for entry in list {
      bit = Int(entry.key().mul_high(64 * u64(seen.size)))
      seen[bit >> 6] |= u64(1) << (bit & 63)
    }
  }

  seen.sum(bits => bits.count_ones())
}

// Returns false if the table would be more than three quarters full.
inline fn Table.fill(edit self, lists: [List<T>]) -> Bool {
  var room = 3 * @slots.size / 4
  for list in lists {
    for i, entry in list {
      if list.get(i + 16) is some(later) { @slots.prefetch(@home(later.key())) }
      edit slot = @slots[@place_of(entry.key())]
      room -= Int(slot.key() == 0)
      if room < 0 { return false }
      slot = entry
    }
  }

  true
}

// Makes a table that's about half full. Of the entries that have the same key, it keeps any one.
pub simd fn Table.new<T: Entry + Plain>(lists: [List<T>], free_slot: T) -> Table<T> {
  require free_slot.key() == 0

  var size = 2 * count_roughly(lists) + 1
  loop {
    var table = Table { slots: List.filled(size, free_slot) }
    if table.fill(lists) { return table }
    size *= 2
  }
}

// A search often goes on for a few slots, which may be in the next cache line.
pub inline fn Table.prefetch(self, key: u64) {
  @slots.prefetch(@home(key))
  @slots.prefetch(@home(key) + 2)
}

// Returns the entry that has this key, or else a free slot.
pub inline fn Table.find(self, key: u64) -> T { @slots[@place_of(key)] }
