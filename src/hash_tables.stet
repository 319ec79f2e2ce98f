// A hash table that's built once, and then looked up millions of times.
//
// The caller works out the keys, so that it can prefetch for many of them before it asks about any.

// A key is a hash that isn't zero. Its top bits decide the entry's place.
pub trait Entry { key(self) -> u64 }

// It uses linear probing, and an entry whose key is zero is a free slot.
pub type Table<T: Entry + Plain> { slots: List<T> } where slots.size > 0

inline fn Table.home(self, key: u64) -> Size { Size(key.mul_high(u64(@slots.size))) }

// Returns the place of the entry that has this key, or else of the free slot where it would go.
inline fn Table.place_of(self, key: u64) -> Size {
  var at = @home(key)
  while @slots[at].key() != key and @slots[at].key() != 0 {
    at = if at + 1 == @slots.size { 0 } else { at + 1 }
  }

  at
}

// Makes a table that's half full. Of the entries that have the same key, it keeps any one.
pub simd fn Table.new<T: Entry + Plain>(lists: [List<T>], free_slot: T) -> Table<T> {
  require free_slot.key() == 0

  // Most entries are often repeats, so a first table finds out how large the second has to be.
  var first = Table { slots: List.filled(lists.sum(list => list.size) * 5 / 4 + 1, free_slot) }
  for list in lists {
    for i, entry in list {
      if list.get(i + 16) is some(later) { first.prefetch(later.key()) }
      first.slots[first.place_of(entry.key())] = entry
    }
  }

  var distinct = take first.slots, kept: Size = 0
  for i in 0..distinct.size {
    distinct[kept] = distinct[i]
    kept += Int(distinct[i].key() != 0)
  }

  var table = Table { slots: List.filled(2 * kept + 1, free_slot) }
  for entry in distinct[..kept] { table.slots[table.place_of(entry.key())] = entry }
  table
}

pub inline fn Table.prefetch(self, key: u64) { @slots.prefetch(@home(key)) }

// Returns the entry that has this key, or else a free slot.
pub inline fn Table.find(self, key: u64) -> T { @slots[@place_of(key)] }
