// A hash table that's built once, and then looked up millions of times.
//
// The caller works out the keys, so that it can prefetch for many of them before it asks about any.

// A key is a hash that isn't zero. Its top bits decide the entry's place.
pub trait Entry { key(self) -> u64 }

// It uses linear probing, and an entry whose key is zero is a free slot.
pub type Table<T: Entry + Plain> { slots: List<T> } where slots.size > 0
  // No free slot comes between an entry and its home.
  claim every i in 0..@slots.size, j in 0..@slots.size {
    if @slots[i].key() != 0 and comes_first(j, i, home_in(@slots.size, @slots[i].key())) {
      @slots[j].key() != 0
    }
  }

// A search that starts at `home`, and wraps round at the end, gets to `a` before `b`.
spec fn comes_first(a: Int, b: Int, home: Int) -> Bool {
  if (a < home) == (b < home) { a < b } else { b < home }
}

pub spec fn Table.holds(self, entry: T) -> Bool {
  entry.key() != 0 and any slot in @slots { identical(slot, entry) }
}

pub spec fn Table.has_key(self, key: u64) -> Bool {
  key != 0 and any slot in @slots { slot.key() == key }
}

inline fn home_in(size: Size, key: u64) -> Size { Size(key.mul_high(u64(size))) }

inline fn Table.home(self, key: u64) -> Size { home_in(@slots.size, key) }

// Returns the place of the entry that has this key, or else of the free slot where it would go.
inline fn Table.place_of(self, key: u64) -> Size {
  claim result < @slots.size and @slots[result].key() == if @has_key(key) { key } else { 0 }
  claim every j in 0..@slots.size {
    if comes_first(j, result, @home(key)) { @slots[j].key() != 0 }
  }

  var at = @home(key)
  while @slots[at].key() != key and @slots[at].key() != 0 {
    invariant every j in 0..@slots.size {
      if comes_first(j, at, @home(key)) { @slots[j].key() != key and @slots[j].key() != 0 }
    }

    at = if at + 1 == @slots.size { 0 } else { at + 1 }
  }

  at
}

// Most entries are often repeats. This counts the distinct keys, though a few will share a bit.
inline fn count_roughly<T: Entry + Plain>(lists: [List<T>]) -> Int {
  var seen = List.filled(lists.sum(list => list.size) / 4 + 1, u64(0))
  for list in lists {
    for entry in list {
      bit = Int(entry.key().mul_high(64 * u64(seen.size)))
      seen[bit >> 6] |= u64(1) << (bit & 63)
    }
  }

  seen.sum(bits => bits.count_ones())
}

// Returns true if the entry took a free slot.
inline fn Table.put(edit self, entry: T) -> Bool {
  claim every key: u64 {
    @has_key(key) == ((old self).has_key(key) or (key != 0 and key == entry.key()))
  }

  claim every other: T {
    if @holds(other) { (old self).holds(other) or identical(other, entry) }
  }

  at = @place_of(entry.key())
  was_free = @slots[at].key() == 0
  @slots[at] = entry
  was_free
}

// The table has all the keys of these entries, and no other entries.
pub spec fn Table.is_made_of(self, entries: [T]) -> Bool {
  (every entry in entries { entry.key() == 0 or @has_key(entry.key()) }) and every entry: T {
    if @holds(entry) {
      any given in entries { identical(given, entry) }
    }
  }
}

// Returns false if the table would be more than three quarters full.
inline fn Table.fill(edit self, lists: [List<T>]) -> Bool {
  proved require @is_made_of([])
  claim if result { @is_made_of(lists.flat_map(list => list)) }

  var room = 3 * @slots.size / 4
  for done, list in lists {
    spec earlier = lists[..done].flat_map(each => each)
    for i, entry in list {
      invariant @is_made_of(earlier + list[..i])

      if list.get(i + 16) is some(later) { @slots.prefetch(@home(later.key())) }
      room -= Int(@put(entry))
      if room < 0 { return false }
    }
  }

  true
}

// Makes a table that's about half full. Of the entries that have the same key, it keeps any one.
pub simd fn Table.new<T: Entry + Plain>(lists: [List<T>], free_slot: T) -> Table<T> {
  require free_slot.key() == 0
  claim result.is_made_of(lists.flat_map(list => list))

  var size = 2 * count_roughly(lists) + 1
  loop {
    var table = Table { slots: List.filled(size, free_slot) }
    if table.fill(lists) { return table }
    size *= 2
  }
}

// A search often goes on for a few slots, which may be in the next cache line.
pub inline fn Table.prefetch(self, key: u64) {
  @slots.prefetch(@home(key))
  @slots.prefetch(@home(key) + 2)
}

// Returns the entry that has this key, or else a free slot.
pub inline fn Table.find(self, key: u64) -> T {
  claim if @has_key(key) { result.key() == key and @holds(result) } else { result.key() == 0 }

  @slots[@place_of(key)]
}
