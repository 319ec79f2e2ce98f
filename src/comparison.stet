// Tells which strings are new since the previous build.
//
// Only the text counts, since nearly every offset changes from one build to the next. The previous
// build's texts are divided by their hashes among several sets, so that all cores can add to them.
import arrays
import ./spans { Span }
import ./text_sets { Seed, TextSet, max_short_size }

const shard_bits = 5
const shard_count = 1 << shard_bits

// A hash's top bits choose its shard, so they're rotated away from where a set looks.
inline fn shard_of(key: u64) -> Size { Size(key % shard_count) }
inline fn key_of(hash: u64) -> u64 { hash.rotate_left(shard_bits) }

// How many lookups ahead to prefetch.
const lookahead = 16

// A string's key, and its index among the section's strings.
data Keyed { key: u64, index: Size }

// The keys of one section's strings. The lists are reused, so they have spare items at their ends.
type Keys {
  short: List<Keyed> = [],
  short_count: Size = 0,
  long: List<Keyed> = [],
  long_count: Size = 0,
}

simd fn Keys.fill(edit self, bytes: [u8], strings: [Span], seed: Seed) {
  @short.grow_to(strings.size, Keyed { key: 0, index: 0 })
  @long.grow_to(strings.size, Keyed { key: 0, index: 0 })
  edit short = @short[..strings.size]
  edit long = @long[..strings.size]

  // Each string is written to both lists and counted in one, since a branch would be a poor guess.
  var short_count: Size = 0
  for index, span in strings {
    invariant short_count <= index

    characters = bytes.load_le64(span.start) & low_bytes[min(span.size, max_short_size)]
    long[index - short_count].index = index
    short[short_count] = Keyed { key: key_of(text_sets.short_hash(characters, seed)), index }
    short_count += Int(span.size <= max_short_size)
  }

  for edit keyed in long[..strings.size - short_count] {
    keyed.key = text_sets.long_hash(strings[keyed.index].text(bytes), seed)
  }

  (@short_count, @long_count) = (short_count, strings.size - short_count)
}

// A mask for each number of a u64's lowest bytes.
const low_bytes: [u64; 9] = arrays.filled_by(count => u64((i128(1) << (8 * count)) - 1))

// The sets while they're being filled. The first argument picks one.
pub port Shards {
  add(shard: Int, bytes: [u8], strings: [Span], short: [u64], long: [Keyed])
}

pub locked type Shard { texts: TextSet = TextSet.new() }

pub Shard is Shards {
  fn add(edit self, _shard: Int, bytes: [u8], strings: [Span], short: [u64], long: [Keyed]) {
    add_texts(edit @texts, bytes, strings, short, long)
  }
}

simd fn add_texts(edit texts: TextSet, bytes: [u8], strings: [Span], short: [u64], long: [Keyed]) {
  texts.reserve(short.size, long.size)
  for keyed in long { texts.prefetch_long(keyed.key) }
  for key in short { texts.prefetch_short(key) }
  for keyed in long { texts.prefetch_text(keyed.key, strings[keyed.index].size) }

  for key in short { texts.add_short(key) }
  for keyed in long { texts.add_long(keyed.key, strings[keyed.index].text(bytes)) }
}

pub fn empty_shards() -> List<Shard> { List.filled_by(shard_count, _ => Shard {}) }

// Machine code has the same few short runs over and over, so each core remembers the latest.
const recent_count = 1 << 13

// Adds the previous build's strings to the shards, for one core.
pub type Collector {
  seed: Seed,
  keys: Keys = Keys {},
  recent: List<u64> = List.filled(recent_count, 0),
  short_by_shard: List<List<u64>> = List.filled(shard_count, []),
  long_by_shard: List<List<Keyed>> = List.filled(shard_count, []),
}

pub fn Collector.new(seed: Seed) -> Collector { Collector { seed } }

simd fn Collector.deal(edit self, bytes: [u8], strings: [Span]) {
  @keys.fill(bytes, strings, @seed)
  edit short = @keys.short[..@keys.short_count]
  edit recent = @recent[..recent_count]
  var unseen: Size = 0
  for i in 0..short.size {
    key = short[i].key
    short[unseen].key = key
    unseen += Int(replace(edit recent[Int(key.mul_high(recent_count))], key) != key)
  }

  for keyed in short[..unseen] { @short_by_shard[shard_of(keyed.key)].push(keyed.key) }
  for keyed in @keys.long[..@keys.long_count] { @long_by_shard[shard_of(keyed.key)].push(keyed) }
}

// Sections begin at different shards, by their number, so that cores don't queue behind each other.
pub fn Collector.add(edit self, number: Size, bytes: [u8], strings: [Span]) {
  @deal(bytes, strings)
  for turn in 0..shard_count {
    shard = (number + turn) % shard_count
    Shards.add(shard, bytes, strings, @short_by_shard[shard], @long_by_shard[shard])
    @short_by_shard[shard].clear()
    @long_by_shard[shard].clear()
  }
}

// All of the previous build's texts.
pub type Known { seed: Seed, sets: List<TextSet> } where sets.size == shard_count

fn Shard.take_texts(edit self) -> TextSet { replace(edit @texts, TextSet.new()) }

pub fn Known.new(take shards: List<Shard>, seed: Seed) -> Known {
  Known { seed, sets: List.filled_by(shards.size, i => shards[i].take_texts()) }
}

inline fn Known.set_of(self, key: u64) -> read TextSet { @sets[shard_of(key)] }

// It has only scratch space, so that one filter can serve for many sections.
pub type Filter { keys: Keys = Keys {} }

pub fn Filter.new() -> Filter { Filter {} }

// Returns the strings whose text isn't known.
pub simd fn Filter.only_new(edit self, bytes: [u8], strings: [Span], known: Known) -> List<Span> {
  @keys.fill(bytes, strings, known.seed)
  (short, long) = (@keys.short[..@keys.short_count], @keys.long[..@keys.long_count])
  var new = List<Size>()
  for i, keyed in short {
    if short.get(i + 2 * lookahead) is some(later) {
      known.set_of(later.key).prefetch_short(later.key)
    }

    if not known.set_of(keyed.key).has_short(keyed.key) { new.push(keyed.index) }
  }

  for i in -2 * lookahead..long.size {
    if long.get(i + 2 * lookahead) is some(later) {
      known.set_of(later.key).prefetch_long(later.key)
    }

    if long.get(i + lookahead) is some(soon) {
      known.set_of(soon.key).prefetch_text(soon.key, strings[soon.index].size)
    }

    keyed = long.get(i) else continue
    is_known = known.set_of(keyed.key).has_long(keyed.key, strings[keyed.index].text(bytes))
    if not is_known { new.push(keyed.index) }
  }

  new.sort_by_int(index => index)
  new.map(index => strings[index])
}
