// Tells which strings are new since the previous build.
//
// Only the text counts, since nearly every offset changes from one build to the next. The previous
// build's texts are divided by their hashes among several sets, so that all cores can add to them.
import ./runs { Run }
import ./text_sets { Seed, TextSet, max_short_size }

const shard_bits = 5
const shard_count = 1 << shard_bits

// A hash's top bits choose its shard, so they're rotated away from where a set looks.
inline fn shard_of(key: u64) -> Size { Size(key % shard_count) }
inline fn key_of(hash: u64) -> u64 { hash.rotate_left(shard_bits) }

// How many lookups ahead to prefetch.
const lookahead = 16

// A string's key, and its index among the section's strings.
data Keyed { key: u64, index: Size }

// Returns the run's text, which is put together in `scratch` if it's wide.
inline fn with_text<R: Plain>(
  file: [u8],
  run: Run,
  edit scratch: List<u8>,
  use: fn([u8]) -> R,
) -> R {
  if run.encoding is :narrow { return use(file[run.start..run.end]) }
  scratch.clear()
  run.copy_text(file, edit scratch)
  use(scratch)
}

// Returns the run's first characters, padded with zeros.
inline fn first_characters(file: [u8], run: Run) -> u64 {
  count = min(run.char_count(), max_short_size)
  if run.encoding is :narrow and run.start + 8 <= file.size {
    return file.load_le64(run.start) & (u64.max_value() >> (64 - 8 * count))
  }

  var characters: u64 = 0
  for i in 0..count {
    characters |= u64(file[run.start + i * run.encoding.width]) << (8 * i)
  }

  characters
}

// The keys of one section's strings. The lists are reused, so they have spare items at their ends.
type Keys {
  short: List<Keyed> = [],
  short_count: Size = 0,
  long: List<Keyed> = [],
  long_count: Size = 0,
  scratch: List<u8> = [],
}

simd fn Keys.fill(edit self, file: [u8], strings: [Run], seed: Seed) {
  @short.grow_to(strings.size, Keyed { key: 0, index: 0 })
  @long.grow_to(strings.size, Keyed { key: 0, index: 0 })

  // Each string is written to both lists and counted in one, since a branch would be a poor guess.
  var short_count: Size = 0
  for index, run in strings {
    key = key_of(text_sets.short_hash(first_characters(file, run), seed))
    @long[index - short_count].index = index
    @short[short_count] = Keyed { key, index }
    short_count += Int(run.char_count() <= max_short_size)
  }

  (@short_count, @long_count) = (short_count, strings.size - short_count)
  for edit keyed in @long[..@long_count] {
    keyed.key =
      with_text(file, strings[keyed.index], edit @scratch, text => text_sets.long_hash(text, seed))
  }
}

// The sets while they're being filled. The first argument picks one.
pub port Shards {
  add(shard: Int, file: [u8], strings: [Run], short: [u64], long: [Keyed])
}

pub locked type Shard { texts: TextSet = TextSet.new() }

pub Shard is Shards {
  fn add(edit self, _shard: Int, file: [u8], strings: [Run], short: [u64], long: [Keyed]) {
    add_texts(edit @texts, file, strings, short, long)
  }
}

simd fn add_texts(edit texts: TextSet, file: [u8], strings: [Run], short: [u64], long: [Keyed]) {
  texts.reserve(short.size, long.size)
  for keyed in long { texts.prefetch_long(keyed.key) }
  for key in short { texts.prefetch_short(key) }
  for keyed in long {
    texts.prefetch_text(keyed.key, strings[keyed.index].char_count())
  }

  for key in short { texts.add_short(key) }

  var scratch = List<u8>()
  for keyed in long {
    _ = with_text(file, strings[keyed.index], edit scratch, text => {
      texts.add_long(keyed.key, text)
      0
    })
  }
}

pub fn empty_shards() -> List<Shard> { List.filled_by(shard_count, _ => Shard {}) }

// Machine code has the same few short runs over and over, so each core remembers the latest.
const recent_count = 1 << 13

// Adds the previous build's strings to the shards, for one core.
pub type Collector {
  seed: Seed,
  keys: Keys = Keys {},
  recent: List<u64> = List.filled(recent_count, 0),
  short_by_shard: List<List<u64>> = List.filled(shard_count, []),
  long_by_shard: List<List<Keyed>> = List.filled(shard_count, []),
}

pub fn Collector.new(seed: Seed) -> Collector { Collector { seed } }

simd fn Collector.deal(edit self, file: [u8], strings: [Run]) {
  @keys.fill(file, strings, @seed)
  edit short = @keys.short[..@keys.short_count]
  edit recent = @recent[..recent_count]
  var unseen: Size = 0
  for i in 0..short.size {
    key = short[i].key
    short[unseen].key = key
    unseen += Int(replace(edit recent[Int(key.mul_high(recent_count))], key) != key)
  }

  for keyed in short[..unseen] { @short_by_shard[shard_of(keyed.key)].push(keyed.key) }
  for keyed in @keys.long[..@keys.long_count] { @long_by_shard[shard_of(keyed.key)].push(keyed) }
}

// Sections begin at different shards, by their number, so that cores don't queue behind each other.
pub fn Collector.add(edit self, number: Size, file: [u8], strings: [Run]) {
  @deal(file, strings)
  for turn in 0..shard_count {
    shard = (number + turn) % shard_count
    Shards.add(shard, file, strings, @short_by_shard[shard], @long_by_shard[shard])
    @short_by_shard[shard].clear()
    @long_by_shard[shard].clear()
  }
}

// All of the previous build's texts.
pub type Known { seed: Seed, sets: List<TextSet> } where sets.size == shard_count

fn Shard.take_texts(edit self) -> TextSet { replace(edit @texts, TextSet.new()) }

pub fn Known.new(take shards: List<Shard>, seed: Seed) -> Known {
  Known { seed, sets: List.filled_by(shards.size, i => shards[i].take_texts()) }
}

inline fn Known.set_of(self, key: u64) -> read TextSet { @sets[shard_of(key)] }

// It has only scratch space, so that one filter can serve for many sections.
pub type Filter { keys: Keys = Keys {} }

pub fn Filter.new() -> Filter { Filter {} }

// Returns the strings whose text isn't known.
pub simd fn Filter.only_new(edit self, file: [u8], strings: [Run], known: Known) -> List<Run> {
  @keys.fill(file, strings, known.seed)
  (short, long) = (@keys.short[..@keys.short_count], @keys.long[..@keys.long_count])
  var new = List<Size>(), scratch = List<u8>()
  for i, keyed in short {
    if short.get(i + 2 * lookahead) is some(later) {
      known.set_of(later.key).prefetch_short(later.key)
    }

    if not known.set_of(keyed.key).has_short(keyed.key) { new.push(keyed.index) }
  }

  for i in -2 * lookahead..long.size {
    if long.get(i + 2 * lookahead) is some(later) {
      known.set_of(later.key).prefetch_long(later.key)
    }

    if long.get(i + lookahead) is some(soon) {
      known.set_of(soon.key).prefetch_text(soon.key, strings[soon.index].char_count())
    }

    keyed = long.get(i) else continue
    is_known = with_text(
      file,
      strings[keyed.index],
      edit scratch,
      text => known.set_of(keyed.key).has_long(keyed.key, text),
    )
    if not is_known { new.push(keyed.index) }
  }

  new.sort_by_int(index => index)
  new.map(index => strings[index])
}
