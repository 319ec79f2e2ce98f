// Tells which strings are new since the previous build.
//
// Only the text counts, since nearly every offset changes from one build to the next. A short text
// is known by its key alone. A long one is kept and compared whole, so two are never taken for one.
//
// Each core first lists the previous build's keys by their *shard*. Then each shard's table is
// built on one core, where it fits in the cache, so no core ever waits for another's lock.
import masks
import parallel
import ./hash_tables { Entry, Table }
import ./pages { Pages }
import ./spans { Span, copy_step }
import ./tables
import ./text_hashes { Seed, max_short_size }

const shard_bits = 6
const shard_count = 1 << shard_bits

inline fn shard_of(key: u64) -> Size { Size(key % shard_count) }

data ShortText { hash: u64 }

// The text is at `start` in a page, and has a zero after it.
data LongText { hash: u64, page: u32, start: u32 }

ShortText is Entry {
  fn key(self) -> u64 { @hash }
}

LongText is Entry {
  fn key(self) -> u64 { @hash }
}

const no_short_text = ShortText { hash: 0 }
const no_long_text = LongText { hash: 0, page: 0, start: 0 }

// A mask for each number of a u64's lowest bytes.
const low_bytes: [u64; 9] = tables.filled_by(count => u64((i128(1) << (8 * count)) - 1))

// A short hash's best bits are its highest, so some of those are brought round to choose the shard.
inline fn short_key(bytes: [u8], span: Span, seed: Seed) -> u64 {
  characters = bytes.load_le64(span.start) & low_bytes[span.size]
  text_hashes.short_hash(characters, seed).rotate_left(shard_bits)
}

// One bit is always set, since a key can't be zero.
inline fn long_key(text: [u8], seed: Seed) -> u64 {
  text_hashes.long_hash(text, seed) | shard_count
}

// Strings are taken in batches, with a mask of the short ones and a mask of the long ones. That
// saves a branch for each, which would often be guessed wrong.
const batch_size = 64

inline fn short_and_long(batch: [Span]) -> (u64, u64) {
  require 0 < batch.size <= batch_size

  var short: u64 = 0
  for span in reverse batch { short = (short <<% 1) | u64(span.size <= max_short_size) }
  (short, ~short & (u64.max_value() >> (batch_size - batch.size)))
}

inline fn each_bit(mask: u64, visit: fn(masks.Lane64)) {
  var left = mask
  while left != 0 {
    visit(masks.first_set_bit(left))
    left = masks.clear_first_set_bit(left)
  }
}

// Machine code has the same few short runs over and over, so each core remembers the latest keys,
// in a table that's small enough for its own cache.
const recent_count = 1 << 14

inline fn recent_slot(key: u64) -> Size { Size(key.mul_high(recent_count)) }

// Works out the keys of a batch's short strings, and returns a mask of those that aren't recent.
inline fn short_keys(
  bytes: [u8],
  batch: [Span],
  short: u64,
  seed: Seed,
  recent: [u64],
  edit keys: [u64; batch_size],
) -> u64 {
  require recent.size == recent_count

  var unseen: u64 = 0
  each_bit(short, i => {
    keys[i] = short_key(bytes, batch[i], seed)
    unseen |= u64(recent[recent_slot(keys[i])] != keys[i]) << i
  })

  unseen
}

// One shard's entries. They're in lists of a fixed size, so that none is copied as it grows.
type Entries<T: Plain> { full: List<List<T>> = [], latest: List<T> = [] }

const entries_per_list = 1024

inline fn Entries.push(edit self, entry: T) {
  if @latest.size == entries_per_list {
    @full.push(@latest.take())
    @latest.reserve_exact(entries_per_list)
  }

  @latest.push(entry)
}

fn Entries.take_lists(edit self) -> List<List<T>> {
  @full.push(@latest.take())
  @full.take()
}

// Collects some of the previous build's texts, on one core.
pub type Collector {
  seed: Seed,
  recent: List<u64> = List.filled(recent_count, 0),
  short: List<Entries<ShortText>> = List.filled(shard_count, Entries {}),
  long: List<Entries<LongText>> = List.filled(shard_count, Entries {}),
  pages: Pages = Pages.new(),
}

pub fn Collector.new(seed: Seed) -> Collector { Collector { seed } }

inline fn Collector.add_long(edit self, key: u64, bytes: [u8], span: Span) {
  (page, start) = @pages.allot(span.size + 1)
  edit kept = @pages.page(page)
  spans.copy_in_steps(bytes, span.start, span.size, edit kept, start)
  kept[start + span.size] = 0
  @long[shard_of(key)].push(LongText { hash: key, page: u32(page), start: u32(start) })
}

pub simd fn Collector.add(edit self, bytes: [u8], strings: [Span]) {
  seed = @seed
  var keys = [u64(0); batch_size]
  for batch in strings.chunks(batch_size) {
    (short, long) = short_and_long(batch)
    each_bit(short_keys(bytes, batch, short, seed, @recent, edit keys), i => {
      @recent[recent_slot(keys[i])] = keys[i]
      @short[shard_of(keys[i])].push(ShortText { hash: keys[i] })
    })

    each_bit(long, i => @add_long(long_key(batch[i].text(bytes), seed), bytes, batch[i]))
  }
}

type Shard { short: Table<ShortText>, long: Table<LongText> }

// All of the previous build's texts.
pub type Known { seed: Seed, shards: List<Shard>, pages: List<List<u8>> }
  where shards.size == shard_count

// One shard's lists from every collector. Each long list counts pages from its collector's first.
type ShardLists {
  short: List<List<ShortText>> = [],
  long: List<List<LongText>> = [],
  first_pages: List<u32> = [],
}

pub fn Known.new(take collectors: List<Collector>, seed: Seed) -> Known {
  var by_shard = List.filled(shard_count, ShardLists {}), pages = List<List<u8>>()
  for edit collector in collectors {
    for shard, edit lists in by_shard {
      lists.short.append(collector.short[shard].take_lists())
      lists.long.append(collector.long[shard].take_lists())
      lists.first_pages.grow_to(lists.long.size, u32(pages.size))
    }

    pages.append(replace(edit collector.pages, Pages.new()).into_list())
  }

  // Each shard's lists are dropped as soon as it has its tables.
  bounds = List.filled_by(shard_count + 1, shard => shard)
  shards = parallel.map_parts(edit by_shard, bounds, (_, edit one) => {
    var lists = replace(edit one[0], ShardLists {})
    for i, edit list in lists.long {
      for edit text in list { text.page += lists.first_pages[i] }
    }

    Shard {
      short: Table.new(lists.short, no_short_text),
      long: Table.new(lists.long, no_long_text),
    }
  })

  Known { seed, shards, pages }
}

// Says whether the span has the text that's at the start of `kept`.
inline fn is_same_text(bytes: [u8], span: Span, kept: [u8]) -> Bool {
  var at: Size = 0
  loop {
    (ours, theirs) = (bytes[span.start + at..][..copy_step], kept[at..at + copy_step])
    differences = masks.bitmask_x32(k => ours[k] != theirs[k])
    if at + copy_step >= span.size {
      return at + differences.trailing_zeros() >= span.size and kept[span.size] == 0
    }

    if differences != 0 { return false }
    at += copy_step
  }
}

// A table keeps one text for each key, so in the rare case that two have the same key, this looks
// through all of them.
fn Known.search_pages(self, text: [u8]) -> Bool {
  @pages.any(page => page[..page.size - copy_step].split(0).has(text))
}

// `entry` is what the table has for the span's key.
inline fn Known.has_long(self, bytes: [u8], span: Span, entry: LongText) -> Bool {
  entry.hash != 0
    and (is_same_text(bytes, span, @pages[entry.page][Int(entry.start)..])
      or @search_pages(span.text(bytes)))
}

// Compares strings with one `Known`, on one core. Its recent keys are all known ones.
pub type Filter { recent: List<u64> = List.filled(recent_count, 0) }

pub fn Filter.new() -> Filter { Filter {} }

// Returns the strings whose text isn't known.
//
// Nearly every lookup of a long text misses the cache twice. So each step is done for a whole
// batch, and prefetches what a later step needs.
pub simd fn Filter.only_new(edit self, bytes: [u8], strings: [Span], known: Known) -> List<Span> {
  (seed, shards) = (known.seed, known.shards[..shard_count])
  var found = List<Span>(), keys = [u64(0); batch_size], entries = [no_long_text; batch_size]
  for batch in strings.chunks(batch_size) {
    (short, long) = short_and_long(batch)
    each_bit(long, i => {
      keys[i] = long_key(batch[i].text(bytes), seed)
      shards[shard_of(keys[i])].long.prefetch(keys[i])
    })

    unseen = short_keys(bytes, batch, short, seed, @recent, edit keys)
    each_bit(unseen, i => shards[shard_of(keys[i])].short.prefetch(keys[i]))

    each_bit(long, i => {
      entries[i] = shards[shard_of(keys[i])].long.find(keys[i])
      if known.pages.get(entries[i].page) is some(page) {
        for at in [0, 64, 128, 192] {
          page.prefetch(Int(entries[i].start) + min(at, batch[i].size))
        }
      }
    })

    var new: u64 = 0
    each_bit(unseen, i => {
      known_key = shards[shard_of(keys[i])].short.find(keys[i]).hash
      @recent[recent_slot(known_key)] = known_key
      new |= u64(known_key == 0) << i
    })

    each_bit(long, i => {
      new |= u64(not known.has_long(bytes, batch[i], entries[i])) << i
    })

    each_bit(new, i => found.push(batch[i]))
  }

  found
}
