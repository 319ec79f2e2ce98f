// Tells which strings are new since the previous build.
//
// Only the text counts, since nearly every offset changes from one build to the next. A short text
// is known by its key alone. A long one is kept and compared whole, so two are never taken for one.
//
// Each core first lists the previous build's keys by their *shard*. Then each shard's table is
// built on one core, where it fits in the cache, so no core ever waits for another's lock.
part proofs/comparison

import masks
import parallel
import ./bit_lists { set_bits }
import ./hash_tables { Entry, Table }
import ./pages { Pages, taken_of }
import ./spans { Span, copy_step }
import ./tables
import ./text_hashes { Seed, max_short_size }

const shard_bits = 6
const shard_count = 1 << shard_bits

inline fn shard_of(key: u64) -> Size { Size(key % shard_count) }

data ShortText { hash: u64 }

// The text is at `start` in a page, and has a zero after it.
data LongText { hash: u64, page: u32, start: u32 }

ShortText is Entry {
  fn key(self) -> u64 { @hash }
}

LongText is Entry {
  fn key(self) -> u64 { @hash }
}

const no_short_text = ShortText { hash: 0 }
const no_long_text = LongText { hash: 0, page: 0, start: 0 }

// A mask for each number of a u64's lowest bytes.
const low_bytes: [u64; 9] = tables.filled_by(count => u64((i128(1) << (8 * count)) - 1))

// A short hash's best bits are its highest, so some of those are brought round to choose the shard.
inline fn short_key(bytes: [u8], span: Span, seed: Seed) -> u64 {
  proved require span.size <= max_short_size
  claim result == key_of(span.text_in(bytes), seed)

  proof loads_characters(bytes, span)
  characters = bytes.load_le64(span.start) & low_bytes[span.size]
  text_hashes.short_hash(characters, seed).rotate_left(shard_bits)
}

// One bit is always set, since a key can't be zero.
inline fn long_key(text: [u8], seed: Seed) -> u64 {
  require text.size > max_short_size
  claim never panics

  text_hashes.long_hash(text, seed) | shard_count
}

inline fn long_key_at(bytes: [u8], span: Span, seed: Seed) -> u64 {
  claim result == key_of(span.text_in(bytes), seed) and result != 0

  long_key(span.text(bytes), seed)
}

// A string's text has no zeros, and isn't empty.
pub spec fn is_text(text: [u8]) -> Bool { 0 < text.size <= Size.max_items() and not text.has(0) }

pub spec fn are_texts(bytes: [u8], strings: [Span]) -> Bool {
  every span in strings {
    span.start + span.size <= bytes.size and is_text(span.text_in(bytes))
  }
}

// Strings are taken in batches, with a mask of the short ones and a mask of the long ones. That
// saves a branch for each, which would often be guessed wrong.
const batch_size = 64

inline fn short_and_long(batch: [Span]) -> (u64, u64) {
  require 0 < batch.size <= batch_size

  claim marks_short(result.0, batch)
  claim every k in 0..64 {
    has_bit(result.1, k) == (k < batch.size and batch[k].size > max_short_size)
  }

  var short: u64 = 0
  for span in reverse batch { short = (short <<% 1) | u64(span.size <= max_short_size) }

  (short, ~short & (u64.max_value() >> (batch_size - batch.size)))
}

// Machine code has the same few short runs over and over, so each core remembers the latest keys,
// in a table that's small enough for its own cache.
const recent_count = 1 << 14

inline fn recent_slot(key: u64) -> Size { Size(key.mul_high(recent_count)) }

// Works out the keys of a batch's short strings, and returns a mask of those that aren't recent.
inline fn short_keys(
  bytes: [u8],
  batch: [Span],
  short: u64,
  seed: Seed,
  recent: [u64],
  edit keys: [u64; batch_size],
) -> u64 {
  require recent.size == recent_count
  proved require marks_short(short, batch)
  claim every k in 0..64 {
    keys[k] == if has_bit(short, k) { key_at(bytes, batch, k, seed) } else { (old keys)[k] }
  }

  claim every k in 0..64 {
    has_bit(result, k) == (has_bit(short, k) and recent[recent_slot(keys[k])] != keys[k])
  }

  var unseen: u64 = 0
  for i in set_bits(short) {
    invariant every k in 0..64 {
      keys[k]
        == if has_bit(short, k) and k < _rest.from {
          key_at(bytes, batch, k, seed)
        } else {
          (old keys)[k]
        }
    }

    invariant every k in 0..64 {
      has_bit(unseen, k)
        == (has_bit(short, k) and k < _rest.from and recent[recent_slot(keys[k])] != keys[k])
    }

    keys[i] = short_key(bytes, batch[i], seed)
    unseen = with_bit(unseen, i, recent[recent_slot(keys[i])] != keys[i])
  }

  unseen
}

inline fn with_bit(mask: u64, bit: masks.Lane64, is_set: Bool) -> u64 {
  claim every k in 0..64 {
    has_bit(result, k) == (has_bit(mask, k) or (is_set and k == bit))
  }

  mask | (u64(is_set) << bit)
}

// One shard's entries. They're in lists of a fixed size, so that none is copied as it grows.
type Entries<T: Plain> { full: List<List<T>> = [], latest: List<T> = [] }

const entries_per_list = 1024

spec fn Entries.all(self) -> [T] { @full.flat_map(list => list) + @latest }

inline fn Entries.push(edit self, entry: T) {
  claim identical(@all(), (old self).all() + [entry])

  if @latest.size == entries_per_list {
    @full.push(@latest.take())
    @latest.reserve_exact(entries_per_list)
  }

  @latest.push(entry)
}

fn Entries.into_lists(take self) -> List<List<T>> {
  claim identical(result.flat_map(list => list), (old self).all())

  @full.push(@latest.take())
  take @full
}

// Collects some of the previous build's texts, on one core.
pub type Collector {
  seed: Seed,
  recent: List<u64> = List.filled(recent_count, 0),
  short: List<Entries<ShortText>> = List.filled(shard_count, Entries {}),
  long: List<Entries<LongText>> = List.filled(shard_count, Entries {}),
  pages: Pages = Pages.new(),
  pub readonly texts: ProofOnly<List<List<u8>>> = proof_only([]),
}
  claim @short.size == shard_count and @long.size == shard_count
  claim every text in @texts { is_text(text) }
  claim are_known_keys(@recent, @texts, @seed)
  claim every shard, entries in @short { lists_short(entries.all(), shard, @texts, @seed) }
  claim every shard, entries in @long {
    lists_long(entries.all(), shard, @texts, @seed, @pages.all_taken())
  }
  claim keeps_long(@pages.all_taken(), @texts)

pub fn Collector.new(seed: Seed) -> Collector {
  claim result.texts.is_empty()

  Collector { seed }
}

inline fn Collector.add_short(edit self, key: u64, text: ProofOnly<List<u8>>) {
  proved require is_text(text) and text.size <= max_short_size and key == key_of(text, @seed)
  claim @texts == old @texts + [text] and @seed == old @seed

  @recent[recent_slot(key)] = key
  @short[shard_of(key)].push(ShortText { hash: key })
  @texts = proof_only(@texts + [text])
  prove every shard, entries in @short { lists_short(entries.all(), shard, @texts, @seed) } by {
    short_after_one_more((old @short)[shard].all(), entries.all(), shard, old @texts, text, @seed)
  }

  prove every shard, entries in @long {
    lists_long(entries.all(), shard, @texts, @seed, @pages.all_taken())
  } by {
    long_after_short(entries.all(), shard, old @texts, text, @seed, @pages.all_taken())
  }
}

// Copies a text to the end of the pages, with a zero after it.
inline fn keep_text(edit pages: Pages, bytes: [u8], span: Span) -> (Size, Size) {
  claim is_appended(
    pages.all_taken(),
    (old pages).all_taken(),
    result.0,
    result.1,
    span.text_in(bytes),
  )

  (page, start) = pages.allot(span.size + 1)
  edit kept = pages.page(page)
  spans.copy_in_steps(bytes, span.start, span.size, edit kept, start)
  kept[start + span.size] = 0
  (page, start)
}

inline fn Collector.add_long(edit self, key: u64, bytes: [u8], span: Span) {
  spec text = span.text_in(bytes)
  proved require is_text(text) and text.size > max_short_size and key == key_of(text, @seed)
  claim @texts == old @texts + [text] and @seed == old @seed

  (page, start) = keep_text(edit @pages, bytes, span)
  entry = LongText { hash: key, page: u32(page), start: u32(start) }
  @long[shard_of(key)].push(entry)
  @texts = proof_only(@texts + [text])

  prove every shard, entries in @long {
    lists_long(entries.all(), shard, @texts, @seed, @pages.all_taken())
  } by {
    long_after_long(
      (old @long)[shard].all(),
      entries.all(),
      shard,
      old @texts,
      text,
      @seed,
      (old @pages).all_taken(),
      @pages.all_taken(),
      entry,
    )
  }

  proof pages_after_long(
    (old @pages).all_taken(),
    @pages.all_taken(),
    page,
    start,
    old @texts,
    text,
  )
}

// The lists have the same texts, however often and in whatever order.
pub spec fn are_same_texts(a: [List<u8>], b: [List<u8>]) -> Bool {
  (every text in a { b.has(text) }) and every text in b { a.has(text) }
}

pub spec fn texts_of(bytes: [u8], strings: [Span]) -> [List<u8>] {
  strings.map(span => span.text_in(bytes))
}

inline fn Collector.add_batch(edit self, bytes: [u8], batch: [Span], edit keys: [u64; batch_size]) {
  require 0 < batch.size <= batch_size
  proved require are_texts(bytes, batch)
  spec all = old @texts + texts_of(bytes, batch)
  claim are_same_texts(@texts, all) and @seed == old @seed

  seed = @seed
  (short, long) = short_and_long(batch)
  unseen = short_keys(bytes, batch, short, seed, @recent, edit keys)
  prove every k, span in batch {
    has_bit(long, k) or has_bit(unseen, k) or @texts.has(span.text_in(bytes))
  } by {
    if has_bit(short, k) and not has_bit(unseen, k) {
      recent_is_known(@recent, recent_slot(keys[k]), @texts, span.text_in(bytes), seed)
    }
  }

  for i in set_bits(unseen) {
    invariant every k, span in batch {
      has_bit(long, k)
        or (has_bit(unseen, k) and k >= _rest.from)
        or @texts.has(span.text_in(bytes))
    }

    prove i < batch.size and texts_of(bytes, batch)[i] == batch[i].text_in(bytes)
    @add_short(keys[i], proof_only(batch[i].text_in(bytes)))
  }

  for i in set_bits(long) {
    invariant (every text in @texts { all.has(text) })
      and every text in old @texts { @texts.has(text) }
    invariant every k, span in batch {
      (has_bit(long, k) and k >= _rest.from) or @texts.has(span.text_in(bytes))
    }

    @add_long(long_key_at(bytes, batch[i], seed), bytes, batch[i])
  }
}

pub simd fn Collector.add(edit self, bytes: [u8], strings: [Span]) {
  proved require are_texts(bytes, strings)
  claim are_same_texts(@texts, old @texts + texts_of(bytes, strings))

  var keys = [u64(0); batch_size], first: Size = 0
  while first < strings.size {
    invariant first <= strings.size
      and are_same_texts(@texts, old @texts + texts_of(bytes, strings[..first]))

    end = min(first + batch_size, strings.size)
    prove texts_of(bytes, strings[..end])
      == texts_of(bytes, strings[..first]) + texts_of(bytes, strings[first..end])
    @add_batch(bytes, strings[first..end], edit keys)
    first = end
  }
}

type Shard { short: Table<ShortText>, long: Table<LongText> }

// All of the previous build's texts.
pub type Known {
  seed: Seed,
  shards: List<Shard>,
  pages: List<List<u8>>,
  pub readonly texts: ProofOnly<List<List<u8>>>,
} where shards.size == shard_count
  claim every text in @texts { is_text(text) }
  claim every number, shard in @shards { shard.finds(number, @texts, @seed, all_taken(@pages)) }
  claim keeps_long(all_taken(@pages), @texts)

// One collector's entries for one shard. The long ones count pages from the collector's first.
type ShardPart { short: Entries<ShortText>, long: Entries<LongText>, first_page: u32 }

inline fn renumber_list(edit list: [LongText], first_page: u32) {
  claim list == renumbered(old list, first_page)

  for edit text in list { text.page += first_page }
}

fn renumber_pages(edit lists: [List<LongText>], first_page: u32) {
  claim lists.flat_map(list => list) == renumbered((old lists).flat_map(list => list), first_page)

  for edit list in lists { renumber_list(edit list, first_page) }

  proof renumbered_together(lists, old lists, first_page)
}

fn Shard.new(take parts: List<ShardPart>) -> Shard {
  claim result.is_made_of(old parts)

  var short = List<List<ShortText>>(), long = List<List<LongText>>()
  for done, part in take parts {
    invariant short.flat_map(list => list) == short_in((old parts)[..done])
    invariant long.flat_map(list => list) == long_in((old parts)[..done])

    var lists = (take part.long).into_lists()
    renumber_pages(edit lists, part.first_page)
    long.append(lists)
    short.append((take part.short).into_lists())
  }

  Shard { short: Table.new(short, no_short_text), long: Table.new(long, no_long_text) }
}

pub fn Known.new(take collectors: List<Collector>, seed: Seed) -> Known {
  require collectors.all(collector => collector.seed == seed)
  claim result.texts == (old collectors).flat_map(collector => collector.texts)

  var by_shard = List.filled(shard_count, List<ShardPart>())
  var pages = List<List<u8>>()
  var page_count: u32 = 0
  spec var texts = List<List<u8>>()
  for collector in take collectors {
    invariant page_count == pages.size and keeps_long(all_taken(pages), texts)
    invariant by_shard.size == shard_count
      and every shard, parts in by_shard { are_listed(parts, shard, texts, seed, all_taken(pages)) }

    spec own = collector
    spec (earlier, earlier_pages) = (by_shard, all_taken(pages))
    var Collector { short, long, pages: own_pages, .. } = take collector
    for shard in 0..shard_count {
      invariant by_shard.size == shard_count
        and short.size == shard_count
        and long.size == shard_count

      invariant every s in 0..shard {
        by_shard[s]
          == earlier[s]
            + [ShardPart { short: own.short[s], long: own.long[s], first_page: page_count }]
      }

      by_shard[shard].push(ShardPart {
        short: replace(edit short[shard], Entries {}),
        long: replace(edit long[shard], Entries {}),
        first_page: page_count,
      })
    }

    pages.append(own_pages.into_list())
    page_count = u32(pages.size)
    prove all_taken(pages) == earlier_pages + own.pages.all_taken()
    prove every shard, parts in by_shard {
      are_listed(parts, shard, texts + own.texts, seed, all_taken(pages))
    } by {
      one_more_part(
        earlier[shard],
        parts[parts.size - 1],
        shard,
        texts,
        own.texts,
        seed,
        earlier_pages,
        own.pages.all_taken(),
      )
    }

    spec texts = texts + own.texts
  }

  // Each shard's lists are dropped as soon as it has its tables.
  spec listed = by_shard
  bounds = List.filled_by(shard_count + 1, shard => shard)
  shards = parallel.map_parts(edit by_shard, bounds, (_, edit one) => Shard.new(one[0].take()))
  prove every number, shard in shards { shard.is_made_of(listed[number]) }
  prove every number, shard in shards { shard.finds(number, texts, seed, all_taken(pages)) } by {
    shard_finds(shard, listed[number], number, texts, seed, all_taken(pages))
  }

  Known { seed, shards, pages, texts: proof_only(texts) }
}

// Says whether the span has the text that's at the start of `kept`.
inline fn is_same_text(bytes: [u8], span: Span, kept: [u8]) -> Bool {
  claim result == appears_at(kept, span.text_in(bytes) + [0], 0)
  proved require span.start + span.size <= bytes.size

  var at: Size = 0
  loop {
    invariant at <= span.size
      and at <= kept.size
      and every i in 0..at { bytes[span.start + i] == kept[i] }

    (ours, theirs) = (bytes[span.start + at..][..copy_step], kept[at..at + copy_step])
    differences = masks.bitmask_x32(k => ours[k] != theirs[k])

    if at + copy_step >= span.size {
      return at + differences.trailing_zeros() >= span.size and kept[span.size] == 0
    }

    if differences != 0 { return false }
    at += copy_step
  }
}

// A table keeps one text for each key, so in the rare case that two have the same key, this looks
// through all of them.
fn Known.search_pages(self, text: [u8]) -> Bool {
  proved require text.size > max_short_size
  claim result == @texts.has(text)

  for number, page in @pages {
    invariant every earlier in 0..number { not all_taken(@pages)[earlier].parts(0).has(text) }

    is_here = page[..page.size - copy_step].split(0).has(text)
    prove is_here == all_taken(@pages)[number].parts(0).has(text)
    if is_here { return true }
  }

  false
}

// `entry` is what the table has for the span's key.
inline fn Known.has_long(self, bytes: [u8], span: Span, entry: LongText) -> Bool {
  spec text = span.text_in(bytes)
  proved require span.start + span.size <= bytes.size
    and is_text(text)
    and text.size > max_short_size
  proved require @is_entry_for(text, entry)
  claim result == @texts.has(text)

  entry.hash != 0
    and (is_same_text(bytes, span, @pages[entry.page][Int(entry.start)..])
      or @search_pages(span.text(bytes)))
}

// The keys that one core has lately found in one `Known`, so that it needn't look them up again.
pub type KeyCache { recent: List<u64> = List.filled(recent_count, 0) }

pub spec fn KeyCache.is_for(self, known: Known) -> Bool {
  are_known_keys(@recent, known.texts, known.seed)
}

pub fn KeyCache.new() -> KeyCache { KeyCache {} }

// Works out the keys of a batch's long strings.
inline fn Known.long_keys(
  self,
  bytes: [u8],
  batch: [Span],
  long: u64,
  edit keys: [u64; batch_size],
) {
  claim every k in 0..64 {
    if has_bit(long, k) { keys[k] == key_at(bytes, batch, k, @seed) and keys[k] != 0 }
  }

  for i in set_bits(long) {
    invariant every k in 0.._rest.from {
      if has_bit(long, k) { keys[k] == key_at(bytes, batch, k, @seed) and keys[k] != 0 }
    }

    keys[i] = long_key_at(bytes, batch[i], @seed)
    @shards[shard_of(keys[i])].long.prefetch(keys[i])
  }
}

// Looks up the keys of a batch's long strings.
inline fn Known.find_long(
  self,
  batch: [Span],
  long: u64,
  keys: [u64; batch_size],
  edit entries: [LongText; batch_size],
) {
  claim every k in 0..64 {
    if has_bit(long, k) { @is_found(keys[k], entries[k]) }
  }

  for i in set_bits(long) {
    invariant every k in 0.._rest.from {
      if has_bit(long, k) { @is_found(keys[k], entries[k]) }
    }

    entries[i] = @shards[shard_of(keys[i])].long.find(keys[i])
    if @pages.get(entries[i].page) is some(page) {
      for at in [0, 64, 128, 192] {
        page.prefetch(Int(entries[i].start) + min(at, batch[i].size))
      }
    }
  }
}

// Returns a mask of the `unseen` keys that aren't known, and remembers those that are.
inline fn KeyCache.new_short(edit self, unseen: u64, keys: [u64; batch_size], known: Known) -> u64 {
  proved require @is_for(known) and every k in 0..64 {
    if has_bit(unseen, k) { keys[k] != 0 }
  }

  claim @is_for(known)
  claim every k in 0..64 {
    has_bit(result, k)
      == (has_bit(unseen, k) and not is_short_key(keys[k], known.texts, known.seed))
  }

  var new: u64 = 0
  for i in set_bits(unseen) {
    invariant _rest.mask == unseen and @is_for(known)
    invariant every k in 0..64 {
      has_bit(new, k)
        == (has_bit(unseen, k)
          and k < _rest.from
          and not is_short_key(keys[k], known.texts, known.seed))
    }

    proof short_lookup(known, keys[i])
    known_key = known.shards[shard_of(keys[i])].short.find(keys[i]).hash
    @recent[recent_slot(known_key)] = known_key
    new = with_bit(new, i, known_key == 0)
  }

  new
}

// Returns a mask of the long strings that aren't known.
inline fn Known.new_long(
  self,
  bytes: [u8],
  batch: [Span],
  long: u64,
  entries: [LongText; batch_size],
) -> u64 {
  proved require are_texts(bytes, batch)
  proved require every k in 0..64 {
    if has_bit(long, k) {
      k < batch.size
        and batch[k].size > max_short_size
        and @is_entry_for(batch[k].text_in(bytes), entries[k])
    }
  }

  claim every k in 0..64 {
    has_bit(result, k) == (has_bit(long, k) and @lacks(bytes, batch, k))
  }

  var new: u64 = 0
  for i in set_bits(long) {
    invariant every k in 0..64 {
      has_bit(new, k) == (has_bit(long, k) and k < _rest.from and @lacks(bytes, batch, k))
    }

    new = with_bit(new, i, not @has_long(bytes, batch[i], entries[i]))
  }

  new
}

// Returns a mask of a batch's new strings. `keys` and `entries` are only scratch space.
//
// Nearly every lookup of a long text misses the cache twice. So each step is done for a whole
// batch, and prefetches what a later step needs.
inline fn KeyCache.mark_new(
  edit self,
  bytes: [u8],
  batch: [Span],
  known: Known,
  edit keys: [u64; batch_size],
  edit entries: [LongText; batch_size],
) -> u64 {
  require 0 < batch.size <= batch_size
  proved require are_texts(bytes, batch) and @is_for(known)
  claim @is_for(known) and every k in 0..64 { has_bit(result, k) == known.lacks(bytes, batch, k) }

  (short, long) = short_and_long(batch)
  known.long_keys(bytes, batch, long, edit keys)
  unseen = short_keys(bytes, batch, short, known.seed, @recent, edit keys)
  prove every k in 0..64 {
    if has_bit(short, k) {
      keys[k] != 0
        and known.lacks(bytes, batch, k)
          == (has_bit(unseen, k) and not is_short_key(keys[k], known.texts, known.seed))
    }
  } by {
    key_decides(batch[k].text_in(bytes), known.texts, known.seed)
  }

  for i in set_bits(unseen) { known.shards[shard_of(keys[i])].short.prefetch(keys[i]) }
  known.find_long(batch, long, keys, edit entries)
  prove every k in 0..64 {
    if has_bit(long, k) { known.is_entry_for(batch[k].text_in(bytes), entries[k]) }
  } by {
    long_lookup(known, batch[k].text_in(bytes), entries[k])
  }

  new_short = @new_short(unseen, keys, known)
  new_long = known.new_long(bytes, batch, long, entries)

  new_short | new_long
}

pub spec fn Known.new_among(self, bytes: [u8], strings: [Span]) -> [Span] {
  strings.filter(span => not @texts.has(span.text_in(bytes)))
}

// Returns the strings whose text isn't known.
pub simd fn KeyCache.only_new(edit self, bytes: [u8], strings: [Span], known: Known) -> List<Span> {
  proved require are_texts(bytes, strings) and @is_for(known)
  claim result == known.new_among(bytes, strings) and @is_for(known)

  var found = List<Span>(), keys = [u64(0); batch_size], entries = [no_long_text; batch_size]
  var first: Size = 0
  while first < strings.size {
    batch = strings[first..min(first + batch_size, strings.size)]
    new = @mark_new(bytes, batch, known, edit keys, edit entries)
    spec earlier = found
    for i in set_bits(new) {
      invariant _rest.mask == new and found == earlier + marked(batch, new, _rest.from)

      found.push(batch[i])
    }

    proof marked_are_new(known, bytes, batch, new, 64)
    first += batch.size
  }

  found
}
