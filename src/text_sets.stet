// A set of texts, built for millions of lookups that each miss the cache.
//
// A text of up to eight characters is kept as a hash that no other has. A longer one is kept whole,
// and compared whole, so two texts are never taken for one. The caller works out the hashes, so
// that it can prefetch for many texts before it asks about any.

pub const max_short_size = 8

// Makes the hashes differ from run to run, so that no file can be made to fill one stretch of
// slots.
pub type Seed = u64

const odd_numbers: [u64; 3] = [0x9e37_79b9_7f4a_7c15, 0xbf58_476d_1ce4_e5b9, 0x94d0_49bb_1331_11eb]

// `characters` is a short text, padded with zeros. Each step can be undone, so only equal texts
// have equal hashes, and no text's is zero.
pub inline fn short_hash(characters: u64, seed: Seed) -> u64 {
  spread = characters *% (seed | 1)
  (spread ^ (spread >> 32)) *% odd_numbers[0]
}

inline fn mix(a: u64, b: u64) -> u64 { (a *% b) ^ a.mul_high(b) }

inline fn mix_four(hash: u64, seed: Seed, a: u64, b: u64, c: u64, d: u64) -> u64 {
  mix(a ^ seed ^ odd_numbers[0], b ^ hash) +% mix(c ^ seed ^ odd_numbers[1], d ^ hash)
}

pub inline fn long_hash(text: [u8], seed: Seed) -> u64 {
  require text.size > max_short_size

  var hash = (seed ^ u64(text.size)) *% odd_numbers[2]
  for at in 0..text.size - 32 by 32 {
    step = text[at..at + 32]
    hash = mix_four(
      hash,
      seed,
      step.load_le64(0),
      step.load_le64(8),
      step.load_le64(16),
      step.load_le64(24),
    )
  }

  // The last four words overlap as much as they have to.
  last = text.size - 8
  hash = mix_four(
    hash,
    seed,
    text.load_le64(max(last - 24, 0)),
    text.load_le64(max(last - 16, 0)),
    text.load_le64(max(last - 8, 0)),
    text.load_le64(last),
  )
  mix(hash, odd_numbers[2])
}

// A hash table with linear probing. An entry's place comes from its top bits, and zero is no entry.
type Slots { entries: List<u64> = [0, 0], count: Size = 0 }

inline fn Slots.home(self, key: u64) -> Size { Size(key.mul_high(u64(@entries.size))) }

inline fn Slots.after(self, at: Size) -> Size { (at + 1) & (@entries.size - 1) }

// Returns the place of the first entry from the key's home on that matches, or else of a free slot.
inline fn Slots.find(self, key: u64, matches: fn(u64) -> Bool) -> Size {
  var at = @home(key)
  while @entries[at] != 0 and not matches(@entries[at]) { at = @after(at) }
  at
}

// Grows until the table would be at most 5/8 full with `more` entries. Only an entry's bits in
// `key_mask` decide its place.
fn Slots.reserve(edit self, more: Size, key_mask: u64) {
  var size = @entries.size
  while 8 * (@count + more) > 5 * size { size *= 2 }
  if size == @entries.size { return }

  for entry in replace(edit @entries, List.filled(size, 0)) {
    if entry != 0 { @entries[@find(entry & key_mask, _ => false)] = entry }
  }
}

// A long text's entry has the top of its hash, a bit that's always set, the number of the page that
// has the text, and where it starts there. Pages never move, so the set grows without copying.
const page_size = 1 << 16
const in_use: u64 = 1 << 36
const tag_mask: u64 = ~(2 * in_use - 1)

pub type TextSet {
  short: Slots = Slots {},
  long: Slots = Slots {},
  // A zero follows each text. A text that's larger than a page has one to itself.
  pages: List<List<u8>> = [],
}

pub fn TextSet.new() -> TextSet { TextSet {} }

// Makes room to add this many texts. That has to come before they're added.
pub fn TextSet.reserve(edit self, short_count: Size, long_count: Size) {
  @short.reserve(short_count, u64.max_value())
  @long.reserve(long_count, tag_mask)
}

pub inline fn TextSet.prefetch_short(self, hash: u64) { @short.entries.prefetch(@short.home(hash)) }

pub inline fn TextSet.has_short(self, hash: u64) -> Bool {
  @short.entries[@short.find(hash, entry => entry == hash)] != 0
}

pub inline fn TextSet.add_short(edit self, hash: u64) {
  require @short.count + 1 < @short.entries.size

  at = @short.find(hash, entry => entry == hash)
  if @short.entries[at] != 0 { return }
  @short.entries[at] = hash
  @short.count += 1
}

// Returns the entry's text, and whatever comes after it in its page.
inline fn TextSet.text_of(self, entry: u64) -> [u8] {
  place = Int(entry & (in_use - 1))
  @pages[place / page_size][place % page_size..]
}

pub inline fn TextSet.prefetch_long(self, hash: u64) {
  @long.entries.prefetch(@long.home(hash & tag_mask))
}

// Prefetches the text that a lookup is likely to compare. It's best called after `prefetch_long`.
pub inline fn TextSet.prefetch_text(self, hash: u64, size: Size) {
  entry = @long.entries[@long.find(hash & tag_mask, entry => ((entry ^ hash) & tag_mask) == 0)]
  if entry == 0 { return }
  text = @text_of(entry)
  for at in [0, min(size, 64), min(size, 128)] { text.prefetch(at) }
}

inline fn TextSet.find_long(self, hash: u64, text: [u8]) -> Size {
  @long.find(hash & tag_mask, entry => {
    ((entry ^ hash) & tag_mask) == 0
      and @text_of(entry).get(text.size) == 0
      and @text_of(entry).starts_with(text)
  })
}

// The text can't have a zero in it.
pub inline fn TextSet.has_long(self, hash: u64, text: [u8]) -> Bool {
  @long.entries[@find_long(hash, text)] != 0
}

pub inline fn TextSet.add_long(edit self, hash: u64, text: [u8]) {
  require @long.count + 1 < @long.entries.size

  at = @find_long(hash, text)
  if @long.entries[at] != 0 { return }
  if @pages.is_empty() or @pages[@pages.size - 1].size + text.size >= page_size {
    @pages.push([])
    @pages[@pages.size - 1].reserve_exact(max(text.size + 1, page_size))
  }

  edit page = @pages[@pages.size - 1]
  start = page.size
  page.extend(text)
  page.push(0)
  place = u64((@pages.size - 1) * page_size + start)
  if place >= in_use { panic("a set has room for a million pages") }
  @long.entries[at] = (hash & tag_mask) | in_use | place
  @long.count += 1
}
