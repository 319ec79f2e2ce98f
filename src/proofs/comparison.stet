// What the lists, tables and pages have to hold for a list of texts, and why they go on holding it.
part of comparison

spec fn key_of(text: [u8], seed: Seed) -> u64 {
  opaque

  if text.size > Size.max_items() { return 1 }
  if text.size > max_short_size { return long_key(text, seed) }
  text_hashes.short_hash(u64(little_endian(text).floor_mod(1 << 64)), seed).rotate_left(shard_bits)
}

spec fn key_at(bytes: [u8], batch: [Span], k: Int, seed: Seed) -> u64 {
  if batch.get(k) is some(span) { key_of(span.text_in(bytes), seed) } else { 0 }
}

spec fn marks_short(mask: u64, batch: [Span]) -> Bool {
  every k in 0..64 {
    has_bit(mask, k) == (k < batch.size and batch[k].size <= max_short_size)
  }
}

proof fn loads_characters(bytes: [u8], span: Span) {
  require span.size <= max_short_size, bytes.size <= Size.max_items()
  claim if span.start + 8 <= bytes.size {
    bytes.load_le64(span.start) & low_bytes[span.size] == little_endian(span.text_in(bytes))
  }

  if span.start + 8 <= bytes.size {
    (text, rest) = (span.text_in(bytes), bytes[span.start + span.size..span.start + 8])
    loads_64(bytes, span.start)
    low_bytes_come_first(text, rest)
    masks_low_bytes(bytes.load_le64(span.start), span.size)
  }
}

proof fn masks_low_bytes(word: u64, count: Int) {
  require 0 <= count <= 8
  claim word & low_bytes[count] == word % pow256(count)
}

proof fn low_bytes_come_first(text: [u8], rest: [u8]) {
  require text.size <= 8
  claim little_endian(text + rest) % pow256(text.size) == little_endian(text)

  if text.size > 0 { low_bytes_come_first(text[1..], rest) }
}

proof fn same_number_same_text(a: [u8], b: [u8]) {
  require not a.has(0), not b.has(0)
  claim if little_endian(a) == little_endian(b) { a == b }

  if a.size > 0 and b.size > 0 { same_number_same_text(a[1..], b[1..]) }
}

proof fn rotation_can_be_undone(hash: u64) {
  claim hash.rotate_left(shard_bits).rotate_left(64 - shard_bits) == hash
}

proof fn short_keys_differ(a: [u8], b: [u8], seed: Seed) {
  require is_text(a), is_text(b), a.size <= max_short_size, b.size <= max_short_size
  claim key_of(a, seed) != 0 and (key_of(a, seed) != key_of(b, seed) or a == b)

  (x, y) = (u64(little_endian(a)), u64(little_endian(b)))
  same_number_same_text(a, b)
  text_hashes.short_hashes_differ(x, y, seed)
  rotation_can_be_undone(text_hashes.short_hash(y, seed))
}

spec fn is_short_key(key: u64, texts: [List<u8>], seed: Seed) -> Bool {
  any text in texts { text.size <= max_short_size and key_of(text, seed) == key }
}

// So a short text's key settles whether it's one of the texts.
proof fn key_decides(text: [u8], texts: [List<u8>], seed: Seed) {
  require is_text(text), text.size <= max_short_size, every other in texts { is_text(other) }
  claim key_of(text, seed) != 0 and is_short_key(key_of(text, seed), texts, seed) == texts.has(text)

  short_keys_differ(text, text, seed)
  prove every other in texts {
    if other.size <= max_short_size and key_of(other, seed) == key_of(text, seed) { other == text }
  } by {
    short_keys_differ(text, other, seed)
  }
}

spec fn are_known_keys(recent: [u64], texts: [List<u8>], seed: Seed) -> Bool {
  opaque

  every key in recent { key == 0 or is_short_key(key, texts, seed) }
}

proof fn recent_is_known(recent: [u64], slot: Int, texts: [List<u8>], text: [u8], seed: Seed) {
  require are_known_keys(recent, texts, seed), every other in texts { is_text(other) }
  require is_text(text), text.size <= max_short_size, recent.get(slot) == key_of(text, seed)
  claim texts.has(text)

  key_decides(text, texts, seed)
}

// The entries have the keys of this shard's short texts, and no other text's.
spec fn lists_short(entries: [ShortText], shard: Int, texts: [List<u8>], seed: Seed) -> Bool {
  opaque

  (every entry in entries { is_short_key(entry.hash, texts, seed) }) and every text in texts {
    if text.size <= max_short_size and shard_of(key_of(text, seed)) == shard {
      entries.has(ShortText { hash: key_of(text, seed) })
    }
  }
}

proof fn short_after_one_more(
  before: [ShortText],
  after: [ShortText],
  shard: Int,
  texts: [List<u8>],
  text: [u8],
  seed: Seed,
) {
  spec key = key_of(text, seed)
  spec added = if text.size <= max_short_size and shard_of(key) == shard {
    [ShortText { hash: key }]
  } else {
    []
  }

  require lists_short(before, shard, texts, seed), after == before + added

  claim lists_short(after, shard, texts + [text], seed)
}

spec fn all_taken(pages: [List<u8>]) -> [List<u8>] { pages.map(page => taken_of(page)) }

spec fn points_to(entry: LongText, text: [u8], pages: [List<u8>]) -> Bool {
  entry.page < pages.size and appears_at(pages[entry.page], text + [0], entry.start)
}

// The entry points to one of the texts, which has a zero after it.
spec fn is_kept(entry: LongText, texts: [List<u8>], pages: [List<u8>]) -> Bool {
  any text in texts { points_to(entry, text, pages) }
}

// The entries have the keys of this shard's long texts.
spec fn lists_long(
  entries: [LongText],
  shard: Int,
  texts: [List<u8>],
  seed: Seed,
  pages: [List<u8>],
) -> Bool {
  opaque

  (every entry in entries { is_kept(entry, texts, pages) }) and every text in texts {
    if text.size > max_short_size and shard_of(key_of(text, seed)) == shard {
      any entry in entries { entry.hash == key_of(text, seed) }
    }
  }
}

// The pages have all the long texts, each with a zero after it, and nothing else.
spec fn keeps_long(pages: [List<u8>], texts: [List<u8>]) -> Bool {
  (every page in pages {
    (page.last() else 0) == 0 and every part in page.parts(0) { part.is_empty() or texts.has(part) }
  })
    and every text in texts {
      text.size <= max_short_size or any page in pages { page.parts(0).has(text) }
    }
}

spec fn page_or_empty(pages: [List<u8>], number: Int) -> [u8] {
  if 0 <= number < pages.size { pages[number] } else { [] }
}

// The text and a zero were added at `start`, which was the end of that page.
spec fn is_appended(
  after: [List<u8>],
  before: [List<u8>],
  page: Int,
  start: Int,
  text: [u8],
) -> Bool {
  0 <= page < after.size
    and before.size <= after.size
    and start == page_or_empty(before, page).size
    and every number in 0..after.size {
      after[number] == page_or_empty(before, number) + if number == page { text + [0] } else { [] }
    }
}

proof fn long_after_short(
  entries: [LongText],
  shard: Int,
  texts: [List<u8>],
  text: [u8],
  seed: Seed,
  pages: [List<u8>],
) {
  require lists_long(entries, shard, texts, seed, pages), text.size <= max_short_size
  claim lists_long(entries, shard, texts + [text], seed, pages)
}

proof fn long_after_long(
  before: [LongText],
  after: [LongText],
  shard: Int,
  texts: [List<u8>],
  text: [u8],
  seed: Seed,
  old_pages: [List<u8>],
  pages: [List<u8>],
  entry: LongText,
) {
  require lists_long(before, shard, texts, seed, old_pages), entry.hash == key_of(text, seed)
  require is_appended(pages, old_pages, entry.page, entry.start, text)
  require after == before + if shard_of(entry.hash) == shard { [entry] } else { [] }
  claim lists_long(after, shard, texts + [text], seed, pages)
}

proof fn parts_after_text(page: [u8], text: [u8]) {
  require (page.last() else 0) == 0, not text.has(0)

  spec parts = (page + text + [0]).parts(0)
  claim parts.has(text) and every part in page.parts(0) { parts.has(part) }
  claim every part in parts { part.is_empty() or part == text or page.parts(0).has(part) }

  prove parts.size >= 2
      and parts[parts.size - 2] == text
      and parts[..parts.size - 2] + [[]] == page.parts(0)
      and parts[parts.size - 1].is_empty() by {
    if page.is_empty() {} else {
      before = page[..page.size - 1]
      prove page == before + [0] + []
    }
  }
}

proof fn pages_after_long(
  before: [List<u8>],
  after: [List<u8>],
  page: Int,
  start: Int,
  texts: [List<u8>],
  text: [u8],
) {
  require keeps_long(before, texts), is_appended(after, before, page, start, text), is_text(text)
  claim keeps_long(after, texts + [text])

  parts_after_text(page_or_empty(before, page), text)
  prove after[page] == page_or_empty(before, page) + text + [0]
  prove every number in 0..before.size, part in before[number].parts(0) {
    after[number].parts(0).has(part)
  }
}

spec fn renumbered(entries: [LongText], first_page: u32) -> [LongText] {
  entries.map(entry => LongText { ..entry, page: entry.page +% first_page })
}

proof fn renumbered_together(after: [List<LongText>], before: [List<LongText>], first_page: u32) {
  require after.size == before.size,
    every i in 0..after.size { after[i] == renumbered(before[i], first_page) }
  claim after.flat_map(list => list) == renumbered(before.flat_map(list => list), first_page)

  if after.size > 0 {
    last = after.size - 1
    renumbered_together(after[..last], before[..last], first_page)
  }
}

spec fn short_in(parts: [ShardPart]) -> [ShortText] { parts.flat_map(part => part.short.all()) }

spec fn long_in(parts: [ShardPart]) -> [LongText] {
  parts.flat_map(part => renumbered(part.long.all(), part.first_page))
}

spec fn are_listed(
  parts: [ShardPart],
  shard: Int,
  texts: [List<u8>],
  seed: Seed,
  pages: [List<u8>],
) -> Bool {
  lists_short(short_in(parts), shard, texts, seed)
    and lists_long(long_in(parts), shard, texts, seed, pages)
}

proof fn one_more_part(
  parts: [ShardPart],
  added: ShardPart,
  shard: Int,
  texts: [List<u8>],
  added_texts: [List<u8>],
  seed: Seed,
  pages: [List<u8>],
  added_pages: [List<u8>],
) {
  require are_listed(parts, shard, texts, seed, pages),
    added.first_page == pages.size,
    pages.size + added_pages.size < 1 << 32
  require lists_short(added.short.all(), shard, added_texts, seed),
    lists_long(added.long.all(), shard, added_texts, seed, added_pages)
  claim are_listed(parts + [added], shard, texts + added_texts, seed, pages + added_pages)

  long_joins(
    long_in(parts),
    added.long.all(),
    shard,
    texts,
    added_texts,
    seed,
    pages,
    added_pages,
    added.first_page,
  )
}

proof fn long_joins(
  a: [LongText],
  b: [LongText],
  shard: Int,
  a_texts: [List<u8>],
  b_texts: [List<u8>],
  seed: Seed,
  a_pages: [List<u8>],
  b_pages: [List<u8>],
  first_page: u32,
) {
  require lists_long(a, shard, a_texts, seed, a_pages), lists_long(b, shard, b_texts, seed, b_pages)
  require first_page == a_pages.size, a_pages.size + b_pages.size < 1 << 32
  claim lists_long(a + renumbered(b, first_page), shard, a_texts + b_texts, seed, a_pages + b_pages)
}

spec fn Shard.is_made_of(self, parts: [ShardPart]) -> Bool {
  @short.is_made_of(short_in(parts)) and @long.is_made_of(long_in(parts))
}

// What a lookup relies on.
spec fn Shard.finds(self, number: Int, texts: [List<u8>], seed: Seed, pages: [List<u8>]) -> Bool {
  opaque

  (every key: u64 {
    if key != 0 and shard_of(key) == number {
      @short.has_key(key) == is_short_key(key, texts, seed)
    }
  })
    and (every entry: LongText {
      if @long.holds(entry) { is_kept(entry, texts, pages) }
    })
    and every text in texts {
      key = key_of(text, seed)
      if text.size > max_short_size and key != 0 and shard_of(key) == number { @long.has_key(key) }
    }
}

proof fn shard_finds(
  shard: Shard,
  parts: [ShardPart],
  number: Int,
  texts: [List<u8>],
  seed: Seed,
  pages: [List<u8>],
) {
  require shard.is_made_of(parts), are_listed(parts, number, texts, seed, pages)
  claim shard.finds(number, texts, seed, pages)
}

// The batch has a string at `k`, and it's new.
spec fn Known.lacks(self, bytes: [u8], batch: [Span], k: Int) -> Bool {
  batch.get(k) is some(span) and not @texts.has(span.text_in(bytes))
}

spec fn Known.is_found(self, key: u64, entry: LongText) -> Bool {
  table = @shards[shard_of(key)].long
  if table.has_key(key) { entry.hash == key and table.holds(entry) } else { entry.hash == 0 }
}

// A free slot means that the text is new, and any other entry points to some known text.
spec fn Known.is_entry_for(self, text: [u8], entry: LongText) -> Bool {
  opaque

  if entry.hash == 0 { not @texts.has(text) } else { is_kept(entry, @texts, all_taken(@pages)) }
}

proof fn short_lookup(known: Known, key: u64) {
  require key != 0
  claim known.shards[shard_of(key)].short.has_key(key) == is_short_key(key, known.texts, known.seed)
}

proof fn long_lookup(known: Known, text: [u8], entry: LongText) {
  spec key = key_of(text, known.seed)

  require text.size > max_short_size, key != 0, known.is_found(key, entry)

  claim known.is_entry_for(text, entry)
}

// The strings before `end` that the mask marks.
spec fn marked(batch: [Span], mask: u64, end: Int) -> [Span] {
  decreases end

  if end <= 0 { return [] }
  marked(batch, mask, end - 1)
    + if has_bit(mask, end - 1) and end <= batch.size { [batch[end - 1]] } else { [] }
}

proof fn skips_unmarked(batch: [Span], mask: u64, from: Int, to: Int) {
  about marked(batch, mask, from), marked(batch, mask, to)
  claim if 0 <= from <= to and every k in from..to { not has_bit(mask, k) } {
    marked(batch, mask, to) == marked(batch, mask, from)
  }

  decreases to - from

  if 0 <= from < to { skips_unmarked(batch, mask, from, to - 1) }
}

proof fn marked_are_new(known: Known, bytes: [u8], batch: [Span], mask: u64, end: Int) {
  require 0 <= end <= 64, every k in 0..64 { has_bit(mask, k) == known.lacks(bytes, batch, k) }
  claim marked(batch, mask, end) == known.new_among(bytes, batch[..min(end, batch.size)])

  if end > 0 { marked_are_new(known, bytes, batch, mask, end - 1) }
}
