// Why the scanner finds just what a plain scan does. The masks of characters give the masks of
// edges, those give the list of edges, and each two edges in that list are the ends of one run.
part of scanner

// The last byte of a character is at `at`.
spec fn ends_char(file: [u8], encoding: Encoding, at: Int) -> Bool {
  has_char_at(file, at + 1 - encoding.width, encoding)
}

// Where the block that has this place in a slab's `Masks` starts.
spec fn block_start(slab_start: Int, place: Int) -> Int { slab_start + (place - 1) * block_size }

spec fn marks_chars(mask: u64, file: [u8], encoding: Encoding, base: Int) -> Bool {
  opaque

  every k in 0..64 { has_bit(mask, k) == ends_char(file, encoding, base + k) }
}

spec fn marks_zeros(mask: u64, file: [u8], base: Int) -> Bool {
  opaque

  every k in 0..64 {
    has_bit(mask, k) == (0 <= base + k < file.size and file[base + k] == 0)
  }
}

spec fn marks_slab(characters: Masks, file: [u8], encoding: Encoding, start: Int) -> Bool {
  every b in 0..=blocks_per_slab {
    marks_chars(characters[b], file, encoding, block_start(start, b))
  }
}

proof fn chars_behind(
  previous: u64,
  mask: u64,
  file: [u8],
  encoding: Encoding,
  base: Int,
  distance: Int,
  k: Int,
) {
  require 0 < distance < 64, 0 <= k < 64
  require marks_chars(previous, file, encoding, base - 64), marks_chars(mask, file, encoding, base)
  claim has_bit(behind(previous, mask, distance), k)
    == ends_char(file, encoding, base + k - distance)
}

proof fn wide_from_zeros(previous: u64, narrow: u64, zeros: u64, file: [u8], base: Int) {
  require marks_chars(previous, file, :narrow, base - 64), marks_chars(narrow, file, :narrow, base)
  require marks_zeros(zeros, file, base)
  claim marks_chars(zeros & behind(previous, narrow, 1), file, :wide, base)
}

// `row_length` characters in a row end at `at`.
spec fn ends_row(file: [u8], encoding: Encoding, row_length: RowLength, at: Int) -> Bool {
  ends_char(file, encoding, at)
    and ends_char(file, encoding, at - encoding.width)
    and (row_length < 3 or ends_char(file, encoding, at - 2 * encoding.width))
    and (row_length < 4 or ends_char(file, encoding, at - 3 * encoding.width))
}

spec fn is_edge(file: [u8], encoding: Encoding, row_length: RowLength, at: Int) -> Bool {
  opaque

  ends_row(file, encoding, row_length, at)
    != ends_row(file, encoding, row_length, at - encoding.width)
}

spec fn marks_edges(
  mask: u64,
  file: [u8],
  encoding: Encoding,
  row_length: RowLength,
  base: Int,
) -> Bool {
  opaque

  every k in 0..64 {
    has_bit(mask, k) == is_edge(file, encoding, row_length, base + k)
  }
}

proof fn edge_bit(previous: u64, mask: u64, width: Width, row_length: RowLength, k: Int) {
  require 0 <= k < 64
  claim has_bit(edges_of(previous, mask, width, row_length), k)
    == (has_bit(behind(previous, mask, width), k)
      and has_bit(behind(previous, mask, min(2, row_length - 1) * width), k)
      and has_bit(behind(previous, mask, (row_length - 1) * width), k)
      and has_bit(behind(previous, mask, row_length * width), k) != has_bit(mask, k))

  cases width, row_length
}

proof fn edges_from_chars(
  previous: u64,
  mask: u64,
  file: [u8],
  encoding: Encoding,
  row_length: RowLength,
  base: Int,
) {
  require marks_chars(previous, file, encoding, base - 64), marks_chars(mask, file, encoding, base)
  claim marks_edges(
    edges_of(previous, mask, encoding.width, row_length),
    file,
    encoding,
    row_length,
    base,
  )

  width = encoding.width
  prove every k in 0..64 {
    has_bit(edges_of(previous, mask, width, row_length), k)
      == is_edge(file, encoding, row_length, base + k)
  } by {
    edge_bit(previous, mask, width, row_length, k)
    chars_behind(previous, mask, file, encoding, base, (row_length - 1) * width, k)
  }
}

spec fn edges_in(
  file: [u8],
  encoding: Encoding,
  row_length: RowLength,
  from: Int,
  to: Int,
) -> [Int] {
  opaque

  range_list(from, to).filter(at => is_edge(file, encoding, row_length, at))
}

proof fn edges_join(
  file: [u8],
  encoding: Encoding,
  row_length: RowLength,
  from: Int,
  middle: Int,
  to: Int,
) {
  require from <= middle <= to
  claim edges_in(file, encoding, row_length, from, to)
    == edges_in(file, encoding, row_length, from, middle)
      + edges_in(file, encoding, row_length, middle, to)

  prove range_list(from, to) == range_list(from, middle) + range_list(middle, to)
}

// The offsets of the bits that are set in a slab's first `count` masks.
spec fn offsets_of(edges: [u64], slab_start: Int, count: Int) -> [Int] {
  if not 0 < count <= edges.size { return [] }
  start = slab_start + (count - 1) * block_size
  offsets_of(edges, slab_start, count - 1)
    + bit_lists.positions(edges[count - 1]).map(k => start + k)
}

proof fn skip_idle(edges: [u64], slab_start: Int, from: Int, to: Int) {
  require 0 <= from <= to <= edges.size, every b in from..to { edges[b] == 0 }
  claim offsets_of(edges, slab_start, to) == offsets_of(edges, slab_start, from)

  if from < to { skip_idle(edges, slab_start, from, to - 1) }
}

proof fn offsets_are_edges(
  edges: [u64],
  file: [u8],
  encoding: Encoding,
  row_length: RowLength,
  slab_start: Int,
  count: Int,
) {
  require 0 <= count <= edges.size
  require every b in 0..count {
    marks_edges(edges[b], file, encoding, row_length, slab_start + b * block_size)
  }

  claim offsets_of(edges, slab_start, count)
    == edges_in(file, encoding, row_length, slab_start, slab_start + count * block_size)

  if count > 0 {
    start = slab_start + (count - 1) * block_size
    offsets_are_edges(edges, file, encoding, row_length, slab_start, count - 1)
    bit_lists.positions_are_a_filter(
      edges[count - 1],
      start,
      at => is_edge(file, encoding, row_length, at),
    )
    edges_join(file, encoding, row_length, slab_start, start, start + block_size)
  }
}

// The run between two edges. The limits only make it a Run for any numbers.
spec fn run_between(first: Int, second: Int, encoding: Encoding, row_length: RowLength) -> Run {
  Run {
    start: min(max(first - (row_length * encoding.width - 1), 0), 1 << 56),
    end: min(max(second - (encoding.width - 1), 0), 1 << 56),
    encoding,
  }
}

spec fn runs_of(edges: [Int], encoding: Encoding, row_length: RowLength) -> [Run] {
  claim result.size == edges.size / 2
  claim every i in 0..result.size {
    result[i] == run_between(edges[2 * i], edges[2 * i + 1], encoding, row_length)
  }

  range_list(0, edges.size / 2)
    .map(i => run_between(edges[2 * i], edges[2 * i + 1], encoding, row_length))
}

// A row of characters ends in the character's width before `at`, so the next edge closes a run.
spec fn is_open(file: [u8], encoding: Encoding, row_length: RowLength, at: Int) -> Bool {
  ends_row(file, encoding, row_length, at - 1)
    or ends_row(file, encoding, row_length, at - encoding.width)
}

// The run has whole characters, and none just before it.
spec fn begins_candidate(run: Run, file: [u8], row_length: RowLength) -> Bool {
  run.is_text_in(file)
    and run.end - run.start >= row_length * run.encoding.width
    and not has_char_at(file, run.start - run.encoding.width, run.encoding)
}

// What the edges before `at` say, and nothing later can change.
spec fn is_scanned(
  edges: [Int],
  file: [u8],
  encoding: Encoding,
  row_length: RowLength,
  at: Int,
) -> Bool {
  opaque

  (every edge in edges { encoding.width <= edge < at })
    and (every i in 0..edges.size / 2 {
      edges[2 * i] >= row_length * encoding.width - 1
        and run_between(edges[2 * i], edges[2 * i + 1], encoding, row_length)
          .is_candidate_in(file, row_length)
    })
    and (every j in 0..edges.size, i in 0..j { edges[i] < edges[j] })
    and (edges.size % 2 == 1) == is_open(file, encoding, row_length, at)
    and (edges.size % 2 == 0 or is_opened(edges[edges.size - 1], file, encoding, row_length, at))
}

// The run that this edge opens goes on as far as the scan has got.
spec fn is_opened(
  edge: Int,
  file: [u8],
  encoding: Encoding,
  row_length: RowLength,
  at: Int,
) -> Bool {
  next = if ends_row(file, encoding, row_length, at - encoding.width) { at } else { at + 1 }
  edge >= row_length * encoding.width - 1
    and begins_candidate(run_between(edge, next, encoding, row_length), file, row_length)
}

proof fn scanned_so_far(file: [u8], encoding: Encoding, row_length: RowLength, at: Int) {
  require file.size <= 1 << 48, at >= 0
  claim is_scanned(edges_in(file, encoding, row_length, 0, at), file, encoding, row_length, at)

  if at > 0 {
    scanned_so_far(file, encoding, row_length, at - 1)
    edges_join(file, encoding, row_length, 0, at - 1, at)
    prove range_list(at - 1, at) == [at - 1]
  }
}

proof fn candidate_has_an_edge(run: Run, file: [u8], row_length: RowLength) {
  require run.is_candidate_in(file, row_length)
  claim is_edge(file, run.encoding, row_length, run.start + row_length * run.encoding.width - 1)
  claim ends_char(file, run.encoding, run.start + row_length * run.encoding.width - 1)
}

proof fn candidate_is_listed(edges: [Int], file: [u8], row_length: RowLength, at: Int, run: Run) {
  require file.size <= 1 << 48, at >= file.size + 2, run.is_candidate_in(file, row_length)
  require edges == edges_in(file, run.encoding, row_length, 0, at),
    is_scanned(edges, file, run.encoding, row_length, at)
  claim runs_of(edges, run.encoding, row_length).has(run)

  encoding = run.encoding
  edge = run.start + row_length * encoding.width - 1
  candidate_has_an_edge(run, file, row_length)
  prove range_list(0, at)[edge] == edge
  if edges.find(edge) is some(i) {
    found = runs_of(edges, encoding, row_length)[i / 2]
    prove found.is_candidate_in(file, row_length) and found.encoding == encoding
  }
}

proof fn edges_give_candidates(
  edges: [Int],
  file: [u8],
  encoding: Encoding,
  row_length: RowLength,
  at: Int,
) {
  require file.size <= 1 << 48,
    at >= file.size + 2,
    edges == edges_in(file, encoding, row_length, 0, at)
  claim are_all_candidates(runs_of(edges, encoding, row_length), file, encoding, row_length)

  scanned_so_far(file, encoding, row_length, at)
  found = runs_of(edges, encoding, row_length)
  prove every run: Run {
    if run.encoding == encoding and run.is_candidate_in(file, row_length) { found.has(run) }
  } by {
    candidate_is_listed(edges, file, row_length, at, run)
  }

  prove every j in 0..found.size, i in 0..j { found[i].end < found[j].start } by {
    runs.candidates_are_apart(found[i], found[j], file, row_length)
  }
}

proof fn long_ones_are_all(
  found: [Run],
  file: [u8],
  encoding: Encoding,
  row_length: RowLength,
  min_length: Int,
) {
  require are_all_candidates(found, file, encoding, row_length), min_length >= row_length
  claim are_all_candidates(found.filter(run => run.is_long(min_length)), file, encoding, min_length)

  filter_is(found, run => run.is_long(min_length))
}
