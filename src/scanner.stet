// Finds the runs of printable characters in a file, by SIMD masks with a bit for each byte.
//
// One mask marks the narrow characters, and another the zero of each wide one. Shifts then
// turn each into a mask of *edges*, which has two bits for each run that's long enough, and none
// for the many that aren't. Wide text needs just one mask for both alignments, because a wide run
// can't overlap another: one's zeros would be the other's letters.
//
// Each step is a loop of its own over a slab of the file, so that the first two are all vector
// instructions, and none has a branch for each run.
part proofs/scanner

import masks
import ./bit_lists
import ./runs { Encoding, MinLength, Run, Width, has_char_at, is_printable }

const block_size = 64
const blocks_per_slab = 256
const slab_size = blocks_per_slab * block_size

const room_per_slab = slab_size + bit_lists.step

// Pads the last block. It's neither printable nor zero, so it ends every run.
const padding: u8 = 0xff

// How many characters in a row the masks look for. They leave out the runs that have fewer.
type RowLength = Int where 2 <= it <= 4

// A mask for each block of a slab, after one for the block before the slab.
type Masks = [u64; blocks_per_slab + 1]

// One encoding's runs, in the order of the file. Only the first `edge_count` edges are in use.
pub type Candidates {
  encoding: Encoding,
  row_length: RowLength = 4,
  edges: List<Size> = [],
  edge_count: Size = 0,
}
  claim @edge_count <= @edges.size

pub inline fn Candidates.size(self) -> Size {
  claim result == @runs().size

  @edge_count / 2
}

// All the runs that `run` returns.
pub spec fn Candidates.runs(self) -> [Run] {
  opaque

  runs_of(@edges[..min(@edge_count, @edges.size)], @encoding, @row_length)
}

// The list has all of the file's candidates in this encoding, in order, and nothing else.
pub spec fn are_all_candidates(
  found: [Run],
  file: [u8],
  encoding: Encoding,
  min_length: Int,
) -> Bool {
  opaque

  (every run in found {
    run.encoding == encoding and run.is_candidate_in(file, min_length)
  })
    and (every j in 0..found.size, i in 0..j { found[i].end < found[j].start })
    and every run: Run {
      if run.encoding == encoding and run.is_candidate_in(file, min_length) { found.has(run) }
    }
}

// A character is marked at its last byte. So a run's first edge is at the last byte of its first
// `row_length` characters, and its second at the last byte of the character that would come next.
pub inline fn Candidates.run(self, number: Size) -> Run {
  claim result == @runs()[number]
  proved require number < @size()

  (pair, width) = (@edges[2 * number..2 * number + 2], @encoding.width)
  Run {
    start: pair[0] - (@row_length * width - 1),
    end: pair[1] - (width - 1),
    encoding: @encoding,
  }
}

fn Candidates.drop_shorter(edit self, min_length: MinLength) {
  claim @runs() == (old self).runs().filter(run => run.is_long(min_length))

  spec all = @runs()
  var kept: Size = 0
  for number in 0..@size() {
    invariant kept % 2 == 0 and kept <= 2 * number and @edges.size == (old @edges).size
    invariant every i in 2 * number..@edges.size { @edges[i] == (old @edges)[i] }
    invariant runs_of(@edges[..kept], @encoding, @row_length)
      == all[..number].filter(run => run.is_long(min_length))

    is_long_enough = @run(number).char_count() >= min_length
    @edges.copy_items(2 * number, kept, 2)
    prove is_long_enough == all[number].is_long(min_length)
    kept += 2 * Int(is_long_enough)
  }

  @edge_count = kept
}

// The result of the last scan. One scanner can serve for many sections.
pub type Scanner { pub readonly narrow: Candidates, pub readonly wide: Candidates }

pub fn Scanner.new() -> Scanner {
  Scanner { narrow: Candidates { encoding: :narrow }, wide: Candidates { encoding: :wide } }
}

inline fn mark_block(bytes: [u8], block: Size, edit printable: Masks, edit zeros: Masks) {
  require bytes.size == block_size, block < blocks_per_slab
  claim every other in 0..=blocks_per_slab {
    other == block + 1
      or (printable[other] == (old printable)[other] and zeros[other] == (old zeros)[other])
  }

  claim every k in 0..block_size {
    has_bit(printable[block + 1], k) == (bytes[k] is ' '..='~' | '\t')
  }

  claim every k in 0..block_size { has_bit(zeros[block + 1], k) == (bytes[k] == 0) }

  printable[block + 1] = masks.bitmask_x64(k => is_printable(bytes[k]))
  zeros[block + 1] = masks.bitmask_x64(k => bytes[k] == 0)
}

// Marks the characters in the slab at `start`, which is padded if the file ends first. The masks
// come in as those of the slab before.
inline fn mark_slab(file: [u8], start: Size, edit narrow: Masks, edit wide: Masks) {
  proved require marks_chars(narrow[blocks_per_slab], file, :narrow, start - block_size)
  proved require marks_chars(wide[blocks_per_slab], file, :wide, start - block_size)
  claim marks_slab(narrow, file, :narrow, start) and marks_slab(wide, file, :wide, start)

  rest = file[min(start, file.size)..]
  (narrow[0], wide[0]) = (narrow[blocks_per_slab], wide[blocks_per_slab])
  whole_blocks = min(rest.size / block_size, blocks_per_slab)
  spec (first_narrow, first_wide) = (narrow[0], wide[0])
  for block in 0..whole_blocks {
    invariant narrow[0] == first_narrow and wide[0] == first_wide
    invariant every b in 1..block + 1 {
      marks_chars(narrow[b], file, :narrow, block_start(start, b))
    }

    invariant every b in 1..block + 1 { marks_zeros(wide[b], file, block_start(start, b)) }

    mark_block(rest[block * block_size..][..block_size], block, edit narrow, edit wide)
  }

  if whole_blocks < blocks_per_slab {
    narrow[whole_blocks + 1..].fill(0)
    wide[whole_blocks + 1..].fill(0)
    var last = [padding; block_size]
    last[..rest.size % block_size].copy_from(rest[whole_blocks * block_size..])
    spec base = block_start(start, whole_blocks + 1)

    mark_block(last, whole_blocks, edit narrow, edit wide)
    prove marks_chars(narrow[whole_blocks + 1], file, :narrow, base)
  }

  // A zero ends a wide character if the byte before it is printable.
  for block in 0..blocks_per_slab {
    proof wide_from_zeros(
      narrow[block],
      narrow[block + 1],
      wide[block + 1],
      file,
      block_start(start, block + 1),
    )
    wide[block + 1] &= behind(narrow[block], narrow[block + 1], 1)
  }
}

// Returns a mask whose bit k is the bit of the byte that's `distance` before byte k.
inline fn behind(previous_mask: u64, mask: u64, distance: Int) -> u64 {
  require 0 < distance < 64

  (mask <<% distance) | (previous_mask >> (64 - distance))
}

// An edge is where the answer changes to "do `row_length` characters in a row end here?".
inline fn edges_of(previous_mask: u64, mask: u64, width: Width, row_length: RowLength) -> u64 {
  behind(previous_mask, mask, width)
    & behind(previous_mask, mask, min(2, row_length - 1) * width)
    & behind(previous_mask, mask, (row_length - 1) * width)
    & (behind(previous_mask, mask, row_length * width) ^ mask)
}

// Adds the edges in the slab that starts at `slab_start`. `edges` is scratch space.
inline fn Candidates.add_slab(
  edit self,
  characters: Masks,
  slab_start: Size,
  width: Width,
  edit edges: [u64; blocks_per_slab],
  file: ProofOnly<List<u8>>,
) {
  proved require width == @encoding.width and marks_slab(characters, file, @encoding, slab_start)
  proved require @edges[..@edge_count] == edges_in(file, @encoding, @row_length, 0, slab_start)
  claim @edges[..@edge_count] == edges_in(file, @encoding, @row_length, 0, slab_start + slab_size)
  claim @encoding == old @encoding and @row_length == old @row_length

  row_length = @row_length
  spec encoding = @encoding
  var any_edge: u64 = 0
  for block in 0..blocks_per_slab {
    invariant every b in 0..block {
      marks_edges(edges[b], file, encoding, row_length, slab_start + b * block_size)
    }

    invariant if any_edge == 0 {
      every b in 0..block { edges[b] == 0 }
    }

    proof edges_from_chars(
      characters[block],
      characters[block + 1],
      file,
      encoding,
      row_length,
      slab_start + block * block_size,
    )
    edges[block] = edges_of(characters[block], characters[block + 1], width, row_length)
    any_edge |= edges[block]
  }

  proof edges_join(file, encoding, row_length, 0, slab_start, slab_start + slab_size)
  proof offsets_are_edges(edges, file, encoding, row_length, slab_start, blocks_per_slab)
  proof if any_edge == 0 { skip_idle(edges, slab_start, 0, blocks_per_slab) }
  if any_edge == 0 { return }
  if @edges.size < @edge_count + room_per_slab {
    @edges.grow_to(@edge_count + room_per_slab + 1024, 0)
  }

  edit offsets = @edges[@edge_count..@edge_count + room_per_slab]
  count = list_edges(edges, slab_start, edit offsets)
  @edge_count += count
}

// Writes the offset of each bit that's set in a slab's masks, and returns how many there are.
inline fn list_edges(
  edges: [u64; blocks_per_slab],
  slab_start: Size,
  edit offsets: [Size],
) -> Size {
  claim result <= offsets.size
    and offsets[..result] == offsets_of(edges, slab_start, blocks_per_slab)

  var count: Size = 0
  for quarter in 0..blocks_per_slab / 64 {
    first = 64 * quarter
    var busy = masks.bitmask_x64(k => edges[first + k] != 0)
    spec var done = 0
    while busy != 0 {
      invariant 0 <= done <= 64
      invariant every k in 0..64 { has_bit(busy, k) == (k >= done and edges[first + k] != 0) }
      invariant count <= offsets.size
        and offsets[..count] == offsets_of(edges, slab_start, first + done)

      block = first + masks.first_set_bit(busy)

      proof skip_idle(edges, slab_start, first + done, block)
      spec done = block - first + 1
      busy = masks.clear_first_set_bit(busy)
      start = slab_start + block * block_size
      spec before = offsets[..count]
      count = bit_lists.add(edges[block], edit offsets, count, bit => start + bit)
      prove offsets[..count] == before + bit_lists.positions(edges[block]).map(k => start + k)
    }

    proof skip_idle(edges, slab_start, first + done, first + 64)
  }

  count
}

// Finds every run that has at least `min_length` characters and can't be made longer.
pub simd fn Scanner.scan(edit self, file: [u8], min_length: MinLength) {
  claim are_all_candidates(@narrow.runs(), file, :narrow, min_length)
  claim are_all_candidates(@wide.runs(), file, :wide, min_length)

  row_length = min(min_length, 4)
  @narrow = Candidates { encoding: :narrow, row_length, edges: @narrow.edges.take() }
  @wide = Candidates { encoding: :wide, row_length, edges: @wide.edges.take() }
  var narrow: Masks = [0; blocks_per_slab + 1], wide: Masks = [0; blocks_per_slab + 1]
  var edges = [u64(0); blocks_per_slab]

  // A wide run that reaches the end of the file has its second edge a byte past that.
  slab_count = (file.size + 1) / slab_size + 1
  for slab in 0..slab_count {
    start = slab * slab_size
    mark_slab(file, start, edit narrow, edit wide)
    @narrow.add_slab(narrow, start, 1, edit edges, proof_only(file))
    @wide.add_slab(wide, start, 2, edit edges, proof_only(file))
  }

  proof edges_give_candidates(
    @narrow.edges[..@narrow.edge_count],
    file,
    :narrow,
    row_length,
    slab_count * slab_size,
  )
  proof edges_give_candidates(
    @wide.edges[..@wide.edge_count],
    file,
    :wide,
    row_length,
    slab_count * slab_size,
  )
  proof long_ones_are_all(@narrow.runs(), file, :narrow, row_length, min_length)
  proof long_ones_are_all(@wide.runs(), file, :wide, row_length, min_length)
  if min_length > row_length {
    @narrow.drop_shorter(min_length)
    @wide.drop_shorter(min_length)
  }
}
