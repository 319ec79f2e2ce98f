// Finds the runs of printable characters in a file, by SIMD masks with a bit for each byte.
//
// One mask marks the narrow characters, and another the zero of each wide one. Shifts then
// turn each into a mask of *edges*, which has two bits for each run that's long enough, and none
// for the many that aren't. Wide text needs just one mask for both alignments, because a wide run
// can't overlap another: one's zeros would be the other's letters.
//
// Each step is a loop of its own over a slab of the file, so that the first two are all vector
// instructions, and none has a branch for each run.
import masks
import ./bit_lists
import ./runs { Encoding, MinLength, Run, Width, is_printable }

const block_size = 64
const blocks_per_slab = 256
const slab_size = blocks_per_slab * block_size

const room_per_slab = slab_size + bit_lists.step

// Pads the last block. It's neither printable nor zero, so it ends every run.
const padding: u8 = 0xff

// The masks leave out the runs that have fewer characters than this, or than the minimum length.
type Filter = Int where 2 <= it <= 4

// A mask for each block of a slab, after one for the block before the slab.
type Masks = [u64; blocks_per_slab + 1]

// One encoding's runs, in the order of the file. Only the first `edge_count` edges are in use.
pub type Candidates {
  encoding: Encoding,
  filter: Filter = 4,
  edges: List<Size> = [],
  edge_count: Size = 0,
}

pub inline fn Candidates.size(self) -> Size { @edge_count / 2 }

// A character is marked at its last byte. So a run's first edge is at the last byte of its first
// `filter` characters, and its second is at the last byte of the character that would come next.
pub inline fn Candidates.run(self, number: Size) -> Run {
  (pair, width) = (@edges[2 * number..2 * number + 2], @encoding.width)
  Run { start: pair[0] - (@filter * width - 1), end: pair[1] - (width - 1), encoding: @encoding }
}

fn Candidates.drop_shorter(edit self, min_length: MinLength) {
  var kept: Size = 0
  for number in 0..@size() {
    is_long_enough = @run(number).char_count() >= min_length
    @edges.copy_items(2 * number, kept, 2)
    kept += 2 * Int(is_long_enough)
  }

  @edge_count = kept
}

// The result of the last scan. One scanner can serve for many sections.
pub type Scanner { pub readonly narrow: Candidates, pub readonly wide: Candidates }

pub fn Scanner.new() -> Scanner {
  Scanner { narrow: Candidates { encoding: :narrow }, wide: Candidates { encoding: :wide } }
}

inline fn mark_block(bytes: [u8], block: Size, edit printable: Masks, edit zeros: Masks) {
  require bytes.size == block_size, block < blocks_per_slab

  printable[block + 1] = masks.bitmask_x64(k => is_printable(bytes[k]))
  zeros[block + 1] = masks.bitmask_x64(k => bytes[k] == 0)
}

// Marks the characters in the slab at the start of `rest`, which is padded if it's too short.
inline fn mark_slab(rest: [u8], edit narrow: Masks, edit wide: Masks) {
  (narrow[0], wide[0]) = (narrow[blocks_per_slab], wide[blocks_per_slab])
  whole_blocks = min(rest.size / block_size, blocks_per_slab)
  for block in 0..whole_blocks {
    mark_block(rest[block * block_size..][..block_size], block, edit narrow, edit wide)
  }

  if whole_blocks < blocks_per_slab {
    narrow[whole_blocks + 1..].fill(0)
    wide[whole_blocks + 1..].fill(0)
    var last = [padding; block_size]
    last[..rest.size % block_size].copy_from(rest[whole_blocks * block_size..])
    mark_block(last, whole_blocks, edit narrow, edit wide)
  }

  // A zero ends a wide character if the byte before it is printable.
  for block in 0..blocks_per_slab {
    wide[block + 1] &= behind(narrow[block], narrow[block + 1], 1)
  }
}

// Returns a mask whose bit k is the bit of the byte that's `distance` before byte k.
inline fn behind(previous_mask: u64, mask: u64, distance: Int) -> u64 {
  require 0 < distance < 64

  (mask <<% distance) | (previous_mask >> (64 - distance))
}

// An edge is where the answer changes to "do `filter` characters in a row end here?".
inline fn edges_of(previous_mask: u64, mask: u64, width: Width, filter: Filter) -> u64 {
  behind(previous_mask, mask, width)
    & behind(previous_mask, mask, min(2, filter - 1) * width)
    & behind(previous_mask, mask, (filter - 1) * width)
    & (behind(previous_mask, mask, filter * width) ^ mask)
}

// Adds the edges in the slab that starts at `slab_start`. `edges` is scratch space.
inline fn Candidates.add_slab(
  edit self,
  characters: Masks,
  slab_start: Size,
  width: Width,
  edit edges: [u64; blocks_per_slab],
) {
  filter = @filter
  var any_edge: u64 = 0
  for block in 0..blocks_per_slab {
    edges[block] = edges_of(characters[block], characters[block + 1], width, filter)
    any_edge |= edges[block]
  }

  if any_edge == 0 { return }
  if @edges.size < @edge_count + room_per_slab {
    @edges.grow_to(@edge_count + room_per_slab + 1024, 0)
  }

  edit offsets = @edges[@edge_count..@edge_count + room_per_slab]
  var count: Size = 0
  for first in 0..blocks_per_slab by 64 {
    var busy = masks.bitmask_x64(k => edges[first + k] != 0)
    while busy != 0 {
      block = first + masks.first_set_bit(busy)
      busy = masks.clear_first_set_bit(busy)
      block_start = slab_start + block * block_size
      count = bit_lists.add(edges[block], edit offsets, count, bit => block_start + bit)
    }
  }

  @edge_count += count
}

spec fn Candidates.are_text_in(self, file: [u8], min_length: MinLength) -> Bool {
  every number in 0..@size() {
    @run(number).is_text_in(file) and @run(number).char_count() >= min_length
  }
}

// Finds every run that has at least `min_length` characters and can't be made longer.
pub simd fn Scanner.scan(edit self, file: [u8], min_length: MinLength) {
  tested claim @narrow.are_text_in(file, min_length) and @wide.are_text_in(file, min_length)

  filter = min(min_length, 4)
  @narrow = Candidates { encoding: :narrow, filter, edges: @narrow.edges.take() }
  @wide = Candidates { encoding: :wide, filter, edges: @wide.edges.take() }
  var narrow: Masks = [0; blocks_per_slab + 1], wide: Masks = [0; blocks_per_slab + 1]
  var edges = [u64(0); blocks_per_slab]

  // A wide run that reaches the end of the file has its second edge a byte past that.
  for start in 0..=file.size + 1 by slab_size {
    mark_slab(file[min(start, file.size)..], edit narrow, edit wide)
    @narrow.add_slab(narrow, start, 1, edit edges)
    @wide.add_slab(wide, start, 2, edit edges)
  }

  if min_length > filter {
    @narrow.drop_shorter(min_length)
    @wide.drop_shorter(min_length)
  }
}
