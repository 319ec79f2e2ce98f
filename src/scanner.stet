// Finds the runs of printable characters in a file, by SIMD masks with a bit for each byte.
//
// One mask marks the narrow characters, and another the first byte of each wide one. Shifts then
// turn each into a mask of *edges*, which has two bits for each run that's long enough, and none
// for the many that aren't. Wide text needs just one mask for both alignments, because a wide run
// can't overlap another: one's zeros would be the other's letters.
//
// Each step is a loop of its own over a slab of the file, so that the first two are all vector
// instructions, and none has a branch for each run.
import masks
import cpu/simd512
import ./bit_lists
import ./runs { Encoding, MinLength, Run, Width, is_printable }

const block_size = 64
const blocks_per_slab = 256
const slab_size = blocks_per_slab * block_size

// Pads the last block. It's neither printable nor zero, so it ends every run.
const padding: u8 = 0xff

// The masks leave out the runs that have fewer characters than this, or than the minimum length.
type Filter = Int where 2 <= it <= 4

// A mask for each block of a slab, after one for the block before the slab.
type Masks = [u64; blocks_per_slab + 1]

// Where one encoding's runs are. Each has two offsets in turn: the last of its first `Filter`
// characters, and its end. Only the first `count` are in use.
type Edges { offsets: List<Size> = [], count: Size = 0 }

// It has only scratch space, so that one scanner can serve for many sections.
pub type Scanner { narrow: Edges = Edges {}, wide: Edges = Edges {} }

pub fn Scanner.new() -> Scanner { Scanner {} }

// `window` is a block and the byte after it.
inline fn mark_block(window: [u8], block: Size, edit narrow: Masks, edit wide: Masks) {
  require window.size == block_size + 1, block < blocks_per_slab

  printable = masks.bitmask_x64(k => is_printable(window[k]))
  narrow[block + 1] = printable
  wide[block + 1] = printable & masks.bitmask_x64(k => window[k + 1] == 0)
}

// Marks the characters in the slab at the start of `rest`, and returns how many blocks it has. A
// run that reaches the end of the file has its edge just past that, so there's a block for it.
inline fn mark_slab(rest: [u8], edit narrow: Masks, edit wide: Masks) -> Size {
  (narrow[0], wide[0]) = (narrow[blocks_per_slab], wide[blocks_per_slab])
  whole_blocks = min(max(rest.size - 1, 0) / block_size, blocks_per_slab)
  for block in 0..whole_blocks {
    mark_block(rest[block * block_size..][..block_size + 1], block, edit narrow, edit wide)
  }

  block_count = min(rest.size / block_size + 1, blocks_per_slab)
  for block in whole_blocks..block_count {
    var window = [padding; block_size + 1]
    window[..rest.size - block * block_size].copy_from(rest[block * block_size..])
    mark_block(window, block, edit narrow, edit wide)
  }

  block_count
}

// Returns a mask whose bit k is the bit of the byte that's `distance` before byte k.
inline fn behind(previous_mask: u64, mask: u64, distance: Int) -> u64 {
  require 0 < distance < 64

  (mask <<% distance) | (previous_mask >> (64 - distance))
}

// An edge is where the answer changes to "do `filter` characters in a row end here?".
inline fn edges_of(previous_mask: u64, mask: u64, width: Width, filter: Filter) -> u64 {
  behind(previous_mask, mask, width)
    & behind(previous_mask, mask, min(2, filter - 1) * width)
    & behind(previous_mask, mask, (filter - 1) * width)
    & (behind(previous_mask, mask, filter * width) ^ mask)
}

// Adds the edges in the slab that starts at `slab_start`. `edges` is scratch space.
inline fn Edges.add_slab(
  edit self,
  characters: Masks,
  slab_start: Size,
  block_count: Size,
  width: Width,
  filter: Filter,
  edit edges: [u64; blocks_per_slab],
) {
  require block_count <= blocks_per_slab

  var any_edge: u64 = 0
  for block in 0..blocks_per_slab {
    edges[block] = edges_of(characters[block], characters[block + 1], width, filter)
    any_edge |= edges[block]
  }

  if any_edge == 0 { return }
  edges[block_count..].fill(0)
  @offsets.grow_to(@count + slab_size + bit_lists.step, 0)
  edit offsets = @offsets[@count..@count + slab_size + bit_lists.step]
  var count: Size = 0
  for first in 0..blocks_per_slab by 64 {
    var busy = masks.bitmask_x64(k => edges[first + k] != 0)
    while busy != 0 {
      block = first + masks.first_set_bit(busy)
      busy = masks.clear_first_set_bit(busy)
      count = bit_lists.add(edges[block], slab_start + block * block_size, edit offsets, count)
    }
  }

  @count += count
}

inline fn Edges.run(self, number: Size, encoding: Encoding, filter: Filter) -> Run {
  start = @offsets[2 * number] - (filter - 1) * encoding.width
  Run { start, end: @offsets[2 * number + 1], encoding }
}

// Returns every run that has at least `min_length` characters and can't be made longer, in the
// order of the file.
pub simd fn Scanner.find_candidates(edit self, file: [u8], min_length: MinLength) -> List<Run> {
  tested claim every run in result { run.is_text_in(file) and run.char_count() >= min_length }

  simd512.enable()
  filter = min(min_length, 4)
  var narrow: Masks = [0; blocks_per_slab + 1], wide: Masks = [0; blocks_per_slab + 1]
  var edges = [u64(0); blocks_per_slab]
  (@narrow.count, @wide.count) = (0, 0)
  for start in 0..=file.size by slab_size {
    block_count = mark_slab(file[start..], edit narrow, edit wide)
    @narrow.add_slab(narrow, start, block_count, 1, filter, edit edges)
    @wide.add_slab(wide, start, block_count, 2, filter, edit edges)
  }

  var found = List.filled_by(@narrow.count / 2, i => @narrow.run(i, :narrow, filter))
  if @wide.count > 0 {
    merge(edit found, @wide.count / 2, i => @wide.run(i, :wide, filter))
  }

  if min_length > filter { found.retain(run => run.char_count() >= min_length) }
  found
}

// Merges `count` more runs into `found`, from the back, so that nothing before them has to move.
inline fn merge(edit found: List<Run>, count: Size, more: fn(Size) -> Run) {
  var unmoved = found.size
  found.grow_by(count, Run { start: 0, end: 0, encoding: :wide })
  for i in reverse 0..count {
    run = more(i)
    while unmoved > 0 and found[unmoved - 1].start > run.start {
      found[unmoved + i] = found[unmoved - 1]
      unmoved -= 1
    }

    found[unmoved + i] = run
  }
}
