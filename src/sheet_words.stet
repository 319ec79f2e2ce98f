// Works out `words.points` for every text on a sheet at once.
//
// It keeps a running sum of the pairs' points, so a word's are the difference between the sums at
// its two ends. A running sum of the words' points then gives each text's in the same way. The sums
// are meant to wrap, since only those differences are used.
import arrays
import masks
import cpu/filters
import cpu/simd
import cpu/simd512
import ./sheets { Sheet, block_size, margin, reach, window_size }
import ./words

// A pair's doubled points are under 64 either way, so the sums of a text this long fit in 32 bits.
pub const max_text_size = 1 << 22

const lanes = 16
type Row = [u32; lanes]

// The sums are worked out for this many bytes at a time, so that they stay in the nearest cache.
const slab_size = 32 * block_size

// Set on a character that continues a pattern. No printable one has this bit.
const repeat_flag: u8 = 0x80

// A tab, and the zero after a text, read as a space.
inline fn as_read(byte: u8) -> u8 { max(byte, ' ') }

// Returns twice the pair's points, and one more if it ends a text. So the sum of a word's pairs is
// odd just if it's the last of its text.
fn doubled_points(first_byte: u8, flagged_byte: u8) -> Int {
  (first, second) = (as_read(first_byte), as_read(flagged_byte & ~repeat_flag))
  points = if first == ' ' and second == ' ' { 0 } else { words.points_for_pair(first, second) }
  if flagged_byte >= repeat_flag { 2 * min(points, 0) } else { 2 * points + Int(flagged_byte == 0) }
}

// A byte for each pair, indexed by its first character and then its flagged second. A gather can
// only load 32 bits, and a table with that many for each pair wouldn't stay in the nearest cache.
const pair_table: [u32; 1 << 13] = arrays.filled_by(index => {
  var four: u32 = 0
  for k in 0..4 {
    points = doubled_points(u8(index >> 6), u8(4 * (index & 63) + k))
    four = (four << 8) | u32(u8.wrap(points))
  }

  four
})

// Returns the doubled points of the pairs in these characters.
inline fn look_up(flagged: [u8]) -> Row {
  require flagged.size == lanes + 1

  var seconds = [u32(0); lanes], indexes = [u32(0); lanes], row = [u32(0); lanes]
  for k in 0..lanes { seconds[k] = u32(flagged[k + 1]) }
  for k in 0..lanes { indexes[k] = (u32(flagged[k]) << 6) | (seconds[k] >> 2) }
  for k in 0..lanes { row[k] = pair_table[Int(indexes[k] & 0x1fff)] }
  for k in 0..lanes {
    row[k] = u32.wrap(i32.wrap(row[k] <<% Int((seconds[k] << 3) & 31)) >> 24)
  }

  row
}

// Returns the character that's `distance` before a lane.
inline fn behind(window: [u8], lane: masks.Lane64, distance: Int) -> u8 {
  require window.size == window_size, 0 <= distance <= reach

  as_read(window[reach + lane - distance])
}

// Says whether the pair that ends in this lane is also one of the four before it in its text.
inline fn is_repeat(window: [u8], lane: masks.Lane64) -> Bool {
  require window.size == window_size

  // Arithmetic on bytes takes fewer instructions here than comparisons do.
  var least_difference: u8 = 1, least_byte = window[reach + lane]
  for distance in 1..=4 {
    least_byte = min(least_byte, window[reach + lane - distance])
    difference = (behind(window, lane, distance) ^ behind(window, lane, 0))
      | (behind(window, lane, distance + 1) ^ behind(window, lane, 1))
    least_difference = min(least_difference, difference | u8(1).saturating_sub(least_byte))
  }

  least_difference == 0
}

inline fn shifted_sum(row: Row, distance: Int) -> Row {
  require 0 < distance < lanes

  var moved = [u32(0); lanes], sums = [u32(0); lanes]
  for k in 0..lanes {
    moved[k] = if k >= distance { row[k - distance] } else { 0 }
  }

  for k in 0..lanes { sums[k] = row[k] +% moved[k] }
  sums
}

// Returns the running sums of a row. `carried` has the sum so far in each lane.
inline fn running_sums(row: Row, edit carried: Row) -> Row {
  own = shifted_sum(shifted_sum(shifted_sum(shifted_sum(row, 1), 2), 4), 8)
  var sums = [u32(0); lanes]
  for k in 0..lanes { sums[k] = own[k] +% carried[k] }
  for k in 0..lanes { carried[k] = sums[lanes - 1] }
  sums
}

// Writes the sum at the end of each word in a block from `at` on, and returns where those end.
// `flagged` is the block and the byte before it.
inline fn sum_pairs(flagged: [u8], edit carried: Row, edit sums: [u32], at: Size) -> Size {
  require flagged.size == 1 + block_size

  word_ends = masks.bitmask_x64(k => (flagged[1 + k] & ~repeat_flag) <= ' ')
  var end = at
  for first in 0..block_size by lanes {
    row = running_sums(look_up(flagged[first..first + lanes + 1]), edit carried)
    end = filters.append_selected_u32(row, (word_ends >> first) & 0xffff, edit sums, end)
  }

  end
}

// `pair_sums` has the sum before a row of words, and then the sum after each. Only the first
// `count` are real. Writes the sum of the words at the end of each text from `at` on.
inline fn sum_words(
  pair_sums: [u32],
  count: Size,
  edit carried: Row,
  edit sums: [u32],
  at: Size,
) -> Size {
  require pair_sums.size == lanes + 1, count <= lanes

  var doubled = [u32(0); lanes], row = [u32(0); lanes]
  for k in 0..lanes { doubled[k] = pair_sums[k + 1] -% pair_sums[k] }
  for k in 0..lanes {
    points = i32.wrap(doubled[k]) >> 1
    excess = u32(max(points - words.full_word_points, 0))
    limited = u32.wrap(max(points, -words.max_word_cost)) -% excess * 3 / 4
    row[k] = if u32(k) < u32(count) { limited } else { 0 }
  }

  text_ends = u64(masks.bitmask_x16(k => (doubled[k] & 1) == 1)) & ((u64(1) << count) - 1)
  filters.append_selected_u32(running_sums(row, edit carried), text_ends, edit sums, at)
}

// Marks the second of two blanks after a word. `words.points` skips it, and so finds repeats
// further back than the sums do.
inline fn extra_blanks(window: [u8]) -> u64 {
  require window.size == window_size

  masks.bitmask_x64(k => {
    (window[reach + k - 2] > ' ')
      & ((window[reach + k - 1] -% 1) < ' ')
      & ((window[reach + k] -% 1) < ' ')
  })
}

// Returns each text's points. None may be longer than `max_text_size`.
pub simd fn points(sheet: Sheet) -> List<i32> {
  simd512.enable()
  simd.enable_gathers()
  var flagged = [u8(0); 1 + slab_size]
  var pair_sums = [u32(0); 1 + slab_size + lanes]
  var word_sums = List.filled(1 + sheet.text_count + margin + lanes, u32(0)), text_end: Size = 1
  var pairs_so_far = [u32(0); lanes], words_so_far = [u32(0); lanes]
  for slab in margin..sheet.end by slab_size {
    size = min(sheet.end - slab, slab_size).round_up(block_size)
    flagged[0] = sheet.bytes[slab - 1]
    for block in 0..size by block_size {
      window = sheet.window(slab + block)
      edit out = flagged[1 + block..1 + block + block_size]
      for k in 0..block_size {
        out[k] = window[reach + k] | if is_repeat(window, k) { repeat_flag } else { 0 }
      }
    }

    var word_end: Size = 1
    for block in 0..size by block_size {
      word_end = sum_pairs(
        flagged[block..block + 1 + block_size],
        edit pairs_so_far,
        edit pair_sums,
        word_end,
      )
    }

    for first in 0..word_end - 1 by lanes {
      count = min(word_end - 1 - first, lanes)
      text_end = sum_words(
        pair_sums[first..first + lanes + 1],
        count,
        edit words_so_far,
        edit word_sums,
        text_end,
      )
    }

    pair_sums[0] = pair_sums[word_end - 1]
  }

  var found = List.filled_by(sheet.text_count, i => i32.wrap(word_sums[i + 1] -% word_sums[i]))
  sheet.each_marked(extra_blanks, (number, at) => {
    start = (sheet.bytes[..at].find_last(0) else panic("a sheet begins with zeros")) + 1
    end = at + sheet.bytes[at..].find_or_end(0)
    found[number] = i32(words.points(sheet.bytes[start..end]))
    end
  })

  found
}
