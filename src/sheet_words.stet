// Works out `words.points` for every text on a sheet at once.
//
// It keeps a running sum of the pairs' points, so a word's are the difference between the sums at
// its two ends. A running sum of the words' points then gives each text's in the same way. The sums
// are meant to wrap, since only those differences are used.
import masks
import ./bit_lists
import ./sheets { Sheet, block_size, margin, reach, window_size }
import ./tables
import ./words

// A pair's doubled points are under 64 either way, so the sums of a text this long fit in 32 bits.
pub const max_text_size = 1 << 22

// The sums are worked out for this many bytes at a time, so that they stay in the nearest cache.
const slab_size = 32 * block_size

// Set on a character that continues a pattern. No printable one has this bit.
const repeat_flag: u8 = 0x80

// A tab, and the zero after a text, read as a space.
inline fn as_read(byte: u8) -> u8 { max(byte, ' ') }

// Returns twice the pair's points, and one more if it ends a text. So the sum of a word's pairs is
// odd just if it's the last of its text.
fn doubled_points(first_byte: u8, flagged_byte: u8) -> Int {
  (first, second) = (as_read(first_byte), as_read(flagged_byte & ~repeat_flag))
  points = if first == ' ' and second == ' ' { 0 } else { words.points_for_pair(first, second) }
  if flagged_byte >= repeat_flag { 2 * min(points, 0) } else { 2 * points + Int(flagged_byte == 0) }
}

// Indexed by two flagged characters, as one load gives them.
const pair_table: [i8; 1 << 16] = tables.filled_by(pair => {
  i8(doubled_points(u8.wrap(pair) & ~repeat_flag, u8(pair >> 8)))
})

// Returns the character that's `distance` before a lane.
inline fn behind(window: [u8], lane: masks.Lane64, distance: Int) -> u8 {
  require window.size == window_size, 0 <= distance <= reach

  as_read(window[reach + lane - distance])
}

// Says whether the pair that ends in this lane is also one of the four before it in its text.
inline fn is_repeat(window: [u8], lane: masks.Lane64) -> Bool {
  require window.size == window_size

  // Arithmetic on bytes takes fewer instructions here than comparisons do.
  var least_difference: u8 = 1, least_byte = window[reach + lane]
  for distance in 1..=4 {
    least_byte = min(least_byte, window[reach + lane - distance])
    difference = (behind(window, lane, distance) ^ behind(window, lane, 0))
      | (behind(window, lane, distance + 1) ^ behind(window, lane, 1))
    least_difference = min(least_difference, difference | u8(1).saturating_sub(least_byte))
  }

  least_difference == 0
}

// Writes the sum at the end of each word in a block from `at` on, and returns where those end.
// `flagged` is the block and the byte before it, and `running` is only scratch space.
inline fn sum_pairs(
  flagged: [u8],
  edit sum: u32,
  edit running: [u32; block_size + 1],
  edit sums: [u32],
  at: Size,
) -> Size {
  require flagged.size == 1 + block_size

  for k in 0..block_size {
    sum +%= u32.wrap(pair_table[flagged.load_le16(k)])
    running[k] = sum
  }

  word_ends = masks.bitmask_x64(k => (flagged[1 + k] & ~repeat_flag) <= ' ')
  bit_lists.add(word_ends, edit sums, at, bit => running[bit])
}

// Limits a word's doubled points as `words.points` does, and keeps their lowest bit.
inline fn limited(doubled: u32) -> u32 {
  points = i32.wrap(doubled) >> 1
  excess = u32(max(points - words.full_word_points, 0))
  ((u32.wrap(max(points, -words.max_word_cost)) -% excess * 3 / 4) <<% 1) | (doubled & 1)
}

// Marks the second of two blanks after a word. `words.points` skips it, and so finds repeats
// further back than the sums do.
inline fn extra_blanks(window: [u8]) -> u64 {
  require window.size == window_size

  masks.bitmask_x64(k => {
    (window[reach + k - 2] > ' ')
      & ((window[reach + k - 1] -% 1) < ' ')
      & ((window[reach + k] -% 1) < ' ')
  })
}

// Returns each text's points. None may be longer than `max_text_size`.
pub simd fn points(sheet: Sheet) -> List<i32> {
  var flagged = [u8(0); 1 + slab_size], running = [u32(0); block_size + 1]
  var pair_sums = [u32(0); 1 + slab_size + bit_lists.step], word_points = [u32(0); slab_size]
  var word_sums = List.filled(1 + sheet.text_count + margin + 1, u32(0)), text_end: Size = 1
  var pairs_so_far: u32 = 0, words_so_far: u32 = 0
  for slab in margin..sheet.end by slab_size {
    size = min(sheet.end - slab, slab_size).round_up(block_size)
    flagged[0] = sheet.bytes[slab - 1]
    for block in 0..size by block_size {
      window = sheet.window(slab + block)
      edit out = flagged[1 + block..1 + block + block_size]
      for k in 0..block_size {
        out[k] = window[reach + k] | if is_repeat(window, k) { repeat_flag } else { 0 }
      }
    }

    var word_end: Size = 1
    for block in 0..size by block_size {
      word_end = sum_pairs(
        flagged[block..block + 1 + block_size],
        edit pairs_so_far,
        edit running,
        edit pair_sums,
        word_end,
      )
    }

    edit slab_words = word_points[..word_end - 1]
    for i in 0..slab_words.size { slab_words[i] = limited(pair_sums[i + 1] -% pair_sums[i]) }
    for points in slab_words {
      words_so_far +%= points
      word_sums[text_end] = words_so_far
      text_end += Int(points & 1)
    }

    pair_sums[0] = pair_sums[word_end - 1]
  }

  var found = List.filled_by(sheet.text_count, i => i32.wrap(word_sums[i + 1] -% word_sums[i]) >> 1)
  sheet.each_marked(extra_blanks, (number, at) => {
    start = (sheet.bytes[..at].find_last(0) else panic("a sheet begins with zeros")) + 1
    end = at + sheet.bytes[at..].find_or_end(0)
    found[number] = i32(words.points(sheet.bytes[start..end]))
    end
  })

  found
}
