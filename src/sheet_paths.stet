// Finds the paths on a sheet, and scores them as `path_shapes.points` does.
//
// Masks pick out the few separators that could be in a path. The names around those then go on a
// sheet of their own, so that all of them are scored at once.
import masks
import ./path_shapes
import ./sheet_words
import ./sheets { Sheet, reach, window_size }
import ./spans { Span }
import ./tables

// The points of one path, and the number of the text that it's in.
pub data Match { text: Size, points: Int }

inline fn is_separator(byte: u8) -> Bool { (byte == '/') | (byte == '\\') }

// For each low half of a byte, a bit for each high half that makes it a path's character.
const path_char_bits: [u8; 16] = tables.filled_by(low => {
  var bits: u8 = 0
  for high in 0..8 {
    bits |= u8(path_shapes.path_chars.has(u8(16 * high + low))) << high
  }

  bits
})

const high_half_bit: [u8; 16] = [1, 2, 4, 8, 16, 32, 64, 128, 0, 0, 0, 0, 0, 0, 0, 0]

// The same as `path_chars.has`, but in vectors it's just two shuffles.
inline fn is_path_char(byte: u8) -> Bool {
  (path_char_bits[Int(byte & 15)] & high_half_bit[Int(byte >> 4)]) != 0
}

// Marks at least one separator in each path that earns more than a root does. Such a path has a
// drive, or a name of two characters or more, and some name comes after a separator.
inline fn likely_separators(window: [u8]) -> u64 {
  require window.size == window_size

  separators = masks.bitmask_x64(k => is_separator(window[reach + k]))
  if separators == 0 { return 0 }
  before_name = separators & path_chars_at(window, 1)
  after_name = path_chars_at(window, -1) & path_chars_at(window, -2)
  after_drive = masks.bitmask_x64(k => window[reach + k - 1] == ':')
  before_name & (path_chars_at(window, 2) | after_name | after_drive)
}

// Marks the lanes that have a path's character `distance` after them.
inline fn path_chars_at(window: [u8], distance: Int) -> u64 {
  require window.size == window_size, -reach <= distance <= reach

  masks.bitmask_x64(k => is_path_char(window[reach + distance + k]))
}

// Returns the whole row of a path's characters that `at` is in.
inline fn stretch_around(bytes: [u8], at: Size) -> Span {
  var start = at, end = at
  loop {
    before = bytes[start - 64..start]
    count = masks.bitmask_x64(k => not is_path_char(before[k])).leading_zeros()
    start -= count
    if count < 64 { break }
  }

  loop {
    after = bytes[end..end + 64]
    count = masks.first_set_bit(masks.bitmask_x64(k => not is_path_char(after[k])))
    end += count
    if count < 64 { break }
  }

  Span { start, size: end - start }
}

// Returns where the text that `at` is in begins, but looks back only 16 bytes. No rule for a root
// needs more than the six of \\?\C:.
inline fn context_start(bytes: [u8], at: Size) -> Size {
  before = bytes[at - 16..at]
  at - masks.bitmask_x16(k => before[k] == 0).leading_zeros()
}

inline fn without_flag(bytes: [u8], stretch: Span) -> Span {
  (context, end) = (context_start(bytes, stretch.start), stretch.start + stretch.size)
  start = context + path_shapes.start_of_path(bytes[context..end], stretch.start - context)
  Span { start, size: end - start }
}

// The names of all the stretches, in order, with an empty one between any two separators.
data Names { bytes: [u8], ends: [Size], word_points: [i32] }

// Scores the stretch whose first name has the number `next`, and moves that on past its last.
inline fn points_for_stretch(bytes: [u8], stretch: Span, names: Names, edit next: Size) -> Int {
  end = names.ends[next] + 1 + stretch.size
  var name_count = 0, total = 0, last = next
  while names.ends[next] < end {
    (start, size) = (names.ends[next] + 1, names.ends[next + 1] - names.ends[next] - 1)
    is_dots = (size == 2) & (names.bytes.load_le16(start) == 0x2e2e)
    points = path_shapes.name_points + max(Int(names.word_points[next]), -(size >> 1))
    total += points * Int((size >= 2) & (not is_dots))
    name_count += Int(size > 0)
    if size > 0 { last = next }
    next += 1
  }

  before = bytes[context_start(bytes, stretch.start)..stretch.start]
  path = stretch.text(bytes)
  root = path_shapes.points_for_root(before, path)
  if name_count < if root > 0 { 1 } else { 2 } { return 0 }
  is_file = has_extension(names.bytes, names.ends[last] + 1, names.ends[last + 1])
  if root == 0 and name_count < 3 and not (is_file or path_shapes.may_be_absolute(path)) {
    return 0
  }

  root + total + path_shapes.extension_points * Int(is_file)
}

// Says whether the name at `start..end` has a stem, a dot and up to five characters, of which the
// first is a letter.
inline fn has_extension(bytes: [u8], start: Size, end: Size) -> Bool {
  tail = bytes[end - 16..end]
  size = masks.bitmask_x16(k => tail[k] == '.').leading_zeros()
  (1 <= size) & (size <= 5) & (size + 1 < end - start) & bytes[end - size].is_letter()
}

// Returns the best path in each text that has one with at least `min_points`, in the order of the
// texts. `names` is only scratch space.
pub simd fn find(sheet: Sheet, min_points: Int, edit names: Sheet) -> List<Match> {
  require min_points > path_shapes.root_points + path_shapes.extension_points
  claim every path in result { path.points >= min_points }

  var stretches = List<Span>(), owners = List<Size>()
  sheet.each_marked(likely_separators, (text, at) => {
    stretch = without_flag(sheet.bytes, stretch_around(sheet.bytes, at))
    stretches.push(stretch)
    owners.push(text)
    stretch.start + stretch.size
  })

  names.fill(sheet.bytes, stretches)
  ends = names.split(is_separator)
  word_points = sheet_words.points(names)

  var found = List<Match>(), next: Size = 0
  for i, stretch in stretches {
    points = points_for_stretch(
      sheet.bytes,
      stretch,
      Names { bytes: names.bytes, ends, word_points },
      edit next,
    )
    if points < min_points { continue }
    if edit found.last() is some(best) and best.text == owners[i] {
      best.points = max(best.points, points)
    } else {
      found.push(Match { text: owners[i], points })
    }
  }

  found
}
