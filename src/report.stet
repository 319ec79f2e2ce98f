// Formats the report: a line for each string, with a tab between its columns.
//
// Each column is stored at a fixed size, and the next one overwrites what it didn't need.
import arrays
import hint
import ./ranking { Group, Packed, Ranking }
import ./spans { Style, copy_step }

// Lines are formatted on all cores, a batch at a time, so the whole report is never in memory.
const record_bytes_per_batch = 96 * 1024

// The columns between the length and the text, with their tabs. A Size has at most 17 digits.
const max_label_size = 32
type Label { bytes: [u8; max_label_size], size: Int } where 0 <= size <= max_label_size

// All of a line but its text, at its longest: the offset, a tab, the length, a label and a newline.
const max_columns_size = 18 + 1 + 17 + max_label_size + 1

fn label_of(score: Size, style: Style) -> Label {
  text = "\t{score}\t{spans.kind_of(style, score).name}\t{spans.encoding_of(style).name}\t"
  var bytes = [u8(0); max_label_size]
  bytes[..text.size].copy_from(text)
  Label { bytes, size: text.size }
}

// Returns eight hex digits, with the first in the highest byte.
inline fn hex_digits(number: u32) -> u64 {
  halves = (u64(number) | (u64(number) << 16)) & 0x0000_ffff_0000_ffff
  bytes = (halves | (halves << 8)) & 0x00ff_00ff_00ff_00ff
  digits = (bytes | (bytes << 4)) & 0x0f0f_0f0f_0f0f_0f0f
  letters = ((digits + 0x0606_0606_0606_0606) >> 4) & 0x0101_0101_0101_0101
  digits + 0x3030_3030_3030_3030 + letters * ('a' - '0' - 10)
}

// The digits of each small number, with the first lowest, and how many they are in the top byte.
const decimals: [u32; 1000] = arrays.filled_by(n => {
  u32("{n}".bytes.load_le64_padded()) | (u32("{n}".size) << 24)
})

// Writes the offset and the length of a string that's past 4 GiB, or has 1,000 bytes or more.
fn write_large_place(offset: Size, byte_count: Size, edit columns: [u8]) -> Size {
  hint.no_inline()
  text = "0x{offset.hex(8)}\t{byte_count}"
  columns[..text.size].copy_from(text)
  text.size
}

// Writes the offset and the length, and returns their size.
inline fn write_place(offset: Size, byte_count: Size, edit columns: [u8]) -> Size {
  require columns.size == max_columns_size

  if byte_count >= decimals.size or offset >= 1 << 40 {
    return write_large_place(offset, byte_count, edit columns)
  }

  columns[..2].copy_from("0x")
  var at = 2
  if offset >= 1 << 32 {
    at += if offset >= 1 << 36 { 2 } else { 1 }
    columns.store_be64(2, hex_digits(u32(offset >> 32)) <<% (8 * (10 - at)))
  }

  columns.store_be64(at, hex_digits(u32.wrap(offset)))
  columns[at + 8] = '\t'
  columns.store_le32(at + 9, decimals[byte_count])
  at + 9 + Int(decimals[byte_count] >> 24)
}

// Writes a group's lines at `from`, and returns where they end. The text comes last, since it may
// have tabs of its own.
inline fn write_lines(
  section: Packed,
  group: Group,
  labels: [Label; 4],
  edit out: [u8],
  from: Size,
) -> Size {
  (offset, records) = (section.offset, section.records[..])
  var at = from, next = group.start
  while next < group.end {
    header = ranking.read_header(records, next)
    byte_count = header.char_count * spans.encoding_of(header.style).width
    edit columns = out[at..at + max_columns_size]
    place_size = write_place(offset + header.start, byte_count, edit columns)
    columns[place_size..place_size + max_label_size].copy_from(labels[header.style].bytes)
    at += place_size + labels[header.style].size

    spans.copy_in_steps(records, header.text_at, header.char_count, edit out, at)
    at += header.char_count
    out[at] = '\n'
    at += 1
    next = header.text_at + header.char_count
  }

  at
}

// Divides the groups, in order, into batches to format.
pub fn batches(ranked: Ranking) -> List<[Group]> {
  var found = List<[Group]>(), first: Size = 0, size = 0
  for i, group in ranked.groups {
    size += group.end - group.start
    if size >= record_bytes_per_batch or i + 1 == ranked.groups.size {
      found.push(ranked.groups[first..i + 1])
      (first, size) = (i + 1, 0)
    }
  }

  found
}

pub simd fn format(ranked: Ranking, batch: [Group]) -> List<u8> {
  room = batch.sum(group => group.end - group.start + group.count * max_columns_size)
  var out = List.filled(room + copy_step, u8(0)), at: Size = 0
  for groups in batch.chunks_by(group => group.score) {
    labels: [Label; 4] = arrays.filled_by(style => label_of(groups[0].score, u8(style)))
    for i, group in groups {
      // Most groups are small, and each is somewhere else in memory.
      if groups.get(i + 2) is some(later) {
        for line in 0..4 {
          ranked.sections[later.section].records.prefetch(later.start + 64 * line)
        }
      }

      at = write_lines(ranked.sections[group.section], group, labels, edit out, at)
    }
  }

  out.truncate(at)
  out
}
