// Formats the report: a line for each string, with a tab between its columns.
//
// Each column is stored at a fixed size, and the next one overwrites what it didn't need.
import ./ranking { Group, Ranking }
import ./records
import ./spans { Style, copy_step }
import ./tables

// Lines are formatted on all cores, a batch at a time, so the whole report is never in memory.
const record_bytes_per_batch = 96 * 1024

// Some columns of a line, which are copied as a whole `bytes` and then cut to `size`.
const max_label_size = 32
type Label { bytes: [u8; max_label_size], size: Int } where 0 <= size <= max_label_size

fn Label.new(text: Str) -> Label {
  var bytes = [u8(0); max_label_size]
  bytes[..text.size].copy_from(text)
  Label { bytes, size: text.size }
}

// The columns between the length and the text, with their tabs. A Size has at most 17 digits.
fn middle_columns(score: Size, style: Style) -> Label {
  Label("\t{score}\t{spans.kind_of(style, score).name}\t{spans.encoding_of(style).name}\t")
}

// An offset's last six digits come from a table. Those before them seldom change from line to line.
const low_offset_bits = 24

type OffsetPrefix { high: Int, label: Label }

fn OffsetPrefix.new(high: Int) -> OffsetPrefix {
  var bytes = [u8(0); max_label_size]
  size = 2 + max(u64(high).bit_width().ceil_div(4), 2)
  bytes[..2].copy_from("0x")
  for at in 2..size {
    bytes[at] = "0123456789abcdef"[(high >> (4 * (size - 1 - at))) & 15]
  }

  OffsetPrefix { high, label: Label { bytes, size } }
}

// Three hex digits and a tab, with the first lowest.
const hex_triples: [u32; 1 << 12] = tables.filled_by(n => "{n.hex(3)}\t".bytes.load_le32(0))

// The digits of each small number, with the first lowest, and how many they are in the top byte.
const decimals: [u32; 1000] = tables.filled_by(n => {
  u32("{n}".bytes.load_le64_padded()) | (u32("{n}".size) << 24)
})

fn large_decimal(number: Int) -> Label { Label("{number}") }

// Room to store the prefix, the rest of the offset, the length and the middle columns.
const columns_room = 3 * max_label_size + 7

// A line is at most this much longer than its record, apart from its middle columns. It has an
// offset, a tab, a length and a newline in place of the header. A length of more than four digits
// takes no more room than its long header did.
const max_growth = 17 + 1 + 4 + 1 - records.header_size

// Writes a line's columns before its text, and returns their size.
inline fn write_columns(
  prefix: Label,
  offset: Int,
  byte_count: Int,
  middle: Label,
  edit columns: [u8],
) -> Size {
  require columns.size == columns_room

  columns[..max_label_size].copy_from(prefix.bytes)
  columns.store_le32(prefix.size, hex_triples[(offset >> 12) & 0xfff])
  columns.store_le32(prefix.size + 3, hex_triples[offset & 0xfff])
  var at = prefix.size + 7
  if byte_count < decimals.size {
    columns.store_le32(at, decimals[byte_count])
    at += Int(decimals[byte_count] >> 24) & 3
  } else {
    length = large_decimal(byte_count)
    columns[at..at + max_label_size].copy_from(length.bytes)
    at += length.size
  }

  columns[at..at + max_label_size].copy_from(middle.bytes)
  at + middle.size
}

// Writes a group's lines at `from`, and returns where they end. The text comes last, since it may
// have tabs of its own.
simd fn write_lines(
  ranked: Ranking,
  group: Group,
  middles: [Label; 4],
  edit prefix: OffsetPrefix,
  edit out: [u8],
  from: Size,
) -> Size {
  (base, page, end) = (ranked.sections[group.section].offset, ranked.page_of(group), group.end)
  var at = from, next = group.start
  while next < end {
    header = records.read_header(page, next)
    offset = base + header.start
    if (offset >> low_offset_bits) != prefix.high {
      prefix = OffsetPrefix(offset >> low_offset_bits)
    }

    byte_count = spans.byte_count(header.char_count, header.style)
    middle = middles[header.style]
    at += write_columns(prefix.label, offset, byte_count, middle, edit out[at..at + columns_room])
    spans.copy_in_steps(page, header.text_at, header.char_count, edit out, at)
    out[at + header.char_count] = '\n'
    at += header.char_count + 1
    next = header.text_at + header.char_count
  }

  at
}

// Divides the groups, in order, into batches to format.
pub fn batches(ranked: Ranking) -> List<[Group]> {
  var found = List<[Group]>(), first: Size = 0, size = 0
  for i, group in ranked.groups {
    size += group.end - group.start
    if size >= record_bytes_per_batch or i + 1 == ranked.groups.size {
      found.push(ranked.groups[first..i + 1])
      (first, size) = (i + 1, 0)
    }
  }

  found
}

// Returns the most bytes that a group's lines can take, if their middle columns have this size.
fn max_size(group: Group, middle_size: Int) -> Int {
  group.end - group.start + Int(group.count) * (max_growth + middle_size)
}

pub fn format(ranked: Ranking, batch: [Group]) -> List<u8> {
  var out = List<u8>(), at: Size = 0, prefix = OffsetPrefix(0)
  out.reserve_exact(batch.sum(group => max_size(group, max_label_size)) + columns_room + copy_step)
  for groups in batch.chunks_by(group => group.score) {
    middles: [Label; 4] = tables.filled_by(style => middle_columns(groups[0].score, u8(style)))
    middle_size = max(max(middles[0].size, middles[1].size), max(middles[2].size, middles[3].size))
    for i, group in groups {
      // Most groups are small, and each is somewhere else in memory.
      if groups.get(i + 3) is some(later) {
        upcoming = ranked.page_of(later)[later.start..later.end]
        for line in 0..min(upcoming.size, 1024) by 64 { upcoming.prefetch(line) }
      }

      out.grow_to(at + max_size(group, middle_size) + columns_room + copy_step, 0)
      at = write_lines(ranked, group, middles, edit prefix, edit out, at)
    }
  }

  out.truncate(at)
  out
}
