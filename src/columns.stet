// Writes the columns that every line has before its text: offset, length, score, kind and encoding.
//
// Each column is stored at a fixed size, and the next one overwrites what it didn't need.
part proofs/columns

import ./spans { Style }
import ./tables

// The number in hex, with zeros in front if it has fewer digits than this.
pub spec fn hex(number: Int, min_digits: Int) -> [u8] {
  opaque

  decreases max(number, 0) + max(min_digits, 0)

  if number <= 0 and min_digits <= 0 { return [] }
  rest = max(number, 0)
  hex(rest / 16, min_digits - 1) + [hex_digit(rest % 16)]
}

// So a reader gets the offset back from its digits.
pub proof fn hex_reads_back(number: Int, min_digits: Int) {
  require number >= 0
  claim value_of_digits(hex(number, min_digits), 16) == number
  decreases number + max(min_digits, 0)

  if number > 0 or min_digits > 0 { hex_reads_back(number / 16, min_digits - 1) }
}

pub spec fn middle_of(score: Int, style: Style) -> [u8] {
  opaque

  kind = if style >= 2 { "path" } else if score < 12 { "noise" } else { "words" }
  encoding = if style % 2 == 1 { "wide" } else { "narrow" }
  "\t".bytes + signed_decimal(score) + "\t{kind}\t{encoding}\t".bytes
}

// Some columns of a line, which are copied as a whole `bytes` and then cut to `size`.
pub const max_label_size = 32

pub type Label { bytes: [u8; max_label_size], pub readonly size: Int }
  where 0 <= size <= max_label_size

pub spec fn Label.text(self) -> [u8] { @bytes[..@size] }

fn Label.new(text: Str) -> Label {
  claim result.text() == text.bytes

  var bytes = [u8(0); max_label_size]
  bytes[..text.size].copy_from(text)
  Label { bytes, size: text.size }
}

// The columns between the length and the text, with their tabs. A Size has at most 17 digits.
pub fn middle_label(score: Size, style: Style) -> Label {
  claim result.text() == middle_of(score, style)

  Label("\t{score}\t{spans.kind_of(style, score).name}\t{spans.encoding_of(style).name}\t")
}

// An offset's last six digits come from a table. Those before them seldom change from line to line.
const low_offset_bits = 24

pub type OffsetPrefix { high: Int, label: Label }
  claim @label.text() == "0x".bytes + hex(@high, 2)

fn hex_digit(value: Int) -> u8 {
  require 0 <= value < 16

  u8(if value < 10 { '0' + value } else { 'a' + value - 10 })
}

pub fn OffsetPrefix.new(high: Int) -> OffsetPrefix {
  proved require 0 <= high < 1 << 40
  claim result.high == high

  var bytes = [u8(0); max_label_size]
  size = 2 + max(u64(high).bit_width().ceil_div(4), 2)
  bytes[..2].copy_from("0x")
  proof digits_fit(high, size - 2)
  var rest = high
  for at in reverse 2..size {
    invariant rest >= 0
      and bytes[..2] == "0x".bytes
      and hex(high, 2) == fixed_hex(rest, at - 2) + bytes[at..size]

    bytes[at] = hex_digit(rest & 15)
    rest >>= 4
  }

  OffsetPrefix { high, label: Label { bytes, size } }
}

// Three hex digits and a tab, with the first lowest.
const hex_triples: [u32; 1 << 12] = tables.filled_by(n => hex_triple(n))

fn hex_triple(n: Int) -> u32 {
  u32(hex_digit((n >> 8) & 15))
    | (u32(hex_digit((n >> 4) & 15)) << 8)
    | (u32(hex_digit(n & 15)) << 16)
    | (u32('\t') << 24)
}

// The digits of each small number, with the first lowest, and how many they are in the top byte.
const decimals: [u32; 1000] = tables.filled_by(n => small_decimal(n))

fn small_decimal(n: Int) -> u32 {
  require 0 <= n < 1000
  claim never panics

  (ones, tens, hundreds) = ('0' + n % 10, '0' + n / 10 % 10, '0' + n / 100)
  if n < 10 { return u32(ones + (1 << 24)) }
  if n < 100 { return u32(tens + ones * 256 + (2 << 24)) }
  u32(hundreds + tens * 256 + ones * 65_536 + (3 << 24))
}

fn large_decimal(number: Int) -> Label {
  claim result.text() == signed_decimal(number)

  Label("{number}")
}

// Room to store the prefix, the rest of the offset, the length and the middle columns.
pub const room = 3 * max_label_size + 7

// Returns the size of what it wrote. `last_prefix` is kept from the line before.
pub inline fn write(
  edit last_prefix: OffsetPrefix,
  offset: Int,
  byte_count: Int,
  middle: Label,
  edit out: [u8],
) -> Size {
  require out.size == room
  proved require offset >= 0 and byte_count >= 0
  claim result <= out.size
    and out[..result]
      == "0x".bytes + hex(offset, 8) + "\t".bytes + signed_decimal(byte_count) + middle.text()

  if (offset >> low_offset_bits) != last_prefix.high {
    last_prefix = OffsetPrefix(offset >> low_offset_bits)
  }

  prefix = last_prefix.label
  out[..max_label_size].copy_from(prefix.bytes)
  out.store_le32(prefix.size, hex_triples[(offset >> 12) & 0xfff])
  out.store_le32(prefix.size + 3, hex_triples[offset & 0xfff])
  var at = prefix.size + 7
  proof low_digits(offset)
  prove out[..at]
      == prefix.text()
        + fixed_hex((offset >> 12) & 0xfff, 3)
        + fixed_hex(offset & 0xfff, 3)
        + "\t".bytes by {
    triple_has_digits((offset >> 12) & 0xfff)
  }

  if byte_count < decimals.size {
    proof decimal_has_digits(byte_count)
    out.store_le32(at, decimals[byte_count])
    at += Int(decimals[byte_count] >> 24) & 3
  } else {
    length = large_decimal(byte_count)
    out[at..at + max_label_size].copy_from(length.bytes)
    at += length.size
  }

  out[at..at + max_label_size].copy_from(middle.bytes)
  at + middle.size
}
