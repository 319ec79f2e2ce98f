// Formats the report: a line for each string, with a tab between its columns.
//
// Each column is stored at a fixed size, and the next one overwrites what it didn't need.
part proofs/report

import ./ranking { Finding, Group, Ranking, findings_in, records_of }
import ./records
import ./spans { Style, copy_step }
import ./tables

// The number in hex, with zeros in front if it has fewer digits than this.
spec fn hex(number: Int, min_digits: Int) -> [u8] {
  opaque

  decreases max(number, 0) + max(min_digits, 0)

  if number <= 0 and min_digits <= 0 { return [] }
  rest = max(number, 0)
  hex(rest / 16, min_digits - 1) + [hex_digit(rest % 16)]
}

// So a reader gets the offset back from its digits.
pub proof fn hex_reads_back(number: Int, min_digits: Int) {
  require number >= 0
  claim value_of_digits(hex(number, min_digits), 16) == number
  decreases number + max(min_digits, 0)

  if number > 0 or min_digits > 0 { hex_reads_back(number / 16, min_digits - 1) }
}

spec fn middle_of(score: Int, style: Style) -> [u8] {
  opaque

  kind = if style >= 2 { "path" } else if score < 12 { "noise" } else { "words" }
  encoding = if style % 2 == 1 { "wide" } else { "narrow" }
  "\t".bytes + signed_decimal(score) + "\t{kind}\t{encoding}\t".bytes
}

// What each of a file's lines begins with. It's empty if the report names no files.
pub type NameColumn = List<u8>

pub fn name_column(name: [u8]) -> NameColumn {
  // So no name can pass for another column or another line.
  claim result.count_of('\t') == 1 and not result.has('\n')

  var column = List<u8>()
  for byte in name {
    match byte {
      '\t' => column.extend(`\t`)
      '\n' => column.extend(`\n`)
      '\\' => column.extend(`\\`)
      else => column.push(byte)
    }
  }

  column.push('\t')
  column
}

// The list's line comes after the name, which every line of a check has.
spec fn name_and_rule(name: [u8], rule: Int) -> [u8] {
  if name.is_empty() or rule == 0 { name } else { name + signed_decimal(rule) + "\t".bytes }
}

// What the report has for one string. `names` has a column for each file.
spec fn line_of(finding: Finding, names: [NameColumn]) -> [u8] {
  name_and_rule(names.get(finding.file) else [], finding.rule)
    + "0x".bytes
    + hex(finding.offset, 8)
    + "\t".bytes
    + signed_decimal(finding.length())
    + middle_of(finding.score, finding.style)
    + finding.text
    + "\n".bytes
}

// A string has its whole line, or else none if it has more than `max_length` characters.
pub spec fn lines_of(findings: [Finding], names: [NameColumn], max_length: Int?) -> [u8] {
  findings.flat_map(finding => {
    if max_length is some(most) and finding.text.size > most { [] } else { line_of(finding, names) }
  })
}

// Lines are formatted on all cores, a batch at a time, so the whole report is never in memory.
const record_bytes_per_batch = 96 * 1024

// Some columns of a line, which are copied as a whole `bytes` and then cut to `size`.
const max_label_size = 32
type Label { bytes: [u8; max_label_size], size: Int } where 0 <= size <= max_label_size

spec fn Label.text(self) -> [u8] { @bytes[..@size] }

fn Label.new(text: Str) -> Label {
  claim result.text() == text.bytes

  var bytes = [u8(0); max_label_size]
  bytes[..text.size].copy_from(text)
  Label { bytes, size: text.size }
}

// The columns between the length and the text, with their tabs. A Size has at most 17 digits.
fn middle_columns(score: Size, style: Style) -> Label {
  claim result.text() == middle_of(score, style)

  Label("\t{score}\t{spans.kind_of(style, score).name}\t{spans.encoding_of(style).name}\t")
}

// An offset's last six digits come from a table. Those before them seldom change from line to line.
const low_offset_bits = 24

type OffsetPrefix { high: Int, label: Label }
  claim @label.text() == "0x".bytes + hex(@high, 2)

fn hex_digit(value: Int) -> u8 {
  require 0 <= value < 16

  u8(if value < 10 { '0' + value } else { 'a' + value - 10 })
}

fn OffsetPrefix.new(high: Int) -> OffsetPrefix {
  proved require 0 <= high < 1 << 40
  claim result.high == high

  var bytes = [u8(0); max_label_size]
  size = 2 + max(u64(high).bit_width().ceil_div(4), 2)
  bytes[..2].copy_from("0x")
  proof digits_fit(high, size - 2)
  var rest = high
  for at in reverse 2..size {
    invariant rest >= 0
      and bytes[..2] == "0x".bytes
      and hex(high, 2) == fixed_hex(rest, at - 2) + bytes[at..size]

    bytes[at] = hex_digit(rest & 15)
    rest >>= 4
  }

  OffsetPrefix { high, label: Label { bytes, size } }
}

// Three hex digits and a tab, with the first lowest.
const hex_triples: [u32; 1 << 12] = tables.filled_by(n => hex_triple(n))

fn hex_triple(n: Int) -> u32 {
  u32(hex_digit((n >> 8) & 15))
    | (u32(hex_digit((n >> 4) & 15)) << 8)
    | (u32(hex_digit(n & 15)) << 16)
    | (u32('\t') << 24)
}

// The digits of each small number, with the first lowest, and how many they are in the top byte.
const decimals: [u32; 1000] = tables.filled_by(n => small_decimal(n))

fn small_decimal(n: Int) -> u32 {
  require 0 <= n < 1000
  claim never panics

  (ones, tens, hundreds) = ('0' + n % 10, '0' + n / 10 % 10, '0' + n / 100)
  if n < 10 { return u32(ones + (1 << 24)) }
  if n < 100 { return u32(tens + ones * 256 + (2 << 24)) }
  u32(hundreds + tens * 256 + ones * 65_536 + (3 << 24))
}

fn large_decimal(number: Int) -> Label {
  claim result.text() == signed_decimal(number)

  Label("{number}")
}

// Room to store the prefix, the rest of the offset, the length and the middle columns.
const columns_room = 3 * max_label_size + 7

// A line is at most this much longer than its record, apart from its middle columns. It has an
// offset, a tab, a length and a newline in place of the header. A rule, and a length of more than
// four digits, take no more room than their long header did.
const max_growth = 17 + 1 + 4 + 1 - records.header_size

// Writes a line's columns before its text, and returns their size.
inline fn write_columns(
  prefix: Label,
  offset: Int,
  byte_count: Int,
  middle: Label,
  edit columns: [u8],
) -> Size {
  require columns.size == columns_room
  proved require offset >= 0
    and byte_count >= 0
    and prefix.text() == "0x".bytes + hex(offset >> low_offset_bits, 2)
  claim result <= columns.size
    and columns[..result]
      == "0x".bytes + hex(offset, 8) + "\t".bytes + signed_decimal(byte_count) + middle.text()

  columns[..max_label_size].copy_from(prefix.bytes)
  columns.store_le32(prefix.size, hex_triples[(offset >> 12) & 0xfff])
  columns.store_le32(prefix.size + 3, hex_triples[offset & 0xfff])
  var at = prefix.size + 7
  proof low_digits(offset)
  prove columns[..at]
      == prefix.text()
        + fixed_hex((offset >> 12) & 0xfff, 3)
        + fixed_hex(offset & 0xfff, 3)
        + "\t".bytes by {
    triple_has_digits((offset >> 12) & 0xfff)
  }

  if byte_count < decimals.size {
    proof decimal_has_digits(byte_count)
    columns.store_le32(at, decimals[byte_count])
    at += Int(decimals[byte_count] >> 24) & 3
  } else {
    length = large_decimal(byte_count)
    columns[at..at + max_label_size].copy_from(length.bytes)
    at += length.size
  }

  columns[at..at + max_label_size].copy_from(middle.bytes)
  at + middle.size
}

// Returns where the bytes end.
inline fn write_bytes(bytes: [u8], edit out: [u8], at: Size) -> Size {
  claim result <= out.size and out[..result] == (old out)[..at] + bytes

  out[at..at + bytes.size].copy_from(bytes)
  at + bytes.size
}

fn write_name_and_rule(name: [u8], rule: u32, edit out: [u8], at: Size) -> Size {
  proved require not name.is_empty()
  claim result <= out.size and out[..result] == (old out)[..at] + name_and_rule(name, rule)

  end = write_bytes(name, edit out, at)
  if rule == 0 { end } else { write_bytes("{Int(rule)}\t", edit out, end) }
}

// Writes a group's lines at `from`, and returns where they end. The text comes last, since it may
// have tabs of its own.
simd fn write_lines(
  ranked: Ranking,
  group: Group,
  names: [NameColumn],
  max_length: Int?,
  middles: [Label; 4],
  edit prefix: OffsetPrefix,
  edit out: [u8],
  from: Size,
) -> Size {
  proved require group.is_stored(ranked.sections, ranked.pages) and from <= out.size
  proved require every style in 0..4 { middles[style].text() == middle_of(group.score, u8(style)) }
  claim result <= out.size
    and out[..result] == (old out)[..from] + lines_of(group.findings, names, max_length)

  // Lines with no name and no ceiling get their own copy of the loop, which is faster.
  name = names[ranked.origin_of(group).file]
  if name.is_empty() and max_length is none {
    write_lines_with(
      [],
      ranked,
      group,
      proof_only(names),
      none,
      middles,
      edit prefix,
      edit out,
      from,
    )
  } else {
    write_lines_with(
      name,
      ranked,
      group,
      proof_only(names),
      max_length,
      middles,
      edit prefix,
      edit out,
      from,
    )
  }
}

inline fn write_lines_with(
  name: [u8],
  ranked: Ranking,
  group: Group,
  names: ProofOnly<List<NameColumn>>,
  max_length: Int?,
  middles: [Label; 4],
  edit prefix: OffsetPrefix,
  edit out: [u8],
  from: Size,
) -> Size {
  proved require group.is_stored(ranked.sections, ranked.pages) and from <= out.size
  proved require names.get(ranked.sections[group.section].origin.file) is some(own) and own == name
  proved require every style in 0..4 { middles[style].text() == middle_of(group.score, u8(style)) }
  claim result <= out.size
    and out[..result] == (old out)[..from] + lines_of(group.findings, names, max_length)

  (base, page, end) = (ranked.origin_of(group).offset, ranked.page_of(group), group.end)
  var at = from, next = group.start
  spec var done = 0
  while next < end {
    invariant page[next..end] == records_of(group.findings[done..], base)
    invariant out[..at] == (old out)[..from] + lines_of(group.findings[..done], names, max_length)

    proof first_record(page, next, end, group.findings, done, base)
    spec finding = group.findings[done]
    spec before = out[..at]
    header = records.read_header(page, next)
    prove header.start == finding.offset - base
      and header.style == finding.style
      and header.rule == finding.rule
      and header.char_count == finding.text.size
    prove page[header.text_at..header.text_at + header.char_count] == finding.text
    next = header.text_at + header.char_count
    spec done += 1
    if max_length is some(most) and header.char_count > most { continue }

    offset = base + header.start
    if (offset >> low_offset_bits) != prefix.high {
      prefix = OffsetPrefix(offset >> low_offset_bits)
    }

    if not name.is_empty() { at = write_name_and_rule(name, header.rule, edit out, at) }
    byte_count = spans.byte_count(header.char_count, header.style)
    middle = middles[header.style]
    at += write_columns(prefix.label, offset, byte_count, middle, edit out[at..at + columns_room])
    prove out[..at]
      == before
        + name_and_rule(name, finding.rule)
        + "0x".bytes
        + hex(offset, 8)
        + "\t".bytes
        + signed_decimal(byte_count)
        + middle_of(finding.score, finding.style)
    spans.copy_in_steps(page, header.text_at, header.char_count, edit out, at)
    out[at + header.char_count] = '\n'
    at += header.char_count + 1
    prove out[..at] == before + line_of(finding, names)
  }

  at
}

// Divides the groups, in order, into batches to format.
pub fn batches(ranked: Ranking) -> List<[Group]> {
  claim result.flat_map(batch => batch) == ranked.groups
  claim every batch in result {
    every group in batch { group.is_stored(ranked.sections, ranked.pages) }
  }

  var found = List<[Group]>(), first: Size = 0, size = 0
  for i, group in ranked.groups {
    invariant first <= i and (i < ranked.groups.size or first == i)
    invariant found.flat_map(batch => batch) == ranked.groups[..first]

    size += group.end - group.start
    if size >= record_bytes_per_batch or i + 1 == ranked.groups.size {
      found.push(ranked.groups[first..i + 1])
      (first, size) = (i + 1, 0)
    }
  }

  found
}

// Returns the most bytes that a group's lines can take, if their middle columns have this size.
fn max_size(ranked: Ranking, group: Group, names: [NameColumn], middle_size: Int) -> Int {
  name_size = names[ranked.origin_of(group).file].size
  group.end - group.start + Int(group.count) * (name_size + max_growth + middle_size)
}

pub fn format(ranked: Ranking, batch: [Group], names: [NameColumn], max_length: Int?) -> List<u8> {
  proved require every group in batch { group.is_stored(ranked.sections, ranked.pages) }
  claim result == lines_of(findings_in(batch), names, max_length)

  var out = List<u8>(), at: Size = 0, prefix = OffsetPrefix(0)
  out.reserve_exact(
    batch.sum(group => max_size(ranked, group, names, max_label_size)) + columns_room + copy_step
  )
  chunks = batch.chunks_by(group => group.score)
  for number, groups in chunks {
    invariant at <= out.size
      and out[..at]
        == lines_of(findings_in(chunks[..number].flat_map(chunk => chunk)), names, max_length)

    spec earlier = chunks[..number].flat_map(chunk => chunk)
    middles: [Label; 4] = tables.filled_by(style => middle_columns(groups[0].score, u8(style)))
    middle_size = max(max(middles[0].size, middles[1].size), max(middles[2].size, middles[3].size))
    for i, group in groups {
      invariant at <= out.size
        and out[..at] == lines_of(findings_in(earlier + groups[..i]), names, max_length)

      proof one_more_group(earlier + groups[..i], group, names, max_length)

      // Most groups are small, and each is somewhere else in memory.
      if groups.get(i + 3) is some(later) {
        upcoming = ranked.page_of(later)[later.start..later.end]
        for line in 0..min(upcoming.size, 1024) by 64 { upcoming.prefetch(line) }
      }

      out.grow_to(at + max_size(ranked, group, names, middle_size) + columns_room + copy_step, 0)
      at = write_lines(ranked, group, names, max_length, middles, edit prefix, edit out, at)
    }
  }

  out.truncate(at)
  out
}
