// Formats the report: a line for each string, with a tab between its columns.
part proofs/report

import ./columns { Label, OffsetPrefix, hex, middle_of }
import ./ranking { Finding, Group, Ranking, findings_in, records_of }
import ./records
import ./rules { LineNumber }
import ./spans { copy_step }
import ./tables

// What each of a file's lines begins with.
pub type NameColumn = List<u8>

pub fn name_column(name: [u8]) -> NameColumn {
  // So no name can pass for another column or another line.
  claim result.count_of('\t') == 1 and not result.has('\n')

  var column = List<u8>()
  for byte in name {
    match byte {
      '\t' => column.extend(`\t`)
      '\n' => column.extend(`\n`)
      '\\' => column.extend(`\\`)
      else => column.push(byte)
    }
  }

  column.push('\t')
  column
}

// `names` has a column for each file, if the lines begin with names. A string of more than
// `max_length` characters has no line.
pub data Layout { names: List<NameColumn>? = none, max_length: Int? = none }

inline fn Layout.name_of(self, file: Size) -> [u8] {
  if @names is some(names) { names[file] } else { [] }
}

// The list's line comes after the name, which every line of a check has.
spec fn name_and_list_line(name: [u8], list_line: LineNumber?) -> [u8] {
  if not name.is_empty() and list_line is some(number) {
    name + signed_decimal(number) + "\t".bytes
  } else {
    name
  }
}

// What the report has for one string.
spec fn line_of(finding: Finding, layout: Layout) -> [u8] {
  name = if layout.names is some(names) { names.get(finding.file) else [] } else { [] }
  name_and_list_line(name, finding.list_line)
    + "0x".bytes
    + hex(finding.offset, 8)
    + "\t".bytes
    + signed_decimal(finding.length())
    + middle_of(finding.score, finding.style)
    + finding.text
    + "\n".bytes
}

// A string has its whole line, or else none if it has more than `max_length` characters.
pub spec fn lines_of(findings: [Finding], layout: Layout) -> [u8] {
  findings.flat_map(finding => {
    if layout.max_length is some(most) and finding.text.size > most {
      []
    } else {
      line_of(finding, layout)
    }
  })
}

// Lines are formatted on all cores, a batch at a time, so the whole report is never in memory.
const record_bytes_per_batch = 96 * 1024

// A line is at most this much longer than its record, apart from its middle columns. It has an
// offset, a tab, a length and a newline in place of the header. The list's line, and a length of
// more than four digits, take no more room than their long header did.
const max_growth = 17 + 1 + 4 + 1 - records.header_size

// Returns where the bytes end.
inline fn write_bytes(bytes: [u8], edit out: [u8], at: Size) -> Size {
  claim result <= out.size and out[..result] == (old out)[..at] + bytes

  out[at..at + bytes.size].copy_from(bytes)
  at + bytes.size
}

fn write_name_and_list_line(name: [u8], list_line: LineNumber?, edit out: [u8], at: Size) -> Size {
  proved require not name.is_empty()
  claim result <= out.size
    and out[..result] == (old out)[..at] + name_and_list_line(name, list_line)

  end = write_bytes(name, edit out, at)
  if list_line is some(number) { write_bytes("{Int(number)}\t", edit out, end) } else { end }
}

// Writes a group's lines at `from`, and returns where they end. The text comes last, since it may
// have tabs of its own.
simd fn write_lines(
  ranked: Ranking,
  group: Group,
  layout: Layout,
  middles: [Label; 4],
  edit prefix: OffsetPrefix,
  edit out: [u8],
  from: Size,
) -> Size {
  proved require group.is_stored(ranked.sections, ranked.pages) and from <= out.size
  proved require every style in 0..4 { middles[style].text() == middle_of(group.score, u8(style)) }
  claim result <= out.size and out[..result] == (old out)[..from] + lines_of(group.findings, layout)

  // Lines with no name and no ceiling get their own copy of the loop, which is faster. Choosing
  // once for a whole batch would lose that, since the loop would then be part of `format`.
  if layout.names is none and layout.max_length is none {
    write_each_line(ranked, group, Layout {}, middles, edit prefix, edit out, from)
  } else {
    write_each_line(ranked, group, layout, middles, edit prefix, edit out, from)
  }
}

inline fn write_each_line(
  ranked: Ranking,
  group: Group,
  layout: Layout,
  middles: [Label; 4],
  edit prefix: OffsetPrefix,
  edit out: [u8],
  from: Size,
) -> Size {
  proved require group.is_stored(ranked.sections, ranked.pages) and from <= out.size
  proved require every style in 0..4 { middles[style].text() == middle_of(group.score, u8(style)) }
  claim result <= out.size and out[..result] == (old out)[..from] + lines_of(group.findings, layout)

  (base, page, end) = (ranked.origin_of(group).offset, ranked.page_of(group), group.end)
  (name, max_length) = (layout.name_of(ranked.origin_of(group).file), layout.max_length)
  var at = from, next = group.start
  spec var done = 0
  while next < end {
    invariant page[next..end] == records_of(group.findings[done..], base)
    invariant out[..at] == (old out)[..from] + lines_of(group.findings[..done], layout)

    proof first_record(page, next, end, group.findings, done, base)
    spec finding = group.findings[done]
    spec before = out[..at]
    header = records.read_header(page, next)
    prove header.start == finding.offset - base
      and header.style == finding.style
      and header.list_line == finding.list_line
      and header.char_count == finding.text.size
    prove page[header.text_at..header.text_at + header.char_count] == finding.text
    next = header.text_at + header.char_count
    spec done += 1
    if max_length is some(most) and header.char_count > most { continue }

    offset = base + header.start
    if not name.is_empty() {
      at = write_name_and_list_line(name, header.list_line, edit out, at)
    }

    byte_count = spans.byte_count(header.char_count, header.style)
    middle = middles[header.style]
    at += columns.write(edit prefix, offset, byte_count, middle, edit out[at..at + columns.room])
    prove out[..at]
      == before
        + name_and_list_line(name, finding.list_line)
        + "0x".bytes
        + hex(offset, 8)
        + "\t".bytes
        + signed_decimal(byte_count)
        + middle_of(finding.score, finding.style)
    spans.copy_in_steps(page, header.text_at, header.char_count, edit out, at)
    out[at + header.char_count] = '\n'
    at += header.char_count + 1
    prove out[..at] == before + line_of(finding, layout)
  }

  at
}

// Divides the groups, in order, into batches to format.
pub fn batches(ranked: Ranking) -> List<[Group]> {
  claim result.flat_map(batch => batch) == ranked.groups
  claim every batch in result {
    every group in batch { group.is_stored(ranked.sections, ranked.pages) }
  }

  var found = List<[Group]>(), first: Size = 0, size = 0
  for i, group in ranked.groups {
    invariant first <= i and (i < ranked.groups.size or first == i)
    invariant found.flat_map(batch => batch) == ranked.groups[..first]

    size += group.end - group.start
    if size >= record_bytes_per_batch or i + 1 == ranked.groups.size {
      found.push(ranked.groups[first..i + 1])
      (first, size) = (i + 1, 0)
    }
  }

  found
}

// Returns the most bytes that a group's lines can take, if their middle columns have this size.
fn max_size(ranked: Ranking, group: Group, layout: Layout, middle_size: Int) -> Int {
  name_size = layout.name_of(ranked.origin_of(group).file).size
  group.end - group.start + Int(group.count) * (name_size + max_growth + middle_size)
}

pub fn format(ranked: Ranking, batch: [Group], layout: Layout) -> List<u8> {
  proved require every group in batch { group.is_stored(ranked.sections, ranked.pages) }
  claim result == lines_of(findings_in(batch), layout)

  var out = List<u8>(), at: Size = 0, prefix = OffsetPrefix(0)
  out.reserve_exact(
    batch.sum(group => max_size(ranked, group, layout, columns.max_label_size))
      + columns.room
      + copy_step
  )
  chunks = batch.chunks_by(group => group.score)
  for number, groups in chunks {
    invariant at <= out.size
      and out[..at] == lines_of(findings_in(chunks[..number].flat_map(chunk => chunk)), layout)

    spec earlier = chunks[..number].flat_map(chunk => chunk)
    middles: [Label; 4] =
      tables.filled_by(style => columns.middle_label(groups[0].score, u8(style)))
    middle_size = max(max(middles[0].size, middles[1].size), max(middles[2].size, middles[3].size))
    for i, group in groups {
      invariant at <= out.size and out[..at] == lines_of(findings_in(earlier + groups[..i]), layout)

      proof one_more_group(earlier + groups[..i], group, layout)

      // Most groups are small, and each is somewhere else in memory.
      if groups.get(i + 3) is some(later) {
        upcoming = ranked.page_of(later)[later.start..later.end]
        for line in 0..min(upcoming.size, 1024) by 64 { upcoming.prefetch(line) }
      }

      out.grow_to(at + max_size(ranked, group, layout, middle_size) + columns.room + copy_step, 0)
      at = write_lines(ranked, group, layout, middles, edit prefix, edit out, at)
    }
  }

  out.truncate(at)
  out
}
