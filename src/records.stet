// The compact form in which a string is kept until it's printed.
part proofs/records

import ./rules { LineNumber }
import ./spans { Span, Style }

// A record is a 32-bit header and then the text, with a byte for each character. From its lowest
// bit, the header has the number of characters, the style, and where it starts in the section.
pub const header_size = 4
const style_shift = 10
const start_shift = 12
const max_start = (1 << (32 - start_shift)) - 1

// As a number of characters, this says that the start, the number and the list's line follow, in 64
// bits each. The last is 0 if there's none.
const long_form = (1 << style_shift) - 1
const long_header_size = header_size + 24

pub data Header {
  start: Size,
  char_count: Size,
  style: Style,
  list_line: LineNumber? = none,
  text_at: Size,
}

// The record of a string that's at `start` in its section.
pub spec fn record(start: Int, style: Style, list_line: LineNumber?, text: [u8]) -> [u8] {
  opaque

  claim result.size
    == text.size + if is_long(start, text.size, list_line) { long_header_size } else { header_size }

  if is_long(start, text.size, list_line) {
    return low_first(style * 1024 + long_form, 4)
      + low_first(start, 8)
      + low_first(text.size, 8)
      + low_first(list_line else 0, 8)
      + text
  }

  low_first(start * 4096 + style * 1024 + text.size, 4) + text
}

spec fn is_long(start: Int, char_count: Int, list_line: LineNumber?) -> Bool {
  char_count >= long_form or start > max_start or list_line is not none
}

pub spec fn size_of(span: Span) -> Int {
  span.size
    + if is_long(span.start, span.size, span.list_line) { long_header_size } else { header_size }
}

// Reads the header of the record at `at`.
pub inline fn read_header(records: [u8], at: Size) -> Header {
  // A record reads back as what it was made from.
  claim every start: Size, style: Style, list_line: LineNumber?, text: List<u8> {
    if appears_at(records, record(start, style, list_line, text), at) {
      result.start == start
        and result.style == style
        and result.list_line == list_line
        and result.char_count == text.size
        and result.text_at + text.size == at + record(start, style, list_line, text).size
        and appears_at(records, text, result.text_at)
    }
  } by {
    record_has_fields(records, at, start, style, list_line, text)
  }

  bits = Int(records.load_le32(at))
  style = u8((bits >> style_shift) & 3)
  char_count = bits & long_form
  if char_count != long_form {
    return Header { start: bits >> start_shift, char_count, style, text_at: at + header_size }
  }

  Header {
    start: Int(records.load_le64(at + header_size)),
    char_count: Int(records.load_le64(at + header_size + 8)),
    style,
    list_line: LineNumber.of(u32(records.load_le64(at + header_size + 16))),
    text_at: at + long_header_size,
  }
}

inline fn has_long_form(span: Span) -> Bool {
  span.size >= long_form or span.start > max_start or span.list_line is not none
}

// Writes a record at `at`, and returns where it ends.
pub inline fn write_record(bytes: [u8], span: Span, edit records: [u8], at: Size) -> Size {
  claim span.start + span.size <= bytes.size
    and result == at + size_of(span)
    and result <= records.size
  claim records[..result]
    == (old records)[..at] + record(span.start, span.style, span.list_line, span.text(bytes))

  style = Int(span.style) << style_shift
  if has_long_form(span) {
    records.store_le32(at, u32(style | long_form))
    records.store_le64(at + header_size, u64(span.start))
    records.store_le64(at + header_size + 8, u64(span.size))
    records.store_le64(at + header_size + 16, u64(span.list_line else 0))
    records[at + long_header_size..][..span.size].copy_from(span.text(bytes))
    proof fields_make_record(records, at, span.start, span.style, span.list_line, span.text(bytes))
    return at + long_header_size + span.size
  }

  spans.copy_in_steps(bytes, span.start, span.size, edit records, at + header_size)
  records.store_le32(at, u32((span.start << start_shift) + style + span.size))
  at + header_size + span.size
}

// Returns the room that the strings' records take.
pub inline fn total_size(strings: [Span]) -> Size {
  claim result == strings.sum(span => size_of(span))

  var size = strings.size * header_size
  for span in strings {
    size += span.size
    if has_long_form(span) { size += long_header_size - header_size }
  }

  size
}
