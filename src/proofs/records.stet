// Ties a record's bytes to the numbers that are loaded from them.
part of records

// The little-endian bytes of a number.
spec fn low_first(number: Int, count: Int) -> [u8] {
  opaque

  claim result.size == max(count, 0)
  decreases count

  if count <= 0 {
    []
  } else {
    [u8(number.floor_mod(256))] + low_first(number.floor_div(256), count - 1)
  }
}

proof fn number_reads_back(number: Int, count: Int) {
  require count >= 0, 0 <= number < pow256(count)
  claim little_endian(low_first(number, count)) == number
  decreases count

  if count > 0 { number_reads_back(number / 256, count - 1) }
}

proof fn bytes_read_back(bytes: [u8]) {
  claim low_first(little_endian(bytes), bytes.size) == bytes

  if bytes.size > 0 { bytes_read_back(bytes[1..]) }
}

spec fn has_fields(
  records: [u8],
  at: Int,
  start: Int,
  style: Style,
  list_line: LineNumber?,
  text: [u8],
) -> Bool {
  0 <= at
    and records.size <= Size.max_items()
    and if is_long(start, text.size, list_line) {
      at + long_header_size + text.size <= records.size
        and records.load_le32(at) == style * 1024 + long_form
        and records.load_le64(at + 4) == start
        and records.load_le64(at + 12) == text.size
        and records.load_le64(at + 20) == (list_line else 0)
        and records[at + long_header_size..at + long_header_size + text.size] == text
    } else {
      at + header_size + text.size <= records.size
        and records.load_le32(at) == start * 4096 + style * 1024 + text.size
        and records[at + header_size..at + header_size + text.size] == text
    }
}

proof fn fields_make_record(
  records: [u8],
  at: Int,
  start: Int,
  style: Style,
  list_line: LineNumber?,
  text: [u8],
) {
  require has_fields(records, at, start, style, list_line, text)
  claim records[at..at + record(start, style, list_line, text).size]
    == record(start, style, list_line, text)

  loads_32(records, at)
  bytes_read_back(records[at..at + 4])
  if is_long(start, text.size, list_line) {
    bytes_read_back(records[at + 4..at + 12])
    bytes_read_back(records[at + 12..at + 20])
    bytes_read_back(records[at + 20..at + 28])
  }
}

proof fn record_has_fields(
  records: [u8],
  at: Int,
  start: Size,
  style: Style,
  list_line: LineNumber?,
  text: [u8],
) {
  require records.size <= Size.max_items(), at >= 0
  claim if appears_at(records, record(start, style, list_line, text), at) {
    has_fields(records, at, start, style, list_line, text)
  }

  if appears_at(records, record(start, style, list_line, text), at) {
    whole = record(start, style, list_line, text)
    prove records[at..at + 4] == whole[..4]
    loads_32(records, at)
    if is_long(start, text.size, list_line) {
      prove whole[..4] == low_first(style * 1024 + long_form, 4)
      loads_64(records, at + 4)
      loads_64(records, at + 12)
      loads_64(records, at + 20)
      number_reads_back(style * 1024 + long_form, 4)
    }
  }
}
