// A run is a stretch of a file that reads as text in one encoding.

// A narrow character is a printable byte. A wide one is a printable byte and then a zero.
pub table Encoding | width: Width {
  narrow           | 1
  wide             | 2
}

pub type Width = Int where 1 <= it <= 2

pub inline fn is_printable(byte: u8) -> Bool { ((byte -% ' ') <= '~' - ' ') | (byte == '\t') }

// The fewest characters that count as a run. It can't be 1, since each character of a wide run
// would then be a narrow run too.
pub type MinLength = Int where it >= 2, "must be at least 2"

// The bytes from `start` up to but not including `end`.
pub data Run { start: Size, end: Size, encoding: Encoding }

pub fn Run.byte_count(self) -> Int { @end - @start }

pub fn Run.char_count(self) -> Int {
  if @encoding is :wide { @byte_count() / 2 } else { @byte_count() }
}

// The run lies in the file, and its bytes are whole characters of its encoding.
pub spec fn Run.is_text_in(self, file: [u8]) -> Bool {
  @start <= @end <= file.size
    and (@encoding is :narrow or (@end - @start) % 2 == 0)
    and every at in @start..@end {
      is_second_half = @encoding is :wide and (at - @start) % 2 == 1
      if is_second_half { file[at] == 0 } else { file[at] is ' '..='~' | '\t' }
    }
}

// The run's characters, a byte for each.
pub spec fn Run.text_in(self, file: [u8]) -> [u8] {
  opaque

  claim result.size == max(@end - @start, 0) / @encoding.width
  claim every i in 0..result.size { result[i] == (file.get(@start + i * @encoding.width) else 0) }

  range_list(0, max(@end - @start, 0) / @encoding.width)
    .map(i => file.get(@start + i * @encoding.width) else 0)
}

// A whole character of this encoding starts at `at`.
pub spec fn has_char_at(file: [u8], at: Int, encoding: Encoding) -> Bool {
  0 <= at <= file.size - encoding.width
    and file[at] is ' '..='~' | '\t'
    and (encoding is :narrow or file[at + 1] == 0)
}

pub spec fn Run.is_long(self, min_length: Int) -> Bool {
  @end - @start >= min_length * @encoding.width
}

// What a plain scan finds: text that's long enough, and has no character just before or after it.
pub spec fn Run.is_candidate_in(self, file: [u8], min_length: Int) -> Bool {
  @is_text_in(file)
    and @is_long(min_length)
    and not has_char_at(file, @start - @encoding.width, @encoding)
    and not has_char_at(file, @end, @encoding)
}

// Two candidates of one encoding have a byte between them.
pub proof fn candidates_are_apart(a: Run, b: Run, file: [u8], min_length: Int) {
  require min_length > 0, a.encoding == b.encoding, a.start <= b.start
  require a.is_candidate_in(file, min_length), b.is_candidate_in(file, min_length)
  claim a == b or a.end < b.start
}

// Returns the run's characters, a byte for each.
pub fn Run.text(self, file: [u8]) -> List<u8> {
  require @start <= @end <= file.size
  claim result == @text_in(file)

  bytes = file[@start..@end]
  match @encoding {
    :narrow => copy bytes
    :wide => List.filled_by(bytes.size / 2, i => bytes[2 * i])
  }
}

test "a run's text leaves out the zeros of wide characters" {
  file = "ab\0c\0d\0".bytes
  expect Run { start: 0, end: 2, encoding: :narrow }.text(file) == "ab".bytes
  expect Run { start: 3, end: 7, encoding: :wide }.text(file) == "cd".bytes
}
