// A span is a string whose text has been made narrow where it lies, so that later steps needn't
// ask about its encoding. The bytes that spans refer to have `copy_step` spare ones at their end.
import ./rating { Kind }
import ./rules { LineNumber }
import ./runs { Encoding, Run }

// Two bits that, with the score, give a string's kind and encoding.
pub type Style = u8 where it < 4

const wide_style: Style = 1
const path_style: Style = 2

pub inline fn encoding_of(style: Style) -> Encoding {
  if (style & wide_style) != 0 { :wide } else { :narrow }
}

// Returns how many bytes of the file a string has.
pub inline fn byte_count(char_count: Size, style: Style) -> Int {
  char_count << Int(style & wide_style)
}

pub fn kind_of(style: Style, score: Size) -> Kind {
  if (style & path_style) != 0 { :path } else { rating.kind_unless_path(score) }
}

// `size` is the number of characters. In a check, `list_line` is the first line that forbids it.
pub data Span { start: Size, size: Size, style: Style = 0, list_line: LineNumber? = none }

pub inline fn Span.text(self, bytes: [u8]) -> [u8] { bytes[@start..@start + @size] }

// The same, for a span that may not fit.
pub spec fn Span.text_in(self, bytes: [u8]) -> [u8] {
  bytes[min(@start, bytes.size)..min(@start + @size, bytes.size)]
}

// Where the string is in its section of the file.
pub spec fn Span.run(self) -> Run {
  encoding = encoding_of(@style)
  Run { start: @start, end: min(@start + @size * encoding.width, 1 << 56), encoding }
}

// The string's text in `bytes` is what the file has at its offset and length.
pub spec fn Span.reads_back(self, bytes: [u8], file: [u8]) -> Bool {
  @run().is_text_in(file)
    and @start + @size <= bytes.size
    and bytes[@start..@start + @size] == @run().text_in(file)
}

pub spec fn Span.is_path(self) -> Bool { @style >= path_style }

pub spec fn Span.unmarked(self) -> Span { Span { ..self, style: @style % path_style } }

pub inline fn Span.mark_as_path(edit self) {
  claim @is_path() and @unmarked() == (old self).unmarked()

  @style |= path_style
}

pub inline fn of_narrow(run: Run) -> Span { Span { start: run.start, size: run.byte_count() } }

// Moves a wide run's characters together, at its start.
pub inline fn of_run(edit bytes: [u8], run: Run) -> Span {
  proved require run.start <= run.end <= bytes.size
    and (run.end - run.start) % run.encoding.width == 0
  claim result.run() == run and not result.is_path() and result.list_line is none
  claim result.text(bytes) == run.text_in(old bytes)
  claim every at in 0..bytes.size { run.start <= at < run.end or bytes[at] == (old bytes)[at] }

  if run.encoding is :narrow { return of_narrow(run) }
  edit text = bytes[run.start..run.end]
  for i in 1..text.size / 2 { text[i] = text[2 * i] }

  Span { start: run.start, size: text.size / 2, style: wide_style }
}

// Most texts are shorter than this, so one step copies them, with no branch on their size.
pub const copy_step = 32

// Copies `size` bytes, and up to `copy_step` more. Both slices need room for those.
pub inline fn copy_in_steps(source: [u8], from: Size, size: Size, edit out: [u8], to: Size) {
  claim from + size <= source.size and to + size <= out.size
  claim out[..to] == (old out)[..to] and out[to..to + size] == source[from..from + size]

  out[to..to + copy_step].copy_from(source[from..from + copy_step])
  if size > copy_step {
    copy_rest(source[from..from + size], edit out[to..to + size])
  }
}

// Copies all but the first step. The last one overlaps the one before it.
inline fn copy_rest(text: [u8], edit out: [u8]) {
  require out.size == text.size > copy_step
  proved require out[..copy_step] == text[..copy_step]
  claim out == text

  last = text.size - copy_step
  for at in copy_step..last by copy_step {
    out[at..at + copy_step].copy_from(text[at..at + copy_step])
  }

  out[last..].copy_from(text[last..last + copy_step])
}

test "a wide run's span has the same text" {
  var bytes = copy "ab\0c\0d\0e\0".bytes
  span = of_run(edit bytes, Run { start: 3, end: 9, encoding: :wide })
  expect span.text(bytes) == "cde".bytes and encoding_of(span.style) == :wide
}
