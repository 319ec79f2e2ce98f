import ./ranking { Origin, Packer }
import ./spans { Span }

pub fn whole_report(ranked: Ranking, layout: Layout = Layout {}) -> List<u8> {
  batches(ranked).flat_map(batch => format(ranked, batch, layout))
}

fn packed(offset: Size, bytes: [u8], strings: [Span], scores: [Size]) -> Packer {
  var packer = Packer.new()
  packer.pack(Origin { offset }, bytes, strings, scores)
  packer
}

test "the lines stay whole and in order across batches" {
  set_time_limit(120s)
  count = 66_561
  file = List.filled_by(count + copy_step, i => u8('a' + i % 26))
  strings = List.filled_by(count, i => Span { start: i, size: 2 })
  scores: List<Size> = List.filled_by(count, i => Size(12 + (count - i) / 9))

  var expected = ""
  for i in 0..count {
    expected.add("0x{i.hex(8)}\t2\t{scores[i]}\twords\tnarrow\t{file[i..i + 2].utf8_lossy()}\n")
  }

  expect whole_report(Ranking([packed(0, file, strings, scores)])) == expected.bytes
}

test "a line is right on each side of every size at which it's stored or printed another way" {
  set_time_limit(120s)
  section = List.filled((1 << 20) + 2000, u8('a'))
  for offset in [0, 0x89ab_cdef, (1 << 32) - 1, (1 << 36) - 1, (1 << 40) - 1, 1 << 55] {
    for start in [0, 1, (1 << 20) - 1, 1 << 20] {
      for size in [2, 9, 10, 32, 33, 99, 100, 999, 1000, 1022, 1023, 1024] {
        packer = packed(offset, section, [Span { start, size }], [1 << 56])
        place = "0x{(offset + start).hex(8)}\t{size}"
        expect whole_report(Ranking([packer]))
          == "{place}\t{1 << 56}\twords\tnarrow\t{"a".repeat(size)}\n".bytes
      }
    }
  }
}

test "equal scores are in the order of the file, within a section and across them" (
  choices: List<u8>,
) {
  some_scores: List<Size> = [0, 0, 1, 510, 511, 512, 513, 1410, 1411]
  scores = choices.repeat(3).map(choice => some_scores[Int(choice) % some_scores.size])
  strings = List.filled_by(scores.size, i => Span { start: 2 * i, size: 2 })
  section = "ab".repeat(strings.size + copy_step)
  var lines = List<(Int, Text)>(), sections = List<Packer>()
  for number in 0..2 {
    sections.insert(0, packed(number * section.size, section, strings, scores))
    for i, score in scores {
      (offset, kind) = (number * section.size + 2 * i, if score < 12 { "noise" } else { "words" })
      lines.push((score, "0x{offset.hex(8)}\t2\t{score}\t{kind}\tnarrow\tab\n"))
    }
  }

  expect whole_report(Ranking(sections))
    == lines.sorted_by(line => -line.0).map(line => copy line.1).join("").bytes
}

test "there's room for a group whose lines are all as long as they can be" {
  (offset, count, size) = ((1 << 56) - 100, 300, 1022)
  section = List.filled(100 + count + size + copy_step, u8('a'))
  strings = List.filled_by(count, i => Span { start: 100 + i, size, style: 1 })
  line_end = "\t{2 * size}\t12\twords\twide\t{"a".repeat(size)}\n"
  expect whole_report(Ranking([packed(offset, section, strings, List.filled(count, 12))]))
    == strings.map(span => "0x{(offset + span.start).hex(8)}{line_end}").join("").bytes
}

test "lines begin with their files' names, and equal scores go by file and then by offset" {
  section = "ab".repeat(1 + copy_step)
  var packer = Packer.new()
  for (file, offset, score) in [(1, 0, 5), (0, 9, 5), (1, 7, 6), (0, 3, 5)] {
    packer.pack(Origin { file, offset }, section, [Span { start: 0, size: 2 }], [score])
  }

  long_name = "z".repeat(5000)
  layout = Layout { names: [name_column("a"), name_column(long_name)] }
  expect whole_report(Ranking([packer]), layout) == concat([
    "{long_name}\t0x00000007\t2\t6\tnoise\tnarrow\tab\n",
    "a\t0x00000003\t2\t5\tnoise\tnarrow\tab\n",
    "a\t0x00000009\t2\t5\tnoise\tnarrow\tab\n",
    "{long_name}\t0x00000000\t2\t5\tnoise\tnarrow\tab\n",
  ])
}

test "only a tab, a newline and a backslash are escaped in a name" {
  expect name_column("a\tb\nc\\d\r é") == concat([`a\tb\nc\\d`, "\r é\t"])
  expect name_column([0xff]) == [0xff, '\t']
}

test "the list's line comes after the file's name, and there's room for the longest" {
  (offset, count, line) = ((1 << 56) - 1000, 300, each(u32(1), 500, u32.max_value()))
  strings = List.filled_by(count, i => Span { start: i, size: 2, list_line: line })
  packer = packed(offset, "a".repeat(count + copy_step), strings, List.filled(count, 0))
  expect whole_report(Ranking([packer]), Layout { names: [name_column("app")] })
    == strings
      .map(span => "app\t{line}\t0x{(offset + span.start).hex(8)}\t2\t0\tnoise\tnarrow\taa\n")
      .join("").bytes
}

test "a ceiling drops just the longer strings of a group, whichever way they're stored" {
  (name, max_length) = (each("", "app\t"), each(2, 32, 1022, 1023))
  sizes: List<Size> = [1024, 2, 33, 1023, 32, 1022, 3]
  strings = List.filled_by(sizes.size, i => Span { start: i, size: sizes[i], style: 1 })
  packer = packed(0, "a".repeat(2000), strings, List.filled(sizes.size, 0))
  layout = Layout { names: if name == "" { none } else { [copy name.bytes] }, max_length }
  expect whole_report(Ranking([packer]), layout)
    == strings
      .filter(span => span.size <= max_length)
      .map(span => {
        "{name}0x{span.start.hex(8)}\t{2 * span.size}\t0\tnoise\twide\t{"a".repeat(span.size)}\n"
      })
      .join("").bytes
}
