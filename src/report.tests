import ./rating { Rating }
import ./runs { Run }

fn whole_report(take sections: List<Packed>) -> List<u8> {
  ranked = Ranking.new(sections)
  batches(ranked).flat_map(batch => format(ranked, batch))
}

test "the lines stay whole and in order across batches" {
  set_time_limit(120s)
  count = 66_561
  file = List.filled_by(count + 1, i => u8('a' + i % 26))
  strings = List.filled_by(count, i => Run { start: i, end: i + 2, encoding: :narrow })
  ratings = List.filled_by(count, i => Rating { score: 12 + (count - i) / 9, kind: :words })

  var expected = ""
  for i in 0..count {
    text = file[i..i + 2].utf8_lossy()
    expected.add("0x{i.hex(8)}\t2\t{ratings[i].score}\twords\tnarrow\t{text}\n")
  }

  expect whole_report([ranking.pack(0, 0, file, strings, ratings)]) == expected.bytes
}

test "a line is right on each side of every size at which it's stored or printed another way" {
  set_time_limit(120s)
  section = List.filled((1 << 20) + 2000, u8('a'))
  for offset in [0, 0x89ab_cdef, (1 << 32) - 1, (1 << 36) - 1, (1 << 40) - 1, 1 << 55] {
    for start in [0, 1, (1 << 20) - 1, 1 << 20] {
      for size in [2, 9, 10, 32, 33, 99, 100, 999, 1000, 1022, 1023, 1024] {
        run = Run { start, end: start + size, encoding: :narrow }
        packed = ranking.pack(0, offset, section, [run], [Rating { score: 1 << 56, kind: :words }])
        expect whole_report([packed])
          == "0x{(offset + start).hex(8)}\t{size}\t{1 << 56}\twords\tnarrow\t{"a".repeat(size)}\n".bytes
      }
    }
  }
}

test "equal scores are in the order of the file, within a section and across them" (
  scores: List<(u8, Bool)>,
) {
  ratings = scores.map(((low, is_high)) => {
    Rating { score: 510 + low % 4 + 900 * Int(is_high), kind: :path }
  })

  strings =
    List.filled_by(ratings.size, i => Run { start: 2 * i, end: 2 * i + 2, encoding: :narrow })
  section = "ab".repeat(strings.size)
  var lines = List<(Int, Text)>(), sections = List<Packed>()
  for number in 0..2 {
    sections.push(ranking.pack(number, number * section.size, section, strings, ratings))
    for i, rating in ratings {
      offset = number * section.size + 2 * i
      lines.push((rating.score, "0x{offset.hex(8)}\t2\t{rating.score}\tpath\tnarrow\tab\n"))
    }
  }

  expect whole_report(sections)
    == lines.sorted_by(line => -line.0).map(line => copy line.1).join("").bytes
}
