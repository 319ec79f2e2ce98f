import ./rating { Rating }
import ./runs { Run }

test "the lines stay whole and in order across batches and rounds" {
  set_time_limit(120s)
  count = lines_per_round + lines_per_batch + 1
  file = List.filled_by(count + 1, i => u8('a' + i % 26))
  found = List.filled_by(count, i => Finding {
    run: Run { start: i, end: i + 2, encoding: :narrow },
    rating: Rating { score: count - i, kind: :words },
  })

  var out = List<u8>()
  write(file, found, lines => out.extend(lines))
  var expected = ""
  for i in 0..count {
    expected.add("0x{i.hex(8)}\t2\t{count - i}\twords\tnarrow\t{file[i..i + 2].utf8_lossy()}\n")
  }

  expect out == expected.bytes
}
