import ./helpers { Piece, file_of, plain_scan }
import ./runs { Run }

test "the sections hold each byte once, and cut no run" (pieces: List<Piece>, one_less: u8) {
  (file, size) = (file_of(pieces), Int(one_less) + 1)
  var joined = List<u8>(), found = List<Run>()
  for from in 0..file.size by size {
    (start, end) = find(file, from, size)
    joined.extend(file[start..end])
    for run in plain_scan(file[start..end], 2) {
      found.push(Run { ..run, start: start + run.start, end: start + run.end })
    }
  }

  expect joined == file
  expect found == plain_scan(file, 2)
}

test "a table of names is divided, though it has only letters and zeros" {
  expect find("name\0".repeat(9), 12, 10) == (15, 25)
}
