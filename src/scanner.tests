import ./helpers { Piece, ShortLength, file_of, plain_scan, wide }

fn Scanner.find_candidates(edit self, file: [u8], min_length: MinLength) -> List<Run> {
  @scan(file, min_length)
  narrow_runs = List.filled_by(@narrow.size(), number => @narrow.run(number))
  wide_runs = List.filled_by(@wide.size(), number => @wide.run(number))
  expect narrow_runs.is_sorted_by(run => run.start) and wide_runs.is_sorted_by(run => run.start)
  (narrow_runs + wide_runs).sorted_by(run => run.start)
}

fn find_candidates(file: [u8], min_length: MinLength) -> List<Run> {
  var scanner = Scanner.new()
  scanner.find_candidates(file, min_length)
}

expect find_candidates([], 4) == []
expect find_candidates("abc\0abcd", 4) == [Run { start: 4, end: 8, encoding: :narrow }]
expect find_candidates("\0a\0b\0c\0d\0", 4) == [Run { start: 1, end: 9, encoding: :wide }]
expect find_candidates("a\0b\0c\0d", 4) == []  // The last character has no zero.
expect find_candidates("abcd", Int.max_value()) == []

test "both readings of a shared byte are candidates" {
  expect find_candidates("abcd\0e\0f\0g\0", 4)
    == [Run { start: 0, end: 4, encoding: :narrow }, Run { start: 3, end: 11, encoding: :wide }]
}

test "agrees with the plain scan on generated files" (pieces: List<Piece>, length: ShortLength) {
  file = file_of(pieces)
  expect find_candidates(file, length) == plain_scan(file, length)
}

test "agrees with the plain scan on which bytes are printable" {
  for byte in 0..256 {
    file = concat([[u8(byte); 4], wide([u8(byte); 4]), "a", [u8(byte)], "b", [u8(byte)]])
    expect find_candidates(file, 2) == plain_scan(file, 2)
  }
}

test "finds a run at every offset in a block, whether or not it ends the file" {
  for start in 0..=block_size + 1 {
    for length in [3, 4, 5, 31, 32, 33, 63, 64, 65, 128, 200] {
      for encoding in Encoding.all {
        text = "a".repeat(length)
        var file = List.filled(start, u8(1))
        if encoding is :wide { file.append(wide(text)) } else { file.extend(text) }
        run = Run { start, end: file.size, encoding }
        expected: List<Run> = if length >= 4 { [run] } else { [] }
        expect find_candidates(file, 4) == expected
        file.grow_by(70, 1)
        expect find_candidates(file, 4) == expected
      }
    }
  }
}

test "agrees with the plain scan on every mix of eight bytes across a block's edge" {
  set_time_limit(120s)
  for mix in 0..3.pow(8) {
    var file = List.filled(block_size - 4, u8(1))
    for place in 0..8 { file.push([u8('a'), 0, 1][mix / 3.pow(place) % 3]) }
    expected = plain_scan(file, 2)
    expect find_candidates(file, 2) == expected
    expect find_candidates(file, 3) == expected.filter(run => run.char_count() >= 3)
  }
}

test "agrees with the plain scan across a slab's edge, whatever it scanned before" (
  pieces: List<Piece>,
  length: ShortLength,
  before_edge: u8,
) {
  var scanner = Scanner.new()
  _ = scanner.find_candidates(concat(["abcd\0".repeat(99), wide("abcd\n".repeat(99))]), 2)
  (start, text) = (slab_size - Int(before_edge), file_of(pieces))
  expect scanner.find_candidates(concat([List.filled(start, u8(1)), text]), length)
    == plain_scan(text, length)
      .map(run => Run { ..run, start: start + run.start, end: start + run.end })
}

test "finds the last run of a file that ends near a slab's edge, however many came before" {
  set_time_limit(120s)
  for size in slab_size - 2..=slab_size + 2 {
    for pattern in ["a", "a\0", "ab\0", "ab\0c\0"] {
      file = pattern.repeat(size).bytes[..size]
      expect find_candidates(file, 2) == plain_scan(file, 2)
    }
  }
}
