import ./helpers { ShortLength, dense_file_and_list, plain_hit_strings, wide }

// Returns where each string that has a hit starts, and the list's line.
fn hit_strings(file: [u8], list: Str, min_length: Int = 4) -> List<(Int, Int)> {
  var bytes = concat([file, List.filled(spans.copy_step, u8(0))]), scanner = Scanner.new()
  strings = findings.find_strings(edit scanner, edit bytes, min_length)
  checker = Checker.new(rules.parse(list, min_length))
  checker.only_hit(file, scanner, strings)
    .map(span => (Int(span.start), Int(span.list_line else panic("it has a hit"))))
}

test "a string has the list's first line, wherever its hit is and whatever its case" {
  text = "/HOME/ann Debug: on"
  file = each([copy text.bytes, wide(text)])
  expect hit_strings(file, "forbid gone\nforbid debug:\nforbid /home/\nforbid debug:") == [(0, 2)]
}

test "a hit is excused only inside one allowed place" {
  list = "forbid /home/\nallow /home/user/"
  expect hit_strings("/home/user/a", list) == []
  expect hit_strings("/home/user/a /home/ann", list) == [(0, 1)]
  expect hit_strings("/home/user/home/", list) == [(0, 1)]

  expect hit_strings("abcdefgh", "forbid cdef\nallow abcde\nallow defgh") == [(0, 1)]
  expect hit_strings("abcdefgh", "forbid cdef\nallow abcdefg\nallow bcde") == []
  expect hit_strings("abcdefgh", "forbid cdef\nallow CDEF") == []
  expect hit_strings("abcdefgh", "forbid abcd\nforbid abcdef\nallow abcde") == [(0, 2)]
}

test "a hit or an allowed place counts though an overlap splits it" {
  // The narrow string keeps the y.
  file = concat(["x$9^", wide("y-MM-dd")])
  expect hit_strings(file, "forbid y-MM-dd") == [(0, 1), (6, 1)]
  expect hit_strings(file, "forbid MM-dd\nforbid y-MM") == [(0, 2), (6, 1)]
  expect hit_strings(file, "forbid $9^y") == [(0, 1)]
  expect hit_strings(file, "forbid MM-dd\nallow y-MM-dd") == []
}

test "a hit counts though an overlap leaves its own string too short" {
  expect hit_strings(concat(["cannot open fil", wide("eqzx")]), "forbid eqzx") == [(0, 1)]
  expect hit_strings(concat(["$9^", wide("cannot open file")]), "forbid $9^c") == [(3, 1)]
}

test "a wide hit needs the zero after its last character" {
  expect hit_strings(concat([wide("a debug"), ":"]), "forbid debug:") == []
}

test "a hit is found and excused wherever it is in a long string" {
  list = "forbid /home/\nallow a/home/user/"
  before = "a".repeat(each(min_places_at_a_time - 14..min_places_at_a_time + 3))
  expect hit_strings("{before}/home/user/", list) == []
  expect hit_strings("{before}/home/use", list) == [(0, 1)]
}

test "keeps the strings that the plain version does" (seed: u64, length: ShortLength) {
  min_length = 2 + length % 3
  (file, list) = dense_file_and_list(seed, min_length)
  expect hit_strings(file, list, min_length)
    == plain_hit_strings(file, list, min_length).map(((run, line)) => (Int(run.start), line))
}
