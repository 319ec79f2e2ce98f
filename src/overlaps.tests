import ./findings
import ./helpers { Piece, Sample, ShortLength, file_of, plain_scan, plain_strings, wide }
import ./scanner { Scanner }
import ./spans

fn settled(file: [u8], min_length: MinLength) -> List<Run> {
  var scanner = Scanner.new(), bytes = concat([file, "a".repeat(spans.copy_step)])
  findings.find_strings(edit scanner, edit bytes, min_length).map(span => Run {
    start: span.start,
    end: span.start + spans.byte_count(span.size, span.style),
    encoding: spans.encoding_of(span.style),
  })
}

fn settled_texts(file: [u8]) -> List<Text> {
  settled(file, 4).map(run => run.text(file).utf8_lossy())
}

test "a narrow string keeps its last character when a wide one follows its zero" {
  first = each("cannot open file", "hello", "Done.", "failed: %d", "/home/ann/src", "DEBUG")
  second = each(`C:\Users\ann`, "Press any key to continue, or wait a while", "debug build")
  expect settled_texts(concat([first, "\0", wide(second)])) == [first, second]
}

test "a wide string keeps its first character when it directly follows narrow text" {
  first = each("cannot open file", "x$9^k", "D$HH")
  second = each(`C:\Users\ann`, "Press any key to continue", "/home/ann/src")
  expect settled_texts(concat([first, wide(second)])) == [first, second]
}

test "a wide string isn't spoiled by the last character of the noise before it" {
  (noise, text) = each(("x$9^k", "DEBUG"), ("x$9^#", "/home/ann"), ("libc.so.6", "/tmp"))
  expect settled_texts(concat([noise, "\0", wide(text)])) == [noise, text]
}

test "a loser that's left too short is dropped" {
  expect settled_texts(concat(["D$H", wide("Press any key")])) == ["Press any key"]
  expect settled_texts(concat(["cannot open file\0", wide("$9^")])) == ["cannot open file"]
}

test "the score decides, even against a first character that belongs" {
  expect rating.rate("debug] start").score > rating.rate("[debug] start").score
  expect settled_texts(concat(["D$H", wide("[debug] start")])) == ["D$H[", "debug] start"]
}

test "a tie goes to the wide run if it scores more than narrow noise" {
  expect winner(Bid { whole: 10, trimmed: 0 }, Bid { whole: 17, trimmed: 17 }) == :wide
  expect winner(Bid { whole: 3, trimmed: 9 }, Bid { whole: 4, trimmed: 11 }) == :wide
  expect winner(Bid { whole: 4, trimmed: 11 }, Bid { whole: 3, trimmed: 0 }) == :narrow
}

test "any other tie goes to the narrow run" {
  expect settled_texts(concat(["x$9^k\0", wide("$9^k")])) == ["x$9^k", "$9^k"]
  expect winner(Bid { whole: 30, trimmed: 25 }, Bid { whole: 90, trimmed: 77 }) == :narrow
  expect winner(Bid { whole: 30, trimmed: 25 }, Bid { whole: 90, trimmed: 76 }) == :wide
}

test "each pair of samples is settled as the plain version does it" {
  (first, second) = (each(Sample.all).text, each(Sample.all).text)
  for between in ["", "\0", "s", "/", " \0"] {
    file = concat([first, between, wide(second)])
    for length in [2, 4, 5] { expect settled(file, length) == plain_strings(file, length) }
  }
}

test "each byte of a candidate is in exactly one string, unless its run became too short" (
  pieces: List<Piece>,
  length: ShortLength,
) {
  file = file_of(pieces)
  candidates = plain_scan(file, length)
  found = settled(file, length)
  var owners = List.filled(file.size, 0)
  for run in found {
    for at in run.start..run.end { owners[at] += 1 }
  }

  expect owners.all(count => count <= 1)
  for run in candidates {
    is_shared =
      candidates.any(other => other != run and other.start < run.end and run.start < other.end)
    if not is_shared { expect found.has(run) }
    if run.char_count() > length {
      for at in run.start..run.end { expect owners[at] == 1 or file[at] == 0 }
    }
  }
}
