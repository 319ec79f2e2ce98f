import random
import system { FakeDisk }
import ./helpers { Piece, ShortLength, file_of, plain_report, wide }
import ./report

with Fs, Disk, FileInfo, FileControl = FakeDisk.new()

fn report_of(ranked: Ranking) -> List<u8> {
  report.batches(ranked).flat_map(batch => report.format(ranked, batch))
}

test "the size of the sections doesn't change the report" (
  pieces: List<Piece>,
  previous_pieces: List<Piece>,
  min_length: ShortLength,
  size: u8,
  kinds: List<Kind>,
) {
  (file, previous) = (file_of(pieces), file_of(previous_pieces))
  query = Query { min_length, kinds, section_size: Int(size) + 1 }
  expect report_of(search(:loaded(file), some(:loaded(previous)), query))
    == plain_report(file, previous, min_length, kinds).bytes
}

test "a file that's rewritten after it was opened is searched as it is now" {
  io.save("app", "first message")
  file = io.open("app")
  stat = file.stat()
  now = each("short", "first message, and a second")
  io.open_to_write("app").resize(0)
  io.open_to_write("app").add(now)

  query = Query { min_length: 4, kinds: copy Kind.all, section_size: 8 }
  expect report_of(search(:on_disk(file, stat), none, query))
    == plain_report(now, [], 4, Kind.all).bytes
}

test "cores that collect the same texts at once lose none, and make none up" {
  var rng = random.new(3)
  (file, previous) = (similar_strings(edit rng), similar_strings(edit rng))
  query = Query { min_length: 4, kinds: copy Kind.all, section_size: 200 }
  expected = plain_report(file, previous, 4, Kind.all)
  simulate(() => {
    expect report_of(search(:loaded(file), some(:loaded(previous)), query)) == expected.bytes
  })
}

// Returns strings on both sides of the size at which they count as long. Many differ only in their
// last character, their size or their encoding.
fn similar_strings(edit rng: random.Rng) -> List<u8> {
  var file = List<u8>()
  for _ in 0..60 {
    text = "a".repeat(5 + rng.below(7)) + "{rng.below(6)}"
    if rng.below(4) == 0 { file.append(wide(text)) } else { file.extend(text) }
    file.push('\n')
  }

  file
}
