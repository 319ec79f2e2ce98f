import ./helpers { Piece, ShortLength, file_of, plain_report }
import ./report

fn report_of(ranked: Ranking) -> List<u8> {
  report.batches(ranked).flat_map(batch => report.format(ranked, batch))
}

test "the size of the sections doesn't change the report" (
  pieces: List<Piece>,
  previous_pieces: List<Piece>,
  min_length: ShortLength,
  size: u8,
) {
  (file, previous) = (file_of(pieces), file_of(previous_pieces))
  query = Query { min_length, kinds: copy Kind.all, section_size: Int(size) + 1 }
  expect report_of(search(file, previous, query))
    == plain_report(file, previous, min_length, Kind.all).bytes
}
