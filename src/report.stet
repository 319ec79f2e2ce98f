// Writes the report: a line for each string, with a tab between its columns.
import parallel
import ./findings { Finding }

// Lines are formatted on all cores, a round at a time, so the whole report is never in memory.
const lines_per_batch = 1024
const lines_per_round = 64 * lines_per_batch

// The text comes last, since it may have tabs of its own.
fn add_line(edit out: List<u8>, file: [u8], finding: Finding) {
  Finding { run, rating } = finding
  out.extend("0x")
  for _ in u64(run.start | 1).bit_width().ceil_div(4)..8 { out.push('0') }
  out.extend_number(run.start, 16)
  out.push('\t')
  out.extend_number(run.byte_count(), 10)
  out.push('\t')
  out.extend_number(rating.score, 10)
  out.push('\t')
  out.extend(rating.kind.name)
  out.push('\t')
  out.extend(run.encoding.name)
  out.push('\t')
  run.copy_text(file, edit out)
  out.push('\n')
}

fn format_batch(file: [u8], batch: [Finding]) -> List<u8> {
  var out = List<u8>()
  for i, finding in batch {
    // Ranking has scattered the texts, so nearly every one is a cache miss.
    if batch.get(i + 8) is some(later) { file.prefetch(later.run.start) }
    add_line(edit out, file, finding)
  }

  out
}

// Passes the report to `print`, in pieces.
pub fn write<E>(file: [u8], found: [Finding], print: fn([u8]) fails E) {
  for round in found.chunks(lines_per_round) {
    batches = round.chunks(lines_per_batch).list()
    for lines in parallel.map(batches, batch => format_batch(file, batch)) { print(lines) }
  }
}
