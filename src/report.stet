// Writes the report: a line for each string, with a tab between its columns.
import ./findings { Finding }

// The text comes last, since it may have tabs of its own.
pub fn add_line(edit out: List<u8>, file: [u8], finding: Finding) {
  Finding { run, rating } = finding
  out.extend("0x{run.start.hex(8)}\t{run.byte_count()}\t")
  out.extend("{rating.score}\t{rating.kind.name}\t{run.encoding.name}\t")
  run.copy_text(file, edit out)
  out.push('\n')
}
