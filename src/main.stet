// The command: it reads the arguments and the files, and prints the report.
import cli
import io
import ./findings
import ./rating { Kind }
import ./report
import ./runs { MinLength }

// Lists the readable strings in a compiled file, with the likeliest first.
data Options {
  file: cli.FileOrDash,       // the file to search, or - for standard input
  min_length: MinLength = 4,  // the fewest characters in a string
  kinds: List<Kind>,          // show only this kind, or these if it's repeated
}

Options is cli.Cli {
  file as "FILE", min_length as "-n --min-length N", kinds as "-k --kind"
}

fn read_input(file: cli.FileOrDash) -> List<u8> {
  if file.path() is some(path) { io.read(path) } else { io.read_stdin() }
}

fn main() -> u8 {
  options = cli.read<Options>("readable") catch e { return cli.report(e) }
  file = read_input(options.file) catch e { return io.report(2, "readable: {e}") }

  var found = findings.find_all(file, options.min_length), out = List<u8>()
  if not options.kinds.is_empty() {
    found.retain(finding => options.kinds.has(finding.rating.kind))
  }

  findings.rank(edit found)
  for finding in found { report.add_line(edit out, file, finding) }

  io.with_stdout(print => print(out)) catch e {
    return io.report(3, "readable: the report is incomplete: {e}")
  }

  0
}
