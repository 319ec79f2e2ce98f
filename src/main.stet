// The command: it reads the arguments and the files, and prints the report.
import cli
import io
import ./comparison
import ./findings { Finding }
import ./rating { Kind }
import ./report
import ./runs { MinLength }

// Lists the readable strings in a compiled file, with the likeliest first.
data Options {
  file: cli.FileOrDash,       // the file to search, or - for standard input
  min_length: MinLength = 4,  // the fewest characters in a string
  kinds: List<Kind>,          // show only strings of this kind
  since: cli.File?,           // show only the strings that this earlier build didn't have
}

Options is cli.Cli {
  file as "FILE", min_length as "-n --min-length N", kinds as "-k --kind", since as "-s --since OLD"
}

fn read_input(file: cli.FileOrDash) -> List<u8> {
  if file.path() is some(path) { io.read(path) } else { io.read_stdin() }
}

// Returns the findings that the options ask for, in the order of the report.
fn search(file: [u8], previous_build: [u8]?, options: Options) -> List<Finding> {
  var strings = findings.find_strings(file, options.min_length)
  if previous_build is some(previous) {
    previous_strings = findings.find_strings(previous, options.min_length)
    strings = comparison.only_new(file, strings, previous, previous_strings)
  }

  var found = findings.rate_all(file, strings)
  if not options.kinds.is_empty() {
    found.retain(finding => options.kinds.has(finding.rating.kind))
  }

  findings.rank(edit found)
  found
}

fn main() -> u8 {
  options = cli.read<Options>("readable") catch e { return cli.report(e) }
  (file, previous_build) = {
    (read_input(options.file), options.since.map(previous => io.read(previous.path())))
  } catch e {
    return io.report(2, "readable: {e}")
  }

  found = search(file, previous_build, options)
  io.with_stdout(print => report.write(file, found, print)) catch e {
    return io.report(3, "readable: the report is incomplete: {e}")
  }

  0
}
