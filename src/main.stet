// The command: it reads the arguments and the files, and prints the report.
import cli
import cores
import io
import ./input
import ./ranking { Ranking }
import ./rating { Kind }
import ./report
import ./runs { MinLength }
import ./search
import ./sections

// What a shell shows for a C program whose reader has gone, as after `| head`.
const closed_pipe_code = 141

// Lists the readable strings in a compiled file, with the likeliest first.
data Options {
  file: cli.FileOrDash,       // the file to search, or - for standard input
  min_length: MinLength = 4,  // the fewest characters in a string
  kinds: List<Kind>,          // show only strings of this kind
  since: cli.File?,           // show only the strings that this earlier build didn't have
}

Options is cli.Cli {
  file as "FILE", min_length as "-n --min-length N", kinds as "-k --kind", since as "-s --since OLD"
}

fn search_files(options: Options) -> Ranking {
  file = if options.file.path() is some(path) { input.open(path) } else { input.open_stdin() }
  previous_build = options.since.map(previous => input.open(previous.path()))
  search.search(file, previous_build, search.Query {
    min_length: options.min_length,
    kinds: if options.kinds.is_empty() { copy Kind.all } else { copy options.kinds },
    section_size: sections.usual_size,
  })
}

// Each batch is written while the next ones are being formatted.
fn print_report(ranked: Ranking) {
  _ = cores.fold(
    report.batches(ranked),
    :in_order,
    0,
    batch => report.format(ranked, batch, [[]]),
    (edit _, take lines) => io.write_stdout(lines),
  )
}

fn main() -> u8 {
  options = cli.read<Options>("readable") catch e { return cli.report(e) }
  ranked = search_files(options) catch e { return io.report(2, "readable: {e}") }
  print_report(ranked) catch e {
    if e.reason is :closed { return closed_pipe_code }
    return io.report(3, "readable: the report is incomplete: {e}")
  }

  0
}
