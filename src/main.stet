// The command: it reads the arguments and the files, and prints the report.
import cli
import cores
import io
import system
import ./builds { Argument, Build }
import ./checks
import ./ranking { Ranking }
import ./rating { Kind }
import ./report { Layout, NameColumn }
import ./runs { MinLength }
import ./search
import ./sections

// What a shell shows for a C program whose reader has gone, as after `| head`.
const closed_pipe_code = 141

type Files = List<cli.FileOrDash>
  where it.size > 0, "needs a file or a folder",
    it.size == 1 or it.all(file => file.text() != "-"), "can't have - beside another argument"

// Lists the readable strings in compiled files, with the likeliest first.
data Options {
  files: Files,  // the files and folders to search, or - for standard input
  min_length: MinLength = 4,  // the fewest characters in a string
  max_length: Int?,  // leave out the strings that have more characters than this
  kinds: List<Kind>,  // show only strings of this kind
  since: cli.File?,  // show only the strings that this earlier build didn't have
  rules: cli.File?,  // show only the strings that this list forbids, and exit with 1 if any
}
  where max_length is not some(most) or most >= min_length,
    "--max-length can't be less than the minimum length"

Options is cli.Cli {
  files as "FILE",
  min_length as "-n --min-length N",
  max_length as "--max-length N",
  kinds as "-k --kind",
  since as "-s --since OLD",
  rules as "--rules LIST"
}

fn argument_of(file: cli.File) -> Argument { Argument { text: file.text(), path: file.path() } }

fn name_columns(build: Build, is_check: Bool) -> List<NameColumn>? {
  match build {
    :one(_) if not is_check => none
    :one(file) => [report.name_column(system.raw_name_bytes(file.name))]
    :many(files) => files.map(file => report.name_column(file.name))
  }
}

fn search_files(options: Options) -> (Ranking, Layout) {
  checker = options.rules.map(list => checks.read_list(list.path(), options.min_length))
  named = options.files.filter_map(file => file.file()).map(argument_of)
  since = options.since.map(argument_of)
  build = if checker is none { builds.find(named) } else { checks.find_release(named, since) }
  names = name_columns(build, checker is not none)
  previous_build = since.map(previous => builds.find([previous]))
  ranked = search.search(build, previous_build, search.Query {
    min_length: options.min_length,
    kinds: if options.kinds.is_empty() { copy Kind.all } else { copy options.kinds },
    section_size: sections.usual_size,
    checker,
  })

  (ranked, Layout { names, max_length: options.max_length })
}

// Returns the report's size. Each batch is written while the next ones are being formatted.
fn print_report(ranked: Ranking, layout: Layout) -> Int {
  cores.fold(
    report.batches(ranked),
    :in_order,
    0,
    batch => report.format(ranked, batch, layout),
    (edit size, take lines) => {
      io.write_stdout(lines)
      size += lines.size
    },
  )
}

fn main() -> u8 {
  options = cli.read<Options>("readable") catch e { return cli.report(e) }
  (ranked, layout) = search_files(options) catch e { return io.report(2, "readable: {e}") }
  report_size = print_report(ranked, layout) catch e {
    if e.reason is :closed { return closed_pipe_code }
    return io.report(3, "readable: the report is incomplete: {e}")
  }

  // This counts the strings that --max-length left out, so that it can't make a check pass.
  if options.rules is none or ranked.groups.is_empty() { return 0 }
  if report_size > 0 { return 1 }
  io.report(1, "readable: the check failed, but --max-length left out every line")
}
