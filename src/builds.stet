// Finds the files that the command line's files and folders stand for.
import io
import system
import ./input { Input }
import ./trees { Tree }
import ./versions { Version }

// A file or a folder, and how the command line spelled it.
pub data Argument { text: Text, path: Path }

// One file that was named alone, or else any number of them, in the order of their names.
pub type Build = one(OpenFile) | many(List<Listed>)

// A stream is a pipe, or standard input of any kind.
pub data OpenFile { name: Text, input: Input, is_stream: Bool = false }

// A file that's only opened when its turn comes, since a build may have too many to keep open.
// `below` is its path under the argument, if that's a folder.
pub type Listed {
  pub readonly name: List<u8>,
  pub readonly stat: io.Stat,
  argument: Path,
  below: Text?,
}

pub fn Listed.open(self) -> OpenFile {
  file = match @below {
    // A Folder follows no link, even one that has been put there since it was listed.
    some(below) => io.Folder.open_to_read(@argument).open(below)
    none => io.open(@argument)
  }

  // If another file has the name now, the listed one may have moved to where nothing will look.
  if not file.stat().is_same_file(@stat) { fail file.error(:changed) }
  name = system.decode_file_name(@name)
  OpenFile { name, input: input.of_file(file), is_stream: @stat.kind is :pipe }
}

// If there's nothing there, opening it says why.
fn Argument.version(self) -> Version { versions.at(@path) else versions.of(io.open(@path)) }

// What an argument led to at the last look. The tree is only for a folder.
type Survey { version: Version, tree: Tree }

// Looks again, and returns the name of something that may have moved since the last look.
fn Survey.refresh(edit self, argument: Argument) -> Text? {
  before = replace(edit @version, argument.version())
  if @version.stat.kind is :folder { return @tree.refresh(io.Folder.open_to_read(argument.path)) }
  if @version.may_have_moved_since(before) { copy argument.text } else { none }
}

fn Survey.files(self, argument: Argument) -> List<Listed> {
  stat = @version.stat
  if stat.kind is not :folder {
    name = system.raw_name_bytes(argument.text)
    return [Listed { name, stat, argument: argument.path, below: none }]
  }

  slash = if argument.text.ends_with("/") { "" } else { "/" }
  @tree.files().map(entry => Listed {
    name: system.raw_name_bytes("{argument.text}{slash}{entry.name}"),
    stat: entry.stat,
    argument: argument.path,
    below: entry.name,
  })
}

// A build that has changed at each of this many looks is one that keeps changing.
const max_looks = 16

// A file may move from one argument to another, so all of them have to hold still at once.
fn survey(arguments: [Argument]) -> List<Survey> {
  var surveys = arguments.map(argument => Survey { version: argument.version(), tree: Tree.new() })
  var looks = 0
  loop {
    var changed: Text? = none
    for i, argument in arguments { changed = surveys[i].refresh(argument) else changed }

    path = changed else return surveys
    looks += 1
    if looks == max_looks { fail io.Error { path, reason: :changed } }
  }
}

// Returns the files that were there at one moment, by name in byte order, with each name once.
fn list(arguments: [Argument]) -> List<Listed> {
  var files = List<Listed>()
  for i, found in survey(arguments) { files.append(found.files(arguments[i])) }

  files.sort_by(file => file.name[..])
  files.dedup_by(file => file.name[..])
  files
}

// No arguments at all stand for standard input.
pub fn find(arguments: [Argument]) -> Build {
  if arguments.is_empty() {
    return :one(OpenFile { name: "-", input: input.open_stdin(), is_stream: true })
  }

  [only] = arguments else return :many(list(arguments))
  kind = only.version().stat.kind
  if kind is :folder { return :many(list(arguments)) }
  :one(OpenFile { name: only.text, input: input.open(only.path), is_stream: kind is :pipe })
}
