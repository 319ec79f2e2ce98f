// Finds the files that the command line's files and folders stand for.
import io
import system
import ./input { Input }

// A file or a folder, and how the command line spelled it.
pub data Argument { text: Text, path: Path }

// One file that was named alone, or else any number of them, in the order of their names.
pub type Build = one(Input) | many(List<Listed>)

// A file that's only opened when its turn comes, since a build may have too many to keep open.
// `below` is its path under the argument, if that's a folder.
pub type Listed {
  pub readonly name: List<u8>,
  pub readonly size: Int,
  argument: Path,
  below: Text?,
}

pub fn Listed.open(self) -> Input {
  // A Folder follows no link, even one that has been put there since it was listed.
  below = @below else return input.open(@argument)
  input.of_file(io.Folder.open_to_read(@argument).open(below))
}

fn files_under(folder: Argument) -> List<Listed> {
  slash = if folder.text.ends_with("/") { "" } else { "/" }
  entries = io.Folder.open_to_read(folder.path).walk(enter: _ => true)
  entries.filter(entry => entry.stat.kind is :file).map(entry => Listed {
    name: system.raw_name_bytes("{folder.text}{slash}{entry.name}"),
    size: entry.stat.size,
    argument: folder.path,
    below: entry.name,
  })
}

// If there's nothing there, opening it says why.
fn Argument.stat(self) -> io.Stat { io.stat(@path) else io.open(@path).stat() }

// It has none if it's missing, if it's a pipe from the shell, or if it's open but has been removed.
fn Argument.has_real_path(self) -> Bool {
  _ = io.real_path(@path) catch io.Error { reason: :missing, .. } { return false }
  true
}

// Whether it leads to the same place as `other`, or to one below that. A hard link is another
// place.
pub fn Argument.is_within(self, other: Argument) -> Bool {
  if @has_real_path() and other.has_real_path() { return io.is_within(@path, other.path) }
  io.is_same_file(@path, other.path)
}

fn files_of(argument: Argument) -> List<Listed> {
  stat = argument.stat()
  if stat.kind is :folder { return files_under(argument) }
  name = system.raw_name_bytes(argument.text)
  [Listed { name, size: stat.size, argument: argument.path, below: none }]
}

// Returns the files by name in byte order, with each name once.
fn list(arguments: [Argument]) -> List<Listed> {
  var files = List<Listed>()
  for argument in arguments { files.append(files_of(argument)) }

  files.sort_by(file => file.name[..])
  files.dedup_by(file => file.name[..])
  files
}

pub fn find(arguments: [Argument]) -> Build {
  if arguments is [only] and only.stat().kind is not :folder { return :one(input.open(only.path)) }
  :many(list(arguments))
}
