// Finds the files that the command line's files and folders stand for.
import io
import system
import ./input { Input }
import ./rules { Refusal }

// A file or a folder, how the command line spelled it, and whether --rules is to check it.
pub data Argument { text: Text, path: Path, is_checked: Bool = false }

// One file that was named alone, or else any number of them, in the order of their names.
pub type Build = one(Input) | many(List<Listed>)

// A file that's only opened when its turn comes, since a build may have too many to keep open.
// `below` is its path under the argument, if that's a folder.
pub type Listed {
  pub readonly name: List<u8>,
  pub readonly size: Int,
  argument: Path,
  below: Text?,
  needs_bytes: Bool = false,
}

// A stream is empty if the command that should have filled it has failed, so no check may pass it.
fn refuse_if_empty(take file: Input, name: Str, needs_bytes: Bool) -> Input {
  if needs_bytes and file is :loaded([]) { fail Refusal.empty_stream(name) }
  file
}

pub fn Listed.open(self) -> Input {
  // A Folder follows no link, even one that has been put there since it was listed.
  if @below is some(below) {
    return input.of_file(io.Folder.open_to_read(@argument).open(below))
  }

  refuse_if_empty(input.open(@argument), system.decode_file_name(@name), @needs_bytes)
}

fn files_under(folder: Argument) -> List<Listed> {
  slash = if folder.text.ends_with("/") { "" } else { "/" }
  entries = io.Folder.open_to_read(folder.path).walk(enter: _ => true)
  entries.filter(entry => entry.stat.kind is :file).map(entry => Listed {
    name: system.raw_name_bytes("{folder.text}{slash}{entry.name}"),
    size: entry.stat.size,
    argument: folder.path,
    below: entry.name,
  })
}

// If there's nothing there, opening it says why.
fn Argument.stat(self) -> io.Stat { io.stat(@path) else io.open(@path).stat() }

// It has none if it's missing, if it's a pipe from the shell, or if it's open but has been removed.
fn Argument.has_real_path(self) -> Bool {
  _ = io.real_path(@path) catch io.Error { reason: :missing, .. } { return false }
  true
}

// Whether it leads to the same place as `other`, or to one below that. A hard link is another
// place.
pub fn Argument.is_within(self, other: Argument) -> Bool {
  if @has_real_path() and other.has_real_path() { return io.is_within(@path, other.path) }
  io.is_same_file(@path, other.path)
}

fn Argument.needs_bytes(self, stat: io.Stat) -> Bool { @is_checked and stat.kind is :pipe }

fn files_of(argument: Argument) -> List<Listed> {
  stat = argument.stat()
  if stat.kind is :folder { return files_under(argument) }
  (name, needs_bytes) = (system.raw_name_bytes(argument.text), argument.needs_bytes(stat))
  [Listed { name, size: stat.size, argument: argument.path, below: none, needs_bytes }]
}

// Returns the files by name in byte order, with each name once.
fn list(arguments: [Argument]) -> List<Listed> {
  var files = List<Listed>()
  for argument in arguments { files.append(files_of(argument)) }

  files.sort_by(file => file.name[..])
  files.dedup_by(file => file.name[..])
  files
}

pub fn find(arguments: [Argument]) -> Build {
  [only] = arguments else return :many(list(arguments))
  stat = only.stat()
  if stat.kind is :folder { return :many(list(arguments)) }
  :one(refuse_if_empty(input.open(only.path), only.text, only.needs_bytes(stat)))
}

pub fn of_stdin(is_checked: Bool) -> Build {
  :one(refuse_if_empty(input.open_stdin(), "-", is_checked))
}
