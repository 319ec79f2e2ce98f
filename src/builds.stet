// Finds the files that the command line's files and folders stand for.
import io
import system
import ./input { Input }
import ./rules { Refusal }
import ./trees { Tree }
import ./versions { Version }

// A file or a folder, how the command line spelled it, and whether --rules is to check it.
pub data Argument { text: Text, path: Path, is_checked: Bool = false }

// One file that was named alone, or else any number of them, in the order of their names.
pub type Build = one(Input) | many(List<Listed>)

// A file that's only opened when its turn comes, since a build may have too many to keep open.
// `below` is its path under the argument, if that's a folder.
pub type Listed {
  pub readonly name: List<u8>,
  pub readonly stat: io.Stat,
  argument: Path,
  below: Text?,
  needs_bytes: Bool = false,
}

// A stream is empty if the command that should have filled it has failed, so no check may pass it.
fn refuse_if_empty(take file: Input, name: Str, needs_bytes: Bool) -> Input {
  if needs_bytes and file is :loaded([]) { fail Refusal.empty_stream(name) }
  file
}

pub fn Listed.open(self) -> Input {
  file = match @below {
    // A Folder follows no link, even one that has been put there since it was listed.
    some(below) => io.Folder.open_to_read(@argument).open(below)
    none => io.open(@argument)
  }

  // If another file has the name now, the listed one may have moved to where nothing will look.
  if not file.stat().is_same_file(@stat) { fail file.error(:changed) }
  refuse_if_empty(input.of_file(file), system.decode_file_name(@name), @needs_bytes)
}

// If there's nothing there, opening it says why.
fn Argument.version(self) -> Version { versions.at(@path) else versions.of(io.open(@path)) }

// It has none if it's missing, if it's a pipe from the shell, or if it's open but has been removed.
fn Argument.has_real_path(self) -> Bool {
  _ = io.real_path(@path) catch io.Error { reason: :missing, .. } { return false }
  true
}

// Whether it leads to the same place as `other`, or to one below that. A hard link is another
// place.
pub fn Argument.is_within(self, other: Argument) -> Bool {
  if @has_real_path() and other.has_real_path() { return io.is_within(@path, other.path) }
  io.is_same_file(@path, other.path)
}

fn Argument.needs_bytes(self, stat: io.Stat) -> Bool { @is_checked and stat.kind is :pipe }

// What an argument led to at the last look. The tree is only for a folder.
type Survey { version: Version, tree: Tree }

// Looks again, and returns the name of something that may have moved since the last look.
fn Survey.refresh(edit self, argument: Argument) -> Text? {
  before = replace(edit @version, argument.version())
  if @version.stat.kind is :folder { return @tree.refresh(io.Folder.open_to_read(argument.path)) }
  if @version.may_have_moved_since(before) { copy argument.text } else { none }
}

fn Survey.files(self, argument: Argument) -> List<Listed> {
  stat = @version.stat
  if stat.kind is not :folder {
    (name, needs_bytes) = (system.raw_name_bytes(argument.text), argument.needs_bytes(stat))
    return [Listed { name, stat, argument: argument.path, below: none, needs_bytes }]
  }

  slash = if argument.text.ends_with("/") { "" } else { "/" }
  @tree.files().map(entry => Listed {
    name: system.raw_name_bytes("{argument.text}{slash}{entry.name}"),
    stat: entry.stat,
    argument: argument.path,
    below: entry.name,
  })
}

// A build that has changed at each of this many looks is one that keeps changing.
const max_looks = 16

// A file may move from one argument to another, so all of them have to hold still at once.
fn survey(arguments: [Argument]) -> List<Survey> {
  var surveys = arguments.map(argument => Survey { version: argument.version(), tree: Tree.new() })
  var looks = 0
  loop {
    var changed: Text? = none
    for i, argument in arguments { changed = surveys[i].refresh(argument) else changed }

    path = changed else return surveys
    looks += 1
    if looks == max_looks { fail io.Error { path, reason: :changed } }
  }
}

// Returns the files that were there at one moment, by name in byte order, with each name once.
fn list(arguments: [Argument]) -> List<Listed> {
  var files = List<Listed>()
  for i, found in survey(arguments) { files.append(found.files(arguments[i])) }

  files.sort_by(file => file.name[..])
  files.dedup_by(file => file.name[..])
  files
}

pub fn find(arguments: [Argument]) -> Build {
  [only] = arguments else return :many(list(arguments))
  stat = only.version().stat
  if stat.kind is :folder { return :many(list(arguments)) }
  :one(refuse_if_empty(input.open(only.path), only.text, only.needs_bytes(stat)))
}

pub fn of_stdin(is_checked: Bool) -> Build {
  :one(refuse_if_empty(input.open_stdin(), "-", is_checked))
}
