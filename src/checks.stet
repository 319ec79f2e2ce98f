// Refuses a check with --rules that could pass without having looked for what was meant. That's so
// if its list has a `rules.Mistake`, or if its files give a `Refusal`.
import io
import ./builds { Argument, Build, OpenFile }
import ./hits { Checker }
import ./rules
import ./runs { MinLength }
import ./snapshots

pub type Refusal = within_previous(Text) | nothing_to_check | empty_stream(Text)

pub Refusal is Shown {
  fn text(self) -> LogLine {
    match self {
      :within_previous(name) => "--since names or holds {name}, so nothing in that could be new"
      :nothing_to_check => "there's no file to check"
      :empty_stream(name) => "{name} is empty, so there's nothing to check"
    }
  }
}

pub fn read_list(path: Path, min_length: MinLength) -> Checker {
  Checker.new(rules.parse(snapshots.read(io.open(path)), min_length))
}

// A path has none if it's missing, if it's a pipe from the shell, or if it's open but has been
// removed.
fn has_real_path(path: Path) -> Bool {
  _ = io.real_path(path) catch io.Error { reason: :missing, .. } { return false }
  true
}

// Whether `path` leads to the same place as `other`, or to one below that. A hard link is another
// place.
fn is_within(path: Path, other: Path) -> Bool {
  if has_real_path(path) and has_real_path(other) { return io.is_within(path, other) }
  io.is_same_file(path, other)
}

// A stream is empty if the command that should have filled it has failed. One of several files
// isn't opened until its turn comes, so the search calls this then.
pub fn refuse_if_empty_stream(file: OpenFile) {
  if file.is_stream and file.input is :loaded([]) { fail Refusal.empty_stream(file.name) }
}

// Finds the build that's to be checked, as `builds.find` does. `since` names the previous one.
pub fn find_release(arguments: [Argument], since: Argument?) -> Build {
  for argument in arguments {
    if since is some(previous) and is_within(argument.path, previous.path) {
      fail Refusal.within_previous(argument.text)
    }
  }

  release = builds.find(arguments)
  match release {
    :one(file) => refuse_if_empty_stream(file)
    :many(files) => if files.is_empty() { fail Refusal.nothing_to_check }
  }

  release
}
