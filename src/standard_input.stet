// Reads standard input when it only comes in order, as from a pipe. So does a file that's open for
// writing too or has been partly read, and the system has to be asked whether that one changed.
import io
import ./snapshots
import ./versions { Version }

// Returns none if standard input isn't a regular file, or if the system doesn't say what it is.
fn current_version() -> Version? {
  version = try (versions.at("/dev/stdin") catch io.Error { reason: :denied, .. } { none })
  if version.stat.kind is :file { version } else { none }
}

// Returns where standard input stands in its file, or none if the system doesn't say.
fn current_position() -> Size? {
  details = io.open("/proc/self/fdinfo/0") catch io.Error { reason: :missing | :denied, .. } {
    return none
  }

  line = try details.read_all().split('\n').first_where(line => line.starts_with("pos:"))
  Size.of(try line["pos:".size..].trim().to_int())
}

// If it's a file that changes meanwhile, that's opened anew and read again from the same place.
pub fn read_rest() -> List<u8> {
  before = current_version() else return io.read_stdin()
  position = current_position()
  var bytes = io.read_stdin()
  if current_version() == before { return bytes }

  name = "standard input"
  start = position else fail io.Error { path: name, reason: :changed }
  bytes = []  // So that two copies aren't held at once.
  bytes = snapshots.read(io.File.of(io.open("/dev/stdin").into_handle(), name))
  bytes.remove_range(0, min(start, bytes.size))
  bytes
}
