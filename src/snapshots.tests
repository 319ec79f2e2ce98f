// These tests change a file while it's being read, whether by name or as standard input.
import file_details
import system { FakeDisk }
import tasks
import ./input { Input }

with Fs, Disk, FileInfo, FileControl = FakeDisk.new()

type Edit = write_start | write_end | add | cut

// Each read takes 2 ms, in which a writer may act.
const size_of_two_reads = 300_000

// Makes one change, which leaves its number in the file.
fn Edit.make(self, number: u8, keeps_time: Bool) {
  // The disk's clock ticks every 10 ms, and no time shows a second change within one tick.
  Fs.time += 10_000_000
  file = io.open_to_write("app", durable: false)
  before = file.stat()
  match self {
    :write_start => file.write_at(0, [number])
    :write_end => file.write_at(before.size - 1, [number])
    :add => file.add([number])
    :cut => file.resize(before.size - 1)
  }

  if keeps_time {
    file_details.set_times("app", before.modified, before.modified)
  }
}

fn load_by_name() -> Input {
  var file = input.open("app")
  file.load()
  file
}

// Standard input from "app", as the system gives it if it's open for writing too or partly read.
shared type Redirected { at: Int = 0 }

Redirected is Stdin {
  fn read(edit self, max_bytes: Int) -> Stdin.read {
    file = Fs.files.get("app") else panic("it was saved")
    if @at >= file.size { return :closed }
    bytes = copy file[@at..].first_items(min(max_bytes, 65_536))
    @at += bytes.size
    :ok(bytes)
  }

  fn read_into(edit self, edit into: [u8]) -> Stdin.read_into {
    :ok(bytes) = @read(into.size) else return :closed
    into[..bytes.size].copy_from(bytes)
    :ok(bytes.size)
  }

  fn open_file(edit self) -> Stdin.open_file { :stream }
  fn stat_file(self) -> Stdin.stat_file { :stream }
}

// Has the disk say what Linux does of that input.
fn describe_stdin(position: Int) {
  io.make_folders("/dev")
  file_details.make_symlink("/here/app", "/dev/stdin")
  Fs.files["/proc/self/fdinfo/0"] = copy "pos:\t{position}\nflags:\t0100002\n".bytes
}

table Way     | position: Size {
  by_name     | 0
  stdin       | 0
  later_stdin | 7
}

fn Way.load(self) -> Input {
  if self is :by_name { return load_by_name() }
  with Stdin = Redirected { at: @position } { input.open_stdin() }
}

test "whatever a writer does meanwhile, what's read is a version that the file had" (seed: u64) {
  var rng = random.new(seed), had: List<List<u8>> = [List.filled(size_of_two_reads, u8(0))]
  edits = List.filled_by(rng.below(24), _ => (Edit.all[rng.below(4)], 100us * (1 + rng.below(40))))
  (keeps_time, way) = (each(false, true), each(Way.all))
  io.save("app", had[0])
  describe_stdin(way.position)
  (_, loaded) = tasks.all(
    () => for i, (change, pause) in edits {
      _ = tasks.sleep(pause)
      change.make(u8(i + 1), keeps_time)
      had.push(Fs.files.get("app") else panic("it was saved"))
    },
    () => some(way.load()) catch io.Error { reason: :changed, .. } { none },
  )

  expect match loaded {
    some(found) => found is :loaded(bytes) and had.any(version => version[way.position..] == bytes)
    none => edits.count(((change, _)) => change is not :add) >= max_reads
  }
}

test "a log that never stops growing is read, even if its time is put back" {
  io.save("app", List.filled(size_of_two_reads, u8(0)))
  (keeps_time, way) = (each(false, true), each(Way.all))
  describe_stdin(way.position)
  (loaded, _) = tasks.all(
    () => way.load(),
    () => for _ in 0..200 {
      Edit.add.make(1, keeps_time)
      _ = tasks.sleep(3ms)
    },
  )

  log = io.read("app").split_off(way.position)
  expect loaded is :loaded(bytes)
    and size_of_two_reads - way.position < bytes.size < log.size
    and log.starts_with(bytes)
}

test "a file that never stops being rewritten is refused, whether or not it grows" {
  io.save("app", List.filled(size_of_two_reads, u8(0)))
  (is_growing, way) = (each(false, true), each(Way.all))
  describe_stdin(way.position)
  name = if way is :by_name { "app" } else { "standard input" }
  _ = tasks.all(
    () => expect way.load() fails io.Error { path, reason: :changed, .. } and path == name,
    () => for number in 0..250 {
      Edit.write_start.make(u8(number), true)
      if is_growing { Edit.add.make(1, true) }
      _ = tasks.sleep(3ms)
    },
  )
}

test "standard input that changes is refused if the system doesn't say where it stood" {
  io.save("app", List.filled(size_of_two_reads, u8(0)))
  describe_stdin(0)
  _ = Fs.files.swap_remove("/proc/self/fdinfo/0")
  expect Way.stdin.load() is :loaded(bytes) and bytes.size == size_of_two_reads
  _ = tasks.all(
    () => expect Way.stdin.load() fails io.Error { path: "standard input", reason: :changed, .. },
    () => {
      _ = tasks.sleep(3ms)
      Edit.write_start.make(1, true)
    },
  )
}
