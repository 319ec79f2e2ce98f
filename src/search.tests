import random
import system { FakeDisk }
import tasks
import ./builds { Argument, OpenFile }
import ./helpers {
  NamedFile, Piece, ShortLength, file_of, plain_release_report, plain_report, wide,
}
import ./input { on_disk }
import ./report { Layout, whole_report }

with Fs, Disk, FileInfo, FileControl = FakeDisk.new()

const small_sections = Query { min_length: 4, kinds: [:words, :path, :noise], section_size: 8 }

fn alone(take file: Input) -> Build { :one(OpenFile { name: "app", input: file }) }

test "the size of the sections doesn't change the report" (
  pieces: List<Piece>,
  previous_pieces: List<Piece>,
  min_length: ShortLength,
  size: u8,
  kinds: List<Kind>,
) {
  (file, previous) = (file_of(pieces), file_of(previous_pieces))
  query = Query { min_length, kinds, section_size: Int(size) + 1 }
  expect whole_report(search(alone(:loaded(file)), alone(:loaded(previous)), query))
    == plain_report(file, previous, min_length, kinds).bytes
}

test "a file that's rewritten after it was opened is searched as it is now" {
  file = alone(on_disk("app", "first message"))
  now = each("short", "first message, and a second")
  io.open_to_write("app").resize(0)
  io.open_to_write("app").add(now)

  expect whole_report(search(file, none, small_sections))
    == plain_report(now, [], 4, Kind.all).bytes
}

test "a previous build that's rewritten after it was opened is searched as it is now" {
  app = "first message\0other message\0and a second\0short"
  previous = alone(on_disk("old", "first message"))
  now = each("short", "other message", "other message\0and a second")
  _ = tasks.sleep(1s)
  io.open_to_write("old").resize(0)
  io.open_to_write("old").add(now)

  expect whole_report(search(alone(on_disk("app", app)), some(previous), small_sections))
    == plain_report(app, now, 4, Kind.all).bytes
}

test "a file that's rewritten during the search gives the report of one version, and not a mix" {
  versions = ["first\0one text\0two text\0last", "FIRST\0ONE TEXT\0TWO TEXT\0LAST"]
  other = "first\0FIRST\0last\0LAST\0two text\0and more"
  is_previous = each(false, true)
  reports = versions.map(version => {
    (app, previous) = if is_previous { (other, version) } else { (version, "two text") }
    plain_report(app, previous, 4, Kind.all).into_bytes()
  })

  simulate(only: [], () => {
    var file: Build? = alone(on_disk("app", if is_previous { other } else { versions[0] }))
    var previous: Build? = alone(on_disk("old", if is_previous { versions[0] } else { "two text" }))
    writer = io.open_to_write(if is_previous { "old" } else { "app" })
    _ = tasks.sleep(1s)
    (found, _) = tasks.all(
      () => whole_report(
        search(file.take() else panic("it runs once"), previous.take(), small_sections)
      ),
      () => writer.write_at(0, versions[1]),
    )
    expect reports.has(found)
  })
}

test "cores that collect the same texts at once lose none, and make none up" {
  var rng = random.new(3)
  (file, previous) = (similar_strings(edit rng), similar_strings(edit rng))
  query = Query { min_length: 4, kinds: copy Kind.all, section_size: 200 }
  expected = plain_report(file, previous, 4, Kind.all)
  simulate(() => {
    expect whole_report(search(alone(:loaded(file)), alone(:loaded(previous)), query))
      == expected.bytes
  })
}

// Returns strings on both sides of the size at which they count as long. Many differ only in their
// last character, their size or their encoding.
fn similar_strings(edit rng: random.Rng) -> List<u8> {
  var file = List<u8>()
  for _ in 0..60 {
    text = "a".repeat(5 + rng.below(7)) + "{rng.below(6)}"
    if rng.below(4) == 0 { file.append(wide(text)) } else { file.extend(text) }
    file.push('\n')
  }

  file
}

// Saves the files in a folder, under their numbers.
fn in_folder(folder: Path, files: [List<u8>]) -> Build {
  io.make_folders(folder)
  for number, bytes in files { io.save("{folder}/{number.zero_pad(3)}", bytes) }

  builds.find([Argument { text: folder.display(), path: folder }])
}

fn numbered(files: [List<u8>]) -> List<NamedFile> {
  List.filled_by(files.size, number => NamedFile { column: "{number}\t", bytes: files[number] })
}

fn numbers(count: Size) -> Layout {
  Layout { names: List.filled_by(count, number => report.name_column("{number}")) }
}

test "small and large files make the plain version's report" (
  pieces: [List<Piece>; 4],
  previous_pieces: [List<Piece>; 2],
  size: u8,
) {
  (files, previous) = (pieces.map(file_of), previous_pieces.map(file_of))
  query = Query { ..small_sections, section_size: Int(size) % 16 + 4 }
  ranked = search(in_folder("new", files), in_folder("old", previous), query)
  expect whole_report(ranked, numbers(files.size))
    == plain_release_report(numbered(files), previous, 4, Kind.all).bytes
}

test "a folder's file that's rewritten during the search has the lines of one version" {
  padding = "\0".repeat(each(1, sections_in_small_file * small_sections.section_size))
  versions = ["first{padding}last", "FIRST{padding}LAST"]
  releases = versions.map(version => ["before", version, "after"].map(text => copy text.bytes))
  reports =
    releases.map(files => plain_release_report(numbered(files), [], 4, Kind.all).into_bytes())

  simulate(only: [], () => {
    var build: Build? = in_folder("new", releases[0])
    writer = io.open_to_write("new/001")
    _ = tasks.sleep(1s)
    (found, _) = tasks.all(
      () => whole_report(
        search(build.take() else panic("it runs once"), none, small_sections),
        numbers(3),
      ),
      () => writer.write_at(0, versions[1]),
    )
    expect reports.has(found)
  })
}
