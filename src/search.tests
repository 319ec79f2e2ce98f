import random
import system { FakeDisk }
import tasks
import ./builds { Argument, OpenFile }
import ./helpers {
  NamedFile, Piece, ShortLength, file_of, plain_release_report, plain_report, wide,
}
import ./report { NameColumn }

with Fs, Disk, FileInfo, FileControl = FakeDisk.new()

fn report_of(ranked: Ranking, names: [NameColumn] = [[]]) -> List<u8> {
  report.batches(ranked).flat_map(batch => report.format(ranked, batch, names, none))
}

fn in_memory(bytes: [u8]) -> Build { :one(OpenFile { name: "app", input: :loaded(bytes) }) }

test "the size of the sections doesn't change the report" (
  pieces: List<Piece>,
  previous_pieces: List<Piece>,
  min_length: ShortLength,
  size: u8,
  kinds: List<Kind>,
) {
  (file, previous) = (file_of(pieces), file_of(previous_pieces))
  query = Query { min_length, kinds, section_size: Int(size) + 1 }
  expect report_of(search(in_memory(file), in_memory(previous), query))
    == plain_report(file, previous, min_length, kinds).bytes
}

test "a file that's rewritten after it was opened is searched as it is now" {
  file = on_disk("app", "first message")
  now = each("short", "first message, and a second")
  io.open_to_write("app").resize(0)
  io.open_to_write("app").add(now)

  query = Query { min_length: 4, kinds: copy Kind.all, section_size: 8 }
  expect report_of(search(file, none, query)) == plain_report(now, [], 4, Kind.all).bytes
}

// Opens a file to be read in sections, however small it is.
fn on_disk(name: Path, bytes: [u8]) -> Build {
  io.save(name, bytes)
  :one(OpenFile { name: name.display(), input: input.in_sections(io.open(name)) })
}

const small_sections = Query { min_length: 4, kinds: [:words, :path, :noise], section_size: 8 }

test "a previous build that's rewritten after it was opened is searched as it is now" {
  app = "first message\0other message\0and a second\0short"
  previous = on_disk("old", "first message")
  now = each("short", "other message", "other message\0and a second")
  _ = tasks.sleep(1s)
  io.open_to_write("old").resize(0)
  io.open_to_write("old").add(now)

  expect report_of(search(on_disk("app", app), some(previous), small_sections))
    == plain_report(app, now, 4, Kind.all).bytes
}

test "a file that's rewritten during the search gives the report of one version, and not a mix" {
  versions = ["first\0one text\0two text\0last", "FIRST\0ONE TEXT\0TWO TEXT\0LAST"]
  other = "first\0FIRST\0last\0LAST\0two text\0and more"
  is_previous = each(false, true)
  reports = versions.map(version => {
    (app, previous) = if is_previous { (other, version) } else { (version, "two text") }
    plain_report(app, previous, 4, Kind.all).into_bytes()
  })

  simulate(only: [], () => {
    var file: Build? = on_disk("app", if is_previous { other } else { versions[0] })
    var previous: Build? = on_disk("old", if is_previous { versions[0] } else { "two text" })
    writer = io.open_to_write(if is_previous { "old" } else { "app" })
    _ = tasks.sleep(1s)
    (found, _) = tasks.all(
      () => report_of(
        search(file.take() else panic("it runs once"), previous.take(), small_sections)
      ),
      () => writer.write_at(0, versions[1]),
    )
    expect reports.has(found)
  })
}

test "cores that collect the same texts at once lose none, and make none up" {
  var rng = random.new(3)
  (file, previous) = (similar_strings(edit rng), similar_strings(edit rng))
  query = Query { min_length: 4, kinds: copy Kind.all, section_size: 200 }
  expected = plain_report(file, previous, 4, Kind.all)
  simulate(() => {
    expect report_of(search(in_memory(file), in_memory(previous), query)) == expected.bytes
  })
}

// Returns strings on both sides of the size at which they count as long. Many differ only in their
// last character, their size or their encoding.
fn similar_strings(edit rng: random.Rng) -> List<u8> {
  var file = List<u8>()
  for _ in 0..60 {
    text = "a".repeat(5 + rng.below(7)) + "{rng.below(6)}"
    if rng.below(4) == 0 { file.append(wide(text)) } else { file.extend(text) }
    file.push('\n')
  }

  file
}

// Saves the files in a folder, under their numbers.
fn in_folder(folder: Path, files: [List<u8>]) -> Build {
  io.make_folders(folder)
  for number, bytes in files { io.save("{folder}/{number.zero_pad(3)}", bytes) }

  builds.find([Argument { text: folder.display(), path: folder }])
}

fn numbered(files: [List<u8>]) -> List<NamedFile> {
  List.filled_by(files.size, number => NamedFile { column: "{number}\t", bytes: files[number] })
}

fn numbers(count: Size) -> List<NameColumn> {
  List.filled_by(count, number => report.name_column("{number}"))
}

test "small and large files make the plain version's report" (
  pieces: [List<Piece>; 4],
  previous_pieces: [List<Piece>; 2],
  size: u8,
) {
  (files, previous) = (pieces.map(file_of), previous_pieces.map(file_of))
  query = Query { ..small_sections, section_size: Int(size) % 16 + 4 }
  ranked = search(in_folder("new", files), in_folder("old", previous), query)
  expect report_of(ranked, numbers(files.size))
    == plain_release_report(numbered(files), previous, 4, Kind.all).bytes
}

test "a folder's file that's rewritten during the search has the lines of one version" {
  padding = "\0".repeat(each(1, sections_in_small_file * small_sections.section_size))
  versions = ["first{padding}last", "FIRST{padding}LAST"]
  releases = versions.map(version => ["before", version, "after"].map(text => copy text.bytes))
  reports =
    releases.map(files => plain_release_report(numbered(files), [], 4, Kind.all).into_bytes())

  simulate(only: [], () => {
    var build: Build? = in_folder("new", releases[0])
    writer = io.open_to_write("new/001")
    _ = tasks.sleep(1s)
    (found, _) = tasks.all(
      () => report_of(
        search(build.take() else panic("it runs once"), none, small_sections),
        numbers(3),
      ),
      () => writer.write_at(0, versions[1]),
    )
    expect reports.has(found)
  })
}
