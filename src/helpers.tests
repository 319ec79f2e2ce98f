// A plain version of the command, and ways to build files, for the tests of every module.
import random
import ./rating { Kind }
import ./runs { Encoding, Run }
import ./sheets { Sheet }
import ./spans { Span }

fn has_char_at(file: [u8], at: Int, encoding: Encoding) -> Bool {
  if file.get(at) is not some(0x20..=0x7e | 0x09) { return false }
  encoding is :narrow or file.get(at + 1) == 0
}

// Tries each encoding at each offset, a character at a time. It shares no code with the scanner.
pub fn plain_scan(file: [u8], min_length: Int) -> List<Run> {
  var found = List<Run>()
  for start in 0..file.size {
    for (encoding, step) in [(Encoding.narrow, 1), (Encoding.wide, 2)] {
      if has_char_at(file, start - step, encoding) { continue }
      var end = start
      while has_char_at(file, end, encoding) { end += step }
      if (end - start) / step >= min_length { found.push(Run { start, end, encoding }) }
    }
  }

  found
}

fn plain_text(file: [u8], run: Run) -> List<u8> {
  file[run.start..run.end].filter(byte => byte != 0)
}

fn plain_score(file: [u8], run: Run, min_length: Int) -> Int {
  text = plain_text(file, run)
  if text.size < min_length { 0 } else { rating.rate(text).score }
}

// Settles the overlaps as NOTES.md says. It shares only the score with the real code.
pub fn plain_strings(file: [u8], min_length: Int) -> List<Run> {
  var found = plain_scan(file, min_length)
  for i in 1..found.size {
    (first, second) = (found[i - 1], found[i])
    if first.end <= second.start { continue }
    choices = [
      first,
      second,
      Run { ..first, end: first.end - 1 },
      Run { ..second, start: second.start + 2 },
    ]
    scores = choices.map(run => plain_score(file, run, min_length))
    real = scores.map(score => if score < 12 { 0 } else { score })
    first_wins = if scores[0] >= 12 {
      real[0] + real[3] + 8 >= real[2] + real[1]
    } else {
      (real[3], scores[0]) >= (real[2] + real[1], scores[1])
    }

    if first_wins { found[i] = choices[3] } else { found[i - 1] = choices[2] }
  }

  found.filter(run => plain_text(file, run).size >= min_length)
}

// The bytes of a file that have the text on one of the list's lines.
pub data Place { start: Int, end: Int, list_line: Int }

// Returns each place where the file has a text with this verb.
fn plain_places(file: [u8], list: Str, verb: Str) -> List<Place> {
  var places = List<Place>()
  for index, line in list.lines() {
    text = line.strip_prefix("{verb} ") else continue
    for bytes in [copy text.bytes, wide(text)] {
      for end in bytes.size..=file.size {
        start = end - bytes.size
        if file[start..end].equals_no_case_ascii(bytes) {
          places.push(Place { start, end, list_line: index + 1 })
        }
      }
    }
  }

  places
}

// Tries each line of the list at each offset, and returns the unexcused hits.
pub fn plain_hits(file: [u8], list: Str) -> List<Place> {
  allowed = plain_places(file, list, "allow")
  plain_places(file, list, "forbid")
    .filter(hit => not allowed.any(place => place.start <= hit.start and hit.end <= place.end))
}

// Returns the strings that hold a byte of one of those, with the first such line.
pub fn plain_hit_strings(file: [u8], list: Str, min_length: Int) -> List<(Run, Int)> {
  hits = plain_hits(file, list)
  plain_strings(file, min_length).filter_map(run => {
    hits
      .first_where(hit => hit.start < run.end and run.start < hit.end)
      .map(hit => (run, hit.list_line))
  })
}

// A file, and what each of its lines begins with.
pub data NamedFile { column: Text = "", bytes: List<u8> }

// Works on each whole file at once, and on one string at a time. The files are in order of name.
pub fn plain_release_report(
  files: [NamedFile],
  previous: [List<u8>],
  min_length: Int,
  kinds: [Kind],
  list: Str? = none,
  max_length: Int? = none,
) -> Text {
  known = Set.of(
    previous.flat_map(file => plain_strings(file, min_length).map(run => plain_text(file, run)))
  )
  var lines = List<(Int, Text)>()
  for file in files {
    strings = match list {
      some(rules) =>
        plain_hit_strings(file.bytes, rules, min_length).map(((run, line)) => (run, "{line}\t"))
      none => plain_strings(file.bytes, min_length).map(run => (run, Text()))
    }

    for (run, list_line) in strings {
      text = plain_text(file.bytes, run)
      (score, kind) = (rating.rate(text).score, rating.rate(text).kind)
      if known.has(text) or not kinds.has(kind) { continue }
      if max_length is some(most) and text.size > most { continue }
      place = "{file.column}{list_line}0x{run.start.hex(8)}\t{run.end - run.start}"
      line = "{place}\t{score}\t{kind.name}\t{run.encoding.name}\t{text.utf8_lossy()}\n"
      lines.push((score, line))
    }
  }

  lines.sorted_by(line => -line.0).map(line => copy line.1).join("")
}

pub fn plain_report(file: [u8], previous: [u8], min_length: Int, kinds: [Kind]) -> Text {
  plain_release_report([NamedFile { bytes: file }], [copy previous], min_length, kinds)
}

pub fn wide(text: [u8]) -> List<u8> { text.flat_map(byte => [byte, 0]) }

pub type ShortLength = Int where 2 <= it <= 9

// Random bytes seldom hold wide text or long runs, so generated files are made of these pieces.
pub type Piece = byte(u8) | zero | narrow(Sample) | wide(Sample) | letters(u8) | wide_letters(u8)

pub table Sample | text: Str {
  letter         | "e"
  pair           | "ok"
  word           | "file"
  message        | "cannot open file"
  unix_path      | "/home/ann/src/main.c"
  windows_path   | `C:\Users\ann`
  junk           | "x$9^k"
}

pub fn file_of(pieces: [Piece]) -> List<u8> {
  var file = List<u8>()
  for piece in pieces {
    match piece {
      :byte(byte) => file.push(byte)
      :zero => file.push(0)
      :narrow(sample) => file.extend(sample.text)
      :wide(sample) => file.append(wide(sample.text))
      :letters(count) => file.extend("a".repeat(count))
      :wide_letters(count) => file.append(wide("a".repeat(count)))
    }
  }

  file
}

fn few_letters(edit rng: random.Rng, size: Size) -> Text {
  List.filled_by(size, _ => "tTeE".bytes[rng.below(4)]).utf8_lossy()
}

// They have just two letters, so hits, allowed places and overlaps often meet.
pub fn dense_file_and_list(seed: u64, min_length: Int) -> (List<u8>, Text) {
  var rng = random.new(seed), file = List<u8>(), list = ""
  for _ in 0..rng.below(40) {
    text = few_letters(edit rng, rng.below(8))
    if rng.below(2) == 0 { file.extend(text) } else { file.append(wide(text)) }
    if rng.below(3) == 0 { file.push(u8(rng.below(2))) }
  }

  for line in 0..=rng.below(10) {
    verb = if line == 0 or rng.below(2) == 0 { "forbid" } else { "allow" }
    list.add("{verb} {few_letters(edit rng, min_length + rng.below(3))}\n")
  }

  (file, list)
}

// Returns texts that are made of the parts of paths, and of what may come before one.
pub fn path_like_texts(seed: u64) -> List<Text> {
  parts = [
    "/",
    "/",
    "/",
    `\`,
    `\`,
    ".",
    "..",
    "~",
    ":",
    "C:",
    " ",
    "<",
    "=",
    "a",
    "7",
    "in",
    "home",
    ".c",
    ".class",
    ".config",
    "x7Kq9Zp2",
    "configuration_of_the_compiler_for_this_machine_and_some_others",
    "-I",
    " -L",
    "-v",
    `\\?\`,
    `D:\`,
  ]

  var rng = random.new(seed)
  List.filled_by(rng.below(200), _ => {
    List.filled_by(rng.below(12), _ => copy parts[rng.below(parts.size)]).join("")
  })
}

// Lays the texts out as a file has them, and returns a sheet of them.
pub fn sheet_of(texts: [Text]) -> Sheet {
  var file = List<u8>(), strings = List<Span>(), sheet = Sheet.new()
  for text in texts {
    strings.push(Span { start: file.size, size: text.size })
    file.extend(text)
  }

  // What a sheet had before must leave no trace.
  stale = "a/b  ".repeat(100)
  sheet.fill(stale, [Span { start: 0, size: stale.size }])
  file.grow_by(spans.copy_step, '/')
  sheet.fill(file, strings)
  sheet
}
