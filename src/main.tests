// These tests run the real main on a simulated machine, on one file. Those in command/ use the same
// helpers, with a file for each other subject.
import server/scenarios { CommandResult, run_command, start_command, write_file }
import ./helpers { Piece, ShortLength, file_of, plain_report, plain_scan, wide }

// Runs a test's commands on a machine that has these files.
pub fn with_files(files: [(Str, Str)], scene: fn()) {
  scenarios.run(main, autostart: false, () => {
    for (name, contents) in files { write_file(name, contents) }
    scene()
  })
}

// The same, with just the file "app", which needn't be text.
pub fn with_app(bytes: [u8], scene: fn()) {
  with_files([], () => {
    write_file("app", bytes)
    scene()
  })
}

// Runs the command, which has to succeed, and returns the last column of its report.
pub fn texts(arguments: Str) -> List<Text> {
  result = run_command(arguments)
  expect result.exit_code == 0 and result.stderr == ""
  result.stdout.lines().map(line => copy line.cut_last('\t').1 else panic("a line has tabs"))
}

pub fn between_zeros(strings: [Str]) -> Text { "\0" + strings.join("\0") + "\0" }

pub fn wide_text(text: Str) -> Text { wide(text).utf8_lossy() }

// The result of a command that succeeds, and prints just these lines.
pub fn printing(lines: [Str]) -> CommandResult { CommandResult { stdout: lines.join("\n") + "\n" } }

// The result of a check that finds just these lines.
pub fn failing_with(lines: [Str]) -> CommandResult {
  CommandResult { ..printing(lines), exit_code: 1 }
}

// The result of a command that stops with this message, and gives no report.
pub fn refused(message: Str) -> CommandResult {
  CommandResult { exit_code: 2, stderr: "readable: {message}\n" }
}

test "lists narrow and wide strings above noise" with scenarios {
  with_app(concat(["D$HH\0first message\0\0", wide("second one"), "\0ok"]), () => {
    expect run_command("app") == printing([
      "0x00000005\t13\t62\twords\tnarrow\tfirst message",
      "0x00000014\t20\t52\twords\twide\tsecond one",
      "0x00000000\t4\t0\tnoise\tnarrow\tD$HH",
    ])
    expect texts("app -n 11") == ["first message"]
    expect texts("app -n 2").has("ok")
  })
}

test "a string may have two characters or a tab, and a letter outside ASCII ends it"
    with scenarios {
  with_app("\0ok\0\0\0n\0o\0\0\0x\0\0\0name\tvalue\0/home/josé/src\0", () => {
    expect run_command("app --min-length 2") == printing([
      "0x0000001b\t9\t60\tpath\tnarrow\t/home/jos",
      "0x00000010\t10\t49\twords\tnarrow\tname\tvalue",
      "0x00000006\t4\t12\twords\twide\tno",
      "0x00000001\t2\t3\tnoise\tnarrow\tok",
      "0x00000026\t4\t0\tnoise\tnarrow\t/src",
    ])
  })
}

test "equal scores are listed in the order of the file" with scenarios {
  with_app("x$9^k\0miss cache\0D$HH\0cache miss", () => {
    expect texts("app") == ["miss cache", "cache miss", "x$9^k", "D$HH"]
  })
}

test "reads standard input, and has nothing to say of an empty file" with scenarios {
  with_app([], () => {
    expect run_command("-", input: "message")
      == printing(["0x00000000\t7\t36\twords\tnarrow\tmessage"])
    expect run_command("app") == CommandResult {}
  })
}

test "each line reads back from the file, no byte is in two, and the best come first" (
  pieces: List<Piece>,
  length: ShortLength,
) with scenarios {
  file = file_of(pieces)
  with_app(file, () => {
    result = run_command("app -n {length}")
    expect result.exit_code == 0
    var claimed = Set<Int>(), previous_score = Int.max_value()
    for line in result.stdout.lines() {
      [offset, size, points, _, encoding, text] = line.bytes.split_n('\t', 6) else panic("{line}")
      start = offset[2..].parse_digits(16) else panic("{line}")
      end = start + (size.to_int() else panic("{line}"))
      expect file[start..end] == if encoding == "wide".bytes { wide(text) } else { copy text }
      expect text.size >= length

      for at in start..end { expect claimed.add(at) }

      score = points.to_int() else panic("{line}")
      expect score <= previous_score
      previous_score = score
    }

    // A run with a character to spare can't be dropped, so its second character is reported.
    for run in plain_scan(file, length + 1) { expect claimed.has(run.start + run.encoding.width) }
  })
}

test "prints what the plain version does" (
  pieces: List<Piece>,
  previous_pieces: List<Piece>,
  length: ShortLength,
  kind: Kind,
) with scenarios {
  (file, previous) = (file_of(pieces), file_of(previous_pieces))
  with_app(file, () => {
    write_file("old", previous)
    expect run_command("app -n {length}").stdout == plain_report(file, [], length, Kind.all)
    expect run_command("app -n {length} -k {kind.name}").stdout
      == plain_report(file, [], length, [kind])
    expect run_command("app -n {length} --since old").stdout
      == plain_report(file, previous, length, Kind.all)
  })
}

test "a wrong command line or a missing file ends with 2" with scenarios {
  with_app([], () => {
    expect run_command("x") == refused(`"x": no such file or folder`)
    expect run_command("").exit_code == 2
    too_short = run_command("app -n 1")
    expect too_short.exit_code == 2 and too_short.stderr.contains("must be at least 2")
  })
}

test "a reader that goes away ends the tool with 141" with scenarios {
  with_app("message", () => {
    process = start_command("app")
    process.close_output()
    expect process.wait_for_exit(1m) == 141
  })
}
