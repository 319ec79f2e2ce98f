// These tests run the real main on a simulated machine.
import file_details
import random
import sim
import tasks
import server/scenarios { CommandResult, run_command, start_command, write_file }
import ./helpers {
  NamedFile, Piece, ShortLength, dense_file_and_list, file_of, path_like_texts,
  plain_release_report, plain_report, plain_scan, wide,
}

// Runs a test's commands on a machine that has these files.
fn with_files(files: [(Str, Str)], scene: fn()) {
  scenarios.run(main, autostart: false, () => {
    for (name, contents) in files { write_file(name, contents) }
    scene()
  })
}

// The same, with just the file "app", which needn't be text.
fn with_app(bytes: [u8], scene: fn()) {
  with_files([], () => {
    write_file("app", bytes)
    scene()
  })
}

// Runs the command, which has to succeed, and returns the last column of its report.
fn texts(arguments: Str) -> List<Text> {
  result = run_command(arguments)
  expect result.exit_code == 0 and result.stderr == ""
  result.stdout.lines().map(line => copy line.cut_last('\t').1 else panic("a line has tabs"))
}

fn between_zeros(strings: [Str]) -> Text { "\0" + strings.join("\0") + "\0" }

fn wide_text(text: Str) -> Text { wide(text).utf8_lossy() }

// The result of a command that succeeds, and prints just these lines.
fn printing(lines: [Str]) -> CommandResult { CommandResult { stdout: lines.join("\n") + "\n" } }

// The result of a check that finds just these lines.
fn failing_with(lines: [Str]) -> CommandResult { CommandResult { ..printing(lines), exit_code: 1 } }

// The result of a command that stops with this message, and gives no report.
fn refused(message: Str) -> CommandResult {
  CommandResult { exit_code: 2, stderr: "readable: {message}\n" }
}

test "lists narrow and wide strings above noise" with scenarios {
  with_app(concat(["D$HH\0first message\0\0", wide("second one"), "\0ok"]), () => {
    expect run_command("app") == printing([
      "0x00000005\t13\t62\twords\tnarrow\tfirst message",
      "0x00000014\t20\t52\twords\twide\tsecond one",
      "0x00000000\t4\t0\tnoise\tnarrow\tD$HH",
    ])
    expect texts("app -n 11") == ["first message"]
    expect texts("app -n 2").has("ok")
  })
}

test "a string may have two characters or a tab, and a letter outside ASCII ends it"
    with scenarios {
  with_app("\0ok\0\0\0n\0o\0\0\0x\0\0\0name\tvalue\0/home/josé/src\0", () => {
    expect run_command("app --min-length 2") == printing([
      "0x0000001b\t9\t60\tpath\tnarrow\t/home/jos",
      "0x00000010\t10\t49\twords\tnarrow\tname\tvalue",
      "0x00000006\t4\t12\twords\twide\tno",
      "0x00000001\t2\t3\tnoise\tnarrow\tok",
      "0x00000026\t4\t0\tnoise\tnarrow\t/src",
    ])
  })
}

test "equal scores are listed in the order of the file" with scenarios {
  with_app("x$9^k\0miss cache\0D$HH\0cache miss", () => {
    expect texts("app") == ["miss cache", "cache miss", "x$9^k", "D$HH"]
  })
}

test "--kind chooses what to show" with scenarios {
  with_app("D$HH\0cache miss\0/home/ann/src/main.c", () => {
    expect texts("app --kind path") == ["/home/ann/src/main.c"]
    expect texts("app -k words -k path") == ["/home/ann/src/main.c", "cache miss"]
    expect texts("app -k noise") == ["D$HH"]
    expect run_command("app -k wide").exit_code == 2
  })
}

test "--kind may be given twice, and a path of very short names is noise" with scenarios {
  with_app(between_zeros(["AWAVAUATUSH", "cache miss", "/home/ann/src", "/b/f/w"]), () => {
    expect run_command("app --kind noise --kind words") == printing([
      "0x0000000d\t10\t58\twords\tnarrow\tcache miss",
      "0x00000001\t11\t0\tnoise\tnarrow\tAWAVAUATUSH",
      "0x00000026\t6\t0\tnoise\tnarrow\t/b/f/w",
    ])
  })
}

test "--kind path finds the folders behind a compiler's flag or a long path's prefix"
    with scenarios {
  strings = ["-I/workspace", "-L../build", `-ID:\a\1\s`, `\\?\D:\a\1\s`, "cannot open file"]
  with_app(between_zeros(strings), () => {
    expect run_command("app --kind path") == printing([
      "0x00000001\t12\t86\tpath\tnarrow\t-I/workspace",
      "0x0000000e\t10\t85\tpath\tnarrow\t-L../build",
      "0x00000019\t10\t16\tpath\tnarrow\t-ID:\\a\\1\\s",
      "0x00000024\t12\t16\tpath\tnarrow\t\\\\?\\D:\\a\\1\\s",
    ])
  })
}

test "a flag counts in the middle of a text, and other prefixes don't count" with scenarios {
  strings = [
    "CFLAGS=-I/workspace",
    "cc -O2 -L~/private -lz",
    "use -I/--head instead",
    "-v/--verbose",
    "x-I/workspace",
    "-I/O error",
    "#/tmp",
    `kC:\jx`,
    `Options:\n`,
  ]
  with_app(between_zeros(strings), () => {
    expect run_command("app") == printing([
      "0x0000002c\t21\t129\tpath\tnarrow\tuse -I/--head instead",
      "0x00000001\t19\t94\tpath\tnarrow\tCFLAGS=-I/workspace",
      "0x00000015\t22\t67\tpath\tnarrow\tcc -O2 -L~/private -lz",
      "0x00000042\t12\t30\twords\tnarrow\t-v/--verbose",
      "0x0000004f\t13\t28\twords\tnarrow\tx-I/workspace",
      "0x0000005d\t10\t21\twords\tnarrow\t-I/O error",
      "0x00000075\t10\t17\twords\tnarrow\tOptions:\\n",
      "0x00000068\t5\t0\tnoise\tnarrow\t#/tmp",
      "0x0000006e\t6\t0\tnoise\tnarrow\tkC:\\jx",
    ])
  })
}

test "a path behind a prefix may be wide, and --since compares it whole" with scenarios {
  app = concat(["\0", wide(`\\?\C:\jx`), "\0\0", wide("-L/builds"), "\0\0-I/workspace\0"])
  with_app(app, () => {
    write_file("old", "\0-L/builds\0")
    expect run_command("app --kind path --since old") == printing([
      "0x00000029\t12\t86\tpath\tnarrow\t-I/workspace",
      "0x00000001\t18\t21\tpath\twide\t\\\\?\\C:\\jx",
    ])
  })
}

test "--kind path finds a root and one name after a blank, a quote or one of =:,;(["
    with scenarios {
  strings = [
    "--prefix=/workspace",
    `cannot open "/workspace"`,
    "in '/builds'",
    "see `/builds`",
    "cwd:/builds",
    "a,/builds",
    "a;/builds",
    "(/builds)",
    "[/builds]",
    "cwd\t/builds",
    "</section>",
  ]
  with_app(between_zeros(strings), () => {
    expect run_command("app --kind path") == printing([
      "0x00000015\t24\t130\tpath\tnarrow\tcannot open \"/workspace\"",
      "0x00000001\t19\t97\tpath\tnarrow\t--prefix=/workspace",
      "0x0000002e\t12\t86\tpath\tnarrow\tin '/builds'",
      "0x0000007d\t11\t77\tpath\tnarrow\tcwd\t/builds",
      "0x00000055\t9\t75\tpath\tnarrow\ta,/builds",
      "0x00000069\t9\t71\tpath\tnarrow\t(/builds)",
      "0x00000049\t11\t70\tpath\tnarrow\tcwd:/builds",
      "0x00000073\t9\t65\tpath\tnarrow\t[/builds]",
      "0x0000003b\t13\t63\tpath\tnarrow\tsee `/builds`",
      "0x0000005f\t9\t51\tpath\tnarrow\ta;/builds",
    ])
  })
}

test "--kind path finds one name after each kind of root" with scenarios {
  strings = [
    "~/private",
    "./secrets",
    "../secrets",
    `.\secrets`,
    `..\secrets`,
    `\\buildserver`,
    "read/write",
  ]
  with_app(between_zeros(strings), () => {
    expect run_command("app --kind path") == printing([
      "0x00000001\t9\t92\tpath\tnarrow\t~/private",
      "0x00000015\t10\t92\tpath\tnarrow\t../secrets",
      "0x00000035\t13\t92\tpath\tnarrow\t\\\\buildserver",
      "0x0000000b\t9\t91\tpath\tnarrow\t./secrets",
      "0x0000002a\t10\t71\tpath\tnarrow\t..\\secrets",
      "0x00000020\t9\t64\tpath\tnarrow\t.\\secrets",
    ])
  })
}

test "--kind path finds two names and an extension" with scenarios {
  strings = ["private/notes.txt", `Debug\app.pdb`, "acme/Main.class", "acme/app.config", "and/or.5"]
  with_app(between_zeros(strings), () => {
    expect run_command("app --kind path") == printing([
      "0x00000001\t17\t128\tpath\tnarrow\tprivate/notes.txt",
      "0x00000021\t15\t119\tpath\tnarrow\tacme/Main.class",
      "0x00000013\t13\t39\tpath\tnarrow\tDebug\\app.pdb",
    ])
  })
}

test "--kind path shows exactly the lines that the full report calls paths" (seed: u64)
    with scenarios {
  var file = List<u8>()
  for i, text in path_like_texts(seed) {
    if i % 3 == 0 { file.append(wide(text)) } else { file.extend(text) }
    file.push(0)
  }

  with_app(file, () => {
    full = run_command("app").stdout
    expect run_command("app --kind path").stdout.lines()
      == full.lines().filter(line => line.split('\t').get(3) == "path")
  })
}

test "--since shows what's new, and not what has moved, changed width or gone" with scenarios {
  app = concat([
    "\0\0\0cache miss\0\0",
    wide("cannot open"),
    "\0DEBUG: on\0cache\0Cache miss\0DEBUG: on",
  ])
  with_app(app, () => {
    write_file("old", "cannot open\0cache miss\0removed since")
    expect texts("app --since old").sorted() == ["Cache miss", "DEBUG: on", "DEBUG: on", "cache"]
    expect texts("app --since app") == []
    write_file("empty", "")
    expect texts("app --since empty") == texts("app")
  })
}

test "a previous build that can't be read is an error, and not an empty one" with scenarios {
  with_app("message", () => {
    expect run_command("app --since x") == refused(`"x": no such file or folder`)
  })
}

test "reads standard input, and has nothing to say of an empty file" with scenarios {
  with_app([], () => {
    expect run_command("-", input: "message")
      == printing(["0x00000000\t7\t36\twords\tnarrow\tmessage"])
    expect run_command("app") == CommandResult {}
  })
}

test "a wrong command line or a missing file ends with 2" with scenarios {
  with_app([], () => {
    expect run_command("x") == refused(`"x": no such file or folder`)
    expect run_command("").exit_code == 2
    too_short = run_command("app -n 1")
    expect too_short.exit_code == 2 and too_short.stderr.contains("must be at least 2")
  })
}

test "a reader that goes away ends the tool with 141" with scenarios {
  with_app("message", () => {
    process = start_command("app")
    process.close_output()
    expect process.wait_for_exit(1m) == 141
  })
}

test "each line reads back from the file, no byte is in two, and the best come first" (
  pieces: List<Piece>,
  length: ShortLength,
) with scenarios {
  file = file_of(pieces)
  with_app(file, () => {
    result = run_command("app -n {length}")
    expect result.exit_code == 0
    var claimed = Set<Int>(), previous_score = Int.max_value()
    for line in result.stdout.lines() {
      [offset, size, points, _, encoding, text] = line.bytes.split_n('\t', 6) else panic("{line}")
      start = offset[2..].parse_digits(16) else panic("{line}")
      end = start + (size.to_int() else panic("{line}"))
      expect file[start..end] == if encoding == "wide".bytes { wide(text) } else { copy text }
      expect text.size >= length

      for at in start..end { expect claimed.add(at) }

      score = points.to_int() else panic("{line}")
      expect score <= previous_score
      previous_score = score
    }

    // A run with a character to spare can't be dropped, so its second character is reported.
    for run in plain_scan(file, length + 1) { expect claimed.has(run.start + run.encoding.width) }
  })
}

test "prints what the plain version does" (
  pieces: List<Piece>,
  previous_pieces: List<Piece>,
  length: ShortLength,
  kind: Kind,
) with scenarios {
  (file, previous) = (file_of(pieces), file_of(previous_pieces))
  with_app(file, () => {
    write_file("old", previous)
    expect run_command("app -n {length}").stdout == plain_report(file, [], length, Kind.all)
    expect run_command("app -n {length} -k {kind.name}").stdout
      == plain_report(file, [], length, [kind])
    expect run_command("app -n {length} --since old").stdout
      == plain_report(file, previous, length, Kind.all)
  })
}

test "several files and folders make one report, and no string spans two" with scenarios {
  library = "UG\0\0{wide_text("cannot open file")}\0\0/home/ann/src\0"
  files = [
    ("dist/app", "\0cannot open file\0AWAVAUATUSH\0cannot open file\0DEB"),
    ("dist/lib/z.so", library[..]),
    ("dist/.cache", "\0\0\0cannot open file\0"),
    ("dist/empty", ""),
    ("notes.bin", "DEBUG: cache miss"),
  ]
  with_files(files, () => {
    expect run_command("dist/ notes.bin dist/app") == printing([
      "dist/.cache\t0x00000003\t16\t79\twords\tnarrow\tcannot open file",
      "dist/app\t0x00000001\t16\t79\twords\tnarrow\tcannot open file",
      "dist/app\t0x0000001e\t16\t79\twords\tnarrow\tcannot open file",
      "dist/lib/z.so\t0x00000004\t32\t79\twords\twide\tcannot open file",
      "notes.bin\t0x00000000\t17\t77\twords\tnarrow\tDEBUG: cache miss",
      "dist/lib/z.so\t0x00000026\t13\t68\tpath\tnarrow\t/home/ann/src",
      "dist/app\t0x00000012\t11\t0\tnoise\tnarrow\tAWAVAUATUSH",
    ])
  })
}

test "a folder or a repeated name gives lines with names, though there's one file" with scenarios {
  with_files([("dist/app", "message"), ("odd/a\tb\n\\", "message")], () => {
    line = "0x00000000\t7\t36\twords\tnarrow\tmessage"
    expect run_command("dist") == printing(["dist/app\t{line}"])
    expect run_command("dist/app dist/app") == printing(["dist/app\t{line}"])
    expect run_command("odd") == printing([`odd/a\tb\n\\` + "\t{line}"])
  })
}

test "equal scores go by the bytes of the names, and each spelling of a file counts"
    with scenarios {
  names = ["dist/a/z", "dist/a.txt", "dist/B", `dist/a\b`]
  with_files(names.map(name => (name, "\0cannot open file\0")), () => {
    line = "0x00000001\t16\t79\twords\tnarrow\tcannot open file"
    expect run_command("dist ./dist/a.txt") == printing([
      "./dist/a.txt\t{line}",
      "dist/B\t{line}",
      "dist/a.txt\t{line}",
      "dist/a/z\t{line}",
      "dist/a\\\\b\t{line}",
    ])
  })
}

test "--since may name a folder, and a renamed file shows nothing new" with scenarios {
  files = [
    ("old/bin/app", "cache miss"),
    ("old/lib.so", "cannot open"),
    ("new/app2", "cannot open\0cache hit\0cache miss"),
  ]
  with_files(files, () => {
    expect texts("new --since old") == ["cache hit"]
    expect run_command("new/app2 --since old").stdout.starts_with("0x0000000c\t9\t")
    expect texts("old --since new/app2") == []
  })
}

test "one missing file among several, or - beside another, gives no report" with scenarios {
  with_app("message", () => {
    expect run_command("app gone") == refused(`"gone": no such file or folder`)
    for arguments in ["app -", "- app", "- -"] {
      result = run_command(arguments)
      expect result.exit_code == 2 and result.stdout == "" and result.stderr.contains("beside")
    }
  })
}

const our_list = "# Nothing of ours may ship.\nforbid debug:\nforbid /home/\nforbid C:\\Users\\\n\nallow /home/user/\n"

test "--rules keeps the strings with an unexcused hit, and exits with 1" with scenarios {
  app = between_zeros([
    "DEBUG: cache miss",
    "cannot open file",
    "try /home/user/a.txt",
    "copy /home/user/a.txt to /home/ann",
  ])
  library = "\0" + wide_text(`c:\users\ann\ui.pdb`) + "\0\0/home/ann/x.c debug: on\0"
  with_files([("list.txt", our_list), ("dist/app", app), ("dist/lib/ui.dll", library)], () => {
    expect run_command("dist --rules list.txt") == failing_with([
      "dist/app\t3\t0x00000039\t34\t142\tpath\tnarrow\tcopy /home/user/a.txt to /home/ann",
      "dist/lib/ui.dll\t2\t0x00000029\t23\t114\tpath\tnarrow\t/home/ann/x.c debug: on",
      "dist/lib/ui.dll\t4\t0x00000001\t38\t80\tpath\twide\tc:\\users\\ann\\ui.pdb",
      "dist/app\t2\t0x00000001\t17\t77\twords\tnarrow\tDEBUG: cache miss",
    ])
  })
}

test "a release whose hits are all excused exits with 0" with scenarios {
  app = "\0try /HOME/USER/a.txt\0debug\0: on\0\0{wide_text("see /home/user/")}\0\0"
  with_files([("list.txt", our_list.replace("\n", "\r\n")), ("dist/app", app)], () => {
    expect run_command("dist --rules list.txt") == CommandResult {}
  })
}

test "standard input is named -, and noise and both parts of a split hit are shown" with scenarios {
  input = "\0x$9^{wide_text("y-MM-dd")}\0\0QZX9\0cannot open file\0"
  with_files([("list.txt", "forbid y-MM-dd\nforbid qzx9")], () => {
    expect run_command("- --rules list.txt", input: input) == failing_with([
      "-\t1\t0x00000007\t12\t21\twords\twide\t-MM-dd",
      "-\t1\t0x00000001\t5\t0\tnoise\tnarrow\tx$9^y",
      "-\t2\t0x00000015\t4\t0\tnoise\tnarrow\tQZX9",
    ])
  })
}

test "a check takes its texts literally, and misses one with four bytes a character"
    with scenarios {
  list = "forbid C:\\Users\\\nforbid /home/\nforbid debug:\nallow /home/user/\n"
  app = between_zeros([
    `C:\\Users\\ann`,
    "/home/user/../ann\0\0",
    wide_text(wide_text("DEBUG: x")) + "\0\0\0",
    "/home/users",
  ])
  with_files([("list.txt", list), ("app.bin", app)], () => {
    expect run_command("app.bin --rules list.txt")
      == failing_with(["app.bin\t2\t0x00000048\t11\t103\tpath\tnarrow\t/home/users"])
  })
}

test "--since drops the hits that the previous release had" with scenarios {
  with_files(
    [
      ("list.txt", our_list),
      ("old/bin/app", "\0DEBUG: cache miss\0"),
      ("old/lib.so", "\0{wide_text("/home/ann/src")}\0\0"),
      ("new/app2", "\0/home/ann/src\0DEBUG: cache hit\0Press any key\0"),
      ("new/lib.so", "\0DEBUG: cache miss\0"),
    ],
    () => {
      expect run_command("new --since old --rules list.txt")
        == failing_with(["new/app2\t2\t0x0000000f\t16\t70\twords\tnarrow\tDEBUG: cache hit"])
    },
  )
}

test "a check exits with 0 if --kind leaves no line" with scenarios {
  app = "\0DEBUG: cache miss\0/usr/include/stdio.h\0"
  with_files([("list.txt", our_list), ("app.bin", app)], () => {
    expect run_command("app.bin --kind path --rules list.txt") == CommandResult {}
  })
}

test "a check that could miss something is refused, with no report" with scenarios {
  with_files(
    [
      ("list.txt", our_list),
      ("accent.txt", "forbid debug:\n\nforbid /home/josé\n"),
      ("empty", ""),
      ("allows.txt", "# forbid debug:\nallow /home/user/\n"),
      ("app.bin", "\0DEBUG: cache miss\0"),
    ],
    () => {
      expect run_command("app.bin --rules accent.txt")
        == refused("line 3 of the list: the text may have only printable ASCII and tabs")
      expect run_command("app.bin --rules list.txt -n 7")
        == refused("line 2 of the list: the text is shorter than the minimum length")
      expect run_command("app.bin --rules empty") == refused("the list forbids nothing")
      expect run_command("app.bin --rules allows.txt") == refused("the list forbids nothing")
      expect run_command("app.bin --rules gone") == refused(`"gone": no such file or folder`)
      expect run_command("app.bin gone.bin --rules list.txt")
        == refused(`"gone.bin": no such file or folder`)
    },
  )
}

test "a folder with no files is refused only in a check, and an empty file isn't" with scenarios {
  with_files([("list.txt", our_list), ("empty", "")], () => {
    scenarios.main_host().edit_disk(disk => { disk.folders["dist"] = true })
    expect run_command("dist --rules list.txt") == refused("there's no file to check")
    expect run_command("dist empty --rules list.txt") == CommandResult {}
    expect run_command("empty --rules list.txt") == CommandResult {}
    expect run_command("dist --since dist") == CommandResult {}
  })
}

test "a check whose reader goes away ends with 141, and not 1" with scenarios {
  with_files([("list.txt", our_list), ("app", "debug: on")], () => {
    process = start_command("app --rules list.txt")
    process.close_output()
    expect process.wait_for_exit(1m) == 141
  })
}

test "a check prints what the plain version does, and fails just if there's an unexcused hit" (
  seed: u64,
  length: ShortLength,
  cut: u8,
  spare: u8,
  kind: Kind,
) with scenarios {
  min_length = 2 + length % 4
  (bytes, list) = dense_file_and_list(seed, min_length)
  middle = min(cut, bytes.size)
  files = [
    NamedFile { column: "dist/a\t", bytes: bytes[..middle] },
    NamedFile { column: "dist/b\t", bytes: bytes[middle..] },
  ]
  with_files([("list.txt", list)], () => {
    for file in files { write_file(file.column.trim(), file.bytes) }

    check = "dist --rules list.txt -n {min_length}"
    expect run_command(check) == CommandResult {
      exit_code: Int(files.any(file => not helpers.plain_hits(file.bytes, list).is_empty())),
      stdout: plain_release_report(files, [], min_length, Kind.all, list),
    }

    most = min_length + spare % 8
    capped = run_command("{check} --max-length {most}")
    expect capped.exit_code == run_command(check).exit_code
    expect capped.stdout == plain_release_report(files, [], min_length, Kind.all, list, most)

    left = plain_release_report(files, [files[0].bytes], min_length, [kind], list)
    expect run_command("{check} -k {kind.name} --since dist/a")
      == CommandResult { exit_code: Int(left != ""), stdout: left }
  })
}

test "--max-length counts characters, narrow or wide, and leaves a longer string out whole"
    with scenarios {
  app = between_zeros([
    "0123456789".repeat(50),
    "cannot open file",
    "DEBUG: cache miss",
    "AWAVAUATUSH\0",
    wide_text("cannot read file\0cannot write file") + "\0",
    "\tcannot open file",
  ])
  with_app(app, () => {
    expect run_command("app --max-length 16") == printing([
      "0x00000226\t32\t84\twords\twide\tcannot read file",
      "0x000001f6\t16\t79\twords\tnarrow\tcannot open file",
      "0x00000219\t11\t0\tnoise\tnarrow\tAWAVAUATUSH",
    ])
    expect run_command("app --max-length 10") == CommandResult {}
    expect run_command("app --max-length {Int.max_value()}") == run_command("app")
  })
}

test "--max-length goes by a string's size after an overlap is settled" with scenarios {
  app = concat([
    "\0cannot open file\0",
    wide(`C:\Users\ann`),
    "\0\0x$9^kq$9^zzq",
    wide("Press enter"),
    "\0\0",
  ])
  with_app(app, () => {
    expect run_command("app --max-length 12") == printing([
      "0x00000012\t24\t70\tpath\twide\tC:\\Users\\ann",
      "0x00000038\t22\t54\twords\twide\tPress enter",
      "0x0000002c\t12\t0\tnoise\tnarrow\tx$9^kq$9^zzq",
    ])
  })
}

test "the last --max-length counts, and may equal the minimum" with scenarios {
  input = "\0open\0file\0files\0ok\0\0{wide_text("save\0saved\0")}"
  with_app([], () => {
    for first in [100, 3] {
      expect run_command("--max-length {first} - --max-length 4", input: input) == printing([
        "0x00000006\t4\t30\twords\tnarrow\tfile",
        "0x00000001\t4\t21\twords\tnarrow\topen",
        "0x00000015\t8\t20\twords\twide\tsave",
      ])
    }
  })
}

test "--max-length has to be a whole number that's at least the minimum length" with scenarios {
  with_app("\0cannot open file\0ok", () => {
    for value in ["3", "0", "-1", "4.5", "many", "", "7 --min-length 8", "20 --max-length 3"] {
      result = run_command("app --max-length {value}")
      expect result.exit_code == 2 and result.stdout == ""
      expect result.stderr.contains("--max-length")
    }

    expect run_command("app --min-length 8 --max-length 7").exit_code == 2
    expect texts("app --max-length 2 --min-length 2") == ["ok"]
    expect texts("app --max-length 15") == []
  })
}

test "--max-length works on a folder, with --kind and --since" with scenarios {
  library = "\0" + wide_text("C:\\Users\\ann\0C:\\Users\\ann\\ui.pdb\0")
  files = [
    ("dist/app", "\0/home/ann/src\0/home/ann/src/main.c\0/usr/lib\0cache miss\0"),
    ("dist/lib/ui.dll", library[..]),
    ("old/app", "\0/usr/lib\0/home/ann/src/old.c\0"),
  ]
  with_files(files, () => {
    expect run_command("dist --kind path --since old --max-length 13") == printing([
      "dist/lib/ui.dll\t0x00000001\t24\t70\tpath\twide\tC:\\Users\\ann",
      "dist/app\t0x00000001\t13\t68\tpath\tnarrow\t/home/ann/src",
    ])
  })
}

const failing_with_no_line = CommandResult {
  exit_code: 1,
  stderr: "readable: the check failed, but --max-length left out every line\n",
}

test "--max-length keeps a check's short lines, and never makes it pass" with scenarios {
  app = between_zeros([
    "DEBUG: cache miss",
    "Press any key to go on with the rest of the work",
    "/home/ann/src",
    "cannot open file",
  ])
  lines = [
    "dist/app\t1\t0x00000001\t17\t77\twords\tnarrow\tDEBUG: cache miss",
    "dist/app\t2\t0x00000044\t13\t68\tpath\tnarrow\t/home/ann/src",
  ]
  with_files([("list.txt", "forbid debug:\nforbid /home/\n"), ("dist/app", app)], () => {
    check = "dist --rules list.txt --max-length"
    expect run_command("{check} 20") == failing_with(lines)
    expect run_command("{check} 16") == failing_with(lines[1..])
    expect run_command("{check} 12") == failing_with_no_line
    expect run_command("{check} 12 --kind path") == failing_with_no_line
    write_file("old/app", app)
    expect run_command("{check} 12 --since old") == CommandResult {}
  })
}

test "a check fails though --max-length leaves only a string with no hit" with scenarios {
  with_files(
    [("list.txt", "forbid debug:\n"), ("app", "\0DEBUG: cache miss\0cache miss\0")],
    () => {
      expect run_command("app --rules list.txt --max-length 16") == failing_with_no_line
    },
  )
}

test "--max-length prints what the plain version does" (
  pieces: List<Piece>,
  previous_pieces: List<Piece>,
  length: ShortLength,
  spare: u8,
) with scenarios {
  (file, previous, most) = (file_of(pieces), file_of(previous_pieces), length + spare % 20)
  files = [NamedFile { bytes: file }]
  with_app(file, () => {
    write_file("old", previous)
    expect run_command("app -n {length} --max-length {most} --since old") == CommandResult {
      stdout: plain_release_report(files, [copy previous], length, Kind.all, max_length: most),
    }
  })
}

const clean = "\0cannot open file\0"
const leak = "\0DEBUG: cache miss\0cannot open file\0"

fn leak_line(name: Str) -> Text {
  "{name}\t1\t0x00000001\t17\t77\twords\tnarrow\tDEBUG: cache miss"
}

fn with_releases(scene: fn()) {
  files = [
    ("list.txt", "forbid debug:\n"),
    ("notes.bin", leak),
    ("releases/v1/app", clean),
    ("releases/v2/app", leak),
    ("releases/v2/.keep", ""),
    ("releases/v1-rc/app", leak),
  ]
  with_files(files, scene)
}

test "a check is refused if --since names or holds what's to be checked" with scenarios {
  with_releases(() => {
    for (arguments, name) in [
      ("releases/v2 --since releases", "releases/v2"),
      ("notes.bin ./releases/v1/app --since releases/v2/../v1/", "./releases/v1/app"),
      ("notes.bin --since ./notes.bin", "notes.bin"),
    ] {
      expect run_command("{arguments} --rules list.txt")
        == refused("--since names or holds {name}, so nothing in that could be new")
    }
  })
}

test "--since may lie beside or under the release, and may hold it without --rules" with scenarios {
  with_releases(() => {
    expect run_command("releases/v1-rc --since releases/v1 --rules list.txt")
      == failing_with([leak_line("releases/v1-rc/app")])
    expect run_command("releases --since releases/v1 --rules list.txt")
      == failing_with([leak_line("releases/v1-rc/app"), leak_line("releases/v2/app")])
    expect run_command("releases/v2 --since releases") == CommandResult {}
  })
}

// Ways to name what `with_releases` and `add_other_names` make, and where each one leads.
table Name    | spelling: Str             | place: Str {
  top         | "releases"                | "releases/"
  slash       | "./releases//"            | "releases/"
  above_link  | "current/.."              | "releases/"
  previous    | "releases/v1"             | "releases/v1/"
  longer_name | "releases/v1-rc"          | "releases/v1-rc/"
  release     | "releases/v2"             | "releases/v2/"
  whole_path  | "/here/releases/v1/../v2" | "releases/v2/"
  link        | "current"                 | "releases/v2/"
  file        | "releases/v2/app"         | "releases/v2/app/"
  below_link  | "current/app"             | "releases/v2/app/"
  link_out    | "releases/v1/notes"       | "notes.bin/"
  outside     | "notes.bin"               | "notes.bin/"
  hard_link   | "twin"                    | "twin/"
}

fn add_other_names() {
  scenarios.main_host().run_function(() => {
    file_details.make_symlink("releases/v2", "current")
    file_details.make_symlink("../../notes.bin", "releases/v1/notes")
    file_details.make_hard_link("releases/v2/app", "twin")
  })
}

fn Name.has_leak(self) -> Bool { self is not :previous }

test "a check passes a leak only if some other file had it, however the two are named"
    with scenarios {
  (checked, since) = (each(Name.all), each(Name.all))
  with_releases(() => {
    add_other_names()
    write_file("first", clean)
    expected = if checked.place.starts_with(since.place) {
      2
    } else {
      Int(checked.has_leak() and not since.has_leak())
    }

    for before in ["", "first"] {
      result = run_command("{before} {checked.spelling} --since {since.spelling} --rules list.txt")
      expect result.exit_code == expected and (result.stdout != "") == (expected == 1)
      expect result.stderr.contains("--since") == (expected == 2)
    }
  })
}

test "a check of - is refused if no bytes come, and one is enough" with scenarios {
  with_releases(() => {
    expect run_command("- --rules list.txt") == refused(`"-" is empty, so there's nothing to check`)
    expect run_command("- --rules list.txt", input: "\0") == CommandResult {}
    expect run_command("-") == CommandResult {}
  })
}

test "a folder that's renamed or a file that's moved at any point of a check isn't left out"
    with scenarios {
  (from, to, names) = each(
    ("bin.new", "bin", ["dist/bin.new/app", "dist/bin/app"]),
    ("bin.new/app", "a/app", ["dist/bin.new/app", "dist/a/app"]),
  )
  files = [("list.txt", "forbid debug:\n"), ("dist/a/lib", clean), ("dist/bin.new/app", leak)]
  with_files(files, () => {
    operation = each(1..=100)
    (result, rename) = sim.pause_at_file_operation(
      operation,
      1m,
      () => run_command("dist --rules list.txt"),
      _ => scenarios.main_host()
        .run_function(() => io.Folder.open_to_edit("dist").rename(from, to)),
    )

    if operation == 100 { expect rename is none }  // So no operation was left out.
    expect names.any(name => result == failing_with([leak_line(name)]))
      or result == refused(`"dist/bin.new": no such file or folder`)
      or result == refused(`"dist/bin.new/app": no such file or folder`)
  })
}

// Two names that trade what they have. If one has nothing, that's a rename.
table Move          | first: Str | second: Str {
  folder_renamed    | "dist/z"   | "dist/new"
  folder_moved      | "dist/z/y" | "dist/a/new"
  file_renamed      | "dist/a/1" | "dist/a/new"
  file_moved        | "dist/z/1" | "dist/a/new"
  to_other_argument | "more/1"   | "dist/new"
  files_swapped     | "dist/a/1" | "dist/z/1"
  folders_swapped   | "dist/a"   | "dist/z"
  file_and_folder   | "dist/1"   | "dist/z"
  named_and_listed  | "one"      | "dist/z/1"
  named_files       | "one"      | "two"
  named_folders     | "dist"     | "more"
}

fn Move.make(self) {
  here = io.Folder.open_to_edit(".")
  match (here.exists(@first), here.exists(@second)) {
    (true, true) => expect here.swap(@first, @second, durable: false)
    (true, false) => here.rename(@first, @second, durable: false)
    (false, _) => here.rename(@second, @first, durable: false)
  }
}

test "however a build's files move about, each is searched or the change is named" (seed: u64)
    with scenarios {
  move = each(Move.all)
  is_previous =
    [move.first, move.second].all(name => name.starts_with("dist/")) and each(false, true)
  names = ["dist/1", "dist/a/1", "dist/z/1", "dist/z/y/1", "more/1", "one", "two"]
  contents = names.map(name => "first in {name}")
  with_app(contents[..4].join("\0"), () => {
    for i, name in names { write_file(name, contents[i]) }

    // Each listing and each read takes 2 ms, so the moves may come between any two of them.
    var rng = random.new(seed)
    (count, longest) = (1 + rng.below(1 << rng.below(7)), 1ms * (1 << rng.below(7)))
    pauses = List.filled_by(count, _ => longest * rng.below(100) / 100)
    command = if is_previous { "app --since dist" } else { "dist more one two" }
    (result, _) = tasks.all(
      () => run_command(command),
      () => for pause in pauses {
        _ = tasks.sleep(pause)
        scenarios.main_host().run_function(() => move.make())
      },
    )

    if result.exit_code == 2 {
      expect result.stdout == ""
      expect ["dist", "more", "one", "two"].any(name => result.stderr.contains("\"{name}"))
    } else if is_previous {
      expect result == CommandResult {}
    } else {
      expect result.exit_code == 0
      expect contents.all(text => result.stdout.contains("\t{text}\n"))
    }
  })
}

test "a file that's added or added to at any point of a check doesn't stop it" with scenarios {
  with_files([("list.txt", "forbid debug:\n"), ("dist/a/log", clean), ("log", clean)], () => {
    (operation, name) = (each(1..=100), each("dist/a/new", "dist/a/log", "log"))
    (result, addition) = sim.pause_at_file_operation(
      operation,
      1m,
      () => run_command("dist log --rules list.txt"),
      _ => scenarios.main_host().run_function(() => {
        io.Folder.open_to_edit(".").open_to_write(name).add("one more line")
      }),
    )

    if operation == 100 { expect addition is none }  // So no operation was left out.
    expect result == CommandResult {}
  })
}
