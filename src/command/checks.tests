// Tests a check with --rules: what it shows, its exit code, and when it's refused.
import file_details
import server/scenarios { CommandResult, run_command, start_command, write_file }
import ../helpers { NamedFile, ShortLength, dense_file_and_list, plain_release_report }
import ../main { between_zeros, failing_with, refused, wide_text, with_files }
import ../rating { Kind }

const our_list = "# Nothing of ours may ship.\nforbid debug:\nforbid /home/\nforbid C:\\Users\\\n\nallow /home/user/\n"

pub const clean = "\0cannot open file\0"
pub const leak = "\0DEBUG: cache miss\0cannot open file\0"

pub fn leak_line(name: Str) -> Text {
  "{name}\t1\t0x00000001\t17\t77\twords\tnarrow\tDEBUG: cache miss"
}

const failing_with_no_line = CommandResult {
  exit_code: 1,
  stderr: "readable: the check failed, but --max-length left out every line\n",
}

fn with_releases(scene: fn()) {
  files = [
    ("list.txt", "forbid debug:\n"),
    ("notes.bin", leak),
    ("releases/v1/app", clean),
    ("releases/v2/app", leak),
    ("releases/v2/.keep", ""),
    ("releases/v1-rc/app", leak),
  ]
  with_files(files, scene)
}

// Ways to name what `with_releases` and `add_other_names` make, and where each one leads.
table Name    | spelling: Str             | place: Str {
  top         | "releases"                | "releases/"
  slash       | "./releases//"            | "releases/"
  above_link  | "current/.."              | "releases/"
  previous    | "releases/v1"             | "releases/v1/"
  longer_name | "releases/v1-rc"          | "releases/v1-rc/"
  release     | "releases/v2"             | "releases/v2/"
  whole_path  | "/here/releases/v1/../v2" | "releases/v2/"
  link        | "current"                 | "releases/v2/"
  file        | "releases/v2/app"         | "releases/v2/app/"
  below_link  | "current/app"             | "releases/v2/app/"
  link_out    | "releases/v1/notes"       | "notes.bin/"
  outside     | "notes.bin"               | "notes.bin/"
  hard_link   | "twin"                    | "twin/"
}

fn add_other_names() {
  scenarios.main_host().run_function(() => {
    file_details.make_symlink("releases/v2", "current")
    file_details.make_symlink("../../notes.bin", "releases/v1/notes")
    file_details.make_hard_link("releases/v2/app", "twin")
  })
}

fn Name.has_leak(self) -> Bool { self is not :previous }

// What a check shows, and its exit code.

test "--rules keeps the strings with an unexcused hit, and exits with 1" with scenarios {
  app = between_zeros([
    "DEBUG: cache miss",
    "cannot open file",
    "try /home/user/a.txt",
    "copy /home/user/a.txt to /home/ann",
  ])
  library = "\0" + wide_text(`c:\users\ann\ui.pdb`) + "\0\0/home/ann/x.c debug: on\0"
  with_files([("list.txt", our_list), ("dist/app", app), ("dist/lib/ui.dll", library)], () => {
    expect run_command("dist --rules list.txt") == failing_with([
      "dist/app\t3\t0x00000039\t34\t142\tpath\tnarrow\tcopy /home/user/a.txt to /home/ann",
      "dist/lib/ui.dll\t2\t0x00000029\t23\t114\tpath\tnarrow\t/home/ann/x.c debug: on",
      "dist/lib/ui.dll\t4\t0x00000001\t38\t80\tpath\twide\tc:\\users\\ann\\ui.pdb",
      "dist/app\t2\t0x00000001\t17\t77\twords\tnarrow\tDEBUG: cache miss",
    ])
  })
}

test "a release whose hits are all excused exits with 0" with scenarios {
  app = "\0try /HOME/USER/a.txt\0debug\0: on\0\0{wide_text("see /home/user/")}\0\0"
  with_files([("list.txt", our_list.replace("\n", "\r\n")), ("dist/app", app)], () => {
    expect run_command("dist --rules list.txt") == CommandResult {}
  })
}

test "standard input is named -, and noise and both parts of a split hit are shown" with scenarios {
  input = "\0x$9^{wide_text("y-MM-dd")}\0\0QZX9\0cannot open file\0"
  with_files([("list.txt", "forbid y-MM-dd\nforbid qzx9")], () => {
    expect run_command("- --rules list.txt", input: input) == failing_with([
      "-\t1\t0x00000007\t12\t21\twords\twide\t-MM-dd",
      "-\t1\t0x00000001\t5\t0\tnoise\tnarrow\tx$9^y",
      "-\t2\t0x00000015\t4\t0\tnoise\tnarrow\tQZX9",
    ])
  })
}

test "a check takes its texts literally, and misses one with four bytes a character"
    with scenarios {
  list = "forbid C:\\Users\\\nforbid /home/\nforbid debug:\nallow /home/user/\n"
  app = between_zeros([
    `C:\\Users\\ann`,
    "/home/user/../ann\0\0",
    wide_text(wide_text("DEBUG: x")) + "\0\0\0",
    "/home/users",
  ])
  with_files([("list.txt", list), ("app.bin", app)], () => {
    expect run_command("app.bin --rules list.txt")
      == failing_with(["app.bin\t2\t0x00000048\t11\t103\tpath\tnarrow\t/home/users"])
  })
}

test "--since drops the hits that the previous release had" with scenarios {
  with_files(
    [
      ("list.txt", our_list),
      ("old/bin/app", "\0DEBUG: cache miss\0"),
      ("old/lib.so", "\0{wide_text("/home/ann/src")}\0\0"),
      ("new/app2", "\0/home/ann/src\0DEBUG: cache hit\0Press any key\0"),
      ("new/lib.so", "\0DEBUG: cache miss\0"),
    ],
    () => {
      expect run_command("new --since old --rules list.txt")
        == failing_with(["new/app2\t2\t0x0000000f\t16\t70\twords\tnarrow\tDEBUG: cache hit"])
    },
  )
}

test "a check exits with 0 if --kind leaves no line" with scenarios {
  app = "\0DEBUG: cache miss\0/usr/include/stdio.h\0"
  with_files([("list.txt", our_list), ("app.bin", app)], () => {
    expect run_command("app.bin --kind path --rules list.txt") == CommandResult {}
  })
}

test "--max-length keeps a check's short lines, and never makes it pass" with scenarios {
  app = between_zeros([
    "DEBUG: cache miss",
    "Press any key to go on with the rest of the work",
    "/home/ann/src",
    "cannot open file",
  ])
  lines = [
    "dist/app\t1\t0x00000001\t17\t77\twords\tnarrow\tDEBUG: cache miss",
    "dist/app\t2\t0x00000044\t13\t68\tpath\tnarrow\t/home/ann/src",
  ]
  with_files([("list.txt", "forbid debug:\nforbid /home/\n"), ("dist/app", app)], () => {
    check = "dist --rules list.txt --max-length"
    expect run_command("{check} 20") == failing_with(lines)
    expect run_command("{check} 16") == failing_with(lines[1..])
    expect run_command("{check} 12") == failing_with_no_line
    expect run_command("{check} 12 --kind path") == failing_with_no_line
    write_file("old/app", app)
    expect run_command("{check} 12 --since old") == CommandResult {}
  })
}

test "a check fails though --max-length leaves only a string with no hit" with scenarios {
  with_files(
    [("list.txt", "forbid debug:\n"), ("app", "\0DEBUG: cache miss\0cache miss\0")],
    () => {
      expect run_command("app --rules list.txt --max-length 16") == failing_with_no_line
    },
  )
}

test "a check whose reader goes away ends with 141, and not 1" with scenarios {
  with_files([("list.txt", our_list), ("app", "debug: on")], () => {
    process = start_command("app --rules list.txt")
    process.close_output()
    expect process.wait_for_exit(1m) == 141
  })
}

test "a check prints what the plain version does, and fails just if there's an unexcused hit" (
  seed: u64,
  length: ShortLength,
  cut: u8,
  spare: u8,
  kind: Kind,
) with scenarios {
  min_length = 2 + length % 4
  (bytes, list) = dense_file_and_list(seed, min_length)
  middle = min(cut, bytes.size)
  files = [
    NamedFile { column: "dist/a\t", bytes: bytes[..middle] },
    NamedFile { column: "dist/b\t", bytes: bytes[middle..] },
  ]
  with_files([("list.txt", list)], () => {
    for file in files { write_file(file.column.trim(), file.bytes) }

    check = "dist --rules list.txt -n {min_length}"
    expect run_command(check) == CommandResult {
      exit_code: Int(files.any(file => not helpers.plain_hits(file.bytes, list).is_empty())),
      stdout: plain_release_report(files, [], min_length, Kind.all, list),
    }

    most = min_length + spare % 8
    capped = run_command("{check} --max-length {most}")
    expect capped.exit_code == run_command(check).exit_code
    expect capped.stdout == plain_release_report(files, [], min_length, Kind.all, list, most)

    left = plain_release_report(files, [files[0].bytes], min_length, [kind], list)
    expect run_command("{check} -k {kind.name} --since dist/a")
      == CommandResult { exit_code: Int(left != ""), stdout: left }
  })
}

// When a check is refused.

test "a check that could miss something is refused, with no report" with scenarios {
  with_files(
    [
      ("list.txt", our_list),
      ("accent.txt", "forbid debug:\n\nforbid /home/josé\n"),
      ("empty", ""),
      ("allows.txt", "# forbid debug:\nallow /home/user/\n"),
      ("app.bin", "\0DEBUG: cache miss\0"),
    ],
    () => {
      expect run_command("app.bin --rules accent.txt")
        == refused("line 3 of the list: the text may have only printable ASCII and tabs")
      expect run_command("app.bin --rules list.txt -n 7")
        == refused("line 2 of the list: the text is shorter than the minimum length")
      expect run_command("app.bin --rules empty") == refused("the list forbids nothing")
      expect run_command("app.bin --rules allows.txt") == refused("the list forbids nothing")
      expect run_command("app.bin --rules gone") == refused(`"gone": no such file or folder`)
      expect run_command("app.bin gone.bin --rules list.txt")
        == refused(`"gone.bin": no such file or folder`)
    },
  )
}

test "a folder with no files is refused only in a check, and an empty file isn't" with scenarios {
  with_files([("list.txt", our_list), ("empty", "")], () => {
    scenarios.main_host().edit_disk(disk => { disk.folders["dist"] = true })
    expect run_command("dist --rules list.txt") == refused("there's no file to check")
    expect run_command("dist empty --rules list.txt") == CommandResult {}
    expect run_command("empty --rules list.txt") == CommandResult {}
    expect run_command("dist --since dist") == CommandResult {}
  })
}

test "a check of - is refused if no bytes come, and one is enough" with scenarios {
  with_releases(() => {
    expect run_command("- --rules list.txt") == refused(`"-" is empty, so there's nothing to check`)
    expect run_command("- --rules list.txt", input: "\0") == CommandResult {}
    expect run_command("-") == CommandResult {}
  })
}

test "a check is refused if --since names or holds what's to be checked" with scenarios {
  with_releases(() => {
    for (arguments, name) in [
      ("releases/v2 --since releases", "releases/v2"),
      ("notes.bin ./releases/v1/app --since releases/v2/../v1/", "./releases/v1/app"),
      ("notes.bin --since ./notes.bin", "notes.bin"),
    ] {
      expect run_command("{arguments} --rules list.txt")
        == refused("--since names or holds {name}, so nothing in that could be new")
    }
  })
}

test "--since may lie beside or under the release, and may hold it without --rules" with scenarios {
  with_releases(() => {
    expect run_command("releases/v1-rc --since releases/v1 --rules list.txt")
      == failing_with([leak_line("releases/v1-rc/app")])
    expect run_command("releases --since releases/v1 --rules list.txt")
      == failing_with([leak_line("releases/v1-rc/app"), leak_line("releases/v2/app")])
    expect run_command("releases/v2 --since releases") == CommandResult {}
  })
}

test "a check passes a leak only if some other file had it, however the two are named"
    with scenarios {
  (checked, since) = (each(Name.all), each(Name.all))
  with_releases(() => {
    add_other_names()
    write_file("first", clean)
    expected = if checked.place.starts_with(since.place) {
      2
    } else {
      Int(checked.has_leak() and not since.has_leak())
    }

    for before in ["", "first"] {
      result = run_command("{before} {checked.spelling} --since {since.spelling} --rules list.txt")
      expect result.exit_code == expected and (result.stdout != "") == (expected == 1)
      expect result.stderr.contains("--since") == (expected == 2)
    }
  })
}
