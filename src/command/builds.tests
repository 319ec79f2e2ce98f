// Tests the report of several files and folders, and its comparison with a previous build.
import server/scenarios { run_command, write_file }
import ../helpers { wide }
import ../main { printing, refused, texts, wide_text, with_app, with_files }

test "several files and folders make one report, and no string spans two" with scenarios {
  library = "UG\0\0{wide_text("cannot open file")}\0\0/home/ann/src\0"
  files = [
    ("dist/app", "\0cannot open file\0AWAVAUATUSH\0cannot open file\0DEB"),
    ("dist/lib/z.so", library[..]),
    ("dist/.cache", "\0\0\0cannot open file\0"),
    ("dist/empty", ""),
    ("notes.bin", "DEBUG: cache miss"),
  ]
  with_files(files, () => {
    expect run_command("dist/ notes.bin dist/app") == printing([
      "dist/.cache\t0x00000003\t16\t79\twords\tnarrow\tcannot open file",
      "dist/app\t0x00000001\t16\t79\twords\tnarrow\tcannot open file",
      "dist/app\t0x0000001e\t16\t79\twords\tnarrow\tcannot open file",
      "dist/lib/z.so\t0x00000004\t32\t79\twords\twide\tcannot open file",
      "notes.bin\t0x00000000\t17\t77\twords\tnarrow\tDEBUG: cache miss",
      "dist/lib/z.so\t0x00000026\t13\t68\tpath\tnarrow\t/home/ann/src",
      "dist/app\t0x00000012\t11\t0\tnoise\tnarrow\tAWAVAUATUSH",
    ])
  })
}

test "a folder or a repeated name gives lines with names, though there's one file" with scenarios {
  with_files([("dist/app", "message"), ("odd/a\tb\n\\", "message")], () => {
    line = "0x00000000\t7\t36\twords\tnarrow\tmessage"
    expect run_command("dist") == printing(["dist/app\t{line}"])
    expect run_command("dist/app dist/app") == printing(["dist/app\t{line}"])
    expect run_command("odd") == printing([`odd/a\tb\n\\` + "\t{line}"])
  })
}

test "equal scores go by the bytes of the names, and each spelling of a file counts"
    with scenarios {
  names = ["dist/a/z", "dist/a.txt", "dist/B", `dist/a\b`]
  with_files(names.map(name => (name, "\0cannot open file\0")), () => {
    line = "0x00000001\t16\t79\twords\tnarrow\tcannot open file"
    expect run_command("dist ./dist/a.txt") == printing([
      "./dist/a.txt\t{line}",
      "dist/B\t{line}",
      "dist/a.txt\t{line}",
      "dist/a/z\t{line}",
      "dist/a\\\\b\t{line}",
    ])
  })
}

test "one missing file among several, or - beside another, gives no report" with scenarios {
  with_app("message", () => {
    expect run_command("app gone") == refused(`"gone": no such file or folder`)
    for arguments in ["app -", "- app", "- -"] {
      result = run_command(arguments)
      expect result.exit_code == 2 and result.stdout == "" and result.stderr.contains("beside")
    }
  })
}

test "--since shows what's new, and not what has moved, changed width or gone" with scenarios {
  app = concat([
    "\0\0\0cache miss\0\0",
    wide("cannot open"),
    "\0DEBUG: on\0cache\0Cache miss\0DEBUG: on",
  ])
  with_app(app, () => {
    write_file("old", "cannot open\0cache miss\0removed since")
    expect texts("app --since old").sorted() == ["Cache miss", "DEBUG: on", "DEBUG: on", "cache"]
    expect texts("app --since app") == []
    write_file("empty", "")
    expect texts("app --since empty") == texts("app")
  })
}

test "--since may name a folder, and a renamed file shows nothing new" with scenarios {
  files = [
    ("old/bin/app", "cache miss"),
    ("old/lib.so", "cannot open"),
    ("new/app2", "cannot open\0cache hit\0cache miss"),
  ]
  with_files(files, () => {
    expect texts("new --since old") == ["cache hit"]
    expect run_command("new/app2 --since old").stdout.starts_with("0x0000000c\t9\t")
    expect texts("old --since new/app2") == []
  })
}

test "a previous build that can't be read is an error, and not an empty one" with scenarios {
  with_app("message", () => {
    expect run_command("app --since x") == refused(`"x": no such file or folder`)
  })
}
