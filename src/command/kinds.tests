// Tests --kind, and which strings it takes for paths.
import server/scenarios { run_command, write_file }
import ../helpers { path_like_texts, wide }
import ../main { between_zeros, printing, texts, with_app }

test "--kind chooses what to show" with scenarios {
  with_app("D$HH\0cache miss\0/home/ann/src/main.c", () => {
    expect texts("app --kind path") == ["/home/ann/src/main.c"]
    expect texts("app -k words -k path") == ["/home/ann/src/main.c", "cache miss"]
    expect texts("app -k noise") == ["D$HH"]
    expect run_command("app -k wide").exit_code == 2
  })
}

test "--kind may be given twice, and a path of very short names is noise" with scenarios {
  with_app(between_zeros(["AWAVAUATUSH", "cache miss", "/home/ann/src", "/b/f/w"]), () => {
    expect run_command("app --kind noise --kind words") == printing([
      "0x0000000d\t10\t58\twords\tnarrow\tcache miss",
      "0x00000001\t11\t0\tnoise\tnarrow\tAWAVAUATUSH",
      "0x00000026\t6\t0\tnoise\tnarrow\t/b/f/w",
    ])
  })
}

test "--kind path finds one name after each kind of root" with scenarios {
  strings = [
    "~/private",
    "./secrets",
    "../secrets",
    `.\secrets`,
    `..\secrets`,
    `\\buildserver`,
    "read/write",
  ]
  with_app(between_zeros(strings), () => {
    expect run_command("app --kind path") == printing([
      "0x00000001\t9\t92\tpath\tnarrow\t~/private",
      "0x00000015\t10\t92\tpath\tnarrow\t../secrets",
      "0x00000035\t13\t92\tpath\tnarrow\t\\\\buildserver",
      "0x0000000b\t9\t91\tpath\tnarrow\t./secrets",
      "0x0000002a\t10\t71\tpath\tnarrow\t..\\secrets",
      "0x00000020\t9\t64\tpath\tnarrow\t.\\secrets",
    ])
  })
}

test "--kind path finds a root and one name after a blank, a quote or one of =:,;(["
    with scenarios {
  strings = [
    "--prefix=/workspace",
    `cannot open "/workspace"`,
    "in '/builds'",
    "see `/builds`",
    "cwd:/builds",
    "a,/builds",
    "a;/builds",
    "(/builds)",
    "[/builds]",
    "cwd\t/builds",
    "</section>",
  ]
  with_app(between_zeros(strings), () => {
    expect run_command("app --kind path") == printing([
      "0x00000015\t24\t130\tpath\tnarrow\tcannot open \"/workspace\"",
      "0x00000001\t19\t97\tpath\tnarrow\t--prefix=/workspace",
      "0x0000002e\t12\t86\tpath\tnarrow\tin '/builds'",
      "0x0000007d\t11\t77\tpath\tnarrow\tcwd\t/builds",
      "0x00000055\t9\t75\tpath\tnarrow\ta,/builds",
      "0x00000069\t9\t71\tpath\tnarrow\t(/builds)",
      "0x00000049\t11\t70\tpath\tnarrow\tcwd:/builds",
      "0x00000073\t9\t65\tpath\tnarrow\t[/builds]",
      "0x0000003b\t13\t63\tpath\tnarrow\tsee `/builds`",
      "0x0000005f\t9\t51\tpath\tnarrow\ta;/builds",
    ])
  })
}

test "--kind path finds two names and an extension" with scenarios {
  strings = ["private/notes.txt", `Debug\app.pdb`, "acme/Main.class", "acme/app.config", "and/or.5"]
  with_app(between_zeros(strings), () => {
    expect run_command("app --kind path") == printing([
      "0x00000001\t17\t128\tpath\tnarrow\tprivate/notes.txt",
      "0x00000021\t15\t119\tpath\tnarrow\tacme/Main.class",
      "0x00000013\t13\t39\tpath\tnarrow\tDebug\\app.pdb",
    ])
  })
}

test "--kind path finds the folders behind a compiler's flag or a long path's prefix"
    with scenarios {
  strings = ["-I/workspace", "-L../build", `-ID:\a\1\s`, `\\?\D:\a\1\s`, "cannot open file"]
  with_app(between_zeros(strings), () => {
    expect run_command("app --kind path") == printing([
      "0x00000001\t12\t86\tpath\tnarrow\t-I/workspace",
      "0x0000000e\t10\t85\tpath\tnarrow\t-L../build",
      "0x00000019\t10\t16\tpath\tnarrow\t-ID:\\a\\1\\s",
      "0x00000024\t12\t16\tpath\tnarrow\t\\\\?\\D:\\a\\1\\s",
    ])
  })
}

test "a flag counts in the middle of a text, and other prefixes don't count" with scenarios {
  strings = [
    "CFLAGS=-I/workspace",
    "cc -O2 -L~/private -lz",
    "use -I/--head instead",
    "-v/--verbose",
    "x-I/workspace",
    "-I/O error",
    "#/tmp",
    `kC:\jx`,
    `Options:\n`,
  ]
  with_app(between_zeros(strings), () => {
    expect run_command("app") == printing([
      "0x0000002c\t21\t129\tpath\tnarrow\tuse -I/--head instead",
      "0x00000001\t19\t94\tpath\tnarrow\tCFLAGS=-I/workspace",
      "0x00000015\t22\t67\tpath\tnarrow\tcc -O2 -L~/private -lz",
      "0x00000042\t12\t30\twords\tnarrow\t-v/--verbose",
      "0x0000004f\t13\t28\twords\tnarrow\tx-I/workspace",
      "0x0000005d\t10\t21\twords\tnarrow\t-I/O error",
      "0x00000075\t10\t17\twords\tnarrow\tOptions:\\n",
      "0x00000068\t5\t0\tnoise\tnarrow\t#/tmp",
      "0x0000006e\t6\t0\tnoise\tnarrow\tkC:\\jx",
    ])
  })
}

test "a path behind a prefix may be wide, and --since compares it whole" with scenarios {
  app = concat(["\0", wide(`\\?\C:\jx`), "\0\0", wide("-L/builds"), "\0\0-I/workspace\0"])
  with_app(app, () => {
    write_file("old", "\0-L/builds\0")
    expect run_command("app --kind path --since old") == printing([
      "0x00000029\t12\t86\tpath\tnarrow\t-I/workspace",
      "0x00000001\t18\t21\tpath\twide\t\\\\?\\C:\\jx",
    ])
  })
}

test "--kind path shows exactly the lines that the full report calls paths" (seed: u64)
    with scenarios {
  var file = List<u8>()
  for i, text in path_like_texts(seed) {
    if i % 3 == 0 { file.append(wide(text)) } else { file.extend(text) }
    file.push(0)
  }

  with_app(file, () => {
    full = run_command("app").stdout
    expect run_command("app --kind path").stdout.lines()
      == full.lines().filter(line => line.split('\t').get(3) == "path")
  })
}
