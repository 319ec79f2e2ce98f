// Tests --max-length. What it does to a check is in checks.tests.
import server/scenarios { CommandResult, run_command, write_file }
import ../helpers { NamedFile, Piece, ShortLength, file_of, plain_release_report, wide }
import ../main { between_zeros, printing, texts, wide_text, with_app, with_files }
import ../rating { Kind }

test "--max-length counts characters, narrow or wide, and leaves a longer string out whole"
    with scenarios {
  app = between_zeros([
    "0123456789".repeat(50),
    "cannot open file",
    "DEBUG: cache miss",
    "AWAVAUATUSH\0",
    wide_text("cannot read file\0cannot write file") + "\0",
    "\tcannot open file",
  ])
  with_app(app, () => {
    expect run_command("app --max-length 16") == printing([
      "0x00000226\t32\t84\twords\twide\tcannot read file",
      "0x000001f6\t16\t79\twords\tnarrow\tcannot open file",
      "0x00000219\t11\t0\tnoise\tnarrow\tAWAVAUATUSH",
    ])
    expect run_command("app --max-length 10") == CommandResult {}
    expect run_command("app --max-length {Int.max_value()}") == run_command("app")
  })
}

test "--max-length goes by a string's size after an overlap is settled" with scenarios {
  app = concat([
    "\0cannot open file\0",
    wide(`C:\Users\ann`),
    "\0\0x$9^kq$9^zzq",
    wide("Press enter"),
    "\0\0",
  ])
  with_app(app, () => {
    expect run_command("app --max-length 12") == printing([
      "0x00000012\t24\t70\tpath\twide\tC:\\Users\\ann",
      "0x00000038\t22\t54\twords\twide\tPress enter",
      "0x0000002c\t12\t0\tnoise\tnarrow\tx$9^kq$9^zzq",
    ])
  })
}

test "the last --max-length counts, and may equal the minimum" with scenarios {
  input = "\0open\0file\0files\0ok\0\0{wide_text("save\0saved\0")}"
  with_app([], () => {
    for first in [100, 3] {
      expect run_command("--max-length {first} - --max-length 4", input: input) == printing([
        "0x00000006\t4\t30\twords\tnarrow\tfile",
        "0x00000001\t4\t21\twords\tnarrow\topen",
        "0x00000015\t8\t20\twords\twide\tsave",
      ])
    }
  })
}

test "--max-length has to be a whole number that's at least the minimum length" with scenarios {
  with_app("\0cannot open file\0ok", () => {
    for value in ["3", "0", "-1", "4.5", "many", "", "7 --min-length 8", "20 --max-length 3"] {
      result = run_command("app --max-length {value}")
      expect result.exit_code == 2 and result.stdout == ""
      expect result.stderr.contains("--max-length")
    }

    expect run_command("app --min-length 8 --max-length 7").exit_code == 2
    expect texts("app --max-length 2 --min-length 2") == ["ok"]
    expect texts("app --max-length 15") == []
  })
}

test "--max-length works on a folder, with --kind and --since" with scenarios {
  library = "\0" + wide_text("C:\\Users\\ann\0C:\\Users\\ann\\ui.pdb\0")
  files = [
    ("dist/app", "\0/home/ann/src\0/home/ann/src/main.c\0/usr/lib\0cache miss\0"),
    ("dist/lib/ui.dll", library[..]),
    ("old/app", "\0/usr/lib\0/home/ann/src/old.c\0"),
  ]
  with_files(files, () => {
    expect run_command("dist --kind path --since old --max-length 13") == printing([
      "dist/lib/ui.dll\t0x00000001\t24\t70\tpath\twide\tC:\\Users\\ann",
      "dist/app\t0x00000001\t13\t68\tpath\tnarrow\t/home/ann/src",
    ])
  })
}

test "--max-length prints what the plain version does" (
  pieces: List<Piece>,
  previous_pieces: List<Piece>,
  length: ShortLength,
  spare: u8,
) with scenarios {
  (file, previous, most) = (file_of(pieces), file_of(previous_pieces), length + spare % 20)
  files = [NamedFile { bytes: file }]
  with_app(file, () => {
    write_file("old", previous)
    expect run_command("app -n {length} --max-length {most} --since old") == CommandResult {
      stdout: plain_release_report(files, [copy previous], length, Kind.all, max_length: most),
    }
  })
}
