// These tests run the real main on a simulated machine.
import server/scenarios { CommandResult, run_command, start_command, write_file }
import ./helpers { wide }

// Runs a test's commands on a machine whose file "app" has these bytes.
fn with_app(bytes: [u8], scene: fn()) {
  scenarios.run(main, autostart: false, () => {
    write_file("app", bytes)
    scene()
  })
}

test "lists narrow and wide strings" with scenarios {
  with_app(concat(["\0first message\0\0\0", wide("second one"), "\0ok"]), () => {
    expect run_command("app") == CommandResult {
      stdout: "0x00000001\t13\tnarrow\tfirst message\n0x00000011\t20\twide\tsecond one\n",
    }

    expect run_command("app -n 11").stdout == "0x00000001\t13\tnarrow\tfirst message\n"
  })
}

test "reads standard input, and has nothing to say of an empty file" with scenarios {
  with_app([], () => {
    expect run_command("-", input: "message").stdout == "0x00000000\t7\tnarrow\tmessage\n"
    expect run_command("app") == CommandResult {}
  })
}

test "a wrong command line or a missing file ends with 2" with scenarios {
  with_app([], () => {
    expect run_command("x")
      == CommandResult { exit_code: 2, stderr: "readable: \"x\": no such file or folder\n" }
    expect run_command("").exit_code == 2
    too_short = run_command("app -n 1")
    expect too_short.exit_code == 2 and too_short.stderr.contains("must be at least 2")
  })
}

test "a reader that goes away ends the tool with 141" with scenarios {
  with_app("message", () => {
    process = start_command("app")
    process.close_output()
    expect process.wait_for_exit(1m) == 141
  })
}
