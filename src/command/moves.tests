// Tests a build whose files are renamed, moved or added while the command runs.
import io
import random
import sim
import tasks
import server/scenarios { CommandResult, run_command, write_file }
import ../main { failing_with, refused, with_app, with_files }
import ./checks { clean, leak, leak_line }

// Two names that trade what they have. If one has nothing, that's a rename.
table Move          | first: Str | second: Str {
  folder_renamed    | "dist/z"   | "dist/new"
  folder_moved      | "dist/z/y" | "dist/a/new"
  file_renamed      | "dist/a/1" | "dist/a/new"
  file_moved        | "dist/z/1" | "dist/a/new"
  to_other_argument | "more/1"   | "dist/new"
  files_swapped     | "dist/a/1" | "dist/z/1"
  folders_swapped   | "dist/a"   | "dist/z"
  file_and_folder   | "dist/1"   | "dist/z"
  named_and_listed  | "one"      | "dist/z/1"
  named_files       | "one"      | "two"
  named_folders     | "dist"     | "more"
}

fn Move.make(self) {
  here = io.Folder.open_to_edit(".")
  match (here.exists(@first), here.exists(@second)) {
    (true, true) => expect here.swap(@first, @second, durable: false)
    (true, false) => here.rename(@first, @second, durable: false)
    (false, _) => here.rename(@second, @first, durable: false)
  }
}

test "a folder that's renamed or a file that's moved at any point of a check isn't left out"
    with scenarios {
  (from, to, names) = each(
    ("bin.new", "bin", ["dist/bin.new/app", "dist/bin/app"]),
    ("bin.new/app", "a/app", ["dist/bin.new/app", "dist/a/app"]),
  )
  files = [("list.txt", "forbid debug:\n"), ("dist/a/lib", clean), ("dist/bin.new/app", leak)]
  with_files(files, () => {
    operation = each(1..=100)
    (result, rename) = sim.pause_at_file_operation(
      operation,
      1m,
      () => run_command("dist --rules list.txt"),
      _ => scenarios.main_host()
        .run_function(() => io.Folder.open_to_edit("dist").rename(from, to)),
    )

    if operation == 100 { expect rename is none }  // So no operation was left out.
    expect names.any(name => result == failing_with([leak_line(name)]))
      or result == refused(`"dist/bin.new": no such file or folder`)
      or result == refused(`"dist/bin.new/app": no such file or folder`)
  })
}

test "however a build's files move about, each is searched or the change is named" (seed: u64)
    with scenarios {
  move = each(Move.all)
  is_previous =
    [move.first, move.second].all(name => name.starts_with("dist/")) and each(false, true)
  names = ["dist/1", "dist/a/1", "dist/z/1", "dist/z/y/1", "more/1", "one", "two"]
  contents = names.map(name => "first in {name}")
  with_app(contents[..4].join("\0"), () => {
    for i, name in names { write_file(name, contents[i]) }

    // Each listing and each read takes 2 ms, so the moves may come between any two of them.
    var rng = random.new(seed)
    (count, longest) = (1 + rng.below(1 << rng.below(7)), 1ms * (1 << rng.below(7)))
    pauses = List.filled_by(count, _ => longest * rng.below(100) / 100)
    command = if is_previous { "app --since dist" } else { "dist more one two" }
    (result, _) = tasks.all(
      () => run_command(command),
      () => for pause in pauses {
        _ = tasks.sleep(pause)
        scenarios.main_host().run_function(() => move.make())
      },
    )

    if result.exit_code == 2 {
      expect result.stdout == ""
      expect ["dist", "more", "one", "two"].any(name => result.stderr.contains("\"{name}"))
    } else if is_previous {
      expect result == CommandResult {}
    } else {
      expect result.exit_code == 0
      expect contents.all(text => result.stdout.contains("\t{text}\n"))
    }
  })
}

test "a file that's added or added to at any point of a check doesn't stop it" with scenarios {
  with_files([("list.txt", "forbid debug:\n"), ("dist/a/log", clean), ("log", clean)], () => {
    (operation, name) = (each(1..=100), each("dist/a/new", "dist/a/log", "log"))
    (result, addition) = sim.pause_at_file_operation(
      operation,
      1m,
      () => run_command("dist log --rules list.txt"),
      _ => scenarios.main_host().run_function(() => {
        io.Folder.open_to_edit(".").open_to_write(name).add("one more line")
      }),
    )

    if operation == 100 { expect addition is none }  // So no operation was left out.
    expect result == CommandResult {}
  })
}
