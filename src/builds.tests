import file_details
import system { FakeDisk }

with Fs, Disk, FileInfo, FileControl = FakeDisk.new()

fn make_files(names: [Str]) {
  for name in names { Fs.files[name] = copy name.bytes }
}

fn argument(path: Path) -> Argument { Argument { text: path.display(), path } }

fn names(arguments: [Argument]) -> List<Text> {
  list(arguments).map(file => system.decode_file_name(file.name))
}

test "a folder means every regular file under it, hidden ones too, and no link" {
  make_files(["dist/app", "dist/.git/a/b/c", "dist/.cache", "other/secret"])
  io.make_folders("dist/empty")
  file_details.make_symlink("app", "dist/to_file")
  file_details.make_symlink("../other", "dist/to_folder")
  file_details.make_symlink("gone", "dist/to_nothing")
  expect names([argument("dist")]) == ["dist/.cache", "dist/.git/a/b/c", "dist/app"]
  expect names([argument("dist/empty")]) == []

  // A link that's named is followed.
  expect names([argument("dist/to_folder"), argument("dist/to_file")])
    == ["dist/to_file", "dist/to_folder/secret"]
}

test "a name is the argument as it was given, and one that comes twice is listed once" {
  make_files(["dist/app"])
  expect names([argument("dist/"), argument("dist/app"), argument("dist")]) == ["dist/app"]
  expect names([argument("dist//"), argument("./dist"), argument("dist")])
    == ["./dist/app", "dist//app", "dist/app"]
}

test "names are in byte order, and not folder by folder" {
  // As text, the first of these two would come after the second.
  (not_utf8, accent) = (system.decode_file_name(concat(["d/", [u8(0x80)]])), "d/é")
  in_order = ["d/B", "d/a\tb", "d/a.txt", "d/a/z", "d/a0", not_utf8, accent]
  make_files(in_order.reversed())
  expect names([argument("d")]) == in_order.map(name => copy name)
}

test "a file or a folder that can't be read is a failure" {
  make_files(["dist/app", "dist/lib/z.so"])
  expect list([argument("dist"), argument("gone")]) fails io.Error {
    path: "gone",
    reason: :missing,
    ..,
  }

  // The second mode lets its names be listed, but not looked up.
  file_details.chmod("dist/lib", each(0, 0x100))
  expect list([argument("dist")]) fails io.Error { path: "dist/lib", reason: :denied, .. }
}

test "a file that's removed or swapped for a link after it was listed can't be opened" {
  make_files(["dist/app", "secret"])
  files = list([argument("dist")])
  io.remove("dist/app")
  expect files[0].open() fails io.Error { path: "dist/app", reason: :missing, .. }
  file_details.make_symlink("../secret", "dist/app")
  expect files[0].open() fails io.Error { path: "dist/app", reason: :link, .. }
}

test "a file that another has replaced after it was listed can't be opened" {
  make_files(["dist/app", "other"])
  files = list([argument(each("dist", "dist/app"))])
  expect io.swap("dist/app", "other")
  expect files[0].open() fails io.Error { path: "dist/app", reason: :changed, .. }
}
