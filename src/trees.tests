import system { FakeDisk }
import tasks

with Fs, Disk, FileInfo, FileControl = FakeDisk.new()

test "a rename is noticed by its folder's names, or by its times if it has been undone" {
  Fs.files["dist/lib/old"] = []
  top = io.Folder.open_to_edit("dist")
  var tree = Tree.new()
  expect tree.refresh(top) is not none

  // This is what a rename within a tick of the disk's clock would leave.
  top.rename("lib/old", "lib/new")
  edit lib = tree.folders.get("lib") else panic("it was listed")
  lib.version = versions.of(top.subfolder("lib"))
  expect tree.refresh(top) == "dist/lib"
  expect tree.refresh(top) is none
  expect tree.files().map(file => copy file.name) == ["lib/new"]

  _ = tasks.sleep(1s)
  top.rename("lib/new", "lib/old")
  top.rename("lib/old", "lib/new")
  expect tree.refresh(top) == "dist/lib"
}
