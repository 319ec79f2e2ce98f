// Lists the files under a folder while they may be moving about. A single walk can miss one that
// moves to where the walk has already been, so it's repeated until no folder has changed.
import io
import ./versions { Version }

// What a folder held, and its version from just before that was listed.
type Contents { version: Version, entries: List<io.Entry>, is_confirmed: Bool = false }

// A rename within a tick of the disk's clock leaves the version as it was, so the first time that
// this is asked, it compares the names too.
fn Contents.is_current(self, folder: io.Folder) -> Bool {
  versions.of(folder) == @version
    and (@is_confirmed or folder.list_names() == @entries.map(entry => copy entry.name))
}

// Each folder goes by its path below the top, whose own is empty.
pub type Tree { folders: Map<Text, Contents> }

pub fn Tree.new() -> Tree { Tree { folders: Map() } }

fn join(folder: Str, name: Str) -> Text {
  if folder == "" { name } else { "{folder}/{name}" }
}

type Opened { path: Text, folder: io.Folder }

// A very deep folder is slow to reach from the top, so this goes on from the last one if it can.
fn open(top: io.Folder, path: Str, last: Opened?) -> Opened {
  if last is some(above) and path.strip_prefix("{above.path}/") is some(rest) {
    return Opened { path, folder: above.folder.subfolder(rest) }
  }

  Opened { path, folder: top.subfolder(path) }
}

// Walks the tree, and lists each folder that's new or has changed since the last walk. Returns the
// name of one of those. If there's none, the tree is just what was there when this walk began.
pub fn Tree.refresh(edit self, top: io.Folder) -> Text? {
  var earlier = replace(edit @folders, Map()), pending: List<Text> = [""], changed: Text? = none
  var last: Opened? = none
  while pending.pop() is some(path) {
    contents = {
      if path != "" { last = open(top, path, last) }
      folder = if last is some(opened) { opened.folder } else { top }
      match take earlier.swap_remove(path) {
        some(known) if known.is_current(folder) => Contents { ..known, is_confirmed: true }
        else => Contents { version: versions.of(folder), entries: folder.list() }
      }
    } catch io.Error { reason: :missing | :not_folder | :link, .. } {
      changed = top.name_of(path)
      continue
    }

    if not contents.is_confirmed { changed = top.name_of(path) }
    for entry in contents.entries {
      if entry.stat.kind is :folder { pending.push(join(path, entry.name)) }
    }

    @folders[path] = contents
  }

  changed
}

// Returns the regular files, each named by its path below the top.
pub fn Tree.files(self) -> List<io.Entry> {
  var files = List<io.Entry>()
  for path, contents in @folders {
    for entry in contents.entries {
      if entry.stat.kind is :file {
        files.push(io.Entry { ..entry, name: join(path, entry.name) })
      }
    }
  }

  files
}
