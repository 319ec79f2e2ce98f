// Tells whether a file or a folder has changed.
import file_details
import io
import system { FileTime }
import unix { Metadata }

// A writer can put back the time in a stat, as `cp -p` does, but not the time of the last change.
pub data Version { stat: io.Stat, changed: FileTime }

fn of_metadata(metadata: Metadata) -> Version {
  Metadata { kind, size, modified, device, inode, changed, .. } = metadata
  Version { stat: io.Stat { kind, size, modified, device, inode }, changed }
}

pub fn of(file: any file_details.Opened) -> Version { of_metadata(file_details.metadata_of(file)) }

// Follows links, and returns none if there's nothing there.
pub fn at(path: Path) -> Version? { file_details.metadata(path, true).map(of_metadata) }

// A rename sets the time of a file's last change. So does a write, but that shows in its stat too.
pub fn Version.may_have_moved_since(self, before: Version) -> Bool {
  not @stat.is_same_file(before.stat) or (@stat == before.stat and @changed != before.changed)
}
