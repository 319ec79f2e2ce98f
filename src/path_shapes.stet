// Finds the part of a text that's most like a path, for Unix or Windows, and scores it.
//
// This is the plain version. A change to it has to be made in sheet_paths.stet too.
import ./words

const separators = ascii_set(`/\`)

pub const path_chars = ascii_set_where(
  c => c is 'a'..='z' | 'A'..='Z' | '0'..='9' | '.' | '_' | '-' | '+' | '@' | '~' | '/' | '\\'
)

// What may come just before a root, or before its flag. It leaves out the < of a closing tag.
const openers = ascii_set(" \t\"'`=:,;([")

const drive_points = 16
pub const root_points = 6
pub const name_points = 6
pub const extension_points = 4

fn starts_with_root(path: [u8]) -> Bool {
  ["/", "./", "../", "~/", `\\`, `.\`, `..\`].any(root => path.starts_with(root))
}

fn is_opening(before: [u8]) -> Bool { before.is_empty() or openers.has(before[before.size - 1]) }

// A flag is a compiler's -I or -L, which takes a folder with no space before it.
const flag_size = 2

fn ends_with_flag(before: [u8]) -> Bool {
  before is [.., '-', 'I' | 'L'] and is_opening(before[..before.size - flag_size])
}

// Returns where the path begins in `text[start..]`, which is a row of a path's characters. A flag
// is made of those too, but it's no part of a path whose root follows it.
pub fn start_of_path(text: [u8], start: Size) -> Size {
  root = start + flag_size
  has_flag = root < text.size and ends_with_flag(text[..root]) and starts_with_root(text[root..])
  if has_flag { root } else { start }
}

// Returns the points for how `path` begins, or 0 if it has no root. `before` is the text up to it.
pub fn points_for_root(before: [u8], path: [u8]) -> Int {
  if before is [.., letter, ':'] and letter.is_letter() and path is ['/' | '\\', ..] {
    // A letter that ends a word may be a drive, as in kC:\src, or may not, as in Options:\n.
    earlier = before[..before.size - 2]
    is_alone = earlier.is_empty() or not path_chars.has(earlier[earlier.size - 1])
    is_drive = is_alone or ends_with_flag(earlier) or earlier.ends_with(`\\?\`)
    return if is_drive { drive_points } else { root_points }
  }

  may_have_root = is_opening(before) or ends_with_flag(before)
  if may_have_root and starts_with_root(path) { root_points } else { 0 }
}

// Says whether `path` begins as an absolute one does, whatever comes before it.
pub fn may_be_absolute(path: [u8]) -> Bool { path is ['/', ..] | ['\\', '/' | '\\', ..] }

fn points_for_name(name: [u8]) -> Int {
  // A table of 16-bit numbers can look like /a/b/c/d.
  if name.size < 2 or name == ".." { return 0 }

  // A short name may well be someone's initials. A long one that isn't words is likelier to be the
  // stretch between two slashes of base64.
  name_points + max(words.points(name), -name.size / 2)
}

fn has_extension(name: [u8]) -> Bool {
  (stem, some(extension)) = name.cut_last('.') else return false
  stem.size > 0 and 1 <= extension.size <= 5 and extension[0].is_letter()
}

// Returns 0 unless `path` has a root, three names, or two names and either an extension or a slash
// in front, which "and/or" hasn't.
fn points_for_path(before: [u8], path: [u8]) -> Int {
  var name_count = 0, total = 0, is_file = false, at: Size = 0
  while at < path.size {
    name = path[at..][..path[at..].find_in_or_end(separators)]
    at = path.skip(at + name.size, separators)
    if name.is_empty() { continue }
    name_count += 1
    total += points_for_name(name)
    is_file = has_extension(name)
  }

  root = points_for_root(before, path)
  is_path = name_count
    >= if root > 0 { 1 } else if is_file or may_be_absolute(path) { 2 } else { 3 }
  if is_path {
    root + total + if is_file { extension_points } else { 0 }
  } else {
    0
  }
}

// Returns the points of the best path in the text, or 0 if there's none.
pub fn points(text: [u8]) -> Int {
  var best = 0, at: Size = 0
  while text[at..].find_in(separators) is some(distance) {
    var start = at + distance
    while start > at and path_chars.has(text[start - 1]) { start -= 1 }
    at = text.skip(at + distance, path_chars)
    start = start_of_path(text[..at], start)
    best = max(best, points_for_path(text[..start], text[start..at]))
  }

  best
}

expect points("read/write") == 0
expect points("</section>") == 0
expect points("/a/b/c/d/e/f/g/h") == root_points
expect points("see src/main.c or /home/ann/src/main.c") == points("/home/ann/src/main.c")

expect points(`C:\Users\ann`) == drive_points + points_for_name("Users") + points_for_name("ann")
expect points(`eC:\Users\ann`) == root_points + points_for_name("Users") + points_for_name("ann")
expect points("#/home/ann") == points("/home/ann") - root_points
expect points(`Options:\n`) == root_points
expect points(`\bcrypto\b`) == 0
