// The lists here are written out from NOTES.md, so that a slip in the code's own lists is caught.
import ./helpers { path_like_texts }

const stated_openers = " \t\"'`=:,;(["
const stated_roots: List<Text> = ["/", "./", "../", "~/", `\\`, `.\`, `..\`]
const drives: List<Text> = [`C:\`, "d:/", `I:\`]

fn printable_chars() -> List<Text> { List.filled_by(95, i => "{Char(u8(' ' + i))}") + ["\t"] }

// Puts a space between each prefix that counts and its root.
fn spaced(text: [u8]) -> List<u8> {
  var changed = List<u8>()
  for at, byte in text {
    (before, rest) = (text[..at], text[at..])
    is_drive = rest is ['a'..='z' | 'A'..='Z', ':', '/' | '\\', ..]
    is_root = is_drive or stated_roots.any(root => rest.starts_with(root))
    has_flag = (before.ends_with("-I") or before.ends_with("-L"))
      and (at == 2 or stated_openers.bytes.has(text[at - 3]))
    if (has_flag and is_root) or (before.ends_with(`\\?\`) and is_drive) { changed.push(' ') }
    changed.push(byte)
  }

  changed
}

expect spaced(`-I/a x-I/a =-LC:\a -Ia/b x\\?\C:\a`) == `-I /a x-I/a =-L C:\a -Ia/b x\\?\ C:\a`.bytes

test "any text earns what it would with a space between each prefix and its root" (seed: u64) {
  for text in path_like_texts(seed) { expect (text, points(text)) == (text, points(spaced(text))) }
}

test "no path that begins with a root loses a point to a prefix" (seed: u64) {
  for rest in path_like_texts(seed).first_items(20) {
    for root in stated_roots + drives {
      for flag in ["-I", "-L"] {
        expect points("{flag}{root}{rest}") == points("{root}{rest}")
      }
    }

    for drive in drives { expect points(`\\?\` + drive + rest) == points(drive + rest) }
  }
}

test "a flag counts only after a blank, a quote or one of =:,;([" {
  for before in printable_chars() {
    for flag in ["-I", "-L"] {
      counts = stated_openers.contains(before)

      // After a separator it's just the second of three names.
      is_name = before == "/" or before == `\`
      otherwise = if is_name { points_for_name(flag) + points_for_name("tmp") } else { 0 }
      expect points("x{before}{flag}/tmp") == if counts { points("/tmp") } else { otherwise }
      expect points("x{before}{flag}D:/a") == if counts { drive_points } else { root_points }
    }
  }
}

test "no two characters but -I and -L make a flag" {
  for first in printable_chars() {
    for second in printable_chars().filter(text => text[0].is_letter()) {
      counts = first == "-" and (second == "I" or second == "L")
      expect points("{first}{second}/tmp") == points(if counts { "/tmp" } else { "{first}x/tmp" })

      // /AD is a path by itself.
      otherwise = if first == "/" { points("/{second}D") } else { root_points }
      expect points("{first}{second}D:/a") == if counts { drive_points } else { otherwise }
    }
  }
}

test "the prefix of a long path counts anywhere, but only whole and before a drive" {
  prefix = `\\?\`
  for other in printable_chars() {
    expect points("{other}{prefix}D:/a") == drive_points
    for at in 0..prefix.size - 1 {
      changed = prefix[..at] + other + prefix[at + 1..]
      expect points("{changed}D:/a") == if changed == prefix { drive_points } else { root_points }
    }
  }

  expect points(`\\?/D:/a`) == root_points
  expect points("{prefix}/tmp") == 0
}

test "a root counts after a blank, a quote or one of =:,;([, and after nothing else" {
  for before in printable_chars() {
    // With a letter in place of the 1, the colon would count as a drive's.
    if stated_openers.contains(before) {
      for root in stated_roots { expect points("1{before}{root}tmp") == points("{root}tmp") }
    } else {
      expect points("1{before}/tmp") == 0
    }
  }
}

test "each root makes a path of one name, and nothing that's only like a root does" {
  name = points_for_name("tmp")
  for root in stated_roots { expect points("{root}tmp") == root_points + name }
  for drive in drives { expect points("{drive}tmp") == drive_points + name }
  for other in [`\`, `~\`, ".../", `...\`, "~~/", "C:", `1:\`] { expect points("{other}tmp") == 0 }
}

test "an extension has one to five characters, and begins with a letter" {
  for size in 0..8 {
    for first in printable_chars().filter(text => not `./\`.contains(text)) {
      name = "notes." + "{first}a2_b3c"[..size]
      is_file = 1 <= size <= 5 and first[0] is 'a'..='z' | 'A'..='Z'
      as_file = points_for_name("private") + points_for_name(name) + extension_points
      expect points("private/{name}") == if is_file { as_file } else { 0 }
    }
  }
}

test "an extension follows the last dot of the last name, which can't begin with that dot" {
  expect points("private/notes.2024.txt") > 0
  expect points(each("private/notes.txt.1", "notes.txt/private", "private/.txt", "notes.txt")) == 0
}
