import ./helpers { path_like_texts, sheet_of }
import ./rating { min_real_score }

fn agrees_with_plain(texts: [Text]) -> Bool {
  var names = Sheet.new()
  plain =
    List.filled_by(texts.size, text => Match { text, points: path_shapes.points(texts[text]) })
  find(sheet_of(texts), min_real_score, edit names)
    == plain.filter(path => path.points >= min_real_score)
}

expect agrees_with_plain([])

test "a drive with no name after it isn't a path" {
  expect agrees_with_plain(["%s://%s", `'c:\\'`, "c:/a", "c://a"])
}

test "a path doesn't borrow from the texts beside it" {
  expect agrees_with_plain(["c", ":/a", "c:", "/a", "x", "/home", "src/", "main.c", "c:/", "a"])
}

test "a prefix counts at the start of any text, and not from the text before" {
  expect agrees_with_plain(["x", "-I/home", "x", "-Lc:/a", "x", `\\?\c:/a`])
  expect agrees_with_plain(["-", "I/home", "-", "Ic:/a", `\\?`, `\c:/a`, `\`, `\?\c:/a`])
}

test "agrees with the plain score on each size of extension, and each first character" {
  for size in 0..8 {
    extensions = List.filled_by(95, i => copy "{Char(u8(' ' + i))}a2_b3c"[..size])
    for stem in ["notes", "n", ""] {
      expect agrees_with_plain(extensions.map(extension => "private/{stem}.{extension}"))
    }
  }
}

test "agrees with the plain score on every short mix of the characters that matter" {
  set_time_limit(120s)
  alphabet = "e/.: "
  expect agrees_with_plain(List.filled_by(alphabet.size.pow(6), mix => {
    List
      .filled_by(6, place => alphabet[mix / alphabet.size.pow(place) % alphabet.size])
      .utf8_lossy()
  }))
}

test "agrees with the plain score on texts that are made of the parts of paths" (seed: u64) {
  expect agrees_with_plain(path_like_texts(seed))
}

test "agrees with the plain version on which bytes a path may have" {
  for byte in 0..256 {
    expect is_path_char(u8(byte)) == path_shapes.path_chars.has(u8(byte))
  }
}
