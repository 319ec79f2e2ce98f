test "empty lines and comments are skipped but numbered, whatever the lines end in" {
  lines = ["# Not é, \r or \0.", "forbid Debug:", "", "#allow this", "allow /home/user/"]
  expect parse(lines.join(each("\n", "\r\n")) + each("", "\n", "\r\n"), 4) == [
    Rule { line: 2, verb: :forbid, text: "debug:".bytes },
    Rule { line: 5, verb: :allow, text: "/home/user/".bytes },
  ]
}

test "a text is everything after the first space, taken literally" {
  text = each(" a b ", "    ", "a\tb\t", `c:\t*`, "# a.", `"ab"`)
  expect parse("forbid {text}\n", 4)[0].text == text.bytes
}

test "any other line is refused, and the first is named" {
  line = each(" ", "forbid", "Forbid text", "forbid\ttext", " forbid text", "deny text", " # note")
  expect parse("forbid text\n\n{line}\nwrong too", 4) fails :line(3, :no_rule)
  expect parse("\u{feff}forbid text", 4) fails :line(1, :no_rule)
}

test "a text that could be missed is refused" {
  verb = each(Verb.all).name
  for text in ["", "abcd"] {
    expect parse("forbid abcde\n{verb} {text}\r\n", 5) fails :line(2, :too_short)
  }

  for text in ["/home/josé", "ab\0cd", "abcd\u{7f}", "ab\rcd", "abcd\r", "abcd\r\r\n"] {
    expect parse("{verb} {text}", 4) fails :line(1, :unprintable)
  }
}

test "a list that forbids nothing is refused" {
  expect parse(each("", "\n", "# forbid text", "allow text"), 4) fails :nothing_forbidden
}
