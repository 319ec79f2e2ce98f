test "the table has a row and a column for each printable character" {
  rows = pair_digits.lines()
  expect rows.map(row => Int(row[0])) == List.filled_by(95, i => ' ' + i)
  expect rows.all(row => row.size == 2 + 95)
}

expect points("") == 0
expect points("  cache\t miss ") == points("cache miss")
expect points("the rest") == points("the") + points("rest")

test "a key costs the message around it no more than one bad word" {
  expect points("signing with Zx9Qk2Jv7Wq0Xz8Kj3Vb6Qw1") == points("signing with") - max_word_cost
}

test "a pattern earns nothing by going on" {
  for pattern in ["e", "er", "ere", "tion"] {
    expect points(pattern.repeat(100)) <= points(pattern.repeat(3))
  }
}

test "a sentence outranks a mangled name of its length" {
  expect points("cannot open the configuration file") > points("_ZN6config6reader9open_fileEPKcRSs")
}
