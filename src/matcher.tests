// Returns the longest needle at each of the first `count` places.
fn longest_needles(needles: [Text], text: Str, count: Size) -> List<Text> {
  var found = List.filled(count, u32(0))
  Matcher.new(needles.map(needle => copy needle.bytes)).find_longest(text, edit found)
  found.map(number => copy needles[number])
}

test "needles may overlap and nest, and only letters have a case" {
  needles: List<Text> = ["", "he", "she", "hers", "s\{"]
  expect longest_needles(needles, "uSHErs[he", 9) == ["", "she", "hers", "", "", "", "", "he", ""]
}

// With just two letters, most needles are found, and are parts of one another.
fn spelled(bits: [Bool]) -> Text {
  bits.map(bit => if bit { "a" } else { "b" }).join("")
}

test "finds what trying each needle at each place does" (
  needle_bits: List<(List<Bool>, u8)>,
  text_bits: List<Bool>,
  spare: u8,
) {
  var needles = needle_bits.map(((bits, size)) => spelled(bits.first_items(size % 9)))
  needles.insert(0, "")
  text = spelled(text_bits)
  count = max(text.size - spare % 12, 0)
  expect longest_needles(needles, text.upper_ascii(), count) == List.filled_by(count, at => {
    copy needles.filter(needle => text[at..].starts_with(needle)).max_by(needle => needle.size)
      else ""
  })
}
