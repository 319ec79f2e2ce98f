// Finds the longest of many texts (the *needles*) that begins at each place, ignoring case.
//
// It's an Aho-Corasick automaton that reads backward, so it takes one step for each character
// however the needles nest. extra/multi_search visits every match, and there may be 500 for each
// character.
//
// A *tail* is the last part of a needle. Each state stands for one, which is the longest that the
// characters read so far begin with.

const ascii_count = 128

// The state that comes next for each character.
type Row = [u32; ascii_count]

// `rows` and `longest` have an item for each state. The first state's tail is empty.
pub type Matcher { rows: List<Row>, longest: List<u32>, pub readonly max_size: Size }

// A tail of this size that these needles share. `fallback` is the state of the longest other tail
// that it begins with.
data Tail { size: Size, needles: List<u32>, fallback: u32 }

// Returns the needles that have this character before the tail.
fn Tail.needles_with(self, char: u8, needles: [List<u8>]) -> List<u32> {
  @needles.filter(number => needles[number].get(needles[number].size - @size - 1) == char)
}

// The needles are ASCII, in lower case. The first is empty, so that one begins at every place.
pub fn Matcher.new(needles: [List<u8>]) -> Matcher {
  require needles.size > 0 and needles[0].is_empty()

  var rows = List<Row>(), longest = List<u32>(), tails = List<Tail>(), max_size: Size = 0
  tails.push(Tail { size: 0, needles: List.filled_by(needles.size, i => u32(i)), fallback: 0 })
  while rows.size < tails.size {
    tail = tails[rows.size]
    var row: Row = [0; ascii_count], shorter: u32 = 0
    if tail.size > 0 {
      (row, shorter) = (rows[tail.fallback], longest[tail.fallback])
    }

    for char in 0..ascii_count {
      sharing = tail.needles_with(u8(char), needles)
      if sharing.is_empty() { continue }
      tails.push(Tail { size: tail.size + 1, needles: sharing, fallback: row[char] })
      row[char] = u32(tails.size - 1)
    }

    rows.push(row)
    longest.push(tail.needles.first_where(number => needles[number].size == tail.size) else shorter)
  }

  for needle in needles { max_size = max(max_size, needle.size) }

  Matcher { rows, longest, max_size }
}

// Fills `found` with the number of the longest needle that begins at each of the text's first
// places. It reads at most `max_size` characters past them.
pub fn Matcher.find_longest(self, text: [u8], edit found: [u32]) {
  require found.size <= text.size

  var state: u32 = 0
  for at in reverse 0..min(found.size + @max_size, text.size) {
    state = @rows[state][text[at].lower_ascii()]
    if at < found.size { found[at] = @longest[state] }
  }
}
