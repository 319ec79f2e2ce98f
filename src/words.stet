// Scores how much a text resembles words.
//
// Each pair of neighboring characters earns points by how much more common it is in the messages of
// real programs than in machine code and random bytes. Two points double the odds that it's real.
//
// This is the plain version. A change to it has to be made in sheet_words.stet too.

// A row for each first character, such as `a|…`, with a base-36 digit for each second character.
// scripts/learn_pairs.py writes it.
const pair_digits: [u8] = embed "pairs.txt"
const neutral_digit = 24

// A word can't cost more than this, so that a hash or a key doesn't sink the message around it.
pub const max_word_cost = 12

// Past this a word earns a quarter as much, so that a sentence outranks a long mangled name.
pub const full_word_points = 40

inline fn pair_index(first: u8, second: u8) -> u16 { (u16(first) << 8) | u16(second) }

const pair_points: [i8; 1 << 16] = read_pairs()

fn read_pairs() -> [i8; 1 << 16] {
  var points = [i8(0); 1 << 16]
  for row in pair_digits.lines() {
    for column, digit in row[2..] {
      value = digit.to_digit(36) else panic("pairs.txt has only base-36 digits")
      points[pair_index(row[0], u8(' ' + column))] = i8(Int(value) - neutral_digit)
    }
  }

  points
}

pub fn points_for_pair(first: u8, second: u8) -> Int { pair_points[pair_index(first, second)] }

// Limits what one word adds to a score.
inline fn word_points(points: Int) -> Int {
  max(points, -max_word_cost) - max(points - full_word_points, 0) * 3 / 4
}

// Says whether `byte` continues a pattern such as aaaa, abab or abcdabcd. `recent` is the bytes
// before it, with the latest lowest.
inline fn is_repeat(recent: u64, byte: u8) -> Bool {
  pair = u16.wrap(recent <<% 8) | u16(byte)
  (pair == u16.wrap(recent))
    | (pair == u16.wrap(recent >> 8))
    | (pair == u16.wrap(recent >> 16))
    | (pair == u16.wrap(recent >> 24))
}

// Returns the text's points, which are below zero if it's more like noise. It's read as if it had
// exactly one space on each side of each word.
pub fn points(text: [u8]) -> Int {
  var total = 0, word = 0, recent = u64(' ')
  for character in text {
    byte = if character == '\t' { ' ' } else { character }
    if byte == ' ' and u8.wrap(recent) == ' ' { continue }
    pair = Int(pair_points[pair_index(u8.wrap(recent), byte)])

    // Tables of numbers and pixels repeat a few bytes, which may happen to be common letters.
    word += if is_repeat(recent, byte) { min(pair, 0) } else { pair }
    recent = (recent <<% 8) | u64(byte)
    if byte == ' ' {
      total += word_points(word)
      word = 0
    }
  }

  if u8.wrap(recent) == ' ' { return total }
  total + word_points(word + pair_points[pair_index(u8.wrap(recent), ' ')])
}
