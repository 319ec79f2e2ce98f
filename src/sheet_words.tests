import random
import ./helpers { sheet_of }

fn agrees_with_plain(texts: [Text]) -> Bool {
  points(sheet_of(texts)).map(found => Int(found)) == texts.map(text => words.points(text))
}

expect agrees_with_plain([])

test "a pattern doesn't carry on from one text to the next" {
  expect agrees_with_plain(["in", "in", "in in", "e", "e", "ee", " e", "e ", "", "tion", "tion"])
}

test "agrees with the plain score on texts that are full of repeats and blanks" (seed: u64) {
  var rng = random.new(seed)
  alphabet = each("er ", "ine \t", "ert")
  expect agrees_with_plain(List.filled_by(rng.below(400), _ => {
    List.filled_by(rng.below(14), _ => alphabet[rng.below(alphabet.size)]).utf8_lossy()
  }))
}

test "agrees with the plain score on every pair of characters" {
  set_time_limit(120s)
  for first in ' '..='~' {
    // The word before the pair keeps a text from reaching a word's lowest score.
    expect agrees_with_plain(List.filled_by(95, i => "messages{Char(first)}{Char(u8(' ' + i))}"))
  }
}

test "agrees with the plain score on texts that are longer than a slab" {
  text = each("configuration", "x$9^k", "cannot open ", "a ", "one  two")
  expect agrees_with_plain(["first", text.repeat(slab_size), "last"])
}

test "the sums of the longest text fit in 32 bits" {
  expect pair_table.all(doubled => Int(doubled).abs() * (max_text_size + 1) < 1 << 31)
}
