// Settles the bytes that two candidates both claim.
//
// There's only one way for candidates to overlap. A narrow run's last character and the zero after
// it also read as a wide character, so they join any wide run that comes next:
//
//     f i l e 0 C 0 : 0 \ 0      narrow "file" and wide "eC:\"
//
// So overlaps come in separate pairs, and are one byte long. Each has two readings: the byte is the
// narrow run's, or it's the wide run's. The run that loses is one character shorter.
import ./rating { min_real_score }
import ./runs { Encoding, MinLength, Run }

// A real narrow string earns this too if it keeps the byte. Only then does it end in a zero of its
// own, as most narrow strings do.
const terminator_points = 8

// What a run scores if it keeps the shared byte, and if it loses it.
data Bid { whole: Int, trimmed: Int }

// What a string adds to its reading. The few points that noise has are only chance.
fn worth(score: Int) -> Int {
  if score < min_real_score { 0 } else { score }
}

// Returns the encoding of the run that keeps the byte.
fn winner(narrow: Bid, wide: Bid) -> Encoding {
  // Noise takes a character from a real string only if that string scores more without it.
  claim if narrow.whole < min_real_score <= wide.whole and result is :narrow {
    wide.trimmed > wide.whole
  }

  claim if wide.whole < min_real_score <= narrow.whole and result is :wide {
    narrow.trimmed > narrow.whole
  }

  is_real = narrow.whole >= min_real_score
  if_narrow = worth(wide.trimmed) + if is_real { narrow.whole + terminator_points } else { 0 }
  if_wide = worth(narrow.trimmed) + worth(wide.whole)
  wins_tie = is_real or narrow.whole >= wide.whole
  if if_narrow > if_wide or (if_narrow == if_wide and wins_tie) { :narrow } else { :wide }
}

// Returns the run without the character that it could share.
fn trimmed(run: Run) -> Run {
  claim result == without_shared_char(run)

  match run.encoding {
    :narrow => Run { ..run, end: run.end - 1 }
    :wide => Run { ..run, start: run.start + 2 }
  }
}

// A run that would be too short to report scores nothing.
fn bid(file: [u8], run: Run, min_length: MinLength) -> Bid {
  rest = trimmed(run)
  Bid {
    whole: rating.rate_run(file, run).score,
    trimmed: if rest.char_count() < min_length { 0 } else { rating.rate_run(file, rest).score },
  }
}

pub spec fn share_a_byte(narrow: Run, wide: Run) -> Bool {
  narrow.encoding is :narrow and wide.encoding is :wide and narrow.end == wide.start + 1
}

pub spec fn without_shared_char(run: Run) -> Run {
  match run.encoding {
    :narrow => Run { ..run, end: max(run.end - 1, 0) }
    :wide => Run { ..run, start: min(run.start + 2, 1 << 56) }
  }
}

// The text's score if it would be reported as words or a path, and otherwise 0.
spec fn real_score(text: [u8], min_length: Int) -> Int {
  score = rating.score_of(text)
  if text.size < min_length or score < 12 { 0 } else { score }
}

// The rule for an overlap, in terms of the two runs' whole texts. It shares only the score with the
// code, so NOTES.md's numbers are written out.
pub spec fn narrow_keeps_byte(narrow: [u8], wide: [u8], min_length: Int) -> Bool {
  opaque

  if narrow.is_empty() or wide.is_empty() { return true }
  (narrow_score, wide_score) = (rating.score_of(narrow), rating.score_of(wide))
  if_narrow = real_score(narrow, min_length) + real_score(wide[1..], min_length)
  if_wide = real_score(narrow[..narrow.size - 1], min_length) + real_score(wide, min_length)
  if narrow_score >= 12 { return if_narrow + 8 >= if_wide }
  if if_narrow == if_wide { narrow_score >= wide_score } else { if_narrow > if_wide }
}

// What the words and paths among these two runs would score in the report.
spec fn real_total(first: Run, second: Run, file: [u8], min_length: Int) -> Int {
  real_score(first.text_in(file), min_length) + real_score(second.text_in(file), min_length)
}

// Takes the shared byte from the run that loses it, which may then be too short to report.
pub fn settle(file: [u8], narrow: Run, wide: Run, min_length: MinLength) -> [Run; 2] {
  proved require share_a_byte(narrow, wide)
    and narrow.is_long(min_length)
    and wide.is_long(min_length)
  claim result[0].end <= result[1].start

  // The other reading's words and paths never score over 8 more. Any one of them scores 12, so an
  // overlap never leaves only noise where there could be a real string.
  spec total = real_total(result[0], result[1], file, min_length)
  claim real_total(narrow, without_shared_char(wide), file, min_length) <= total
  claim real_total(without_shared_char(narrow), wide, file, min_length) <= total + 8

  claim if narrow_keeps_byte(narrow.text_in(file), wide.text_in(file), min_length) {
    result[0] == narrow and result[1] == without_shared_char(wide)
  } else {
    result[0] == without_shared_char(narrow) and result[1] == wide
  }

  keeper = winner(bid(file, narrow, min_length), bid(file, wide, min_length))
  prove without_shared_char(wide).text_in(file) == wide.text_in(file)[1..]
  match keeper {
    :narrow => [narrow, trimmed(wide)]
    :wide => [trimmed(narrow), wide]
  }
}
