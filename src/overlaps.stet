// Settles the bytes that two candidates both claim.
//
// There's only one way for candidates to overlap. A narrow run's last character and the zero after
// it also read as a wide character, so they join any wide run that comes next:
//
//     f i l e 0 C 0 : 0 \ 0      narrow "file" and wide "eC:\"
//
// So overlaps come in separate pairs, and are one byte long. Each has two readings: the byte is the
// narrow run's, or it's the wide run's. The run that loses is one character shorter.
import ./rating { min_real_score }
import ./runs { Encoding, MinLength, Run }

// The reading in which the narrow run keeps the byte earns this too. Only there does that run end
// in a zero of its own, as most narrow strings do.
const terminator_points = 8

// What a run scores if it keeps the shared byte, and if it loses it.
data Bid { whole: Int, trimmed: Int }

// Returns the encoding of the run that keeps the byte. A tie goes to the narrow run.
fn winner(narrow: Bid, wide: Bid) -> Encoding {
  // Between two real strings, the reading that's chosen scores at least as much as the other.
  claim if narrow.whole >= min_real_score and wide.whole >= min_real_score {
    (result is :narrow)
      == (narrow.whole + wide.trimmed + terminator_points >= narrow.trimmed + wide.whole)
  }

  // Noise never takes a character from a run that scores more than it does.
  claim if narrow.whole < min_real_score and narrow.whole < wide.whole { result is :wide }
  claim if wide.whole < min_real_score and wide.whole <= narrow.whole { result is :narrow }

  // What noise would score without the byte means nothing, so then the two whole runs compete.
  is_narrow = if min(narrow.whole, wide.whole) < min_real_score {
    narrow.whole >= wide.whole
  } else {
    narrow.whole + wide.trimmed + terminator_points >= narrow.trimmed + wide.whole
  }

  if is_narrow { :narrow } else { :wide }
}

// Returns the run without the character that it could share.
fn trimmed(run: Run) -> Run {
  match run.encoding {
    :narrow => Run { ..run, end: run.end - 1 }
    :wide => Run { ..run, start: run.start + 2 }
  }
}

// A run that would be too short to report scores nothing.
fn bid(file: [u8], run: Run, min_length: MinLength) -> Bid {
  rest = trimmed(run)
  Bid {
    whole: rating.rate_run(file, run).score,
    trimmed: if rest.char_count() < min_length { 0 } else { rating.rate_run(file, rest).score },
  }
}

fn narrow_wins(file: [u8], narrow: Run, wide: Run, min_length: MinLength) -> Bool {
  winner(bid(file, narrow, min_length), bid(file, wide, min_length)) is :narrow
}

fn share_a_byte(first: Run, second: Run) -> Bool {
  first.encoding is :narrow and second.encoding is :wide and first.end == second.start + 1
}

// Says whether the runs have the shape that the comment at the top of this file describes.
fn are_candidates(candidates: [Run]) -> Bool {
  candidates.all(run => run.char_count() >= 2) and every i in 1..candidates.size {
    candidates[i - 1].end <= candidates[i].start or share_a_byte(candidates[i - 1], candidates[i])
  }
}

// No byte is in two of the runs, which are in the order of the file.
pub spec fn are_apart(settled: [Run]) -> Bool {
  every j in 0..settled.size, i in 0..j { settled[i].end <= settled[j].start }
}

// Says whether the candidate at `at` is a wide run that loses its first character.
spec fn loses_start(file: [u8], candidates: [Run], at: Int, min_length: MinLength) -> Bool {
  at > 0
    and share_a_byte(candidates[at - 1], candidates[at])
    and narrow_wins(file, candidates[at - 1], candidates[at], min_length)
}

// Says whether it's a narrow run that loses its last character.
spec fn loses_end(file: [u8], candidates: [Run], at: Int, min_length: MinLength) -> Bool {
  at + 1 < candidates.size
    and share_a_byte(candidates[at], candidates[at + 1])
    and not narrow_wins(file, candidates[at], candidates[at + 1], min_length)
}

// Says whether `run` is what should be left of the candidate at `at`.
spec fn is_left_of(
  run: Run,
  file: [u8],
  candidates: [Run],
  at: Int,
  min_length: MinLength,
) -> Bool {
  was = candidates[at]
  run.encoding == was.encoding
    and run.start == was.start + if loses_start(file, candidates, at, min_length) { 2 } else { 0 }
    and run.end == was.end - if loses_end(file, candidates, at, min_length) { 1 } else { 0 }
}

fn trim_losers(file: [u8], edit candidates: [Run], min_length: MinLength) {
  require are_candidates(candidates)
  claim are_apart(candidates)
  claim every at, run in candidates { is_left_of(run, file, old candidates, at, min_length) }

  for i in 1..candidates.size {
    invariant every j in 0..min(i, candidates.size), k in 0..j {
      candidates[k].end <= candidates[j].start
    }

    invariant every k in 0..i - 1 {
      is_left_of(candidates[k], file, old candidates, k, min_length)
    }

    invariant every k in i..candidates.size { candidates[k] == (old candidates)[k] }
    invariant if i <= candidates.size {
      was = (old candidates)[i - 1]
      candidates[i - 1]
        == if loses_start(file, old candidates, i - 1, min_length) { trimmed(was) } else { was }
    }

    (first, second) = (candidates[i - 1], candidates[i])
    if not share_a_byte(first, second) { continue }
    if narrow_wins(file, first, second, min_length) {
      candidates[i] = trimmed(second)
    } else {
      candidates[i - 1] = trimmed(first)
    }
  }
}

// Takes each shared byte from the run that loses it, and drops that run if it's then too short.
pub fn settle(file: [u8], edit candidates: List<Run>, min_length: MinLength) {
  require are_candidates(candidates)
  claim are_apart(candidates)
  claim if every run in old candidates { run.is_text_in(file) } {
    every run in candidates { run.is_text_in(file) }
  }

  // Nothing is made up, and a run that keeps enough characters is never lost.
  claim every run in candidates {
    any at in 0..old candidates.size { is_left_of(run, file, old candidates, at, min_length) }
  }

  claim every at, was in old candidates {
    loses = loses_start(file, old candidates, at, min_length)
      or loses_end(file, old candidates, at, min_length)
    if was.char_count() - Int(loses) >= min_length {
      any run in candidates { is_left_of(run, file, old candidates, at, min_length) }
    }
  }

  trim_losers(file, edit candidates, min_length)
  candidates.retain(run => run.char_count() >= min_length)
}
