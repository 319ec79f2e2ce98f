// Turns a section into the strings to report.
part proofs/findings

import ./overlaps { narrow_keeps_byte, share_a_byte, without_shared_char }
import ./runs { MinLength, Run }
import ./scanner { Scanner, are_all_candidates }
import ./spans { Span, copy_step }

// The candidate shares a byte with another, whose reading is better.
pub spec fn loses_overlap(candidate: Run, file: [u8], min_length: Int) -> Bool {
  opaque

  any other: Run {
    other.is_candidate_in(file, min_length) and loses_to(candidate, other, file, min_length)
  }
}

pub spec fn loses_to(run: Run, other: Run, file: [u8], min_length: Int) -> Bool {
  (share_a_byte(run, other)
      and not narrow_keeps_byte(run.text_in(file), other.text_in(file), min_length))
    or (share_a_byte(other, run)
      and narrow_keeps_byte(other.text_in(file), run.text_in(file), min_length))
}

pub spec fn left_of(candidate: Run, file: [u8], min_length: Int) -> Run {
  if loses_overlap(candidate, file, min_length) {
    without_shared_char(candidate)
  } else {
    candidate
  }
}

// A file's strings are what's left of its candidates, if that's long enough.
pub spec fn is_string(run: Run, file: [u8], min_length: Int) -> Bool {
  opaque

  run.is_long(min_length) and any candidate: Run {
    candidate.is_candidate_in(file, min_length) and run == left_of(candidate, file, min_length)
  }
}

// Any text that's long enough has a byte in some string, whatever an overlap takes from it. So a
// hit always has a line to be reported on.
pub proof fn no_text_is_hidden(text: Run, file: [u8], min_length: Int) {
  require min_length >= 2, file.size <= 1 << 48, text.is_text_in(file), text.is_long(min_length)
  claim any run: Run {
    is_string(run, file, min_length) and run.start < text.end and text.start < run.end
  }

  // Its candidate is a string, or else lost a byte to one that has no other overlap to lose.
  candidate = candidate_around(text, file, min_length)
  left_is_a_string(candidate, file, min_length)
}

// No byte is in two of the runs, which are in the order of the file.
pub spec fn are_apart(found: [Run]) -> Bool {
  every j in 0..found.size, i in 0..j { found[i].end <= found[j].start }
}

pub spec fn runs_of(strings: [Span]) -> [Run] { strings.map(span => span.run()) }

// Returns the section's strings, in the order of the file, and makes the wide ones narrow in
// `bytes`. That's the section and then `copy_step` spare bytes.
pub simd fn find_strings(
  edit scanner: Scanner,
  edit bytes: [u8],
  min_length: MinLength,
) -> List<Span> {
  require bytes.size >= copy_step
  spec file = (old bytes)[..(old bytes).size - copy_step]

  // No byte is in two strings.
  claim are_apart(runs_of(result))

  // Each string reads back at its offset and length.
  claim every span in result {
    span.reads_back(bytes, file) and not span.is_path() and span.list_line is none
  }

  // None is made up or lost, and the better reading wins each overlap.
  claim every run: Run { runs_of(result).has(run) == is_string(run, file, min_length) }

  scanner.scan(bytes[..bytes.size - copy_step], min_length)
  (narrow, wide) = (scanner.narrow, scanner.wide)
  var strings = List<Span>(), next: Size = 0
  strings.reserve_exact(narrow.size() + wide.size())
  spec lists = Lists { file, min_length, narrow: narrow.runs(), wide: wide.runs() }
  spec var done = 0

  // Wide runs are rare, and each can only overlap the last narrow run that starts before it.
  for number in 0..wide.size() {
    invariant next <= lists.narrow.size and lists.is_merged(runs_of(strings), next, number, done)
    invariant all_read_back(strings, bytes, file, done)

    run = wide.run(number)
    while next < narrow.size() and narrow.run(next).end <= run.start {
      proof narrow_comes_next(lists, runs_of(strings), next, number, done)
      add(narrow.run(next), edit strings, edit bytes, proof_only(file), proof_only(done))
      spec done = lists.narrow[next].end
      next += 1
    }

    if next == narrow.size() or narrow.run(next).start > run.start {
      proof wide_comes_next(lists, runs_of(strings), next, number, done)
      add(run, edit strings, edit bytes, proof_only(file), proof_only(done))
      spec done = run.end
      continue
    }

    proof pair_comes_next(lists, runs_of(strings), next, number, done)
    proof text_is_untouched(lists.narrow[next], strings, bytes, file, done)
    proof text_is_untouched(run, strings, bytes, file, done)
    [first, second] = overlaps.settle(bytes, narrow.run(next), run, min_length)

    // Narrowing the earlier strings didn't touch this pair, so it was settled on the file's texts.
    prove first == left_of(lists.narrow[next], file, min_length)
      and second == left_of(run, file, min_length)
    if first.char_count() >= min_length {
      add(first, edit strings, edit bytes, proof_only(file), proof_only(done))
    }

    prove all_read_back(strings, bytes, file, first.end)
    if second.char_count() >= min_length {
      add(second, edit strings, edit bytes, proof_only(file), proof_only(first.end))
    }

    spec done = run.end
    next += 1
  }

  for number in next..narrow.size() {
    invariant lists.is_merged(runs_of(strings), number, lists.wide.size, done)
    invariant all_read_back(strings, bytes, file, done)

    proof narrow_comes_next(lists, runs_of(strings), number, lists.wide.size, done)
    add(narrow.run(number), edit strings, edit bytes, proof_only(file), proof_only(done))
    spec done = lists.narrow[number].end
  }

  proof all_is_merged(lists, runs_of(strings), done)
  strings
}

// Adds a run's string. `done` is where the strings before it end.
inline fn add(
  run: Run,
  edit strings: List<Span>,
  edit bytes: [u8],
  file: ProofOnly<List<u8>>,
  done: ProofOnly<Int>,
) {
  proved require all_read_back(strings, bytes, file, done)
    and done <= run.start
    and run.is_text_in(file)
  claim all_read_back(strings, bytes, file, run.end)
  claim runs_of(strings) == runs_of(old strings) + [run]

  strings.push(spans.of_run(edit bytes, run))
}
