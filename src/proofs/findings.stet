// Why merging the narrow and the wide candidates gives the file's strings. Each step handles all
// the candidates in one more stretch of the file, which has one run or a pair that overlaps.
part of findings

// The strings so far end by `done`, and the bytes from there on are as the file has them.
spec fn all_read_back(strings: [Span], bytes: [u8], file: [u8], done: Int) -> Bool {
  0 <= done
    and file.size <= bytes.size
    and (every span in strings {
      span.reads_back(bytes, file)
        and not span.is_path()
        and span.list_line is none
        and span.run().end <= done
    })
    and every at in done..file.size { bytes[at] == file[at] }
}

proof fn text_is_untouched(run: Run, strings: [Span], bytes: [u8], file: [u8], done: Int) {
  require all_read_back(strings, bytes, file, done), done <= run.start, run.end <= file.size
  claim run.text_in(bytes) == run.text_in(file)
}

spec data Lists { file: List<u8>, min_length: Int, narrow: List<Run>, wide: List<Run> }

spec fn Lists.are_complete(self) -> Bool {
  @min_length >= 2
    and @file.size <= 1 << 48
    and are_all_candidates(@narrow, @file, :narrow, @min_length)
    and are_all_candidates(@wide, @file, :wide, @min_length)
}

// The first `count` runs end by `at`, and the others start there or later.
spec fn is_cut(found: [Run], count: Int, at: Int) -> Bool {
  0 <= count <= found.size and every i in 0..found.size {
    if i < count { found[i].end <= at } else { found[i].start >= at }
  }
}

spec fn if_long(run: Run, min_length: Int) -> [Run] {
  if run.is_long(min_length) { [run] } else { [] }
}

spec fn Lists.has_what_is_left(self, listed: [Run], candidate: Run) -> Bool {
  left = left_of(candidate, @file, @min_length)
  not left.is_long(@min_length) or listed.has(left)
}

// `listed` has the strings of the candidates that end by `done`.
spec fn Lists.is_merged(
  self,
  listed: [Run],
  narrow_count: Int,
  wide_count: Int,
  done: Int,
) -> Bool {
  opaque

  @are_complete()
    and is_cut(@narrow, narrow_count, done)
    and is_cut(@wide, wide_count, done)
    and are_apart(listed)
    and (every run in listed { is_string(run, @file, @min_length) and run.end <= done })
    and (every i in 0..narrow_count { @has_what_is_left(listed, @narrow[i]) })
    and (every i in 0..wide_count { @has_what_is_left(listed, @wide[i]) })
}

// This is the shape that the comment at the top of overlaps.stet describes.
proof fn overlaps_are_one_byte(narrow: Run, wide: Run, file: [u8], min_length: Int) {
  require min_length >= 2, narrow.encoding is :narrow, wide.encoding is :wide
  require narrow.is_candidate_in(file, min_length), wide.is_candidate_in(file, min_length)
  claim narrow.end <= wide.start or wide.end <= narrow.start or share_a_byte(narrow, wide)

  if wide.start < narrow.end and narrow.start < wide.end {
    at = max(narrow.start, wide.start)
    prove file[at + 1] == 0
  }
}

// A candidate can only lose to one that overlaps it.
proof fn loses_only_to(lists: Lists, candidate: Run, rival: Run?) {
  require lists.are_complete()
  require every other in lists.narrow { not share_a_byte(other, candidate) or rival == other }
  require every other in lists.wide { not share_a_byte(candidate, other) or rival == other }
  require rival is not some(given) or given.is_candidate_in(lists.file, lists.min_length)
  claim loses_overlap(candidate, lists.file, lists.min_length)
    == (rival is some(other) and loses_to(candidate, other, lists.file, lists.min_length))
}

// What `are_all_candidates` says of the runs that are in a list.
proof fn listed_runs(lists: Lists) {
  require lists.are_complete()
  claim every run in lists.narrow {
    run.encoding is :narrow and run.is_candidate_in(lists.file, lists.min_length)
  }

  claim every run in lists.wide {
    run.encoding is :wide and run.is_candidate_in(lists.file, lists.min_length)
  }

  claim every j in 0..lists.narrow.size, i in 0..j { lists.narrow[i].end < lists.narrow[j].start }
  claim every j in 0..lists.wide.size, i in 0..j { lists.wide[i].end < lists.wide[j].start }
}

proof fn left_is_a_string(candidate: Run, file: [u8], min_length: Int) {
  require candidate.is_candidate_in(file, min_length), min_length >= 2, file.size <= 1 << 48

  spec left = left_of(candidate, file, min_length)
  claim left.is_text_in(file) and candidate.start <= left.start and left.end <= candidate.end
  claim if left.is_long(min_length) { is_string(left, file, min_length) }
}

proof fn narrow_comes_next(lists: Lists, listed: [Run], next: Int, number: Int, done: Int) {
  require lists.is_merged(listed, next, number, done), 0 <= next < lists.narrow.size, 0 <= number
  require number >= lists.wide.size or lists.narrow[next].end <= lists.wide[number].start

  spec run = lists.narrow[next]
  claim done <= run.start and run.is_text_in(lists.file) and run.encoding is :narrow
  claim lists.is_merged(listed + [run], next + 1, number, run.end)
}

proof fn wide_comes_next(lists: Lists, listed: [Run], next: Int, number: Int, done: Int) {
  require lists.is_merged(listed, next, number, done), 0 <= number < lists.wide.size, 0 <= next
  require next >= lists.narrow.size or lists.narrow[next].start > lists.wide[number].start

  spec run = lists.wide[number]
  claim done <= run.start and run.is_text_in(lists.file)
  claim lists.is_merged(listed + [run], next, number + 1, run.end)

  if next < lists.narrow.size {
    overlaps_are_one_byte(lists.narrow[next], run, lists.file, lists.min_length)
  }
}

proof fn pair_comes_next(lists: Lists, listed: [Run], next: Int, number: Int, done: Int) {
  require lists.is_merged(listed, next, number, done),
    0 <= number < lists.wide.size,
    0 <= next < lists.narrow.size
  require lists.narrow[next].start <= lists.wide[number].start < lists.narrow[next].end

  spec narrow = lists.narrow[next]
  spec wide = lists.wide[number]
  spec first = left_of(narrow, lists.file, lists.min_length)
  spec second = left_of(wide, lists.file, lists.min_length)
  claim done <= narrow.start
    and share_a_byte(narrow, wide)
    and wide.start + 2 <= wide.end <= lists.file.size
  claim first.is_text_in(lists.file) and second.is_text_in(lists.file)
  claim loses_overlap(narrow, lists.file, lists.min_length)
    == loses_to(narrow, wide, lists.file, lists.min_length)
  claim loses_overlap(wide, lists.file, lists.min_length)
    == loses_to(wide, narrow, lists.file, lists.min_length)
  claim lists.is_merged(
    listed + if_long(first, lists.min_length) + if_long(second, lists.min_length),
    next + 1,
    number + 1,
    wide.end,
  )

  unfold lists.is_merged(listed, next, number, done)
  listed_runs(lists)
  overlaps_are_one_byte(narrow, wide, lists.file, lists.min_length)
  if next + 1 < lists.narrow.size {
    overlaps_are_one_byte(lists.narrow[next + 1], wide, lists.file, lists.min_length)
  }

  loses_only_to(lists, wide, narrow)
}

proof fn all_is_merged(lists: Lists, listed: [Run], done: Int) {
  require lists.is_merged(listed, lists.narrow.size, lists.wide.size, done)
  claim are_apart(listed)
  claim every run: Run {
    listed.has(run) == is_string(run, lists.file, lists.min_length)
  }
}

// Extends a text at both ends, as far as its characters go.
spec fn candidate_around(text: Run, file: [u8], min_length: Int) -> Run {
  require min_length >= 2, file.size <= 1 << 48, text.is_text_in(file), text.is_long(min_length)
  decreases file.size - text.byte_count()
  claim result.is_candidate_in(file, min_length)
    and result.encoding == text.encoding
    and result.start <= text.start
    and text.end <= result.end

  width = text.encoding.width
  if runs.has_char_at(file, text.start - width, text.encoding) {
    candidate_around(Run { ..text, start: text.start - width }, file, min_length)
  } else if runs.has_char_at(file, text.end, text.encoding) {
    candidate_around(Run { ..text, end: text.end + width }, file, min_length)
  } else {
    text
  }
}
