// Why packing keeps each string once, under its own score. The steps work on lists of the strings'
// indexes, which are turned into findings at the end.
part of ranking

spec fn score_at(scores: [Size], i: Int) -> Int { scores.get(i) else 0 }

spec fn scoring(indexes: [Int], scores: [Size], score: Int) -> [Int] {
  indexes.filter(i => score_at(scores, i) == score)
}

// The indexes that the counting sort takes for equal.
spec fn bucket(indexes: [Int], scores: [Size], b: Int) -> [Int] {
  indexes.filter(i => min(score_at(scores, i), counted_scores) == b)
}

// The first `count` buckets, joined.
spec fn buckets(indexes: [Int], scores: [Size], count: Int) -> [Int] {
  decreases count

  if count <= 0 {
    []
  } else {
    buckets(indexes, scores, count - 1) + bucket(indexes, scores, count - 1)
  }
}

proof fn one_more_in_bucket(indexes: [Int], scores: [Size], done: Int) {
  require 0 <= done < indexes.size
  claim every b in 0..=counted_scores {
    bucket(indexes[..done + 1], scores, b)
      == bucket(indexes[..done], scores, b)
        + if b == min(score_at(scores, indexes[done]), counted_scores) {
          [indexes[done]]
        } else {
          []
        }
  }

  prove indexes[..done + 1] == indexes[..done] + [indexes[done]]
}

proof fn buckets_size(indexes: [Int], scores: [Size], count: Int) {
  require count >= 0
  claim buckets(indexes, scores, count).size
    == indexes.count(i => min(score_at(scores, i), counted_scores) < count)
  decreases count

  if count > 0 { buckets_size(indexes, scores, count - 1) }
}

proof fn buckets_have_all(indexes: [Int], scores: [Size]) {
  claim buckets(indexes, scores, counted_scores + 1).size == indexes.size
  claim every b in 0..=counted_scores { buckets(indexes, scores, b).size <= indexes.size }

  buckets_size(indexes, scores, counted_scores + 1)
  prove every b in 0..=counted_scores { buckets(indexes, scores, b).size <= indexes.size } by {
    buckets_size(indexes, scores, b)
  }
}

proof fn buckets_grow(indexes: [Int], scores: [Size], low: Int, high: Int) {
  require 0 <= low
  claim if low <= high {
    buckets(indexes, scores, low).size <= buckets(indexes, scores, high).size
  }

  decreases high - low

  if low < high { buckets_grow(indexes, scores, low, high - 1) }
}

// What bucket `b` has of the first `done` indexes is in its place in `order`, and ends at `next`.
spec fn is_placed(
  order: [Int],
  indexes: [Int],
  scores: [Size],
  done: Int,
  b: Int,
  next: Int,
) -> Bool {
  start = buckets(indexes, scores, b).size
  0 <= done <= indexes.size
    and start <= next <= order.size
    and order[start..next] == bucket(indexes[..done], scores, b)
}

proof fn bucket_has_room(indexes: [Int], scores: [Size], done: Int, b: Int) {
  require 0 <= done <= indexes.size, b >= 0
  claim buckets(indexes, scores, b).size + bucket(indexes[..done], scores, b).size
    <= buckets(indexes, scores, b + 1).size

  prove indexes == indexes[..done] + indexes[done..]
  prove bucket(indexes, scores, b)
    == bucket(indexes[..done], scores, b) + bucket(indexes[done..], scores, b)
}

proof fn one_more_placed(
  order: [Int],
  indexes: [Int],
  scores: [Size],
  done: Int,
  b: Int,
  next: Int,
  place: Int,
) {
  require 0 <= done < indexes.size, 0 <= b <= counted_scores, 0 <= place < order.size

  spec own = min(score_at(scores, indexes[done]), counted_scores)

  require is_placed(order, indexes, scores, done, b, next),
    is_placed(order, indexes, scores, done, own, place)

  claim is_placed(
    order.with_item_at(place, indexes[done]),
    indexes,
    scores,
    done + 1,
    b,
    next + Int(b == own),
  )

  one_more_in_bucket(indexes, scores, done)
  bucket_has_room(indexes, scores, done + 1, own)
  bucket_has_room(indexes, scores, done, b)
  buckets_grow(indexes, scores, b + 1, own)
  buckets_grow(indexes, scores, own + 1, b)
}

proof fn all_are_placed(order: [Int], indexes: [Int], scores: [Size], next: [Int], count: Int) {
  require 0 <= count <= next.size,
    every b in 0..count { is_placed(order, indexes, scores, indexes.size, b, next[b]) }
  claim buckets(indexes, scores, count).is_prefix_of(order)
  decreases count

  if count > 0 {
    all_are_placed(order, indexes, scores, next, count - 1)
    prove is_placed(order, indexes, scores, indexes.size, count - 1, next[count - 1])
    prove indexes[..indexes.size] == indexes
    prove order[..next[count - 1]] == buckets(indexes, scores, count)
  }
}

proof fn bucket_keeps_order(indexes: [Int], scores: [Size], b: Int, score: Int) {
  claim scoring(bucket(indexes, scores, b), scores, score)
    == if min(score, counted_scores) == b { scoring(indexes, scores, score) } else { [] }
}

proof fn buckets_keep_order(indexes: [Int], scores: [Size], count: Int, score: Int) {
  require count >= 0
  claim scoring(buckets(indexes, scores, count), scores, score)
    == if min(score, counted_scores) < count { scoring(indexes, scores, score) } else { [] }
  decreases count

  if count > 0 {
    buckets_keep_order(indexes, scores, count - 1, score)
    bucket_keeps_order(indexes, scores, count - 1, score)
  }
}

spec fn zeros_before(scores: [Size], end: Int) -> [Int] {
  range_list(0, end).filter(i => scores.get(i) == 0)
}

spec fn others_before(scores: [Size], end: Int) -> [Int] {
  range_list(0, end).filter(i => score_at(scores, i) != 0)
}

proof fn one_more_batch(scores: [Size], first: Int, zeros: u64, rest: u64) {
  require first >= 0
  require every k in 0..64 { has_bit(zeros, k) == (scores.get(first + k) == 0) }
  require every k in 0..64 { has_bit(rest, k) == (score_at(scores, first + k) != 0) }
  claim zeros_before(scores, first + 64)
    == zeros_before(scores, first) + bit_lists.positions(zeros).map(k => first + k)
  claim others_before(scores, first + 64)
    == others_before(scores, first) + bit_lists.positions(rest).map(k => first + k)

  prove range_list(0, first + 64) == range_list(0, first) + range_list(first, first + 64)

  bit_lists.positions_are_a_filter(zeros, first, i => scores.get(i) == 0)
  bit_lists.positions_are_a_filter(rest, first, i => score_at(scores, i) != 0)
}

proof fn none_past_the_end(scores: [Size], end: Int) {
  require end >= scores.size
  claim zeros_before(scores, end) == zeros_before(scores, scores.size)
  claim others_before(scores, end) == others_before(scores, scores.size)

  prove range_list(0, end) == range_list(0, scores.size) + range_list(scores.size, end)

  filter_none(range_list(scores.size, end), i => scores.get(i) == 0)
  filter_none(range_list(scores.size, end), i => score_at(scores, i) != 0)
}

spec fn span_at(strings: [Span], i: Int) -> Span { strings.get(i) else Span { start: 0, size: 0 } }

spec fn records_at(bytes: [u8], strings: [Span], indexes: [Int]) -> [u8] {
  indexes.flat_map(
    i => record(
      span_at(strings, i).start,
      span_at(strings, i).style,
      span_at(strings, i).text_in(bytes),
    )
  )
}

// `out` has the earlier bytes and then these strings' records, which end at `at`.
spec fn is_written(
  out: [u8],
  at: Int,
  earlier: [u8],
  bytes: [u8],
  strings: [Span],
  indexes: [Int],
) -> Bool {
  opaque

  0 <= at <= out.size
    and out[..at] == earlier + records_at(bytes, strings, indexes)
    and at == earlier.size + indexes.sum(i => records.size_of(span_at(strings, i)))
}

proof fn nothing_is_written(out: [u8], base: Int, bytes: [u8], strings: [Span]) {
  require 0 <= base <= out.size
  claim is_written(out, base, out[..base], bytes, strings, [])
}

// A section that's being packed, and what its page had before.
spec data Job {
  offset: Int,
  bytes: List<u8>,
  strings: List<Span>,
  scores: List<Size>,
  earlier: List<u8>,
}

spec fn Job.findings(self, indexes: [Int]) -> [Finding] {
  indexes.map(i => finding_at(@offset, @bytes, @strings, @scores, i))
}

spec fn Job.records(self, indexes: [Int]) -> [u8] {
  @earlier + records_at(@bytes, @strings, indexes)
}

spec fn Job.is_grouped(self, groups: [Group], indexes: [Int]) -> Bool {
  opaque

  findings_in(groups) == @findings(indexes)
    and every group in groups { group.is_in(@records(indexes), @offset) }
}

proof fn no_groups_yet(job: Job, zeros: [Int], at: Int, out: [u8]) {
  require is_written(out, at, job.earlier, job.bytes, job.strings, zeros)
  claim job.is_grouped([], []) and job.records([]) == job.earlier and at == job.records(zeros).size
  claim if at <= job.earlier.size { zeros.is_empty() }
}

proof fn stays_in(group: Group, page: [u8], longer: [u8], offset: Int) {
  require group.is_in(page, offset), page.is_prefix_of(longer)
  claim group.is_in(longer, offset)
}

proof fn stays_packed(section: Section, groups: [Group], page: [u8], longer: [u8]) {
  require is_packed(section, groups, page), page.is_prefix_of(longer)
  claim is_packed(section, groups, longer)

  prove every group in groups { group.is_in(longer, section.offset) } by {
    stays_in(group, page, longer, section.offset)
  }
}

proof fn findings_have_records(job: Job, indexes: [Int]) {
  claim records_of(job.findings(indexes), job.offset) == records_at(job.bytes, job.strings, indexes)

  if indexes.last() is some(last) {
    before = indexes[..indexes.size - 1]
    findings_have_records(job, before)
    prove indexes == before + [last]
    prove job.findings(indexes)
      == job.findings(before) + [finding_at(job.offset, job.bytes, job.strings, job.scores, last)]
  }
}

proof fn one_more_group(
  job: Job,
  groups: [Group],
  done: [Int],
  added: [Int],
  group: Group,
  out: [u8],
) {
  require job.is_grouped(groups, done),
    is_written(out, group.end, job.earlier, job.bytes, job.strings, done + added)
  require group.start == job.records(done).size, group.findings == job.findings(added)
  require every i in added { job.scores.get(i) == group.score }
  claim job.is_grouped(groups + [group], done + added)
    and group.end == job.records(done + added).size

  page = job.records(done + added)
  prove page == job.records(done) + records_at(job.bytes, job.strings, added)
  findings_have_records(job, added)
  prove group.end == page.size
  prove group.is_in(page, job.offset)
  prove every each in groups { each.is_in(page, job.offset) } by {
    stays_in(each, job.records(done), page, job.offset)
  }

  prove findings_in(groups + [group]) == job.findings(done + added)
}

proof fn same_by_score_is_permutation(a: [Int], b: [Int], scores: [Size]) {
  require every score: Int { scoring(a, scores, score) == scoring(b, scores, score) }
  claim is_permutation(a, b)

  prove every i in a + b { a.count_of(i) == b.count_of(i) } by {
    scoring_keeps_count(a, scores, i)
    scoring_keeps_count(b, scores, i)
  }
}

proof fn scoring_keeps_count(indexes: [Int], scores: [Size], i: Int) {
  claim scoring(indexes, scores, score_at(scores, i)).count_of(i) == indexes.count_of(i)
}

proof fn zeros_and_others(scores: [Size], end: Int, score: Int) {
  require 0 <= end <= scores.size
  claim scoring(zeros_before(scores, end), scores, score)
    == if score == 0 { scoring(range_list(0, end), scores, score) } else { [] }
  claim scoring(others_before(scores, end), scores, score)
    == if score != 0 { scoring(range_list(0, end), scores, score) } else { [] }

  if end > 0 {
    zeros_and_others(scores, end - 1, score)
    prove range_list(0, end) == range_list(0, end - 1) + [end - 1]
  }
}

proof fn findings_by_score(job: Job, indexes: [Int], score: Int) {
  claim with_score(job.findings(indexes), score)
    == job.findings(scoring(indexes, job.scores, score))
}

proof fn all_are_grouped(job: Job, groups: [Group], order: [Int], at: Int, out: [u8]) {
  spec written = zeros_before(job.scores, job.scores.size) + order

  require job.scores.size == job.strings.size, job.is_grouped(groups, written)
  require is_written(out, at, job.earlier, job.bytes, job.strings, written)
  require every score: Int {
    scoring(order, job.scores, score)
      == scoring(others_before(job.scores, job.scores.size), job.scores, score)
  }

  claim at == job.earlier.size + job.strings.sum(span => records.size_of(span))
  claim at <= out.size and job.earlier.is_prefix_of(out)
  claim every group in groups { group.is_in(out[..at], job.offset) }
  claim are_same_by_score(
    findings_in(groups),
    findings_of(job.offset, job.bytes, job.strings, job.scores),
  )

  all = range_list(0, job.scores.size)
  prove every score: Int {
    scoring(written, job.scores, score) == scoring(all, job.scores, score)
  } by {
    zeros_and_others(job.scores, job.scores.size, score)
  }

  same_by_score_is_permutation(written, all, job.scores)
  permutation_sum(written, all, i => records.size_of(span_at(job.strings, i)))
  prove all.map(i => span_at(job.strings, i)) == job.strings
  prove all.sum(i => records.size_of(span_at(job.strings, i)))
    == job.strings.sum(span => records.size_of(span))
  prove out[..at] == job.records(written)
  prove every score: Int {
    with_score(job.findings(written), score) == with_score(job.findings(all), score)
  } by {
    findings_by_score(job, written, score)
    findings_by_score(job, all, score)
  }
}
