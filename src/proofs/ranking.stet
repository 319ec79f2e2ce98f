// Why packing keeps each string once, under its own score. The steps work on lists of the strings'
// indexes, which are turned into findings at the end.
part of ranking

spec fn score_at(scores: [Size], i: Int) -> Int { scores.get(i) else 0 }

spec fn scoring(indexes: [Int], scores: [Size], score: Int) -> [Int] {
  indexes.filter(i => score_at(scores, i) == score)
}

// The indexes that the counting sort takes for equal.
spec fn bucket(indexes: [Int], scores: [Size], b: Int) -> [Int] {
  indexes.filter(i => min(score_at(scores, i), counted_scores) == b)
}

// The first `count` buckets, joined.
spec fn buckets(indexes: [Int], scores: [Size], count: Int) -> [Int] {
  decreases count

  if count <= 0 {
    []
  } else {
    buckets(indexes, scores, count - 1) + bucket(indexes, scores, count - 1)
  }
}

proof fn buckets_size(indexes: [Int], scores: [Size], count: Int) {
  require count >= 0
  claim buckets(indexes, scores, count).size
    == indexes.count(i => min(score_at(scores, i), counted_scores) < count)
  decreases count

  if count > 0 { buckets_size(indexes, scores, count - 1) }
}

proof fn buckets_have_all(indexes: [Int], scores: [Size]) {
  claim buckets(indexes, scores, counted_scores + 1).size == indexes.size
  claim every b in 0..=counted_scores { buckets(indexes, scores, b).size <= indexes.size }

  buckets_size(indexes, scores, counted_scores + 1)
}

proof fn buckets_grow(indexes: [Int], scores: [Size], low: Int, high: Int) {
  require 0 <= low
  claim if low <= high {
    buckets(indexes, scores, low).size <= buckets(indexes, scores, high).size
  }

  decreases high - low

  if low < high { buckets_grow(indexes, scores, low, high - 1) }
}

// What bucket `b` has of the first `done` indexes is in its place in `order`, and ends at `next`.
spec fn is_placed(
  order: [Int],
  indexes: [Int],
  scores: [Size],
  done: Int,
  b: Int,
  next: Int,
) -> Bool {
  start = buckets(indexes, scores, b).size
  0 <= done <= indexes.size
    and start <= next <= order.size
    and order[start..next] == bucket(indexes[..done], scores, b)
}

proof fn one_more_placed(
  order: [Int],
  indexes: [Int],
  scores: [Size],
  done: Int,
  b: Int,
  next: Int,
  place: Int,
) {
  require 0 <= done < indexes.size, 0 <= b <= counted_scores, 0 <= place < order.size

  spec own = min(score_at(scores, indexes[done]), counted_scores)

  require is_placed(order, indexes, scores, done, b, next),
    is_placed(order, indexes, scores, done, own, place)

  claim is_placed(
    order.with_item_at(place, indexes[done]),
    indexes,
    scores,
    done + 1,
    b,
    next + Int(b == own),
  )

  buckets_grow(indexes, scores, b + 1, own)
  buckets_grow(indexes, scores, own + 1, b)
}

proof fn all_are_placed(order: [Int], indexes: [Int], scores: [Size], next: [Int], count: Int) {
  require 0 <= count <= next.size,
    every b in 0..count { is_placed(order, indexes, scores, indexes.size, b, next[b]) }
  claim buckets(indexes, scores, count).is_prefix_of(order)
  decreases count

  if count > 0 { all_are_placed(order, indexes, scores, next, count - 1) }
}

proof fn bucket_keeps_order(indexes: [Int], scores: [Size], b: Int, score: Int) {
  claim scoring(bucket(indexes, scores, b), scores, score)
    == if min(score, counted_scores) == b { scoring(indexes, scores, score) } else { [] }
}

proof fn buckets_keep_order(indexes: [Int], scores: [Size], count: Int, score: Int) {
  require count >= 0
  claim scoring(buckets(indexes, scores, count), scores, score)
    == if min(score, counted_scores) < count { scoring(indexes, scores, score) } else { [] }
  decreases count

  if count > 0 {
    buckets_keep_order(indexes, scores, count - 1, score)
    bucket_keeps_order(indexes, scores, count - 1, score)
  }
}

spec fn zeros_before(scores: [Size], end: Int) -> [Int] {
  range_list(0, end).filter(i => scores.get(i) == 0)
}

spec fn others_before(scores: [Size], end: Int) -> [Int] {
  range_list(0, end).filter(i => score_at(scores, i) != 0)
}

proof fn one_more_batch(scores: [Size], first: Int, zeros: u64, rest: u64) {
  require first >= 0
  require every k in 0..64 { has_bit(zeros, k) == (scores.get(first + k) == 0) }
  require every k in 0..64 { has_bit(rest, k) == (score_at(scores, first + k) != 0) }
  claim zeros_before(scores, first + 64)
    == zeros_before(scores, first) + bit_lists.positions(zeros).map(k => first + k)
  claim others_before(scores, first + 64)
    == others_before(scores, first) + bit_lists.positions(rest).map(k => first + k)

  prove range_list(0, first + 64) == range_list(0, first) + range_list(first, first + 64)

  bit_lists.positions_are_a_filter(zeros, first, i => scores.get(i) == 0)
  bit_lists.positions_are_a_filter(rest, first, i => score_at(scores, i) != 0)
}

proof fn none_past_the_end(scores: [Size], end: Int) {
  require end >= scores.size
  claim zeros_before(scores, end) == zeros_before(scores, scores.size)
  claim others_before(scores, end) == others_before(scores, scores.size)

  prove range_list(0, end) == range_list(0, scores.size) + range_list(scores.size, end)

  filter_none(range_list(scores.size, end), i => scores.get(i) == 0)
}

spec fn span_at(strings: [Span], i: Int) -> Span { strings.get(i) else Span { start: 0, size: 0 } }

spec fn records_at(bytes: [u8], strings: [Span], indexes: [Int]) -> [u8] {
  indexes.flat_map(
    i => record(
      span_at(strings, i).start,
      span_at(strings, i).style,
      span_at(strings, i).list_line,
      span_at(strings, i).text_in(bytes),
    )
  )
}

// `out` has the earlier bytes and then these strings' records, which end at `at`.
spec fn is_written(
  out: [u8],
  at: Int,
  earlier: [u8],
  bytes: [u8],
  strings: [Span],
  indexes: [Int],
) -> Bool {
  opaque

  0 <= at <= out.size
    and out[..at] == earlier + records_at(bytes, strings, indexes)
    and at == earlier.size + indexes.sum(i => records.size_of(span_at(strings, i)))
}

// A section that's being packed, and what its page had before.
spec data Job {
  origin: Origin,
  bytes: List<u8>,
  strings: List<Span>,
  scores: List<Size>,
  earlier: List<u8>,
}

spec fn Job.findings(self, indexes: [Int]) -> [Finding] {
  indexes.map(i => finding_at(@origin, @bytes, @strings, @scores, i))
}

spec fn Job.records(self, indexes: [Int]) -> [u8] {
  @earlier + records_at(@bytes, @strings, indexes)
}

spec fn Job.is_grouped(self, groups: [Group], indexes: [Int]) -> Bool {
  opaque

  have_rising_starts(groups)
    and (every group in groups { group.start < group.end })
    and findings_in(groups) == @findings(indexes)
    and every group in groups { group.is_in(@records(indexes), @origin) }
}

proof fn no_groups_yet(job: Job, zeros: [Int], at: Int, out: [u8]) {
  require is_written(out, at, job.earlier, job.bytes, job.strings, zeros)
  claim job.is_grouped([], []) and job.records([]) == job.earlier and at == job.records(zeros).size
  claim if at <= job.earlier.size { zeros.is_empty() }
}

proof fn findings_have_records(job: Job, indexes: [Int]) {
  claim records_of(job.findings(indexes), job.origin.offset)
    == records_at(job.bytes, job.strings, indexes)

  if indexes.last() is some(last) {
    before = indexes[..indexes.size - 1]
    findings_have_records(job, before)
  }
}

proof fn one_more_group(
  job: Job,
  groups: [Group],
  done: [Int],
  added: [Int],
  group: Group,
  out: [u8],
) {
  require job.is_grouped(groups, done),
    is_written(out, group.end, job.earlier, job.bytes, job.strings, done + added)
  require group.start == job.records(done).size, group.findings == job.findings(added)
  require every i in added { job.scores.get(i) == group.score }
  require group.start < group.end or added.size > 0
  claim job.is_grouped(groups + [group], done + added)
    and group.end == job.records(done + added).size

  page = job.records(done + added)
  findings_have_records(job, added)
  prove group.end == page.size
  prove if added.size > 0 { added == [added[0]] + added[1..] }
}

proof fn same_by_score_is_permutation(a: [Int], b: [Int], scores: [Size]) {
  require every score: Int { scoring(a, scores, score) == scoring(b, scores, score) }
  claim is_permutation(a, b)

  prove every i in a + b { a.count_of(i) == b.count_of(i) } by { scoring_keeps_count(a, scores, i) }
}

proof fn scoring_keeps_count(indexes: [Int], scores: [Size], i: Int) {
  claim scoring(indexes, scores, score_at(scores, i)).count_of(i) == indexes.count_of(i)
}

proof fn zeros_and_others(scores: [Size], end: Int, score: Int) {
  require 0 <= end <= scores.size
  claim scoring(zeros_before(scores, end), scores, score)
    == if score == 0 { scoring(range_list(0, end), scores, score) } else { [] }
  claim scoring(others_before(scores, end), scores, score)
    == if score != 0 { scoring(range_list(0, end), scores, score) } else { [] }

  if end > 0 {
    zeros_and_others(scores, end - 1, score)
    prove range_list(0, end) == range_list(0, end - 1) + [end - 1]
  }
}

proof fn findings_by_score(job: Job, indexes: [Int], score: Int) {
  claim with_score(job.findings(indexes), score)
    == job.findings(scoring(indexes, job.scores, score))
}

proof fn all_are_grouped(job: Job, groups: [Group], order: [Int], at: Int, out: [u8]) {
  spec written = zeros_before(job.scores, job.scores.size) + order

  require job.scores.size == job.strings.size, job.is_grouped(groups, written)
  require is_written(out, at, job.earlier, job.bytes, job.strings, written)
  require every score: Int {
    scoring(order, job.scores, score)
      == scoring(others_before(job.scores, job.scores.size), job.scores, score)
  }

  claim at == job.earlier.size + job.strings.sum(span => records.size_of(span))
  claim at <= out.size and job.earlier.is_prefix_of(out)
  claim every group in groups { group.is_in(out[..at], job.origin) }
  claim have_rising_starts(groups)
  claim are_same_by_score(
    findings_in(groups),
    findings_of(job.origin, job.bytes, job.strings, job.scores),
  )

  all = range_list(0, job.scores.size)
  prove every score: Int {
    scoring(written, job.scores, score) == scoring(all, job.scores, score)
  } by {
    zeros_and_others(job.scores, job.scores.size, score)
  }

  same_by_score_is_permutation(written, all, job.scores)
  permutation_sum(written, all, i => records.size_of(span_at(job.strings, i)))
  prove all.sum(i => records.size_of(span_at(job.strings, i)))
    == job.strings.sum(span => records.size_of(span))
  prove every score: Int {
    with_score(job.findings(written), score) == with_score(job.findings(all), score)
  } by {
    findings_by_score(job, written, score)
  }
}

spec fn searched_in(packed: [(Section, List<Group>)]) -> [Searched] {
  packed.map(entry => entry.0.searched())
}

spec fn are_packed(packed: [(Section, List<Group>)], pages: [List<u8>]) -> Bool {
  every entry in packed {
    entry.0.page < pages.size and is_packed(entry.0, entry.1, pages[entry.0.page])
  }
}

spec fn numbered(groups: [Group], section: Int) -> [Group] {
  groups.map(group => Group { ..group, section: u32(section.floor_mod(1 << 32)) })
}

proof fn one_more_section(
  groups: [Group],
  sections: [Section],
  section: Section,
  added: [Group],
  pages: [List<u8>],
) {
  spec all = groups + numbered(added, sections.size)

  require added.is_empty() or sections.size < 1 << 32, are_in_file_order(groups)
  require every group in groups { group.is_stored(sections, pages) }
  require are_same_by_score(findings_in(groups), all_findings(sections))
  require section.page < pages.size and is_packed(section, added, pages[section.page])

  claim every group in all { group.is_stored(sections + [section], pages) }
  claim are_same_by_score(findings_in(all), all_findings(sections + [section]))
  claim are_in_file_order(all)

  unfold is_packed(section, added, pages[section.page])
  flat_map_same(
    numbered(added, sections.size),
    group => group.findings,
    added,
    group => group.findings,
  )
}

spec fn groups_scoring(groups: [Group], score: Int) -> [Group] {
  groups.filter(group => group.score == score)
}

spec fn have_rising_starts(groups: [Group]) -> Bool {
  every j in 0..groups.size, i in 0..j { groups[i].start < groups[j].start }
}

spec fn comes_before(a: Group, b: Group) -> Bool {
  a.section < b.section or (a.section == b.section and a.start < b.start)
}

spec fn are_in_file_order(groups: [Group]) -> Bool {
  every j in 0..groups.size, i in 0..j { comes_before(groups[i], groups[j]) }
}

proof fn stable_sort_keeps_score(ranked: [Group], groups: [Group], score: Int) {
  require are_in_file_order(groups), keeps_ties(ranked, groups, (a, b) => -a.score < -b.score)
  claim groups_scoring(ranked, score) == groups_scoring(groups, score)

  prove every j in 0..ranked.size, i in 0..j {
    ranked[i].score != ranked[j].score or comes_before(ranked[i], ranked[j])
  } by {
    tied_items_kept_order(ranked, groups, i, j, (a, b) => -a.score < -b.score)
  }

  ties_stay_in_order(ranked, score)
  ties_stay_in_order(groups, score)
  permutation_filter(ranked, groups, group => group.score == score)
  same_members_sorted(
    groups_scoring(ranked, score),
    groups_scoring(groups, score),
    (a, b) => comes_before(a, b),
  )
}

proof fn ties_stay_in_order(groups: [Group], score: Int) {
  require every j in 0..groups.size, i in 0..j {
    groups[i].score != groups[j].score or comes_before(groups[i], groups[j])
  }

  claim are_in_file_order(groups_scoring(groups, score))
}

spec fn have_own_scores(groups: [Group]) -> Bool {
  every group in groups {
    every finding in group.findings { finding.score == group.score }
  }
}

proof fn scores_are_the_groups(groups: [Group], score: Int) {
  require have_own_scores(groups)
  claim with_score(findings_in(groups), score) == findings_in(groups_scoring(groups, score))

  if groups.last() is some(last) {
    before = groups[..groups.size - 1]
    scores_are_the_groups(before, score)
    prove with_score(last.findings, score) == if last.score == score { last.findings } else { [] }
  }
}

proof fn ranking_keeps_findings(
  ranked: [Group],
  groups: [Group],
  sections: [Section],
  pages: [List<u8>],
) {
  require is_permutation(ranked, groups),
    every score: Int {
      groups_scoring(ranked, score) == groups_scoring(groups, score)
    }

  require every group in groups { group.is_stored(sections, pages) }
  require are_same_by_score(findings_in(groups), all_findings(sections))
  claim every group in ranked { group.is_stored(sections, pages) }
  claim are_same_by_score(findings_in(ranked), all_findings(sections))

  prove every score: Int {
    with_score(findings_in(ranked), score) == with_score(findings_in(groups), score)
  } by {
    scores_are_the_groups(ranked, score)
  }
}

proof fn with_score_keeps_count(findings: [Finding], finding: Finding) {
  claim with_score(findings, finding.score).count_of(finding) == findings.count_of(finding)
}

proof fn scores_fall(groups: [Group]) {
  spec listed = findings_in(groups)

  require have_own_scores(groups),
    every j in 0..groups.size, i in 0..j { groups[i].score >= groups[j].score }

  claim every j in 0..listed.size, i in 0..j { listed[i].score >= listed[j].score }
  claim every finding in listed {
    groups.size > 0 and groups[groups.size - 1].score <= finding.score <= 1 << 56
  }

  if groups.last() is some(last) {
    before = groups[..groups.size - 1]
    scores_fall(before)
  }
}
