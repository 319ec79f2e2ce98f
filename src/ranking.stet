// Holds the strings that will be reported, in little memory, and puts them in order.
//
// Each section's strings are packed with their texts, in a *group* for each score. Only the groups
// are ranked after that, so a text never moves again, and the report reads each group in one sweep.
part proofs/ranking

import masks
import ./bit_lists
import ./pages { Pages }
import ./records { record, write_record }
import ./rules { LineNumber }
import ./spans { Span, Style }

// Scores below this are sorted by counting. Higher ones are rare, and are left to `rank`.
const counted_scores = 512

// Where a section is. Files are numbered in the order of their names.
pub data Origin { file: Size = 0, offset: Size }

pub spec fn Origin.is_no_later_than(self, other: Origin) -> Bool {
  @file < other.file or (@file == other.file and @offset <= other.offset)
}

// All that the report says of one string.
pub spec data Finding {
  file: Size,
  offset: Int,
  score: Size,
  style: Style,
  list_line: LineNumber?,
  text: List<u8>,
}

// How many bytes of the file the string has.
pub spec fn Finding.length(self) -> Int {
  if @style % 2 == 1 { 2 * @text.size } else { @text.size }
}

// The findings of the section that's at `origin`.
pub spec fn findings_of(origin: Origin, bytes: [u8], strings: [Span], scores: [Size]) -> [Finding] {
  range_list(0, strings.size).map(i => finding_at(origin, bytes, strings, scores, i))
}

spec fn finding_at(
  origin: Origin,
  bytes: [u8],
  strings: [Span],
  scores: [Size],
  i: Int,
) -> Finding {
  span = strings.get(i) else Span { start: 0, size: 0 }
  Finding {
    file: origin.file,
    offset: origin.offset + span.start,
    score: scores.get(i) else 0,
    style: span.style,
    list_line: span.list_line,
    text: span.text_in(bytes),
  }
}

// For each score, the two lists have the same findings, in the same order.
pub spec fn are_same_by_score(a: [Finding], b: [Finding]) -> Bool {
  opaque

  every score: Int { with_score(a, score) == with_score(b, score) }
}

spec fn with_score(findings: [Finding], score: Int) -> [Finding] {
  findings.filter(finding => finding.score == score)
}

// `count` records that have one score, in the order of the file, at `start..end` in their section's
// page.
pub data Group {
  score: Size,
  section: u32 = 0,
  count: u32,
  start: Size,
  end: Size,
  findings: ProofOnly<List<Finding>>,
}

// `page` is the number of its records' page.
pub data Section { origin: Origin, page: Size, findings: ProofOnly<List<Finding>> }

// The records of a section that's at this offset.
pub spec fn records_of(findings: [Finding], offset: Int) -> [u8] {
  findings.flat_map(
    finding => record(finding.offset - offset, finding.style, finding.list_line, finding.text)
  )
}

// The page really has the records of the group's findings, and they all have its score.
pub spec fn Group.is_in(self, page: [u8], origin: Origin) -> Bool {
  @start <= @end <= page.size
    and page[@start..@end] == records_of(@findings, origin.offset)
    and every finding in @findings {
      finding.score == @score
        and finding.file == origin.file
        and 0 <= finding.offset - origin.offset <= 1 << 56
    }
}

pub spec fn findings_in(groups: [Group]) -> [Finding] { groups.flat_map(group => group.findings) }

// The groups have each of the section's findings once, and equal scores are still in order.
spec fn is_packed(section: Section, groups: [Group], page: [u8]) -> Bool {
  opaque

  (every group in groups { group.is_in(page, section.origin) })
    and have_rising_starts(groups)
    and are_same_by_score(findings_in(groups), section.findings)
}

// The strings of the sections that one core has searched. A group's section has no number yet.
pub type Packer { pages: Pages = Pages.new(), sections: List<(Section, List<Group>)> = [] }
  claim every entry in @sections {
    entry.0.page < @pages.count() and is_packed(entry.0, entry.1, @pages.taken(entry.0.page))
  }

// A section's origin and its findings.
pub spec data Searched { origin: Origin, findings: List<Finding> }

spec fn Section.searched(self) -> Searched { Searched { origin: @origin, findings: @findings } }

pub spec fn Packer.searched(self) -> [Searched] { searched_in(@sections) }

// The findings that have been packed since the packer was `earlier`.
pub spec fn Packer.added_since(self, earlier: Packer) -> [Finding] {
  @searched()[min(earlier.searched().size, @searched().size)..]
    .flat_map(section => section.findings)
}

pub fn Packer.new() -> Packer {
  claim result.searched().is_empty()

  Packer {}
}

// Returns the indexes by rising score. Equal scores stay in the order that they were in, and so do
// all those from `counted_scores` up, which come last.
fn order_by_score(indexes: [Size], scores: [Size]) -> List<Size> {
  claim every score: Int {
    scoring(result, scores, score) == scoring(indexes, scores, score)
  }

  var next = [0; counted_scores + 1], total = 0
  for i in indexes { next[min(scores[i], counted_scores)] += 1 }

  for b, edit count in next {
    invariant total == buckets(indexes, scores, b).size
    invariant every c in 0..=counted_scores {
      next[c]
        == if c < b { buckets(indexes, scores, c).size } else { bucket(indexes, scores, c).size }
    }

    (count, total) = (total, total + count)
  }

  var order = List<Size>.filled(indexes.size, 0)
  proof buckets_have_all(indexes, scores)
  for done, i in indexes {
    invariant every b in 0..=counted_scores { is_placed(order, indexes, scores, done, b, next[b]) }

    spec (before, places) = (order, next)
    edit place = next[min(scores[i], counted_scores)]
    order[place] = i
    place += 1
    prove every b in 0..=counted_scores {
      is_placed(order, indexes, scores, done + 1, b, next[b])
    } by {
      one_more_placed(
        before,
        indexes,
        scores,
        done,
        b,
        places[b],
        places[min(scores[i], counted_scores)],
      )
    }
  }

  proof all_are_placed(order, indexes, scores, next, counted_scores + 1)
  prove every score: Int {
    scoring(order, scores, score) == scoring(indexes, scores, score)
  } by {
    buckets_keep_order(indexes, scores, counted_scores + 1, score)
  }

  order
}

// Returns a mask of which of the first 64 scores are zero, and one of the others.
inline fn split_zeros(scores: [Size]) -> (u64, u64) {
  claim every k in 0..64 { has_bit(result.0, k) == (k < scores.size and scores[k] == 0) }
  claim every k in 0..64 { has_bit(result.1, k) == (k < scores.size and scores[k] != 0) }

  if scores.size >= 64 {
    zeros = masks.bitmask_x64(k => scores[k] == 0)
    return (zeros, ~zeros)
  }

  var zeros: u64 = 0
  for k, score in scores { zeros |= u64(score == 0) << k }

  (zeros, ~zeros & ((u64(1) << scores.size) - 1))
}

// Writes the records of the strings that score nothing, from `base` on. Returns where they end, and
// the indexes of the other strings.
inline fn write_zeros(
  bytes: [u8],
  strings: [Span],
  scores: [Size],
  edit out: [u8],
  base: Size,
) -> (Size, List<Size>) {
  proved require scores.size == strings.size and base <= out.size
  claim is_written(
    out,
    result.0,
    (old out)[..base],
    bytes,
    strings,
    zeros_before(scores, scores.size),
  )
  claim result.1 == others_before(scores, scores.size)

  spec earlier = out[..base]
  var at = base, others = List<Size>(), other_count: Size = 0
  for batch in 0..strings.size.ceil_div(64) {
    invariant other_count <= others.size
      and others[..other_count] == others_before(scores, 64 * batch)

    first = 64 * batch
    (zeros, rest) = split_zeros(scores[first..])
    others.grow_to(other_count + 64 + bit_lists.step, 0)
    other_count = bit_lists.add(rest, edit others, other_count, bit => first + bit)
    proof one_more_batch(scores, first, zeros, rest)
    var left = zeros
    spec var written = zeros_before(scores, first)
    while left != 0 {
      invariant is_written(out, at, earlier, bytes, strings, written)
      invariant written + bit_lists.positions(left).map(k => first + k)
        == zeros_before(scores, first + 64)

      i = first + masks.first_set_bit(left)
      at = write_next(bytes, strings, i, edit out, at, proof_only(earlier), proof_only(written))
      spec written = written + [i]
      left = masks.clear_first_set_bit(left)
    }
  }

  proof none_past_the_end(scores, 64 * strings.size.ceil_div(64))
  others.truncate(other_count)
  (at, others)
}

inline fn write_next(
  bytes: [u8],
  strings: [Span],
  i: Size,
  edit out: [u8],
  at: Size,
  earlier: ProofOnly<List<u8>>,
  written: ProofOnly<List<Int>>,
) -> Size {
  proved require is_written(out, at, earlier, bytes, strings, written)
  claim is_written(out, result, earlier, bytes, strings, written + [i])

  write_record(bytes, strings[i], edit out, at)
}

// Writes the strings' records from `base` on, and returns their groups.
inline fn write_groups(
  origin: Origin,
  bytes: [u8],
  strings: [Span],
  scores: [Size],
  edit out: [u8],
  base: Size,
) -> List<Group> {
  proved require scores.size == strings.size and base <= out.size
  spec end = base + strings.sum(span => records.size_of(span))
  claim end <= out.size and out[..base] == (old out)[..base]
  claim every group in result { group.is_in(out[..end], origin) }
  claim have_rising_starts(result)
  claim are_same_by_score(findings_in(result), findings_of(origin, bytes, strings, scores))

  // Most strings score nothing, so they're written without being sorted.
  (zeros_end, others) = write_zeros(bytes, strings, scores, edit out, base)
  spec job = Job { origin, bytes, strings, scores, earlier: (old out)[..base] }
  spec zeros = zeros_before(scores, scores.size)
  var groups = List<Group>(), at = zeros_end
  proof no_groups_yet(job, zeros, at, out)
  if at > base {
    groups.push(Group {
      score: 0,
      count: u32(strings.size - others.size),
      start: base,
      end: at,
      findings: proof_only(job.findings(zeros)),
    })
  }

  order = order_by_score(others, scores)
  var next: Size = 0
  while next < order.size {
    (start, first, score) = (at, next, scores[order[next]])
    while next < order.size and scores[order[next]] == score {
      at = write_next(
        bytes,
        strings,
        order[next],
        edit out,
        at,
        proof_only(job.earlier),
        proof_only(zeros + order[..next]),
      )
      next += 1
    }

    group = Group {
      score,
      count: u32(next - first),
      start,
      end: at,
      findings: proof_only(job.findings(order[first..next])),
    }

    proof one_more_group(job, groups, zeros + order[..first], order[first..next], group, out)
    groups.push(group)
  }

  proof all_are_grouped(job, groups, order, at, out)
  groups.shrink_to_fit()
  groups
}

// Packs the strings of the section that's at `origin`.
pub simd fn Packer.pack(edit self, origin: Origin, bytes: [u8], strings: [Span], scores: [Size]) {
  require scores.size == strings.size
  spec findings = findings_of(origin, bytes, strings, scores)
  claim @searched()
    == (old self).searched() + if strings.is_empty() { [] } else { [Searched { origin, findings }] }

  claim @added_since(old self) == findings

  if strings.is_empty() { return }
  (page, base) = @pages.allot(records.total_size(strings))
  groups = write_groups(origin, bytes, strings, scores, edit @pages.page(page), base)

  prove every entry in @sections { is_packed(entry.0, entry.1, @pages.taken(entry.0.page)) }

  section = Section {
    origin,
    page,
    findings: proof_only(findings_of(origin, bytes, strings, scores)),
  }

  @sections.push((section, groups))
}

// Puts the best score first. Equal scores stay in the order that they were in.
fn rank(edit groups: [Group]) {
  proved require are_in_file_order(groups)
  claim is_permutation(groups, old groups)
  claim every j in 0..groups.size, i in 0..j { groups[i].score >= groups[j].score }
  claim every score: Int {
    groups_scoring(groups, score) == groups_scoring(old groups, score)
  }

  // The proof that `sort_by_int` is stable doesn't go through for a type with a proof-only field.
  groups.sort_by(group => -group.score)
  prove every score: Int {
    groups_scoring(groups, score) == groups_scoring(old groups, score)
  } by {
    stable_sort_keeps_score(groups, old groups, score)
  }
}

// All the files' strings, with the groups in the order of the report.
pub type Ranking {
  pub readonly pages: List<List<u8>>,
  pub readonly sections: List<Section>,
  pub readonly groups: List<Group>,
}
  claim every group in @groups { group.is_stored(@sections, @pages) }

  // The best score comes first.
  claim every j in 0..@groups.size, i in 0..j { @groups[i].score >= @groups[j].score }

  // Each finding is there once, and equal scores go by section, and then as each section had them.
  claim every j in 0..@sections.size, i in 0..j {
    @sections[i].origin.is_no_later_than(@sections[j].origin)
  }
  claim are_same_by_score(findings_in(@groups), all_findings(@sections))

pub spec fn Group.is_stored(self, sections: [Section], pages: [List<u8>]) -> Bool {
  sections.get(@section) is some(section)
    and pages.get(section.page) is some(page)
    and @is_in(page, section.origin)
}

pub spec fn all_findings(sections: [Section]) -> [Finding] {
  sections.flat_map(section => section.findings)
}

// Returns all the packers' pages, and their sections with the pages numbered to match.
fn join(take packers: List<Packer>) -> (List<List<u8>>, List<(Section, List<Group>)>) {
  claim searched_in(result.1) == (old packers).flat_map(packer => packer.searched())
  claim are_packed(result.1, result.0)

  var pages = List<List<u8>>(), packed = List<(Section, List<Group>)>()
  for packer in take packers {
    spec own = packer
    spec (earlier, earlier_pages) = (packed, pages)
    Packer { pages: own_pages, sections: own_sections } = take packer
    first_page = pages.size
    pages.append(own_pages.into_list())

    for count, entry in take own_sections {
      invariant searched_in(packed) == searched_in(earlier) + searched_in(own.sections[..count])

      // The sections that have been moved find their records under the new page numbers.
      invariant are_packed(packed, pages)

      section = Section { ..entry.0, page: first_page + entry.0.page }
      prove is_packed(section, entry.1, pages[section.page])
      packed.push((section, take entry.1))
    }
  }

  (pages, packed)
}

pub fn Ranking.new(take packers: List<Packer>) -> Ranking {
  // No section is lost or repeated.
  claim is_permutation(
    result.sections.map(section => section.searched()),
    (old packers).flat_map(packer => packer.searched()),
  )

  var (pages, packed) = join(packers)
  packed.sort_by(entry => (entry.0.origin.file, entry.0.origin.offset))
  spec sorted = packed
  var sections = List<Section>(), groups = List<Group>()
  groups.reserve_exact(packed.sum(entry => entry.1.size))
  for done, entry in take packed {
    invariant sections == sorted[..done].map(each => each.0)

    spec earlier = groups
    for group in entry.1 { groups.push(Group { ..group, section: u32(sections.size) }) }

    proof one_more_section(earlier, sections, entry.0, entry.1, pages)
    sections.push(entry.0)
  }

  spec unranked = groups
  rank(edit groups)
  proof ranking_keeps_findings(groups, unranked, sections, pages)
  Ranking { pages, sections, groups }
}

// One is in an earlier file than the other, or earlier in the same file.
spec fn is_earlier(a: Finding, b: Finding) -> Bool {
  a.file < b.file or (a.file == b.file and a.offset < b.offset)
}

// If the sections' findings were in the order of the files, so are equal scores in the report.
pub proof fn equal_scores_keep_order(ranked: Ranking) {
  spec found = all_findings(ranked.sections)
  spec listed = findings_in(ranked.groups)

  require every j in 0..found.size, i in 0..j { is_earlier(found[i], found[j]) }

  claim is_permutation(listed, found)
  claim every j in 0..listed.size, i in 0..j {
    listed[i].score > listed[j].score
      or (listed[i].score == listed[j].score and is_earlier(listed[i], listed[j]))
  }

  prove every finding in listed + found { listed.count_of(finding) == found.count_of(finding) } by {
    with_score_keeps_count(listed, finding)
  }

  scores_fall(ranked.groups)
  prove every j in 0..listed.size, i in 0..j {
    listed[i].score != listed[j].score or is_earlier(listed[i], listed[j])
  } by {
    prove with_score(listed, listed[i].score) == with_score(found, listed[i].score)
  }
}

// Returns the page that has a group's records.
pub inline fn Ranking.page_of(self, group: Group) -> [u8] { @pages[@sections[group.section].page] }

pub inline fn Ranking.origin_of(self, group: Group) -> Origin { @sections[group.section].origin }
