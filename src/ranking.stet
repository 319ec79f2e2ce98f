// Holds the strings that will be reported, in little memory, and puts them in order.
//
// Each section's strings are packed with their texts, in a *group* for each score. Only the groups
// are ranked after that, so a text never moves again, and the report reads each group in one sweep.
import masks
import ./bit_lists
import ./pages { Pages }
import ./records { write_record }
import ./spans { Span }

// Scores below this are sorted by counting. Higher ones are rare, and are left to `rank`.
const counted_scores = 512

// `count` records that have one score, in the order of the file, at `start..end` in their section's
// page.
pub data Group { score: Size, section: u32 = 0, count: u32, start: Size, end: Size }

// `offset` is where the section is in the file, and `page` is the number of its records' page.
pub data Section { offset: Size, page: Size }

// The strings of the sections that one core has searched. A group's section has no number yet.
pub type Packer { pages: Pages = Pages.new(), sections: List<(Section, List<Group>)> = [] }

pub fn Packer.new() -> Packer { Packer {} }

// Returns the indexes by rising score. Equal scores stay in the order that they were in, and so do
// all those from `counted_scores` up, which come last.
fn order_by_score(indexes: [Size], scores: [Size]) -> List<Size> {
  var next = [0; counted_scores + 1], total = 0
  for i in indexes { next[min(scores[i], counted_scores)] += 1 }
  for edit count in next { (count, total) = (total, total + count) }

  var order = List<Size>.filled(indexes.size, 0)
  for i in indexes {
    edit place = next[min(scores[i], counted_scores)]
    order[place] = i
    place += 1
  }

  order
}

// Returns a mask of which of the first 64 scores are zero, and one of the others.
inline fn split_zeros(scores: [Size]) -> (u64, u64) {
  if scores.size >= 64 {
    zeros = masks.bitmask_x64(k => scores[k] == 0)
    return (zeros, ~zeros)
  }

  var zeros: u64 = 0
  for k, score in scores { zeros |= u64(score == 0) << k }
  (zeros, ~zeros & ((u64(1) << scores.size) - 1))
}

// Packs the strings of the section that's at this offset in the file.
pub simd fn Packer.pack(edit self, offset: Size, bytes: [u8], strings: [Span], scores: [Size]) {
  require scores.size == strings.size

  if strings.is_empty() { return }
  size = records.total_size(strings)

  // Most strings score nothing, so they're written without being sorted.
  (page, base) = @pages.allot(size)
  edit out = @pages.page(page)
  var groups = List<Group>(), at = base, others = List<Size>(), other_count: Size = 0
  for first in 0..strings.size by 64 {
    (zeros, rest) = split_zeros(scores[first..])
    others.grow_to(other_count + 64 + bit_lists.step, 0)
    other_count = bit_lists.add(rest, edit others, other_count, bit => first + bit)
    var left = zeros
    while left != 0 {
      at = write_record(bytes, strings[first + masks.first_set_bit(left)], edit out, at)
      left = masks.clear_first_set_bit(left)
    }
  }

  if at > base {
    groups.push(Group { score: 0, count: u32(strings.size - other_count), start: base, end: at })
  }

  order = order_by_score(others[..other_count], scores)
  var next: Size = 0
  while next < order.size {
    (start, first, score) = (at, next, scores[order[next]])
    while next < order.size and scores[order[next]] == score {
      at = write_record(bytes, strings[order[next]], edit out, at)
      next += 1
    }

    groups.push(Group { score, count: u32(next - first), start, end: at })
  }

  groups.shrink_to_fit()
  @sections.push((Section { offset, page }, groups))
}

// Puts the best score first. Equal scores stay in the order that they were in.
fn rank(edit groups: [Group]) {
  claim is_permutation(groups, old groups)
  claim every i in 1..groups.size { groups[i - 1].score >= groups[i].score }

  groups.sort_by_int(group => -group.score)
}

// A whole file's strings, with the groups in the order of the report.
pub type Ranking {
  pub readonly pages: List<List<u8>>,
  pub readonly sections: List<Section>,
  pub readonly groups: List<Group>,
}

pub fn Ranking.new(take packers: List<Packer>) -> Ranking {
  var pages = List<List<u8>>(), packed = List<(Section, List<Group>)>()
  for edit packer in packers {
    for edit entry in packer.sections { entry.0.page += pages.size }
    packed.append(packer.sections.take())
    pages.append(replace(edit packer.pages, Pages.new()).into_list())
  }

  packed.sort_by(entry => entry.0.offset)
  var sections = List<Section>(), groups = List<Group>()
  groups.reserve_exact(packed.sum(entry => entry.1.size))
  for entry in take packed {
    for group in entry.1 { groups.push(Group { ..group, section: u32(sections.size) }) }
    sections.push(entry.0)
  }

  rank(edit groups)
  Ranking { pages, sections, groups }
}

// Returns the page that has a group's records.
pub inline fn Ranking.page_of(self, group: Group) -> [u8] { @pages[@sections[group.section].page] }
