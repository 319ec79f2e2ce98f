// Holds the strings that will be reported, in little memory, and puts them in order.
//
// Each section's strings are packed with their texts, in a *group* for each score. Only the groups
// are ranked after that, so a text never moves again, and the report reads each group in one sweep.
import ./rating { Kind, Rating }
import ./runs { Encoding, Run, copy_step }

// A record is a 32-bit header and then the text, with a byte for each character. From its lowest
// bit, the header has the number of characters, the style, and where it starts in the section.
const header_size = 4
const style_shift = 10
const start_shift = 12
const max_start = (1 << (32 - start_shift)) - 1

// As a number of characters, this says that the start and the number follow, in 64 bits each.
const long_form = (1 << style_shift) - 1
const long_header_size = header_size + 16

// Scores below this are sorted by counting. A string that scores more gets a group to itself.
const counted_scores = 512

// Two bits that, with the score, give a string's kind and encoding.
pub type Style = Int where 0 <= it < 4

inline fn style_of(kind: Kind, encoding: Encoding) -> Style {
  2 * Int(kind is :path) + Int(encoding is :wide)
}

pub inline fn encoding_of(style: Style) -> Encoding {
  if style % 2 == 1 { :wide } else { :narrow }
}

pub fn kind_of(style: Style, score: Size) -> Kind {
  if style >= 2 { :path } else if score < rating.min_real_score { :noise } else { :words }
}

pub data Header { start: Size, char_count: Size, style: Style, text_at: Size }

// Reads the header of the record at `at`.
pub inline fn read_header(records: [u8], at: Size) -> Header {
  bits = Int(records.load_le32(at))
  style = (bits >> style_shift) & 3
  char_count = bits & long_form
  if char_count != long_form {
    return Header { start: bits >> start_shift, char_count, style, text_at: at + header_size }
  }

  Header {
    start: Int(records.load_le64(at + header_size)),
    char_count: Int(records.load_le64(at + header_size + 8)),
    style,
    text_at: at + long_header_size,
  }
}

inline fn has_long_form(run: Run) -> Bool {
  (run.char_count() >= long_form) | (run.start > max_start)
}

// Writes a record at `at`, and returns where it ends.
inline fn write_record(section: [u8], run: Run, kind: Kind, edit records: [u8], at: Size) -> Size {
  style = style_of(kind, run.encoding) << style_shift
  var text_at = at + header_size
  if has_long_form(run) {
    records.store_le32(at, u32(style | long_form))
    records.store_le64(at + header_size, u64(run.start))
    records.store_le64(at + header_size + 8, u64(run.char_count()))
    text_at = at + long_header_size
  } else {
    records.store_le32(at, u32((run.start << start_shift) | style | run.char_count()))
  }

  run.write_text(section, edit records, text_at)
}

// `count` records that have one score, in the order of the file, at `start..end` in a section's.
pub data Group { score: Size, section: Size, start: Size, end: Size, count: Size }

// One section's strings. `offset` is where the section is in the file, and `records` has
// `copy_step` spare bytes at its end.
pub data Packed { offset: Size, records: List<u8>, groups: List<Group> }

// Returns the strings' indexes by rising score, and then in the order of the file. Those past
// `counted_scores` come last, just in the order of the file.
fn order_by_score(ratings: [Rating]) -> List<Size> {
  var next = [Size(0); counted_scores + 1], total: Size = 0
  for rating in ratings { next[min(rating.score, counted_scores)] += 1 }
  for edit count in next { (count, total) = (total, total + count) }

  var order = List<Size>.filled(ratings.size, 0)
  for i, rating in ratings {
    edit place = next[min(rating.score, counted_scores)]
    order[place] = i
    place += 1
  }

  order
}

// Packs the strings of the section that has this number, and is at this offset in the file.
pub simd fn pack(
  number: Size,
  offset: Size,
  section: [u8],
  strings: [Run],
  ratings: [Rating],
) -> Packed {
  require ratings.size == strings.size

  size = strings.sum(run => {
    run.char_count() + if has_long_form(run) { long_header_size } else { header_size }
  })

  order = order_by_score(ratings)
  var records = List.filled(size + copy_step, u8(0)), groups = List<Group>()
  var at: Size = 0, next: Size = 0
  while next < order.size {
    (start, first, score) = (at, next, ratings[order[next]].score)
    while next < order.size and ratings[order[next]].score == score {
      i = order[next]
      at = write_record(section, strings[i], ratings[i].kind, edit records, at)
      next += 1
    }

    groups.push(Group { score, section: number, start, end: at, count: next - first })
  }

  Packed { offset, records, groups }
}

// Puts the best score first. Equal scores stay in the order that they were in.
fn rank(edit groups: [Group]) {
  claim is_permutation(groups, old groups)
  claim every i in 1..groups.size { groups[i - 1].score >= groups[i].score }

  groups.sort_by_int(group => -group.score)
}

// A whole file's strings, with the groups in the order of the report.
pub type Ranking { pub readonly sections: List<Packed>, pub readonly groups: List<Group> }

pub fn Ranking.new(take sections: List<Packed>) -> Ranking {
  var groups = List<Group>()
  groups.reserve_exact(sections.sum(section => section.groups.size))
  for edit section in sections { groups.append(section.groups.take()) }
  rank(edit groups)
  Ranking { sections, groups }
}
