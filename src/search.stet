// Searches a file's sections on all cores.
import cores
import io
import ./comparison { Collector, Filter, Known }
import ./findings
import ./input { Input }
import ./ranking { Packed, Ranking }
import ./rater { Rater }
import ./rating { Kind }
import ./runs { MinLength }
import ./scanner { Scanner }
import ./sections { SectionSize }

pub data Query { min_length: MinLength, kinds: List<Kind>, section_size: SectionSize }

// A job is some sections in a row, which share their scratch space. The first jobs are long, so
// that little of that is made, and the last are short, so that the cores finish together.
//
// Returns the number of each job's first section, and of the section after its last.
fn jobs_for(file: Input, query: Query) -> List<(Size, Size)> {
  count = file.section_count(query.section_size)
  var jobs = List<(Size, Size)>(), first: Size = 0
  while first < count {
    end = first + (count - first).ceil_div(3 * cores.count())
    jobs.push((first, end))
    first = end
  }

  jobs
}

fn texts_of(previous: Input, query: Query) -> Known {
  seed = Random.bytes(8).load_le64(0)
  parts = cores.map(jobs_for(previous, query), ((first, end)) => {
    var buffer = List<u8>(), scanner = Scanner.new(), collector = Collector.new(seed)
    for number in first..end {
      previous.with_section(number, query.section_size, edit buffer, (_, edit section) => {
        strings = findings.find_strings(edit scanner, edit section, query.min_length)
        collector.add(section, strings)
      })
    }

    collector.finish()
  })

  previous.check_unchanged()
  Known.new(parts, seed)
}

fn search_once(file: Input, previous_build: Input?, query: Query) -> Ranking {
  known = previous_build.map(previous => texts_of(previous, query))
  by_job = cores.map(jobs_for(file, query), ((first, end)) => {
    var buffer = List<u8>(), scanner = Scanner.new(), rater = Rater.new()
    var filter = Filter.new(), packed = List<Packed>()
    for number in first..end {
      file.with_section(number, query.section_size, edit buffer, (offset, edit section) => {
        var strings = findings.find_strings(edit scanner, edit section, query.min_length)
        if known is some(texts) { strings = filter.only_new(section, strings, texts) }
        scores = rater.rate_wanted(section, edit strings, query.kinds)
        packed.push(ranking.pack(number, offset, section, strings, scores))
      })
    }

    packed
  })

  file.check_unchanged()
  var in_order = List<Packed>()
  for packed in take by_job { in_order.append(packed) }
  Ranking.new(in_order)
}

// Returns the strings that the query asks for, apart from any that the previous build had. If a
// file is rewritten meanwhile, it starts again, so that a report never mixes two versions.
pub fn search(take file: Input, take previous_build: Input?, query: Query) -> Ranking {
  search_once(file, previous_build, query) catch io.Error { reason: :changed, .. } {
    file.load()
    if edit previous_build is some(previous) { previous.load() }
    search_once(file, previous_build, query)
  }
}
