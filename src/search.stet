// Searches a file's sections on all cores.
import cores
import io
import ./comparison { Collector, Known }
import ./input { Input }
import ./ranking { Origin, Packer, Ranking }
import ./rating { Kind }
import ./runs { MinLength }
import ./scanner { Scanner }
import ./searcher { Searcher }
import ./sections { SectionSize }

pub data Query { min_length: MinLength, kinds: List<Kind>, section_size: SectionSize }

// Hands out the numbers of a file's sections, each to one core.
type Numbers { count: Size, taken: Size = 0 }

fn Numbers.next(edit self) -> Size? {
  if @taken == @count { return none }
  @taken += 1
  @taken - 1
}

locked port SectionNumbers = Numbers { next }

// An item for each core that can have one of this many sections.
fn workers(count: Size) -> List<Int> { List.filled(min(count, cores.count()), 0) }

// From about this many sections, the tables of a build's texts are worth putting in huge pages.
const sections_for_huge_pages = 256

fn known_texts(previous: Input, query: Query) -> Known {
  count = previous.section_count(query.section_size)
  if count >= sections_for_huge_pages { cores.use_huge_pages() }

  seed = Random.bytes(8).load_le64(0)
  collectors = with SectionNumbers = Numbers { count } {
    cores.map(workers(count), _ => collect_sections(previous, query, seed))
  }

  Known.new(collectors, seed)
}

fn collect_sections(previous: Input, query: Query, seed: u64) -> Collector {
  var collector = Collector.new(seed), scanner = Scanner.new(), buffer = List<u8>()
  while SectionNumbers.next() is some(number) {
    previous.with_section(number, query.section_size, edit buffer, (_, edit section) => {
      searcher.collect_texts(edit section, query.min_length, edit scanner, edit collector)
    })
  }

  collector
}

fn search_sections(file: Input, known: Known?, query: Query) -> Packer {
  var worker = Searcher.new(), packer = Packer.new(), buffer = List<u8>()
  while SectionNumbers.next() is some(number) {
    file.with_section(number, query.section_size, edit buffer, (offset, edit section) => {
      worker.search(
        Origin { offset },
        edit section,
        query.min_length,
        query.kinds,
        known,
        edit packer,
      )
    })
  }

  packer
}

fn search_once(file: Input, previous_build: Input?, query: Query) -> Ranking {
  known = previous_build.map(previous => known_texts(previous, query))
  count = file.section_count(query.section_size)
  packers = with SectionNumbers = Numbers { count } {
    cores.map(workers(count), _ => search_sections(file, known, query))
  }

  file.check_unchanged()
  if previous_build is some(previous) { previous.check_unchanged() }
  Ranking.new(packers)
}

// Returns the strings that the query asks for, apart from any that the previous build had. If a
// file is rewritten meanwhile, it starts again, so that a report never mixes two versions.
pub fn search(take file: Input, take previous_build: Input?, query: Query) -> Ranking {
  search_once(file, previous_build, query) catch io.Error { reason: :changed, .. } {
    file.load()
    if edit previous_build is some(previous) { previous.load() }
    search_once(file, previous_build, query)
  }
}
