// Searches a file's sections on all cores.
import cores
import io
import ./comparison { Collector, Filter, Known }
import ./findings
import ./input { Input }
import ./ranking { Packer, Ranking }
import ./rater { Rater }
import ./rating { Kind }
import ./runs { MinLength }
import ./scanner { Scanner }
import ./sections { SectionSize }
import ./spans { Span }

pub data Query { min_length: MinLength, kinds: List<Kind>, section_size: SectionSize }

// Hands out the numbers of a file's sections, each to one core.
type Numbers { count: Size, taken: Size = 0 }

fn Numbers.next(edit self) -> Size? {
  if @taken == @count { return none }
  @taken += 1
  @taken - 1
}

locked port SectionNumbers = Numbers { next }

// Gives each core a state of its own from `start`, and calls `visit` with it and each section that
// the core takes, with the section's offset and its strings. Returns what `finish` makes of each.
inline fn on_all_cores<S: Owned, R: Owned + Copy>(
  file: Input,
  query: Query,
  start: concurrent fn() -> S,
  visit: concurrent fn(edit S, Size, [u8], take List<Span>),
  finish: concurrent fn(take S) -> R,
) -> List<R> {
  count = file.section_count(query.section_size)
  results = with SectionNumbers = Numbers { count } {
    cores.map(List.filled(min(count, cores.count()), 0), _ => {
      var state = start(), buffer = List<u8>(), scanner = Scanner.new()
      while SectionNumbers.next() is some(number) {
        file.with_section(number, query.section_size, edit buffer, (offset, edit section) => {
          strings = findings.find_strings(edit scanner, edit section, query.min_length)
          visit(edit state, offset, section, strings)
        })
      }

      finish(state)
    })
  }

  file.check_unchanged()
  results
}

// From about this many sections, the tables of a build's texts are worth putting in huge pages.
const sections_for_huge_pages = 256

fn known_texts(previous: Input, query: Query) -> Known {
  if previous.section_count(query.section_size) >= sections_for_huge_pages {
    cores.use_huge_pages()
  }

  seed = Random.bytes(8).load_le64(0)
  collectors = on_all_cores(
    previous,
    query,
    () => Collector.new(seed),
    (edit collector, _, section, take strings) => collector.add(section, strings),
    (take collector) => collector,
  )

  Known.new(collectors, seed)
}

type Searcher { filter: Filter, rater: Rater, packer: Packer }

fn search_once(file: Input, previous_build: Input?, query: Query) -> Ranking {
  known = previous_build.map(previous => known_texts(previous, query))
  Ranking.new(
    on_all_cores(
      file,
      query,
      () => Searcher { filter: Filter.new(), rater: Rater.new(), packer: Packer.new() },
      (edit searcher, offset, section, take strings) => {
        if known is some(texts) { strings = searcher.filter.only_new(section, strings, texts) }
        scores = searcher.rater.rate_wanted(section, edit strings, query.kinds)
        searcher.packer.pack(offset, section, strings, scores)
      },
      (take searcher) => take searcher.packer,
    )
  )
}

// Returns the strings that the query asks for, apart from any that the previous build had. If a
// file is rewritten meanwhile, it starts again, so that a report never mixes two versions.
pub fn search(take file: Input, take previous_build: Input?, query: Query) -> Ranking {
  search_once(file, previous_build, query) catch io.Error { reason: :changed, .. } {
    file.load()
    if edit previous_build is some(previous) { previous.load() }
    search_once(file, previous_build, query)
  }
}
