// Searches a build's sections on all cores.
import cores
import io
import ./builds { Build, Listed }
import ./checks { Refusal }
import ./comparison { Collector, Known }
import ./hits { Checker }
import ./input { Input }
import ./ranking { Origin, Packer, Ranking }
import ./rating { Kind }
import ./runs { MinLength }
import ./scanner { Scanner }
import ./searcher { Searcher }
import ./sections { SectionSize }

pub data Query {
  min_length: MinLength,
  kinds: List<Kind>,
  section_size: SectionSize,
  checker: Checker? = none,
}

// Hands out the numbers of a file's sections or of a build's files, each to one core.
type Numbers { count: Size = 0, taken: Size = 0 }

fn Numbers.restart(edit self, count: Size) { self = Numbers { count } }

fn Numbers.next(edit self) -> Size? {
  if @taken == @count { return none }
  @taken += 1
  @taken - 1
}

locked port Turns = Numbers { restart, next }

// Runs `work` on each core that can have one of this many numbers.
inline fn share_out<T: Copy + Owned>(
  count: Size,
  work: concurrent fn() -> T fails io.Error | Refusal,
) -> List<T> {
  Turns.restart(count)
  cores.map(List.filled(min(count, cores.count()), 0), _ => work())
}

// What the cores share out: the sections of one file, with its number, or else a build's small
// files.
type Job = sections(read Input, Size) | small_files([Listed])

// Below about this many sections, a file isn't worth starting the cores for.
const sections_in_small_file = 32

fn is_small(file: Listed, size: SectionSize) -> Bool {
  file.stat.size / size < sections_in_small_file
}

// Passes `visit` each section that falls to this core, as `Input.with_section` does. `is_checked`
// says whether this is a build that --rules is checking.
inline fn Job.each_section(
  self,
  size: SectionSize,
  is_checked: Bool,
  visit: fn(Origin, edit [u8]),
) {
  var buffer = List<u8>()
  while Turns.next() is some(turn) {
    match self {
      :sections(file, number) => file.with_section(
        turn,
        size,
        edit buffer,
        (offset, edit section) => { visit(Origin { file: number, offset }, edit section) },
      )
      :small_files(files) => if is_small(files[turn], size) {
        // A pipe states next to no size, so it always comes this way.
        var file = files[turn].open()
        if is_checked { checks.refuse_if_empty_stream(file) }

        // It's read whole, since what a core has found can't be taken back if the file changes.
        file.input.load()
        for number in 0..file.input.section_count(size) {
          file.input.with_section(number, size, edit buffer, (offset, edit section) => {
            visit(Origin { file: turn, offset }, edit section)
          })
        }
      }
    }
  }
}

// Shares out one file's sections. If the file is rewritten meanwhile, it starts again, so that the
// results never mix two versions.
fn work_on_file<T: Copy + Owned>(
  take file: Input,
  number: Size,
  size: SectionSize,
  work: concurrent fn(Job) -> T fails io.Error | Refusal,
) -> List<T> {
  {
    results = share_out(file.section_count(size), () => work(:sections(file, number)))
    file.check_unchanged()
    results
  } catch io.Error { reason: :changed, .. } {
    file.load()
    share_out(file.section_count(size), () => work(:sections(file, number)))
  }
}

// Returns the results of `work` from all cores, which have between them had each section once.
fn work_on_build<T: Copy + Owned>(
  take build: Build,
  size: SectionSize,
  work: concurrent fn(Job) -> T fails io.Error | Refusal,
) -> List<T> {
  match take build {
    :one(file) => work_on_file(file.input, 0, size, work)
    :many(files) => {
      var results = share_out(files.size, () => work(:small_files(files)))
      for number, file in files {
        if not is_small(file, size) {
          results.append(work_on_file(file.open().input, number, size, work))
        }
      }

      results
    }
  }
}

// From about this many sections, the tables of a build's texts are worth putting in huge pages.
const sections_for_huge_pages = 256

fn known_texts(take previous: Build, query: Query) -> Known {
  if previous is :one(file)
      and file.input.section_count(query.section_size) >= sections_for_huge_pages {
    cores.use_huge_pages()
  }

  seed = Random.bytes(8).load_le64(0)
  collectors =
    work_on_build(previous, query.section_size, job => collect_sections(job, query, seed))
  Known.new(collectors, seed)
}

fn collect_sections(job: Job, query: Query, seed: u64) -> Collector {
  var collector = Collector.new(seed), scanner = Scanner.new()
  job.each_section(query.section_size, is_checked: false, (_, edit section) => {
    searcher.collect_texts(edit section, query.min_length, edit scanner, edit collector)
  })

  collector
}

fn search_sections(job: Job, known: Known?, query: Query) -> Packer {
  var worker = Searcher.new(), packer = Packer.new()
  is_checked = query.checker is not none
  job.each_section(query.section_size, is_checked, (origin, edit section) => {
    worker.search(
      origin,
      edit section,
      query.min_length,
      query.kinds,
      known,
      query.checker,
      edit packer,
    )
  })

  packer
}

// Returns the strings that the query asks for, apart from any that the previous build had.
pub fn search(take build: Build, take previous_build: Build?, query: Query) -> Ranking {
  with Turns = Numbers {} {
    var known: Known? = none
    if take previous_build is some(previous) { known = known_texts(previous, query) }
    Ranking.new(work_on_build(build, query.section_size, job => search_sections(job, known, query)))
  }
}
