// Searches a file's sections on all cores.
import parallel
import ./comparison
import ./findings
import ./ranking { Ranking }
import ./rating { Kind }
import ./runs { MinLength }
import ./sections { SectionSize }

pub data Query { min_length: MinLength, kinds: List<Kind>, section_size: SectionSize }

// Returns the strings that the query asks for, apart from any that the previous build had.
pub fn search(file: [u8], previous_build: [u8]?, query: Query) -> Ranking {
  known = previous_build.map(previous => {
    comparison.texts_of(previous, findings.find_strings(previous, query.min_length))
  })

  Ranking.new(parallel.filled_by(file.size.ceil_div(query.section_size), number => {
    (start, end) = sections.find(file, number * query.section_size, query.section_size)
    section = file[start..end]
    var strings = findings.find_strings(section, query.min_length)
    if known is some(texts) { strings = comparison.only_new(section, strings, texts) }
    ratings = findings.rate_wanted(section, edit strings, query.kinds)
    ranking.pack(number, start, section, strings, ratings)
  }))
}
