// Tells which strings are new since the previous build.
//
// Only the text counts, since nearly every offset changes from one build to the next.
import parallel
import ./runs { Run }

// Returns the strings whose text isn't that of any of the previous build's.
pub fn only_new(
  file: [u8],
  strings: [Run],
  previous_file: [u8],
  previous_strings: [Run],
) -> List<Run> {
  claim every run in result { strings.has(run) }
  claim every run in strings {
    result.has(run) == not previous_strings.any(was => was.text(previous_file) == run.text(file))
  }

  var known = Set<List<u8>>()
  for run in previous_strings { known.add(run.text(previous_file)) }
  parallel.filter(strings, run => not known.has(run.text(file)))
}
