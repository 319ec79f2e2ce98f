// Tells which strings are new since the previous build.
//
// Only the text counts, since nearly every offset changes from one build to the next.
import ./runs { Run }

pub fn add_texts(edit known: Set<List<u8>>, file: [u8], strings: [Run]) {
  for run in strings { known.add(run.text(file)) }
}

// Returns the strings whose text isn't known.
pub fn only_new(file: [u8], strings: [Run], known: Set<List<u8>>) -> List<Run> {
  claim every run in result { strings.has(run) }
  claim every run in strings { result.has(run) == not known.has(run.text(file)) }

  strings.filter(run => not known.has(run.text(file)))
}
