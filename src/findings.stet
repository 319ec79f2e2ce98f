// Turns a file into the strings to report.
import ./overlaps
import ./rating { Kind, Rater, Rating }
import ./runs { MinLength, Run }
import ./scanner { Scanner }

// Returns the file's strings, in the order of the file.
pub fn find_strings(edit scanner: Scanner, file: [u8], min_length: MinLength) -> List<Run> {
  claim overlaps.are_apart(result)

  var strings = scanner.find_candidates(file, min_length)

  // allow(slow-guard): The scanner isn't proved, so the shape of its answer is checked once a file.
  overlaps.settle(file, edit strings, min_length)
  strings
}

// Returns a rating for each of the strings, after dropping those that aren't of these kinds.
pub fn rate_wanted(
  edit rater: Rater,
  file: [u8],
  edit strings: List<Run>,
  kinds: [Kind],
) -> List<Rating> {
  var ratings = rater.rate_all(file, strings)
  if Kind.all.all(kind => kinds.has(kind)) { return ratings }

  var kept: Size = 0
  for i in 0..strings.size {
    is_wanted = kinds.has(ratings[i].kind)
    (strings[kept], ratings[kept]) = (strings[i], ratings[i])
    kept += Int(is_wanted)
  }

  strings.truncate(kept)
  ratings.truncate(kept)
  ratings
}
