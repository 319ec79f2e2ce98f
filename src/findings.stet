// Turns a file into the strings to report.
import ./overlaps
import ./runs { MinLength, Run }
import ./scanner { Scanner }

// Returns the file's strings, in the order of the file.
pub fn find_strings(edit scanner: Scanner, file: [u8], min_length: MinLength) -> List<Run> {
  claim overlaps.are_apart(result)

  var strings = scanner.find_candidates(file, min_length)

  // allow(slow-guard): The scanner isn't proved, so the shape of its answer is checked once a file.
  overlaps.settle(file, edit strings, min_length)
  strings
}
