// Turns a file into the strings to report.
import parallel
import ./overlaps
import ./rating { Rating }
import ./runs { MinLength, Run }
import ./scanner

pub data Finding { run: Run, rating: Rating }

// Returns the file's strings, in the order of the file.
pub fn find_strings(file: [u8], min_length: MinLength) -> List<Run> {
  claim overlaps.are_apart(result)

  var strings = scanner.find_candidates(file, min_length)

  // allow(slow-guard): The scanner isn't proved, so the shape of its answer is checked once a file.
  overlaps.settle(file, edit strings, min_length)
  strings
}

pub fn rate_all(file: [u8], strings: [Run]) -> List<Finding> {
  claim result.size == strings.size
  claim every i, finding in result {
    finding.run == strings[i]
      and (finding.rating.kind is :noise) == (finding.rating.score < rating.min_real_score)
  }

  parallel.map(strings, run => Finding { run, rating: rating.rate_run(file, run) })
}

// Puts the best score first. Equal scores stay in the order that they were in.
pub fn rank(edit findings: [Finding]) {
  claim is_permutation(findings, old findings)
  claim every i in 1..findings.size { findings[i - 1].rating.score >= findings[i].rating.score }

  findings.sort_by_int(finding => -finding.rating.score)
}
