// Turns a file into the strings to report.
import parallel
import ./rating { Rating }
import ./runs { MinLength, Run }
import ./scanner

pub data Finding { run: Run, rating: Rating }

// Returns the file's strings, in the order of the file.
pub fn find_all(file: [u8], min_length: MinLength) -> List<Finding> {
  candidates = scanner.find_candidates(file, min_length)
  parallel.map(candidates, run => Finding { run, rating: rating.rate_run(file, run) })
}

// Puts the best score first. Equal scores stay in the order that they were in.
pub fn rank(edit findings: [Finding]) {
  claim is_permutation(findings, old findings)
  claim every i in 0..findings.size, j in i..findings.size {
    findings[i].rating.score >= findings[j].rating.score
  }

  findings.sort_by_int(finding => -finding.rating.score)
}
