// Decides what a run resembles, and how strongly.
import ./runs { Run }
import ./words

pub type Kind = words | noise

pub data Rating { score: Int, kind: Kind }

// About one run in 200 of random bytes scores this much, and nine in ten of a program's strings do.
pub const min_real_score = 12

pub fn rate(text: [u8]) -> Rating {
  // So ranking by score puts all noise last.
  claim (result.kind is :noise) == (result.score < min_real_score)
  claim result.score >= 0

  score = max(words.points(text), 0)
  Rating { score, kind: if score < min_real_score { :noise } else { :words } }
}

pub fn rate_run(file: [u8], run: Run) -> Rating {
  require run.start <= run.end <= file.size

  if run.encoding is :narrow { return rate(file[run.start..run.end]) }
  var text = List<u8>()
  run.copy_text(file, edit text)
  rate(text)
}
