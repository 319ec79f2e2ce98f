// Decides what a run resembles, and how strongly.
import ./path_shapes
import ./runs { Run }
import ./words

pub type Kind = words | path | noise

pub data Rating { score: Size, kind: Kind }

// About one run in 200 of random bytes scores this much, and nine in ten of a program's strings do.
pub const min_real_score = 12

pub fn kind_unless_path(score: Size) -> Kind {
  if score < min_real_score { :noise } else { :words }
}

// A text that has a path anywhere in it counts as a path, since that's what a reader looks for. The
// path's points come on top of the text's.
pub fn rate(text: [u8]) -> Rating {
  // So ranking by score puts all noise last.
  claim (result.kind is :noise) == (result.score < min_real_score)

  as_words = max(words.points(text), 0)
  as_path = path_shapes.points(text)
  if as_path >= min_real_score { return Rating { score: as_words + as_path, kind: :path } }
  Rating { score: as_words, kind: kind_unless_path(as_words) }
}

// No real text is too long to have a score.
pub spec fn score_of(text: [u8]) -> Int {
  if text.size <= Size.max_items() { rate(text).score } else { 0 }
}

pub fn rate_run(file: [u8], run: Run) -> Rating {
  require run.start <= run.end <= file.size
  claim result == rate(run.text_in(file))

  prove if run.encoding is :narrow { run.text_in(file) == file[run.start..run.end] }
  if run.encoding is :narrow { rate(file[run.start..run.end]) } else { rate(run.text(file)) }
}
