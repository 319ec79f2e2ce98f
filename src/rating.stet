// Decides what a run resembles, and how strongly.
import ./path_shapes
import ./runs { Run }
import ./sheet_paths
import ./sheet_words
import ./sheets { Sheet }
import ./words

pub type Kind = words | path | noise

pub data Rating { score: Size, kind: Kind }

// About one run in 200 of random bytes scores this much, and nine in ten of a program's strings do.
pub const min_real_score = 12

// A text that has a path anywhere in it counts as a path, since that's what a reader looks for. The
// path's points come on top of the text's.
inline fn rating_of(word_points: Int, path_points: Int) -> Rating {
  // So ranking by score puts all noise last.
  claim (result.kind is :noise) == (result.score < min_real_score)

  as_words = max(word_points, 0)
  if path_points >= min_real_score { return Rating { score: as_words + path_points, kind: :path } }
  Rating { score: as_words, kind: if as_words < min_real_score { :noise } else { :words } }
}

pub fn rate(text: [u8]) -> Rating {
  claim (result.kind is :noise) == (result.score < min_real_score)

  rating_of(words.points(text), path_shapes.points(text))
}

pub fn rate_run(file: [u8], run: Run) -> Rating {
  require run.start <= run.end <= file.size

  if run.encoding is :narrow { rate(file[run.start..run.end]) } else { rate(run.text(file)) }
}

// Rates many strings at once. It has only scratch space, so that one can serve for many sections.
pub type Rater { texts: Sheet = Sheet.new(), names: Sheet = Sheet.new() }

pub fn Rater.new() -> Rater { Rater {} }

fn Rater.rate_all(edit self, file: [u8], strings: [Run]) -> List<Rating> {
  tested claim if every run in strings { run.is_text_in(file) } {
    result == strings.map(run => rate_run(file, run))
  }

  if file.size > sheet_words.max_text_size { return strings.map(run => rate_run(file, run)) }
  @texts.fill(file, strings)
  as_words = sheet_words.points(@texts)
  var ratings = as_words.map(points => rating_of(points, 0))
  for path in sheet_paths.find(@texts, min_real_score, edit @names) {
    ratings[path.text] = rating_of(as_words[path.text], path.points)
  }

  ratings
}

// Drops the strings that aren't paths, without scoring their words, and rates the rest.
fn Rater.rate_paths(edit self, file: [u8], edit strings: List<Run>) -> List<Rating> {
  require file.size <= sheet_words.max_text_size

  @texts.fill(file, strings)
  paths = sheet_paths.find(@texts, min_real_score, edit @names)
  strings = paths.map(path => strings[path.text])
  @texts.fill(file, strings)
  as_words = sheet_words.points(@texts)
  List.filled_by(paths.size, i => rating_of(as_words[i], paths[i].points))
}

// Returns a rating for each of the strings, after dropping those that aren't of these kinds.
pub fn Rater.rate_wanted(
  edit self,
  file: [u8],
  edit strings: List<Run>,
  kinds: [Kind],
) -> List<Rating> {
  if kinds == [Kind.path] and file.size <= sheet_words.max_text_size {
    return @rate_paths(file, edit strings)
  }

  var ratings = @rate_all(file, strings)
  if Kind.all.all(kind => kinds.has(kind)) { return ratings }

  var kept: Size = 0
  for i in 0..strings.size {
    is_wanted = kinds.has(ratings[i].kind)
    (strings[kept], ratings[kept]) = (strings[i], ratings[i])
    kept += Int(is_wanted)
  }

  strings.truncate(kept)
  ratings.truncate(kept)
  ratings
}
