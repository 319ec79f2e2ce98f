// Decides what a run resembles, and how strongly.
import ./path_shapes
import ./runs { Run }
import ./sheet_words
import ./sheets { Sheet }
import ./words

pub type Kind = words | path | noise

pub data Rating { score: Size, kind: Kind }

// About one run in 200 of random bytes scores this much, and nine in ten of a program's strings do.
pub const min_real_score = 12

// A text that has a path anywhere in it counts as a path, since that's what a reader looks for. The
// path's points come on top of the text's.
inline fn rating_of(word_points: Int, path_points: Int) -> Rating {
  // So ranking by score puts all noise last.
  claim (result.kind is :noise) == (result.score < min_real_score)

  as_words = max(word_points, 0)
  if path_points >= min_real_score { return Rating { score: as_words + path_points, kind: :path } }
  Rating { score: as_words, kind: if as_words < min_real_score { :noise } else { :words } }
}

pub fn rate(text: [u8]) -> Rating {
  claim (result.kind is :noise) == (result.score < min_real_score)

  rating_of(words.points(text), path_shapes.points(text))
}

pub fn rate_run(file: [u8], run: Run) -> Rating {
  require run.start <= run.end <= file.size

  if run.encoding is :narrow { rate(file[run.start..run.end]) } else { rate(run.text(file)) }
}

// Rates many strings at once. It has only scratch space, so that one can serve for many sections.
pub type Rater { texts: Sheet = Sheet.new() }

pub fn Rater.new() -> Rater { Rater {} }

pub fn Rater.rate_all(edit self, file: [u8], strings: [Run]) -> List<Rating> {
  tested claim if every run in strings { run.is_text_in(file) } {
    result == strings.map(run => rate_run(file, run))
  }

  if file.size > sheet_words.max_text_size { return strings.map(run => rate_run(file, run)) }
  @texts.fill(file, strings)
  as_words = sheet_words.points(@texts)
  List.filled_by(strings.size, i => {
    run = strings[i]
    as_path = if run.encoding is :narrow {
      path_shapes.points(file[run.start..run.end])
    } else {
      path_shapes.points(run.text(file))
    }

    rating_of(as_words[i], as_path)
  })
}
