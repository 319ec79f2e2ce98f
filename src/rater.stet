// Rates all of a section's strings at once, as `rating.rate` would one at a time.
import ./rating { Kind, min_real_score }
import ./sheet_paths
import ./sheet_words
import ./sheets { Sheet }
import ./spans { Span }

// It has only scratch space, so that one can serve for many sections.
pub type Rater { texts: Sheet = Sheet.new(), names: Sheet = Sheet.new() }

pub fn Rater.new() -> Rater { Rater {} }

// For a section that has a huge string.
fn rate_one_by_one(bytes: [u8], edit strings: [Span]) -> List<Size> {
  List.filled_by(strings.size, i => {
    found = rating.rate(strings[i].text(bytes))
    if found.kind is :path { strings[i].mark_as_path() }
    found.score
  })
}

// Returns the scores. With `only_paths`, it drops the other strings before it scores their words.
simd fn Rater.rate_together(
  edit self,
  bytes: [u8],
  edit strings: List<Span>,
  only_paths: Bool,
) -> List<Size> {
  @texts.fill(bytes, strings)
  paths = sheet_paths.find(@texts, min_real_score, edit @names)
  if only_paths {
    strings = paths.map(path => strings[path.text])
    @texts.fill(bytes, strings)
  }

  var scores: List<Size> = sheet_words.points(@texts).map(points => Size(max(points, 0)))
  for i, path in paths {
    number = if only_paths { i } else { path.text }
    scores[number] += path.points
    strings[number].mark_as_path()
  }

  scores
}

// Drops the strings that aren't of these kinds, marks the paths, and returns each string's score.
pub fn Rater.rate_wanted(
  edit self,
  bytes: [u8],
  edit strings: List<Span>,
  kinds: [Kind],
) -> List<Size> {
  var scores = if bytes.size > sheet_words.max_text_size {
    rate_one_by_one(bytes, edit strings)
  } else {
    @rate_together(bytes, edit strings, only_paths: kinds == [Kind.path])
  }

  if Kind.all.all(kind => kinds.has(kind)) { return scores }
  var kept: Size = 0
  for i in 0..strings.size {
    is_wanted = kinds.has(spans.kind_of(strings[i].style, scores[i]))
    (strings[kept], scores[kept]) = (strings[i], scores[i])
    kept += Int(is_wanted)
  }

  strings.truncate(kept)
  scores.truncate(kept)
  scores
}
