// Rates all of a section's strings at once, as `rating.rate` would one at a time.
part proofs/rater

import ./rating { Kind, min_real_score }
import ./sheet_paths { Match }
import ./sheet_words
import ./sheets { Sheet }
import ./spans { Span }

// It has only scratch space, so that one can serve for many sections.
pub type Rater { texts: Sheet = Sheet.new(), names: Sheet = Sheet.new() }

pub fn Rater.new() -> Rater { Rater {} }

// Each string has a score, and a path never scores as little as noise does.
spec fn are_rated(strings: [Span], scores: [Size]) -> Bool {
  scores.size == strings.size
    and every i, span in strings { not span.is_path() or scores[i] >= min_real_score }
}

spec fn unmarked(strings: [Span]) -> [Span] { strings.map(span => span.unmarked()) }

pub spec fn are_in_order(strings: [Span]) -> Bool {
  every j in 0..strings.size, i in 0..j { strings[i].start < strings[j].start }
}

// The strings are some of the given ones, in the same order, though they may now be marked.
pub spec fn are_among(strings: [Span], given: [Span]) -> Bool {
  (every span in strings { given.has(span.unmarked()) })
    and (not are_in_order(given) or are_in_order(strings))
}

// For a section that has a huge string.
fn rate_one_by_one(bytes: [u8], edit strings: [Span]) -> List<Size> {
  proved require every span in strings { not span.is_path() }
  claim are_rated(strings, result) and unmarked(strings) == old strings

  var scores = List<Size>()
  for done, edit span in strings {
    invariant are_rated(strings[..done], scores)

    found = rating.rate(span.text(bytes))
    if found.kind is :path { span.mark_as_path() }
    scores.push(found.score)
  }

  scores
}

// Returns the strings that have these paths.
fn owners_of(paths: [Match], strings: [Span]) -> List<Span> {
  // allow(slow-guard): `sheet_paths.find` isn't proved to return them in order, so that's checked.
  require every i in 1..paths.size { paths[i - 1].text < paths[i].text }
  claim every span in result { strings.has(span) }
  claim if are_in_order(strings) { are_in_order(result) }

  paths.map(path => strings[path.text])
}

// Returns the scores. With `only_paths`, it drops the other strings before it scores their words.
simd fn Rater.rate_together(
  edit self,
  bytes: [u8],
  edit strings: List<Span>,
  only_paths: Bool,
) -> List<Size> {
  proved require every span in strings { not span.is_path() }
  claim are_rated(strings, result) and are_among(strings, old strings)
  claim only_paths or unmarked(strings) == old strings

  @texts.fill(bytes, strings)
  paths = sheet_paths.find(@texts, min_real_score, edit @names)
  if only_paths {
    strings = owners_of(paths, strings)
    @texts.fill(bytes, strings)
  }

  spec chosen = strings
  var scores: List<Size> = sheet_words.points(@texts).map(points => Size(max(points, 0)))
  for i, path in paths {
    invariant are_rated(strings, scores) and strings.size == chosen.size
    invariant every k in 0..strings.size { strings[k].unmarked() == chosen[k] }

    number = if only_paths { i } else { path.text }
    scores[number] += path.points
    strings[number].mark_as_path()
  }

  scores
}

spec fn pairs(strings: [Span], scores: [Size]) -> [(Span, Size)] {
  range_list(0, min(strings.size, scores.size)).map(i => (strings[i], scores[i]))
}

spec fn of_kinds(rated: [(Span, Size)], kinds: [Kind]) -> [(Span, Size)] {
  rated.filter(pair => kinds.has(spans.kind_of(pair.0.style, pair.1)))
}

inline fn keep_kinds(edit strings: List<Span>, edit scores: List<Size>, kinds: [Kind]) {
  proved require scores.size == strings.size
  claim scores.size == strings.size
    and pairs(strings, scores) == of_kinds(pairs(old strings, old scores), kinds)

  spec all = pairs(strings, scores)
  var kept: Size = 0
  for i in 0..strings.size {
    invariant every k in i..all.size { all[k] == (strings[k], scores[k]) }
    invariant pairs(strings[..kept], scores[..kept]) == of_kinds(all[..i], kinds)

    is_wanted = kinds.has(spans.kind_of(strings[i].style, scores[i]))
    (strings[kept], scores[kept]) = (strings[i], scores[i])
    kept += Int(is_wanted)
  }

  strings.truncate(kept)
  scores.truncate(kept)
}

// Drops the strings that aren't of these kinds, marks the paths, and returns each string's score.
pub fn Rater.rate_wanted(
  edit self,
  bytes: [u8],
  edit strings: List<Span>,
  kinds: [Kind],
) -> List<Size> {
  proved require every span in strings { not span.is_path() }
  claim result.size == strings.size and are_among(strings, old strings)

  // Each string has a kind that's wanted, and that fits its score.
  claim every i, span in strings {
    kind = spans.kind_of(span.style, result[i])
    kinds.has(kind) and (kind is :noise) == (result[i] < min_real_score)
  }

  // If every kind is wanted, no string is dropped.
  claim if every kind: Kind { kinds.has(kind) } { unmarked(strings) == old strings }

  var scores = if bytes.size > sheet_words.max_text_size {
    rate_one_by_one(bytes, edit strings)
  } else {
    @rate_together(bytes, edit strings, only_paths: kinds == [Kind.path])
  }

  if Kind.all.all(kind => kinds.has(kind)) { return scores }
  spec (rated, all_scores) = (strings, scores)
  keep_kinds(edit strings, edit scores, kinds)
  proof kept_are_wanted(strings, scores, rated, all_scores, kinds, old strings)
  scores
}
