// Why dropping the unwanted kinds keeps what was true of the others.
part of rater

proof fn kept_are_wanted(
  strings: [Span],
  scores: [Size],
  rated: [Span],
  all_scores: [Size],
  kinds: [Kind],
  given: [Span],
) {
  require are_rated(rated, all_scores), are_among(rated, given), scores.size == strings.size
  require pairs(strings, scores) == of_kinds(pairs(rated, all_scores), kinds)
  claim are_rated(strings, scores) and are_among(strings, given)
  claim every i, span in strings { kinds.has(spans.kind_of(span.style, scores[i])) }

  (kept, all) = (pairs(strings, scores), pairs(rated, all_scores))
  prove every i, span in strings { kept[i] == (span, scores[i]) and all.has(kept[i]) }
  if are_in_order(given) {
    prove every j in 0..all.size, i in 0..j { all[i].0.start < all[j].0.start }
    prove every j in 0..kept.size, i in 0..j { kept[i].0.start < kept[j].0.start }
  }
}
