import ./helpers { Sample }
import ./rating { Rating }

// Returns what's kept of each string, with its rating. A section's size decides how it's rated, so
// `padding` can send the same strings either way.
fn rated(texts: [Text], kinds: [Kind], padding: Size) -> List<(Size, Rating)> {
  var bytes = List<u8>(), strings = List<Span>(), rater = Rater.new()
  for text in texts {
    strings.push(Span { start: bytes.size, size: text.size })
    bytes.extend(text)
  }

  bytes.grow_by(spans.copy_step + padding, '/')
  scores = rater.rate_wanted(bytes, edit strings, kinds)
  List.filled_by(strings.size, i => {
    (
      strings[i].start,
      Rating { score: scores[i], kind: spans.kind_of(strings[i].style, scores[i]) },
    )
  })
}

fn plainly_rated(texts: [Text], kinds: [Kind]) -> List<(Size, Rating)> {
  List
    .filled_by(texts.size, i => (Size(texts[..i].sum(text => text.size)), rating.rate(texts[i])))
    .filter(pair => kinds.has(pair.1.kind))
}

test "keeps and rates the strings as the plain score does" (
  parts: List<(Sample, u8, Sample)>,
  kinds: List<Kind>,
) {
  texts = parts.map(((first, between, last)) => "{first.text}{Char(' ' + between % 95)}{last.text}")
  expect rated(texts, kinds, 0) == plainly_rated(texts, kinds)
  expect rated(texts, [:path], 0) == plainly_rated(texts, [:path])
}

test "a huge section is rated in the same way, for each choice of kinds" {
  set_time_limit(120s)
  texts = Sample.all.map(sample => "{sample.text}")
  for choice in 1..8 {
    kinds = Kind.all.filter(kind => ((choice >> Int(kind)) & 1) == 1)
    for padding in [0, sheet_words.max_text_size] {
      expect rated(texts, kinds, padding) == plainly_rated(texts, kinds)
    }
  }
}
